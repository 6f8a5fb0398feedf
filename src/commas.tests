// A comma between digits may be part of a number, or may mean "or". These tests run the command on
// both kinds, in examples and then in generated numbers.
import random
import server/scenarios { run_command, write_file }
import ./tool { failure, look_next, printed, with_tool }

// Any count fits the first choice, and these amounts are on line 3.
fn egg_key(amounts: Str) -> Text {
  "count eggs\n1. eggs = 0 or more -> Any\n   eggs = {amounts} -> Some\n"
}

const no_thousands = `is refused: a count has no commas in it, so write 1200, or 1, 200 for "or"`

test "a count with a comma for thousands is refused in an observation" with scenarios {
  with_tool(() => {
    write_file("k", egg_key("500 or more"))
    expect run_command("identify k eggs=1,200")
      == failure(2, ["for 'eggs', '1,200' {no_thousands}"])
  })
}

test "a count with a comma for thousands is refused in a key" with scenarios {
  with_tool(() => {
    write_file("k", egg_key("1,000 or more"))
    expect run_command("check k") == failure(1, ["k: line 3: '1,000 or more' {no_thousands}"])
  })
}

test "a comma between digits doesn't cut a declared state in two" with scenarios {
  with_tool(() => {
    write_file(
      "k",
      """
        count eggs
        character length: 1,5 mm, 2 mm
        1. length = 1,5 mm -> Short
           length = 2 mm -> Long
        """,
    )
    expect run_command("check k") == failure(1, [
      "k: line 2: '1,5 mm, 2 mm' has a comma between digits; "
        + "write 1.5 or 1200 for one state, or 1, 5 for two",
    ])
  })
}

test "a character's name can have a comma between digits" with scenarios {
  with_tool(() => {
    write_file(
      "k",
      """
        character veins 2,3: fused, free
        measure wing: mm, within 0.2
        1. wing = under 3; veins 2,3 = fused -> Midge
           wing = 3 or more -> Gnat
        """,
    )
    expect run_command("identify k") == printed([
      "Candidates (2 of 2):",
      "  Midge",
      "  Gnat",
      look_next,
      "  wing in mm: under 2.8 (1), 2.8 to under 3.2 (2), 3.2 or more (1)",
      "  veins 2,3: fused (2), free (1)",
    ])
  })
}

test "any other comma between digits means or" with scenarios {
  with_tool(() => {
    write_file(
      "k",
      """
        count eggs
        character size: 100, 200, 300
        1. eggs = 1,40; size = 200,300 -> Few
           eggs = 100, 200 -> Some
           eggs = 500 or more -> Many
        """,
    )
    expect run_command("identify k 'eggs=2,40, 1200' size=100,200 --suggest 0")
      == printed(["Candidates (2 of 3):", "  Few", "  Many"])
  })
}

// Puts a comma before the last `last` digits, and then before each `others` more.
fn grouped(digits: Str, last: Int, others: Int) -> Text {
  if digits.size <= last { return digits }
  at = digits.size - last
  "{grouped(digits[..at], others, others)},{digits[at..]}"
}

// A number of up to 18 digits, with the commas of English, Indian or Chinese writers.
fn with_thousands(edit rng: random.Rng) -> Text {
  (last, others) = [(3, 3), (3, 2), (4, 4)][rng.below(3)]
  digits = List.filled_by(last + 1 + rng.below(18 - last), _ => "{rng.below(10)}").join("")
  grouped(digits, last, others)
}

test "a count with commas for thousands is refused, wherever it's written" (seed: u64)
    with scenarios {
  var rng = random.new(seed)
  with_tool(() => {
    for form in ["N", "over N", "under N", "N or more", "0 to N", "N-999999999999999999"] {
      list = ["A", "7,A", "A,7", "7, A, 8"][rng.below(4)]
      amounts = list.replace("A", form.replace("N", with_thousands(edit rng)))

      write_file("k", egg_key("5"))
      observed = run_command("identify k ' EGGS ={amounts}'")
      expect observed.exit_code == 2 and observed.stderr.contains("'{amounts}' is refused")

      write_file("k", egg_key(amounts))
      checked = run_command("check k")
      expect checked.exit_code == 1 and checked.stderr.contains("line 3: '{amounts}' is refused")
    }
  })
}

// Otherwise refusing every comma would pass the test above.
test "a comma before a small count, or beside a space, means or" (seed: u64) with scenarios {
  var rng = random.new(seed)
  with_tool(() => {
    counts = List.filled_by(4, _ => rng.below(10.pow(1 + rng.below(5))))
    var list = "{counts[0]}"
    for count in counts[1..] {
      comma = if count < 100 { "," } else { [", ", " ,"][rng.below(2)] }
      list.add("{comma}{count}")
    }

    for count in counts + [counts.sum() + 1] {
      for (asked, seen) in [(list, "{count}"), ("{count}", list)] {
        write_file("k", egg_key(asked))
        result = run_command("identify k 'eggs={seen}'")
        expect result.exit_code == 0 and result.stdout.contains("Some") == counts.has(count)
      }
    }
  })
}

// What a state may end or begin with. The digits are ASCII, Arabic and full-width.
const digit_ends: List<Text> = ["0", "9", "500", "\u{665}", "\u{ff15}"]
const other_ends: List<Text> = ["", " ", "x", ".", "-", "\u{b2}"]

test "a declaration is refused just when a comma may be inside a state's number" with scenarios {
  with_tool(() => {
    for left in digit_ends + other_ends {
      for right in digit_ends + other_ends {
        choices = "1. vein 1,2 = short -> Mite\nvein 1,2 = long -> Flea"
        write_file("k", "{choices}\ncharacter vein 1,2: short,a{left},{right}b,long")
        checked = run_command("check k")
        if digit_ends.has(left) and digit_ends.has(right) {
          expect checked.exit_code == 1 and checked.stderr.contains("line 3: ")
        } else {
          expect checked.exit_code == 0
        }
      }
    }
  })
}
