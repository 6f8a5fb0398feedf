// A comma between digits may be part of a number, or may mean "or". These tests write generated
// numbers in both ways, and run the real main on them.
import random
import server/scenarios { run_command, write_file }
import ./main

// Puts a comma before the last `last` digits, and then before each `others` more.
fn grouped(digits: Str, last: Int, others: Int) -> Text {
  if digits.size <= last { return digits }
  at = digits.size - last
  "{grouped(digits[..at], others, others)},{digits[at..]}"
}

// A number of up to 18 digits, with the commas of English, Indian or Chinese writers.
fn with_thousands(edit rng: random.Rng) -> Text {
  (last, others) = [(3, 3), (3, 2), (4, 4)][rng.below(3)]
  digits = List.filled_by(last + 1 + rng.below(18 - last), _ => "{rng.below(10)}").join("")
  grouped(digits, last, others)
}

fn egg_key(amounts: Str) -> Text {
  "count eggs\n1. eggs = 0 or more -> Any\n   eggs = {amounts} -> Some\n"
}

test "a count with commas for thousands is refused, wherever it's written" (seed: u64)
    with scenarios {
  var rng = random.new(seed)
  scenarios.run(main.main, autostart: false, () => {
    for form in ["N", "over N", "under N", "N or more", "0 to N", "N-999999999999999999"] {
      list = ["A", "7,A", "A,7", "7, A, 8"][rng.below(4)]
      amounts = list.replace("A", form.replace("N", with_thousands(edit rng)))

      write_file("k", egg_key("5"))
      observed = run_command("identify k ' EGGS ={amounts}'")
      expect observed.exit_code == 2 and observed.stderr.contains("'{amounts}' is refused")

      write_file("k", egg_key(amounts))
      checked = run_command("check k")
      expect checked.exit_code == 1 and checked.stderr.contains("line 3: '{amounts}' is refused")
    }
  })
}

// Otherwise refusing every comma would pass the test above.
test "a comma before a small count, or beside a space, means or" (seed: u64) with scenarios {
  var rng = random.new(seed)
  scenarios.run(main.main, autostart: false, () => {
    counts = List.filled_by(4, _ => rng.below(10.pow(1 + rng.below(5))))
    var list = "{counts[0]}"
    for count in counts[1..] {
      comma = if count < 100 { "," } else { [", ", " ,"][rng.below(2)] }
      list.add("{comma}{count}")
    }

    for count in counts + [counts.sum() + 1] {
      for (asked, seen) in [(list, "{count}"), ("{count}", list)] {
        write_file("k", egg_key(asked))
        result = run_command("identify k 'eggs={seen}'")
        expect result.exit_code == 0 and result.stdout.contains("Some") == counts.has(count)
      }
    }
  })
}

// What a state may end or begin with. The digits are ASCII, Arabic and full-width.
const digit_ends: List<Text> = ["0", "9", "500", "\u{665}", "\u{ff15}"]
const other_ends: List<Text> = ["", " ", "x", ".", "-", "\u{b2}"]

test "a declaration is refused just when a comma may be inside a state's number" with scenarios {
  scenarios.run(main.main, autostart: false, () => {
    for left in digit_ends + other_ends {
      for right in digit_ends + other_ends {
        choices = "1. vein 1,2 = short -> Mite\nvein 1,2 = long -> Flea"
        write_file("k", "{choices}\ncharacter vein 1,2: short,a{left},{right}b,long")
        checked = run_command("check k")
        if digit_ends.has(left) and digit_ends.has(right) {
          expect checked.exit_code == 1 and checked.stderr.contains("line 3: ")
        } else {
          expect checked.exit_code == 0
        }
      }
    }
  })
}
