// Runs the command on keys that have measures and counts.
import server/scenarios { run_command, write_file }
import ./tool { failure, look_next, printed, with_tool }

test "a reading keeps each taxon whose range it's in, in whichever unit" with scenarios {
  with_tool(() => {
    expect run_command("identify willows.key 'leaf length=80mm' stamens=2 underside=hairy")
      == printed([
        "Candidates (2 of 6):",
        "  Grey willow",
        "  Goat willow",
        "No further observation can tell these apart.",
      ])
    write_file(
      "k",
      "measure body: mm\n1. body = 7 to 11 -> Lesser beetle\n   body = over 11 -> Greater beetle\n",
    )
    expect run_command("identify k 'body=1.1 cm'")
      == printed(["Candidates (1 of 2):", "  Lesser beetle"])
    expect run_command("identify k -s 0 body=?")
      == printed(["Candidates (2 of 2):", "  Lesser beetle", "  Greater beetle"])
  })
}

test "bands are suggested and ranked as states are" with scenarios {
  with_tool(() => {
    expect run_command("identify willows.key") == printed([
      "Candidates (6 of 6):",
      "  Dwarf willow",
      "  Almond willow",
      "  Bay willow",
      "  Grey willow",
      "  Goat willow",
      "  Crack willow",
      look_next,
      "  stamens: 0 to 1 (1), 2 (4), 3 (2), 4 to 12 (2), 13 or more (1)",
      "  leaf length in cm: under 3 (1), 3 to under 6 (3), 6 to 8 (4), over 8 to under 9 (3), "
        + "9 to 12 (4), over 12 (3)",
      "  underside: hairy (5), bare (4)",
    ])
  })
}

test "bands cover just what was observed, and are cut only by choices that are open"
    with scenarios {
  with_tool(() => {
    expect run_command("identify willows.key 'leaf length=75.0-95 mm' stamens=2 underside=hairy")
      == printed([
        "Candidates (2 of 6):",
        "  Grey willow",
        "  Goat willow",
        look_next,
        "  leaf length in cm: 7.5 to 8 (2), over 8 to 9.5 (1)",
      ])
    expect run_command("identify willows.key 'leaf length=0.03 m' 'stamens=5,3,4,over 12'")
      == printed([
        "Candidates (2 of 6):",
        "  Almond willow",
        "  Bay willow",
        look_next,
        "  stamens: 3 (1), 4 to 5 (1), 13 or more (0)",
      ])
  })
}

test "a value between a couplet's ranges is a dead end" with scenarios {
  with_tool(() => {
    expect run_command(
      "identify willows.key 'leaf length=over 8 to under 9' stamens=2 underside=bare"
    ) == failure(3, ["no taxon fits", "no choice fits at couplet 3"])
  })
}

test "a bad amount is quoted as it was written, in an observation or a key" with scenarios {
  with_tool(() => {
    just_one = "is refused: a measure takes just one amount, and its decimals follow a point"
    for written in ["7,5", "7 ,  5"] {
      expect run_command("identify willows.key 'leaf length={written}'")
        == failure(2, ["for 'leaf length', '{written}' {just_one}"])
    }

    expect run_command("identify willows.key 'stamens=2, 3 CM'")
      == failure(2, ["for 'stamens', '2, 3 CM' is refused: a count has no unit"])
    write_file(
      "k",
      "count petals\n1. petals = 3, 6 -> Lily\n   petals = over 4 to under 5 -> Rose\n",
    )
    expect run_command("check k")
      == failure(1, ["k: line 3: 'over 4 to under 5' is refused: an amount has to fit some value"])
  })
}
