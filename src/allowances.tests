// Runs the command on keys whose measures have allowances.
import server/scenarios { run_command, write_file }
import ./samples { willows_within }
import ./tool { failure, look_next, printed, with_tool }

const sedges = """
  measure beak: mm, within 0.05 cm
  measure stem: cm
  1. beak = 0 -> Pale sedge
     beak = 1 to 3 -> 2
  2. stem = under 30 -> Yellow sedge
     stem = 30 or more -> Wood sedge
  """

test "an amount reaches further by its measure's allowance, in whichever unit" with scenarios {
  with_tool(() => {
    for allowance in ["0.2", "2 mm"] {
      write_file("k", willows_within(allowance))
      expect run_command("identify k 'leaf length=28 mm' stamens=2 underside=hairy --suggest 0")
        == printed(["Candidates (2 of 6):", "  Dwarf willow", "  Grey willow"])
      expect run_command("identify k 'leaf length=8.2 to 8.7' stamens=2 --suggest 0")
        == printed(["Candidates (2 of 6):", "  Grey willow", "  Goat willow"])
    }
  })
}

test "an end that's left out stays left out, unless it would go below 0" with scenarios {
  with_tool(() => {
    write_file("k", willows_within("0.2"))
    expect run_command("identify k 'leaf length=under 2.8'")
      == printed(["Candidates (1 of 6):", "  Dwarf willow"])

    write_file("k", sedges)
    pale = printed(["Candidates (1 of 3):", "  Pale sedge"])
    expect run_command("identify k beak=0.3 --suggest 0") == pale
    expect run_command("identify k 'beak=over 0.4 to under 0.5' --suggest 0") == pale
    expect run_command("identify k 'beak=over 0.5 to 0.6' --suggest 0")
      == printed(["Candidates (2 of 3):", "  Yellow sedge", "  Wood sedge"])
  })
}

test "an allowance reaches no further than it says, and is just for its measure" with scenarios {
  with_tool(() => {
    write_file("k", sedges)
    expect run_command("identify k beak=3.51")
      == failure(3, ["no taxon fits", "no choice fits at couplet 1"])
    expect run_command("identify k beak=2 stem=29.9-30") == printed([
      "Candidates (2 of 3):",
      "  Yellow sedge",
      "  Wood sedge",
      look_next,
      "  stem in cm: 29.9 to under 30 (1), 30 (1)",
    ])
  })
}

test "with an allowance, bands are the readings that would leave that many" with scenarios {
  with_tool(() => {
    write_file("k", willows_within("0.2"))
    hairy = "identify k stamens=2 underside=hairy"
    expect run_command("{hairy} 'leaf length=?'") == printed([
      "Candidates (3 of 6):",
      "  Dwarf willow",
      "  Grey willow",
      "  Goat willow",
      look_next,
      "  leaf length in cm: under 2.8 (1), 2.8 to under 3.2 (2), 3.2 to under 5.8 (1), "
        + "5.8 to 8.2 (2), over 8.2 to 12.2 (1), over 12.2 (0)",
    ])

    both = ["Candidates (2 of 6):", "  Dwarf willow", "  Grey willow"]
    expect run_command("{hairy} 'leaf length=2.5 to 3'")
      == printed(both + [look_next, "  leaf length in cm: 2.5 to under 2.8 (1), 2.8 to 3 (2)"])
    expect run_command("{hairy} 'leaf length=2.9'")
      == printed(both + ["No further observation can tell these apart."])
  })
}

test "a bad allowance is refused at its line" with scenarios {
  with_tool(() => {
    choices = "1. leaf length = under 3 -> Dwarf willow\n"
      + "   leaf length = 3 or more; stamens = 2 -> Grey willow\n"
    write_file("k", "count stamens\nmeasure leaf length: cm, within 0,2\n{choices}")
    expect run_command("check k") == failure(1, [
      "k: line 2: '0,2' is refused: an allowance is one number, written like 0.2 or 1 mm",
    ])
    write_file("k", "count stamens\nmeasure leaf length: cm, within 1 g\n{choices}")
    expect run_command("check k") == failure(1, [
      "k: line 2: '1 g' is refused: its unit isn't the measure's own, and doesn't convert to it",
    ])
  })
}
