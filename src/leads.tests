// What a lead may be, and when a taxon needs quotes. These tests see only what a caller does.
import keynav
import server/scenarios { run_command, write_file }
import ./samples { error_in, key_with_leads, taxa_with }
import ./tool { look_next, needs_quotes, printed, with_tool }

test "a lead with words around its number isn't taken for a taxon" with scenarios {
  with_tool(() => {
    write_file("k", key_with_leads("go to 2", "Robin", "Jay"))
    expect run_command("identify k size=small color=red") == needs_quotes(3, "go to 2")
    write_file("k", key_with_leads("Wren", "Robin", "back to couplet 1 above"))
    expect run_command("check k") == needs_quotes(6, "back to couplet 1 above")
    write_file("k", key_with_leads("Wren", "Species \u{ff12}", "Jay"))
    expect run_command("check k") == needs_quotes(5, "Species \u{ff12}")
  })
}

test "a remark after a taxon doesn't become part of its name" with scenarios {
  with_tool(() => {
    write_file("k", key_with_leads("Oak", "Oak # rare", "Beech"))
    expect run_command("check k") == needs_quotes(5, "Oak # rare")
  })
}

test "a condition after the arrow doesn't become part of the taxon" with scenarios {
  with_tool(() => {
    write_file("k", key_with_leads("Robin; color = red", "Wren", "Jay"))
    expect run_command("identify k size=small color=blue") == needs_quotes(3, "Robin; color = red")
  })
}

test "a taxon in quotes can have a ; or an =" with scenarios {
  with_tool(() => {
    willow = "Salix cinerea (= S. aquatica); gray willow"
    write_file("k", key_with_leads("\"{willow}\"", "Wren", "Jay"))
    expect run_command("identify k size=small") == printed(["Candidates (1 of 3):", "  {willow}"])
  })
}

test "a taxon in quotes can have a digit or a #" with scenarios {
  with_tool(() => {
    write_file("k", key_with_leads(`"Species 2"`, `"Carex sp. #2"`, "Jay"))
    expect run_command("identify k color=red") == printed([
      "Candidates (2 of 3):",
      "  Species 2",
      "  Carex sp. #2",
      look_next,
      "  size: small (1), large (1)",
    ])
  })
}

test "a character, a state or a comment needs no quotes for a digit" with scenarios {
  with_tool(() => {
    write_file(
      "k",
      """
        # Plate #4, 2nd edition
        character vein 2: 2 forks, 3 forks
        1. vein 2 = 2 forks -> Lacewing
           vein 2 = 3 forks -> Alderfly
        """,
    )
    expect run_command("identify k 'vein 2=3 forks'")
      == printed(["Candidates (1 of 2):", "  Alderfly"])
  })
}

test "a lead written as #2 isn't taken for a taxon" {
  expect error_in("""
    character a: x, y
    character b: p, q
    1. a = x -> 2
       a = y -> #2
    2. b = p -> Oak
       b = q -> Elm
    """)
    == "line 4: '#2' isn't a couplet number; if it's a taxon, put it in double quotes"
}

test "a taxon with a digit or a # anywhere in it is refused, unless all of it is in quotes" {
  lead = each("Carex sp. #2", "\u{7a2e}2", "Oak#", "#", `"Oak" # rare`, `"Oak" 2`, `"Form "B" 2"`)
  expect error_in(key_with_leads(lead, "Robin", "Jay"))
    == "line 3: '{lead}' isn't a couplet number; if it's a taxon, put it in double quotes"
}

test "a taxon in quotes can have a number in it, or be one" {
  draft = keynav.parse("""
    character a: x, y
    1. a = x -> "Carex sp. #2"
       a = x -> "\u{7a2e}2"
       a = y -> "#2"
       a = y -> "2"
    """)
  expect draft.taxa == ["Carex sp. #2", "\u{7a2e}2", "#2", "2"]
}

test "a number in words or as a symbol is read as part of a taxon" {
  lead = each("go to two", "go to II", "go to \u{2461}", "Oak\u{b2}")
  expect taxa_with(lead, "Jay") == [lead, "Jay"]
}

test "a name can have a period or quotes in it" {
  draft = keynav.parse("""
    character no. of legs: 6, 8
    1. no. of legs = 6 -> "Small" or "Large"
       no. of legs = 8 -> Araneus sp.
    """)
  expect draft.couplets.size == 1 and draft.taxa == [`"Small" or "Large"`, "Araneus sp."]
}

test "curly quotes around a whole taxon work as straight ones do" with scenarios {
  with_tool(() => {
    write_file(
      "k",
      """
        character color: red, green, blue, gray
        1. color = red -> "Salix cinerea (= S. aquatica); gray willow"
           color = green -> \u{201c}Species 2\u{201d}
           color = blue -> "species 2"
           color = gray -> Rosa \u{201c}Peace\u{201d}
        """,
    )
    expect run_command("identify k --suggest 0") == printed([
      "Candidates (3 of 3):",
      "  Salix cinerea (= S. aquatica); gray willow",
      "  Species 2",
      "  Rosa \u{201c}Peace\u{201d}",
    ])
  })
}

test "straight quotes can have curly ones inside" {
  expect taxa_with("\"Rosa \u{201c}No. 2\u{201d}\"", "Oak") == ["Rosa \u{201c}No. 2\u{201d}", "Oak"]
}

test "quotes that aren't a plain pair are part of a name" {
  leads: List<Text> = ["'Oak'", "\"Oak"]
    + ["\u{2018}Oak\u{2019}", "\u{201c}Oak\"", "\u{201d}Oak\u{201c}", "\u{201e}Oak\u{201c}"]
    + ["\u{201c}\"Oak\"\u{201d}", "\u{201c}\u{201c}Oak\u{201d}", "\u{201c}Oak\u{201d}\u{201d}"]
  for lead in leads { expect taxa_with(lead, "Oak") == [lead, "Oak"] }
}
