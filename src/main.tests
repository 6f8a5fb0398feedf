// Examples of what check and identify print, and of their exit codes.
import server/scenarios { CommandResult, run_command, start_command, write_file }
import ./tool { failure, look_next, needs_quotes, printed, with_tool }

// No choice fits a simple leaf with a smooth margin.
const leaves = """
  character leaf: simple, compound
  character margin: lobed, toothed, smooth
  1. leaf = simple -> 2
     leaf = compound -> Ash
  2. margin = lobed -> Oak
     margin = toothed -> Elm
  """

test "check passes a sound key" with scenarios {
  with_tool(() => {
    expect run_command("check trees.key") == CommandResult {
      stdout: "8 couplets and 11 taxa. Every couplet can be reached, and no path loops.\n",
    }
  })
}

test "check starts at the first couplet, whatever its number" with scenarios {
  with_tool(() => {
    key = """
      # The start is the first couplet.
      7. leaf = simple -> 2
         leaf = compound -> 5

      2.
         bud = black -> 5
         bud = brown -> Oak
      5. bud = black -> Ash
         bud = brown -> Rowan
         bud = brown; leaf = simple -> oak
      character leaf: simple, compound
      character bud: black, brown
      """
    write_file("k", "{key}\n".replace("\n", "\r\n"))
    expect run_command("check k")
      == printed(["3 couplets and 3 taxa. Every couplet can be reached, and no path loops."])
  })
}

test "check shows the stranded couplets and the loop" with scenarios {
  with_tool(() => {
    expect run_command("check flawed.key") == failure(1, [
      "flawed.key: couplet 4 can't be reached from couplet 1",
      "flawed.key: a path loops: 2 -> 3 -> 2",
    ])
  })
}

test "a loop or a stranded couplet is enough to have a key refused" with scenarios {
  with_tool(() => {
    write_file(
      "k",
      """
        character a: x, y
        1. a = x -> 2
           a = y -> Jay
        2. a = x -> 3
           a = y -> Tit
        3. a = x -> 2
           a = y -> Wren
        """,
    )
    expect run_command("check k") == failure(1, ["k: a path loops: 2 -> 3 -> 2"])

    write_file("k", "{leaves}\n9. margin = smooth -> Beech\n   margin = lobed -> Maple\n")
    expect run_command("identify k leaf=compound")
      == failure(1, ["k: couplet 9 can't be reached from couplet 1"])
  })
}

test "a file that isn't a key is refused, and one that's missing is a bad request" with scenarios {
  with_tool(() => {
    write_file("short.key", "\n1. a = x -> Jay\n")
    write_file("latin.key", [u8(0xe9)])
    expect run_command("check short.key")
      == failure(1, ["short.key: line 2: couplet 1 needs two or more choices"])
    expect run_command("check latin.key") == failure(1, ["latin.key: the key isn't UTF-8 text"])
    expect run_command("check x") == failure(2, ["x: no such file or folder"])
  })
}

test "each choice is judged by itself, even if a path asks about color twice" with scenarios {
  with_tool(() => {
    write_file(
      "k",
      """
        character color: red, blue
        1. color = red -> 2
           color = blue -> Jay
        2. color = red -> Robin
           color = blue -> Bluebird
        """,
    )
    expect run_command("identify k --suggest 0")
      == printed(["Candidates (3 of 3):", "  Jay", "  Robin", "  Bluebird"])
  })
}

test "identify lists the taxa that fit known, narrowed and unknown characters" with scenarios {
  with_tool(() => {
    expect run_command("identify trees.key foliage=needles needles=paired").stdout
      == "Candidates (1 of 11):\n  Scots pine\n"
    expect run_command("identify trees.key -s 0 foliage=needles needles=tufted,single").stdout
      == "Candidates (2 of 11):\n  Yew\n  Larch\n"
    expect run_command("identify trees.key -s 0 foliage=needles needles=?").stdout
      == "Candidates (3 of 11):\n  Yew\n  Scots pine\n  Larch\n"
  })
}

test "identify says where the specimen fits no choice" with scenarios {
  with_tool(() => {
    odd_tree = "identify trees.key foliage=broad arrangement=opposite margin=smooth"
    expect run_command("{odd_tree} leaf=simple")
      == failure(3, ["no taxon fits", "no choice fits at couplet 6"])
    expect run_command("{odd_tree} 'leaflets=in rows'") == printed([
      "Candidates (1 of 11):",
      "  Ash",
      "Note: no choice fits at couplet 6.",
      look_next,
      "  leaf: simple (0), compound (1)",
    ])
  })
}

test "identify suggests a character that could confirm the last candidate" with scenarios {
  with_tool(() => {
    write_file("k", leaves)
    expect run_command("identify k margin=smooth") == printed([
      "Candidates (1 of 3):",
      "  Ash",
      "Note: no choice fits at couplet 2.",
      look_next,
      "  leaf: simple (0), compound (1)",
    ])
  })
}

test "identify suggests the best observations, up to the limit" with scenarios {
  with_tool(() => {
    expect run_command(
      "identify trees.key --suggest 2 foliage=broad leaf=simple margin=lobed,smooth"
    )
      == printed([
        "Candidates (4 of 11):",
        "  Sycamore",
        "  Oak",
        "  Holly",
        "  Beech",
        look_next,
        "  margin: smooth (2), lobed (2)",
        "  arrangement: opposite (1), alternate (3)",
      ])
  })
}

test "identify shows three suggestions, with ties by average and then as declared" with scenarios {
  with_tool(() => {
    write_file(
      "k",
      """
        character twig: gray, brown
        character bark: smooth, rough
        character fruit: winged, nut
        character bud: black, brown, red
        1. twig = gray; bark = smooth; fruit = winged; bud = black -> Ash
           twig = brown; bark = smooth; fruit = nut; bud = brown -> Beech
           twig = brown; bark = rough; fruit = winged; bud = red -> Elm
           twig = brown; bark = rough; fruit = nut; bud = brown -> Oak
        """,
    )
    expect run_command("identify k bark=?") == printed([
      "Candidates (4 of 4):",
      "  Ash",
      "  Beech",
      "  Elm",
      "  Oak",
      look_next,
      "  bud: black (1), brown (2), red (1)",
      "  bark: smooth (2), rough (2)",
      "  fruit: winged (2), nut (2)",
    ])
  })
}

test "identify says when no one observation would help" with scenarios {
  with_tool(() => {
    write_file(
      "k",
      """
        character sex: male, female
        character color: dark, pale
        1. sex = male; color = dark -> Ruff
           sex = female; color = pale -> Ruff
           sex = male; color = pale -> Phalarope
           sex = female -> Phalarope
        """,
    )
    both = ["Candidates (2 of 2):", "  Ruff", "  Phalarope"]
    expect run_command("identify k sex=female color=pale")
      == printed(both + ["No further observation can tell these apart."])
    write_file(
      "k",
      """
        character sex: male, female
        character color: dark, pale
        1. sex = male; color = dark -> Ruff
           sex = female; color = pale -> Ruff
           sex = male; color = pale -> Phalarope
           sex = female; color = dark -> Phalarope
        """,
    )
    expect run_command("identify k") == printed(
      both
        + ["No one observation would narrow these, but several together may:", "  sex", "  color"]
    )
  })
}

test "characters that only narrow together may be in different couplets" with scenarios {
  with_tool(() => {
    write_file(
      "k",
      """
        character sex: male, female
        character color: dark, pale
        1. sex = male -> 2
           sex = female -> 3
        2. color = dark -> Ruff
           color = pale -> Phalarope
        3. color = dark -> Phalarope
           color = pale -> Ruff
        """,
    )
    expect run_command("identify k") == printed([
      "Candidates (2 of 2):",
      "  Ruff",
      "  Phalarope",
      "No one observation would narrow these, but several together may:",
      "  sex",
      "  color",
    ])
  })
}

test "identify doesn't suggest a last open character that can't help" with scenarios {
  with_tool(() => {
    write_file(
      "k",
      """
        character sex: male, female
        1. sex = male, female -> Marsh tit
           sex = male, female -> Willow tit
        """,
    )
    expect run_command("identify k") == printed([
      "Candidates (2 of 2):",
      "  Marsh tit",
      "  Willow tit",
      "No further observation can tell these apart.",
    ])
  })
}

test "identify won't use a flawed key, even if the specimen would miss the flaws" with scenarios {
  with_tool(() => {
    expect run_command("identify flawed.key legs=eight") == run_command("check flawed.key")
  })
}

table Mistake     | observations: Str    | message: Str {
  no_state        | "leaf"               | "expected CHARACTER=STATE, but got 'leaf'"
  blank_state     | "leaf="              | "'' isn't a state of 'leaf', which may be simple, compound"
  wrong_state     | "leaf=simple,?"      | "'?' isn't a state of 'leaf', which may be simple, compound"
  wrong_character | "laef=simple"        | "the key has no character 'laef'"
  wrong_unknown   | "laef=?"             | "the key has no character 'laef'"
  repeated        | "leaf=simple Leaf=?" | "'Leaf' is observed twice; put commas between its possible states"
}

test "a mistaken observation is refused" with scenarios {
  mistake = each(Mistake.all)
  with_tool(() => {
    expect run_command("identify trees.key {mistake.observations}") == failure(2, [mistake.message])
  })
}

test "a second observation of a character doesn't replace the first" with scenarios {
  with_tool(() => {
    write_file("k", leaves)
    expect run_command("identify k margin=lobed MARGIN=toothed")
      == failure(2, ["'MARGIN' is observed twice; put commas between its possible states"])
  })
}

test "a key can't send escapes to the terminal" with scenarios {
  with_tool(() => {
    write_file("k", "character a: x, y\n1. a = x -> \u{1b}[2J\na = y -> Jay")
    expect run_command("check k") == needs_quotes(2, "\\x1b[2J")
    write_file("k", "character a: x, y\n1. a = x -> \"\u{1b}[2J\"\na = y -> Jay")
    expect run_command("identify k a=x").stdout == "Candidates (1 of 2):\n  \u{fffd}[2J\n"

    // Nor can it by a suggestion, or by a message about an observation or about the key.
    write_file(
      "k",
      "character a\u{1b}: x\u{1b}, y\n1. a\u{1b} = x\u{1b} -> Tit\na\u{1b} = y -> Jay",
    )
    expect run_command("identify k").stdout.ends_with("  a\u{fffd}: x\u{fffd} (1), y (1)\n")
    write_file("k", "character a: x\u{1b}, y\n1. a = y -> Tit\na = y -> Jay")
    expect run_command("identify k a=z")
      == failure(2, ["'z' isn't a state of 'a', which may be x\\x1b, y"])
    write_file("k", "character a: x\u{1b}, x\u{1b}")
    expect run_command("check k") == failure(1, ["k: line 1: the state 'x\\x1b' is declared twice"])
  })
}

test "a reader that goes away ends the tool with 141" with scenarios {
  with_tool(() => {
    process = start_command("check trees.key")
    process.close_output()
    expect process.wait_for_exit(1m) == 141
  })
}
