// These tests run the real main on a simulated machine.
import server/scenarios { CommandResult, run_command, start_command, write_file }

const trees: [u8] = embed "../examples/trees.key"
const flawed: [u8] = embed "../examples/flawed.key"

fn with_tool(scene: fn()) {
  scenarios.run(main, autostart: false, () => {
    write_file("trees.key", trees)
    write_file("flawed.key", flawed)
    scene()
  })
}

fn failure(exit_code: u8, messages: [Str]) -> CommandResult {
  CommandResult { exit_code, stderr: messages.map(message => "keynav: {message}\n").join("") }
}

test "check passes a sound key" with scenarios {
  with_tool(() => {
    expect run_command("check trees.key") == CommandResult {
      stdout: "8 couplets and 11 taxa. Every couplet can be reached, and no path loops.\n",
    }
  })
}

test "check shows the stranded couplets and the loop" with scenarios {
  with_tool(() => {
    expect run_command("check flawed.key") == failure(1, [
      "flawed.key: couplet 4 can't be reached from couplet 1",
      "flawed.key: a path loops: 2 -> 3 -> 2",
    ])
  })
}

test "a file that isn't a key is refused, and one that's missing is a bad request" with scenarios {
  with_tool(() => {
    write_file("short.key", "\n1. a = x -> Jay\n")
    write_file("latin.key", [u8(0xe9)])
    expect run_command("check short.key")
      == failure(1, ["short.key: line 2: couplet 1 needs two or more choices"])
    expect run_command("check latin.key") == failure(1, ["latin.key: the key isn't UTF-8 text"])
    expect run_command("check x") == failure(2, ["x: no such file or folder"])
  })
}

test "a reader that goes away ends the tool with 141" with scenarios {
  with_tool(() => {
    process = start_command("check trees.key")
    process.close_output()
    expect process.wait_for_exit(1m) == 141
  })
}
