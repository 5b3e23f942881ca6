// These tests run the real main on a simulated machine.
import server/scenarios { CommandResult, run_command }

const dot_preview = """
  ..##
  ..##

  Maze: 4 by 2 cells
  Dark cells on the route (#): 4
  Light cells on the route (+): 0
  Turns on the route: 100% of 2 steps
  Turns in false passages: 100% of 3 steps

  """

fn with_tool(scene: fn()) {
  scenarios.run(main, autostart: false, files: [("dot.txt", ".#\n")], scene)
}

fn refusal(exit_code: u8, message: Str) -> CommandResult {
  CommandResult { exit_code, stderr: "picture-maze: {message}\n" }
}

test "the picture comes from a file or from standard input" with scenarios {
  with_tool(() => {
    expect run_command("dot.txt") == CommandResult { stdout: dot_preview }
    expect run_command("-", input: ".#") == run_command("dot.txt")
  })
}

test "each mistake has a message and an exit code" with scenarios {
  with_tool(() => {
    expect run_command("-", input: "#?")
      == refusal(1, "line 1, column 2: use # for dark and . for light")
    expect run_command("-", input: "..") == refusal(1, "the picture has nothing dark in it")
    expect run_command("-", input: [0xff]) == refusal(1, "the picture isn't UTF-8 text")
    expect run_command("x") == refusal(2, "\"x\": no such file or folder")
  })
}
