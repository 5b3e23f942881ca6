// A plain run, and mistakes in the picture or the options. The command's other rules are tested in
// framing.tests, input.tests, obstacles.tests, saving.tests, picture_file.tests and keeping.tests.
import server/scenarios { CommandResult, run_command }
import ./tool { drawings_of, has_folder, refusal, saved_in, with_tool }

const dot_preview = """
  ..##
  ..##

  Maze: 4 by 2 cells
  Dark cells on the route (#): 4
  Light cells on the route (+): 0
  Turns on the route: 100% of 2 steps
  Turns in false passages: 100% of 3 steps

  """

fn expect_wrong_option(options: Str, name: Str) {
  outcome = run_command("dot.txt card {options}")
  expect outcome.exit_code == 2 and outcome.stdout == "" and outcome.stderr.contains(name)
  expect not has_folder("card")
  expect run_command("dot.txt card").exit_code == 0 and has_folder("card")
}

test "it prints the preview, and saves both drawings in a new folder" with scenarios {
  with_tool(() => {
    expect run_command("dot.txt cards/dot") == CommandResult { stdout: dot_preview }
    expect saved_in("cards/dot") == drawings_of(".#", 1)
  })
}

test "it takes a picture from standard input, and a seed" with scenarios {
  with_tool(() => {
    expect run_command("- card --seed 7", input: "....\n.##.\n....").exit_code == 0
    expect saved_in("card") == drawings_of("....\n.##.\n....", 7)
  })
}

test "a picture may have a byte order mark, CR LF, and other symbols for dark and light"
    with scenarios {
  printed = """
    ........
    ........
    ..####++
    ..####++
    ......##
    ......##
    ........
    ........

    Maze: 8 by 8 cells
    Dark cells on the route (#): 12
    Light cells on the route (+): 4
    Turns on the route: 43% of 14 steps
    Turns in false passages: 43% of 46 steps

    """
  with_tool(() => {
    expect run_command("- card --seed 5", input: "\u{feff}0000\r\n0█*\r\n   x\r\n\r\n")
      == CommandResult { stdout: printed }
  })
}

test "each mistake has a message and an exit code, and saves nothing" with scenarios {
  with_tool(() => {
    expect run_command("- card", input: "#?")
      == refusal(1, "line 1, column 2: use # for dark and . for light")
    expect run_command("- card", input: "..") == refusal(1, "the picture has nothing dark in it")
    expect run_command("- card", input: [0xff]) == refusal(1, "the picture isn't UTF-8 text")
    expect run_command("x card") == refusal(2, "\"x\": no such file or folder")
    expect run_command("dot.txt bar.txt").exit_code == 2
    expect saved_in("card") == (none, none)
  })
}

test "a wrong character is reported where it was typed" with scenarios {
  with_tool(() => {
    expect run_command("- card {each("--margin 3", "--card 20x20")}", input: "\n\n....#?")
      == refusal(1, "line 3, column 6: use # for dark and . for light")
  })
}

test "a mistake in the picture is found before it's laid out" with scenarios {
  with_tool(() => {
    expect run_command("- card --margin 1", input: "##\n█.o\n")
      == refusal(1, "line 2, column 3: use # for dark and . for light")
    expect run_command("- card --card 105x148", input: ". 0\n\n")
      == refusal(1, "the picture has nothing dark in it")
  })
}

test "a wrong margin is refused by name" with scenarios {
  value = each("-1", "101", "1.5", "two", "", "99999999999999999999")
  with_tool(() => expect_wrong_option("--margin={value}", "--margin"))
}

test "a wrong card is refused by name" with scenarios {
  value = each("105x1001", "19x148", "105", "")
  with_tool(() => expect_wrong_option("--card={value}", "--card"))
}

test "a wrong narrowest cell, or one with no card, is refused by name" with scenarios {
  options = each("--card 105x148 --min-cell 2.25", "--min-cell 3", "--margin 1 --min-cell 2")
  with_tool(() => expect_wrong_option(options, "--min-cell"))
}

test "--save-picture takes no value" with scenarios {
  with_tool(() => expect_wrong_option("--save-picture=mine.txt", "--save-picture"))
}
