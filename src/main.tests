// These tests run the real main on a simulated machine.
import sim
import server/scenarios {
  CommandResult, check_concurrent, main_host, read_file, read_file_bytes, run_command, write_file,
}
import ./samples
import ./tool {
  Obstacle, all_files, change_file, drawings_of, has_folder, kept_note, mode_of, refusal, saved_in,
  with_tool,
}

const dot_preview = """
  ..##
  ..##

  Maze: 4 by 2 cells
  Dark cells on the route (#): 4
  Light cells on the route (+): 0
  Turns on the route: 100% of 2 steps
  Turns in false passages: 100% of 3 steps

  """

test "it prints the preview, and saves both drawings in a new folder" with scenarios {
  with_tool(() => {
    expect run_command("dot.txt cards/dot") == CommandResult { stdout: dot_preview }
    expect saved_in("cards/dot") == drawings_of(".#", 1)
  })
}

test "it takes a picture from standard input, and a seed" with scenarios {
  with_tool(() => {
    expect run_command("- card --seed 7", input: "....\n.##.\n....").exit_code == 0
    expect saved_in("card") == drawings_of("....\n.##.\n....", 7)
  })
}

test "each mistake has a message and an exit code, and saves nothing" with scenarios {
  with_tool(() => {
    expect run_command("- card", input: "#?")
      == refusal(1, "line 1, column 2: use # for dark and . for light")
    expect run_command("- card", input: "..") == refusal(1, "the picture has nothing dark in it")
    expect run_command("- card", input: [0xff]) == refusal(1, "the picture isn't UTF-8 text")
    expect run_command("x card") == refusal(2, "\"x\": no such file or folder")
    expect run_command("dot.txt bar.txt").exit_code == 2
    expect saved_in("card") == (none, none)
  })
}

fn expect_wrong_option(options: Str, name: Str) {
  outcome = run_command("dot.txt card {options}")
  expect outcome.exit_code == 2 and outcome.stdout == "" and outcome.stderr.contains(name)
  expect not has_folder("card")
  expect run_command("dot.txt card").exit_code == 0 and has_folder("card")
}

test "a wrong margin is refused by name" with scenarios {
  value = each("-1", "101", "1.5", "two", "", "99999999999999999999")
  with_tool(() => expect_wrong_option("--margin={value}", "--margin"))
}

test "a wrong character is reported where it was typed" with scenarios {
  with_tool(() => {
    expect run_command("- card {each("--margin 3", "--card 20x20")}", input: "\n\n....#?")
      == refusal(1, "line 3, column 6: use # for dark and . for light")
  })
}

test "a wrong card is refused by name" with scenarios {
  value = each("105x1001", "19x148", "105", "")
  with_tool(() => expect_wrong_option("--card={value}", "--card"))
}

test "a wrong narrowest cell, or one with no card, is refused by name" with scenarios {
  options = each("--card 105x148 --min-cell 2.25", "--min-cell 3", "--margin 1 --min-cell 2")
  with_tool(() => expect_wrong_option(options, "--min-cell"))
}

test "a card's picture is saved enlarged and centered, and makes the same maze again"
    with scenarios {
  printed = """
    ....................
    ....................
    ....................
    ....................
    ....................
    ....................
    ............####++++
    ............####....
    ............####....
    ............####....
    ............####....
    ............####....
    ...........+####....
    ...........+####....
    ....########........
    ....########........
    ++++########........
    ....########........
    ....................
    ....................
    ....................
    ....................
    ....................
    ....................

    Maze: 20 by 24 cells
    Card: 58 by 66 mm, cells 2.0 mm, picture scale 2
    Dark cells on the route (#): 64
    Light cells on the route (+): 10
    Turns on the route: 56% of 72 steps
    Turns in false passages: 55% of 397 steps

    """
  saved = """
    ..........
    ..........
    ..........
    ......##..
    ......##..
    ......##..
    ......##..
    ..####....
    ..####....
    ..........
    ..........
    ..........

    """
  with_tool(() => {
    expect run_command("- card --card 58x66 --seed 2 --save-picture", input: "..#\n..#\n##.\n")
      == CommandResult { stdout: printed }
    expect read_file("card/picture.txt") == saved

    card_line = "Card: 58 by 66 mm, cells 2.0 mm, picture scale 2\n"
    expect run_command("card/picture.txt again --seed 2")
      == CommandResult { stdout: printed.replace(card_line, "") }
  })
}

test "with no card or margin, the saved picture keeps the light that was typed" with scenarios {
  printed = """
    .........+..
    .........+..
    ..####++++..
    ..####..++..
    ++##....##..
    ..##....##..
    ............
    ............

    Maze: 12 by 8 cells
    Dark cells on the route (#): 16
    Light cells on the route (+): 10
    Turns on the route: 54% of 24 steps
    Turns in false passages: 55% of 66 steps

    """
  with_tool(() => {
    write_file("typed.txt", "\n @@\n 1  x0\n\n")
    expect run_command("typed.txt plain --seed 4 --save-picture")
      == CommandResult { stdout: printed }
    expect read_file("plain/picture.txt") == "......\n.##...\n.#..#.\n......\n"
    expect run_command("plain/picture.txt again --seed 4") == CommandResult { stdout: printed }
    expect saved_in("again") == saved_in("plain")
  })
}

test "asking for the picture changes nothing else" with scenarios {
  options = each("", "--margin 2", "--card 60x70 --seed 5")
  with_tool(() => {
    without = run_command("dot.txt plain {options}")
    expect without.exit_code == 0 and read_file("plain/picture.txt") is none
    expect run_command("dot.txt card {options} --save-picture") == without
    expect saved_in("card") == saved_in("plain")
  })
}

test "--save-picture takes no value" with scenarios {
  with_tool(() => expect_wrong_option("--save-picture=mine.txt", "--save-picture"))
}

test "without the option, picture.txt is left alone, whatever it is" with scenarios {
  with_tool(() => {
    write_file("card/picture.txt", "X X")
    expect run_command("card/picture.txt card --margin 1").exit_code == 0
    expect read_file("card/picture.txt") == "X X"

    each(Obstacle.all).put_at("card/picture.txt")
    expect run_command("dot.txt card").exit_code == 0
  })
}

const two_dots_preview = """
  .......+..
  .......+..
  ++##++##..
  ..##..##..
  ..........
  ..........

  Maze: 10 by 6 cells
  Dark cells on the route (#): 8
  Light cells on the route (+): 6
  Turns on the route: 58% of 12 steps
  Turns in false passages: 58% of 43 steps

  """

test "picture.txt is kept and replaced, but not by a refusal or without asking" with scenarios {
  all_dark = """
    ####
    ####

    Maze: 4 by 2 cells
    Dark cells on the route (#): 8
    Light cells on the route (+): 0
    Turns on the route: 100% of 6 steps
    Turns in false passages: none, since there's no room for any

    """
  steps = "..#\n..#\n##.\n"
  with_tool(() => {
    expect run_command("- card --card 58x66 --seed 2 --save-picture", input: steps).exit_code == 0
    expect run_command("- card --save-picture --margin 1", input: "X X\n")
      == CommandResult { stdout: two_dots_preview, stderr: kept_note("picture-1.txt") }
    expect run_command("- card", input: "##\n") == CommandResult { stdout: all_dark }

    before = all_files()
    expect run_command("- card --card 45x46 --save-picture", input: steps)
      == refusal(1, "the picture needs a card of at least 46x46 mm")
    expect all_files() == before
    expect read_file("card/picture.txt") == ".....\n.#.#.\n.....\n"
    expect run_command("card/picture.txt again") == CommandResult { stdout: two_dots_preview }
  })
}

test "a picture.txt that she didn't give is kept and replaced, however it's written"
    with scenarios {
  typed = each("X.\n", "#.\r\n", "#.", "#.\n#\n", "", "..\n", "Happy birthday")
  with_tool(() => {
    write_file("card/picture.txt", typed)
    expect run_command("{each("bar.txt", "-")} card --save-picture", input: "###").exit_code == 0
    expect read_file("card/picture.txt") == "###\n" and read_file("card/picture-1.txt") == typed
  })
}

test "her touch-ups survive a repeat of the command" with scenarios {
  command = "- card --card 210x297 --save-picture"
  with_tool(() => {
    first = run_command(command, input: samples.heart)
    saved = read_file("card/picture.txt") else panic("it was asked for")
    touched_up = "#{saved[1..]}"
    write_file("card/picture.txt", touched_up)
    expect run_command(command, input: samples.heart)
      == CommandResult { stdout: first.stdout, stderr: kept_note("picture-1.txt") }
    expect read_file("card/picture-1.txt") == touched_up and read_file("card/picture.txt") == saved
  })
}

test "a kept picture can be given back, and isn't kept again for nothing" with scenarios {
  three_dots = """
    .......+..
    .......+..
    ++##++##..
    ..##++##..
    ....##....
    ....##....
    ..........
    ..........

    Maze: 10 by 8 cells
    Dark cells on the route (#): 12
    Light cells on the route (+): 8
    Turns on the route: 61% of 18 steps
    Turns in false passages: 61% of 57 steps

    """
  with_tool(() => {
    write_file("card/picture.txt", "#.#\n.#.\n")
    expect run_command("- card --margin 1 --save-picture", input: "X X\n")
      == CommandResult { stdout: two_dots_preview, stderr: kept_note("picture-1.txt") }
    expect run_command("card/picture-1.txt card --margin 1 --save-picture")
      == CommandResult { stdout: three_dots, stderr: kept_note("picture-2.txt") }

    before = all_files()
    expect run_command("card/picture-1.txt card --margin 1 --save-picture")
      == CommandResult { stdout: three_dots }
    expect run_command("card/picture.txt card --margin 2 --save-picture").exit_code == 2
    expect all_files() == before and read_file("card/picture-3.txt") is none
  })
}

test "a picture with a wrong character is kept, under the first name that's free" with scenarios {
  printed = """
    .....+..
    .....+..
    ..####..
    ..####..
    ++##....
    ..##....
    ........
    ........

    Maze: 8 by 8 cells
    Dark cells on the route (#): 12
    Light cells on the route (+): 4
    Turns on the route: 64% of 14 steps
    Turns in false passages: 65% of 43 steps

    """
  with_tool(() => {
    write_file("card/picture.txt", "X X\n Xo\n")
    write_file("card/picture-1.txt", "for Mum\n")
    write_file("card/picture-3.txt", "##\n")
    expect run_command("- card --margin 1 --save-picture", input: "##\n#.\n")
      == CommandResult { stdout: printed, stderr: kept_note("picture-2.txt") }
    expect [1, 2, 3].map(number => read_file("card/picture-{number}.txt"))
      == ["for Mum\n", "X X\n Xo\n", "##\n"]
  })
}

test "a name is taken by anything that has it, even a broken link" with scenarios {
  with_tool(() => {
    write_file("card/picture.txt", "#\n")
    write_file("card/picture-1.txt", "for Mum")
    write_file("card/notes.txt", "Happy birthday")
    each(Obstacle.all).put_at("card/picture-1.txt")
    expect run_command("bar.txt card --save-picture").stderr == kept_note("picture-2.txt")
    expect read_file("card/picture-2.txt") == "#\n" and read_file("card/missing.txt") is none
  })
}

test "a kept picture is as private as it was" with scenarios {
  mode = each(0o600, 0o640, 0o644)
  with_tool(() => {
    write_file("card/picture.txt", "#\n")
    change_file("card/picture.txt", :set_mode(mode))
    expect run_command("bar.txt card --save-picture").exit_code == 0
    expect mode_of("card/picture.txt") == mode and mode_of("card/picture-1.txt") == mode
  })
}

test "a picture is kept on a drive with no links, swaps or folder syncs" with scenarios {
  with_tool(() => {
    main_host().edit_disk(disk => {
      disk.can_sync_folders = false
      disk.supports_links = false
      disk.supports_swaps = false
      disk.supports_new_renames = false
    })

    expect run_command("dot.txt card --save-picture").exit_code == 0
    expect_nothing_lost("- card --save-picture", "###")
    expect saved_in("card") == drawings_of("###", 1)
  })
}

test "two runs at once each keep the picture that they replace" with scenarios {
  with_tool(() => {
    write_file("card/picture.txt", "X X")
    check_concurrent("dot.txt card --save-picture", "bar.txt card --save-picture")
  })
}

// What she may do in a folder, one thing after another.
type Step =
  | type_bytes(List<u8>)
  | type_picture(Sketch)
  | leave_note(number: SmallNumber)
  | make_card(Sketch, source: Source, margin: SmallNumber, saves_picture: Bool)

type SmallNumber = Int where 0 <= it <= 3

table Sketch | text: Str {
  dot        | ".#\n"
  bar        | "###\n"
  in_x       | "X X\r\n"
  mistyped   | "#o\n"
}

table Source | operand: Str {
  piped      | "-"
  saved      | "card/picture.txt"
  kept       | "card/picture-1.txt"
}

// Runs a command, and checks that it has lost nothing and left no needless copy.
fn expect_nothing_lost(command: Str, input: Str) {
  (before, held) = (all_files(), read_file_bytes("card/picture.txt"))
  outcome = run_command(command, input: input)
  after = all_files()
  if outcome.exit_code != 0 {
    expect after == before
    return
  }

  replaceable = ["card/maze.svg", "card/reveal.svg", "card/picture.txt"]
  expect before.all((name, bytes) => replaceable.has(name) or after.get(name) == bytes)

  added = after.keys().filter(name => not before.has(name) and not replaceable.has(name))
  if held is some(bytes) and read_file_bytes("card/picture.txt") != bytes {
    var number = 1
    while before.has("card/picture-{number}.txt") { number += 1 }
    expect added == ["card/picture-{number}.txt"] and read_file_bytes(added[0]) == bytes
    expect outcome.stderr == kept_note("picture-{number}.txt")
  } else {
    expect added.is_empty() and outcome.stderr == ""
  }
}

test "whatever she types and runs, no run loses what picture.txt held" (steps: [Step; 6])
    with scenarios {
  with_tool(() => {
    for step in steps {
      match step {
        :type_bytes(bytes) => write_file("card/picture.txt", bytes)
        :type_picture(sketch) => write_file("card/picture.txt", sketch.text)
        :leave_note(number) => write_file("card/picture-{number}.txt", "for Mum")
        :make_card(sketch, source, margin, saves_picture) => {
          option = if saves_picture { "--save-picture" } else { "" }
          expect_nothing_lost("{source.operand} card --margin {margin} {option}", sketch.text)
        }
      }
    }
  })
}

test "however a run ends, what picture.txt held is there or is kept whole" with scenarios {
  with_tool(() => {
    expect run_command("dot.txt card --save-picture").exit_code == 0
    simulate(() => { _ = run_command("bar.txt card --save-picture") })
    expect [(".#\n", none), (".#\n", ".#\n"), ("###\n", ".#\n")].any(((saved, kept)) => {
      read_file("card/picture.txt") == saved and read_file("card/picture-1.txt") == kept
    })
  })
}

// An editor takes no lock, so the instant between the last look and the rename can't be guarded.
test "a touch-up that she saves during a run isn't lost" with scenarios {
  operation = each(1..=100)
  with_tool(() => {
    expect run_command("dot.txt card --save-picture").exit_code == 0
    (_, drawings_then) = sim.pause_at_file_operation(
      operation,
      1m,
      () => run_command("bar.txt card --save-picture"),
      _ => {
        write_file("card/picture.txt", "#.#\n")
        saved_in("card")
      },
    )

    if operation == 100 { expect drawings_then is none }  // So no operation was left out.
    if drawings_then is some((maze_svg, _)) and maze_svg == drawings_of(".#", 1).0 {
      expect all_files().any((_, bytes) => bytes == "#.#\n".bytes)
    }
  })
}

test "a picture may have a byte order mark, CR LF, and other symbols for dark and light"
    with scenarios {
  printed = """
    ........
    ........
    ..####++
    ..####++
    ......##
    ......##
    ........
    ........

    Maze: 8 by 8 cells
    Dark cells on the route (#): 12
    Light cells on the route (+): 4
    Turns on the route: 43% of 14 steps
    Turns in false passages: 43% of 46 steps

    """
  with_tool(() => {
    expect run_command("- card --seed 5", input: "\u{feff}0000\r\n0█*\r\n   x\r\n\r\n")
      == CommandResult { stdout: printed }
  })
}

test "a mistake in the picture is found before it's laid out" with scenarios {
  with_tool(() => {
    expect run_command("- card --margin 1", input: "##\n█.o\n")
      == refusal(1, "line 2, column 3: use # for dark and . for light")
    expect run_command("- card --card 105x148", input: ". 0\n\n")
      == refusal(1, "the picture has nothing dark in it")
  })
}
