// These tests run the real main on a simulated machine.
import sim
import server/scenarios {
  CommandResult, check_concurrent, main_host, read_file, read_file_bytes, run_command, write_file,
}
import ./samples
import ./tool {
  Obstacle, Way, all_files, change_file, drawings_of, has_folder, in_the_way, kept_note, mode_of,
  refusal, saved_in, with_tool, would_overwrite,
}

const dot_preview = """
  ..##
  ..##

  Maze: 4 by 2 cells
  Dark cells on the route (#): 4
  Light cells on the route (+): 0
  Turns on the route: 100% of 2 steps
  Turns in false passages: 100% of 3 steps

  """

test "it prints the preview, and saves both drawings in a new folder" with scenarios {
  with_tool(() => {
    expect run_command("dot.txt cards/dot") == CommandResult { stdout: dot_preview }
    expect saved_in("cards/dot") == drawings_of(".#", 1)
  })
}

test "it takes a picture from standard input, and a seed" with scenarios {
  with_tool(() => {
    expect run_command("- card --seed 7", input: "....\n.##.\n....").exit_code == 0
    expect saved_in("card") == drawings_of("....\n.##.\n....", 7)
  })
}

test "each mistake has a message and an exit code, and saves nothing" with scenarios {
  with_tool(() => {
    expect run_command("- card", input: "#?")
      == refusal(1, "line 1, column 2: use # for dark and . for light")
    expect run_command("- card", input: "..") == refusal(1, "the picture has nothing dark in it")
    expect run_command("- card", input: [0xff]) == refusal(1, "the picture isn't UTF-8 text")
    expect run_command("x card") == refusal(2, "\"x\": no such file or folder")
    expect run_command("dot.txt bar.txt").exit_code == 2
    expect saved_in("card") == (none, none)
  })
}

test "the picture is never overwritten" with scenarios {
  name = each("maze.svg", "reveal.svg")
  with_tool(() => {
    write_file(name, "#")
    expect run_command("{name} .") == in_the_way(name, would_overwrite)
    expect read_file(name) == "#"
  })
}

test "a picture that's piped in is never overwritten, and nor is the other file" with scenarios {
  (name, other) = each(("maze.svg", "reveal.svg"), ("reveal.svg", "maze.svg"))
  with_tool(() => {
    write_file(name, "#.\r\n")
    write_file(other, "<svg/>")
    expect run_command("- .", input: each("#.\r\n", "#.\n")) == in_the_way(name, would_overwrite)
    expect read_file(name) == "#.\r\n" and read_file(other) == "<svg/>"
  })
}

test "earlier drawings are replaced" with scenarios {
  with_tool(() => {
    expect run_command("dot.txt card").exit_code == 0
    expect run_command(each("bar.txt card", "- card"), input: "###").exit_code == 0
    expect saved_in("card") == drawings_of("###", 1)
  })
}

test "the maze isn't shaded if its name is a link to the reveal" with scenarios {
  with_tool(() => {
    write_file("card/reveal.svg", "<svg/>")
    change_file("card/maze.svg", :make_link("reveal.svg"))
    expect run_command("dot.txt card").exit_code == 2
    expect read_file("card/maze.svg") != drawings_of(".#", 1).1
  })
}

test "a link doesn't put the maze beside another card's reveal" with scenarios {
  with_tool(() => {
    expect run_command("dot.txt card/kept").exit_code == 0
    change_file("card/maze.svg", :make_link("kept/maze.svg"))
    expect run_command("bar.txt card").exit_code == 2
    expect saved_in("card/kept") == drawings_of(".#", 1)
  })
}

test "a full disk doesn't cost the earlier card its reveal" with scenarios {
  with_tool(() => {
    expect run_command("dot.txt card").exit_code == 0
    main_host().edit_disk(disk => { disk.free_bytes = 0 })
    expect run_command("- card", input: samples.heart).exit_code == 2
    expect saved_in("card") == drawings_of(".#", 1)
  })
}

test "with any amount of room, a run saves all its files or changes nothing" with scenarios {
  way = each(Way.all)
  (some(maze_svg), some(reveal_svg)) = drawings_of("###", 1) else panic("both are drawn")

  // In the order that they're written. The last is the copy of the earlier picture.
  var new_files: List<(Text, Text)> = [("reveal.svg", reveal_svg), ("maze.svg", maze_svg)]
  if way is :with_picture {
    new_files += [("picture.txt", "###\n"), ("picture-1.txt", ".#\n")]
  }

  // The room runs out at each eighth of the whole, and within a few bytes of each file's end.
  var needed = 0, rooms = List<Int>()
  for (_, contents) in new_files {
    needed += contents.size
    for room in needed - 3..=needed + 3 { rooms.push(room) }
  }

  for eighths in 0..8 { rooms.push(needed * eighths / 8) }
  room = each(rooms)
  with_tool(() => {
    expect run_command("dot.txt card {way.option}").exit_code == 0
    before = all_files()
    main_host().edit_disk(disk => { disk.free_bytes = room })
    outcome = run_command("bar.txt card {way.option}")
    if room >= needed {
      expect outcome.exit_code == 0
      expect new_files.all(((name, contents)) => read_file("card/{name}") == contents)
    } else {
      expect outcome.exit_code == 2 and all_files() == before
    }
  })
}

test "if any file to be saved can't be replaced, nothing changes" with scenarios {
  (way, obstacle) = (each(Way.all), each(Obstacle.all))
  name = each(way.saved_names())
  with_tool(() => {
    expect run_command("dot.txt card {way.option}").exit_code == 0
    write_file("card/notes.txt", "Happy birthday")
    obstacle.put_at("card/{name}")
    before = all_files()
    expect run_command("bar.txt card {way.option}") == in_the_way("card/{name}", obstacle.why)
    expect all_files() == before
  })
}

test "a new drawing has the usual permissions, and a replaced one keeps its own" with scenarios {
  file: Path = "card/{each("maze.svg", "reveal.svg")}"
  with_tool(() => {
    expect run_command("dot.txt card").exit_code == 0 and mode_of(file) == 0o644
    change_file(file, :set_mode(0o600))
    expect run_command("bar.txt card").exit_code == 0 and mode_of(file) == 0o600
  })
}

test "whatever fails, a reveal belongs to the maze and any picture beside it" with scenarios {
  way = each(Way.all)
  with_tool(() => {
    expect run_command("dot.txt card {way.option}").exit_code == 0
    simulate(() => { _ = run_command("bar.txt card {way.option}") })

    (before, after) = (drawings_of(".#", 1), drawings_of("###", 1))
    drawings = saved_in("card")
    expect [before, (before.0, none), (after.0, none), after].has(drawings)

    // picture.txt is whole, and changes after the maze and before the reveal.
    if way is :with_picture {
      saved = read_file("card/picture.txt")
      expect (saved == ".#\n" and drawings != after) or (saved == "###\n" and drawings.0 == after.0)
    }
  })
}

test "two runs into one folder take turns" with scenarios {
  option = each(Way.all).option
  with_tool(() => check_concurrent("dot.txt card {option}", "bar.txt card {option}"))
}

fn expect_wrong_option(options: Str, name: Str) {
  outcome = run_command("dot.txt card {options}")
  expect outcome.exit_code == 2 and outcome.stdout == "" and outcome.stderr.contains(name)
  expect not has_folder("card")
  expect run_command("dot.txt card").exit_code == 0 and has_folder("card")
}

test "a wrong margin is refused by name" with scenarios {
  value = each("-1", "101", "1.5", "two", "", "99999999999999999999")
  with_tool(() => expect_wrong_option("--margin={value}", "--margin"))
}

test "a wrong character is reported where it was typed" with scenarios {
  with_tool(() => {
    expect run_command("- card {each("--margin 3", "--card 20x20")}", input: "\n\n....#?")
      == refusal(1, "line 3, column 6: use # for dark and . for light")
  })
}

test "a wrong card is refused by name" with scenarios {
  value = each("105x1001", "19x148", "105", "")
  with_tool(() => expect_wrong_option("--card={value}", "--card"))
}

test "a wrong narrowest cell, or one with no card, is refused by name" with scenarios {
  options = each("--card 105x148 --min-cell 2.25", "--min-cell 3", "--margin 1 --min-cell 2")
  with_tool(() => expect_wrong_option(options, "--min-cell"))
}

test "a card's picture is saved enlarged and centered, and makes the same maze again"
    with scenarios {
  printed = """
    ....................
    ....................
    ....................
    ....................
    ....................
    ....................
    ............####++++
    ............####....
    ............####....
    ............####....
    ............####....
    ............####....
    ...........+####....
    ...........+####....
    ....########........
    ....########........
    ++++########........
    ....########........
    ....................
    ....................
    ....................
    ....................
    ....................
    ....................

    Maze: 20 by 24 cells
    Card: 58 by 66 mm, cells 2.0 mm, picture scale 2
    Dark cells on the route (#): 64
    Light cells on the route (+): 10
    Turns on the route: 56% of 72 steps
    Turns in false passages: 55% of 397 steps

    """
  saved = """
    ..........
    ..........
    ..........
    ......##..
    ......##..
    ......##..
    ......##..
    ..####....
    ..####....
    ..........
    ..........
    ..........

    """
  with_tool(() => {
    expect run_command("- card --card 58x66 --seed 2 --save-picture", input: "..#\n..#\n##.\n")
      == CommandResult { stdout: printed }
    expect read_file("card/picture.txt") == saved

    card_line = "Card: 58 by 66 mm, cells 2.0 mm, picture scale 2\n"
    expect run_command("card/picture.txt again --seed 2")
      == CommandResult { stdout: printed.replace(card_line, "") }
  })
}

test "with no card or margin, the saved picture keeps the light that was typed" with scenarios {
  printed = """
    .........+..
    .........+..
    ..####++++..
    ..####..++..
    ++##....##..
    ..##....##..
    ............
    ............

    Maze: 12 by 8 cells
    Dark cells on the route (#): 16
    Light cells on the route (+): 10
    Turns on the route: 54% of 24 steps
    Turns in false passages: 55% of 66 steps

    """
  with_tool(() => {
    write_file("typed.txt", "\n @@\n 1  x0\n\n")
    expect run_command("typed.txt plain --seed 4 --save-picture")
      == CommandResult { stdout: printed }
    expect read_file("plain/picture.txt") == "......\n.##...\n.#..#.\n......\n"
    expect run_command("plain/picture.txt again --seed 4") == CommandResult { stdout: printed }
    expect saved_in("again") == saved_in("plain")
  })
}

test "asking for the picture changes nothing else" with scenarios {
  options = each("", "--margin 2", "--card 60x70 --seed 5")
  with_tool(() => {
    without = run_command("dot.txt plain {options}")
    expect without.exit_code == 0 and read_file("plain/picture.txt") is none
    expect run_command("dot.txt card {options} --save-picture") == without
    expect saved_in("card") == saved_in("plain")
  })
}

test "--save-picture takes no value" with scenarios {
  with_tool(() => expect_wrong_option("--save-picture=mine.txt", "--save-picture"))
}

test "without the option, picture.txt is left alone, whatever it is" with scenarios {
  with_tool(() => {
    write_file("card/picture.txt", "X X")
    expect run_command("card/picture.txt card --margin 1").exit_code == 0
    expect read_file("card/picture.txt") == "X X"

    each(Obstacle.all).put_at("card/picture.txt")
    expect run_command("dot.txt card").exit_code == 0
  })
}

test "a picture.txt that she gives isn't overwritten, and nothing else changes" with scenarios {
  typed = each("#.\n.#\n", "X\r\n X")
  source = each("card/picture.txt", "card/../card/picture.txt", "link.txt", "-")
  with_tool(() => {
    expect run_command("dot.txt card").exit_code == 0
    write_file("card/picture.txt", typed)
    change_file("link.txt", :make_link("card/picture.txt"))
    before = all_files()
    expect run_command("{source} card --margin 1 --save-picture", input: typed)
      == in_the_way("card/picture.txt", would_overwrite)
    expect all_files() == before
  })
}

const two_dots_preview = """
  .......+..
  .......+..
  ++##++##..
  ..##..##..
  ..........
  ..........

  Maze: 10 by 6 cells
  Dark cells on the route (#): 8
  Light cells on the route (+): 6
  Turns on the route: 58% of 12 steps
  Turns in false passages: 58% of 43 steps

  """

test "picture.txt is kept and replaced, but not by a refusal or without asking" with scenarios {
  all_dark = """
    ####
    ####

    Maze: 4 by 2 cells
    Dark cells on the route (#): 8
    Light cells on the route (+): 0
    Turns on the route: 100% of 6 steps
    Turns in false passages: none, since there's no room for any

    """
  steps = "..#\n..#\n##.\n"
  with_tool(() => {
    expect run_command("- card --card 58x66 --seed 2 --save-picture", input: steps).exit_code == 0
    expect run_command("- card --save-picture --margin 1", input: "X X\n")
      == CommandResult { stdout: two_dots_preview, stderr: kept_note("picture-1.txt") }
    expect run_command("- card", input: "##\n") == CommandResult { stdout: all_dark }

    before = all_files()
    expect run_command("- card --card 45x46 --save-picture", input: steps)
      == refusal(1, "the picture needs a card of at least 46x46 mm")
    expect all_files() == before
    expect read_file("card/picture.txt") == ".....\n.#.#.\n.....\n"
    expect run_command("card/picture.txt again") == CommandResult { stdout: two_dots_preview }
  })
}

test "a copy of her picture in picture.txt is replaced, if it can be told apart" with scenarios {
  source = each("dot.txt", "-")
  with_tool(() => {
    expect run_command("{source} card --save-picture", input: " X\n").exit_code == 0
    expect read_file("card/picture.txt") == read_file("dot.txt")
    expect run_command("{source} card --margin 1 --save-picture", input: " X\n").exit_code == 0
    expect read_file("card/picture.txt") == "...\n.#.\n...\n"
  })
}

test "a picture.txt that she didn't give is kept and replaced, however it's written"
    with scenarios {
  typed = each("X.\n", "#.\r\n", "#.", "#.\n#\n", "", "..\n", "Happy birthday")
  with_tool(() => {
    write_file("card/picture.txt", typed)
    expect run_command("{each("bar.txt", "-")} card --save-picture", input: "###").exit_code == 0
    expect read_file("card/picture.txt") == "###\n" and read_file("card/picture-1.txt") == typed
  })
}

test "her picture.txt is left alone if it's already what would be saved" with scenarios {
  (source, margin) = (each("card/picture.txt", "-"), each("", "--margin 1"))
  touched_up = "....\n.#..\n.##.\n....\n"
  with_tool(() => {
    write_file("card/picture.txt", touched_up)
    Obstacle.read_only.put_at("card/picture.txt")  // Any try at replacing it would be refused.
    expect run_command("{source} card {margin} --save-picture", input: touched_up).exit_code == 0
    expect saved_in("card") == drawings_of(touched_up, 1)
    expect read_file("card/picture.txt") == touched_up
  })
}

test "her touch-ups survive a repeat of the command" with scenarios {
  command = "- card --card 210x297 --save-picture"
  with_tool(() => {
    first = run_command(command, input: samples.heart)
    saved = read_file("card/picture.txt") else panic("it was asked for")
    touched_up = "#{saved[1..]}"
    write_file("card/picture.txt", touched_up)
    expect run_command(command, input: samples.heart)
      == CommandResult { stdout: first.stdout, stderr: kept_note("picture-1.txt") }
    expect read_file("card/picture-1.txt") == touched_up and read_file("card/picture.txt") == saved
  })
}

test "a kept picture can be given back, and isn't kept again for nothing" with scenarios {
  three_dots = """
    .......+..
    .......+..
    ++##++##..
    ..##++##..
    ....##....
    ....##....
    ..........
    ..........

    Maze: 10 by 8 cells
    Dark cells on the route (#): 12
    Light cells on the route (+): 8
    Turns on the route: 61% of 18 steps
    Turns in false passages: 61% of 57 steps

    """
  with_tool(() => {
    write_file("card/picture.txt", "#.#\n.#.\n")
    expect run_command("- card --margin 1 --save-picture", input: "X X\n")
      == CommandResult { stdout: two_dots_preview, stderr: kept_note("picture-1.txt") }
    expect run_command("card/picture-1.txt card --margin 1 --save-picture")
      == CommandResult { stdout: three_dots, stderr: kept_note("picture-2.txt") }

    before = all_files()
    expect run_command("card/picture-1.txt card --margin 1 --save-picture")
      == CommandResult { stdout: three_dots }
    expect run_command("card/picture.txt card --margin 2 --save-picture").exit_code == 2
    expect all_files() == before and read_file("card/picture-3.txt") is none
  })
}

test "a picture with a wrong character is kept, under the first name that's free" with scenarios {
  printed = """
    .....+..
    .....+..
    ..####..
    ..####..
    ++##....
    ..##....
    ........
    ........

    Maze: 8 by 8 cells
    Dark cells on the route (#): 12
    Light cells on the route (+): 4
    Turns on the route: 64% of 14 steps
    Turns in false passages: 65% of 43 steps

    """
  with_tool(() => {
    write_file("card/picture.txt", "X X\n Xo\n")
    write_file("card/picture-1.txt", "for Mum\n")
    write_file("card/picture-3.txt", "##\n")
    expect run_command("- card --margin 1 --save-picture", input: "##\n#.\n")
      == CommandResult { stdout: printed, stderr: kept_note("picture-2.txt") }
    expect [1, 2, 3].map(number => read_file("card/picture-{number}.txt"))
      == ["for Mum\n", "X X\n Xo\n", "##\n"]
  })
}

test "a name is taken by anything that has it, even a broken link" with scenarios {
  with_tool(() => {
    write_file("card/picture.txt", "#\n")
    write_file("card/picture-1.txt", "for Mum")
    write_file("card/notes.txt", "Happy birthday")
    each(Obstacle.all).put_at("card/picture-1.txt")
    expect run_command("bar.txt card --save-picture").stderr == kept_note("picture-2.txt")
    expect read_file("card/picture-2.txt") == "#\n" and read_file("card/missing.txt") is none
  })
}

test "a kept picture is as private as it was" with scenarios {
  mode = each(0o600, 0o640, 0o644)
  with_tool(() => {
    write_file("card/picture.txt", "#\n")
    change_file("card/picture.txt", :set_mode(mode))
    expect run_command("bar.txt card --save-picture").exit_code == 0
    expect mode_of("card/picture.txt") == mode and mode_of("card/picture-1.txt") == mode
  })
}

test "a picture is kept on a drive with no links, swaps or folder syncs" with scenarios {
  with_tool(() => {
    main_host().edit_disk(disk => {
      disk.can_sync_folders = false
      disk.supports_links = false
      disk.supports_swaps = false
      disk.supports_new_renames = false
    })

    expect run_command("dot.txt card --save-picture").exit_code == 0
    expect_nothing_lost("- card --save-picture", "###")
    expect saved_in("card") == drawings_of("###", 1)
  })
}

test "two runs at once each keep the picture that they replace" with scenarios {
  with_tool(() => {
    write_file("card/picture.txt", "X X")
    check_concurrent("dot.txt card --save-picture", "bar.txt card --save-picture")
  })
}

// What she may do in a folder, one thing after another.
type Step =
  | type_bytes(List<u8>)
  | type_picture(Sketch)
  | leave_note(number: SmallNumber)
  | make_card(Sketch, source: Source, margin: SmallNumber, saves_picture: Bool)

type SmallNumber = Int where 0 <= it <= 3

table Sketch | text: Str {
  dot        | ".#\n"
  bar        | "###\n"
  in_x       | "X X\r\n"
  mistyped   | "#o\n"
}

table Source | operand: Str {
  piped      | "-"
  saved      | "card/picture.txt"
  kept       | "card/picture-1.txt"
}

// Runs a command, and checks that it has lost nothing and left no needless copy.
fn expect_nothing_lost(command: Str, input: Str) {
  (before, held) = (all_files(), read_file_bytes("card/picture.txt"))
  outcome = run_command(command, input: input)
  after = all_files()
  if outcome.exit_code != 0 {
    expect after == before
    return
  }

  replaceable = ["card/maze.svg", "card/reveal.svg", "card/picture.txt"]
  expect before.all((name, bytes) => replaceable.has(name) or after.get(name) == bytes)

  added = after.keys().filter(name => not before.has(name) and not replaceable.has(name))
  if held is some(bytes) and read_file_bytes("card/picture.txt") != bytes {
    var number = 1
    while before.has("card/picture-{number}.txt") { number += 1 }
    expect added == ["card/picture-{number}.txt"] and read_file_bytes(added[0]) == bytes
    expect outcome.stderr == kept_note("picture-{number}.txt")
  } else {
    expect added.is_empty() and outcome.stderr == ""
  }
}

test "whatever she types and runs, no run loses what picture.txt held" (steps: [Step; 6])
    with scenarios {
  with_tool(() => {
    for step in steps {
      match step {
        :type_bytes(bytes) => write_file("card/picture.txt", bytes)
        :type_picture(sketch) => write_file("card/picture.txt", sketch.text)
        :leave_note(number) => write_file("card/picture-{number}.txt", "for Mum")
        :make_card(sketch, source, margin, saves_picture) => {
          option = if saves_picture { "--save-picture" } else { "" }
          expect_nothing_lost("{source.operand} card --margin {margin} {option}", sketch.text)
        }
      }
    }
  })
}

test "however a run ends, what picture.txt held is there or is kept whole" with scenarios {
  with_tool(() => {
    expect run_command("dot.txt card --save-picture").exit_code == 0
    simulate(() => { _ = run_command("bar.txt card --save-picture") })
    expect [(".#\n", none), (".#\n", ".#\n"), ("###\n", ".#\n")].any(((saved, kept)) => {
      read_file("card/picture.txt") == saved and read_file("card/picture-1.txt") == kept
    })
  })
}

// An editor takes no lock, so the instant between the last look and the rename can't be guarded.
test "a touch-up that she saves during a run isn't lost" with scenarios {
  operation = each(1..=100)
  with_tool(() => {
    expect run_command("dot.txt card --save-picture").exit_code == 0
    (_, drawings_then) = sim.pause_at_file_operation(
      operation,
      1m,
      () => run_command("bar.txt card --save-picture"),
      _ => {
        write_file("card/picture.txt", "#.#\n")
        saved_in("card")
      },
    )

    if operation == 100 { expect drawings_then is none }  // So no operation was left out.
    if drawings_then is some((maze_svg, _)) and maze_svg == drawings_of(".#", 1).0 {
      expect all_files().any((_, bytes) => bytes == "#.#\n".bytes)
    }
  })
}

test "a refusal names the picture or the link that's in the way, and says what to do"
    with scenarios {
  with_tool(() => {
    write_file("card/picture.txt", "#\n")
    expect run_command("card/picture.txt card --margin 2 --save-picture")
      == in_the_way("card/picture.txt", would_overwrite)

    change_file("card/maze.svg", :make_link("picture.txt"))
    expect run_command("dot.txt card") == in_the_way("card/maze.svg", "it's a link")
  })
}

test "a picture in any of the three files is refused in one line, whatever the folder is called"
    with scenarios {
  name = each("maze.svg", "reveal.svg", "picture.txt")
  (folder, shown) = each(("card", "card"), ("for Mum", "for Mum"), ("two\nlines", `two\x0alines`))
  with_tool(() => {
    write_file("{folder}/{name}", "#\n")
    expect run_command("'{folder}/{name}' '{folder}' --margin 1 --save-picture")
      == in_the_way("{shown}/{name}", would_overwrite)
  })
}

test "a folder's name that's too long is refused before anything is made" with scenarios {
  with_tool(() => {
    outcome = run_command("- new/{"x".repeat(300)}", input: "##\n")
    expect outcome.exit_code == 2 and outcome.stdout == "" and not has_folder("new")
    expect run_command("new again") == refusal(2, "\"new\": no such file or folder")
  })
}

test "a picture may have a byte order mark, CR LF, and other symbols for dark and light"
    with scenarios {
  printed = """
    ........
    ........
    ..####++
    ..####++
    ......##
    ......##
    ........
    ........

    Maze: 8 by 8 cells
    Dark cells on the route (#): 12
    Light cells on the route (+): 4
    Turns on the route: 43% of 14 steps
    Turns in false passages: 43% of 46 steps

    """
  with_tool(() => {
    expect run_command("- card --seed 5", input: "\u{feff}0000\r\n0█*\r\n   x\r\n\r\n")
      == CommandResult { stdout: printed }
  })
}

test "a mistake in the picture is found before it's laid out" with scenarios {
  with_tool(() => {
    expect run_command("- card --margin 1", input: "##\n█.o\n")
      == refusal(1, "line 2, column 3: use # for dark and . for light")
    expect run_command("- card --card 105x148", input: ". 0\n\n")
      == refusal(1, "the picture has nothing dark in it")
  })
}

test "a picture in the reveal is left as it was, even if she gave another" with scenarios {
  with_tool(() => {
    write_file("card/reveal.svg", "X X\n")
    before = all_files()
    expect run_command("- card", input: "##\n") == in_the_way("card/reveal.svg", would_overwrite)
    expect all_files() == before
  })
}
