// Nothing that picture.txt held is lost, and no run changes or removes a kept file.
import sim
import server/scenarios {
  CommandResult, check_concurrent, main_host, read_file, read_file_bytes, run_command, write_file,
}
import ./samples
import ./tool {
  Obstacle, all_files, change_file, drawings_of, kept_note, mode_of, refusal, saved_in, with_tool,
}

const two_dots_preview = """
  .......+..
  .......+..
  ++##++##..
  ..##..##..
  ..........
  ..........

  Maze: 10 by 6 cells
  Dark cells on the route (#): 8
  Light cells on the route (+): 6
  Turns on the route: 58% of 12 steps
  Turns in false passages: 58% of 43 steps

  """

// Runs a command, and checks that it has lost nothing and left no needless copy.
fn expect_nothing_lost(command: Str, input: Str) {
  (before, held) = (all_files(), read_file_bytes("card/picture.txt"))
  outcome = run_command(command, input: input)
  after = all_files()
  if outcome.exit_code != 0 {
    expect after == before
    return
  }

  replaceable = ["card/maze.svg", "card/reveal.svg", "card/picture.txt"]
  expect before.all((name, bytes) => replaceable.has(name) or after.get(name) == bytes)

  added = after.keys().filter(name => not before.has(name) and not replaceable.has(name))
  if held is some(bytes) and read_file_bytes("card/picture.txt") != bytes {
    var number = 1
    while before.has("card/picture-{number}.txt") { number += 1 }
    expect added == ["card/picture-{number}.txt"] and read_file_bytes(added[0]) == bytes
    expect outcome.stderr == kept_note("picture-{number}.txt")
  } else {
    expect added.is_empty() and outcome.stderr == ""
  }
}

// What she may do in a folder, one thing after another.
type Step =
  | type_bytes(List<u8>)
  | type_picture(Sketch)
  | leave_note(number: SmallNumber)
  | make_card(Sketch, source: Source, margin: SmallNumber, saves_picture: Bool)

type SmallNumber = Int where 0 <= it <= 3

table Sketch | text: Str {
  dot        | ".#\n"
  bar        | "###\n"
  in_x       | "X X\r\n"
  mistyped   | "#o\n"
}

table Source | operand: Str {
  piped      | "-"
  saved      | "card/picture.txt"
  kept       | "card/picture-1.txt"
}

test "her touch-ups survive a repeat of the command" with scenarios {
  command = "- card --card 210x297 --save-picture"
  with_tool(() => {
    first = run_command(command, input: samples.heart)
    saved = read_file("card/picture.txt") else panic("it was asked for")
    touched_up = "#{saved[1..]}"
    write_file("card/picture.txt", touched_up)
    expect run_command(command, input: samples.heart)
      == CommandResult { stdout: first.stdout, stderr: kept_note("picture-1.txt") }
    expect read_file("card/picture-1.txt") == touched_up and read_file("card/picture.txt") == saved
  })
}

test "picture.txt is kept and replaced, but not by a refusal or without asking" with scenarios {
  all_dark = """
    ####
    ####

    Maze: 4 by 2 cells
    Dark cells on the route (#): 8
    Light cells on the route (+): 0
    Turns on the route: 100% of 6 steps
    Turns in false passages: none, since there's no room for any

    """
  steps = "..#\n..#\n##.\n"
  with_tool(() => {
    expect run_command("- card --card 58x66 --seed 2 --save-picture", input: steps).exit_code == 0
    expect run_command("- card --save-picture --margin 1", input: "X X\n")
      == CommandResult { stdout: two_dots_preview, stderr: kept_note("picture-1.txt") }
    expect run_command("- card", input: "##\n") == CommandResult { stdout: all_dark }

    before = all_files()
    expect run_command("- card --card 45x46 --save-picture", input: steps)
      == refusal(1, "the picture needs a card of at least 46x46 mm")
    expect all_files() == before
    expect read_file("card/picture.txt") == ".....\n.#.#.\n.....\n"
    expect run_command("card/picture.txt again") == CommandResult { stdout: two_dots_preview }
  })
}

test "a picture.txt that she didn't give is kept and replaced, however it's written"
    with scenarios {
  typed = each("X.\n", "#.\r\n", "#.", "#.\n#\n", "", "..\n", "Happy birthday")
  with_tool(() => {
    write_file("card/picture.txt", typed)
    expect run_command("{each("bar.txt", "-")} card --save-picture", input: "###").exit_code == 0
    expect read_file("card/picture.txt") == "###\n" and read_file("card/picture-1.txt") == typed
  })
}

test "a kept picture can be given back, and isn't kept again for nothing" with scenarios {
  three_dots = """
    .......+..
    .......+..
    ++##++##..
    ..##++##..
    ....##....
    ....##....
    ..........
    ..........

    Maze: 10 by 8 cells
    Dark cells on the route (#): 12
    Light cells on the route (+): 8
    Turns on the route: 61% of 18 steps
    Turns in false passages: 61% of 57 steps

    """
  with_tool(() => {
    write_file("card/picture.txt", "#.#\n.#.\n")
    expect run_command("- card --margin 1 --save-picture", input: "X X\n")
      == CommandResult { stdout: two_dots_preview, stderr: kept_note("picture-1.txt") }
    expect run_command("card/picture-1.txt card --margin 1 --save-picture")
      == CommandResult { stdout: three_dots, stderr: kept_note("picture-2.txt") }

    before = all_files()
    expect run_command("card/picture-1.txt card --margin 1 --save-picture")
      == CommandResult { stdout: three_dots }
    expect run_command("card/picture.txt card --margin 2 --save-picture").exit_code == 2
    expect all_files() == before and read_file("card/picture-3.txt") is none
  })
}

test "a picture with a wrong character is kept, under the first name that's free" with scenarios {
  printed = """
    .....+..
    .....+..
    ..####..
    ..####..
    ++##....
    ..##....
    ........
    ........

    Maze: 8 by 8 cells
    Dark cells on the route (#): 12
    Light cells on the route (+): 4
    Turns on the route: 64% of 14 steps
    Turns in false passages: 65% of 43 steps

    """
  with_tool(() => {
    write_file("card/picture.txt", "X X\n Xo\n")
    write_file("card/picture-1.txt", "for Mum\n")
    write_file("card/picture-3.txt", "##\n")
    expect run_command("- card --margin 1 --save-picture", input: "##\n#.\n")
      == CommandResult { stdout: printed, stderr: kept_note("picture-2.txt") }
    expect [1, 2, 3].map(number => read_file("card/picture-{number}.txt"))
      == ["for Mum\n", "X X\n Xo\n", "##\n"]
  })
}

test "a name is taken by anything that has it, even a broken link" with scenarios {
  with_tool(() => {
    write_file("card/picture.txt", "#\n")
    write_file("card/picture-1.txt", "for Mum")
    write_file("card/notes.txt", "Happy birthday")
    each(Obstacle.all).put_at("card/picture-1.txt")
    expect run_command("bar.txt card --save-picture").stderr == kept_note("picture-2.txt")
    expect read_file("card/picture-2.txt") == "#\n" and read_file("card/missing.txt") is none
  })
}

test "a kept picture is as private as it was" with scenarios {
  mode = each(0o600, 0o640, 0o644)
  with_tool(() => {
    write_file("card/picture.txt", "#\n")
    change_file("card/picture.txt", :set_mode(mode))
    expect run_command("bar.txt card --save-picture").exit_code == 0
    expect mode_of("card/picture.txt") == mode and mode_of("card/picture-1.txt") == mode
  })
}

test "a picture is kept on a drive with no links, swaps or folder syncs" with scenarios {
  with_tool(() => {
    main_host().edit_disk(disk => {
      disk.can_sync_folders = false
      disk.supports_links = false
      disk.supports_swaps = false
      disk.supports_new_renames = false
    })

    expect run_command("dot.txt card --save-picture").exit_code == 0
    expect_nothing_lost("- card --save-picture", "###")
    expect saved_in("card") == drawings_of("###", 1)
  })
}

test "whatever she types and runs, no run loses what picture.txt held" (steps: [Step; 6])
    with scenarios {
  with_tool(() => {
    for step in steps {
      match step {
        :type_bytes(bytes) => write_file("card/picture.txt", bytes)
        :type_picture(sketch) => write_file("card/picture.txt", sketch.text)
        :leave_note(number) => write_file("card/picture-{number}.txt", "for Mum")
        :make_card(sketch, source, margin, saves_picture) => {
          option = if saves_picture { "--save-picture" } else { "" }
          expect_nothing_lost("{source.operand} card --margin {margin} {option}", sketch.text)
        }
      }
    }
  })
}

test "two runs at once each keep the picture that they replace" with scenarios {
  with_tool(() => {
    write_file("card/picture.txt", "X X")
    check_concurrent("dot.txt card --save-picture", "bar.txt card --save-picture")
  })
}

test "however a run ends, what picture.txt held is there or is kept whole" with scenarios {
  with_tool(() => {
    expect run_command("dot.txt card --save-picture").exit_code == 0
    simulate(() => { _ = run_command("bar.txt card --save-picture") })
    expect [(".#\n", none), (".#\n", ".#\n"), ("###\n", ".#\n")].any(((saved, kept)) => {
      read_file("card/picture.txt") == saved and read_file("card/picture-1.txt") == kept
    })
  })
}

// An editor takes no lock, so the instant between the last look and the rename can't be guarded.
test "a touch-up that she saves during a run isn't lost" with scenarios {
  operation = each(1..=100)
  with_tool(() => {
    expect run_command("dot.txt card --save-picture").exit_code == 0
    (_, drawings_then) = sim.pause_at_file_operation(
      operation,
      1m,
      () => run_command("bar.txt card --save-picture"),
      _ => {
        write_file("card/picture.txt", "#.#\n")
        saved_in("card")
      },
    )

    if operation == 100 { expect drawings_then is none }  // So no operation was left out.
    if drawings_then is some((maze_svg, _)) and maze_svg == drawings_of(".#", 1).0 {
      expect all_files().any((_, bytes) => bytes == "#.#\n".bytes)
    }
  })
}
