// What --save-picture saves. keeping.tests has what becomes of the file that it replaces.
import server/scenarios { CommandResult, read_file, run_command, write_file }
import ./tool { Obstacle, saved_in, with_tool }

test "a card's picture is saved enlarged and centered, and makes the same maze again"
    with scenarios {
  printed = """
    ....................
    ....................
    ....................
    ....................
    ....................
    ....................
    ............####++++
    ............####....
    ............####....
    ............####....
    ............####....
    ............####....
    ...........+####....
    ...........+####....
    ....########........
    ....########........
    ++++########........
    ....########........
    ....................
    ....................
    ....................
    ....................
    ....................
    ....................

    Maze: 20 by 24 cells
    Card: 58 by 66 mm, cells 2.0 mm, picture scale 2
    Dark cells on the route (#): 64
    Light cells on the route (+): 10
    Turns on the route: 56% of 72 steps
    Turns in false passages: 55% of 397 steps

    """
  saved = """
    ..........
    ..........
    ..........
    ......##..
    ......##..
    ......##..
    ......##..
    ..####....
    ..####....
    ..........
    ..........
    ..........

    """
  with_tool(() => {
    expect run_command("- card --card 58x66 --seed 2 --save-picture", input: "..#\n..#\n##.\n")
      == CommandResult { stdout: printed }
    expect read_file("card/picture.txt") == saved

    card_line = "Card: 58 by 66 mm, cells 2.0 mm, picture scale 2\n"
    expect run_command("card/picture.txt again --seed 2")
      == CommandResult { stdout: printed.replace(card_line, "") }
  })
}

test "with no card or margin, the saved picture keeps the light that was typed" with scenarios {
  printed = """
    .........+..
    .........+..
    ..####++++..
    ..####..++..
    ++##....##..
    ..##....##..
    ............
    ............

    Maze: 12 by 8 cells
    Dark cells on the route (#): 16
    Light cells on the route (+): 10
    Turns on the route: 54% of 24 steps
    Turns in false passages: 55% of 66 steps

    """
  with_tool(() => {
    write_file("typed.txt", "\n @@\n 1  x0\n\n")
    expect run_command("typed.txt plain --seed 4 --save-picture")
      == CommandResult { stdout: printed }
    expect read_file("plain/picture.txt") == "......\n.##...\n.#..#.\n......\n"
    expect run_command("plain/picture.txt again --seed 4") == CommandResult { stdout: printed }
    expect saved_in("again") == saved_in("plain")
  })
}

test "asking for the picture changes nothing else" with scenarios {
  options = each("", "--margin 2", "--card 60x70 --seed 5")
  with_tool(() => {
    without = run_command("dot.txt plain {options}")
    expect without.exit_code == 0 and read_file("plain/picture.txt") is none
    expect run_command("dot.txt card {options} --save-picture") == without
    expect saved_in("card") == saved_in("plain")
  })
}

test "without the option, picture.txt is left alone, whatever it is" with scenarios {
  with_tool(() => {
    write_file("card/picture.txt", "X X")
    expect run_command("card/picture.txt card --margin 1").exit_code == 0
    expect read_file("card/picture.txt") == "X X"

    each(Obstacle.all).put_at("card/picture.txt")
    expect run_command("dot.txt card").exit_code == 0
  })
}
