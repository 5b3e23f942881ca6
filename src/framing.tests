// Margins and cards, from the command line.
import server/scenarios { CommandResult, run_command, write_file }
import ./samples
import ./tool { all_files, drawings_of, has_folder, refusal, saved_in, with_tool }

test "a margin replaces the light that was typed around the picture" with scenarios {
  printed = """
    ..........
    ..........
    ..##..##..
    ++##..##..
    ..######..
    ..######++
    ..........
    ..........

    Maze: 10 by 8 cells
    Dark cells on the route (#): 20
    Light cells on the route (+): 4
    Turns on the route: 64% of 22 steps
    Turns in false passages: 63% of 51 steps

    """
  with_tool(() => {
    expect run_command("- card --margin 1", input: "\n......\n...#.#\n...###..\n\n\n")
      == CommandResult { stdout: printed }
    expect saved_in("card") == drawings_of(".....\n.#.#.\n.###.\n.....", 1)
    expect run_command("dot.txt card --margin 0").exit_code == 0
    expect saved_in("card") == drawings_of("#", 1)
  })
}

test "a heart is trimmed, and centered on a postcard" with scenarios {
  printed = """
    ......................................
    ......................................
    ......................................
    ......................................
    ......................................
    ......................................
    ......................................
    ......................................
    ......................................
    ......................................
    ......................................
    ......................................
    ......................................
    ......................................
    ......................................
    ......................................
    ........######..........######........
    ........######..........######........
    ......##########......##########......
    ......##########......##########......
    ....##############..##############++++
    ....##############..##############....
    ....##############################....
    ....##############################....
    ....##############################....
    ....##############################....
    ++++##############################....
    ....##############################....
    ......##########################......
    ......##########################......
    ........######################........
    ........######################........
    ..........##################..........
    ..........##################..........
    ............##############............
    ............##############............
    ..............##########..............
    ..............##########..............
    ................######................
    ................######................
    ..................##..................
    ..................##..................
    ......................................
    ......................................
    ......................................
    ......................................
    ......................................
    ......................................
    ......................................
    ......................................
    ......................................
    ......................................
    ......................................
    ......................................
    ......................................
    ......................................
    ......................................
    ......................................

    Maze: 38 by 58 cells
    Card: 105 by 148 mm, cells 2.2 mm, picture scale 1
    Dark cells on the route (#): 496
    Light cells on the route (+): 8
    Turns on the route: 48% of 502 steps
    Turns in false passages: 48% of 1,679 steps

    """
  with_tool(() => {
    expect run_command("- card --card 105x148 --seed 3", input: samples.heart)
      == CommandResult { stdout: printed }
  })
}

test "a small picture is enlarged, but its margin isn't" with scenarios {
  printed = """
    ....................
    ....................
    ....................
    ....................
    ....................
    ....................
    ++++####............
    ....####............
    ....####............
    ....####............
    ....####............
    ....####............
    ....####............
    ....####............
    ....####............
    ....####............
    ....####............
    ....####............
    ....############....
    ....############....
    ....############++++
    ....############....
    ....................
    ....................
    ....................
    ....................
    ....................
    ....................

    Maze: 20 by 28 cells
    Card: 66 by 85 mm, cells 2.3 mm, picture scale 2
    Dark cells on the route (#): 96
    Light cells on the route (+): 8
    Turns on the route: 49% of 102 steps
    Turns in false passages: 49% of 447 steps

    """
  with_tool(() => {
    expect run_command("- card --card 66x85", input: "#..\n#..\n#..\n###\n")
      == CommandResult { stdout: printed }
  })
}

test "a maze may fit its card exactly" with scenarios {
  printed = """
    ..........................
    ..........................
    ..........................
    ..........................
    ..........................
    ..........................
    ++######################..
    ..######################..
    ..##..................##++
    ..##..................##..
    ..........................
    ..........................
    ..........................
    ..........................
    ..........................
    ..........................
    ..........................
    ..........................

    Maze: 26 by 18 cells
    Card: 76 by 59 mm, cells 2.2 mm, picture scale 1
    Dark cells on the route (#): 52
    Light cells on the route (+): 4
    Turns on the route: 85% of 54 steps
    Turns in false passages: 86% of 402 steps

    """
  with_tool(() => {
    expect run_command(
      "- card --card 76x59 --min-cell 2.2 --margin 1",
      input: "###########\n#.........#\n",
    ) == CommandResult { stdout: printed }
  })
}

test "a card needs no margin" with scenarios {
  printed = """
    ......##############........
    ......##############........
    ............##..............
    ............##..............
    ............##..............
    ............##..............
    ............##..............
    ............##..............

    Maze: 28 by 8 cells
    Card: 106 by 46 mm, cells 3.0 mm, picture scale 1
    Dark cells on the route (#): 40
    Light cells on the route (+): 0
    Turns on the route: 68% of 38 steps
    Turns in false passages: 68% of 178 steps

    """
  with_tool(() => {
    expect run_command(
      "- card --card 106x46 --min-cell 3 --margin 0 --seed 2",
      input: "#######\n...#...\n...#...\n...#...\n",
    ) == CommandResult { stdout: printed }
  })
}

test "a card that's too small is refused, and the one that's named will do" with scenarios {
  options = "--min-cell 2.2 --margin 1"
  with_tool(() => {
    write_file("arch.txt", "###########\n#.........#\n")
    expect run_command("arch.txt card --card 75x59 {options}")
      == refusal(1, "the picture needs a card of at least 76x37 mm")
    expect not has_folder("card")
    expect run_command("arch.txt card --card 76x37 {options}").exit_code == 0

    before = all_files()
    expect run_command("arch.txt card --card 76x36 {options}").exit_code == 1
    expect all_files() == before
  })
}

test "a picture that fits no card is told its true size" with scenarios {
  with_tool(() => {
    expect run_command("- card --card 1000x1000 --min-cell 20 --margin 100", input: "#\n#\n")
      == refusal(1, "the picture needs a card of at least 8130x8170 mm")
  })
}
