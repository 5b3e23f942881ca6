// A whole preview in each style but the first. design.tests compares the turns of many mazes.
import server/scenarios { CommandResult, run_command }
import ./tool { with_tool }

test "a row of dots needs the strict style" with scenarios {
  printed = """
    ##++++++##++++++##++++++##++++++##++++++##++++++##++++++##++++++##++++++##
    ##......##......##......##......##......##......##......##......##......##

    Maze: 74 by 2 cells
    Dark cells on the route (#): 40
    Light cells on the route (+): 54
    Turns on the route: 41% of 92 steps
    Turns in false passages: 42% of 31 steps

    """
  with_tool(() => {
    expect run_command("- card --seed 5", input: "{"#...".repeat(9)}#\n")
      == CommandResult { stdout: printed }
  })
}

const strip = """
  ............................................................
  ....................#......................................#

  """

test "a strip needs the exact style with one seed" with scenarios {
  printed = """
    ........................................................................................................................
    ........................................................................................................................
    ........................................##............................................................................##
    ........................................##++++++++++++++++++++++++++++++++++++++++++++++++++++++++++++++++++++++++++++##

    Maze: 120 by 4 cells
    Dark cells on the route (#): 8
    Light cells on the route (+): 76
    Turns on the route: 7% of 82 steps
    Turns in false passages: 7% of 314 steps

    """
  with_tool(() => {
    expect run_command("- card --seed 9", input: strip) == CommandResult { stdout: printed }
  })
}

test "a strip needs lanes with another seed" with scenarios {
  printed = """
    ........................................................................................................................
    ........................................................................................................................
    ........................................##++++++......................................................................##
    ........................................##++++++++++++++++++++++++++++++++++++++++++++++++++++++++++++++++++++++++++++##

    Maze: 120 by 4 cells
    Dark cells on the route (#): 8
    Light cells on the route (+): 82
    Turns on the route: 8% of 88 steps
    Turns in false passages: 7% of 386 steps

    """
  with_tool(() => {
    expect run_command("- card --seed 18", input: strip) == CommandResult { stdout: printed }
  })
}
