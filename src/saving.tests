// A run saves all its files or none, and a reveal always belongs to the maze beside it.
import server/scenarios { check_concurrent, main_host, read_file, run_command }
import ./samples
import ./tool {
  Way, all_files, change_file, drawings_of, has_folder, mode_of, refusal, saved_in, with_tool,
}

test "earlier drawings are replaced" with scenarios {
  with_tool(() => {
    expect run_command("dot.txt card").exit_code == 0
    expect run_command(each("bar.txt card", "- card"), input: "###").exit_code == 0
    expect saved_in("card") == drawings_of("###", 1)
  })
}

test "a new drawing has the usual permissions, and a replaced one keeps its own" with scenarios {
  file: Path = "card/{each("maze.svg", "reveal.svg")}"
  with_tool(() => {
    expect run_command("dot.txt card").exit_code == 0 and mode_of(file) == 0o644
    change_file(file, :set_mode(0o600))
    expect run_command("bar.txt card").exit_code == 0 and mode_of(file) == 0o600
  })
}

test "a folder's name that's too long is refused before anything is made" with scenarios {
  with_tool(() => {
    outcome = run_command("- new/{"x".repeat(300)}", input: "##\n")
    expect outcome.exit_code == 2 and outcome.stdout == "" and not has_folder("new")
    expect run_command("new again") == refusal(2, "\"new\": no such file or folder")
  })
}

test "a full disk doesn't cost the earlier card its reveal" with scenarios {
  with_tool(() => {
    expect run_command("dot.txt card").exit_code == 0
    main_host().edit_disk(disk => { disk.free_bytes = 0 })
    expect run_command("- card", input: samples.heart).exit_code == 2
    expect saved_in("card") == drawings_of(".#", 1)
  })
}

test "with any amount of room, a run saves all its files or changes nothing" with scenarios {
  way = each(Way.all)
  (some(maze_svg), some(reveal_svg)) = drawings_of("###", 1) else panic("both are drawn")

  // In the order that they're written. The last is the copy of the earlier picture.
  var new_files: List<(Text, Text)> = [("reveal.svg", reveal_svg), ("maze.svg", maze_svg)]
  if way is :with_picture {
    new_files += [("picture.txt", "###\n"), ("picture-1.txt", ".#\n")]
  }

  // The room runs out at each eighth of the whole, and within a few bytes of each file's end.
  var needed = 0, rooms = List<Int>()
  for (_, contents) in new_files {
    needed += contents.size
    for room in needed - 3..=needed + 3 { rooms.push(room) }
  }

  for eighths in 0..8 { rooms.push(needed * eighths / 8) }
  room = each(rooms)
  with_tool(() => {
    expect run_command("dot.txt card {way.option}").exit_code == 0
    before = all_files()
    main_host().edit_disk(disk => { disk.free_bytes = room })
    outcome = run_command("bar.txt card {way.option}")
    if room >= needed {
      expect outcome.exit_code == 0
      expect new_files.all(((name, contents)) => read_file("card/{name}") == contents)
    } else {
      expect outcome.exit_code == 2 and all_files() == before
    }
  })
}

test "whatever fails, a reveal belongs to the maze and any picture beside it" with scenarios {
  way = each(Way.all)
  with_tool(() => {
    expect run_command("dot.txt card {way.option}").exit_code == 0
    simulate(() => { _ = run_command("bar.txt card {way.option}") })

    (before, after) = (drawings_of(".#", 1), drawings_of("###", 1))
    drawings = saved_in("card")
    expect [before, (before.0, none), (after.0, none), after].has(drawings)

    // picture.txt is whole, and changes after the maze and before the reveal.
    if way is :with_picture {
      saved = read_file("card/picture.txt")
      expect (saved == ".#\n" and drawings != after) or (saved == "###\n" and drawings.0 == after.0)
    }
  })
}

test "two runs into one folder take turns" with scenarios {
  option = each(Way.all).option
  with_tool(() => check_concurrent("dot.txt card {option}", "bar.txt card {option}"))
}
