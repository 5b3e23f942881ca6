// A file that can't be replaced is refused in one line, and nothing changes.
import server/scenarios { read_file, run_command, write_file }
import ./tool {
  Obstacle, Way, all_files, change_file, drawings_of, in_the_way, refusal, saved_in, with_tool,
  would_overwrite,
}

test "if any file to be saved can't be replaced, nothing changes" with scenarios {
  (way, obstacle) = (each(Way.all), each(Obstacle.all))
  name = each(way.saved_names())
  with_tool(() => {
    expect run_command("dot.txt card {way.option}").exit_code == 0
    write_file("card/notes.txt", "Happy birthday")
    obstacle.put_at("card/{name}")
    before = all_files()
    expect run_command("bar.txt card {way.option}") == in_the_way("card/{name}", obstacle.why)
    expect all_files() == before
  })
}

test "the maze isn't shaded if its name is a link to the reveal" with scenarios {
  with_tool(() => {
    write_file("card/reveal.svg", "<svg/>")
    change_file("card/maze.svg", :make_link("reveal.svg"))
    expect run_command("dot.txt card").exit_code == 2
    expect read_file("card/maze.svg") != drawings_of(".#", 1).1
  })
}

test "a link doesn't put the maze beside another card's reveal" with scenarios {
  with_tool(() => {
    expect run_command("dot.txt card/kept").exit_code == 0
    change_file("card/maze.svg", :make_link("kept/maze.svg"))
    expect run_command("bar.txt card").exit_code == 2
    expect saved_in("card/kept") == drawings_of(".#", 1)
  })
}

test "a refusal names the picture or the link that's in the way, and says what to do"
    with scenarios {
  with_tool(() => {
    write_file("card/picture.txt", "#\n")
    expect run_command("card/picture.txt card --margin 2 --save-picture")
      == in_the_way("card/picture.txt", would_overwrite)

    change_file("card/maze.svg", :make_link("picture.txt"))
    expect run_command("dot.txt card") == in_the_way("card/maze.svg", "it's a link")
  })
}

test "a picture in any of the three files is refused in one line, whatever the folder is called"
    with scenarios {
  name = each("maze.svg", "reveal.svg", "picture.txt")
  (folder, shown) = each(("card", "card"), ("for Mum", "for Mum"), ("two\nlines", `two\x0alines`))
  with_tool(() => {
    write_file("{folder}/{name}", "#\n")
    expect run_command("'{folder}/{name}' '{folder}' --margin 1 --save-picture")
      == in_the_way("{shown}/{name}", would_overwrite)
  })
}
