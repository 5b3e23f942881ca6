// The picture that she gives is never overwritten. test/in_the_way.sh tries it from a real shell.
import server/scenarios { read_file, run_command, write_file }
import ./tool {
  Obstacle, all_files, change_file, drawings_of, in_the_way, saved_in, with_tool, would_overwrite,
}

test "the picture is never overwritten" with scenarios {
  name = each("maze.svg", "reveal.svg")
  with_tool(() => {
    write_file(name, "#")
    expect run_command("{name} .") == in_the_way(name, would_overwrite)
    expect read_file(name) == "#"
  })
}

test "a picture that's piped in is never overwritten, and nor is the other file" with scenarios {
  (name, other) = each(("maze.svg", "reveal.svg"), ("reveal.svg", "maze.svg"))
  with_tool(() => {
    write_file(name, "#.\r\n")
    write_file(other, "<svg/>")
    expect run_command("- .", input: each("#.\r\n", "#.\n")) == in_the_way(name, would_overwrite)
    expect read_file(name) == "#.\r\n" and read_file(other) == "<svg/>"
  })
}

test "a picture in the reveal is left as it was, even if she gave another" with scenarios {
  with_tool(() => {
    write_file("card/reveal.svg", "X X\n")
    before = all_files()
    expect run_command("- card", input: "##\n") == in_the_way("card/reveal.svg", would_overwrite)
    expect all_files() == before
  })
}

test "a picture.txt that she gives isn't overwritten, and nothing else changes" with scenarios {
  typed = each("#.\n.#\n", "X\r\n X")
  source = each("card/picture.txt", "card/../card/picture.txt", "link.txt", "-")
  with_tool(() => {
    expect run_command("dot.txt card").exit_code == 0
    write_file("card/picture.txt", typed)
    change_file("link.txt", :make_link("card/picture.txt"))
    before = all_files()
    expect run_command("{source} card --margin 1 --save-picture", input: typed)
      == in_the_way("card/picture.txt", would_overwrite)
    expect all_files() == before
  })
}

test "her picture.txt is left alone if it's already what would be saved" with scenarios {
  (source, margin) = (each("card/picture.txt", "-"), each("", "--margin 1"))
  touched_up = "....\n.#..\n.##.\n....\n"
  with_tool(() => {
    write_file("card/picture.txt", touched_up)
    Obstacle.read_only.put_at("card/picture.txt")  // Any try at replacing it would be refused.
    expect run_command("{source} card {margin} --save-picture", input: touched_up).exit_code == 0
    expect saved_in("card") == drawings_of(touched_up, 1)
    expect read_file("card/picture.txt") == touched_up
  })
}

test "a copy of her picture in picture.txt is replaced, if it can be told apart" with scenarios {
  source = each("dot.txt", "-")
  with_tool(() => {
    expect run_command("{source} card --save-picture", input: " X\n").exit_code == 0
    expect read_file("card/picture.txt") == read_file("dot.txt")
    expect run_command("{source} card --margin 1 --save-picture", input: " X\n").exit_code == 0
    expect read_file("card/picture.txt") == "...\n.#.\n...\n"
  })
}
