// Helpers for the tests that run the real main on a simulated machine.
import file_details
import server/scenarios { CommandResult, main_host, read_file }
import ./design
import ./main
import ./picture
import ./preview
import ./svg

pub fn with_tool(scene: fn()) {
  scenarios.run(
    main.main,
    autostart: false,
    files: [("dot.txt", ".#\n"), ("bar.txt", "###\n")],
    scene,
  )
}

// The rules about saving hold with and without the picture, so their tests try both ways.
pub table Way   | option: Str {
  drawings_only | ""
  with_picture  | "--save-picture"
}

pub fn Way.saved_names(self) -> List<Text> {
  match self {
    :drawings_only => ["maze.svg", "reveal.svg"]
    :with_picture => ["maze.svg", "reveal.svg", "picture.txt"]
  }
}

pub fn refusal(exit_code: u8, message: Str) -> CommandResult {
  CommandResult { exit_code, stderr: "picture-maze: {message}\n" }
}

pub fn in_the_way(file: Str, why: Str) -> CommandResult {
  refusal(2, "\"{file}\" is in the way: {why}. Move it, or name another folder.")
}

pub const would_overwrite = "saving there would overwrite the picture"

pub fn kept_note(name: Str) -> Text {
  "picture-maze: the earlier picture.txt is kept as \"card/{name}\"\n"
}

pub fn saved_in(folder: Str) -> (Text?, Text?) {
  (read_file("{folder}/maze.svg"), read_file("{folder}/reveal.svg"))
}

pub fn drawings_of(text: Str, seed: Int) -> (Text?, Text?) {
  hidden = picture.parse(text)
  made = design.make(hidden, seed)
  (svg.draw_maze(made), svg.draw_reveal(made, preview.of(hidden, made)))
}

pub fn all_files() -> Map<Text, List<u8>> { main_host().edit_disk(disk => copy disk.files) }

pub fn has_folder(name: Str) -> Bool { main_host().edit_disk(disk => disk.folders.has(name)) }

pub fn mode_of(file: Path) -> Int? {
  main_host().edit_disk(disk => {
    with Fs, Disk, FileInfo, FileControl = edit disk { file_details.metadata(file, false)?.mode }
  })
}

pub type FileChange = set_mode(Int) | make_link(to: Path) | make_pipe | make_folder

// A `with` doesn't reach into a caller's closure, so the change is passed as data.
pub fn change_file(file: Path, change: FileChange) {
  main_host().edit_disk(disk => {
    if change is not :set_mode(_) { _ = disk.files.swap_remove("{file}") }
    with Fs, Disk, FileInfo, FileControl = edit disk {
      match change {
        :set_mode(mode) => file_details.chmod(file, mode)
        :make_link(target) => file_details.make_symlink(target, file)
        :make_pipe => file_details.make_pipe(file, 0o644)
        :make_folder => { Fs.folders["{file}"] = true }
      }
    }
  })
}

pub table Obstacle | why: Str {
  read_only        | "it's read-only, or you aren't allowed to replace it"
  unreadable       | "you aren't allowed to read it"
  folder           | "it's a folder"
  pipe             | "it's a pipe, a socket or a device"
  link             | "it's a link"
  broken_link      | "it's a link"
}

pub fn Obstacle.put_at(self, file: Path) {
  change_file(file, match self {
    :read_only => :set_mode(0o444)
    :unreadable => :set_mode(0o200)
    :folder => :make_folder
    :pipe => :make_pipe
    :link => :make_link("notes.txt")
    :broken_link => :make_link("missing.txt")
  })
}
