// Finds what's in the way of a file that a run has to save, and words the refusal.
import io
import ./picture

// A file that can't be replaced, and the reason.
pub type InTheWay { file: Text, hindrance: Hindrance }

pub table Hindrance | why: Str {
  picture           | "saving there would overwrite the picture"
  link              | "it's a link"
  folder            | "it's a folder"
  special           | "it's a pipe, a socket or a device"
  unreadable        | "you aren't allowed to read it"
  protected         | "it's read-only, or you aren't allowed to replace it"
}

pub fn InTheWay.new(folder: io.Folder, name: Str, hindrance: Hindrance) -> InTheWay {
  InTheWay { file: folder.name_of(name), hindrance }
}

pub fn InTheWay.message(self) -> Text {
  "\"{@file}\" is in the way: {@hindrance.why}. Move it, or name another folder."
}

// Reads a file that's to be replaced, or returns none if nothing has that name. Anything but an
// ordinary file that she may read is in the way.
pub fn read_or_refuse(folder: io.Folder, name: Str) -> List<u8>? {
  file = try folder.stat(name)
  match file.kind {
    :file => folder.read(name) catch io.Error { reason: :denied, .. } {
      fail InTheWay(folder, name, :unreadable)
    }
    :link => fail InTheWay(folder, name, :link)
    :folder => fail InTheWay(folder, name, :folder)
    else => fail InTheWay(folder, name, :special)
  }
}

// A picture that was piped in has no name to compare, so this goes by what the file holds. No
// drawing can be read as a picture.
pub fn holds_picture(folder: io.Folder, name: Str) -> Bool {
  contents = read_or_refuse(folder, name) else return false
  _ = picture.parse(contents) catch _ { return false }
  true
}
