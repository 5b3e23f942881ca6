// Decides whether picture.txt may be replaced, and keeps what it held under another name.
import file_changes { PendingFile, SaveOptions }
import file_details
import io
import ./drafts { sync_names, with_draft }
import ./input { Input }
import ./messages { say }
import ./obstacles { InTheWay, read_or_refuse }

pub const picture_name = "picture.txt"

// A picture.txt that she gave is never replaced, so the run fails unless it holds that text
// already.
pub fn should_save_picture(folder: io.Folder, text: Str, input: Input) -> Bool {
  file = folder.stat(picture_name) else return true
  held = read_or_refuse(folder, picture_name) else return true
  if not input.may_be(file, held) { return true }
  if held != text.bytes { fail InTheWay(folder, picture_name, :picture) }
  false
}

// Keeps what picture.txt holds, unless it's just the bytes that need no copy. Returns what it held.
pub fn keep_picture_unless(folder: io.Folder, needs_no_copy: [u8]) -> List<u8>? {
  held = try read_or_refuse(folder, picture_name)
  if held != needs_no_copy { save_copy(folder, held) }
  held
}

// Saves a copy of picture.txt that's no easier for others to read, and tells her where it is.
fn save_copy(folder: io.Folder, held: [u8]) {
  claim if succeeds {
    drafts.write_out(contents: held) returned _
      and PendingFile.commit_unsynced returned _
      and io.Folder.remove never called
  }

  claim if succeeds {
    after PendingFile.commit_unsynced returned _ { sync_names returned _ }
  }

  name = unused_name(folder)
  mode = (file_details.metadata_in(folder, picture_name)?.mode else 0) & 0o666 | 0o600
  options = SaveOptions { mode, overwrite: :nothing }
  with_draft(folder, name, held, options, draft => draft.pending.commit_unsynced())
  sync_names(folder) catch e {
    folder.remove(name, durable: false)  // The run stops here, so picture.txt still has it all.
    fail e
  }

  say("the earlier {picture_name} is kept as \"{folder.name_of(name)}\"")
}

fn unused_name(folder: io.Folder) -> Text {
  claim if succeeds { result != picture_name }

  var number = 1
  while folder.exists("picture-{number}.txt") { number += 1 }
  "picture-{number}.txt"
}
