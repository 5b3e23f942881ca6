// Saves a file in two steps. It's written under a hidden name, and then put in place by a rename.
import file_changes { PendingFile, SaveOptions }
import file_details
import io
import system { Disk }
import unix { FileControl }
import ./obstacles { InTheWay }

const usual_options = SaveOptions { mode: 0o666, overwrite: :writable }

// A new file that's safely on the disk, but doesn't have its name yet.
pub type Draft {
  pub readonly name: Str,
  pub readonly contents: [u8],
  pub readonly pending: read PendingFile,
}

// The draft is dropped unless `next` puts it in place.
pub inline fn with_draft<E>(
  folder: io.Folder,
  name: Str,
  contents: [u8],
  options: SaveOptions = usual_options,
  next: fn(Draft) fails E | io.Error,
) {
  file_changes.with_uncommitted_file_in(folder, name, options, pending => {
    write_out(folder, name, pending, contents)
    next(Draft { name, contents, pending })
  }) catch io.Error(e) {
    if e.reason == :denied and e.path == folder.name_of(name) and folder.exists(name) {
      fail InTheWay(folder, name, :protected)
    }

    fail e
  }
}

// A network drive may accept a write, and say that it's full only at the sync. That has to be a
// whole sync, which covers the file's permissions too.
fn write_out(folder: io.Folder, name: Str, draft: PendingFile, contents: [u8]) {
  claim if succeeds { Disk.write_at(data: contents) returned :done }
  claim if succeeds {
    after Disk.write_at returned _ { Disk.sync returned :done }
  }

  if Disk.write_at(draft.file, 0, contents) is :failed(reason) { fail folder.error(name, reason) }
  if Disk.sync(draft.file, whole: true) is :failed(reason) { fail folder.error(name, reason) }
}

pub fn Draft.put_in_place(self, folder: io.Folder) {
  @pending.commit_unsynced()
  settle(folder)
}

// Makes the last change outlast a power cut. By now the earlier reveal is gone and the new files
// need no more room, so a full disk is no reason to leave her with half a card.
pub fn settle(folder: io.Folder) {
  sync_names(folder) catch io.Error { reason: :full, .. } {}
}

// Makes the folder's changes so far outlast a power cut. A handle whose sync has failed never syncs
// again, and complains as it's dropped, so each sync opens and closes one of its own.
pub fn sync_names(folder: io.Folder) {
  claim if succeeds { io.Folder.sync returned _ }

  reopened = match FileControl.reopen(folder.handle) {
    :ok(handle) => file_details.folder_of(io.File.of(handle, folder.name))
    :failed(reason) => fail folder.error("", reason)
  }

  reopened.sync() catch e {
    _ = Disk.close(reopened.handle)
    fail e
  }
}
