// Creates a file by exclusive creation, in two steps. It's written and synced once, and can then
// try one name after another, however large it is.
import file_changes
import file_details
import io

// A file that's whole and on the disk, and that only its author can reach.
pub type Staged { drafts: read io.Folder, pub readonly contents: ProofOnly<Text> }

const draft_name = "draft.json"

// A draft that loses its name may hold counts that aren't safe beside the winner's. So it's written
// in a folder that only its author can enter, which keeps it private even if the program is killed.
pub fn with_staged<T: Owned, E>(
  path: Path,
  contents: Str,
  use: fn(Staged) -> T fails E | io.Error,
) -> T {
  claim never uses files except [file_changes.with_temp_folder_in, write, use]

  file_changes.with_temp_folder_in(path, (_, drafts) => use(write(drafts, contents)))
}

// This is the only way to make a Staged.
fn write(drafts: io.Folder, contents: Str) -> Staged {
  claim if succeeds { io.File.sync returned _ and result.contents == contents }
  claim before io.File.sync(_) { io.File.add returned _ }
  claim before io.File.add(_, data) { data == (contents + "\n").bytes and io.File.add never called }
  claim never uses files except [
    file_details.set_metadata,
    io.File.add,
    io.File.sync,
    io.Folder.create_new,
  ]

  draft = drafts.create_new(draft_name, replacing: none)
  draft.add(contents + "\n")

  // Every analyst has to read this, whatever its author's umask. The folder's own permissions
  // decide who gets in.
  file_details.set_metadata(draft, mode: 0o444)
  draft.sync()
  Staged { drafts, contents: proof_only(contents) }
}

pub spec fn was_written(staged: Staged) -> Bool {
  last write returned written and written.contents == staged.contents
}

// Returns false if the name was taken, and the file can then try another.
pub fn Staged.take_name(self, folder: io.Folder, name: Str) -> Bool {
  // The name is only taken by a rename that replaces nothing.
  claim before io.Folder.rename_new(_, from, to, durable, _) {
    from == draft_name and to == name and durable
  }

  // The files that this one depends on are durable before it has a name, whoever created them.
  claim before io.Folder.rename_new(_, _, _, _, _) {
    any io.Folder.sync(synced, below) returned _ { identical(synced, folder) and below == "" }
  }

  claim if succeeds { result == (io.Folder.rename_new returned _) }
  claim never uses files except [io.Folder.rename_new, io.Folder.sync]

  // Otherwise a power cut could keep this file, and lose an earlier one that isn't yet synced.
  folder.sync()
  @drafts.rename_new(draft_name, name, into: folder) catch io.Error { reason: :exists, .. } {
    return false
  }

  true
}
