// Replaces all of a store's files with a copy of another's, all or nothing.
//
// The folder itself stays, since other commands wait for its lock and links may lead to it. The
// copy is made in a subfolder, and takes effect at the moment when that's renamed. From then on
// a file in there stands for the one outside, and any journal is the old store's.
import io
import ./files

const unchecked = "copy.unchecked"
const checked = "copy.checked"

// The copy has taken effect, but its files aren't all in their places.
pub data NotMoved { cause: io.Error }

// Whether a copy has taken effect, and was cut off before it was finished.
pub fn is_pending(folder: io.Folder) -> Bool {
  // As with a journal, nothing may rest on a name that a power cut could still take away.
  claim if succeeds and result {
    any io.Folder.sync(synced, path) returned _ { synced.name == folder.name and path == "" }
  }

  if not folder.exists(checked) { return false }
  folder.sync()
  true
}

// Says where in its folder one of a store's files is.
pub fn path_of(folder: io.Folder, name: Str) -> Text {
  unmoved = "{checked}/{name}"
  if folder.exists(unmoved) { unmoved } else { name }
}

// Returns an empty folder to make the copy in.
pub fn start_copy(folder: io.Folder) -> io.Folder {
  finish(folder)
  discard_unchecked(folder)
  folder.make_folders(unchecked, durable: false)
  folder.subfolder(unchecked)
}

pub fn discard_unchecked(folder: io.Folder) {
  // If its commit was taken back, a power cut mustn't bring that back with a file missing.
  folder.sync()
  folder.remove_tree(unchecked)
}

pub fn commit(folder: io.Folder) {
  claim before io.Folder.rename(_, _, _, _, _) { io.Folder.sync_tree(path: unchecked) returned _ }

  folder.sync_tree(unchecked)
  folder.rename(unchecked, checked, durable: false)
  folder.sync() catch cause {
    // A backup that fails has to leave the earlier one.
    folder.rename(checked, unchecked, durable: false)
    fail cause
  }

  finish(folder) catch cause { fail NotMoved { cause } }
}

// Moves a pending copy's files into their places. No step changes what the store holds.
pub fn finish(folder: io.Folder) {
  claim before io.Folder.remove(_, _, _) { is_pending returned true }

  if not is_pending(folder) { return }
  folder.remove(files.journal)
  for name in [files.sealed, files.current] {
    path = path_of(folder, name)
    if path != name { folder.rename(path, name) }
  }

  folder.remove_tree(checked)
}
