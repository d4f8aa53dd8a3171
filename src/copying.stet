// Copies the store in one folder over any in another, for a backup or a restore.
import file_details
import io
import ./audit
import ./files
import ./pager { Pager }
import ./replacement
import ./storage { Storage }

// The two paths lead to one folder, perhaps through a link.
pub data SameFolder {}

fn check(take opened: Storage) {
  var store = Pager(opened)
  _ = audit.check(edit store)
}

// What's new is no more open to others than what it's a copy of, but its owner can always edit it.
fn mode_for_copy(original: any file_details.Opened, owner_bits: Int) -> Int {
  (file_details.metadata_of(original).mode | owner_bits) & 0o777
}

fn open_target(path: Path, source: io.Folder) -> io.Folder {
  if not io.exists(path) {
    mode = mode_for_copy(source, 0o700)
    file_details.make_folder(path, mode, durable: false) catch io.Error { reason: :exists, .. } {}
  }

  io.Folder.open_or_create(path)
}

fn identity(folder: io.Folder) -> (Int, Int) {
  found = file_details.metadata_of(folder)
  (found.device, found.inode)
}

// Every copy takes its two locks in the same order, or a backup and a restore could each wait for
// the other for good.
fn lock_both(source: io.Folder, target: io.Folder) -> (io.Lock, io.Lock) {
  (source_id, target_id) = (identity(source), identity(target))
  if source_id == target_id { fail SameFolder {} }
  if source_id < target_id { return (source.lock(shared: true), target.lock()) }
  target_lock = target.lock()
  (source.lock(shared: true), target_lock)
}

// If the target has such a file already, the new one keeps its permissions.
fn create_file(subfolder: io.Folder, name: Str, source: io.Folder, target: io.Folder) -> io.File {
  mode = mode_for_copy(source.open(replacement.path_of(source, name)), 0o600)
  subfolder.create_new(name, replacing: name, mode: mode, replacing_in: target)
}

// Writes the copy, and fails unless that passes `check`.
fn write_checked_copy(take source: io.Folder, take source_lock: io.Lock, target: io.Folder) {
  claim if succeeds { audit.check returned _ }
  claim before audit.check(_) { Storage.copy_to returned _ }

  subfolder = replacement.start_copy(target)
  current = create_file(subfolder, files.current, source, target)
  sealed = create_file(subfolder, files.sealed, source, target)
  storage.open_locked(source, source_lock, :read).copy_to(current, sealed)
  lock = subfolder.lock(shared: true)
  check(storage.open_locked(subfolder, lock, :read))
}

pub fn copy_store(from: Path, to: Path) {
  claim before open_target(_, _) { audit.check returned _ }
  claim before replacement.start_copy(_) { lock_both returned _ }
  claim before replacement.commit(_) { write_checked_copy returned _ }
  claim if succeeds { replacement.commit returned _ }

  // Without a sound store to copy, not even a folder is made.
  check(storage.open(from, :read))

  source = io.Folder.open_to_read(from)
  target = open_target(to, source)
  (source_lock, _target_lock) = lock_both(source, target)
  {
    write_checked_copy(source, source_lock, target)
    replacement.commit(target)
  } catch failure {
    // The copy may have filled the disk. If it can't be removed now, the next one does that.
    replacement.discard_unchecked(target) catch _ {}
    fail failure
  }
}
