// Makes a store, or finds one in its folder and opens it.
part of storage

pub type Refusal = no_store | occupied

// Whether a folder has a store, or the remains of one. An `init` that's cut off leaves neither.
fn has_store(folder: io.Folder) -> Bool {
  folder.exists(files.current)
    or folder.exists(files.journal)
    or replacement.is_pending(folder)
    or (folder.stat(files.sealed) is some(found) and found.size > 0)
}

// Makes an empty store. It comes into being with the file of current pages, which is saved last.
pub fn create(path: Path, page_size: PageSize, share: Share) {
  folder = io.Folder.open_or_create(path)
  _lock = folder.lock()

  // Even the remains of a store are left alone, as the first update would cut its history off.
  if has_store(folder) { fail Refusal.occupied }

  image = page_format.encode(page.empty_root(), root, page_size)
  digests = Digests { current: digest.of(root * page_size, image), sealed: 0 }
  var contents = Header { ..Header.new(page_size, share), digests }.encode()
  contents.grow_to(page_size, 0)
  contents.extend(image)
  folder.save(files.sealed, [])
  folder.save_new(files.current, contents)
}

fn lock_store(path: Path, shared: Bool) -> (io.Folder, io.Lock) {
  folder = {
    if shared { io.Folder.open_to_read(path) } else { io.Folder.open_to_edit(path) }
  } catch io.Error { reason: :missing, .. } {
    fail Refusal.no_store
  }

  lock = folder.lock(shared: shared)
  (folder, lock)
}

fn check_files_exist(folder: io.Folder) {
  if not has_store(folder) { fail Refusal.no_store }
  for name in [files.current, files.sealed] {
    if not folder.exists(replacement.path_of(folder, name)) {
      fail Damaged { problem: "the file of {name} pages is missing" }
    }
  }
}

// Reads through any journal or unfinished copy, and changes no file.
fn open(take folder: io.Folder, take lock: io.Lock, take sealed_file: io.File) -> Storage {
  claim if succeeds and result.pending is not none { Storage.is_state_for returned true }

  pending = if replacement.is_pending(folder) { none } else { journal.pending(folder) }
  current_file = folder.open(replacement.path_of(folder, files.current))
  image = pending?.writes.get(0) else current_file.read_exact(0, header_bytes) else []
  committed = header.decode(image) else fail Damaged { problem: "the header can't be read" }
  opened = Storage { folder, lock, current_file, sealed_file, header: committed, pending }
  if opened.pending is some(change) and not opened.is_state_for(change) {
    fail Damaged { problem: "the journal doesn't belong to this state of the store" }
  }

  opened
}

// Waits for any writer. A commit that was cut off is read from the journal, and not repaired.
pub fn open_to_read(path: Path) -> Storage {
  (folder, lock) = lock_store(path, shared: true)
  open_locked(folder, lock)
}

// The same, for a folder whose lock is held already.
pub fn open_locked(take folder: io.Folder, take lock: io.Lock) -> Storage {
  check_files_exist(folder)
  sealed_file = folder.open(replacement.path_of(folder, files.sealed))
  open(folder, lock, sealed_file)
}

// Waits for everyone else, and then clears up after any command that was cut off.
pub fn open_to_write(path: Path) -> Storage {
  claim before journal.commit(_, _) { Storage.is_state_for returned true }

  (folder, lock) = lock_store(path, shared: false)
  check_files_exist(folder)
  replacement.finish(folder)
  sealed_file = folder.open_to_write(files.sealed, create: false)
  var opened = open(folder, lock, sealed_file)
  if opened.pending.take() is some(change) {
    journal.commit(opened.folder, change) catch journal.NotApplied(failure) { fail failure.cause }
  }

  opened.drop_uncommitted_pages()
  opened
}

fn Storage.drop_uncommitted_pages(self) {
  claim before io.File.resize(_, size) { size == @header.offset(@header.sealed_end) }
  claim before io.File.resize(_, _) { Storage.check_current returned _ }

  committed_size = @header.offset(@header.sealed_end)
  size = @sealed_file.size()
  if size < committed_size {
    fail Damaged { problem: "the file of sealed pages is cut short" }
  }

  // Extra pages may be in use after all, if the header is an older one. A commit would drop those
  // of the current file.
  if size > committed_size or @current_file.size() > @header.offset(@header.current_end) {
    @check_current()
  }

  if size > committed_size { @sealed_file.resize(committed_size) }
}
