// Makes a store, or opens one: locks its folder, finds its files and, for a writer, recovers them.
part of storage

pub type Refusal = no_store | occupied

// Whether a folder has a store, or the remains of one. An `init` that's cut off leaves neither.
fn has_store(folder: io.Folder) -> Bool {
  folder.exists(files.current)
    or folder.exists(files.journal)
    or replacement.is_pending(folder)
    or (folder.stat(files.sealed) is some(found) and found.size > 0)
}

// Makes an empty store. It comes into being with the file of current pages, which is saved last.
pub fn create(path: Path, page_size: PageSize, share: Share) {
  folder = io.Folder.open_or_create(path)
  _lock = folder.lock()

  // Even the remains of a store are left alone, as the first update would cut its history off.
  if has_store(folder) { fail Refusal.occupied }

  image = page_format.encode(page.empty_root(), root, page_size)
  digests = Digests { current: digest.of(root * page_size, image), sealed: 0 }
  var contents = Header { ..Header.new(page_size, share), digests }.encode()
  contents.grow_to(page_size, 0)
  contents.extend(image)
  folder.save(files.sealed, [])
  folder.save_new(files.current, contents)
}

// A reader waits for any writer, and changes no file. A writer waits for everyone else, and clears
// up after any command that was cut off.
pub type Access = read | write

pub fn open(path: Path, access: Access) -> Storage {
  folder = {
    if access == :read { io.Folder.open_to_read(path) } else { io.Folder.open_to_edit(path) }
  } catch io.Error { reason: :missing, .. } {
    fail Refusal.no_store
  }

  lock = folder.lock(shared: access == :read)
  open_locked(folder, lock, access)
}

// Where in its folder a store's files are, and whether a journal there would be its own.
data Layout { current: Text, sealed: Text, uses_journal: Bool }

// If a backup or a restore was cut off after it took effect, its copy is the store. A writer moves
// that into place, and a reader reads it where it is.
fn find_files(folder: io.Folder, access: Access) -> Layout {
  if not has_store(folder) { fail Refusal.no_store }
  current = path_to_file(folder, files.current)
  sealed = path_to_file(folder, files.sealed)
  if access == :read {
    return Layout { current, sealed, uses_journal: not replacement.is_pending(folder) }
  }

  replacement.finish(folder)
  Layout { current: files.current, sealed: files.sealed, uses_journal: true }
}

fn path_to_file(folder: io.Folder, name: Str) -> Text {
  path = replacement.path_of(folder, name)
  if not folder.exists(path) {
    fail Damaged { problem: "the file of {name} pages is missing" }
  }

  path
}

// Opens the store in a folder whose lock is held already.
pub fn open_locked(take folder: io.Folder, take lock: io.Lock, access: Access) -> Storage {
  // A journal is neither read through nor finished until it's known to belong.
  claim if succeeds and result.pending is not none { Storage.is_state_for returned true }
  claim before journal.commit(_, _) { Storage.is_state_for returned true }

  layout = find_files(folder, access)
  sealed_file = match access {
    :read => folder.open(layout.sealed)
    :write => folder.open_to_write(layout.sealed, create: false)
  }

  pending = if layout.uses_journal { journal.pending(folder) } else { none }
  current_file = folder.open(layout.current)
  image = pending?.writes.get(0) else current_file.read_exact(0, header_bytes) else []
  committed = header.decode(image) else fail Damaged { problem: "the header can't be read" }
  var opened = Storage { folder, lock, current_file, sealed_file, header: committed, pending }
  if opened.pending is some(change) and not opened.is_state_for(change) {
    fail Damaged { problem: "the journal doesn't belong to this state of the store" }
  }

  if access == :write { opened.recover() }
  opened
}

// Finishes a commit that was cut off, and drops any pages that were sealed and never committed.
fn Storage.recover(edit self) {
  claim before Storage.drop_uncommitted_pages(_) { Storage.check_current returned _ }

  if @pending.take() is some(change) {
    journal.commit(@folder, change) catch journal.NotApplied(failure) { fail failure.cause }
  }

  sealed_size = @sealed_file.size()
  @check_sizes(sealed_size)
  if sealed_size > @header.offset(@header.sealed_end) { @drop_uncommitted_pages() }
}

fn Storage.drop_uncommitted_pages(self) {
  claim before io.File.resize(_, size) { size == @header.offset(@header.sealed_end) }

  @sealed_file.resize(@header.offset(@header.sealed_end))
}
