import file_details
import system { FakeDisk }
import ./page { Update }
import ./sizes { smallest_page }

with Fs, Disk, FileInfo, FileControl = FakeDisk.new()

fn leaf_of(status: Str) -> Page {
  var leaf = page.empty_root()
  leaf.record(Update { time: 1, burrow: 1, status })
  leaf
}

// Changes the root, and adds a current page and a sealed one.
fn changed_store() -> Pager {
  storage.create("store", smallest_page, 50)
  var pager = open_to_write("store")
  _ = pager.current(root)
  pager.set_latest(1)
  pager.change(root, leaf => leaf = leaf_of("changed"))
  expect pager.add_current(leaf_of("added")) == 2 and pager.seal(leaf_of("sealed")) == 0
  pager
}

fn expect_changes() {
  var pager = open_to_read("store")
  expect pager.current(root).value == leaf_of("changed")
  expect pager.current(2).value == leaf_of("added")
  expect pager.sealed(0).value == leaf_of("sealed")
}

test "committed pages are there when the store is opened again" {
  changed_store().commit()
  expect_changes()
}

test "without a commit nothing changes, and the next writer drops the sealed pages" {
  _ = changed_store()
  var pager = open_to_write("store")
  storage.create("new", smallest_page, 50)
  expect pager.header == open_to_read("new").header
  expect pager.current(root).value == page.empty_root()
  expect io.read("store/sealed").is_empty()
}

test "a reader sees a commit that's still in the journal, and a writer finishes it" {
  pager = changed_store()
  Fs.denied = ["store/current"]
  expect pager.commit() fails journal.NotApplied { .. }
  Fs.denied = []
  expect_changes()
  expect io.exists("store/journal")

  _ = open_to_write("store")
  expect not io.exists("store/journal")
  expect_changes()
}

test "a store isn't made over another, or over its history" {
  changed_store().commit()
  expect storage.create("store", smallest_page, 50) fails storage.Refusal.occupied
  io.remove("store/current")
  expect storage.create("store", smallest_page, 50) fails storage.Refusal.occupied
}

test "a writer doesn't build on sealed pages that are missing" {
  changed_store().commit()
  io.save("store/sealed", [])
  expect open_to_write("store") fails Damaged { .. }
}

test "more sealed pages than the cache holds each read back" {
  storage.create("store", smallest_page, 50)
  var pager = open_to_write("store")
  count = sealed_cache_pages + 20
  for number in 0..count { expect pager.seal(leaf_of("{number}")) == number }
  for number in 0..count { expect pager.sealed(number).value == leaf_of("{number}") }
  for number in reverse 0..count { expect pager.sealed(number).value == leaf_of("{number}") }
}

test "a store isn't made over a journal, which would be applied to it" {
  io.make_folders("store")
  io.save("store/journal", [])
  expect storage.create("store", smallest_page, 50) fails storage.Refusal.occupied
}

test "a writer doesn't start until it has finished a commit that's in the journal" {
  pager = changed_store()
  Fs.denied = ["store/current"]
  expect pager.commit() fails journal.NotApplied { .. }
  Fs.denied = []
  file_details.chmod("store/current", 0x124)  // read-only
  expect open_to_write("store") fails io.Error { reason: :denied, .. }
  expect io.read("store/sealed").size == smallest_page
}

test "a whole page past the committed end of either file isn't read" {
  storage.create("store", smallest_page, 50)
  io.open_to_write("store/current").add(page_format.encode(leaf_of("stray"), 2, smallest_page))
  io.open_to_write("store/sealed").add(page_format.encode(leaf_of("stray"), 0, smallest_page))
  var pager = open_to_read("store")
  expect pager.current(2) fails Damaged { .. }
  expect pager.sealed(0) fails Damaged { .. }
}

// Otherwise a new block whose sync had failed wouldn't be cut off before it's written again.
test "the journal has the size of the file from before its pages were added" {
  pager = changed_store()
  Fs.denied = ["store/current"]
  expect pager.commit() fails journal.NotApplied { .. }
  expect journal.pending(io.Folder.open_to_read("store"))?.old_size == 2 * smallest_page
}

test "a commit goes to the store that was opened, though another has taken its name" {
  pager = changed_store()
  io.rename("store", "moved")
  storage.create("store", smallest_page, 50)
  untouched = io.read("store/current")
  pager.commit()
  expect io.read("store/current") == untouched

  io.remove_tree("store")
  io.rename("moved", "store")
  expect_changes()
}
