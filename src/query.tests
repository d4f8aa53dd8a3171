import system { FakeDisk }
import ./files { Damaged }
import ./header { root }
import ./region { all_burrows }
import ./sizes { smallest_page }
import ./split
import ./storage

with Fs, Disk, FileInfo, FileControl = FakeDisk.new()

const egg = Update { time: 1, burrow: 7, status: "egg" }
const vacant = Update { time: 2, burrow: 9, status: "vacant" }
const chick = Update { time: 8, burrow: 7, status: "chick" }

// Its one leaf was split at time 5, which copied the first two updates.
fn split_store() -> Pager {
  var leaf = page.empty_root()
  for update in [egg, vacant, chick] { leaf.record(update) }
  (past, current) = split.divide(leaf, :time(5))

  storage.create("store", smallest_page, 50)
  var store = pager.open_to_write("store")
  entries: List<Entry> = [
    Entry { region: past.region, content: :child(store.seal(past)) },
    Entry { region: current.region, content: :child(store.add_current(current)) },
  ]
  _ = store.current(root)
  store.change(root, top => top = Page { region: region.everything, level: 1, entries })
  store
}

test "a moment is answered from whichever side of the cut it's on" {
  var store = split_store()
  expect colony_at(edit store, all_burrows, 0).is_empty()
  expect colony_at(edit store, all_burrows, each(2, 4, 5, 7)) == [egg, vacant]
  expect colony_at(edit store, all_burrows, each(8, present)) == [chick, vacant]
  expect colony_at(edit store, only(9), present) == [vacant]
}

test "a copied entry appears once in a history" {
  var store = split_store()
  expect history(edit store, 7) == [egg, chick] and history(edit store, 9) == [vacant]
  expect history(edit store, 8).is_empty()
}

test "a page that doesn't cover what its parent says is reported" {
  var store = split_store()
  store.change(2, leaf => leaf.region.times.start = 6)
  expect history(edit store, 7) fails Damaged { .. }
}

test "a page that isn't one level below its parent is reported" {
  var store = split_store()
  store.change(root, top => top.level = 2)
  expect colony_at(edit store, all_burrows, each(4, present)) fails Damaged { .. }
}

test "a page that's its own child is reported" {
  var store = split_store()
  store.change(root, top => top.entries = [Entry { region: top.region, content: :child(root) }])
  expect history(edit store, 7) fails Damaged {
    problem: "current page 1 isn't the one that its parent expects",
  }
}
