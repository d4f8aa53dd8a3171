import system { FakeDisk }
import ./amendment { Effect }
import ./query { present }
import ./region { all_burrows }
import ./sizes { smallest_page }
import ./storage
import ./tree

with Fs, Disk, FileInfo, FileControl = FakeDisk.new()

const vacant = Update { time: 10, burrow: 3, status: "vacant" }
const egg = Update { time: 10, burrow: 7, status: "egg" }
const chick = Update { time: 20, burrow: 7, status: "chick" }
const fledged = Update { time: 30, burrow: 7, status: "fledged" }
const adult = Update { time: 30, burrow: 9, status: "adult" }
const late = Update { time: 15, burrow: 5, status: "late" }

fn amend(edit store: Pager, changes: [(Update, Effect)]) {
  revision = store.header.revision() + 1
  amendment_tree.add_revision(edit store, changes.map(((update, effect)) => {
    Amendment { burrow: update.burrow, time: update.time, status: update.status, revision, effect }
  }))
}

fn amended_store() -> Pager {
  storage.create("store", smallest_page, 50)
  var store = pager.open_to_write("store")
  for update in [vacant, egg, chick, fledged, adult] {
    _ = tree.record(edit store, update, present)
  }

  amend(edit store, [(late, :added), (fledged, :withdrawn(20))])
  amend(edit store, [(chick, :withdrawn(10)), (vacant, :withdrawn(none))])
  store
}

test "a colony has the burrows that are left at its revision, in order" {
  var store = amended_store()
  expect colony_at(edit store, all_burrows, present, 0) == [vacant, fledged, adult]
  expect colony_at(edit store, all_burrows, present, 1) == [vacant, late, chick, adult]
  expect colony_at(edit store, all_burrows, present, 2) == [late, egg, adult]
  expect colony_at(edit store, all_burrows, 15, 2) == [late, egg]
  expect colony_at(edit store, all_burrows, 14, 2) == [egg]
  expect colony_at(edit store, Interval { start: 3, end: 7 }, present, 2) == [late]
}

test "a history has only its own burrow's amendments" {
  var store = amended_store()
  expect history(edit store, 7, 0) == [egg, chick, fledged]
  expect history(edit store, 7, 1) == [egg, chick] and history(edit store, 7, 2) == [egg]
  expect history(edit store, 5, 2) == [late] and history(edit store, 3, 2).is_empty()
}

test "the latest revision is the default, and a later one is refused" {
  settings = amended_store().header
  expect choose(settings, none) == 2 and choose(settings, 2) == 2 and choose(settings, 0) == 0
  expect choose(settings, 3) fails NoSuchRevision { latest: 2 }
}
