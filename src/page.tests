fn status_at(leaf: Page, burrow: Burrow, time: Time) -> Content? {
  leaf.entries[try leaf.find(burrow, time)].content
}

test "a status holds from its update until the burrow's next" {
  var leaf = empty_root()
  leaf.record(Update { time: 10, burrow: 7, status: "egg" })
  leaf.record(Update { time: 20, burrow: 7, status: "chick" })
  expect status_at(leaf, 7, 9) is none and status_at(leaf, 8, 10) is none
  expect status_at(leaf, 7, each(10, 19)) == :status("egg")
  expect status_at(leaf, 7, each(20, unbounded - 1)) == :status("chick")
}

test "entries are in order of burrow and then of time" {
  var leaf = empty_root()
  for time, burrow in [5, 9, 2, 5, 2] { leaf.record(Update { time, burrow, status: "seen" }) }
  expect leaf.entries.map(entry => (entry.region.burrows.start, entry.region.times.start))
    == [(2, 2), (2, 4), (5, 0), (5, 3), (9, 1)]
}

test "a copy that ends just as its page begins is dropped" {
  var leaf = empty_root()
  leaf.record(Update { time: 10, burrow: 7, status: "egg" })
  leaf.region.times.start = 20
  leaf.record(Update { time: 20, burrow: 7, status: "chick" })
  expect leaf.entries.map(entry => entry.content) == [:status("chick")]
}
