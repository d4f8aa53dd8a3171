import ./region { Burrow, unbounded }

// Has an update for each of these burrows, at times 0, 1, 2 and so on.
fn leaf_of(burrows: [Burrow]) -> Page {
  var leaf = page.empty_root()
  for time, burrow in burrows { leaf.record(Update { time, burrow, status: "seen" }) }
  leaf
}

// The first burrow and the start of each entry.
fn corners(holder: Page) -> List<(Int, Int)> {
  holder.entries.map(entry => (entry.region.burrows.start, entry.region.times.start))
}

fn child(burrows: (Int, Int), times: (Int, Int)) -> Entry {
  Entry {
    region: Region {
      burrows: Interval { start: burrows.0, end: burrows.1 },
      times: Interval { start: times.0, end: times.1 },
    },
    content: :child(0),
  }
}

test "the share has to be exceeded, and not just met" {
  half_superseded = leaf_of([1, 2, 1, 2])
  expect choose_cut(half_superseded, 50, 9) == :key(2)
  expect choose_cut(half_superseded, 49, 9) == :time(9)
}

test "a page with nothing superseded splits by key, whatever the share" {
  expect choose_cut(leaf_of([4, 3, 2, 1]), each(0, 100), 9) == :key(3)
}

test "the middle burrow joins the half that has fewer entries" {
  expect choose_cut(leaf_of([1, 1, 1, 2, 3]), 100, 9) == :key(2)
  expect choose_cut(leaf_of([1, 2, 3, 3, 3]), 100, 9) == :key(3)
}

test "a page of one burrow splits by time, whatever the share" {
  expect choose_cut(leaf_of([5, 5, 5]), each(0, 100), 9) == :time(9)
}

test "a time split copies the entries that straddle the cut" {
  (sealed, current) = divide(leaf_of([1, 2, 1, 3]), :time(3))
  expect corners(sealed) == [(1, 0), (1, 2), (2, 1)]
  expect corners(current) == [(1, 2), (2, 1), (3, 3)]
  expect current.entries.map(entry => entry.begins_in(current.region)) == [false, false, true]
  expect not sealed.region.is_current() and current.region.is_current()
}

test "a key split keeps each burrow's entries together" {
  (lower, higher) = divide(leaf_of([1, 2, 1, 2]), :key(2))
  expect corners(lower) == [(1, 0), (1, 2)] and corners(higher) == [(2, 1), (2, 3)]
}

test "an index page is cut before its oldest current child, or between two current children" {
  index = Page {
    region: region.everything,
    level: 1,
    entries: [
      child((0, unbounded), (0, 10)),
      child((0, 5), (10, 20)),
      child((0, 5), (20, unbounded)),
      child((5, unbounded), (10, unbounded)),
    ],
  }

  expect choose_cut(index, 24, 30) == :time(10)
  expect choose_cut(index, 25, 30) == :key(5)

  // The sealed child that straddles the key goes to both halves.
  (lower, higher) = divide(index, :key(5))
  expect corners(lower) == [(0, 0), (0, 10), (0, 20)] and corners(higher) == [(0, 0), (5, 10)]
}
