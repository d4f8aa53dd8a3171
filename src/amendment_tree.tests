import io
import random
import system { FakeDisk }
import ./region { all_burrows }
import ./sizes { longest_status_size, smallest_page }
import ./storage

with Fs, Disk, FileInfo, FileControl = FakeDisk.new()

// With few burrows and times, the amendments at one place fill several pages.
type Spread = Int where 1 <= it <= 12

// Each place has a withdrawal, an addition or both, as in any revision. Half are within the spread.
fn drawn(edit rng: random.Rng, spread: Spread, revision: Size, size: Size) -> List<Amendment> {
  var made = List<Amendment>(), places = Set<Place>()
  for step in 0..size {
    burrow = rng.below(spread)
    time = if step % 2 == 0 { rng.below(spread) - 3 } else { -1_000_000_000 * step }
    if not places.add((burrow, time)) { continue }

    status = "{step}".pad_end(rng.below(longest_status_size + 1), '.')
    added = Amendment { burrow, time, status, revision, effect: :added }
    kind = rng.below(3)
    if kind != 0 {
      made.push(Amendment { ..added, effect: :withdrawn(time - 1) })
    }

    if kind != 1 { made.push(added) }
  }

  made
}

fn save(amendments: [Amendment]) {
  var store = pager.open_to_write("store")
  store.set_latest(10)
  add_revision(edit store, amendments)
  store.commit()
}

test "amendments are found in order of place, and then as they were made" (
  spread: Spread,
  seed: u32,
) {
  storage.create("store", smallest_page, 50)
  var rng = random.new(seed), all = List<Amendment>()
  for position, most in [3, 100, 1, 400, 30] {
    made = drawn(edit rng, spread, position + 1, most / 2 + 1 + rng.below(most))
    save(made)
    all = (all + made).sorted_by(each => (each.burrow, each.time))

    var store = pager.open_to_read("store")
    expect store.header.revision() == position + 1
    expect of_burrows(edit store, all_burrows) == all
    expect of_burrows(edit store, Interval { start: 2, end: 5 })
      == all.filter(each => 2 <= each.burrow <= 4)
    for burrow in 0..=spread {
      for time in -4..spread - 2 {
        expect at(edit store, (burrow, time))
          == all.filter(each => each.burrow == burrow and each.time == time)
      }
    }
  }

  // So index pages have been divided too.
  var store = pager.open_to_read("store")
  expect store.header.amended is some(amended) and store.amendment_page(amended.root).level() >= 2
  expect io.read("store/sealed").is_empty()
}

fn leaf_at(times: [Int]) -> AmendmentPage {
  :leaf(times.map(time => Amendment {
    burrow: 1,
    time,
    status: "egg",
    revision: 1,
    effect: :added,
  }))
}

// Its root has the level and the children's first times that are given, whatever its leaves have.
fn store_of(level: u8, leaves: [(Int, AmendmentPage)]) -> Pager {
  storage.create("store", smallest_page, 50)
  var store = pager.open_to_write("store")
  children = leaves.map(((time, leaf)) => {
    Child { first: (1, time), number: store.put_amendment_page(none, leaf) }
  })

  root = store.put_amendment_page(none, :index(level, children))
  store.set_amended(Amended { revision: 1, root })
  store
}

test "a page whose level or first place isn't what its parent says is reported" {
  (level, first) = each((u8(2), 5), (1, 4))
  var store = store_of(level, [(first, leaf_at([5]))])
  expect of_burrows(edit store, all_burrows) fails Damaged {
    problem: "current page 2 isn't the one that its parent expects",
  }
}

test "a leaf from before it was divided is reported" {
  var store = store_of(1, [(1, leaf_at([1, 2, 3, 4])), (3, leaf_at([3, 4]))])
  expect of_burrows(edit store, all_burrows) fails Damaged {
    problem: "the amendments are out of order",
  }
}

test "a page with a later revision or time than the header is reported" {
  (revision, time) = each((2, 10), (1, 11))
  storage.create("store", smallest_page, 50)
  save([Amendment { burrow: 1, time, status: "egg", revision, effect: :added }])
  var store = pager.open_to_read("store")
  expect at(edit store, (1, 0)) fails Damaged { problem: "current page 2 is newer than the header" }
}
