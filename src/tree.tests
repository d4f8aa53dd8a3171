import io
import system { FakeDisk }
import ./admission { Refusal }
import ./audit
import ./model { Workload }
import ./region { Interval, all_burrows }
import ./sizes { longest_status, longest_status_size, smallest_page }
import ./split { Share }
import ./storage

with Fs, Disk, FileInfo, FileControl = FakeDisk.new()

fn save(updates: [Update]) {
  var store = pager.open_to_write("store")
  for update in updates { expect record(edit store, update, present) == :accepted }
  store.commit()
}

fn expect_answers_of(log: [Update]) {
  var store = pager.open_to_read("store")
  leaves = audit.survey(edit store).update_pages.filter(summary => summary.level == 0)
  expect leaves.sum(leaf => leaf.entries - leaf.copies) == log.size

  middle = Interval { start: 10, end: 21 }
  for time in log[0].time - 1..=log[log.size - 1].time + 1 {
    colony = model.colony_at(log, time)
    expect query.colony_at(edit store, all_burrows, time) == colony
    expect query.colony_at(edit store, middle, time)
      == colony.filter(each => 10 <= each.burrow <= 20)
  }

  for burrow in 0..=60 {
    expect query.history(edit store, burrow) == model.history(log, burrow)
  }
}

test "every moment and history matches a plain list" (workload: Workload, share: Share, seed: u32) {
  storage.create("store", smallest_page, share)
  log = model.random_log(workload, seed, 240)
  for done in 0..log.size by 80 {
    sealed_before = io.read("store/sealed")
    save(log[done..done + 80])
    expect_answers_of(log[..done + 80])
    expect io.read("store/sealed").starts_with(sealed_before)
  }

  // So index pages have split too.
  var store = pager.open_to_read("store")
  expect store.current(root).level >= 2
}

// Which burrow a survey visits next. It works outward from where it began, or closes in on a gap.
type Move = same | previous | highest | lowest | below_gap | above_gap
type Round = List<Move> where 1 <= it.size <= 6

// Goes through a round of moves again and again. Two of its updates fill one of the smallest pages.
fn survey(round: Round, size: Size) -> List<Update> {
  var burrows: List<Int> = [2 * size, 2 * size]
  for step in 0..size {
    burrows.push(match round[step % round.size] {
      :same => burrows[step + 1]
      :previous => burrows[step]
      :highest => 4 * size + step
      :lowest => size - step
      :below_gap => 2 * size + step
      :above_gap => 4 * size - step
    })
  }

  List.filled_by(size, time => Update { time, burrow: burrows[time + 2], status: longest_status })
}

test "the tree gains at most two levels for each doubling of its updates" (round: Round) {
  doublings = 8
  storage.create("store", smallest_page, each(0, 20, 40, 60, 80, 100))
  var store = pager.open_to_write("store")
  for update in survey(round, 1 << doublings) {
    expect record(edit store, update, present) == :accepted
  }

  expect store.root_page().level <= 2 * doublings
}

test "a full leaf splits by time only if its superseded entries exceed the share" {
  share = each(49, 50)
  storage.create("store", smallest_page, share)

  // Four of these fill a page, and the last finds two of them superseded.
  status = "x".repeat(28)
  save(List.filled_by(5, time => Update { time, burrow: time % 2, status }))
  var store = pager.open_to_read("store")
  expect store.header.sealed_end == if share == 49 { 1 } else { 0 }
  expect store.current(root).entries.size == 2
}

test "a full index page splits by time only if its superseded children exceed the share" {
  superseded = each(1, 2, 3)
  is_exceeded = each(true, false)
  storage.create("store", smallest_page, 20 * superseded - Int(is_exceeded))

  // Two of these fill a leaf, and five children fill the root. One burrow's updates seal the
  // superseded children, and then new burrows add current ones until there's a sixth.
  burrows = List.filled(1 + 2 * superseded, 0) + List.filled_by(6 - superseded, at => at + 1)
  save(List.filled_by(burrows.size, time => {
    Update { time, burrow: burrows[time], status: longest_status }
  }))

  var store = pager.open_to_read("store")
  top = store.root_page()
  expect top.level == 2
  expect top.entries.map(half => half.region.is_current()) == [not is_exceeded, true]
}

test "an update is new, a repeat, or refused with the reason" {
  storage.create("store", smallest_page, 50)
  egg = Update { time: 10, burrow: 1, status: "egg" }
  vacant = Update { time: 20, burrow: 2, status: "vacant" }
  save([egg, vacant])

  var store = pager.open_to_write("store")
  expect record(edit store, each(egg, vacant), 30) == :already_there
  expect record(edit store, Update { ..egg, status: "chick" }, 30) fails Refusal.conflict("egg")
  expect record(edit store, Update { ..vacant, status: "egg" }, 30) fails Refusal.conflict("vacant")
  expect record(edit store, Update { ..egg, time: 19 }, 30) fails Refusal.backdated(20)
  expect record(edit store, Update { ..egg, time: 31 }, 30) fails Refusal.in_future
  expect record(
    edit store,
    Update { time: 30, burrow: 1, status: "{longest_status}x" },
    30,
  ) fails Refusal.too_long(longest_status_size)
  expect query.history(edit store, 1) == [egg]

  // Another burrow may share the latest time, and an update may be made this very moment.
  expect record(edit store, Update { ..egg, time: 20 }, 30) == :accepted
  expect record(edit store, Update { time: 30, burrow: 1, status: longest_status }, 30) == :accepted
}
