// Why each kind of cut that `choose_cut` makes is a good one.
part of split

proof fn time_cut_is_good(full: Page, now: Time, time: Int) {
  spec current = full.entries.filter(entry => entry.region.is_current())
  claim if can_split(full, now)
      and time == latest_cut(full, now)
      and (full.entries.count(entry => entry.region.times.end <= time) > 0 or current.size < 2) {
    is_good_cut(full, :time(time), now)
  }

  if not can_split(full, now) or time != latest_cut(full, now) { return }
  if current.size < 2 {
    // One of the first two entries has ended, and no current child can have begun before that.
    prove not full.entries[0].region.is_current() or not full.entries[1].region.is_current()
    ended = if full.entries[0].region.is_current() { full.entries[1] } else { full.entries[0] }
    if not full.is_leaf() {
      burrow = max(ended.region.burrows.start, full.region.burrows.start)
      prove full.region.has(burrow, region.unbounded - 1)
      prove any entry in full.entries { entry.region.has(burrow, region.unbounded - 1) }
    }
  }
}

proof fn key_cut_is_good(full: Page, now: Time, middle: Int) {
  spec current = full.entries.filter(entry => entry.region.is_current())
  claim if can_split(full, now) and 0 < middle < current.size {
    is_good_cut(full, :key(current[middle].region.burrows.start), now)
  }

  if not can_split(full, now) or not (0 < middle < current.size) { return }
  prove every j in 0..current.size, i in 0..j {
    current[i].region.burrows.end <= current[j].region.burrows.start
  }

  prove full.entries.has(current[0]) and full.entries.has(current[middle])
}
