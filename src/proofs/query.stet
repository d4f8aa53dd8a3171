// What a search has found at each step.
part of query

// A search runs along one burrow's times, or along the burrows at one time.
spec fn is_line(window: Region, wanted: Wanted) -> Bool {
  across = if wanted == :originals { window.burrows } else { window.times }
  across.end == across.start + 1
}

spec fn span(area: Region, wanted: Wanted) -> Interval {
  if wanted == :originals { area.times } else { area.burrows }
}

// Where an update is along that line.
spec fn rank(update: Update, wanted: Wanted) -> Int {
  if wanted == :originals { update.time } else { update.burrow }
}

spec fn time_asked(window: Region, wanted: Wanted, update: Update) -> Int {
  if wanted == :originals { update.time } else { window.times.start }
}

spec fn is_wanted(pages: Snapshot, window: Region, wanted: Wanted, update: Update) -> Bool {
  time = time_asked(window, wanted, update)
  window.has(update.burrow, time) and pages.holds(update, time)
}

// Whether the updates are in order along the line, with no repeats, and all come before `end`.
spec fn is_listed_before(found: [Update], wanted: Wanted, end: Int) -> Bool {
  (every j in 0..found.size, i in 0..j { rank(found[i], wanted) < rank(found[j], wanted) })
    and every update in found { rank(update, wanted) < end }
}

spec fn can_search(
  pages: Snapshot,
  holder: Page,
  window: Region,
  wanted: Wanted,
  found: [Update],
) -> Bool {
  pages.contains(holder)
    and holder.region.covers(window)
    and is_line(window, wanted)
    and is_listed_before(found, wanted, span(window, wanted).start)
}

// Whether `found` has gained what lies under the page's first `done` entries, and still comes
// before all that lies under the rest.
spec fn has_searched(
  pages: Snapshot,
  holder: Page,
  done: Int,
  window: Region,
  wanted: Wanted,
  earlier: [Update],
  found: [Update],
) -> Bool {
  0 <= done <= holder.entries.size
    and is_listed_before(found, wanted, span(window, wanted).end)
    and (every i in done..holder.entries.size {
      if holder.entries[i].region.overlaps(window) {
        every update in found {
          rank(update, wanted)
            < max(span(window, wanted).start, span(holder.entries[i].region, wanted).start)
        }
      }
    })
    and every update: Update {
      found.has(update)
        == (earlier.has(update)
          or (is_wanted(pages, window, wanted, update) and any i in 0..done {
            holder.entries[i].region.has(update.burrow, time_asked(window, wanted, update))
          }))
    }
}

// Whatever the store holds within a page's region lies under one of that page's entries.
proof fn is_under_an_entry(pages: Snapshot, settings: Header, holder: Page) {
  claim every update: Update, time: Int {
    if pages.is_sound(settings)
        and pages.contains(holder)
        and holder.region.has(update.burrow, time)
        and pages.holds(update, time) {
      any entry in holder.entries { entry.region.has(update.burrow, time) }
    }
  } by {
    // An index page has no gaps, and no other leaf overlaps this one.
    prove holder.is_sound(snapshot.latest_of(settings)) and pages.is_disjoint()
    if holder.is_leaf() {
      prove holder.holds(update, time)
      prove every entry in holder.entries {
        if entry.is_from(update) and entry.region.times.has(time) {
          entry.region.has(update.burrow, time)
        }
      }
    } else {
      prove holder.is_covered()
    }
  }
}
