// Where to cut a full page, and the two pages that the cut leaves.
part proofs/split

import ./page { Content, Entry, Page, Update }
import ./page_format { used_bytes }
import ./region { Interval, Region, Time }

// The percentage of a page's entries that may be superseded before it splits by time.
pub type Share = Int where 0 <= it <= 100

// The time or the burrow at which the second half starts.
pub type Cut = time(Int) | key(Int)

// Whether a cut is inside a page, leaves an entry behind in each half that stays current, and
// neither seals nor divides a current child.
pub spec fn is_good_cut(whole: Page, cut: Cut, now: Int) -> Bool {
  match cut {
    :time(time) => whole.region.times.start < time <= now
      and (any entry in whole.entries { entry.region.times.end <= time })
      and every entry in whole.entries {
        whole.is_leaf() or not entry.region.is_current() or time <= entry.region.times.start
      }
    :key(burrow) => whole.region.burrows.start < burrow < whole.region.burrows.end
      and (any entry in whole.entries { entry.region.burrows.end <= burrow })
      and (any entry in whole.entries { burrow <= entry.region.burrows.start })
      and every entry in whole.entries {
        not entry.region.is_current()
          or entry.region.burrows.end <= burrow
          or burrow <= entry.region.burrows.start
      }
  }
}

pub spec fn can_split(whole: Page, now: Int) -> Bool {
  whole.is_sound(now) and whole.region.is_current() and whole.entries.size >= 2
}

// Returns the latest time at which a page can be cut. A sealed page can't follow the later splits
// of a child, so an index page is cut no later than the start of its oldest current child.
fn latest_cut(full: Page, now: Time) -> Int {
  claim result <= now and if full.is_leaf() { result == now }
  claim every entry in full.entries {
    if not full.is_leaf() and entry.region.is_current() { result <= entry.region.times.start }
  }

  claim result == now or any entry in full.entries {
    entry.region.is_current() and result == entry.region.times.start
  }

  var cut: Int = now
  if full.is_leaf() { return cut }

  for entry in full.entries {
    if entry.region.is_current() { cut = min(cut, entry.region.times.start) }
  }

  cut
}

// Returns how many of a page's current entries go to the lower half of a key split. An odd one in
// the middle joins the half that has fewer entries. If it joined the fuller one, a small index page
// could be left to split again for each new child, and so could every page above it.
fn lower_count(full: Page, current: [Entry]) -> Int {
  require current.size >= 2
  claim current.size - 1 <= 2 * result <= current.size + 1

  half = current.size / 2
  if current.size % 2 == 0 { return half }

  middle = current[half].region.burrows
  lower = full.entries.count(entry => entry.region.burrows.start < middle.end)
  higher = full.entries.count(entry => entry.region.burrows.end > middle.start)
  if lower < higher { half + 1 } else { half }
}

// Chooses how to split a full current page. `now` is the time of the update that needs the room.
pub fn choose_cut(full: Page, share: Share, now: Time) -> Cut {
  // A leaf splits by time when its superseded entries exceed the share, and otherwise by key,
  // unless it has just one burrow.
  spec superseded = full.entries.count(entry => entry.region.times.end <= now)
  spec current_count = full.entries.count(entry => entry.region.is_current())
  claim if full.is_leaf() {
    (result is :time(_)) == (100 * superseded > share * full.entries.size or current_count < 2)
  }

  // So does an index page, where a child is superseded if it ended before any current one began.
  spec passed = full.entries.count(entry => {
    entry.region.times.end <= now and every other in full.entries {
      if other.region.is_current() { entry.region.times.end <= other.region.times.start }
    }
  })

  claim if not full.is_leaf() {
    (result is :time(_)) == (100 * passed > share * full.entries.size or current_count < 2)
  }

  // Nothing is sealed that could still change: neither the present, nor a current child.
  claim if result is :time(cut) { cut <= now }
  claim if result is :time(cut) and not full.is_leaf() {
    every entry in full.entries {
      if entry.region.is_current() { cut <= entry.region.times.start }
    }
  }

  claim if can_split(full, now) { is_good_cut(full, result, now) }

  time = latest_cut(full, now)
  movable = full.entries.count(entry => entry.region.times.end <= time)
  current = full.entries.filter(entry => entry.region.is_current())
  if 100 * movable > share * full.entries.size or current.size < 2 {
    proof time_cut_is_good(full, now, time)
    :time(time)
  } else {
    middle = lower_count(full, current)
    proof key_cut_is_good(full, now, middle)
    :key(current[middle].region.burrows.start)
  }
}

fn cut_interval(whole: Interval, at: Int) -> (Interval, Interval) {
  (Interval { start: whole.start, end: at }, Interval { start: at, end: whole.end })
}

fn cut_region(whole: Region, cut: Cut) -> (Region, Region) {
  match cut {
    :time(time) => {
      (earlier, later) = cut_interval(whole.times, time)
      (Region { ..whole, times: earlier }, Region { ..whole, times: later })
    }
    :key(burrow) => {
      (lower, higher) = cut_interval(whole.burrows, burrow)
      (Region { ..whole, burrows: lower }, Region { ..whole, burrows: higher })
    }
  }
}

// Whether an area is within a page, has begun, and takes the whole of each current child or none.
spec fn is_clean_part(whole: Page, area: Region, now: Int) -> Bool {
  whole.region.covers(area) and area.times.start <= now and every entry in whole.entries {
    if not whole.is_leaf() and entry.region.is_current() and entry.region.overlaps(area) {
      area.covers(entry.region)
    }
  }
}

fn part_of(whole: Page, area: Region) -> Page {
  claim result.region == area and result.level == whole.level
  claim every now: Time {
    if whole.is_sound(now) and is_clean_part(whole, area, now) { result.is_sound(now) }
  }

  Page {
    region: area,
    level: whole.level,
    entries: whole.entries.filter(entry => entry.region.overlaps(area)),
  }
}

// How many times a page lists an entry in a history, which leaves out the copies.
spec fn listings(holder: Page, entry: Entry) -> Int {
  if entry.begins_in(holder.region) { holder.entries.count(each => each == entry) } else { 0 }
}

// Splits a page at a cut that's inside it. An entry that straddles the cut goes to both halves.
pub fn divide(whole: Page, cut: Cut) -> (Page, Page) {
  // The halves have just the updates in force that the page had. The tree's proofs rest on this,
  // and on the claims down to the one about a good cut.
  claim every update: Update, time: Time {
    whole.holds(update, time) == (result.0.holds(update, time) or result.1.holds(update, time))
  }

  claim every entry in result.0.entries { whole.entries.has(entry) }
  claim every entry in result.1.entries { whole.entries.has(entry) }
  claim used_bytes(result.0) <= used_bytes(whole) and used_bytes(result.1) <= used_bytes(whole)

  // A good cut leaves two sound pages, and frees room in each one that stays current.
  claim result.0.level == whole.level and result.1.level == whole.level
  claim whole.region.is_divided_into(result.0.region, result.1.region)
  claim every now: Time {
    if can_split(whole, now) and is_good_cut(whole, cut, now) {
      result.0.is_sound(now)
        and result.1.is_sound(now)
        and result.0.region.is_current() == (cut is :key(_))
        and result.1.region.is_current()
        and (cut is :time(_) or result.0.entries.size < whole.entries.size)
        and result.1.entries.size < whole.entries.size
    }
  }

  // The rest add to those, for any cut. `holds` says nothing of an index page, so this adds that
  // its halves lead each burrow and time to the same child as it did.
  claim every burrow: Int, time: Int, content: Content {
    whole.answers(burrow, time, content)
      == (result.0.answers(burrow, time, content) or result.1.answers(burrow, time, content))
  }

  // Nor does `holds` count, so this adds that a history lists each entry just as often as it did.
  claim every entry: Entry {
    listings(result.0, entry) + listings(result.1, entry) == listings(whole, entry)
  }

  // And a time split frees all the room that it can: nothing that had ended by the cut stays.
  claim if cut is :time(time) {
    every entry in result.1.entries { entry.region.times.end > time }
  }

  (first, second) = cut_region(whole.region, cut)
  prove every now: Time {
    if can_split(whole, now) and is_good_cut(whole, cut, now) {
      is_clean_part(whole, first, now) and is_clean_part(whole, second, now)
    }
  }

  (part_of(whole, first), part_of(whole, second))
}
