// One page of the tree, in memory.
//
// Leaves and index pages have the same shape: entries that each hold over a region. A leaf's entry
// is one burrow's status, from its update until the next. An index page's entry is a child page.
part proofs/page

import ./page_format
import ./region { Burrow, Interval, Region, Time, only, unbounded }

// Counts from 0 in the file of current pages, and separately in the file of sealed ones.
pub type PageNumber = Size

pub type Content = status(Text) | child(PageNumber)

pub data Entry { region: Region, content: Content }

// Splits copy an entry into many pages, but it begins in only one. In the others it's a copy.
pub fn Entry.begins_in(self, area: Region) -> Bool {
  area.has(@region.burrows.start, @region.times.start)
}

pub data Update { time: Time, burrow: Burrow, status: Text }

pub fn Entry.child_number(self) -> PageNumber {
  :child(number) = @content else panic("an index page holds only children")
  number
}

// Returns the update that made this entry of a leaf.
pub fn Entry.update(self) -> Update {
  :status(status) = @content else panic("a leaf holds only statuses")
  Update { time: @region.times.start, burrow: @region.burrows.start, status }
}

pub spec fn Entry.is_from(self, update: Update) -> Bool {
  @region.burrows.start == update.burrow
    and @region.times.start == update.time
    and @content is :status(status)
    and status == update.status
}

// What messages call the page that has this region and number.
pub fn name(area: Region, number: PageNumber) -> Text {
  "{if area.is_current() { "current" } else { "sealed" }} page {number}"
}

// Leaves are at level 0. Entries don't overlap, and are in order of their first burrow and then of
// their start. One may reach outside the page, but it only counts within the page's region: a
// sealed page never learns that an entry which outlived it has ended.
pub data Page { region: Region, level: u8, entries: List<Entry> }

pub fn empty_root() -> Page { Page { region: region.everything, level: 0, entries: [] } }

pub fn Page.is_leaf(self) -> Bool { @level == 0 }

// Whether this page says that an update was in force at a time. A history lists just the updates
// that are in force at their own times.
pub spec fn Page.holds(self, update: Update, time: Int) -> Bool {
  @region.has(update.burrow, time)
    and any entry in @entries { entry.is_from(update) and entry.region.times.has(time) }
}

// What's true of every page in a store that has no update later than `now`.
pub spec fn Page.is_sound(self, now: Int) -> Bool {
  @region.times.start <= now
    and @is_in_order()
    and (every entry in @entries { @may_have(entry, now) })
    and (@is_leaf() or @is_covered())
}

pub spec fn Page.is_in_order(self) -> Bool {
  every j in 0..@entries.size, i in 0..j {
    @entries[i].region.precedes(@entries[j].region)
      and (not @is_leaf() or @entries[i].region.burrows.start <= @entries[j].region.burrows.start)
  }
}

pub spec fn Page.may_have(self, entry: Entry, now: Int) -> Bool {
  area = entry.region
  is_right_kind = if @is_leaf() {
    entry.content is :status(_)
      and 0 <= area.burrows.start
      and area.burrows.end == area.burrows.start + 1
  } else {
    // A current child has one parent, which can follow its splits.
    entry.content is :child(_) and (not area.is_current() or @region.covers(area))
  }

  is_right_kind
    and area.overlaps(@region)
    and area.times.start <= now
    and (area.is_current() or area.times.end <= now)
}

// Whether there's an entry for every point in the page's region.
pub spec fn Page.is_covered(self) -> Bool {
  every burrow: Int, time: Int {
    if @region.has(burrow, time) {
      any entry in @entries { entry.region.has(burrow, time) }
    }
  }
}

// Whether nothing in this page began or ended after `latest`.
pub fn Page.is_no_later_than(self, latest: Int) -> Bool {
  // Whichever state of a store a page comes from, this is all that it needs to be sound in another.
  claim every then: Int {
    if @is_sound(then) { result == @is_sound(latest) }
  }

  @region.times.start <= latest and @entries.all(entry => {
    times = entry.region.times
    times.start <= latest and (entry.region.is_current() or times.end <= latest)
  })
}

// Returns the position of the entry that holds for a burrow at a time.
pub fn Page.find(self, burrow: Burrow, time: Time) -> Size? {
  @entries.find_where(entry => entry.region.has(burrow, time))
}

// Whether this is the update's current leaf, and its burrow has no other update for that moment.
pub spec fn Page.is_ready_for(self, update: Update) -> Bool {
  @is_leaf()
    and @is_sound(update.time)
    and @region.is_current()
    and @region.burrows.has(update.burrow)
    and every entry in @entries {
      not entry.begins_in(region.point(update.burrow, update.time))
    }
}

// Adds an update to a current leaf, and ends the entry that it supersedes. The update has to be
// later than the burrow's others.
pub fn Page.record(edit self, update: Update) {
  // The tree's proofs rest on these first four claims.
  claim @region == old @region and @level == old @level
  claim if (old self).is_ready_for(update) { @is_sound(update.time) }
  claim every page_size: Int {
    spec added_bytes = page_format.status_bytes(update.status)
    if page_format.fits(old self, page_size)
        and added_bytes <= page_format.max_entry_bytes(page_size)
        and page_format.used_bytes(old self) + added_bytes <= page_size {
      page_format.fits(self, page_size)
    }
  }

  // The update takes over its burrow from its time on, and all else stays in force just as it was.
  claim every other: Update, time: Time {
    if (old self).is_ready_for(update) {
      @holds(other, time)
        == if other.burrow == update.burrow and time >= update.time {
          other == update
        } else {
          (old self).holds(other, time)
        }
    }
  }

  // The other three add what's true even of a page that isn't ready for the update, as in a damaged
  // store. No answer changes for an earlier time, or for another burrow.
  claim every burrow: Int, time: Int, content: Content {
    if time < update.time or burrow != update.burrow {
      @answers(burrow, time, content) == (old self).answers(burrow, time, content)
    }
  }

  // From its time on, the update is the burrow's answer.
  claim every time: Int {
    if time >= update.time and @region.has(update.burrow, time) {
      @answers(update.burrow, time, :status(update.status))
    }
  }

  // It's the only answer, even if the entries are out of order.
  claim if (old self).is_unambiguous() and (old self).comes_before(update) { @is_unambiguous() }

  burrows = only(update.burrow)
  added = Entry {
    region: Region { burrows, times: Interval { start: update.time, end: unbounded } },
    content: :status(update.status),
  }

  match @entries.find_where(
    entry => entry.region.burrows == burrows and entry.region.is_current()
  ) {
    none => {
      at = @entries.partition_point(entry => entry.region.burrows.start <= update.burrow)
      @entries.insert(at, added)
    }
    // A split at this very time copied the old entry here, so it never held in this page.
    some(at) if update.time <= @region.times.start => @entries[at] = added
    some(at) => {
      @entries[at].region.times.end = update.time
      @entries.insert(at + 1, added)
    }
  }
}
