// One page of the tree, in memory.
//
// Leaves and index pages have the same shape: entries that each hold over a region. A leaf's entry
// is one burrow's status, from its update until the next. An index page's entry is a child page.
import ./region { Burrow, Interval, Region, Time, only, unbounded }

// Counts from 0 in the file of current pages, and separately in the file of sealed ones.
pub type PageNumber = Size

pub type Content = status(Text) | child(PageNumber)

pub data Entry { region: Region, content: Content }

// Splits copy an entry into many pages, but it begins in only one. In the others it's a copy.
pub fn Entry.begins_in(self, area: Region) -> Bool {
  area.has(@region.burrows.start, @region.times.start)
}

pub data Update { time: Time, burrow: Burrow, status: Text }

pub fn Entry.child_number(self) -> PageNumber {
  :child(number) = @content else panic("an index page holds only children")
  number
}

// Returns the update that made this entry of a leaf.
pub fn Entry.update(self) -> Update {
  :status(status) = @content else panic("a leaf holds only statuses")
  Update { time: @region.times.start, burrow: @region.burrows.start, status }
}

// What messages call the page that has this region and number.
pub fn name(area: Region, number: PageNumber) -> Text {
  "{if area.is_current() { "current" } else { "sealed" }} page {number}"
}

// Leaves are at level 0. Entries don't overlap, and are in order of their first burrow and then of
// their start. One may reach outside the page, but it only counts within the page's region: a
// sealed page never learns that an entry which outlived it has ended.
pub data Page { region: Region, level: u8, entries: List<Entry> }

pub fn empty_root() -> Page { Page { region: region.everything, level: 0, entries: [] } }

pub fn Page.is_leaf(self) -> Bool { @level == 0 }

// Whether this page gives `content` as the answer for a burrow at a time.
pub spec fn Page.answers(self, burrow: Int, time: Int, content: Content) -> Bool {
  @region.has(burrow, time)
    and any entry in @entries { entry.region.has(burrow, time) and entry.content == content }
}

// Returns the position of the entry that holds for a burrow at a time.
pub fn Page.find(self, burrow: Burrow, time: Time) -> Size? {
  @entries.find_where(entry => entry.region.has(burrow, time))
}

// Whether no two entries hold for the same burrow at the same time.
pub spec fn Page.is_unambiguous(self) -> Bool {
  every i in 0..@entries.size, j in 0..i { not @entries[i].region.overlaps(@entries[j].region) }
}

// Whether the update's burrow has entries of its own only, and the update is later than them all.
spec fn Page.comes_before(self, update: Update) -> Bool {
  every entry in @entries {
    if entry.region.burrows.has(update.burrow) {
      entry.region.burrows == only(update.burrow)
        and entry.region.times.start < update.time
        and (entry.region.is_current() or entry.region.times.end <= update.time)
    }
  }
}

// Adds an update to a current leaf, and ends the entry that it supersedes. The update has to be
// later than the burrow's others.
pub fn Page.record(edit self, update: Update) {
  // No answer changes for an earlier time, or for another burrow.
  claim every burrow: Int, time: Int, content: Content {
    if time < update.time or burrow != update.burrow {
      @answers(burrow, time, content) == (old self).answers(burrow, time, content)
    }
  }

  // From its time on, the update is the burrow's answer, and the only one.
  claim every time: Int {
    if time >= update.time and @region.has(update.burrow, time) {
      @answers(update.burrow, time, :status(update.status))
    }
  }

  claim if (old self).is_unambiguous() and (old self).comes_before(update) { @is_unambiguous() }

  burrows = only(update.burrow)
  added = Entry {
    region: Region { burrows, times: Interval { start: update.time, end: unbounded } },
    content: :status(update.status),
  }

  match @entries.find_where(
    entry => entry.region.burrows == burrows and entry.region.is_current()
  ) {
    none => {
      at = @entries.partition_point(entry => entry.region.burrows.start < update.burrow)
      @entries.insert(at, added)
    }
    // A split at this very time copied the old entry here, so it never held in this page.
    some(at) if update.time <= @region.times.start => @entries[at] = added
    some(at) => {
      @entries[at].region.times.end = update.time
      @entries.insert(at + 1, added)
    }
  }
}
