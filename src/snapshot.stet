// All of a store's pages at once, as proofs see them. None of this is in the built program.
//
// A proof can't know what the files hold. So claims about a store are made for every `disk`, which
// stands for the pages that it had when it was opened, as long as each read has agreed with that.
import ./header { Header, root }
import ./page { Entry, Page, PageNumber, Update }
import ./page_format { PageSize }
import ./region { Time }
import ./split { Share }

pub data Address { is_current: Bool, number: PageNumber }

pub spec fn current(number: PageNumber) -> Address { Address { is_current: true, number } }

pub spec fn sealed(number: PageNumber) -> Address { Address { is_current: false, number } }

// Where an entry of an index page leads.
pub spec fn address_of(entry: Entry) -> Address {
  number: PageNumber = if entry.content is :child(child) { child } else { 0 }
  Address { is_current: entry.region.is_current(), number }
}

pub spec data Snapshot { pages: SpecMap<Address, Page> }

pub spec fn Snapshot.has(self, address: Address, holder: Page) -> Bool {
  @pages.get(address) is some(found) and identical(found, holder)
}

pub spec fn Snapshot.with_page(self, address: Address, holder: Page) -> Snapshot {
  Snapshot { pages: @pages.with_entry(address, holder) }
}

pub spec fn Snapshot.contains(self, holder: Page) -> Bool {
  any address: Address { @has(address, holder) }
}

// Whether some leaf, current or sealed, says that an update was in force at a time.
pub spec fn Snapshot.holds(self, update: Update, time: Int) -> Bool {
  any address: Address {
    @pages.get(address) is some(leaf) and leaf.is_leaf() and leaf.holds(update, time)
  }
}

pub spec fn Snapshot.holds_the_same_as(self, earlier: Snapshot) -> Bool {
  every update: Update, time: Time { @holds(update, time) == earlier.holds(update, time) }
}

// Whether an update has taken over its burrow from its time on, and all else holds as it did.
pub spec fn Snapshot.adds_to(self, earlier: Snapshot, update: Update) -> Bool {
  every other: Update, time: Time {
    @holds(other, time)
      == if other.burrow == update.burrow and time >= update.time {
        other == update
      } else {
        earlier.holds(other, time)
      }
  }
}

pub spec fn Snapshot.keeps_sealed_pages_of(self, earlier: Snapshot) -> Bool {
  every address: Address {
    if not address.is_current and earlier.pages.get(address) is some(past) { @has(address, past) }
  }
}

pub spec fn latest_of(settings: Header) -> Int { settings.latest else Int.min_value() }

// Whether the pages make a tree, whose root leads to just one leaf for each burrow and time.
pub spec fn Snapshot.is_sound(self, settings: Header) -> Bool {
  opaque

  @has_root() and @has_sound_pages(settings) and @is_linked() and @is_disjoint()
}

// The root covers everything, and is above all the other pages.
pub spec fn Snapshot.has_root(self) -> Bool {
  @pages.get(current(root)) is some(top)
    and top.region == region.everything
    and every address: Address {
      if @pages.get(address) is some(holder) {
        address == current(root) or holder.level < top.level
      }
    }
}

pub spec fn Snapshot.has_sound_pages(self, settings: Header) -> Bool {
  every address: Address {
    if @pages.get(address) is some(holder) {
      holder.is_sound(latest_of(settings))
        and (settings.latest is not none or holder.entries.is_empty())
        and page_format.fits(holder, settings.page_size)
        and address.is_current == holder.region.is_current()
        and address.number
          < if address.is_current { settings.current_end } else { settings.sealed_end }
    }
  }
}

// Each entry of an index page leads to a page that has its region, one level down.
pub spec fn Snapshot.is_linked(self) -> Bool {
  every address: Address {
    if @pages.get(address) is some(parent) and not parent.is_leaf() {
      every entry in parent.entries { @has_child(entry, parent.level) }
    }
  }
}

pub spec fn Snapshot.has_child(self, entry: Entry, parent_level: Int) -> Bool {
  @pages.get(address_of(entry)) is some(child)
    and child.region == entry.region
    and child.level == parent_level - 1
}

// No two pages of one level overlap.
pub spec fn Snapshot.is_disjoint(self) -> Bool {
  every first: Address, second: Address {
    if first != second and @pages.get(first) is some(one) and @pages.get(second) is some(other) {
      one.level != other.level or not one.region.overlaps(other.region)
    }
  }
}

// What `init` saves is a sound tree that holds nothing.
pub proof fn new_store_is_sound(page_size: PageSize, share: Share) {
  spec pages = Snapshot { pages: SpecMap() }.with_page(current(root), page.empty_root())
  claim pages.is_sound(Header.new(page_size, share))
  claim every update: Update, time: Int { not pages.holds(update, time) }
}

pub spec type Access = loaded(Address, Page) | stored(Address, Page)

// The pages that an open store has read from its files, and those that it has changed or added.
pub spec data Trace { accesses: List<Access> }

pub spec fn Trace.then(self, access: Access) -> Trace {
  claim every disk: Snapshot {
    match access {
      :loaded(address, holder) => identical(result.pages(disk), @pages(disk))
        and result.agrees_with(disk) == (@agrees_with(disk) and @pages(disk).has(address, holder))
      :stored(address, holder) => identical(
        result.pages(disk),
        @pages(disk).with_page(address, holder),
      ) and result.agrees_with(disk) == @agrees_with(disk)
    }
  }

  Trace { accesses: @accesses + [access] }
}

// The pages as they are now.
pub spec fn Trace.pages(self, disk: Snapshot) -> Snapshot {
  decreases @accesses.size

  last = @accesses.last() else return disk
  before = Trace { accesses: @accesses[..@accesses.size - 1] }.pages(disk)
  if last is :stored(address, holder) { before.with_page(address, holder) } else { before }
}

// Whether each read gave the page that was last stored there, or else the one on the disk.
pub spec fn Trace.agrees_with(self, disk: Snapshot) -> Bool {
  decreases @accesses.size

  last = @accesses.last() else return true
  before = Trace { accesses: @accesses[..@accesses.size - 1] }
  before.agrees_with(disk)
    and if last is :loaded(address, holder) {
      before.pages(disk).has(address, holder)
    } else {
      true
    }
}
