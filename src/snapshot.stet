// All of a store's pages at once, as proofs see them. None of this is in the built program.
//
// A proof can't know what the files hold. So claims about a store are made for every `disk`, which
// stands for the pages that it had when it was opened, as long as each read has agreed with that.
import ./page { Entry, Page, PageNumber, Update }

pub data Address { is_current: Bool, number: PageNumber }

pub spec fn current(number: PageNumber) -> Address { Address { is_current: true, number } }

pub spec fn sealed(number: PageNumber) -> Address { Address { is_current: false, number } }

// Where an entry of an index page leads.
pub spec fn address_of(entry: Entry) -> Address {
  number: PageNumber = if entry.content is :child(child) { child } else { 0 }
  Address { is_current: entry.region.is_current(), number }
}

pub spec data Snapshot { pages: SpecMap<Address, Page> }

pub spec fn Snapshot.has(self, address: Address, holder: Page) -> Bool {
  @pages.get(address) is some(found) and identical(found, holder)
}

pub spec fn Snapshot.with_page(self, address: Address, holder: Page) -> Snapshot {
  Snapshot { pages: @pages.with_entry(address, holder) }
}

pub spec type Access = loaded(Address, Page) | stored(Address, Page)

// The pages that an open store has read from its files, and those that it has changed or added.
pub spec data Trace { accesses: List<Access> }

pub spec fn Trace.then(self, access: Access) -> Trace {
  claim every disk: Snapshot {
    match access {
      :loaded(address, holder) => identical(result.pages(disk), @pages(disk))
        and result.agrees_with(disk) == (@agrees_with(disk) and @pages(disk).has(address, holder))
      :stored(address, holder) => identical(
        result.pages(disk),
        @pages(disk).with_page(address, holder),
      ) and result.agrees_with(disk) == @agrees_with(disk)
    }
  }

  Trace { accesses: @accesses + [access] }
}

// The pages as they are now.
pub spec fn Trace.pages(self, disk: Snapshot) -> Snapshot {
  decreases @accesses.size

  last = @accesses.last() else return disk
  before = Trace { accesses: @accesses[..@accesses.size - 1] }.pages(disk)
  if last is :stored(address, holder) { before.with_page(address, holder) } else { before }
}

// Whether each read gave the page that was last stored there, or else the one on the disk.
pub spec fn Trace.agrees_with(self, disk: Snapshot) -> Bool {
  decreases @accesses.size

  last = @accesses.last() else return true
  before = Trace { accesses: @accesses[..@accesses.size - 1] }
  before.agrees_with(disk)
    and if last is :loaded(address, holder) {
      before.pages(disk).has(address, holder)
    } else {
      true
    }
}
