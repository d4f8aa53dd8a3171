// Keeps a store's amendments in a B+ tree, in order of burrow and time. Its pages are current ones,
// so they share the journal and the digest, and none is ever sealed.
import ./amendment { Amendment, Place }
import ./amendment_page { AmendmentPage, Child }
import ./files { Damaged }
import ./header { Amended }
import ./page { PageNumber }
import ./pager { Pager }
import ./region { Interval, all_times }

// Reads the page that an entry of an index page refers to.
fn read_child(edit store: Pager, parent_level: u8, child: Child) -> Frozen<AmendmentPage> {
  claim store.has_only_read_since(old store)

  found = store.amendment_page(child.number)
  if found.level() != Int(parent_level) - 1 or found.first() != child.first {
    fail Damaged { problem: "current page {child.number} isn't the one that its parent expects" }
  }

  found
}

spec fn are_between(amendments: [Amendment], low: Place, high: Place) -> Bool {
  amendment.is_in_order(amendments) and every each in amendments { low <= each.place() <= high }
}

spec fn is_in(sought: Amendment, holder: AmendmentPage) -> Bool {
  holder is :leaf(amendments) and amendments.has(sought)
}

// Whether one of the store's pages that have been read has this amendment.
pub spec fn was_read(sought: Amendment) -> Bool {
  any Pager.amendment_page(_, _) returned holder { is_in(sought, holder.value) }
}

// Adds the amendments under this page whose places are from `low` to `high`.
fn search(
  edit store: Pager,
  holder: AmendmentPage,
  low: Place,
  high: Place,
  edit found: List<Amendment>,
) {
  claim store.has_only_read_since(old store)
  claim if are_between(old found, low, high) { are_between(found, low, high) }
  claim every each in found {
    (old found).has(each) or is_in(each, holder) or was_read(each)
  }

  match holder {
    :leaf(amendments) => {
      start = amendments.partition_point(each => each.place() < low)
      for next in amendments[start..] {
        if next.place() > high { break }
        if next.place() < low or (found.last() is some(last) and not last.precedes(next)) {
          fail Damaged { problem: "the amendments are out of order" }
        }

        found.push(next)
      }
    }
    :index(level, children) => {
      // The amendments at one place can run on from the child before.
      start = children[1..].partition_point(child => child.first < low)
      for child in children[start..] {
        if child.first > high { break }
        below = read_child(edit store, level, child)
        search(edit store, below.value, low, high, edit found)
      }
    }
  }
}

fn between(edit store: Pager, low: Place, high: Place) -> List<Amendment> {
  claim store.has_only_read_since(old store)
  claim if succeeds { are_between(result, low, high) }
  claim if succeeds {
    every each in result { was_read(each) }
  }

  amended = store.header.amended else return []
  var found = List<Amendment>()
  top = store.amendment_page(amended.root)
  search(edit store, top.value, low, high, edit found)
  found
}

// Returns the amendments to one burrow at one moment, in the order that they were made.
pub fn at(edit store: Pager, place: Place) -> List<Amendment> {
  claim if succeeds {
    every each in result { each.place() == place and was_read(each) }
  }

  between(edit store, place, place)
}

// Returns all the amendments to these burrows, in order.
pub fn of_burrows(edit store: Pager, burrows: Interval) -> List<Amendment> {
  between(edit store, (burrows.start, all_times.start), (burrows.end - 1, all_times.end - 1))
}

// Stores a page under its number, or a new one if it has none. If it has outgrown its block it's
// divided, and the result has an entry for each part.
fn put(edit store: Pager, number: PageNumber?, take holder: AmendmentPage) -> List<Child> {
  claim store.has_only_amended_since(old store)

  if holder.fits(store.header.page_size) {
    first = holder.first()
    return [Child { first, number: store.put_amendment_page(number, holder) }]
  }

  (left, right) = holder.halves()
  put(edit store, number, left) + put(edit store, none, right)
}

// Returns a page with these amendments added under it, each after any others at its place.
fn with_added(edit store: Pager, holder: AmendmentPage, added: [Amendment]) -> AmendmentPage {
  claim store.has_only_amended_since(old store)

  match holder {
    :leaf(amendments) => :leaf((amendments + added).sorted_by(each => each.place()))
    :index(level, children) => {
      var grown = List<Child>(), start = 0
      for position, child in children {
        end = match children.get(position + 1) {
          some(next) => start + added[start..].partition_point(each => each.place() < next.first)
          none => added.size
        }

        if start == end {
          grown.push(child)
        } else {
          below = read_child(edit store, level, child)
          changed = with_added(edit store, below.value, added[start..end])
          grown.append(put(edit store, child.number, changed))
        }

        start = end
      }

      :index(level, grown)
    }
  }
}

// Makes the next revision from its amendments, which are in the order that they were made.
pub fn add_revision(edit store: Pager, amendments: [Amendment]) {
  require not amendments.is_empty()
  claim store.has_only_amended_since(old store)

  added = amendments.sorted_by(each => each.place())
  var number = store.header.amended?.root
  var top = if number is some(root) {
    old_top = store.amendment_page(root)
    with_added(edit store, old_top.value, added)
  } else {
    AmendmentPage.leaf(added)
  }

  loop {
    level = top.level()
    parts = put(edit store, number, top)
    if parts is [whole] {
      return store.set_amended(Amended {
        revision: store.header.revision() + 1,
        root: whole.number,
      })
    }

    top = :index(level + 1, parts)
    number = none
  }
}

pub data AmendmentPageSummary { number: PageNumber, level: u8, first: Place, entries: Size }

fn visit(
  edit store: Pager,
  holder: AmendmentPage,
  number: PageNumber,
) -> List<AmendmentPageSummary> {
  var summaries: List<AmendmentPageSummary> = [
    AmendmentPageSummary {
      number,
      level: holder.level(),
      first: holder.first(),
      entries: holder.size(),
    },
  ]

  if holder is :index(level, children) {
    for child in children {
      below = read_child(edit store, level, child)
      summaries.append(visit(edit store, below.value, child.number))
    }
  }

  summaries
}

// Lists each page after its parent.
pub fn pages(edit store: Pager) -> List<AmendmentPageSummary> {
  amended = store.header.amended else return []
  top = store.amendment_page(amended.root)
  visit(edit store, top.value, amended.root)
}
