// Reads every page of a store, and checks that together they make its two trees.
import ./amendment { Amendment }
import ./amendment_tree { AmendmentPageSummary }
import ./files { Damaged }
import ./header { root }
import ./page { Entry, Page, PageNumber }
import ./pager { Pager }
import ./region { Interval, Region }
import ./revisions

pub data UpdatePageSummary {
  number: PageNumber,
  region: Region,
  level: u8,
  entries: Size,
  copies: Size,  // of those entries, the ones that begin in another page
}

fn width(interval: Interval) -> i128 { i128(interval.end) - i128(interval.start) }

fn area(of: Region) -> i128 { width(of.burrows) * width(of.times) }

fn corner(entry: Entry) -> (Int, Int) { (entry.region.burrows.start, entry.region.times.start) }

// Says what's wrong with a page's entries, if anything is.
fn flaw(holder: Page) -> Str? {
  var covered: i128 = 0
  for at, entry in holder.entries {
    if not entry.region.overlaps(holder.region) { return "has an entry that's outside it" }
    if at > 0 and corner(holder.entries[at - 1]) >= corner(entry) { return "is out of order" }
    if holder.entries[..at].any(earlier => earlier.region.overlaps(entry.region)) {
      return "has entries that overlap"
    }

    covered += area(entry.region.intersection(holder.region))
  }

  if holder.is_leaf() { return none }
  if covered != area(holder.region) { return "has a gap between its children" }
  if not holder.region.is_current() and holder.entries.any(entry => entry.region.is_current()) {
    return "has a current child"
  }

  none
}

type Walk { summaries: List<UpdatePageSummary> = [], seen: Set<(Bool, PageNumber)> = Set() }

fn Walk.visit(edit self, edit store: Pager, holder: Page, number: PageNumber) {
  // A split of an index page gives the sealed children that straddle its cut a second parent.
  if not @seen.add((holder.region.is_current(), number)) { return }
  if flaw(holder) is some(found) {
    fail Damaged { problem: "{page.name(holder.region, number)} {found}" }
  }

  @summaries.push(UpdatePageSummary {
    number,
    region: holder.region,
    level: holder.level,
    entries: holder.entries.size,
    copies: holder.entries.count(entry => not entry.begins_in(holder.region)),
  })

  if holder.is_leaf() { return }

  for entry in holder.entries {
    child = store.child(holder, entry)
    @visit(edit store, child.value, entry.child_number())
  }
}

// Each list has every page of its tree once, after its first parent.
pub data Survey {
  update_pages: List<UpdatePageSummary>,
  amendment_pages: List<AmendmentPageSummary>,
}

// Fails if the store is damaged.
pub fn survey(edit store: Pager) -> Survey {
  var walk = Walk {}
  top = store.root_page()
  walk.visit(edit store, top.value, root)
  amendment_pages = amendment_tree.pages(edit store)
  reached = walk.summaries.size + amendment_pages.size
  if reached != store.header.current_end - root + store.header.sealed_end {
    fail Damaged { problem: "some pages aren't in the tree" }
  }

  Survey { update_pages: walk.summaries, amendment_pages }
}

pub data Findings {
  survey: Survey,
  changes: List<List<Amendment>>,  // of each revision
}

// Verifies all that there is in a store. Fails if it's damaged.
pub fn check(edit store: Pager) -> Findings {
  found = survey(edit store)
  store.storage.check_digests()
  Findings { survey: found, changes: revisions.changes(edit store) }
}
