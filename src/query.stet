// The questions that a store answers. Each is a search of the tree for a window of burrows and
// time.
import ./page { Entry, Page, Update }
import ./pager { Pager }
import ./region { Burrow, Interval, Region, Time, all_times, only, unbounded }

// Later than any update.
pub const present: Time = unbounded - 1

type Wanted = all_entries | originals

// Adds the entries that overlap a window inside this page. The window narrows on the way down, so
// if a sealed page has several parents, each of them leads to a different part of it.
fn search(
  edit store: Pager,
  holder: Page,
  window: Region,
  wanted: Wanted,
  edit found: List<Update>,
) {
  for entry in holder.entries {
    if not entry.region.overlaps(window) { continue }
    if not holder.is_leaf() {
      child = store.child(holder, entry)
      search(edit store, child.value, window.intersection(entry.region), wanted, edit found)
    } else if wanted == :all_entries or entry.begins_in(window) {
      found.push(entry.update())
    }
  }
}

fn search_tree(edit store: Pager, window: Region, wanted: Wanted) -> List<Update> {
  var found = List<Update>()
  top = store.root_page()
  search(edit store, top.value, window, wanted, edit found)
  found
}

// Returns the update that was in force at a time for each of these burrows that had one, in order.
pub fn colony_at(edit store: Pager, burrows: Interval, time: Time) -> List<Update> {
  search_tree(edit store, Region { burrows, times: only(time) }, :all_entries)
}

// Returns each of a burrow's updates once, oldest first.
pub fn history(edit store: Pager, burrow: Burrow) -> List<Update> {
  search_tree(edit store, Region { burrows: only(burrow), times: all_times }, :originals)
}
