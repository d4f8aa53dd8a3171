// Searches the tree of the updates that `set` and `load` recorded, for a window of burrows and
// time.
// What it finds isn't yet a store's answer: revisions.stet lays the amendments over it.
part proofs/query

import ./header { Header }
import ./page { Entry, Page, Update }
import ./pager { Pager }
import ./region { Burrow, Interval, Region, Time, all_times, only, unbounded }
import ./snapshot { Snapshot }

// Later than any update.
pub const present: Time = unbounded - 1

type Wanted = all_entries | originals

// Adds the entries that overlap a window inside this page. The window narrows on the way down, so
// if a sealed page has several parents, each of them leads to a different part of it.
fn search(
  edit store: Pager,
  holder: Page,
  window: Region,
  wanted: Wanted,
  edit found: List<Update>,
) {
  claim store.has_only_read_since(old store)
  claim every disk: Snapshot {
    if succeeds
        and store.is_sound(disk)
        and can_search(store.pages(disk), holder, window, wanted, old found) {
      is_listed_before(found, wanted, span(window, wanted).end) and every update: Update {
        found.has(update)
          == ((old found).has(update) or is_wanted(store.pages(disk), window, wanted, update))
      }
    }
  }

  for at, entry in holder.entries {
    invariant store.has_only_read_since(old store)
    invariant every disk: Snapshot {
      if store.is_sound(disk) and can_search(store.pages(disk), holder, window, wanted, old found) {
        has_searched(store.pages(disk), holder, at, window, wanted, old found, found)
      }
    }

    if not entry.region.overlaps(window) { continue }
    if not holder.is_leaf() {
      child = store.child(holder, entry)
      search(edit store, child.value, window.intersection(entry.region), wanted, edit found)
    } else if wanted == :all_entries or entry.begins_in(window) {
      found.push(entry.update())
    }
  }

  prove every disk: Snapshot {
    if store.is_sound(disk) and can_search(store.pages(disk), holder, window, wanted, old found) {
      every update: Update {
        found.has(update)
          == ((old found).has(update) or is_wanted(store.pages(disk), window, wanted, update))
      }
    }
  } by {
    is_under_an_entry(store.pages(disk), store.header, holder)
  }
}

fn search_tree(edit store: Pager, window: Region, wanted: Wanted) -> List<Update> {
  claim store.has_only_read_since(old store)
  claim every disk: Snapshot {
    if succeeds
        and store.is_sound(disk)
        and is_line(window, wanted)
        and region.everything.covers(window) {
      is_listed_before(result, wanted, span(window, wanted).end) and every update: Update {
        result.has(update) == is_wanted(store.pages(disk), window, wanted, update)
      }
    }
  }

  var found = List<Update>()
  top = store.root_page()
  search(edit store, top.value, window, wanted, edit found)
  found
}

// Returns the update that was in force at a time for each of these burrows that had one, in order.
pub fn colony_at(edit store: Pager, burrows: Interval, time: Time) -> List<Update> {
  claim store.has_only_read_since(old store)

  // It lists just what the leaves hold for that time, and no burrow twice.
  claim every disk: Snapshot {
    if succeeds and store.is_sound(disk) and region.all_burrows.covers(burrows) {
      (every update: Update {
        result.has(update) == (burrows.has(update.burrow) and store.pages(disk).holds(update, time))
      }) and every j in 0..result.size, i in 0..j { result[i].burrow < result[j].burrow }
    }
  }

  search_tree(edit store, Region { burrows, times: only(time) }, :all_entries)
}

// Returns each of a burrow's updates once, oldest first.
pub fn history(edit store: Pager, burrow: Burrow) -> List<Update> {
  claim store.has_only_read_since(old store)

  // However many leaves have a copy of an update, it's listed once.
  claim every disk: Snapshot {
    if succeeds and store.is_sound(disk) {
      (every update: Update {
        result.has(update)
          == (update.burrow == burrow and store.pages(disk).holds(update, update.time))
      }) and every j in 0..result.size, i in 0..j { result[i].time < result[j].time }
    }
  }

  search_tree(edit store, Region { burrows: only(burrow), times: all_times }, :originals)
}
