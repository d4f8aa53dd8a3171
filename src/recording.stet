// The way in for an update from `set` or `load`. It goes to the tree of updates, unless amendments
// have settled its burrow and moment.
import ./admission { Verdict }
import ./amendment
import ./amendment_tree
import ./page { Update }
import ./pager { Pager }
import ./region { Time }
import ./snapshot { Snapshot }
import ./tree

// Whether a search has found that this burrow and moment have been amended.
spec fn was_found_amended(burrow: Int, time: Int) -> Bool {
  any amendment_tree.at(_, _) returned found {
    any each in found { each.burrow == burrow and each.time == time }
  }
}

// Whether a search has found that the last amendment to this update's burrow and moment added it.
pub spec fn was_found_standing(burrow: Int, time: Int, status: Str) -> Bool {
  any amendment_tree.at(_, _) returned found {
    found.last() is some(settled)
      and settled.burrow == burrow
      and settled.time == time
      and settled.status == status
      and settled.effect == :added
  }
}

// Records an update if it's accepted, or fails with the reason for refusing it. `now` is the time
// on the clock.
pub fn record(edit store: Pager, update: Update, now: Time) -> Verdict {
  claim before tree.record(_, _, _) {
    update.time > snapshot.latest_of((old store).header)
      or (old store).header.latest is none
      or any amendment_tree.at(_, place) returned found {
        place == (update.burrow, update.time) and found.is_empty()
      }
  }

  // Unless it's called withdrawn, an amendment has left the update standing, or else the tree has
  // judged it, and stored it or had it already.
  claim if succeeds and result != :still_withdrawn {
    (result == :already_there and was_found_standing(update.burrow, update.time, update.status))
      or any tree.record(_, judged, clock) returned verdict {
        judged == update and clock == now and verdict == result
      }
  }

  claim if succeeds and result == :still_withdrawn {
    was_found_amended(update.burrow, update.time)
      and not was_found_standing(update.burrow, update.time, update.status)
      and tree.record never called
  }

  claim every disk: Snapshot {
    if succeeds and store.agrees_with(disk) and (old store).is_sound(disk) {
      was_found_amended(update.burrow, update.time)
        or (store.is_sound(disk) and store.pages(disk).holds(update, update.time))
    }
  }

  if store.header.latest is some(latest) and update.time <= latest {
    amendments = amendment_tree.at(edit store, (update.burrow, update.time))

    // The tree needn't be asked, since the first of these withdrew any update that it has here.
    if not amendments.is_empty() {
      return admission.judge_amended(update, amendment.known(none, amendments, update.status))
    }
  }

  tree.record(edit store, update, now)
}
