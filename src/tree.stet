// Adds updates to the tree, and splits the pages that fill.
//
// A page splits only when its parent has room for one more child, so each split is a small step
// from one sound tree to another, and no page is ever overfull.
part proofs/progress, proofs/tree

import ./admission { Limits, Verdict }
import ./files { Damaged }
import ./header { Header, root }
import ./page { Entry, Page, PageNumber, Update }
import ./page_format
import ./pager { Pager }
import ./query { present }
import ./region { Burrow, Time, only }
import ./snapshot { Address, Snapshot }
import ./split

// Leads from a current index page to the child that's at `position` among its entries.
data Link { parent: PageNumber, position: Size, child: PageNumber }

// Returns the links from the root down to a burrow's current leaf.
fn path_to_leaf(edit store: Pager, burrow: Burrow) -> List<Link> {
  claim store.has_only_read_since(old store)
  claim every disk: Snapshot {
    if succeeds and store.is_sound(disk) { leads_to_leaf(store.pages(disk), result, burrow) }
  }

  var path = List<Link>(), parent = root, holder = store.root_page()
  while not holder.is_leaf() {
    invariant store.has_only_read_since(old store) and parent == end_of(path)
    invariant every disk: Snapshot {
      if store.is_sound(disk) {
        is_path(store.pages(disk), path, burrow)
          and store.pages(disk).has(snapshot.current(parent), holder.value)
      }
    }

    position = holder.find(burrow, present)
      else fail Damaged { problem: "current page {parent} has no child for burrow {burrow}" }
    child = holder.entries[position].child_number()
    path.push(Link { parent, position, child })
    holder = store.child(holder.value, holder.entries[position])
    parent = child
  }

  path
}

fn has_room(edit store: Pager, number: PageNumber, bytes: Int) -> Bool {
  claim store.has_only_read_since(old store)
  claim every disk: Snapshot {
    if succeeds and store.agrees_with(disk) {
      result == can_take(page_at(store.pages(disk), number), bytes, store.header)
    }
  }

  // A page that has no room for an entry has enough of them to be split.
  claim every disk: Snapshot {
    if succeeds
        and not result
        and store.is_sound(disk)
        and bytes <= page_format.max_entry_bytes(store.header.page_size) {
      page_at(store.pages(disk), number).entries.size >= 2
    }
  }

  page_size = store.header.page_size
  page_format.free_bytes(store.current(number).value, page_size) >= bytes
}

fn entry_for(child: Page, number: PageNumber) -> Entry {
  Entry { region: child.region, content: :child(number) }
}

// This keeps the parent in order, as earlier children for these burrows are at least as wide.
fn replace_entry(edit parent: Page, at: Size, first: Entry, second: Entry) {
  claim is_relinked(old parent, parent, at, first, second)

  parent.entries[at] = second
  parent.entries.insert(at, first)
}

// The second half takes the child's place. The first is sealed if the split was by time.
fn link_halves(edit store: Pager, link: Link, first: Page, second: Page) {
  claim store.follows(old store)
  claim every disk: Snapshot {
    if succeeds and store.agrees_with(disk) and can_link(old store, disk, link, first, second) {
      has_split(old store, store, disk, link)
    }
  } by {
    linking_is_right(old store, store, disk, link, first, second)
  }

  first_number = if first.region.is_current() {
    store.add_current(first)
  } else {
    store.seal(first)
  }

  store.change(link.parent, parent => {
    replace_entry(
      edit parent,
      link.position,
      entry_for(first, first_number),
      entry_for(second, link.child),
    )
  })

  store.change(link.child, child => child = second)
}

fn split_child(edit store: Pager, link: Link, now: Time) {
  // Every page, at any level, is cut by the store's own share.
  claim before split.divide(whole, chosen) {
    chosen == split.choose_cut(whole, (old store).header.share, now)
  }

  claim store.follows(old store)
  claim every disk: Snapshot {
    if succeeds and store.agrees_with(disk) and can_split_child(old store, disk, link, now) {
      has_split(old store, store, disk, link)
    }
  }

  full = store.current(link.child)
  cut = split.choose_cut(full.value, store.header.share, now)

  // The cut is inside the page, and frees room.
  prove every disk: Snapshot {
    if store.agrees_with(disk) and can_split_child(old store, disk, link, now) {
      split.can_split(full.value, now) and split.is_good_cut(full.value, cut, now)
    }
  }

  (first, second) = split.divide(full.value, cut)
  prove every disk: Snapshot {
    if store.agrees_with(disk) and can_split_child(old store, disk, link, now) {
      can_link(store, disk, link, first, second)
    }
  } by {
    prove store.pages(disk).has(snapshot.current(link.child), full.value)
    prove split.can_split(full.value, now)
    prove are_halves(full.value, first, second, now)
  }

  link_halves(edit store, link, first, second)
}

// Moves the root's entries to a new page, which is then its only child and can be split.
fn add_level(edit store: Pager) {
  claim store.follows(old store)
  claim every disk: Snapshot {
    if succeeds and store.agrees_with(disk) and can_add_level(old store, disk) {
      store.answers_as(old store, disk) and every burrow: Burrow {
        has_eased((old store).pages(disk), store.pages(disk), store.header, burrow, no_level - 1)
      }
    }
  } by {
    new_level_keeps_tree(
      (old store).pages(disk),
      (old store).header,
      store.header,
      (old store).header.current_end,
      page_at(store.pages(disk), root),
    )
  }

  old_root = store.current(root)
  number = store.add_current(old_root.value)
  store.change(root, top => {
    top.entries = [entry_for(old_root.value, number)]
    top.level += 1
  })
}

// Takes one step toward making room in the leaf at the end of a path.
fn make_room(edit store: Pager, path: [Link], now: Time) {
  claim store.follows(old store)
  claim every disk: Snapshot, burrow: Burrow {
    if succeeds and store.agrees_with(disk) and can_make_room(old store, disk, path, burrow, now) {
      store.answers_as(old store, disk) and is_a_step_closer(old store, store, disk, burrow)
    }
  }

  for at, link in reverse path {
    invariant store.has_only_read_since(old store)
    invariant every disk: Snapshot, burrow: Burrow {
      if store.agrees_with(disk) and can_make_room(old store, disk, path, burrow, now) {
        is_full_up_to(store, disk, burrow, end_of(path[..at]))
      }
    }

    if has_room(edit store, link.parent, page_format.child_bytes) {
      split_child(edit store, link, now)
      prove every disk: Snapshot, burrow: Burrow {
        if store.agrees_with(disk) and can_make_room(old store, disk, path, burrow, now) {
          is_a_step_closer(old store, store, disk, burrow)
        }
      } by {
        easing_is_a_step(
          old store,
          store,
          disk,
          burrow,
          end_of(path),
          page_at((old store).pages(disk), link.child).level,
        )
      }

      return
    }
  }

  add_level(edit store)
  prove every disk: Snapshot, burrow: Burrow {
    if store.agrees_with(disk) and can_make_room(old store, disk, path, burrow, now) {
      is_a_step_closer(old store, store, disk, burrow)
    }
  } by {
    easing_is_a_step(old store, store, disk, burrow, end_of(path), no_level - 1)
  }
}

// Splits pages until the update's leaf has room for it, and returns that leaf.
fn leaf_with_room(edit store: Pager, update: Update) -> PageNumber {
  claim store.follows(old store)
  claim every disk: Snapshot {
    if succeeds and store.agrees_with(disk) and can_seek_room(old store, disk, update) {
      store.answers_as(old store, disk) and is_place_for(store, disk, result, update)
    }
  }

  // The loop ends.
  claim before make_room(crowded, _, _) {
    every disk: Snapshot {
      if crowded.agrees_with(disk) and can_seek_room(old store, disk, update) {
        make_room.calls.size <= max_steps(crowded.header.page_size)
      }
    }
  }

  prove every disk: Snapshot {
    if store.is_sound(disk) {
      is_within(store, disk, update.burrow, max_steps(store.header.page_size))
    }
  } by {
    starts_within_max_steps(store, disk, update.burrow)
  }

  loop {
    invariant every disk: Snapshot {
      if store.agrees_with(disk) and can_seek_room(old store, disk, update) {
        store.answers_as(old store, disk)
      }
    }

    invariant every disk: Snapshot {
      spec steps_left = max_steps(store.header.page_size) - make_room.calls.size
      if store.agrees_with(disk) and can_seek_room(old store, disk, update) {
        is_within(store, disk, update.burrow, steps_left)
      }
    }

    path = path_to_leaf(edit store, update.burrow)
    leaf = path.last()?.child else root
    if has_room(edit store, leaf, page_format.status_bytes(update.status)) { return leaf }
    make_room(edit store, path, update.time)
  }
}

fn record_in_leaf(edit store: Pager, leaf: PageNumber, update: Update) {
  claim store.follows(old store)
  claim every disk: Snapshot {
    if store.agrees_with(disk) and can_record_in(old store, disk, leaf, update) {
      has_added(old store, store, disk, update)
    }
  } by {
    spec before = (old store).pages(disk)
    prove (old store).cached(leaf) is some(cached) and before.has(snapshot.current(leaf), cached)
    leaf_is_ready(before, store.header, leaf, update)
    recording_keeps_tree(before, store.header, leaf, page_at(store.pages(disk), leaf), update)
  }

  store.change(leaf, holder => holder.record(update))
}

// The update has to be later than its burrow's others.
fn insert(edit store: Pager, update: Update) {
  require update.status.size <= page_format.max_status_size(store.header.page_size)
  require if store.header.latest is some(latest) { latest <= update.time }
  claim if succeeds { store.header.latest == update.time }
  claim every disk: Snapshot {
    if store.agrees_with(disk) { (old store).agrees_with(disk) }
  }

  claim every disk: Snapshot {
    if succeeds and store.agrees_with(disk) and can_insert(old store, disk, update) {
      has_added(old store, store, disk, update)
    }
  }

  store.set_latest(update.time)
  prove every disk: Snapshot {
    if (old store).is_sound(disk) { store.is_sound(disk) }
  }

  leaf = leaf_with_room(edit store, update)
  record_in_leaf(edit store, leaf, update)
}

// Returns the update that was recorded for this burrow and exact time, even if it's since
// withdrawn.
pub fn recorded_at(edit store: Pager, burrow: Burrow, time: Time) -> Update? {
  claim store.has_only_read_since(old store)
  claim every disk: Snapshot {
    if succeeds and store.is_sound(disk) {
      if result is some(found) {
        found.burrow == burrow and found.time == time and store.pages(disk).holds(found, time)
      } else {
        every other: Update {
          if other.burrow == burrow and other.time == time {
            not store.pages(disk).holds(other, time)
          }
        }
      }
    }
  }

  // Most updates are later than all the others, and need no search.
  if time > try store.header.latest { return none }

  in_force = try query.colony_at(edit store, only(burrow), time).pop()
  if in_force.time == time { in_force } else { none }
}

// Adds an update unless it's already there, or fails with the reason for refusing it. `now` is the
// time on the clock.
pub fn record(edit store: Pager, update: Update, now: Time) -> Verdict {
  claim before insert(update: inserted) {
    last admission.judge(update: inserted) returned :accepted
  }

  claim if succeeds { result != :still_withdrawn }
  claim if succeeds and result == :accepted { store.header.latest == update.time }
  claim if fails admission.Refusal or (succeeds and result != :accepted) {
    store.has_only_read_since(old store)
  }

  claim every disk: Snapshot {
    if store.agrees_with(disk) { (old store).agrees_with(disk) }
  }

  claim every disk: Snapshot {
    spec before = (old store).pages(disk)
    spec after = store.pages(disk)
    if succeeds and store.agrees_with(disk) and (old store).is_sound(disk) {
      // However many pages split, the tree is still sound, and no sealed page has changed.
      store.is_sound(disk)
        and after.keeps_sealed_pages_of(before)
        // A new update is its burrow's answer from its time on, and changes no other answer.
        and (result != :accepted or after.adds_to(before, update))
    }
  }

  // An update is added just when it's in time order, not in the future, short enough and the only
  // one for its burrow and moment.
  spec is_in_limits = snapshot.latest_of((old store).header) <= update.time <= now
    and page_format.status_bytes(update.status)
      <= page_format.max_entry_bytes((old store).header.page_size)
  claim every disk: Snapshot {
    if store.agrees_with(disk)
        and (old store).is_sound(disk)
        and (succeeds or fails admission.Refusal) {
      (succeeds and result == :accepted)
        == (is_in_limits and is_free((old store).pages(disk), update))
    }
  }

  // No answer changes for a moment before the store's latest update.
  claim every disk: Snapshot, other: Update, time: Time {
    if succeeds
        and store.agrees_with(disk)
        and (old store).is_sound(disk)
        and time < snapshot.latest_of((old store).header) {
      store.pages(disk).holds(other, time) == (old store).pages(disk).holds(other, time)
    }
  }

  // The histories have this update and all that they had, and nothing else.
  claim every disk: Snapshot, other: Update {
    if succeeds and store.agrees_with(disk) and (old store).is_sound(disk) {
      store.pages(disk).holds(other, other.time)
        == (other == update or (old store).pages(disk).holds(other, other.time))
    }
  }

  limits = Limits {
    latest: store.header.latest,
    now,
    max_status_size: page_format.max_status_size(store.header.page_size),
  }

  recorded = recorded_at(edit store, update.burrow, update.time)
  verdict = admission.judge(update, recorded?.status, limits)
  if verdict == :accepted { insert(edit store, update) }
  verdict
}
