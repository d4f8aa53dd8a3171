// Adds updates to the tree, and splits the pages that fill.
//
// A page splits only when its parent has room for one more child, so each split is a small step
// from one sound tree to another, and no page is ever overfull.
part proofs/tree

import ./admission { Limits }
import ./files { Damaged }
import ./header { Header, root }
import ./page { Entry, Page, PageNumber, Update }
import ./page_format
import ./pager { Pager }
import ./query { present }
import ./region { Burrow, Time, only }
import ./snapshot { Address, Snapshot }
import ./split

// Leads from a current index page to the child that's at `position` among its entries.
data Link { parent: PageNumber, position: Size, child: PageNumber }

// Returns the links from the root down to a burrow's current leaf.
fn path_to_leaf(edit store: Pager, burrow: Burrow) -> List<Link> {
  claim store.has_only_read_since(old store)
  claim every disk: Snapshot {
    if succeeds and store.is_sound(disk) { leads_to_leaf(store.pages(disk), result, burrow) }
  }

  var path = List<Link>(), parent = root, holder = store.root_page()
  while not holder.is_leaf() {
    invariant store.has_only_read_since(old store) and parent == end_of(path)
    invariant every disk: Snapshot {
      if store.is_sound(disk) {
        is_path(store.pages(disk), path, burrow)
          and store.pages(disk).has(snapshot.current(parent), holder.value)
      }
    }

    position = holder.find(burrow, present)
      else fail Damaged { problem: "current page {parent} has no child for burrow {burrow}" }
    child = holder.entries[position].child_number()
    path.push(Link { parent, position, child })
    holder = store.child(holder.value, holder.entries[position])
    parent = child
  }

  path
}

fn has_room(edit store: Pager, number: PageNumber, bytes: Int) -> Bool {
  claim store.has_only_read_since(old store)
  claim every disk: Snapshot {
    if succeeds and store.agrees_with(disk) {
      result == can_take(page_at(store.pages(disk), number), bytes, store.header)
    }
  }

  // A page that has no room for an entry has enough of them to be split.
  claim every disk: Snapshot {
    if succeeds
        and not result
        and store.is_sound(disk)
        and bytes <= page_format.max_entry_bytes(store.header.page_size) {
      page_at(store.pages(disk), number).entries.size >= 2
    }
  }

  page_size = store.header.page_size
  page_format.free_bytes(store.current(number).value, page_size) >= bytes
}

fn entry_for(child: Page, number: PageNumber) -> Entry {
  Entry { region: child.region, content: :child(number) }
}

// The second half stays in the child's place. The first is sealed if the split is by time.
fn split_child(edit store: Pager, link: Link, now: Time) {
  // Every page, at any level, is cut by the store's own share.
  claim before split.divide(whole, cut) {
    cut == split.choose_cut(whole, (old store).header.share, now)
  }

  claim store.follows(old store)
  claim every disk: Snapshot {
    if succeeds and store.agrees_with(disk) and can_split_child(old store, disk, link, now) {
      store.answers_as(old store, disk)
    }
  }

  full = store.current(link.child)
  (first, second) = split.divide(full.value, split.choose_cut(full.value, store.header.share, now))
  first_number = if first.region.is_current() {
    store.add_current(first)
  } else {
    store.seal(first)
  }

  // This keeps the parent in order, as earlier children for these burrows are at least as wide.
  store.change(link.parent, parent => {
    parent.entries[link.position] = entry_for(second, link.child)
    parent.entries.insert(link.position, entry_for(first, first_number))
  })

  store.change(link.child, child => child = second)
  prove every disk: Snapshot {
    if store.agrees_with(disk) and can_split_child(old store, disk, link, now) {
      store.answers_as(old store, disk)
    }
  } by {
    spec before = (old store).pages(disk)
    spec address = Address { is_current: first.region.is_current(), number: first_number }
    spec parent = page_at(before, link.parent)
    spec new_parent = page_at(store.pages(disk), link.parent)
    prove before.has(snapshot.current(link.child), full.value)
    prove split.can_split(full.value, now)
    prove link.parent != link.child
    prove before.has(snapshot.current(link.parent), parent)
    prove parent.may_have(parent.entries[link.position], now)
    prove are_halves(full.value, first, second, now)
    prove is_next((old store).header, store.header, address)
    prove is_relinked(
      parent,
      new_parent,
      link.position,
      entry_for(first, first_number),
      entry_for(second, link.child),
    )
    prove identical(
      store.pages(disk),
      before
        .with_page(address, first)
        .with_page(snapshot.current(link.parent), new_parent)
        .with_page(snapshot.current(link.child), second),
    )
    split_keeps_tree(
      before,
      (old store).header,
      store.header,
      link,
      first,
      second,
      address,
      new_parent,
    )
  }
}

// Moves the root's entries to a new page, which is then its only child and can be split.
fn add_level(edit store: Pager) {
  claim store.follows(old store)
  claim every disk: Snapshot {
    if succeeds and store.agrees_with(disk) and can_add_level(old store, disk) {
      store.answers_as(old store, disk)
    }
  }

  old_root = store.current(root)
  number = store.add_current(old_root.value)
  store.change(root, top => {
    top.entries = [entry_for(old_root.value, number)]
    top.level += 1
  })

  prove every disk: Snapshot {
    if store.agrees_with(disk) and can_add_level(old store, disk) {
      store.answers_as(old store, disk)
    }
  } by {
    spec before = (old store).pages(disk)
    spec top = page_at(store.pages(disk), root)
    prove before.has(snapshot.current(root), old_root.value)
    prove identical(
      store.pages(disk),
      before
        .with_page(snapshot.current(number), old_root.value)
        .with_page(snapshot.current(root), top),
    )
    new_level_keeps_tree(before, (old store).header, store.header, number, top)
  }
}

// Takes one step toward making room in the leaf at the end of a path.
fn make_room(edit store: Pager, path: [Link], now: Time) {
  claim store.follows(old store)
  claim every disk: Snapshot, burrow: Burrow {
    if succeeds and store.agrees_with(disk) and can_make_room(old store, disk, path, burrow, now) {
      store.answers_as(old store, disk)
    }
  }

  for at, link in reverse path {
    invariant store.has_only_read_since(old store)
    invariant every disk: Snapshot, burrow: Burrow {
      if store.agrees_with(disk) and can_make_room(old store, disk, path, burrow, now) {
        page_at(store.pages(disk), end_of(path[..at])).entries.size >= 2
      }
    }

    if has_room(edit store, link.parent, page_format.child_bytes) {
      return split_child(edit store, link, now)
    }
  }

  add_level(edit store)
}

fn record_in_leaf(edit store: Pager, leaf: PageNumber, update: Update) {
  claim store.follows(old store)
  claim every disk: Snapshot {
    if store.agrees_with(disk)
        and can_insert(old store, disk, update)
        and can_record_in(old store, disk, leaf, update) {
      store.is_sound(disk)
        and store.pages(disk).adds_to((old store).pages(disk), update)
        and store.pages(disk).keeps_sealed_pages_of((old store).pages(disk))
    }
  }

  store.change(leaf, holder => holder.record(update))
  prove every disk: Snapshot {
    if store.agrees_with(disk)
        and can_insert(old store, disk, update)
        and can_record_in(old store, disk, leaf, update) {
      store.is_sound(disk)
        and store.pages(disk).adds_to((old store).pages(disk), update)
        and store.pages(disk).keeps_sealed_pages_of((old store).pages(disk))
    }
  } by {
    spec before = (old store).pages(disk)
    prove (old store).cached(leaf) is some(cached) and before.has(snapshot.current(leaf), cached)
    leaf_is_ready(before, store.header, leaf, update)
    recording_keeps_tree(before, store.header, leaf, page_at(store.pages(disk), leaf), update)
  }
}

// The update has to be later than its burrow's others.
fn insert(edit store: Pager, update: Update) {
  require update.status.size <= page_format.max_status_size(store.header.page_size)
  require if store.header.latest is some(latest) { latest <= update.time }
  claim if succeeds { store.header.latest == update.time }
  claim every disk: Snapshot {
    if store.agrees_with(disk) { (old store).agrees_with(disk) }
  }

  claim every disk: Snapshot {
    if succeeds and store.agrees_with(disk) and can_insert(old store, disk, update) {
      store.is_sound(disk)
        and store.pages(disk).adds_to((old store).pages(disk), update)
        and store.pages(disk).keeps_sealed_pages_of((old store).pages(disk))
    }
  }

  store.set_latest(update.time)
  spec begun = store
  prove every disk: Snapshot {
    if (old store).is_sound(disk) { store.is_sound(disk) }
  } by {
    time_may_pass((old store).pages(disk), (old store).header, store.header)
  }

  // This ends, since each split leaves fewer entries in the page that the path leads through.
  loop {
    invariant store.follows(begun)
    invariant every disk: Snapshot {
      if store.agrees_with(disk) and (old store).is_sound(disk) { store.answers_as(begun, disk) }
    }

    path = path_to_leaf(edit store, update.burrow)
    leaf = path.last()?.child else root
    if has_room(edit store, leaf, page_format.status_bytes(update.status)) {
      record_in_leaf(edit store, leaf, update)
      return
    }

    make_room(edit store, path, update.time)
  }
}

// Returns the status that the store already has for this update's burrow and exact time.
fn recorded_status(edit store: Pager, update: Update) -> Text? {
  claim store.has_only_read_since(old store)
  claim every disk: Snapshot {
    if succeeds and store.is_sound(disk) {
      if result is some(status) {
        any other: Update {
          shares_moment(other, update)
            and other.status == status
            and store.pages(disk).holds(other, update.time)
        }
      } else {
        is_free(store.pages(disk), update)
      }
    }
  }

  // Most updates are later than all the others, and need no search.
  if update.time > try store.header.latest { return none }

  in_force = try query.colony_at(edit store, only(update.burrow), update.time).pop()
  if in_force.time == update.time { in_force.status } else { none }
}

// Adds an update, or fails with the reason for refusing it. Returns false if it was already there.
// `now` is the time on the clock.
pub fn record(edit store: Pager, update: Update, now: Time) -> Bool {
  claim before insert(update: inserted) { last admission.judge(update: inserted) returned :accept }
  claim if fails admission.Refusal or (succeeds and not result) {
    store.has_only_read_since(old store)
  }

  claim every disk: Snapshot {
    if store.agrees_with(disk) { (old store).agrees_with(disk) }
  }

  claim every disk: Snapshot {
    spec before = (old store).pages(disk)
    spec after = store.pages(disk)
    if succeeds and store.agrees_with(disk) and (old store).is_sound(disk) {
      // However many pages split, the tree is still sound, and no sealed page has changed.
      store.is_sound(disk)
        and after.keeps_sealed_pages_of(before)
        // A new update is its burrow's answer from its time on, and changes no other answer.
        and (not result or after.adds_to(before, update))
    }
  }

  // An update is added just when it's in time order, not in the future, short enough and the only
  // one for its burrow and moment.
  spec is_in_limits = snapshot.latest_of((old store).header) <= update.time <= now
    and page_format.status_bytes(update.status)
      <= page_format.max_entry_bytes((old store).header.page_size)
  claim every disk: Snapshot {
    if store.agrees_with(disk)
        and (old store).is_sound(disk)
        and (succeeds or fails admission.Refusal) {
      (succeeds and result) == (is_in_limits and is_free((old store).pages(disk), update))
    }
  }

  // No answer changes for a moment before the store's latest update.
  claim every disk: Snapshot, other: Update, time: Time {
    if succeeds
        and store.agrees_with(disk)
        and (old store).is_sound(disk)
        and time < snapshot.latest_of((old store).header) {
      store.pages(disk).holds(other, time) == (old store).pages(disk).holds(other, time)
    }
  }

  // The histories have this update and all that they had, and nothing else.
  claim every disk: Snapshot, other: Update {
    if succeeds and store.agrees_with(disk) and (old store).is_sound(disk) {
      store.pages(disk).holds(other, other.time)
        == (other == update or (old store).pages(disk).holds(other, other.time))
    }
  }

  limits = Limits {
    latest: store.header.latest,
    now,
    max_status_size: page_format.max_status_size(store.header.page_size),
  }

  match admission.judge(update, recorded_status(edit store, update), limits) {
    :accept => insert(edit store, update)
    :repeat => return false
    :refuse(reason) => fail reason
  }

  true
}
