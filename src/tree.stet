// Adds updates to the tree, and splits the pages that fill.
//
// A page splits only when its parent has room for one more child, so each split is a small step
// from one sound tree to another, and no page is ever overfull.
part proofs/tree

import ./admission { Limits }
import ./files { Damaged }
import ./header { Header, root }
import ./page { Entry, Page, PageNumber, Update }
import ./page_format
import ./pager { Pager }
import ./query { present }
import ./region { Burrow, Time, only }
import ./snapshot { Address, Snapshot }
import ./split

// Leads from a current index page to the child that's at `position` among its entries.
data Link { parent: PageNumber, position: Size, child: PageNumber }

// Returns the links from the root down to a burrow's current leaf.
fn path_to_leaf(edit store: Pager, burrow: Burrow) -> List<Link> {
  var path = List<Link>(), parent = root, holder = store.root_page()
  while not holder.is_leaf() {
    position = holder.find(burrow, present)
      else fail Damaged { problem: "current page {parent} has no child for burrow {burrow}" }
    child = holder.entries[position].child_number()
    path.push(Link { parent, position, child })
    holder = store.child(holder.value, holder.entries[position])
    parent = child
  }

  path
}

fn has_room(edit store: Pager, number: PageNumber, bytes: Int) -> Bool {
  page_size = store.header.page_size
  page_format.free_bytes(store.current(number).value, page_size) >= bytes
}

fn entry_for(child: Page, number: PageNumber) -> Entry {
  Entry { region: child.region, content: :child(number) }
}

// The second half stays in the child's place. The first is sealed if the split is by time.
fn split_child(edit store: Pager, link: Link, now: Time) {
  // Every page, at any level, is cut by the store's own share.
  claim before split.divide(whole, cut) {
    cut == split.choose_cut(whole, (old store).header.share, now)
  }

  claim store.follows(old store)
  claim every disk: Snapshot {
    if succeeds and store.agrees_with(disk) and can_split_child(old store, disk, link, now) {
      store.answers_as(old store, disk)
    }
  }

  full = store.current(link.child)
  (first, second) = split.divide(full.value, split.choose_cut(full.value, store.header.share, now))
  first_number = if first.region.is_current() {
    store.add_current(first)
  } else {
    store.seal(first)
  }

  // This keeps the parent in order, as earlier children for these burrows are at least as wide.
  store.change(link.parent, parent => {
    parent.entries[link.position] = entry_for(second, link.child)
    parent.entries.insert(link.position, entry_for(first, first_number))
  })

  store.change(link.child, child => child = second)
  prove every disk: Snapshot {
    if store.agrees_with(disk) and can_split_child(old store, disk, link, now) {
      store.answers_as(old store, disk)
    }
  } by {
    spec before = (old store).pages(disk)
    spec address = Address { is_current: first.region.is_current(), number: first_number }
    spec parent = page_at(before, link.parent)
    spec new_parent = page_at(store.pages(disk), link.parent)
    prove before.has(snapshot.current(link.child), full.value)
    prove split.can_split(full.value, now)
    prove link.parent != link.child
    prove before.has(snapshot.current(link.parent), parent)
    prove parent.may_have(parent.entries[link.position], now)
    prove are_halves(full.value, first, second, now)
    prove is_next((old store).header, store.header, address)
    prove is_relinked(
      parent,
      new_parent,
      link.position,
      entry_for(first, first_number),
      entry_for(second, link.child),
    )
    prove identical(
      store.pages(disk),
      before
        .with_page(address, first)
        .with_page(snapshot.current(link.parent), new_parent)
        .with_page(snapshot.current(link.child), second),
    )
    split_keeps_tree(
      before,
      (old store).header,
      store.header,
      link,
      first,
      second,
      address,
      new_parent,
    )
  }
}

// Moves the root's entries to a new page, which is then its only child and can be split.
fn add_level(edit store: Pager) {
  claim store.follows(old store)
  claim every disk: Snapshot {
    if succeeds and store.agrees_with(disk) and (old store).is_sound(disk) {
      store.answers_as(old store, disk)
    }
  }

  old_root = store.current(root)
  number = store.add_current(old_root.value)
  store.change(root, top => {
    top.entries = [entry_for(old_root.value, number)]
    top.level += 1
  })

  prove every disk: Snapshot {
    if store.agrees_with(disk) and (old store).is_sound(disk) { store.answers_as(old store, disk) }
  } by {
    spec before = (old store).pages(disk)
    spec top = page_at(store.pages(disk), root)
    prove before.has(snapshot.current(root), old_root.value)
    prove identical(
      store.pages(disk),
      before
        .with_page(snapshot.current(number), old_root.value)
        .with_page(snapshot.current(root), top),
    )
    new_level_keeps_tree(before, (old store).header, store.header, number, top)
  }
}

// Takes one step toward making room in the leaf at the end of a path.
fn make_room(edit store: Pager, path: [Link], now: Time) {
  for link in reverse path {
    if has_room(edit store, link.parent, page_format.child_bytes) {
      return split_child(edit store, link, now)
    }
  }

  add_level(edit store)
}

// The update has to be later than its burrow's others.
fn insert(edit store: Pager, update: Update) {
  require update.status.size <= page_format.max_status_size(store.header.page_size)
  require if store.header.latest is some(latest) { latest <= update.time }

  // This ends, since each split leaves fewer entries in the page that the path leads through.
  loop {
    path = path_to_leaf(edit store, update.burrow)
    leaf = path.last()?.child else root
    if has_room(edit store, leaf, page_format.status_bytes(update.status)) {
      store.change(leaf, holder => holder.record(update))
      store.set_latest(update.time)
      return
    }

    make_room(edit store, path, update.time)
  }
}

// Returns the status that the store already has for this update's burrow and exact time.
fn recorded_status(edit store: Pager, update: Update) -> Text? {
  // Most updates are later than all the others, and need no search.
  if update.time > try store.header.latest { return none }

  in_force = try query.colony_at(edit store, only(update.burrow), update.time).pop()
  if in_force.time == update.time { in_force.status } else { none }
}

// Adds an update, or fails with the reason for refusing it. Returns false if it was already there.
// `now` is the time on the clock.
pub fn record(edit store: Pager, update: Update, now: Time) -> Bool {
  claim before insert(update: inserted) { last admission.judge(update: inserted) returned :accept }

  limits = Limits {
    latest: store.header.latest,
    now,
    max_status_size: page_format.max_status_size(store.header.page_size),
  }

  match admission.judge(update, recorded_status(edit store, update), limits) {
    :accept => insert(edit store, update)
    :repeat => return false
    :refuse(reason) => fail reason
  }

  true
}
