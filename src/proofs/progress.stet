// Why `insert` ends. Each step either leaves fewer entries in the burrow's leaf, or leaves the leaf
// alone and brings the nearest index page that has room a level closer to it.
part of tree

// One more than the highest level.
const no_level = 256

// Far more than any real update takes, since this only has to show that the steps end.
spec fn max_steps(page_size: Int) -> Int { (no_level + 1) * (page_size + 1) }

spec fn leaf_has_at_most(pages: Snapshot, burrow: Int, count: Int) -> Bool {
  every number: PageNumber {
    if is_leaf_of(pages, number, burrow) { page_at(pages, number).entries.size <= count }
  }
}

// Whether one of the burrow's current index pages, at this level or below, has room for a child.
spec fn has_room_by(pages: Snapshot, settings: Header, burrow: Int, level: Int) -> Bool {
  level >= no_level or any number: PageNumber {
    pages.pages.get(snapshot.current(number)) is some(index)
      and 1 <= index.level <= level
      and index.region.burrows.has(burrow)
      and can_take(index, page_format.child_bytes, settings)
  }
}

// Whether this page can be split, and none of the burrow's index pages up to it has room.
spec fn is_full_up_to(store: Pager, disk: Snapshot, burrow: Int, number: PageNumber) -> Bool {
  holder = page_at(store.pages(disk), number)
  holder.entries.size >= 2
    and not has_room_by(store.pages(disk), store.header, burrow, holder.level)
}

// Whether the burrow's leaf would be empty within this many steps.
spec fn is_within(store: Pager, disk: Snapshot, burrow: Int, steps: Int) -> Bool {
  pages = store.pages(disk)
  count = steps / (no_level + 1)
  steps >= 0
    and leaf_has_at_most(pages, burrow, count)
    and (leaf_has_at_most(pages, burrow, count - 1)
      or has_room_by(pages, store.header, burrow, steps % (no_level + 1)))
}

// Whether a step has shrunk the burrow's leaf, if `level` is 0, or else made room at that level.
spec fn has_eased(
  before: Snapshot,
  after: Snapshot,
  settings: Header,
  burrow: Int,
  level: Int,
) -> Bool {
  (level == 0 or has_room_by(after, settings, burrow, level)) and every count: Int {
    if leaf_has_at_most(before, burrow, count) {
      leaf_has_at_most(after, burrow, count - Int(level == 0))
    }
  }
}

spec fn is_a_step_closer(before: Pager, after: Pager, disk: Snapshot, burrow: Int) -> Bool {
  every steps: Int {
    if is_within(before, disk, burrow, steps) { is_within(after, disk, burrow, steps - 1) }
  }
}

proof fn starts_within_max_steps(store: Pager, disk: Snapshot, burrow: Int) {
  require store.is_sound(disk)
  claim is_within(store, disk, burrow, max_steps(store.header.page_size))

  prove every number: PageNumber {
    if is_leaf_of(store.pages(disk), number, burrow) {
      page_at(store.pages(disk), number).entries.size <= store.header.page_size
    }
  } by {
    prove page_format.used_bytes(page_at(store.pages(disk), number))
      >= page_at(store.pages(disk), number).entries.size
  }
}

proof fn easing_is_a_step(
  before: Pager,
  after: Pager,
  disk: Snapshot,
  burrow: Int,
  leaf: PageNumber,
  level: Int,
) {
  claim if is_leaf_of(before.pages(disk), leaf, burrow)
      and page_at(before.pages(disk), leaf).entries.size >= 2
      and 0 <= level < no_level
      and has_eased(before.pages(disk), after.pages(disk), after.header, burrow, level)
      and (not has_room_by(before.pages(disk), before.header, burrow, level)
        or not has_room_by(before.pages(disk), before.header, burrow, no_level - 1)) {
    is_a_step_closer(before, after, disk, burrow)
  }
}

proof fn split_eases(
  before: Snapshot,
  settings: Header,
  link: Link,
  first: Page,
  second: Page,
  address: Address,
  new_parent: Page,
) {
  spec whole = page_at(before, link.child)
  spec after = before
    .with_page(address, first)
    .with_page(snapshot.current(link.parent), new_parent)
    .with_page(snapshot.current(link.child), second)

  require before.is_sound(settings) and is_link(before, link)
  require before.pages.get(address) is none and address.is_current == first.region.is_current()
  require are_halves(whole, first, second, snapshot.latest_of(settings))
    and not new_parent.is_leaf()

  claim every burrow: Burrow {
    if whole.region.burrows.has(burrow) { has_eased(before, after, settings, burrow, whole.level) }
  } by {
    prove before.has_child(
      page_at(before, link.parent).entries[link.position],
      page_at(before, link.parent).level,
    )
    prove before.has(snapshot.current(link.child), whole)
    prove whole.region.has(burrow, present)
    prove second.region.has(burrow, present) or first.region.has(burrow, present)
    if whole.is_leaf() {
      prove is_leaf_of(before, link.child, burrow)
      prove every number: PageNumber {
        if is_leaf_of(before, number, burrow) { number == link.child }
      }
    } else {
      page_format.children_are_one_size(whole)
      page_format.children_are_one_size(first)
      page_format.children_are_one_size(second)
      prove after.has(snapshot.current(link.child), second) and after.has(address, first)
      prove if address.is_current { after.has(snapshot.current(address.number), first) }
      prove has_room_by(after, settings, burrow, whole.level)
      prove every number: PageNumber {
        if is_leaf_of(after, number, burrow) {
          is_leaf_of(before, number, burrow) and page_at(after, number) == page_at(before, number)
        }
      }
    }
  }
}
