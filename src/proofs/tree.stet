// Why each change to the pages leads from one sound tree to another.
part of tree

// The current page that has this number, which the callers know to exist.
spec fn page_at(pages: Snapshot, number: PageNumber) -> Page {
  pages.pages.get(snapshot.current(number))
    else Page { region: region.everything, level: 0, entries: [] }
}

spec fn is_link(pages: Snapshot, link: Link) -> Bool {
  pages.pages.get(snapshot.current(link.parent)) is some(parent)
    and not parent.is_leaf()
    and link.position < parent.entries.size
    and snapshot.address_of(parent.entries[link.position]) == snapshot.current(link.child)
}

// The page that a path leads to.
spec fn end_of(path: [Link]) -> PageNumber {
  if path.is_empty() { root } else { path[path.size - 1].child }
}

// Whether each link leads on from the one before, to a page that has this burrow.
spec fn is_path(pages: Snapshot, path: [Link], burrow: Int) -> Bool {
  every i, link in path {
    is_link(pages, link)
      and link.parent == (if i == 0 { root } else { path[i - 1].child })
      and page_at(pages, link.child).region.burrows.has(burrow)
  }
}

spec fn is_leaf_of(pages: Snapshot, number: PageNumber, burrow: Int) -> Bool {
  pages.pages.get(snapshot.current(number)) is some(leaf)
    and leaf.is_leaf()
    and leaf.region.burrows.has(burrow)
}

spec fn leads_to_leaf(pages: Snapshot, path: [Link], burrow: Int) -> Bool {
  is_path(pages, path, burrow) and is_leaf_of(pages, end_of(path), burrow)
}

spec fn can_take(holder: Page, bytes: Int, settings: Header) -> Bool {
  page_format.used_bytes(holder) + bytes <= settings.page_size
}

spec fn shares_moment(one: Update, other: Update) -> Bool {
  one.burrow == other.burrow and one.time == other.time
}

// Whether the update's burrow has no update for that moment yet.
spec fn is_free(pages: Snapshot, update: Update) -> Bool {
  every other: Update {
    if shares_moment(other, update) { not pages.holds(other, update.time) }
  }
}

spec fn can_insert(store: Pager, disk: Snapshot, update: Update) -> Bool {
  store.is_sound(disk) and is_free(store.pages(disk), update)
}

spec fn can_seek_room(store: Pager, disk: Snapshot, update: Update) -> Bool {
  store.is_sound(disk)
    and store.header.latest == update.time
    and page_format.status_bytes(update.status)
      <= page_format.max_entry_bytes(store.header.page_size)
}

spec fn is_place_for(store: Pager, disk: Snapshot, leaf: PageNumber, update: Update) -> Bool {
  bytes = page_format.status_bytes(update.status)
  is_leaf_of(store.pages(disk), leaf, update.burrow)
    and can_take(page_at(store.pages(disk), leaf), bytes, store.header)
}

spec fn can_record_in(store: Pager, disk: Snapshot, leaf: PageNumber, update: Update) -> Bool {
  can_seek_room(store, disk, update)
    and is_free(store.pages(disk), update)
    and is_place_for(store, disk, leaf, update)
}

spec fn has_added(before: Pager, after: Pager, disk: Snapshot, update: Update) -> Bool {
  after.is_sound(disk)
    and after.pages(disk).adds_to(before.pages(disk), update)
    and after.pages(disk).keeps_sealed_pages_of(before.pages(disk))
}

spec fn can_make_room(store: Pager, disk: Snapshot, path: [Link], burrow: Int, now: Time) -> Bool {
  store.is_sound(disk)
    and store.header.latest == now
    and leads_to_leaf(store.pages(disk), path, burrow)
    and page_at(store.pages(disk), end_of(path)).entries.size >= 2
}

spec fn can_add_level(store: Pager, disk: Snapshot) -> Bool {
  store.is_sound(disk) and store.header.latest is not none
}

spec fn can_split_child(store: Pager, disk: Snapshot, link: Link, now: Time) -> Bool {
  store.is_sound(disk)
    and store.header.latest == now
    and is_link(store.pages(disk), link)
    and page_at(store.pages(disk), link.child).entries.size >= 2
    and can_take(page_at(store.pages(disk), link.parent), page_format.child_bytes, store.header)
}

spec fn can_link(store: Pager, disk: Snapshot, link: Link, first: Page, second: Page) -> Bool {
  store.header.latest is some(now)
    and can_split_child(store, disk, link, now)
    and are_halves(page_at(store.pages(disk), link.child), first, second, now)
}

// Whether the answers are as they were, and the child's burrows have more room.
spec fn has_split(before: Pager, after: Pager, disk: Snapshot, link: Link) -> Bool {
  whole = page_at(before.pages(disk), link.child)
  after.answers_as(before, disk) and every burrow: Burrow {
    if whole.region.burrows.has(burrow) {
      has_eased(before.pages(disk), after.pages(disk), after.header, burrow, whole.level)
    }
  }
}

// Whether `address` is the next free one, and the later header has counted it.
spec fn is_next(before: Header, after: Header, address: Address) -> Bool {
  after.latest == before.latest
    and after.page_size == before.page_size
    and address.number == (if address.is_current { before.current_end } else { before.sealed_end })
    and after.current_end == before.current_end + Int(address.is_current)
    and after.sealed_end == before.sealed_end + Int(not address.is_current)
}

spec fn are_halves(whole: Page, first: Page, second: Page, now: Int) -> Bool {
  whole.region.is_divided_into(first.region, second.region)
    and first.level == whole.level
    and second.level == whole.level
    and first.is_sound(now)
    and second.is_sound(now)
    and second.region.is_current()
    and second.entries.size < whole.entries.size
    and (not first.region.is_current() or first.entries.size < whole.entries.size)
    and (first.region.is_current() or first.region.times.end <= now)
    and page_format.used_bytes(first) <= page_format.used_bytes(whole)
    and page_format.used_bytes(second) <= page_format.used_bytes(whole)
    and (every entry in first.entries { whole.entries.has(entry) })
    and (every entry in second.entries { whole.entries.has(entry) })
    and every update: Update, time: Time {
      whole.holds(update, time) == (first.holds(update, time) or second.holds(update, time))
    }
}

// Whether two entries have taken the place of the one at `at`.
spec fn is_relinked(before: Page, after: Page, at: Int, first: Entry, second: Entry) -> Bool {
  after.region == before.region
    and after.level == before.level
    and 0 <= at < before.entries.size
    and after.entries.size == before.entries.size + 1
    and after.entries[at] == first
    and after.entries[at + 1] == second
    and (every i in 0..at { after.entries[i] == before.entries[i] })
    and every i in at + 2..after.entries.size { after.entries[i] == before.entries[i - 1] }
}

proof fn relinking_keeps_parent(
  before: Page,
  after: Page,
  at: Int,
  first: Entry,
  second: Entry,
  now: Int,
) {
  require is_relinked(before, after, at, first, second)
  require before.is_sound(now) and not before.is_leaf()
  require before.entries[at].region.is_divided_into(first.region, second.region)
  require before.may_have(first, now) and before.may_have(second, now)
  claim after.is_sound(now)
}

// Only one entry in the whole store leads to a current page.
proof fn has_one_parent(pages: Snapshot, settings: Header, link: Link) {
  require pages.is_sound(settings) and is_link(pages, link)
  claim every address: Address {
    if pages.pages.get(address) is some(other) and not other.is_leaf() {
      every i, entry in other.entries {
        if snapshot.address_of(entry) == snapshot.current(link.child) {
          address == snapshot.current(link.parent) and i == link.position
        }
      }
    }
  }
}

proof fn split_keeps_tree(
  before: Snapshot,
  settings: Header,
  new_settings: Header,
  link: Link,
  first: Page,
  second: Page,
  address: Address,
  new_parent: Page,
) {
  spec now = snapshot.latest_of(settings)
  spec parent = page_at(before, link.parent)
  spec whole = page_at(before, link.child)
  spec first_entry = entry_for(first, address.number)
  spec second_entry = entry_for(second, link.child)
  spec after = before
    .with_page(address, first)
    .with_page(snapshot.current(link.parent), new_parent)
    .with_page(snapshot.current(link.child), second)

  require before.is_sound(settings) and is_link(before, link)
  require is_next(settings, new_settings, address)
    and address.is_current == first.region.is_current()
  require are_halves(whole, first, second, now)
  require is_relinked(parent, new_parent, link.position, first_entry, second_entry)

  require can_take(parent, page_format.child_bytes, settings)

  claim after.is_sound(new_settings)
  claim after.holds_the_same_as(before) and after.keeps_sealed_pages_of(before)

  prove before.has_child(parent.entries[link.position], parent.level)
  prove before.pages.get(address) is none
  prove parent.may_have(parent.entries[link.position], now)
  relinking_keeps_parent(parent, new_parent, link.position, first_entry, second_entry, now)
  has_one_parent(before, settings, link)
  page_format.children_are_one_size(parent)
  page_format.children_are_one_size(new_parent)
  prove page_format.fits(new_parent, settings.page_size)
  prove page_format.fits(first, settings.page_size) and page_format.fits(second, settings.page_size)
  prove after.has_root()
  prove after.has_sound_pages(new_settings)
  prove after.is_disjoint()
  prove every entry in new_parent.entries { after.has_child(entry, new_parent.level) }
  prove every other: Address {
    if other != address
        and other != snapshot.current(link.parent)
        and other != snapshot.current(link.child)
        and before.pages.get(other) is some(holder)
        and not holder.is_leaf() {
      every entry in holder.entries { after.has_child(entry, holder.level) }
    }
  }

  prove if not whole.is_leaf() {
    every entry in whole.entries { after.has_child(entry, whole.level) }
  }

  prove after.is_linked()
  prove before.has(snapshot.current(link.child), whole)
  prove after.has(snapshot.current(link.child), second) and after.has(address, first)
  prove every update: Update, time: Time {
    if before.holds(update, time) { after.holds(update, time) }
  }

  prove every update: Update, time: Time {
    if after.holds(update, time) { before.holds(update, time) }
  }
}

proof fn linking_is_right(
  before: Pager,
  after: Pager,
  disk: Snapshot,
  link: Link,
  first: Page,
  second: Page,
) {
  spec pages = before.pages(disk)
  spec address = if first.region.is_current() {
    snapshot.current(before.header.current_end)
  } else {
    snapshot.sealed(before.header.sealed_end)
  }

  spec new_parent = page_at(after.pages(disk), link.parent)

  require can_link(before, disk, link, first, second)
  require is_next(before.header, after.header, address)
  require if link.parent != link.child and address != snapshot.current(link.parent) {
    is_relinked(
      page_at(pages, link.parent),
      new_parent,
      link.position,
      entry_for(first, address.number),
      entry_for(second, link.child),
    )
      and identical(
        after.pages(disk),
        pages
          .with_page(address, first)
          .with_page(snapshot.current(link.parent), new_parent)
          .with_page(snapshot.current(link.child), second),
      )
  }

  claim has_split(before, after, disk, link)

  prove pages.has_child(
    page_at(pages, link.parent).entries[link.position],
    page_at(pages, link.parent).level,
  )
  prove link.parent != link.child and pages.pages.get(address) is none
  split_keeps_tree(pages, before.header, after.header, link, first, second, address, new_parent)
  split_eases(pages, before.header, link, first, second, address, new_parent)
}

proof fn new_level_keeps_tree(
  before: Snapshot,
  settings: Header,
  new_settings: Header,
  number: PageNumber,
  top: Page,
) {
  spec old_root = page_at(before, root)
  spec after =
    before.with_page(snapshot.current(number), old_root).with_page(snapshot.current(root), top)

  require before.is_sound(settings) and is_next(settings, new_settings, snapshot.current(number))
  require settings.latest is not none
  require top.region == old_root.region and top.level == old_root.level + 1
  require top.entries == [entry_for(old_root, number)]

  claim after.is_sound(new_settings)
  claim after.holds_the_same_as(before) and after.keeps_sealed_pages_of(before)

  prove after.has_sound_pages(new_settings)
  prove after.is_linked()
}

proof fn leaf_is_ready(pages: Snapshot, settings: Header, leaf: PageNumber, update: Update) {
  spec holder = page_at(pages, leaf)

  require pages.is_sound(settings) and settings.latest == update.time
  require is_leaf_of(pages, leaf, update.burrow) and is_free(pages, update)

  claim holder.is_ready_for(update)

  prove holder.is_sound(update.time)
  prove every entry in holder.entries {
    not entry.begins_in(region.point(update.burrow, update.time))
  } by {
    if entry.begins_in(region.point(update.burrow, update.time))
        and entry.content is :status(status) {
      other = Update { time: update.time, burrow: update.burrow, status }
      prove holder.holds(other, update.time)
      prove pages.holds(other, update.time)
    }
  }
}

proof fn recording_keeps_tree(
  before: Snapshot,
  settings: Header,
  leaf: PageNumber,
  changed: Page,
  update: Update,
) {
  spec holder = page_at(before, leaf)
  spec after = before.with_page(snapshot.current(leaf), changed)

  require before.is_sound(settings) and settings.latest == update.time
  require is_leaf_of(before, leaf, update.burrow)
  require changed.region == holder.region and changed.is_leaf()
  require changed.is_sound(update.time) and page_format.fits(changed, settings.page_size)
  require every other: Update, time: Time {
    changed.holds(other, time)
      == if other.burrow == update.burrow and time >= update.time {
        other == update
      } else {
        holder.holds(other, time)
      }
  }

  claim after.is_sound(settings)
  claim after.adds_to(before, update) and after.keeps_sealed_pages_of(before)

  prove after.is_linked()
}
