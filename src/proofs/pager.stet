// The terms in which claims speak of an open store.
part of pager

// The store's pages with the changes so far, if it had those of `disk` when it was opened.
pub spec fn Pager.pages(self, disk: Snapshot) -> Snapshot { @trace.pages(disk) }

pub spec fn Pager.agrees_with(self, disk: Snapshot) -> Bool { @trace.agrees_with(disk) }

// Whether the reads so far have agreed with `disk`, and the pages now make a sound tree.
pub spec fn Pager.is_sound(self, disk: Snapshot) -> Bool {
  @agrees_with(disk) and @pages(disk).is_sound(@header)
}

// Whether this store came from the earlier one, with at most more pages in its header.
pub spec fn Pager.follows(self, earlier: Pager) -> Bool {
  @header.page_size == earlier.header.page_size
    and @header.share == earlier.header.share
    and @header.latest == earlier.header.latest
    and every disk: Snapshot {
      if @agrees_with(disk) { earlier.agrees_with(disk) }
    }
}

// Whether the pages make a sound tree, which gives every answer that the earlier one gave.
pub spec fn Pager.answers_as(self, earlier: Pager, disk: Snapshot) -> Bool {
  @pages(disk).is_sound(@header)
    and @pages(disk).holds_the_same_as(earlier.pages(disk))
    and @pages(disk).keeps_sealed_pages_of(earlier.pages(disk))
}

pub spec fn Pager.has_only_read_since(self, earlier: Pager) -> Bool {
  @header == earlier.header and every disk: Snapshot {
    identical(@pages(disk), earlier.pages(disk))
      and (not @agrees_with(disk) or earlier.agrees_with(disk))
  }
}

// Whether every page of updates, current or sealed, is as it was.
pub spec fn Pager.has_only_amended_since(self, earlier: Pager) -> Bool {
  @follows(earlier)
    and @header.sealed_end == earlier.header.sealed_end
    and @header.current_end >= earlier.header.current_end
    and every disk: Snapshot { identical(@pages(disk), earlier.pages(disk)) }
}

pub spec fn Pager.has_only_stored_since(
  self,
  earlier: Pager,
  address: Address,
  holder: Page,
) -> Bool {
  every disk: Snapshot {
    identical(@pages(disk), earlier.pages(disk).with_page(address, holder))
      and @agrees_with(disk) == earlier.agrees_with(disk)
  }
}

// The current page that's in memory under this number, if any.
pub spec fn Pager.cached(self, number: PageNumber) -> Page? {
  if @current_pages.get(number) is some(found) { found.value } else { none }
}

// Whether the store has this page, whichever disk its reads agree with.
pub spec fn Pager.has(self, address: Address, holder: Page) -> Bool {
  every disk: Snapshot {
    if @agrees_with(disk) { @pages(disk).has(address, holder) }
  }
}

spec fn has_image(
  writes: Map<Size, List<u8>>,
  offset: Int,
  number: PageNumber,
  holder: Page,
) -> Bool {
  Size.of(offset) is some(at)
    and writes.get(at) is some(image)
    and page_format.decode(image, number) == holder
}

// Whether each current page is either on the disk already, or among these writes at its own place.
pub spec fn Pager.is_saved_by(self, writes: Map<Size, List<u8>>, disk: Snapshot) -> Bool {
  every number: PageNumber {
    if @pages(disk).pages.get(snapshot.current(number)) is some(holder) {
      disk.has(snapshot.current(number), holder)
        or has_image(writes, number * @header.page_size, number, holder)
    }
  }
}
