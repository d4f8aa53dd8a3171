// The bytes of each part of a page. Its writer appends them, and its reader moves past them.
part of page_format

spec fn int_bytes(value: Int64) -> List<u8> {
  bits = u64.wrap(value)
  [
    u8.wrap(bits),
    u8.wrap(bits >> 8),
    u8.wrap(bits >> 16),
    u8.wrap(bits >> 24),
    u8.wrap(bits >> 32),
    u8.wrap(bits >> 40),
    u8.wrap(bits >> 48),
    u8.wrap(bits >> 56),
  ]
}

type Int64 = Int where Int.min_value() <= it <= Int.max_value()

spec fn count_bytes(count: Int) -> List<u8> { [u8.wrap(count), u8.wrap(count / 256)] }

spec fn interval_bytes(interval: Interval) -> List<u8> {
  int_bytes(interval.start) + int_bytes(interval.end)
}

spec fn region_bytes(area: Region) -> List<u8> {
  interval_bytes(area.burrows) + interval_bytes(area.times)
}

spec fn bytes_of(entry: Entry) -> List<u8> {
  claim result.size == size_of(entry)

  match entry.content {
    :status(status) => int_bytes(entry.region.burrows.start)
      + interval_bytes(entry.region.times)
      + count_bytes(status.size)
      + status.bytes
    :child(number) => region_bytes(entry.region) + int_bytes(number)
  }
}

spec fn heading_of(holder: Page) -> List<u8> {
  [holder.level] + region_bytes(holder.region) + count_bytes(holder.entries.size)
}

spec fn body_of(holder: Page) -> List<u8> { heading_of(holder) + holder.entries.flat_map(bytes_of) }

spec fn is_storable_status(entry: Entry) -> Bool {
  entry.content is :status(status)
    and status.size < 65_536
    and 0 <= entry.region.burrows.start
    and entry.region.burrows.end == entry.region.burrows.start + 1
}

spec fn is_storable(holder: Page) -> Bool {
  holder.entries.size < 65_536 and every entry in holder.entries {
    if holder.is_leaf() { is_storable_status(entry) } else { entry.content is :child(_) }
  }
}

proof fn sound_page_is_storable(holder: Page, page_size: PageSize, now: Int) {
  require holder.is_sound(now) and fits(holder, page_size)
  claim is_storable(holder)
}
