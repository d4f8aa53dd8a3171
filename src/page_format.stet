// How a page is laid out on disk, and so how much it can hold. Numbers are little-endian.
//
//   page     checksum (4), level (1), region (32), number of entries (2), entries, zeros
//   region   start and end of the burrows, then of the times (8 each)
//   status   burrow (8), start and end of its times (8 each), size of the text (2), text
//   child    region (32), page number (8)
part proofs/page_format

import crc
import cursor { Cursor }
import ./files { checksum_bytes }
import ./page { Entry, Page, PageNumber }
import ./region { Burrow, Interval, Region, Time, only }

pub type PageSize = Int
  where 256 <= it <= 65_536 and it.is_power_of_two(), "must be a power of two from 256 to 65536"

const heading_bytes = checksum_bytes + 1 + 32 + 2
const status_overhead = 8 + 16 + 2
pub const child_bytes = 32 + 8

pub fn status_bytes(status: Str) -> Int { status_overhead + status.size }

fn entry_bytes(entry: Entry) -> Int {
  match entry.content {
    :status(status) => status_bytes(status)
    :child(_) => child_bytes
  }
}

pub spec fn size_of(entry: Entry) -> Int {
  if entry.content is :status(status) { status_overhead + status.size } else { child_bytes }
}

pub spec fn used_bytes(holder: Page) -> Int {
  heading_bytes + holder.entries.sum(entry => size_of(entry))
}

pub spec fn max_entry_bytes(page_size: Int) -> Int { (page_size - heading_bytes) / 2 }

// Whether a page fits its block, and each of its entries would fit there twice.
pub spec fn fits(holder: Page, page_size: Int) -> Bool {
  used_bytes(holder) <= page_size
    and every entry in holder.entries { size_of(entry) <= max_entry_bytes(page_size) }
}

pub proof fn children_are_one_size(index: Page) {
  require every entry in index.entries { entry.content is :child(_) }
  claim used_bytes(index) == heading_bytes + child_bytes * index.entries.size
}

pub fn free_bytes(holder: Page, page_size: PageSize) -> Int {
  claim result == page_size - used_bytes(holder)

  // So a page with no room for an entry has at least two, and can be split.
  claim if fits(holder, page_size) and result < max_entry_bytes(page_size) {
    holder.entries.size >= 2
  }

  page_size - heading_bytes - holder.entries.sum(entry => entry_bytes(entry))
}

// A split can always reduce a leaf to one entry, so there has to be room for a second beside it.
pub fn max_status_size(page_size: PageSize) -> Int {
  claim heading_bytes + 2 * (status_overhead + result) <= page_size
  claim heading_bytes + 2 * (status_overhead + result + 1) > page_size

  (page_size - heading_bytes) / 2 - status_overhead
}

// This covers the page's number too, to catch a page that's whole but in the wrong place.
fn checksum(number: PageNumber, body: [u8]) -> u32 {
  ~crc.crc32(crc.crc32(0, u64(number).le_bytes()), body)
}

// A page of amendments has a layout of its own, and this keeps it from passing for any other.
const amendments_mark: u32 = 0x5555_5555

pub fn amendments_checksum(number: PageNumber, body: [u8]) -> u32 {
  checksum(number, body) ^ amendments_mark
}

// Pages of updates are written in the second format, which differs only in that its checksum is
// inverted. So a header in the first, which has no digests, can't pass for that of a later page.
pub type Format = first | second

// Which tree a page is from. Amendments came after the second format, and have had only one.
pub type Kind = updates(Format) | amendments

// Returns none if the bytes are damaged, or were written as another page.
pub fn kind_of(image: [u8], number: PageNumber) -> Kind? {
  stored = try image.le32(0)
  expected = checksum(number, image[checksum_bytes..])
  if stored == expected { return :updates(:second) }
  if stored == ~expected { return :updates(:first) }
  if stored == (expected ^ amendments_mark) { :amendments } else { none }
}

fn put_int(edit out: List<u8>, value: Int) {
  claim out == old out + int_bytes(value)

  out.put_le64(u64.wrap(value))
}

fn put_interval(edit out: List<u8>, interval: Interval) {
  claim out == old out + interval_bytes(interval)

  put_int(edit out, interval.start)
  put_int(edit out, interval.end)
}

fn put_region(edit out: List<u8>, area: Region) {
  claim out == old out + region_bytes(area)

  put_interval(edit out, area.burrows)
  put_interval(edit out, area.times)
}

fn put_entry(edit out: List<u8>, entry: Entry) {
  claim out == old out + bytes_of(entry)

  match entry.content {
    :status(status) => {
      put_int(edit out, entry.region.burrows.start)
      put_interval(edit out, entry.region.times)
      out.put_le16(u16(status.size))
      out.extend(status)
    }
    :child(number) => {
      put_region(edit out, entry.region)
      put_int(edit out, number)
    }
  }
}

pub fn encode(holder: Page, number: PageNumber, page_size: PageSize) -> List<u8> {
  require free_bytes(holder, page_size) >= 0
  claim result.size == page_size and result[checksum_bytes..].starts_with(body_of(holder))
  claim result.le32(0) == checksum(number, result[checksum_bytes..])

  // A sound page reads back just as it was written.
  claim every now: Time {
    if holder.is_sound(now) and fits(holder, page_size) { decode(result, number) == holder }
  } by {
    sound_page_is_storable(holder, page_size, now)
  }

  var out = List.filled(checksum_bytes, u8(0))
  out.push(holder.level)
  put_region(edit out, holder.region)
  out.put_le16(u16(holder.entries.size))
  for at, entry in holder.entries {
    invariant out == [u8(0), 0, 0, 0] + heading_of(holder) + holder.entries[..at].flat_map(bytes_of)

    put_entry(edit out, entry)
  }

  prove out == [u8(0), 0, 0, 0] + body_of(holder)
  prove out.size == used_bytes(holder)
  out.grow_to(page_size, 0)
  out.store_le32(0, checksum(number, out[checksum_bytes..]))
  out
}

type Malformed {}

fn read_int(edit input: Cursor) -> Int {
  claim every value: Int {
    if (old input.rest).starts_with(int_bytes(value)) {
      succeeds and result == value and old input.rest == int_bytes(value) + input.rest
    }
  }

  Int.wrap(input.le64())
}

fn read_interval(edit input: Cursor) -> Interval {
  claim every interval: Interval {
    if (old input.rest).starts_with(interval_bytes(interval)) {
      succeeds and result == interval and old input.rest == interval_bytes(interval) + input.rest
    }
  }

  start = read_int(edit input)
  end = read_int(edit input)
  if start >= end { fail Malformed {} }
  Interval { start, end }
}

fn read_region(edit input: Cursor) -> Region {
  claim every area: Region {
    if (old input.rest).starts_with(region_bytes(area)) {
      succeeds and result == area and old input.rest == region_bytes(area) + input.rest
    }
  }

  burrows = read_interval(edit input)
  Region { burrows, times: read_interval(edit input) }
}

fn read_status(edit input: Cursor) -> Entry {
  claim every entry: Entry {
    if is_storable_status(entry) and (old input.rest).starts_with(bytes_of(entry)) {
      succeeds and result == entry and old input.rest == bytes_of(entry) + input.rest
    }
  }

  burrow = Burrow.of(read_int(edit input)) else fail Malformed {}
  times = read_interval(edit input)
  size = input.le16()
  status = input.bytes(size).utf8() else fail Malformed {}
  Entry { region: Region { burrows: only(burrow), times }, content: :status(status) }
}

fn read_child(edit input: Cursor) -> Entry {
  claim every entry: Entry {
    if entry.content is :child(_) and (old input.rest).starts_with(bytes_of(entry)) {
      succeeds and result == entry and old input.rest == bytes_of(entry) + input.rest
    }
  }

  area = read_region(edit input)
  number = PageNumber.of(read_int(edit input)) else fail Malformed {}
  Entry { region: area, content: :child(number) }
}

fn read_page(body: [u8]) -> Page {
  claim every holder: Page {
    if is_storable(holder) and body.starts_with(body_of(holder)) { succeeds and result == holder }
  }

  var input = cursor.new(body), entries = List<Entry>()
  level = input.u8()
  area = read_region(edit input)
  count = input.le16()
  for at in 0..count {
    invariant every holder: Page {
      if is_storable(holder) and body.starts_with(body_of(holder)) {
        level == holder.level
          and area == holder.region
          and count == holder.entries.size
          and entries == holder.entries[..at]
          and input.rest.starts_with(holder.entries[at..].flat_map(bytes_of))
      }
    }

    entries.push(if level == 0 { read_status(edit input) } else { read_child(edit input) })
  }

  Page { region: area, level, entries }
}

// Returns none if the bytes are damaged, or were written as another page.
pub fn decode(image: [u8], number: PageNumber) -> Page? {
  claim never panics
  claim every holder: Page {
    if image.size >= checksum_bytes
        and image.le32(0) == checksum(number, image[checksum_bytes..])
        and is_storable(holder)
        and image[checksum_bytes..].starts_with(body_of(holder)) {
      result == holder
    }
  }

  :updates(_) = kind_of(image, number) else return none
  read_page(image[checksum_bytes..]) catch _ { none }
}
