// Rectangles of burrows and time. Every page covers one, and so does every entry in a page.

// Stands for the open end of an interval, so no burrow or time has this value.
pub const unbounded = Int.max_value()

pub type Burrow = Int where 0 <= it < unbounded, "must be a number from 0 to 9223372036854775806"

// Microseconds since the start of 1970.
pub type Time = Int where it < unbounded

// Includes its start but not its end, and is never empty.
pub data Interval { start: Int, end: Int } where start < end

pub const all_burrows = Interval { start: 0, end: unbounded }
pub const all_times = Interval { start: Int.min_value(), end: unbounded }

pub fn only(point: Int) -> Interval {
  require point < unbounded

  Interval { start: point, end: point + 1 }
}

pub fn Interval.has(self, point: Int) -> Bool { @start <= point < @end }

pub fn Interval.overlaps(self, other: Interval) -> Bool {
  @start < other.end and other.start < @end
}

pub fn Interval.covers(self, other: Interval) -> Bool {
  @start <= other.start and other.end <= @end
}

fn Interval.intersection(self, other: Interval) -> Interval {
  require @overlaps(other)

  Interval { start: max(@start, other.start), end: min(@end, other.end) }
}

pub data Region { burrows: Interval, times: Interval }

pub const everything = Region { burrows: all_burrows, times: all_times }

pub fn point(burrow: Burrow, time: Time) -> Region {
  Region { burrows: only(burrow), times: only(time) }
}

pub fn Region.has(self, burrow: Int, time: Int) -> Bool {
  @burrows.has(burrow) and @times.has(time)
}

pub fn Region.overlaps(self, other: Region) -> Bool {
  @burrows.overlaps(other.burrows) and @times.overlaps(other.times)
}

pub fn Region.covers(self, other: Region) -> Bool {
  @burrows.covers(other.burrows) and @times.covers(other.times)
}

pub fn Region.intersection(self, other: Region) -> Region {
  require @overlaps(other)
  claim every burrow: Int, time: Int {
    result.has(burrow, time) == (@has(burrow, time) and other.has(burrow, time))
  }

  Region { burrows: @burrows.intersection(other.burrows), times: @times.intersection(other.times) }
}

// Whether this region comes first in any history, and in any moment's colony, that crosses both.
pub spec fn Region.precedes(self, other: Region) -> Bool {
  (not @burrows.overlaps(other.burrows) or @times.end <= other.times.start)
    and (not @times.overlaps(other.times) or @burrows.end <= other.burrows.start)
}

pub spec fn Region.is_divided_into(self, first: Region, second: Region) -> Bool {
  first.precedes(second) and @covers(first) and @covers(second) and every burrow: Int, time: Int {
    if @has(burrow, time) { first.has(burrow, time) or second.has(burrow, time) }
  }
}

// Whether the region reaches the present. A page whose region doesn't is sealed.
pub fn Region.is_current(self) -> Bool { @times.end == unbounded }

test "intervals that only touch don't overlap" {
  spring = Interval { start: 3, end: 6 }
  expect spring.has(3) and not spring.has(6)
  expect spring.overlaps(only(5)) and not spring.overlaps(only(6)) and not spring.overlaps(only(2))
}
