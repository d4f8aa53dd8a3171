import ./region { unbounded }
import ./sizes { smallest_page }

const late_egg = Amendment { burrow: 7, time: 10, status: "egg", revision: 1, effect: :added }

test "a page reads back as it was written" (written: AmendmentPage, number: PageNumber) {
  if written.size() > 0 and written.fits(65_536) {
    image = written.encode(number, 65_536)
    expect image.size == 65_536 and decode(image, number) == written
  }
}

test "any one amendment fits in a page, and so do four children" {
  page_size = 1 << each(8..=16)
  largest = Amendment {
    burrow: unbounded - 1,
    time: Int.min_value(),
    status: "x".repeat(page_format.max_status_size(page_size)),
    revision: 1 << 56,
    effect: :withdrawn(Int.min_value()),
  }

  child = Child { first: largest.place(), number: 1 << 56 }
  expect AmendmentPage.leaf([largest]).fits(page_size)
  expect AmendmentPage.index(255, List.filled(4, child)).fits(page_size)
}

test "a page with any byte changed, cut short or in the wrong place is refused" {
  image = AmendmentPage.leaf([late_egg]).encode(2, smallest_page)
  expect decode(image, 2) is not none and decode(image, 3) is none
  for at in 0..image.size {
    var damaged = copy image
    damaged[at] ^= 1
    expect decode(damaged, 2) is none and decode(image[..at], 2) is none
  }
}

test "neither tree takes the other's page for its own" {
  expect decode(page_format.encode(page.empty_root(), 2, smallest_page), 2) is none

  // Not even if the rest of it could be read.
  body = copy page_format.encode(page.empty_root(), 2, smallest_page)[checksum_bytes..]
  disguised = concat([page_format.amendments_checksum(2, body).le_bytes(), body])
  expect page_format.decode(disguised, 2) is none
}
