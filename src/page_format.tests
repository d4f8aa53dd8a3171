import ./page { Update }
import ./sizes { smallest_page }

type Status = Text where it.size <= 200
type Updates = List<(Burrow, Status)> where it.size <= 16
type Children = List<(Region, PageNumber)> where it.size <= 100

fn leaf_of(updates: [(Burrow, Str)]) -> Page {
  var leaf = page.empty_root()
  for time, (burrow, status) in updates { leaf.record(Update { time, burrow, status }) }
  leaf
}

test "a leaf reads back as it was written" (updates: Updates, number: PageNumber) {
  leaf = leaf_of(updates.map(update => (update.0, update.1[..])))
  image = encode(leaf, number, 4096)
  expect image.size == 4096 and decode(image, number) == leaf
}

test "an index page reads back as it was written" (area: Region, children: Children) {
  entries = children.map(child => Entry { region: child.0, content: :child(child.1) })
  index = Page { region: area, level: 3, entries }
  expect decode(encode(index, 1, 4096), 1) == index
}

test "the smallest page holds two of its longest statuses, to the last byte but one" {
  longest = "x".repeat(max_status_size(smallest_page))
  leaf = leaf_of([(1, longest), (2, longest)])
  image = encode(leaf, 1, smallest_page)
  expect free_bytes(leaf, smallest_page) == 1
    and image[smallest_page - 2..] == ['x', 0]
    and decode(image, 1) == leaf
}

test "a page is refused if any bit of its number is wrong" {
  image = encode(leaf_of([(1, "egg")]), 0, smallest_page)
  expect decode(image, 0) is not none
  for bit in 0..=56 { expect decode(image, 1 << bit) is none }
}

test "a page with any byte changed, cut short or in the wrong place is refused" {
  image = encode(leaf_of([(1, "egg"), (1, "chick")]), 1, smallest_page)
  expect decode(image, 2) is none
  for at in 0..image.size {
    var damaged = copy image
    damaged[at] ^= 1
    expect decode(damaged, 1) is none and decode(image[..at], 1) is none
  }
}
