import system { FakeDisk }
import ./region { all_burrows, unbounded }
import ./sizes { smallest_page }
import ./storage

fn during(start: Int, end: Int) -> Region {
  Region { burrows: all_burrows, times: Interval { start, end } }
}

fn index_of(covered: Region, children: [Region]) -> Page {
  entries = children.map(child => Entry { region: child, content: :child(0) })
  Page { region: covered, level: 1, entries }
}

test "an index page's children have to tile it, in order" {
  whole = during(0, 10)
  expect flaw(index_of(whole, [during(-5, 4), during(4, 10)])) is none
  expect flaw(index_of(region.everything, [region.everything])) is none
  expect flaw(index_of(whole, [during(0, 10), during(10, 11)])) == "has an entry that's outside it"
  expect flaw(index_of(whole, [during(4, 10), during(0, 4)])) == "is out of order"
  expect flaw(index_of(whole, [during(0, 5), during(4, 9)])) == "has entries that overlap"
  expect flaw(index_of(whole, [during(0, 4), during(5, 10)])) == "has a gap between its children"
  expect flaw(index_of(whole, [during(0, unbounded)])) == "has a current child"
}

test "a page that nothing refers to is reported"
    with Fs, Disk, FileInfo, FileControl = FakeDisk.new() {
  storage.create("store", smallest_page, 50)
  var store = pager.open_to_write("store")
  expect survey(edit store).update_pages.size == 1
  _ = store.add_current(page.empty_root())
  expect survey(edit store) fails Damaged { problem: "some pages aren't in the tree" }
}

test "a flaw below the root is reported" with Fs, Disk, FileInfo, FileControl = FakeDisk.new() {
  storage.create("store", smallest_page, 50)
  var store = pager.open_to_write("store")
  status = Entry { region: region.point(1, 1), content: :status("egg") }
  leaf = store.add_current(Page { region: region.everything, level: 0, entries: [status, status] })
  child = Entry { region: region.everything, content: :child(leaf) }
  _ = store.root_page()
  store.change(root, top => top = Page { region: region.everything, level: 1, entries: [child] })
  expect survey(edit store) fails Damaged { problem: "current page 2 is out of order" }
}
