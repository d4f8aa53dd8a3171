// What `pages` and `check` print about a healthy store.
import server/scenarios
import ../sizes { longest_status, smallest_page }
import ./helpers/commands { output_of }
import ./helpers/stores { with_store }

test "pages and check show a key split and then a time split" with scenarios {
  // Four of these updates fill a page.
  status = "x".repeat(28)
  var input = ""
  for day, burrow in [1, 2, 3, 4, 1, 1, 1] { input.add("2025-05-0{day + 1} {burrow} {status}\n") }

  with_store(() => {
    expect output_of("init eager --page-size {smallest_page} --share 40") == ""
    expect output_of("load eager", input) == "7 recorded, 0 already there\n"
    expect output_of("pages eager") == """
      current page 1: burrows 0 and up, the start to now, 3 children
        sealed page 0: burrows 0-2, the start to 2025-05-07T00:00:00Z, 4 entries, 0 copied
        current page 3: burrows 0-2, 2025-05-07T00:00:00Z to now, 2 entries, 1 copied
        current page 2: burrows 3 and up, the start to now, 2 entries, 0 copied

      """
    expect output_of("check eager") == """
      page size: {smallest_page}
      share: 40%
      updates: 7
      copied entries: 1
      levels: 2
      current pages: 3
      sealed pages: 1
      key splits: 1
      time splits: 1

      """
  })
}

test "pages and check tell of amendments after all else" with scenarios {
  with_store(() => {
    _ = output_of("load colony", "2025-05-01 1 {longest_status}\n")
    (outline, counts) = (output_of("pages colony"), output_of("check colony"))
    _ = output_of("amend colony", "2025-04-01 2 {longest_status}\n2025-04-02 2 {longest_status}\n")
    _ = output_of("amend colony", "- 2025-05-01 1 {longest_status}\n")
    expect output_of("pages colony") == outline + """
      current page 4: amendments from burrow 1 at 2025-05-01T00:00:00Z, 2 children
        current page 2: amendments from burrow 1 at 2025-05-01T00:00:00Z, 1 entry
        current page 3: amendments from burrow 2 at 2025-04-01T00:00:00Z, 2 entries

      """
    expect output_of("check colony")
      == counts + "revisions: 2\nadded updates: 2\nwithdrawn updates: 1\npages of amendments: 3\n"
  })
}
