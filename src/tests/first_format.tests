// Stores and journals that the program wrote before its header had digests.
import server/scenarios { check_all_or_nothing, run_command, write_file }
import ../model
import ../page { Update }
import ../sizes { longest_status, smallest_page }
import ./helpers/by_hand { contents_of, copy_in, expect_all_to_stop, files_in }
import ./helpers/commands {
  corrections_to, damage_report, expect_answers_of, foreign_journal, lines_of, output_of,
}
import ./helpers/stores {
  first_format_log, first_journal, first_latest, put_first_format_store, with_store,
}

test "a store or a journal in the first format answers as it did, and takes updates"
    with scenarios {
  has_journal = each(false, true)
  log = copy first_format_log()[..if has_journal { 40 } else { 20 }]
  later = Update { time: 50_000_000, burrow: 20, status: "fledged" }
  with_store(() => {
    put_first_format_store()
    if has_journal { write_file("colony/journal", first_journal) }
    expect_answers_of(log)
    _ = output_of("load colony", lines_of([later]))
    expect_answers_of(log + [later])
  })
}

test "whatever fails, a store in the first format takes a load whole or not at all" with scenarios {
  with_store(() => {
    put_first_format_store()
    write_file("more", lines_of(first_format_log()))
    check_all_or_nothing("load colony more", reads: ["check colony", "show colony"])
  })
}

test "whatever fails, a store in the first format is amended whole or not at all" with scenarios {
  with_store(() => {
    put_first_format_store()
    write_file("corrections", corrections_to(first_format_log()[16..20]))
    check_all_or_nothing("amend colony corrections", reads: ["check colony", "show colony"])
    _ = output_of("amend colony corrections")
    expect output_of("show colony").count(" corrected") == 3
    expect output_of("show colony --revision 0")
      == lines_of(model.colony_at(first_format_log(), first_latest))
  })
}

test "a store in the first format doesn't take in a sealed page from a later one" with scenarios {
  with_store(() => {
    _ = output_of("load colony", lines_of(first_format_log()))
    later = files_in("colony")
    put_first_format_store()
    copy_in(later, :sealed, smallest_page, 2 * smallest_page)
    expect run_command(each("check colony", "set colony 0 egg"))
      == damage_report("sealed page 1 is newer than the header")
  })
}

test "check notices a header in the first format that's put back after an update" with scenarios {
  with_store(() => {
    put_first_format_store()
    older = files_in("colony")

    // These are at the store's latest time, so neither page is newer than the old header.
    _ = output_of("set colony 0 egg --at 1970-01-01T00:00:19Z")
    _ = output_of("set colony 6 egg --at 1970-01-01T00:00:19Z")
    copy_in(older, :current, 0, 4 * smallest_page)
    expect run_command("check colony") == damage_report("current page 9 is newer than the header")
  })
}

test "a journal in the first format isn't used once its store has had an update" with scenarios {
  with_store(() => {
    put_first_format_store()
    write_file("colony/journal", first_journal)
    _ = output_of("load colony", "2025-05-01 0 {longest_status}\n")
    write_file("colony/journal", first_journal)
    expect_all_to_stop(foreign_journal())

    // With the header garbled, only a page can show it.
    write_file("colony/current", concat([
      [0; smallest_page],
      contents_of(files_in("colony"), :current)[smallest_page..],
    ]))
    expect_all_to_stop(damage_report("current page 7 is newer than the header"))
  })
}
