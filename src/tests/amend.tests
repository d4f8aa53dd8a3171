// What `amend` does, how revisions answer, and that `set` and `load` don't undo a correction.
import server/scenarios { main_host, write_file }
import ../sizes { longest_status }
import ./helpers/by_hand { files_in }
import ./helpers/commands { cut_off_at, expect_refusal, output_of, too_long, was_withdrawn }
import ./helpers/stores { with_store }

test "a store that hasn't been amended has only revision 0" with scenarios {
  query = each("show colony", "history colony 1")
  with_store(() => {
    _ = output_of("set colony 1 egg --at 2025-05-01")
    expect output_of("{query} --revision 0") == "2025-05-01T00:00:00Z 1 egg\n"
    expect_refusal(
      "{query} --revision {each("1", "99999999999999999999")}",
      "there's no such revision yet: the store is at revision 0",
    )
  })
}

test "late notes and corrections change the answers, but not those of revision 0" with scenarios {
  notebook = "2025-05-01 3 vacant\n2025-05-01 12 one egg\n2025-06-01 4 adult\n2025-07-01 12 chick\n"
  with_store(() => {
    expect output_of("load colony", notebook) == "4 recorded, 0 already there\n"
    write_file(
      "late.txt",
      """
        # late notes, and two corrections
        2025-07-02 7 chick
        - 2025-05-01 12 one egg
        2025-05-01 12 two eggs
        2025-06-10 12 hatching
        2025-05-20 3 one egg
        - 2025-06-01 4 adult
        2025-07-01 12 chick

        """,
    )
    expect output_of("amend colony late.txt") == "revision 1: 4 added, 2 withdrawn, 1 passed over\n"
    expect output_of("amend colony late.txt") == "revision 1: 0 added, 0 withdrawn, 7 passed over\n"
    expect output_of("load colony", notebook + "2025-07-02 7 chick\n2025-08-01 12 fledged\n")
      == "1 recorded, 3 already there, 2 still withdrawn\n"
    expect_refusal(
      "amend colony",
      "line 3: the store never had that update, so it can't be withdrawn",
      "2025-04-01 9 vacant\n- 2025-05-01 12 one egg\n- 2025-05-20 3 vacant\n",
    )

    expect output_of("show colony --at 2025-06-15") == """
      2025-05-20T00:00:00Z 3 one egg
      2025-06-10T00:00:00Z 12 hatching

      """
    expect output_of("show colony --revision 0") == """
      2025-05-01T00:00:00Z 3 vacant
      2025-06-01T00:00:00Z 4 adult
      2025-08-01T00:00:00Z 12 fledged

      """
    expect output_of("history colony 12") == """
      2025-05-01T00:00:00Z 12 two eggs
      2025-06-10T00:00:00Z 12 hatching
      2025-07-01T00:00:00Z 12 chick
      2025-08-01T00:00:00Z 12 fledged

      """
  })
}

test "each amend that changed something is listed as a revision" with scenarios {
  with_store(() => {
    _ = output_of("load colony", "2025-05-01 9 egg\n")
    expect output_of("amend colony", "2025-05-01 9 egg\n")
      == "revision 0: 0 added, 0 withdrawn, 1 passed over\n"
    expect output_of("revisions colony") == ""
    _ = output_of("amend colony", "- 2025-05-01 9 egg\n- 2025-05-01 9 egg\n")
    _ = output_of("amend colony -", "2025-05-01 9 egg\n2025-04-01 1 egg\n2025-04-01 1 egg\n")
    expect output_of("revisions colony")
      == "revision 1: 0 added, 1 withdrawn\nrevision 2: 2 added, 0 withdrawn\n"
  })
}

test "one bad line refuses the whole amendment, and changes no file" with scenarios {
  both = "the input both adds and withdraws that update"
  with_store(() => {
    _ = output_of("load colony", "2025-05-01 1 egg\n2025-05-02 2 egg\n")
    _ = output_of("amend colony", "- 2025-05-02 2 egg\n")
    before = files_in("colony")
    for (lines, message) in [
      ("2025-05-01 1 chick", "line 2: the burrow already has another status for that moment: egg"),
      ("2025-04-01 9 egg", "line 2: the burrow already has another status for that moment: late"),
      ("- 2025-05-02 1 egg", "line 2: the store never had that update, so it can't be withdrawn"),
      ("2205-05-01 1 egg", "line 2: that time is in the future"),
      ("- 2025-05-01 1", "line 2: the status is blank"),
      ("- 2025-04-01T01:00:00+01:00 09 late ", "line 2: {both}"),
      ("2025-05-01 1 egg\n\n- 2025-05-01 1 egg", "line 4: {both}"),
      ("- 2025-05-02 2 egg\n2025-05-02 2 egg", "line 3: {both}"),
      ("2025-05-01 3 {longest_status}x", "line 2: {too_long}"),
    ] {
      expect_refusal("amend colony", message, "2025-04-01 9 late\n{lines}\nnonsense\n")
    }

    expect_refusal("amend colony", cut_off_at(2), "2025-04-01 9 late\n- 2025-05-01 1 egg")
    expect output_of("amend colony") == "revision 1: 0 added, 0 withdrawn, 0 passed over\n"
    expect files_in("colony") == before
  })
}

test "set and load undo no correction, and count a withdrawn update as the latest" with scenarios {
  with_store(() => {
    _ = output_of("load colony", "2025-05-01 1 egg\n")
    _ = output_of("amend colony", "- 2025-05-01 1 egg\n2025-05-01 1 chick\n2025-06-01 2 egg\n")
    _ = output_of("amend colony", "- 2025-06-01 2 egg\n")
    before = files_in("colony")

    expect output_of("load colony", "2025-06-01 2 egg\n2025-05-01 1 egg\n2025-05-01 1 chick\n")
      == "0 recorded, 1 already there, 2 still withdrawn\n"
    expect_refusal("set colony 2 egg --at 2025-06-01", was_withdrawn)
    expect_refusal(
      "set colony 1 vacant --at 2025-05-01",
      "the burrow already has another status for that moment: chick",
    )
    expect_refusal(
      "set colony 2 vacant --at 2025-06-01",
      "the burrow's status for that moment was withdrawn, so use amend to give it another",
    )
    expect_refusal(
      "set colony 3 vacant --at 2025-05-15",
      "the store already has a later update, at 2025-06-01T00:00:00Z, so use amend",
    )
    expect files_in("colony") == before

    _ = output_of("set colony 3 vacant --at 2025-06-01")
    expect output_of("show colony --burrows 2-3 --revision {each(0, 2)}")
      == "2025-06-01T00:00:00Z 3 vacant\n"
  })
}

test "an update can be withdrawn though the clock has been set back before it" with scenarios {
  with_store(() => {
    _ = output_of("set colony 1 egg --at 2027-03-01")
    main_host().move_clock(-48h)
    expect output_of("amend colony", "- 2027-03-01 1 egg\n")
      == "revision 1: 0 added, 1 withdrawn, 0 passed over\n"
    expect_refusal("amend colony", "line 1: that time is in the future", "2027-03-01 1 egg\n")
  })
}
