// What `rollback` does, and that `set` and `load` don't undo one.
import server/scenarios { main_host }
import ./helpers/by_hand { files_in }
import ./helpers/commands { expect_refusal, output_of, was_withdrawn }
import ./helpers/stores { with_store }

// Revision 1 is right, and revision 2 came from the wrong file.
fn with_wrong_amendment(scene: fn()) {
  notebook = """
    2025-05-01 12 one egg
    2025-05-01 13 vacant
    2025-06-01 12 chick
    2025-06-01 15 adult on nest

    """
  right = "- 2025-05-01 13 vacant\n2025-05-01 13 one egg\n2025-05-20 14 collapsed\n"
  wrong = """
    2025-06-01 15 adult on nest
    - 2025-06-01 12 chick
    2025-06-01 12 failed
    - 2025-05-20 14 collapsed
    2025-05-10 40 vacant
    2025-05-11 41 vacant

    """
  with_store(() => {
    expect output_of("load colony", notebook) == "4 recorded, 0 already there\n"
    expect output_of("amend colony", right) == "revision 1: 2 added, 1 withdrawn, 0 passed over\n"
    expect output_of("amend colony", wrong) == "revision 2: 3 added, 2 withdrawn, 1 passed over\n"
    expect output_of("set colony 15 fledged --at 2025-07-01") == ""
    scene()
  })
}

test "a rollback keeps what the wrong file only repeated, and what was set since" with scenarios {
  with_wrong_amendment(() => {
    expect output_of("rollback colony 1") == "2 put back, 3 taken out\n"
    expect output_of("show colony") == """
      2025-06-01T00:00:00Z 12 chick
      2025-05-01T00:00:00Z 13 one egg
      2025-05-20T00:00:00Z 14 collapsed
      2025-07-01T00:00:00Z 15 fledged

      """
    expect output_of("history colony 15")
      == "2025-06-01T00:00:00Z 15 adult on nest\n2025-07-01T00:00:00Z 15 fledged\n"
  })
}

test "a rollback is a revision, which leaves the others and can be rolled back too" with scenarios {
  with_wrong_amendment(() => {
    wrong = output_of("show colony")

    // Burrow 14's update was added and then withdrawn, so it's in neither count.
    expect output_of("rollback colony 0") == "2 put back, 4 taken out\n"
    expect output_of("revisions colony").ends_with("revision 3: 2 added, 4 withdrawn\n")
    expect output_of("show colony --revision 2") == wrong
    expect output_of("rollback colony 2") == "4 put back, 2 taken out\n"
    expect output_of("show colony") == wrong
  })
}

test "a rollback that's refused, or has nothing to do, changes no file" with scenarios {
  with_wrong_amendment(() => {
    _ = output_of("rollback colony 1")
    before = files_in("colony")
    for missing in ["4", "9", "99999999999999999999"] {
      expect_refusal(
        "rollback colony {missing}",
        "there's no such revision yet: the store is at revision 3",
      )
    }

    for same in ["1", "3", "003"] {
      expect output_of("rollback colony {same}") == "0 put back, 0 taken out\n"
    }

    expect files_in("colony") == before
  })
}

test "a store that hasn't been amended can only be rolled back to 0" with scenarios {
  with_store(() => {
    expect output_of("rollback colony 0") == "0 put back, 0 taken out\n"
    expect_refusal("rollback colony 1", "there's no such revision yet: the store is at revision 0")
  })
}

test "set and load undo no rollback, and what it took out is still the latest" with scenarios {
  with_store(() => {
    _ = output_of("amend colony", "2025-06-01 1 egg\n")
    expect output_of("rollback colony 0") == "0 put back, 1 taken out\n"
    expect output_of("load colony", "2025-06-01 1 egg\n")
      == "0 recorded, 0 already there, 1 still withdrawn\n"
    expect_refusal(
      "set colony 2 egg --at 2025-05-01",
      "the store already has a later update, at 2025-06-01T00:00:00Z, so use amend",
    )
    expect output_of("show colony") == ""
  })
}

test "load counts apart the updates that were taken out, and set refuses them" with scenarios {
  with_store(() => {
    _ = output_of("amend colony", "2025-05-01 1 egg\n2025-05-01 2 vacant\n2025-05-02 3 adult\n")
    expect output_of("rollback colony 0") == "0 put back, 3 taken out\n"
    expect output_of("amend colony", "2025-05-01 2 vacant\n2025-05-02 3 chick\n")
      == "revision 3: 2 added, 0 withdrawn, 0 passed over\n"

    notebook = "# first round\r\n2025-05-01 1 egg\r\n2025-05-01 2 vacant\r\n2025-05-02 3 adult\r\n"
      + "2025-05-01 1 egg\r\n2025-06-01 4 egg\r\n2025-06-01 4 egg\r\n# end\r"
    expect output_of("load colony", notebook) == "1 recorded, 2 already there, 3 still withdrawn\n"

    before = files_in("colony")
    expect_refusal("set colony 1 egg --at 2025-05-01", was_withdrawn)
    expect_refusal("set colony 3 adult --at 2025-05-02", was_withdrawn)
    expect output_of("set colony 2 vacant --at 2025-05-01") == ""
    expect files_in("colony") == before
    expect output_of("show colony") == """
      2025-05-01T00:00:00Z 2 vacant
      2025-05-02T00:00:00Z 3 chick
      2025-06-01T00:00:00Z 4 egg

      """
  })
}

test "a rollback takes out what amend added first, though a load has repeated it" with scenarios {
  with_store(() => {
    _ = output_of("amend colony", "2025-05-01 1 egg\n")
    expect output_of("load colony", "2025-05-01 1 egg\n") == "0 recorded, 1 already there\n"
    expect output_of("rollback colony 0") == "0 put back, 1 taken out\n"
    expect output_of("show colony") == ""
  })
}

test "an update can be put back though the clock has been set back before it" with scenarios {
  with_store(() => {
    _ = output_of("set colony 1 egg --at 2027-03-01")
    _ = output_of("amend colony", "- 2027-03-01 1 egg\n")
    main_host().move_clock(-48h)
    expect output_of("rollback colony 0") == "1 put back, 0 taken out\n"
    expect output_of("show colony") == "2027-03-01T00:00:00Z 1 egg\n"
  })
}
