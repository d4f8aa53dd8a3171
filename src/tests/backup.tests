// What `backup` and `restore` do, whatever fails and whatever else is running.
import file_details
import io
import sim
import server/scenarios {
  CommandResult, check_all_or_nothing, check_concurrent, main_host, power_loss, read_file_bytes,
  remove_file, run_command, write_file,
}
import ../main { with_empty_machine }
import ../sizes { smallest_page }
import ./helpers/by_hand { StoreFiles, contents_of, files_in, leave_journal, put_files }
import ./helpers/commands { answers_of, expect_refusal, output_of }
import ./helpers/stores { with_busy_store }

const backup_command = "backup colony --to backup"

const restore_command = "restore colony --from backup"

fn names_in(folder: Str) -> List<Text> {
  main_host().run_function(() => io.list_names("./{folder}") catch _ { panic("it's there") })
}

// Backs up the busy store, which then has more updates, and an amendment that's in a journal.
fn with_older_backup(scene: fn()) {
  with_busy_store(() => {
    _ = output_of(backup_command)
    _ = output_of("load colony more")
    leave_journal("amend colony corrections")
    scene()
  })
}

test "a restore undoes a rollback, and check and pages describe both copies" with scenarios {
  notebook = """
    2025-05-01 1 empty
    2025-05-01 2 empty
    2025-05-01 3 empty
    2025-05-01 4 empty
    2025-05-02 1 adult
    2025-05-02 2 adult
    2025-05-02 3 adult
    2025-05-03T01:00:00.25+01:00 4 chick

    """
  cut = "2025-05-03T00:00:00.25Z"
  with_empty_machine(() => {
    expect output_of("init colony --page-size {smallest_page} --share 40") == ""
    expect output_of("load colony", notebook) == "8 recorded, 0 already there\n"
    expect output_of("amend colony", "- 2025-05-02 2 adult\n2025-05-02 2 chick\n")
      == "revision 1: 1 added, 1 withdrawn, 0 passed over\n"
    expect output_of(backup_command) == ""
    expect output_of("rollback colony 0") == "1 put back, 1 taken out\n"
    expect output_of(restore_command) == ""

    expect output_of("check colony") == """
      page size: {smallest_page}
      share: 40%
      updates: 8
      copied entries: 3
      levels: 2
      current pages: 2
      sealed pages: 1
      key splits: 0
      time splits: 1
      revisions: 1
      added updates: 1
      withdrawn updates: 1
      pages of amendments: 1

      """
    expect output_of("pages backup") == """
      current page 1: burrows 0 and up, the start to now, 2 children
        sealed page 0: burrows 0 and up, the start to {cut}, 7 entries, 0 copied
        current page 2: burrows 0 and up, {cut} to now, 4 entries, 3 copied
      current page 3: amendments from burrow 2 at 2025-05-02T00:00:00Z, 2 entries

      """
  })
}

test "a backup is the store's two files, with the updates of its journal" with scenarios {
  with_busy_store(() => {
    _ = output_of(backup_command)
    leave_journal("load colony more")
    before = files_in("colony")
    expect output_of(backup_command) == ""
    expect files_in("colony") == before and names_in("backup") == ["current", "sealed"]

    _ = output_of("load colony")
    expect files_in("backup") == files_in("colony")
  })
}

test "a store isn't its own backup, under any name" with scenarios {
  with_busy_store(() => {
    main_host().run_function(() => {
      file_details.make_symlink("colony", "link") catch _ { panic("the name is free") }
    })

    expect_refusal(
      "backup colony --to {each("colony", "./colony/", "link")}",
      "the store and the backup are one folder, or one is a link to the other",
    )
  })
}

test "a backup can go in the working folder, in the store's, or in a new one" with scenarios {
  folder = each(".", "colony/inner", "new/")
  with_busy_store(() => {
    _ = output_of("backup colony --to {folder}")
    expect answers_of(folder) == answers_of("colony") and read_file_bytes("more") is not none
  })
}

test "whatever fails, a backup replaces the earlier one whole or not at all" with scenarios {
  with_busy_store(() => {
    if each(true, false) { _ = output_of(backup_command) }
    leave_journal("load colony more")
    check_all_or_nothing(backup_command, reads: ["check backup", "history backup 20"])
  })
}

test "a backup and a writer act as if one ran after the other" with scenarios {
  writer = each("load colony more", "amend colony corrections")
  (first, second) = each((backup_command, writer), (writer, backup_command))
  with_busy_store(() => {
    check_concurrent(first, second, reads: ["check backup", "check colony"])
  })
}

test "a store that's damaged as it's copied doesn't replace the earlier backup" with scenarios {
  with_busy_store(() => {
    _ = output_of(backup_command)
    earlier = files_in("backup")
    _ = output_of("load colony more")
    later = files_in("colony")
    var garbled = contents_of(later, :sealed), operation = 1, refusals = 0
    garbled[100] ^= 0x10
    loop {
      put_files("colony", later)
      put_files("backup", earlier)
      (result, interference) = sim.pause_at_file_operation(
        operation,
        1m,
        () => run_command(backup_command),
        _ => write_file("colony/sealed", garbled),
      )

      if interference is none { break }
      expect (result.exit_code, files_in("backup")) == (3, earlier)
        or (result.exit_code, files_in("backup")) == (0, later)
      expect names_in("backup") == ["current", "sealed"]
      refusals += Int(result.exit_code == 3)
      operation += 1
    }

    expect refusals > 5
  })
}

test "a restore from a backup that's missing or damaged says so, and changes nothing"
    with scenarios {
  with_older_backup(() => {
    before = files_in("colony")
    expect_refusal("restore colony --from {each("missing", ".")}", "there's no backup here")
    remove_file("backup/sealed")
    expect run_command(restore_command) == CommandResult {
      exit_code: 3,
      stderr: "burrows: the backup is damaged: the file of sealed pages is missing\n",
    }

    expect files_in("colony") == before
  })
}

test "whatever fails, a restore happens whole or not at all" with scenarios {
  with_older_backup(() => {
    if each(false, true) {
      put_files("colony", StoreFiles { current: none, sealed: none, journal: none })
    }

    check_all_or_nothing(restore_command, reads: ["check colony", "history colony 20"])
  })
}

test "whatever fails in a restore, the store it leaves lasts, and can be updated and backed up"
    with scenarios {
  next = each("set colony 21 egg", "backup colony --to other", "init colony")
  with_older_backup(() => {
    (restored, replaced) = (output_of("history backup 20"), output_of("history colony 20"))
    is_acknowledged = simulate(() => run_command(restore_command).exit_code == 0)
    history = output_of("history colony 20")
    expect history == restored or (history == replaced and not is_acknowledged)

    expect run_command(next).exit_code == Int(next == "init colony")
    answers = answers_of("colony")
    power_loss()
    expect answers_of("colony") == answers and output_of("history colony 20") == history
    if next.starts_with("set") { expect output_of("history colony 21").ends_with(" 21 egg\n") }
    if next.starts_with("backup") { expect answers_of("other") == answers }
  })
}

test "a restore and any other command act as if one ran after the other" with scenarios {
  other =
    each("set colony 20 egg --at 2025-05-01", "history colony 20", backup_command, restore_command)
  (first, second) = each((restore_command, other), (other, restore_command))
  with_older_backup(() => check_concurrent(first, second, reads: ["check colony", "check backup"]))
}
