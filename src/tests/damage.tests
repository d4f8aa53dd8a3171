// Bytes that are garbled, cut off or in the wrong place, and files that are lost.
import server/scenarios { CommandResult, read_file_bytes, remove_file, run_command, write_file }
import ../sizes { smallest_page }
import ./helpers/by_hand {
  StoreFile, contents_of, copy_in, expect_all_to_stop, files_in, leave_journal, put_files,
}
import ./helpers/commands {
  answers_of, damage_report, expect_refusal, lines_of, output_of, state_queries, totals,
}
import ./helpers/stores { amend_busy_store, busy_log, with_busy_store, with_store }

// Each query has to give its answer from before the damage, or else report it.
fn expect_no_wrong_answer(answers: [Text]) {
  expect run_command("check colony").exit_code == 3
  for index, command in state_queries {
    result = run_command(command)
    if result.exit_code == 0 {
      expect result.stdout == answers[index]
    } else {
      expect result.exit_code == 3 and result.stdout == ""
    }
  }
}

test "damage is reported, and never changes an answer" (
  file: StoreFile,
  position: u16,
  is_cut: Bool,
) with scenarios {
  with_busy_store(() => {
    if each(false, true) { amend_busy_store() }
    answers = answers_of("colony")
    var contents = read_file_bytes(file.path) else panic("the store has this file")
    at = Int(position) % contents.size
    if is_cut { contents.truncate(at) } else { contents[at] ^= 0x10 }
    write_file(file.path, contents)
    expect_no_wrong_answer(answers)
  })
}

test "a rollback reports any garbled page that it needs, and then changes no file" with scenarios {
  file = each(StoreFile.all)
  with_busy_store(() => {
    original = output_of("history colony 20")
    amend_busy_store()
    whole = files_in("colony")
    var reports = 0
    for at in 0..contents_of(whole, file).size by smallest_page {
      var contents = contents_of(whole, file)
      contents[at + 100] ^= 0x10
      put_files("colony", whole)
      write_file(file.path, contents)
      garbled = files_in("colony")
      result = run_command("rollback colony 0")
      if result.exit_code == 3 {
        expect result.stdout == "" and files_in("colony") == garbled
        reports += 1
      } else {
        expect result == CommandResult { exit_code: 0, stdout: "6 put back, 6 taken out\n" }
        copy_in(whole, file, at, at + smallest_page)
        expect output_of("history colony 20") == original and totals().get("revisions") == 2
      }
    }

    expect reports > 0
  })
}

// Both files count their pages from 0, so such a page has the right checksum.
test "a page that lands at its own place in the other file is reported" with scenarios {
  (from, to) = each((StoreFile.sealed, StoreFile.current), (StoreFile.current, StoreFile.sealed))
  at = smallest_page * each(0..4)
  with_busy_store(() => {
    _ = output_of("load colony more")
    answers = answers_of("colony")
    source = read_file_bytes(from.path) else panic("the store has this file")
    target = read_file_bytes(to.path) else panic("the store has this file")
    write_file(to.path, concat([
      target[..at],
      source[at..at + smallest_page],
      target[at + smallest_page..],
    ]))
    expect_no_wrong_answer(answers)
  })
}

test "a writer doesn't build on a sealed page in the root's place" with scenarios {
  with_busy_store(() => {
    sealed = read_file_bytes("colony/sealed") else panic("the store has this file")
    current = read_file_bytes("colony/current") else panic("the store has this file")
    write_file("colony/current", concat([
      current[..smallest_page],
      sealed[smallest_page..2 * smallest_page],
      current[2 * smallest_page..],
    ]))
    expect run_command("set colony 20 egg") == CommandResult {
      exit_code: 3,
      stderr: "burrows: the store is damaged: current page 1 isn't the root\n",
    }
  })
}

test "a lost file is reported as damage" with scenarios {
  file = each(StoreFile.all)
  with_busy_store(() => {
    remove_file(file.path)
    expect run_command("check colony") == damage_report("the file of {file.name} pages is missing")
  })
}

test "whichever files are lost, the commands agree on whether a store is left" with scenarios {
  (has_current, has_sealed) = each((true, false), (false, true), (false, false))
  has_journal = each(true, false)
  has_history = each(true, false)
  with_store(() => {
    if has_history { _ = output_of("load colony", lines_of(busy_log())) }
    if has_journal { leave_journal("load colony", "2025-05-01 20 egg\n") }
    if not has_current { remove_file("colony/current") }
    if not has_sealed { remove_file("colony/sealed") }

    if has_current or has_journal or (has_sealed and has_history) {
      lost = if has_current { "sealed" } else { "current" }
      expect_all_to_stop(damage_report("the file of {lost} pages is missing"))
      expect_refusal("init colony", "there's already a store here")
    } else {
      expect_all_to_stop(CommandResult { exit_code: 1, stderr: "burrows: there's no store here\n" })
      expect output_of("init colony") == ""
    }
  })
}
