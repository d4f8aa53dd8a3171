// Kills, power cuts and failing disks. Those in a backup or a restore are in backup.tests.
import server/scenarios { check_all_or_nothing, power_loss, run_command }
import ../main { with_empty_machine }
import ../model
import ../notation
import ../page { Update }
import ./helpers/by_hand { files_in, read_only, set_mode_of_current }
import ./helpers/commands {
  answers_of, lines_of, output_of, outputs_of, show_at, state_queries, totals,
}
import ./helpers/stores { amend_busy_store, busy_log, with_busy_store, with_store }

test "an update that's only in the journal is reported as saved, with exit code 4" with scenarios {
  with_store(() => {
    set_mode_of_current(read_only)
    result = run_command("set colony 1 egg --at 2025-05-01")
    expect result.exit_code == 4
    expect result.stderr.starts_with("burrows: saved, but only in the journal: ")
    expect output_of("show colony") == "2025-05-01T00:00:00Z 1 egg\n"
  })
}

test "the load in the tests below splits pages both ways, and adds a level" with scenarios {
  with_busy_store(() => {
    before = totals()
    _ = output_of("load colony more")
    after = totals()
    for name in ["levels", "key splits", "time splits"] {
      expect before.get(name) is some(earlier)
        and after.get(name) is some(later)
        and 0 < earlier < later
    }
  })
}

test "whatever fails, a load that splits pages happens whole or not at all" with scenarios {
  with_busy_store(() => check_all_or_nothing("load colony more", reads: state_queries))
}

test "whatever fails, a single update happens whole or not at all" with scenarios {
  with_busy_store(() => {
    check_all_or_nothing("set colony 20 egg --at 2025-05-01", reads: state_queries)
  })
}

test "whatever fails, an amendment happens whole or not at all" with scenarios {
  with_busy_store(() => {
    if each(false, true) { amend_busy_store() }
    check_all_or_nothing("amend colony corrections", reads: state_queries)
  })
}

test "whatever fails, an amendment leaves the sealed pages and the earlier revisions as they were"
    with scenarios {
  queries = [show_at(-15, 0), show_at(-15, 1), "history colony 20 --revision 1"]
  with_busy_store(() => {
    amend_busy_store()
    sealed = files_in("colony").sealed
    published = outputs_of(queries)
    is_acknowledged = simulate(() => run_command("amend colony corrections").exit_code == 0)
    answers = answers_of("colony")
    power_loss()

    expect answers_of("colony") == answers
    expect totals().get("revisions") == 2 or not is_acknowledged
    expect outputs_of(queries) == published
    expect files_in("colony").sealed == sealed
  })
}

test "whatever fails, a rollback happens whole or not at all" with scenarios {
  with_busy_store(() => {
    amend_busy_store()
    _ = output_of("amend colony corrections")
    check_all_or_nothing("rollback colony {each(0, 1)}", reads: state_queries)
  })
}

test "whatever fails, a rollback that printed its counts lasts, and so do the earlier revisions"
    with scenarios {
  queries = [show_at(-15, 0), show_at(-15, 1), "history colony 20 --revision 1"]
  with_busy_store(() => {
    original = output_of("history colony 20")
    amend_busy_store()
    sealed = files_in("colony").sealed
    published = outputs_of(queries)
    has_printed = simulate(() => run_command("rollback colony 0").stdout != "")
    power_loss()

    expect output_of("history colony 20") == original or not has_printed
    expect output_of("rollback colony 0") == "0 put back, 0 taken out\n" or not has_printed
    expect output_of("history colony 20") == original and totals().get("revisions") == 2
    expect outputs_of(queries) == published
    expect files_in("colony").sealed == sealed
  })
}

test "whatever fails, init makes a whole store or none" with scenarios {
  with_empty_machine(() => { check_all_or_nothing("init colony", reads: ["check colony"]) })
}

test "whatever fails, the past stays as it was, and later updates last" with scenarios {
  log = busy_log()
  last = Update { time: 1_000_000, burrow: 20, status: "fledged" }
  with_busy_store(() => {
    is_acknowledged = simulate(() => run_command("load colony more").exit_code == 0)

    // A different command follows, which mustn't build on anything that the failure left unsaved.
    _ = output_of("load colony", lines_of([last]))
    power_loss()

    history = output_of("history colony 20")
    is_loaded = history == lines_of(model.history(log + [last], 20))
    expect is_loaded or not is_acknowledged
    saved = copy if is_loaded { log[..] } else { log[..12] }
    expect history == lines_of(model.history(saved + [last], 20))
    for update in [log[3], log[11], log[24]] {
      expect output_of("show colony --at {notation.format_time(update.time)}")
        == lines_of(model.colony_at(saved, update.time))
    }

    _ = output_of("check colony")
  })
}

test "whatever fails, a power cut doesn't take back an answer that was given since" with scenarios {
  with_busy_store(() => {
    _ = simulate(() => run_command("load colony more"))
    answers = answers_of("colony")
    power_loss()
    expect answers_of("colony") == answers
  })
}
