// Commands that run at once, and a folder that's swapped for another while a command runs.
import io
import sim
import server/scenarios { CommandResult, check_concurrent, main_host, run_command, write_file }
import ../main { with_empty_machine }
import ../sizes { smallest_page }
import ./helpers/by_hand { StoreFiles, files_in, put_files }
import ./helpers/commands { lines_of, output_of, state_queries }
import ./helpers/stores { amend_busy_store, busy_log, with_busy_store }

table Concurrent | arguments: Str {
  load           | "load colony more"
  set            | "set colony 20 egg --at 2025-05-01"
  set_other      | "set colony 21 vacant --at 2025-05-01"
  history        | "history colony 20"
  check          | "check colony"
  amend          | "amend colony corrections"
  amend_other    | "amend colony late"
  rollback       | "rollback colony 0"
  revisions      | "revisions colony"
}

// What a command prints and leaves behind if it has this store to itself.
fn run_alone(command: Concurrent, store: StoreFiles) -> (CommandResult, StoreFiles) {
  put_files("colony", store)
  result = run_command(command.arguments)
  (result, files_in("colony"))
}

// Runs a command, and interferes just before one of its file operations. Returns none if it has
// fewer than that.
fn run_disturbed(
  command: Concurrent,
  operation: Int,
  interfere: concurrent fn(),
) -> CommandResult? {
  (result, interference) = sim.pause_at_file_operation(
    operation,
    1m,
    () => run_command(command.arguments),
    _ => interfere(),
  )

  interference.map(_ => result)
}

fn swap_folders() {
  main_host().run_function(() => {
    {
      io.rename("colony", "aside")
      io.rename("other", "colony")
      io.rename("aside", "other")
    } catch _ {
      panic("both folders are there")
    }
  })
}

test "two commands at once act as if one ran after the other" (
  first: Concurrent,
  second: Concurrent,
) with scenarios {
  with_busy_store(() => {
    // This clashes with `set`, and makes `load` late.
    write_file("late", "2025-05-01 20 chick\n")
    check_concurrent(first.arguments, second.arguments, reads: state_queries)
  })
}

test "a rollback and any other command act as if one ran after the other" with scenarios {
  with_busy_store(() => {
    amend_busy_store()
    write_file("late", "2025-05-01 20 chick\n")
    check_concurrent(
      "rollback colony {each(0, 2)}",
      each(Concurrent.all).arguments,
      reads: state_queries,
    )
  })
}

test "of two inits at once, one makes the store" with scenarios {
  with_empty_machine(() => {
    check_concurrent("init colony --share 10", "init colony --share 90", reads: ["check colony"])
  })
}

test "whenever its folder is swapped for another, a command keeps to one of them" with scenarios {
  command = each(Concurrent.load, :set, :history, :check, :amend, :rollback)
  with_busy_store(() => {
    if command == :rollback { amend_busy_store() }
    first = files_in("colony")
    _ = output_of("init other --page-size {smallest_page} --share 10")
    _ = output_of("load other", lines_of(busy_log()[..18]))
    second = files_in("other")
    (first_result, first_after) = run_alone(command, first)
    (second_result, second_after) = run_alone(command, second)

    var operation = 1
    loop {
      put_files("colony", first)
      put_files("other", second)
      result = run_disturbed(command, operation, () => swap_folders()) else break
      outcome = (result, files_in("other"), files_in("colony"))
      expect outcome == (first_result, first_after, second)
        or outcome == (second_result, first, second_after)
      operation += 1
    }

    expect operation > 5
  })
}
