// The `burrows` command, which drives the storage engine.
import cli
import io
import system
import ./admission
import ./command_line { Command, ShowOptions }
import ./files { Damaged }
import ./journal { NotApplied }
import ./notation { Mistake }
import ./page { Update }
import ./pager
import ./query
import ./region { Burrow, Time }
import ./tree

// The exit codes. A wrong command line is 2.
const refused: u8 = 1
const damaged: u8 = 3
const io_failed: u8 = 4

fn set(folder: Path, burrow: Burrow, status_text: Str, at: Time?) {
  status = notation.parse_status(status_text)
  var store = pager.open_to_write(folder)

  // The clock is read under the lock, so that commands which waited for each other are in order.
  now = Clock.now().micros()
  _ = tree.record(edit store, Update { time: at else now, burrow, status }, now)
  store.commit()
}

// Queries return their answers, so that the store is unlocked before a slow reader gets them.
fn show(folder: Path, options: ShowOptions) -> List<Update> {
  var store = pager.open_to_read(folder)
  burrows = options.burrows?.range else region.all_burrows
  query.colony_at(edit store, burrows, options.at?.time else query.present)
}

fn history(folder: Path, burrow: Burrow) -> List<Update> {
  var store = pager.open_to_read(folder)
  query.history(edit store, burrow)
}

fn print_updates(updates: [Update]) {
  io.with_stdout(add => for update in updates { add("{notation.format_update(update)}\n") })
}

fn run(command: Command) {
  match command {
    :init(store, settings) => pager.create(store.path(), settings.page_size, settings.share)
    :set(store, burrow, status, options) => set(store.path(), burrow, status, options.at?.time)
    :show(store, options) => print_updates(show(store.path(), options))
    :history(store, burrow) => print_updates(history(store.path(), burrow))
  }
}

fn report(exit_code: u8, message: Str) -> u8 {
  io.report(exit_code, "burrows: {system.unquoted_line(message)}")
}

fn main() -> u8 {
  command = cli.read<Command>("burrows") catch e { return cli.report(e) }
  run(command) catch failure {
    return match failure {
      Mistake(mistake) => report(refused, mistake.message)
      admission.Refusal(refusal) => report(refused, refusal.message())
      pager.Refusal(refusal) => report(refused, refusal.message)
      Damaged(damage) => report(damaged, "the store is damaged: {damage.problem}")
      NotApplied(unfinished) =>
        report(io_failed, "saved, but only in the journal: {unfinished.cause}")
      io.Error(cause) => report(io_failed, "{cause}")
    }
  }

  0
}
