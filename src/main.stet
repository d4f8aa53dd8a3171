// The `burrows` command, which drives the storage engine.
import cli
import io
import system
import ./admission
import ./amending { Draft }
import ./audit
import ./command_line { Command, HistoryOptions, ShowOptions }
import ./copying { SameFolder }
import ./files { Damaged }
import ./journal { NotApplied }
import ./notation { Mistake }
import ./page { Update }
import ./pager
import ./query
import ./region { Burrow, Time }
import ./replacement { NotMoved }
import ./reports
import ./revisions { NoSuchRevision }
import ./storage
import ./tree
import ./recording

// The exit codes. A wrong command line is 2.
const refused: u8 = 1
const damaged: u8 = 3
const io_failed: u8 = 4

// Only `init`, sealing, dropping uncommitted pages, the journal and a copy ever change a file.
claim never uses files except [
  files.read,
  io.Folder.open_to_edit,
  io.Folder.lock,
  io.Folder.sync,
  io.Folder.open_to_write,
  io.File.sync,
  storage.create,
  pager.Pager.seal,
  storage.Storage.drop_uncommitted_pages,
  journal.commit,
  copying.copy_store,
  replacement.finish,
]

// Sealed pages are dropped only by recovery, which first checks that they're unused.
claim never uses storage.Storage.drop_uncommitted_pages except [storage.Storage.recover]

// Only `tree.record`, which keeps the tree sound, ever changes a page of updates.
claim never uses pager.Pager.change except [tree.record]
claim never uses pager.Pager.add_current except [tree.record]
claim never uses pager.Pager.seal except [tree.record]

// Only a finished draft changes a page of amendments.
claim never uses pager.Pager.put_amendment_page except [Draft.finish]

// No update goes into the tree until its moment is known not to have been amended.
claim never uses tree.record except [recording.record]

// A command commits at most once, and never after one of its updates has failed.
claim before pager.Pager.commit(_) {
  pager.Pager.commit never called
    and tree.record never failed
    and recording.record never failed
    and Draft.take_line never failed
    and amending.rollback never failed
    and Draft.finish never failed
}

fn set(folder: Path, burrow: Burrow, status_text: Str, at: Time?) {
  claim if succeeds {
    recording.record returned _ and pager.Pager.commit returned _
  }

  // This very update stands: an amendment has the last word for it, or the tree has judged it.
  claim if succeeds {
    last Clock.now returned clock
      and last notation.parse_status(status_text) returned parsed
      and (recording.was_found_standing(burrow, at else clock.micros(), parsed)
        or any tree.record(_, update, _) returned _ {
          update == Update { time: at else clock.micros(), burrow, status: parsed }
        })
  }

  // The clock is read under the lock, so that commands which waited for each other are in order.
  claim before Clock.now() { pager.open_to_write returned _ }

  status = notation.parse_status(status_text)
  var store = pager.open_to_write(folder)
  now = Clock.now().micros()
  verdict = recording.record(edit store, Update { time: at else now, burrow, status }, now)
  admission.refuse_if_withdrawn(verdict)
  store.commit()
}

data RefusedLine { number: Int, message: Text }

const byte_order_mark = "\u{feff}"

// Passes on each line, and whether it has a line end. A refusal gains the line's number.
fn for_each_line(
  input: [u8],
  handle: fn([u8], Bool) fails Mistake | admission.Refusal | Damaged | io.Error,
) {
  line_ends = input.count(byte => byte == '\n')
  var number = 0
  for line in (input.strip_prefix(byte_order_mark) else input).split('\n') {
    number += 1
    {
      handle(line, number <= line_ends) catch Mistake(mistake) {
        fail RefusedLine { number, message: mistake.message }
      }
    } catch admission.Refusal(refusal) {
      fail RefusedLine { number, message: refusal.message() }
    }
  }
}

fn load(folder: Path, file: Path?) {
  claim before print(_) { pager.Pager.commit returned _ }
  claim if succeeds { pager.Pager.commit returned _ }

  // The input is read before locking, since it may come from a query of this same store.
  claim before pager.open_to_write(_) { io.Reader.read_all returned _ }

  input = io.reader_or_stdin(file).read_all()
  var store = pager.open_to_write(folder), recorded = 0, there = 0, withdrawn = 0
  now = Clock.now().micros()
  for_each_line(input, (line, has_line_end) => {
    if notation.parse_line(line, has_line_end) is some(update) {
      match recording.record(edit store, update, now) {
        :accepted => recorded += 1
        :already_there => there += 1
        :still_withdrawn => withdrawn += 1
      }
    }
  })

  store.commit()
  print(reports.describe_load(recorded, there, withdrawn))
}

fn amend(folder: Path, file: Path?) {
  claim before print(_) { pager.Pager.commit returned _ }
  claim if succeeds { pager.Pager.commit returned _ }
  claim before pager.open_to_write(_) { io.Reader.read_all returned _ }
  claim never uses pager.Pager.seal

  input = io.reader_or_stdin(file).read_all()
  var store = pager.open_to_write(folder), draft = Draft()
  now = Clock.now().micros()
  for_each_line(input, (line, has_line_end) => {
    if notation.parse_request(line, has_line_end) is some(request) {
      draft.take_line(edit store, request, now)
    }
  })

  changes = draft.finish(edit store)
  summary = reports.describe_amend(store.header.revision(), changes, draft.passed_over)
  store.commit()
  print(summary)
}

// A rollback is one more revision, so that the figures from those that it takes back still last.
fn rollback(folder: Path, asked: Int) {
  claim before print(_) { pager.Pager.commit returned _ }
  claim if succeeds { pager.Pager.commit returned _ }
  claim if succeeds {
    amending.rollback(revision: asked) returned _ and Draft.finish returned _
  }

  claim never uses pager.Pager.seal

  var store = pager.open_to_write(folder)
  draft = amending.rollback(edit store, revisions.choose(store.header, asked))
  changes = draft.finish(edit store)
  store.commit()
  print(reports.describe_rollback(changes))
}

// Queries return their answers, so that the store is unlocked before a slow reader gets them.
fn show(folder: Path, options: ShowOptions) -> List<Update> {
  var store = pager.open_to_read(folder)
  burrows = options.burrows?.range else region.all_burrows
  revision = revisions.choose(store.header, options.revision?.number)
  revisions.colony_at(edit store, burrows, options.at?.time else query.present, revision)
}

fn history(folder: Path, burrow: Burrow, options: HistoryOptions) -> List<Update> {
  var store = pager.open_to_read(folder)
  revision = revisions.choose(store.header, options.revision?.number)
  revisions.history(edit store, burrow, revision)
}

fn list_revisions(folder: Path) -> Text {
  var store = pager.open_to_read(folder)
  reports.describe_revisions(revisions.changes(edit store))
}

fn pages(folder: Path) -> Text {
  var store = pager.open_to_read(folder)
  reports.describe_pages(audit.survey(edit store))
}

fn check(folder: Path) -> Text {
  var store = pager.open_to_read(folder)
  found = audit.check(edit store)
  reports.describe_check(store.header, found)
}

fn print(text: Str) { io.with_stdout(add => add(text)) }

fn print_updates(updates: [Update]) {
  io.with_stdout(add => for update in updates { add("{notation.format_update(update)}\n") })
}

fn run(command: Command) {
  match command {
    :init(store, settings) => storage.create(store.path(), settings.page_size, settings.share)
    :set(store, burrow, status, options) => set(store.path(), burrow, status, options.at?.time)
    :load(store, file) => load(store.path(), file?.path())
    :amend(store, file) => amend(store.path(), file?.path())
    :rollback(store, revision) => rollback(store.path(), revision.number)
    :show(store, options) => print_updates(show(store.path(), options))
    :history(store, burrow, options) => print_updates(history(store.path(), burrow, options))
    :revisions(store) => print(list_revisions(store.path()))
    :pages(store) => print(pages(store.path()))
    :check(store) => print(check(store.path()))
    :backup(store, options) => copying.copy_store(store.path(), options.to.path())
    :restore(store, options) => copying.copy_store(options.from.path(), store.path())
  }
}

fn report(exit_code: u8, message: Str) -> u8 {
  io.report(exit_code, "burrows: {system.unquoted_line(message)}")
}

fn main() -> u8 {
  command = cli.read<Command>("burrows") catch e { return cli.report(e) }

  // A restore never opens the store, so whatever it finds missing or damaged is the backup.
  opened = if command is :restore(_, _) { "backup" } else { "store" }
  run(command) catch failure {
    return match failure {
      Mistake(mistake) => report(refused, mistake.message)
      RefusedLine(line) => report(refused, "line {line.number}: {line.message}")
      admission.Refusal(refusal) => report(refused, refusal.message())
      storage.Refusal(:no_store) => report(refused, "there's no {opened} here")
      storage.Refusal(:occupied) => report(refused, "there's already a store here")
      SameFolder(_) =>
        report(refused, "the store and the backup are one folder, or one is a link to the other")
      NoSuchRevision(missing) =>
        report(refused, "there's no such revision yet: the store is at revision {missing.latest}")
      Damaged(damage) => report(damaged, "the {opened} is damaged: {damage.problem}")
      NotApplied(unfinished) =>
        report(io_failed, "saved, but only in the journal: {unfinished.cause}")
      // It has succeeded, since every command reads the copy from where it is.
      NotMoved(unfinished) => report(0, "copied, but not yet tidied up: {unfinished.cause}")
      io.Error(cause) => report(io_failed, "{cause}")
    }
  }

  0
}
