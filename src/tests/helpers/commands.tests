// Helpers that run commands, write their input and read their answers.
import server/scenarios { CommandResult, run_command }
import ../../model { Line }
import ../../notation
import ../../page { Update }
import ../../sizes { longest_status_size }

// Runs a command that has to succeed, and returns what it printed.
pub fn output_of(command: Str, input: Str = "") -> Text {
  result = run_command(command, input)
  expect result.exit_code == 0 and result.stderr == ""
  result.stdout
}

pub fn outputs_of(commands: [Str]) -> List<Text> { commands.map(command => output_of(command)) }

pub fn expect_refusal(command: Str, message: Str, input: Str = "") {
  expect run_command(command, input)
    == CommandResult { exit_code: 1, stderr: "burrows: {message}\n" }
}

pub fn damage_report(problem: Str) -> CommandResult {
  CommandResult { exit_code: 3, stderr: "burrows: the store is damaged: {problem}\n" }
}

pub fn cut_off_at(line: Int) -> Text {
  "line {line}: there's no line end, so the input may be cut off"
}

pub const too_long: Text =
  "the status is longer than the {longest_status_size} bytes that this store's pages allow"

pub const was_withdrawn = "that update was withdrawn, so use amend to put it back"

pub fn lines_of(updates: [Update]) -> Text {
  updates.map(update => "{notation.format_update(update)}\n").join("")
}

pub fn input_of(lines: [Line]) -> Text {
  lines
    .map(line => "{if line.is_withdrawal { "- " } else { "" }}{lines_of([line.update])}")
    .join("")
}

// The input for `amend` that withdraws each of these updates, and adds another in its place.
pub fn corrections_to(updates: [Update]) -> Text {
  input_of(updates.flat_map(update => [
    Line { is_withdrawal: true, update },
    Line { is_withdrawal: false, update: Update { ..update, status: "corrected".repeat(9) } },
  ]))
}

pub fn show_at(time: Int, revision: Int) -> Text {
  "show colony --at {notation.format_time(time)} --revision {revision}"
}

// The counts that `check` prints, by name.
pub fn totals() -> Map<Text, Int> {
  var counts = Map<Text, Int>()
  for line in output_of("check colony").lines() {
    (name, value) = line.cut_text(": ")
    if value?.to_int() is some(count) { counts[name] = count }
  }

  counts
}

pub fn expect_answers_of(log: [Update]) {
  expect totals().get("updates") == log.size
  expect output_of("history colony 20") == lines_of(model.history(log, 20))
  for update in [log[log.size / 4], log[log.size - 1]] {
    expect output_of("show colony --at {notation.format_time(update.time)}")
      == lines_of(model.colony_at(log, update.time))
  }
}

// The queries that tests compare two states of a store by.
pub const state_queries: List<Text> = [
  "show colony",
  "show colony --at 1969-12-31T23:59:59.999985Z",
  "history colony 20",
  "pages colony",
  "revisions colony",
]

// What the store in a folder answers to each of `state_queries` in turn, and then to `check`.
pub fn answers_of(folder: Str) -> List<Text> {
  (state_queries + ["check colony"]).map(query => output_of(query.replace("colony", folder)))
}

pub fn foreign_journal() -> CommandResult {
  damage_report("the journal doesn't belong to this state of the store")
}
