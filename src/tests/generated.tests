// Generated loads, amendments and rollbacks, whose answers are compared with the plain model.
import random
import server/scenarios { run_command }
import ../model { Outcome, Workload }
import ../notation
import ../page { Update }
import ../sizes { longest_status }
import ./helpers/by_hand { files_in }
import ./helpers/commands { input_of, lines_of, output_of, show_at, totals }
import ./helpers/stores { with_store }

fn expect_outcome(command: Str, input: Str, expected: Outcome) {
  match expected {
    :printed(text) => expect output_of(command, input) == text
    :refused(number) => {
      result = run_command(command, input)
      expect result.exit_code == 1 and result.stdout == ""
      expect result.stderr.starts_with("burrows: line {number}: ")
    }
  }
}

// What `show` prints at each moment up to `end`, and `history` for each of the model's burrows.
fn every_answer(end: Int, options: Str) -> List<Text> {
  List
      .filled_by(end + 1, time => "show colony --at {notation.format_time(time)}")
      .map(command => output_of("{command} {options}"))
    + List.filled_by(3, burrow => output_of("history colony {burrow} {options}"))
}

test "the commands answer as a plain list does" (workload: Workload, seed: u32) with scenarios {
  log = model.random_log(workload, seed, 100)
  with_store(() => {
    expect output_of("load colony", lines_of(log[..60])) == "60 recorded, 0 already there\n"
    expect output_of("load colony", lines_of(log)) == "40 recorded, 60 already there\n"
    for update in [log[0], log[50], log[99]] {
      expect output_of("show colony --at {notation.format_time(update.time)}")
        == lines_of(model.colony_at(log, update.time))
      expect output_of("history colony {update.burrow}")
        == lines_of(model.history(log, update.burrow))
    }
  })
}

test "loads and amendments answer as a plain list does, and published figures last" (seed: u32)
    with scenarios {
  rounds = 10
  has_rollbacks = each(false, true)
  with_store(() => {
    var rng = random.new(seed), plain = model.Store {}, published = Map<Text, Text>()
    for round in 0..rounds {
      // These are new updates in time order, and then perhaps one from any time.
      var updates = List.filled_by(rng.below(5), at => {
        Update { time: 2 * round + at / 2, burrow: (round + at) % 3, status: longest_status }
      })

      if rng.below(2) == 0 {
        updates.push(plain.random_lines(edit rng, 2 * round + 2)[0].update)
      }

      expect_outcome("load colony", lines_of(updates), plain.load(updates))
      lines = plain.random_lines(edit rng, 2 * round + 3)
      expect_outcome("amend colony", input_of(lines), plain.amend(lines))

      if has_rollbacks and rng.below(2) == 0 {
        revision = rng.below(plain.revisions.size + 1)
        wanted = every_answer(2 * round + 3, "--revision {revision}")
        expect output_of("rollback colony {revision}") == plain.rollback(revision)
        expect every_answer(2 * round + 3, "") == wanted
      }

      latest = plain.ever_had().map(update => update.time).max() else continue
      expect output_of("show colony")
        == lines_of(model.colony_at(plain.log(plain.revisions.size), latest))
      command = show_at(latest - 1, plain.revisions.size)
      _ = published.get_or_insert(command, output_of(command))
    }

    for command, answer in published { expect output_of(command) == answer }

    var listed = ""
    for revision in 0..=plain.revisions.size {
      log = plain.log(revision)
      for burrow in 0..3 {
        expect output_of("history colony {burrow} --revision {revision}")
          == lines_of(model.history(log, burrow))
      }

      for time in -1..=2 * rounds {
        expect output_of(show_at(time, revision)) == lines_of(model.colony_at(log, time))
      }

      if revision > 0 {
        listed.add("{model.describe(revision, plain.revisions[revision - 1])}\n")
      }
    }

    expect output_of("revisions colony") == listed
    expect totals().get("updates") == plain.loaded.size
  })
}

// This asks `history` what stands, and so owes nothing to the model's idea of it.
test "whatever was amended, set succeeds and load says it's there just if an update stands" (
  seed: u32,
) with scenarios {
  with_store(() => {
    var rng = random.new(seed), plain = model.Store {}
    for round in 0..6 {
      fresh = Update { time: round, burrow: round % 3, status: "egg" }
      expect_outcome("load colony", lines_of([fresh]), plain.load([fresh]))
      lines = plain.random_lines(edit rng, round + 1)
      expect_outcome("amend colony", input_of(lines), plain.amend(lines))
      if rng.below(3) == 0 {
        revision = rng.below(plain.revisions.size + 1)
        expect output_of("rollback colony {revision}") == plain.rollback(revision)
      }
    }

    before = files_in("colony")
    for update in Set.of(plain.ever_had()) {
      line = notation.format_update(update)
      stands = output_of("history colony {update.burrow}").lines().has(line)
      time = notation.format_time(update.time)
      result = run_command("set colony {update.burrow} {update.status} --at {time}")
      expect result.exit_code == Int(not stands)
      counts = if stands { "1 already there" } else { "0 already there, 1 still withdrawn" }
      expect output_of("load colony", "{line}\n") == "0 recorded, {counts}\n"
    }

    expect files_in("colony") == before
  })
}
