// Which states of a store a journal is finished on, and which it's refused on.
import random
import server/scenarios { remove_file, run_command, write_file }
import ../model { Workload }
import ../page { Update }
import ../sizes { default_page, longest_status, smallest_page }
import ./helpers/by_hand {
  StoreFiles, contents_of, copy_in, expect_all_to_stop, files_in, has_pages_of, leave_journal,
  put_files,
}
import ./helpers/commands {
  answers_of, damage_report, expect_answers_of, foreign_journal, lines_of, output_of, totals,
}
import ./helpers/states { drawn_states, later_log, most_drawn_updates }
import ./helpers/stores { busy_log, with_busy_store, with_store, with_two_eggs }

// Each page that differs is as it was before a commit, as it is after, part of each, or garbled.
fn half_written(before: [u8], after: [u8], seed: u32) -> List<u8> {
  var rng = random.new(seed), contents = copy before
  contents.grow_to(before.size + rng.below(after.size - before.size + 1), 0)
  for start in 0..before.size by smallest_page {
    if before[start..start + smallest_page] == after[start..start + smallest_page] { continue }
    kind = rng.below(4)
    for at in start..start + [0, smallest_page, rng.below(64), 64][kind] {
      contents[at] = if kind == 3 { 0xee } else { after[at] }
    }
  }

  contents
}

// Whether a commit from `before` to `after` could leave these pages, were its header's write torn.
fn has_pages_between(found: [u8], before: [u8], after: [u8]) -> Bool {
  if not before.size <= found.size <= after.size { return false }
  for at in smallest_page..found.size by smallest_page {
    image = found[at..].first_items(smallest_page)
    if before.slice(at, at + smallest_page) != image and after[at..at + smallest_page] != image {
      return false
    }
  }

  true
}

// A commit that was cut off once its journal was saved, and then finished.
data Commit { before: StoreFiles, journal: List<u8>?, after: StoreFiles, answers: List<Text> }

// Has a load refused, which may leave sealed pages just where the next commit's will go.
fn litter(updates: [Update]) {
  others = updates.map(update => Update { ..update, status: longest_status })
  expect run_command("load colony", lines_of(others) + "cut").exit_code == 1
}

// Commits these updates to the colony, whose last commit left it as `before`.
fn commit_through_journal(before: StoreFiles, writer: Str, updates: [Update]) -> Commit {
  leave_journal("{writer} colony", lines_of(updates))
  journal = files_in("colony").journal
  _ = output_of("load colony")
  Commit { before, journal, after: files_in("colony"), answers: answers_of("colony") }
}

// Puts the commit's journal beside these files. It has to be finished there if it belongs, and to
// stop every command if it doesn't.
fn expect_verdict(commit: Commit, found: StoreFiles, belongs: Bool) {
  put_files("colony", StoreFiles { ..found, journal: commit.journal })
  if not belongs { return expect_all_to_stop(foreign_journal()) }

  expect answers_of("colony") == commit.answers
  _ = output_of("load colony")
  expect files_in("colony") == commit.after
}

fn with_garbled_header(store: StoreFiles) -> StoreFiles {
  var current = contents_of(store, :current)
  current[200] ^= 1
  StoreFiles { ..store, current }
}

// Tries the commit's journal beside each of these stores, and one that the commit left half
// written. Each is tried as it is, and with its header garbled.
fn expect_verdicts(commit: Commit, stores: [StoreFiles], seed: u32) {
  (before, after) = (contents_of(commit.before, :current), contents_of(commit.after, :current))
  torn = half_written(before, after, seed)
  for found in stores + [StoreFiles { ..commit.after, current: torn }] {
    current = contents_of(found, :current)
    is_own = [before, after, torn].has(current)
    could_be_torn = is_own or has_pages_between(current, before, after)
    has_sealed = has_pages_of(found, commit.after, :sealed)
    expect_verdict(commit, found, belongs: is_own and has_sealed)
    expect_verdict(commit, with_garbled_header(found), belongs: could_be_torn and has_sealed)
  }
}

// Draws some states of a store, commits on top of one, and tries that journal beside them all.
fn try_journal(log: [Update], seed: u32, is_first_format: Bool, writers: [Str]) {
  with_store(() => {
    states = drawn_states(log, seed, is_first_format, writers)
    before = states[seed % states.size]
    unused = log[most_drawn_updates..]
    put_files("colony", before)
    litter(unused)
    littered = files_in("colony")

    writer = writers[(seed >> 5) % writers.size]
    commit = commit_through_journal(before, writer, unused[..1 + seed % 8])
    _ = output_of("set colony 20 egg")
    expect_verdicts(commit, states + [littered, commit.after, files_in("colony")], seed)
  })
}

test "older files that are copied in under a journal give no answer until that's removed"
    with scenarios {
  with_two_eggs(older => {
    leave_journal("set colony 901 'one egg' --at 2025-06-03")
    put_files("colony", StoreFiles { ..older, journal: files_in("colony").journal })
    expect_all_to_stop(foreign_journal())

    remove_file("colony/journal")
    expect output_of("show colony").count("vacant") == 1000 and totals().get("updates") == 1000
  })
}

test "a journal is used with the state that it was written for, and with no other" (
  workload: Workload,
  seed: u32,
) with scenarios {
  log = later_log(if each(true, false) { workload } else { none }, seed)
  try_journal(log, seed, each(true, false), ["load"])
}

test "a journal is used with only its own state, with amendments too" (
  workload: Workload?,
  seed: u32,
  is_first_format: Bool,
) with scenarios {
  try_journal(later_log(workload, seed), seed, is_first_format, ["amend", "load"])
}

// This journal splits a page, whose first half is then just what the page was a revision earlier.
test "a journal is finished on an older state that a torn commit could also have left"
    with scenarios {
  try_journal(later_log(:one_burrow, 64), 64, false, ["amend", "load"])
}

test "a journal from before the first amendment isn't used, even if the header is garbled"
    with scenarios {
  with_store(() => {
    older = files_in("colony")
    leave_journal("set colony 7 egg --at 2025-05-01")
    journal = files_in("colony").journal
    put_files("colony", older)
    _ = output_of("amend colony", "2025-04-01 7 egg\n")
    current = with_garbled_header(files_in("colony")).current
    put_files("colony", StoreFiles { ..older, current, journal })
    expect_all_to_stop(foreign_journal())
  })
}

test "a journal still belongs if unused pages follow those of its current file" with scenarios {
  with_busy_store(() => {
    older = files_in("colony")
    _ = output_of("load colony more")
    copy_in(older, :current, 0, contents_of(older, :current).size)
    log = busy_log()[..12] + later_log(:rising, 1)
    leave_journal("load colony", lines_of(log))
    expect_answers_of(log)
  })
}

test "a garbled page isn't blamed on the journal, which mustn't be removed" with scenarios {
  with_two_eggs(_ => {
    leave_journal("set colony 7 chick --at 2025-06-03")
    var current = contents_of(files_in("colony"), :current)
    current[2 * default_page + 100] ^= 1
    write_file("colony/current", current)
    expect_all_to_stop(damage_report("current page 2 can't be read"))
  })
}
