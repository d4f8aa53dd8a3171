// These tests run the real main on a simulated machine, whose clock starts in March 2027.
import random
import server/scenarios {
  CommandResult, check_all_or_nothing, remove_file, run_command, write_file,
}
import ./model { Workload }
import ./page_format
import ./sizes { default_page, longest_status, smallest_page }
import ./tests/helpers/by_hand {
  StoreFile, StoreFiles, contents_of, copy_in, expect_all_to_stop, files_in, has_pages_of,
  leave_journal, put_files,
}
import ./tests/helpers/commands {
  answers_of, corrections_to, damage_report, expect_answers_of, lines_of, output_of, totals,
}
import ./tests/helpers/stores {
  busy_log, first_format_log, first_journal, first_latest, put_first_format_store, with_busy_store,
  with_store, with_two_eggs,
}

pub fn with_empty_machine(scene: fn()) { scenarios.run(main, autostart: false, scene) }

test "a store or a journal in the first format answers as it did, and takes updates"
    with scenarios {
  has_journal = each(false, true)
  log = copy first_format_log()[..if has_journal { 40 } else { 20 }]
  later = Update { time: 50_000_000, burrow: 20, status: "fledged" }
  with_store(() => {
    put_first_format_store()
    if has_journal { write_file("colony/journal", first_journal) }
    expect_answers_of(log)
    _ = output_of("load colony", lines_of([later]))
    expect_answers_of(log + [later])
  })
}

test "whatever fails, a store in the first format takes a load whole or not at all" with scenarios {
  with_store(() => {
    put_first_format_store()
    write_file("more", lines_of(first_format_log()))
    check_all_or_nothing("load colony more", reads: ["check colony", "show colony"])
  })
}

test "whatever fails, a store in the first format is amended whole or not at all" with scenarios {
  with_store(() => {
    put_first_format_store()
    write_file("corrections", corrections_to(first_format_log()[16..20]))
    check_all_or_nothing("amend colony corrections", reads: ["check colony", "show colony"])
    _ = output_of("amend colony corrections")
    expect output_of("show colony").count(" corrected") == 3
    expect output_of("show colony --revision 0")
      == lines_of(model.colony_at(first_format_log(), first_latest))
  })
}

test "check notices a page from an older state, even after the lost egg is set again"
    with scenarios {
  with_two_eggs(older => {
    copy_in(older, :current, 2 * default_page, 3 * default_page)
    expect output_of("history colony 900") == "2025-05-01T00:00:00Z 900 vacant\n"
    mismatch = damage_report("the current pages aren't the ones that the header was written with")
    expect run_command("check colony") == mismatch
    _ = output_of("set colony 900 'one egg' --at 2025-06-02")
    expect run_command("check colony") == mismatch
  })
}

test "check notices sealed pages that differ only in a past status" with scenarios {
  log = first_format_log()
  with_store(() => {
    empty = files_in("colony")
    _ = output_of("load colony", lines_of(log).replace(log[1].status, "x".repeat(40)))
    twin = files_in("colony")
    put_files("colony", empty)
    _ = output_of("load colony", lines_of(log))
    write_file("colony/sealed", contents_of(twin, :sealed))
    expect run_command("check colony")
      == damage_report("the sealed pages aren't the ones that the header was written with")
  })
}

test "an older header is reported, by check and by an update that it lets in" with scenarios {
  with_two_eggs(older => {
    copy_in(older, :current, 0, default_page)
    expect run_command(each("set colony 7 chick --at 2025-05-15", "check colony"))
      == damage_report("current page 3 is newer than the header")
  })
}

// Updates that can follow those of the store in the first format, whose latest was to burrow 20.
// With no workload they all share its time, so no page of theirs has a later one than any header.
fn later_log(workload: Workload?, seed: u32) -> List<Update> {
  log = if workload is some(chosen) {
    model.random_log(chosen, seed, 60)
  } else {
    List.filled_by(60, at => Update { time: -20, burrow: (seed + 7 * at) % 60, status: "egg" })
  }

  log
    .map(update => Update { ..update, time: first_latest + 20 + update.time })
    .filter(update => update.time > first_latest or update.burrow != 20)
}

// The most updates that each step of `drawn_states` takes from its log.
const step_sizes = [2, 20, 1, 20, 4]
const most_drawn_updates = step_sizes.sum()

// Some states of one store, each made by one of the `writers` on top of an earlier one. So of any
// two, one may be the older, or they may have parted ways.
fn drawn_states(
  log: [Update],
  seed: u32,
  is_first_format: Bool,
  writers: [Str],
) -> List<StoreFiles> {
  if is_first_format {
    put_first_format_store()
    _ = output_of("load colony")  // This drops its uncommitted pages, which are no part of a state.
  }

  var rng = random.new(seed), states: List<StoreFiles> = [files_in("colony")], done = 0
  for step, most in step_sizes {
    put_files("colony", states[max(rng.below(states.size), rng.below(states.size))])
    size = 1 + rng.below(most)
    writer = writers[(seed >> step) % writers.size]
    _ = output_of("{writer} colony", lines_of(log[done..done + size]))
    done += size
    states.push(files_in("colony"))
  }

  states
}

type Copied = one_page | first_pages | some_pages | whole_file

// Copies some of a file from another state into the colony. Only the pages that differ count.
fn mix_in(source: StoreFiles, file: StoreFile, copied: Copied, seed: u32) {
  (from, to) = (contents_of(source, file), contents_of(files_in("colony"), file))
  if copied == :whole_file { return write_file(file.path, from) }

  var rng = random.new(seed)
  offsets = List
    .filled_by(min(from.size, to.size) / smallest_page, number => smallest_page * number)
    .filter(at => from[at..at + smallest_page] != to[at..at + smallest_page])
  chosen = rng.choice(offsets) else return
  for at in offsets {
    is_copied = match copied {
      :one_page => at == chosen
      :first_pages => at <= chosen
      else => rng.below(2) == 0
    }

    if is_copied { copy_in(source, file, at, at + smallest_page) }
  }
}

// Whether a state's pages are followed by amendments, which its header doesn't know of.
fn hides_amendments(store: StoreFiles, state: StoreFiles) -> Bool {
  (found, known) = (contents_of(store, :current), contents_of(state, :current))
  next = found[known.size..].first_items(smallest_page)
  page_format.format_of(next, known.size / smallest_page) == :amendments
}

fn is_state(store: StoreFiles, state: StoreFiles) -> Bool {
  StoreFile.all.all(file => has_pages_of(store, state, file)) and not hides_amendments(store, state)
}

// `check` has to pass just if the colony is one of these states, before and after some updates.
// A panic fails the test too.
fn expect_lasting_verdict(states: [StoreFiles], writers: [Str]) {
  before = files_in("colony")
  exit_code = if states.any(state => is_state(before, state)) { 0 } else { 3 }

  expect run_command("check colony").exit_code == exit_code
  for at, (delay, burrow) in [(0, 3), (5, 20), (10, 0), (15, 20), (20, 45), (120, 20)] {
    update = Update { time: first_latest + delay, burrow, status: "x" }
    writer = writers[at % writers.size]
    expect run_command("{writer} colony", lines_of([update])).exit_code is 0 | 1 | 3
  }

  expect run_command("check colony").exit_code == exit_code

  // Only a `current` that's whole can show that a page isn't in use.
  if not states.any(state => has_pages_of(before, state, :current)) {
    after = files_in("colony")
    expect has_pages_of(after, before, :sealed)
    expect contents_of(after, :current).size >= contents_of(before, :current).size
  }
}

fn try_mixtures(log: [Update], seed: u32, is_first_format: Bool, writers: [Str]) {
  with_store(() => {
    states = drawn_states(log, seed, is_first_format, writers)
    source = states[seed % states.size]
    for target in states {
      for file in StoreFile.all {
        for copied in Copied.all {
          put_files("colony", target)
          mix_in(source, file, copied, seed)
          expect_lasting_verdict(states, writers)
        }
      }
    }
  })
}

test "check passes just the mixtures that are one state, whatever updates follow" (
  workload: Workload,
  seed: u32,
) with scenarios {
  log = later_log(if each(true, false) { workload } else { none }, seed)
  try_mixtures(log, seed, each(true, false), ["load"])
}

test "check passes just the mixtures that are one state, with amendments too" (
  workload: Workload?,
  seed: u32,
  is_first_format: Bool,
) with scenarios {
  try_mixtures(later_log(workload, seed), seed, is_first_format, ["amend", "load"])
}

test "a store in the first format doesn't take in a sealed page from a later one" with scenarios {
  with_store(() => {
    _ = output_of("load colony", lines_of(first_format_log()))
    later = files_in("colony")
    put_first_format_store()
    copy_in(later, :sealed, smallest_page, 2 * smallest_page)
    expect run_command(each("check colony", "set colony 0 egg"))
      == damage_report("sealed page 1 is newer than the header")
  })
}

test "check notices a header in the first format that's put back after an update" with scenarios {
  with_store(() => {
    put_first_format_store()
    older = files_in("colony")

    // These are at the store's latest time, so neither page is newer than the old header.
    _ = output_of("set colony 0 egg --at 1970-01-01T00:00:19Z")
    _ = output_of("set colony 6 egg --at 1970-01-01T00:00:19Z")
    copy_in(older, :current, 0, 4 * smallest_page)
    expect run_command("check colony") == damage_report("current page 9 is newer than the header")
  })
}

test "a writer doesn't cut off history on the word of an older header" with scenarios {
  with_busy_store(() => {
    older = files_in("colony")
    _ = output_of("load colony more")
    newest = files_in("colony")
    copy_in(older, :current, 0, smallest_page)
    expect run_command("set colony 20 egg").exit_code == 3
    copy_in(newest, :current, 0, smallest_page)
    expect output_of("history colony 20") == lines_of(model.history(busy_log(), 20))
  })
}

// Neither of these amendments changes a page that was there before it, so no digest can show this.
test "a header from before an amendment is reported, and no writer drops its pages" with scenarios {
  is_first = each(true, false)
  input = ["1", "2", "3", "4"].map(burrow => "2025-04-01 {burrow} {longest_status}\n")
  with_store(() => {
    write_file("more", "2025-05-01 20 egg\n")
    if not is_first { _ = output_of("amend colony", input[..2].join("")) }
    older = files_in("colony")
    _ = output_of("amend colony", input.join(""))
    copy_in(older, :current, 0, smallest_page)
    mixed = files_in("colony")
    expect run_command(
      each("check colony", "load colony more", "amend colony more", "rollback colony 0")
    ) == damage_report("current page {if is_first { 2 } else { 3 }} is newer than the header")
    expect files_in("colony") == mixed
  })
}

fn foreign_journal() -> CommandResult {
  damage_report("the journal doesn't belong to this state of the store")
}

test "older files that are copied in under a journal give no answer until that's removed"
    with scenarios {
  with_two_eggs(older => {
    leave_journal("set colony 901 'one egg' --at 2025-06-03")
    put_files("colony", StoreFiles { ..older, journal: files_in("colony").journal })
    expect_all_to_stop(foreign_journal())

    remove_file("colony/journal")
    expect output_of("show colony").count("vacant") == 1000 and totals().get("updates") == 1000
  })
}

// Each page that differs is as it was before a commit, as it is after, part of each, or garbled.
fn half_written(before: [u8], after: [u8], seed: u32) -> List<u8> {
  var rng = random.new(seed), contents = copy before
  contents.grow_to(before.size + rng.below(after.size - before.size + 1), 0)
  for start in 0..before.size by smallest_page {
    if before[start..start + smallest_page] == after[start..start + smallest_page] { continue }
    kind = rng.below(4)
    for at in start..start + [0, smallest_page, rng.below(64), 64][kind] {
      contents[at] = if kind == 3 { 0xee } else { after[at] }
    }
  }

  contents
}

// Whether a commit from `before` to `after` could leave these pages, were its header's write torn.
fn has_pages_between(found: [u8], before: [u8], after: [u8]) -> Bool {
  if not before.size <= found.size <= after.size { return false }
  for at in smallest_page..found.size by smallest_page {
    image = found[at..].first_items(smallest_page)
    if before.slice(at, at + smallest_page) != image and after[at..at + smallest_page] != image {
      return false
    }
  }

  true
}

// A commit that was cut off once its journal was saved, and then finished.
data Commit { before: StoreFiles, journal: List<u8>?, after: StoreFiles, answers: List<Text> }

// Has a load refused, which may leave sealed pages just where the next commit's will go.
fn litter(updates: [Update]) {
  others = updates.map(update => Update { ..update, status: longest_status })
  expect run_command("load colony", lines_of(others) + "cut").exit_code == 1
}

// Commits these updates to the colony, whose last commit left it as `before`.
fn commit_through_journal(before: StoreFiles, writer: Str, updates: [Update]) -> Commit {
  leave_journal("{writer} colony", lines_of(updates))
  journal = files_in("colony").journal
  _ = output_of("load colony")
  Commit { before, journal, after: files_in("colony"), answers: answers_of("colony") }
}

// Puts the commit's journal beside these files. It has to be finished there if it belongs, and to
// stop every command if it doesn't.
fn expect_verdict(commit: Commit, found: StoreFiles, belongs: Bool) {
  put_files("colony", StoreFiles { ..found, journal: commit.journal })
  if not belongs { return expect_all_to_stop(foreign_journal()) }

  expect answers_of("colony") == commit.answers
  _ = output_of("load colony")
  expect files_in("colony") == commit.after
}

fn with_garbled_header(store: StoreFiles) -> StoreFiles {
  var current = contents_of(store, :current)
  current[200] ^= 1
  StoreFiles { ..store, current }
}

// Tries the commit's journal beside each of these stores, and one that the commit left half
// written. Each is tried as it is, and with its header garbled.
fn expect_verdicts(commit: Commit, stores: [StoreFiles], seed: u32) {
  (before, after) = (contents_of(commit.before, :current), contents_of(commit.after, :current))
  torn = half_written(before, after, seed)
  for found in stores + [StoreFiles { ..commit.after, current: torn }] {
    current = contents_of(found, :current)
    is_own = [before, after, torn].has(current)
    could_be_torn = is_own or has_pages_between(current, before, after)
    has_sealed = has_pages_of(found, commit.after, :sealed)
    expect_verdict(commit, found, belongs: is_own and has_sealed)
    expect_verdict(commit, with_garbled_header(found), belongs: could_be_torn and has_sealed)
  }
}

// Draws some states of a store, commits on top of one, and tries that journal beside them all.
fn try_journal(log: [Update], seed: u32, is_first_format: Bool, writers: [Str]) {
  with_store(() => {
    states = drawn_states(log, seed, is_first_format, writers)
    before = states[seed % states.size]
    unused = log[most_drawn_updates..]
    put_files("colony", before)
    litter(unused)
    littered = files_in("colony")

    writer = writers[(seed >> 5) % writers.size]
    commit = commit_through_journal(before, writer, unused[..1 + seed % 8])
    _ = output_of("set colony 20 egg")
    expect_verdicts(commit, states + [littered, commit.after, files_in("colony")], seed)
  })
}

test "a journal is used with the state that it was written for, and with no other" (
  workload: Workload,
  seed: u32,
) with scenarios {
  log = later_log(if each(true, false) { workload } else { none }, seed)
  try_journal(log, seed, each(true, false), ["load"])
}

test "a journal is used with only its own state, with amendments too" (
  workload: Workload?,
  seed: u32,
  is_first_format: Bool,
) with scenarios {
  try_journal(later_log(workload, seed), seed, is_first_format, ["amend", "load"])
}

// This journal splits a page, whose first half is then just what the page was a revision earlier.
test "a journal is finished on an older state that a torn commit could also have left"
    with scenarios {
  try_journal(later_log(:one_burrow, 64), 64, false, ["amend", "load"])
}

test "a journal from before the first amendment isn't used, even if the header is garbled"
    with scenarios {
  with_store(() => {
    older = files_in("colony")
    leave_journal("set colony 7 egg --at 2025-05-01")
    journal = files_in("colony").journal
    put_files("colony", older)
    _ = output_of("amend colony", "2025-04-01 7 egg\n")
    current = with_garbled_header(files_in("colony")).current
    put_files("colony", StoreFiles { ..older, current, journal })
    expect_all_to_stop(foreign_journal())
  })
}

test "a journal in the first format isn't used once its store has had an update" with scenarios {
  with_store(() => {
    put_first_format_store()
    write_file("colony/journal", first_journal)
    _ = output_of("load colony", "2025-05-01 0 {longest_status}\n")
    write_file("colony/journal", first_journal)
    expect_all_to_stop(foreign_journal())

    // With the header garbled, only a page can show it.
    write_file("colony/current", concat([
      [0; smallest_page],
      contents_of(files_in("colony"), :current)[smallest_page..],
    ]))
    expect_all_to_stop(damage_report("current page 7 is newer than the header"))
  })
}

test "a journal still belongs if unused pages follow those of its current file" with scenarios {
  with_busy_store(() => {
    older = files_in("colony")
    _ = output_of("load colony more")
    copy_in(older, :current, 0, contents_of(older, :current).size)
    log = busy_log()[..12] + later_log(:rising, 1)
    leave_journal("load colony", lines_of(log))
    expect_answers_of(log)
  })
}

test "a garbled page isn't blamed on the journal, which mustn't be removed" with scenarios {
  with_two_eggs(_ => {
    leave_journal("set colony 7 chick --at 2025-06-03")
    var current = contents_of(files_in("colony"), :current)
    current[2 * default_page + 100] ^= 1
    write_file("colony/current", current)
    expect_all_to_stop(damage_report("current page 2 can't be read"))
  })
}
