// Stores whose pages are each intact, but come from different states, as a copy by hand can leave.
import random
import server/scenarios { run_command, write_file }
import ../model { Workload }
import ../page { Update }
import ../page_format
import ../sizes { default_page, longest_status, smallest_page }
import ./helpers/by_hand {
  StoreFile, StoreFiles, contents_of, copy_in, files_in, has_pages_of, put_files,
}
import ./helpers/commands { damage_report, lines_of, output_of }
import ./helpers/states { drawn_states, later_log }
import ./helpers/stores {
  busy_log, first_format_log, first_latest, with_busy_store, with_store, with_two_eggs,
}

type Copied = one_page | first_pages | some_pages | whole_file

// Copies some of a file from another state into the colony. Only the pages that differ count.
fn mix_in(source: StoreFiles, file: StoreFile, copied: Copied, seed: u32) {
  (from, to) = (contents_of(source, file), contents_of(files_in("colony"), file))
  if copied == :whole_file { return write_file(file.path, from) }

  var rng = random.new(seed)
  offsets = List
    .filled_by(min(from.size, to.size) / smallest_page, number => smallest_page * number)
    .filter(at => from[at..at + smallest_page] != to[at..at + smallest_page])
  chosen = rng.choice(offsets) else return
  for at in offsets {
    is_copied = match copied {
      :one_page => at == chosen
      :first_pages => at <= chosen
      else => rng.below(2) == 0
    }

    if is_copied { copy_in(source, file, at, at + smallest_page) }
  }
}

// Whether a state's pages are followed by amendments, which its header doesn't know of.
fn hides_amendments(store: StoreFiles, state: StoreFiles) -> Bool {
  (found, known) = (contents_of(store, :current), contents_of(state, :current))
  next = found[known.size..].first_items(smallest_page)
  page_format.kind_of(next, known.size / smallest_page) == :amendments
}

fn is_state(store: StoreFiles, state: StoreFiles) -> Bool {
  StoreFile.all.all(file => has_pages_of(store, state, file)) and not hides_amendments(store, state)
}

// `check` has to pass just if the colony is one of these states, before and after some updates.
// A panic fails the test too.
fn expect_lasting_verdict(states: [StoreFiles], writers: [Str]) {
  before = files_in("colony")
  exit_code = if states.any(state => is_state(before, state)) { 0 } else { 3 }

  expect run_command("check colony").exit_code == exit_code
  for at, (delay, burrow) in [(0, 3), (5, 20), (10, 0), (15, 20), (20, 45), (120, 20)] {
    update = Update { time: first_latest + delay, burrow, status: "x" }
    writer = writers[at % writers.size]
    expect run_command("{writer} colony", lines_of([update])).exit_code is 0 | 1 | 3
  }

  expect run_command("check colony").exit_code == exit_code

  // Only a `current` that's whole can show that a page isn't in use.
  if not states.any(state => has_pages_of(before, state, :current)) {
    after = files_in("colony")
    expect has_pages_of(after, before, :sealed)
    expect contents_of(after, :current).size >= contents_of(before, :current).size
  }
}

fn try_mixtures(log: [Update], seed: u32, is_first_format: Bool, writers: [Str]) {
  with_store(() => {
    states = drawn_states(log, seed, is_first_format, writers)
    source = states[seed % states.size]
    for target in states {
      for file in StoreFile.all {
        for copied in Copied.all {
          put_files("colony", target)
          mix_in(source, file, copied, seed)
          expect_lasting_verdict(states, writers)
        }
      }
    }
  })
}

test "check notices a page from an older state, even after the lost egg is set again"
    with scenarios {
  with_two_eggs(older => {
    copy_in(older, :current, 2 * default_page, 3 * default_page)
    expect output_of("history colony 900") == "2025-05-01T00:00:00Z 900 vacant\n"
    mismatch = damage_report("the current pages aren't the ones that the header was written with")
    expect run_command("check colony") == mismatch
    _ = output_of("set colony 900 'one egg' --at 2025-06-02")
    expect run_command("check colony") == mismatch
  })
}

test "check notices sealed pages that differ only in a past status" with scenarios {
  log = first_format_log()
  with_store(() => {
    empty = files_in("colony")
    _ = output_of("load colony", lines_of(log).replace(log[1].status, "x".repeat(40)))
    twin = files_in("colony")
    put_files("colony", empty)
    _ = output_of("load colony", lines_of(log))
    write_file("colony/sealed", contents_of(twin, :sealed))
    expect run_command("check colony")
      == damage_report("the sealed pages aren't the ones that the header was written with")
  })
}

test "an older header is reported, by check and by an update that it lets in" with scenarios {
  with_two_eggs(older => {
    copy_in(older, :current, 0, default_page)
    expect run_command(each("set colony 7 chick --at 2025-05-15", "check colony"))
      == damage_report("current page 3 is newer than the header")
  })
}

test "a writer doesn't cut off history on the word of an older header" with scenarios {
  with_busy_store(() => {
    older = files_in("colony")
    _ = output_of("load colony more")
    newest = files_in("colony")
    copy_in(older, :current, 0, smallest_page)
    expect run_command("set colony 20 egg").exit_code == 3
    copy_in(newest, :current, 0, smallest_page)
    expect output_of("history colony 20") == lines_of(model.history(busy_log(), 20))
  })
}

// Neither of these amendments changes a page that was there before it, so no digest can show this.
test "a header from before an amendment is reported, and no writer drops its pages" with scenarios {
  is_first = each(true, false)
  input = ["1", "2", "3", "4"].map(burrow => "2025-04-01 {burrow} {longest_status}\n")
  with_store(() => {
    write_file("more", "2025-05-01 20 egg\n")
    if not is_first { _ = output_of("amend colony", input[..2].join("")) }
    older = files_in("colony")
    _ = output_of("amend colony", input.join(""))
    copy_in(older, :current, 0, smallest_page)
    mixed = files_in("colony")
    expect run_command(
      each("check colony", "load colony more", "amend colony more", "rollback colony 0")
    ) == damage_report("current page {if is_first { 2 } else { 3 }} is newer than the header")
    expect files_in("colony") == mixed
  })
}

test "check passes just the mixtures that are one state, whatever updates follow" (
  workload: Workload,
  seed: u32,
) with scenarios {
  log = later_log(if each(true, false) { workload } else { none }, seed)
  try_mixtures(log, seed, each(true, false), ["load"])
}

test "check passes just the mixtures that are one state, with amendments too" (
  workload: Workload?,
  seed: u32,
  is_first_format: Bool,
) with scenarios {
  try_mixtures(later_log(workload, seed), seed, is_first_format, ["amend", "load"])
}
