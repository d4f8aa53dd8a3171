// Draws several states of one store, for the tests of mixtures and of journals.
import random
import ../../model { Workload }
import ../../page { Update }
import ./by_hand { StoreFiles, files_in, put_files }
import ./commands { lines_of, output_of }
import ./stores { first_latest, put_first_format_store }

// Updates that can follow those of the store in the first format, whose latest was to burrow 20.
// With no workload they all share its time, so no page of theirs has a later one than any header.
pub fn later_log(workload: Workload?, seed: u32) -> List<Update> {
  log = if workload is some(chosen) {
    model.random_log(chosen, seed, 60)
  } else {
    List.filled_by(60, at => Update { time: -20, burrow: (seed + 7 * at) % 60, status: "egg" })
  }

  log
    .map(update => Update { ..update, time: first_latest + 20 + update.time })
    .filter(update => update.time > first_latest or update.burrow != 20)
}

// The most updates that each step of `drawn_states` takes from its log.
const step_sizes = [2, 20, 1, 20, 4]
pub const most_drawn_updates = step_sizes.sum()

// Some states of one store, each made by one of the `writers` on top of an earlier one. So of any
// two, one may be the older, or they may have parted ways.
pub fn drawn_states(
  log: [Update],
  seed: u32,
  is_first_format: Bool,
  writers: [Str],
) -> List<StoreFiles> {
  if is_first_format {
    put_first_format_store()
    _ = output_of("load colony")  // This drops its uncommitted pages, which are no part of a state.
  }

  var rng = random.new(seed), states: List<StoreFiles> = [files_in("colony")], done = 0
  for step, most in step_sizes {
    put_files("colony", states[max(rng.below(states.size), rng.below(states.size))])
    size = 1 + rng.below(most)
    writer = writers[(seed >> step) % writers.size]
    _ = output_of("{writer} colony", lines_of(log[done..done + size]))
    done += size
    states.push(files_in("colony"))
  }

  states
}
