// A plain list of updates, oldest first, which answers what the tree should.
import random
import ./page { Update }

pub fn colony_at(log: [Update], time: Int) -> List<Update> {
  var in_force = Map<Int, Update>()
  for update in log {
    if update.time <= time { in_force[update.burrow] = update }
  }

  in_force.values().sorted_by(update => update.burrow)
}

pub fn history(log: [Update], burrow: Int) -> List<Update> {
  log.filter(update => update.burrow == burrow)
}

pub table Workload | burrow_count: Int {
  one_burrow       | 1
  scattered        | 40
  one_busy_burrow  | 40
  rising           | 60
  falling          | 60
}

// Makes updates with statuses of up to 82 bytes. Many share their time with other burrows' updates.
pub fn random_log(workload: Workload, seed: u32, size: Size) -> List<Update> {
  var rng = random.new(seed), log = List<Update>(), time = -20, updated_now = Set<Int>()
  for step in 0..size {
    burrow = match workload {
      :one_burrow | :scattered => rng.below(workload.burrow_count)
      :one_busy_burrow => if rng.below(3) == 0 { rng.below(workload.burrow_count) } else { 20 }
      :rising => step % workload.burrow_count
      :falling => (size - step) % workload.burrow_count
    }

    if updated_now.has(burrow) or rng.below(4) == 0 {
      time += 1 + rng.below(2)
      updated_now = Set()
    }

    _ = updated_now.add(burrow)
    log.push(Update { time, burrow, status: "{step}".pad_end(rng.below(83), '.') })
  }

  log
}
