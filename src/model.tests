// A plain list of updates, oldest first, which answers what the tree should.
import random
import ./page { Update }
import ./sizes { longest_status_size }

pub fn colony_at(log: [Update], time: Int) -> List<Update> {
  var in_force = Map<Int, Update>()
  for update in log {
    if update.time <= time { in_force[update.burrow] = update }
  }

  in_force.values().sorted_by(update => update.burrow)
}

pub fn history(log: [Update], burrow: Int) -> List<Update> {
  log.filter(update => update.burrow == burrow)
}

pub table Workload | burrow_count: Int {
  one_burrow       | 1
  scattered        | 40
  one_busy_burrow  | 40
  rising           | 60
  falling          | 60
}

// Makes updates that fit the smallest pages. Many share their time with other burrows' updates.
pub fn random_log(workload: Workload, seed: u32, size: Size) -> List<Update> {
  var rng = random.new(seed), log = List<Update>(), time = -20, updated_now = Set<Int>()
  for step in 0..size {
    burrow = match workload {
      :one_burrow | :scattered => rng.below(workload.burrow_count)
      :one_busy_burrow => if rng.below(3) == 0 { rng.below(workload.burrow_count) } else { 20 }
      :rising => step % workload.burrow_count
      :falling => (size - step) % workload.burrow_count
    }

    if updated_now.has(burrow) or rng.below(4) == 0 {
      time += 1 + rng.below(2)
      updated_now = Set()
    }

    _ = updated_now.add(burrow)
    status = "{step}".pad_end(rng.below(longest_status_size + 1), '.')
    log.push(Update { time, burrow, status })
  }

  log
}

pub data Line { is_withdrawal: Bool, update: Update }

// A store that can be amended. Each revision has the lines that changed something.
pub data Store { loaded: List<Update> = [], revisions: List<List<Line>> = [] }

// What a command prints, or the number of the line that it refuses.
pub type Outcome = printed(Text) | refused(Int)

fn apply(edit log: List<Update>, line: Line) {
  if line.is_withdrawal { log.retain(each => each != line.update) } else { log.push(line.update) }
}

// The log that there would be if every update that stands had arrived on time, and no other had.
pub fn Store.log(self, revision: Size) -> List<Update> {
  var log = copy @loaded
  for lines in @revisions[..revision] {
    for line in lines { apply(edit log, line) }
  }

  log.sorted_by(update => update.time)
}

pub fn Store.ever_had(self) -> List<Update> {
  @loaded + @revisions.flat_map(lines => lines.map(line => line.update))
}

fn has_moment(log: [Update], update: Update) -> Bool {
  log.any(each => each.burrow == update.burrow and each.time == update.time)
}

pub fn Store.load(edit self, updates: [Update]) -> Outcome {
  standing = @log(@revisions.size)
  var had = @ever_had(), recorded = List<Update>(), there = 0, withdrawn = 0
  for at, update in updates {
    if had.has(update) {
      if standing.has(update) or recorded.has(update) { there += 1 } else { withdrawn += 1 }
      continue
    }

    if has_moment(had, update) or had.any(each => each.time > update.time) {
      return :refused(at + 1)
    }

    had.push(update)
    recorded.push(update)
  }

  @loaded.extend(recorded)
  third = if withdrawn == 0 { "" } else { ", {withdrawn} still withdrawn" }
  :printed("{recorded.size} recorded, {there} already there{third}\n")
}

pub fn describe(revision: Int, changes: [Line]) -> Text {
  withdrawn = changes.count(line => line.is_withdrawal)
  "revision {revision}: {changes.size - withdrawn} added, {withdrawn} withdrawn"
}

pub fn Store.amend(edit self, lines: [Line]) -> Outcome {
  had = @ever_had()
  var log = @log(@revisions.size), changes = List<Line>()
  for at, line in lines {
    if lines[..at].has(Line { ..line, is_withdrawal: not line.is_withdrawal }) {
      return :refused(at + 1)
    }

    if line.is_withdrawal {
      if not had.has(line.update) { return :refused(at + 1) }
      if not log.has(line.update) { continue }
    } else {
      if log.has(line.update) { continue }
      if has_moment(log, line.update) { return :refused(at + 1) }
    }

    apply(edit log, line)
    changes.push(line)
  }

  if not changes.is_empty() { @revisions.push(changes) }
  :printed("{describe(@revisions.size, changes)}, {lines.size - changes.size} passed over\n")
}

// Returns what the command prints.
pub fn Store.rollback(edit self, revision: Size) -> Text {
  (before, after) = (@log(@revisions.size), @log(revision))
  var changes = List<Line>()
  for update in before {
    if not after.has(update) { changes.push(Line { is_withdrawal: true, update }) }
  }

  taken_out = changes.size
  for update in after {
    if not before.has(update) { changes.push(Line { is_withdrawal: false, update }) }
  }

  if not changes.is_empty() { @revisions.push(changes) }
  "{changes.size - taken_out} put back, {taken_out} taken out\n"
}

// Makes lines for three burrows at times before `end`. Most of them are for a moment that has had
// an update, and some would be refused.
pub fn Store.random_lines(self, edit rng: random.Rng, end: Int) -> List<Line> {
  had = @ever_had()
  var lines = List<Line>()
  for _ in 0..=rng.below(4) {
    status = "{rng.below(3)}".repeat(1 + (longest_status_size - 1) * rng.below(2))
    fresh = Update { time: rng.below(end), burrow: rng.below(3), status }
    known = rng.choice(had) else fresh
    newest = rng.choice(colony_at(@log(@revisions.size), end)) else fresh
    corrected = Update { ..known, status }
    lines.extend(match rng.below(10) {
      0..=1 => [Line { is_withdrawal: false, update: fresh }]
      2 => [Line { is_withdrawal: false, update: known }]
      3..=4 => [Line { is_withdrawal: true, update: known }]
      5..=6 => [Line { is_withdrawal: true, update: newest }]
      7..=8 => [
        Line { is_withdrawal: true, update: known },
        Line { is_withdrawal: false, update: corrected },
      ]
      else => [Line { is_withdrawal: rng.below(2) == 0, update: corrected }]
    })
  }

  lines
}
