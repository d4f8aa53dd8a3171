// An amendment adds or withdraws one update, for `amend` or `rollback`. This says what amendments
// do to a burrow's answers, and which ones take others back.
//
// The tree of updates only ever has those that `set` and `load` *recorded*. Amendments are kept
// beside it, and laid over its answers. Nothing is recorded for a moment once that has been
// amended, so the last amendment to a moment settles it.
part proofs/amendment

import ./page { Update }
import ./region { Burrow, Time, unbounded }

pub type Revision = Size

pub type Action = add | withdraw

// An amendment that's asked for, by a line of `amend` or by a rollback.
pub data Request { action: Action, update: Update }

// `previous` is the time of the burrow's last recorded update before the withdrawn one, which can't
// change any more. It saves searching the tree once for each update in a run of withdrawn ones.
pub type Effect = added | withdrawn(previous: Time?)

pub data Amendment { burrow: Burrow, time: Time, status: Text, revision: Revision, effect: Effect }

// Amendments are kept in order of this. Those that share it are in the order that they were made.
pub type Place = (Burrow, Time)

pub fn Amendment.place(self) -> Place { (@burrow, @time) }

// One revision can do no more at a place than withdraw an update and then add another.
pub fn Amendment.precedes(self, other: Amendment) -> Bool {
  if @burrow != other.burrow { return @burrow < other.burrow }
  if @time != other.time { return @time < other.time }
  if @revision != other.revision { return @revision < other.revision }
  @effect != :added and other.effect == :added
}

pub fn Amendment.update(self) -> Update { Update { time: @time, burrow: @burrow, status: @status } }

// What a store knows about an update's burrow and moment.
pub data Known {
  standing: Text?,  // the status that it has now
  has_had: Bool,    // whether it has ever had this update's status
}

// `recorded` and `amendments` are all that there is for one burrow and moment.
pub fn known(recorded: Str?, amendments: [Amendment], status: Str) -> Known {
  standing: Str? = match amendments.last() {
    some(last) => if last.effect == :added { last.status } else { none }
    none => recorded
  }

  Known { standing, has_had: recorded == status or amendments.any(each => each.status == status) }
}

// Returns the updates that stand at a revision. All three lists are one burrow's, oldest first.
pub fn history(recorded: [Update], amendments: [Amendment], revision: Revision) -> List<Update> {
  spec is_in_time_order = is_oldest_first(recorded) and are_one_burrows(amendments)
  claim if is_in_time_order { is_oldest_first(result) }
  claim every update: Update {
    if is_in_time_order {
      result.has(update) == stands(update, recorded, amendments, revision)
    }
  }

  var standing = List<Update>(), next = 0
  for at, amendment in amendments {
    invariant if is_in_time_order {
      has_merged(standing, recorded, next, amendments, at, revision)
    }

    if amendment.revision > revision { continue }
    while next < recorded.size and recorded[next].time <= amendment.time {
      invariant if is_in_time_order {
        has_merged(standing, recorded, next, amendments, at, revision)
      }

      standing.push(recorded[next])
      next += 1
    }

    if standing.last()?.time == amendment.time { _ = standing.pop() }
    if amendment.effect == :added { standing.push(amendment.update()) }
  }

  standing.extend(recorded[next..])
  standing
}

// Returns the requests that would take the store's `latest` revision back to an earlier one, with
// any withdrawal first. The lists have all that there is for one burrow and moment.
pub fn reversal(
  recorded: [Update],
  amendments: [Amendment],
  latest: Revision,
  earlier: Revision,
) -> List<Request> {
  spec is_in_time_order = is_oldest_first(recorded) and are_one_burrows(amendments)

  // It adds just what stood then and doesn't now, and withdraws just the opposite, each once.
  claim if is_in_time_order { is_reversal(result, recorded, amendments, latest, earlier) }
  claim if is_in_time_order {
    every j in 0..result.size, i in 0..j {
      result[i].update != result[j].update
        and (result[i].action == :withdraw or result[j].action == :add)
    }
  }

  // Once its requests are the next revision, the same updates stand as did at the earlier one.
  claim every amended: List<Amendment>, update: Update {
    if is_in_time_order and has_carried_out(amended, amendments, result, latest) {
      stands(update, recorded, amended, latest + 1) == stands(update, recorded, amendments, earlier)
    }
  } by {
    reversal_restores(recorded, amendments, amended, result, latest, earlier, update)
  }

  standing = history(recorded, amendments, latest)
  wanted = history(recorded, amendments, earlier)
  taken_out = standing.filter(update => not wanted.has(update))
  put_back = wanted.filter(update => not standing.has(update))
  taken_out.map(update => Request { action: :withdraw, update })
    + put_back.map(update => Request { action: :add, update })
}

pub type Standing = added(Update) | recorded(Time) | nothing

// Finds the last update of `history`, given only the time of the last one that was recorded.
pub fn last_standing(
  last_recorded: Time?,
  amendments: [Amendment],
  revision: Revision,
) -> Standing {
  claim every updates: List<Update> {
    if are_one_burrows(amendments)
        and is_linked_to(amendments, updates)
        and is_last_before(last_recorded, updates, unbounded) {
      is_last_standing(result, updates, amendments, revision)
    }
  }

  var recorded = last_recorded, emptied: Time? = none
  for at, amendment in reverse amendments {
    invariant every updates: List<Update> {
      if are_one_burrows(amendments)
          and is_linked_to(amendments, updates)
          and is_last_before(last_recorded, updates, unbounded) {
        is_empty_from(emptied else unbounded, updates, amendments, at, revision)
          and is_last_before(recorded, updates, emptied else unbounded)
      }
    }

    if amendment.revision > revision or amendment.time == emptied { continue }
    if recorded is some(time) and amendment.time < time { break }
    :withdrawn(previous) = amendment.effect else return :added(amendment.update())
    recorded = previous
    emptied = amendment.time
  }

  if recorded is some(time) { :recorded(time) } else { :nothing }
}
