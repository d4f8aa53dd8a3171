// What a store answers at a revision: the recorded updates, with the amendments laid over them.
import ./amendment { Amendment, Revision }
import ./amendment_tree
import ./files { Damaged }
import ./header { Header }
import ./page { Update }
import ./pager { Pager }
import ./query
import ./region { Burrow, Interval, Time, all_burrows, only }
import ./snapshot { Snapshot }

pub data NoSuchRevision { latest: Revision }

// Returns the revision that was asked for, or else the store's latest.
pub fn choose(settings: Header, asked: Int?) -> Revision {
  latest = settings.revision()
  chosen = asked else return latest
  if not 0 <= chosen <= latest { fail NoSuchRevision { latest } }
  chosen
}

// Returns the amendments of each revision, from the first on.
pub fn changes(edit store: Pager) -> List<List<Amendment>> {
  var groups = amendment_tree.of_burrows(edit store, all_burrows).group_by(each => each.revision)
  List.filled_by(store.header.revision(), before => {
    groups.swap_remove(before + 1) else fail Damaged { problem: "revision {before + 1} is missing" }
  })
}

// Returns each of a burrow's updates that stands, oldest first.
pub fn history(edit store: Pager, burrow: Burrow, revision: Revision) -> List<Update> {
  claim every disk: Snapshot {
    if succeeds and store.is_sound(disk) { amendment.is_oldest_first(result) }
  }

  recorded = query.history(edit store, burrow)
  if revision == 0 { return recorded }
  amendment.history(recorded, amendment_tree.of_burrows(edit store, only(burrow)), revision)
}

// Returns the update that's in force for an amended burrow, given the recorded one that would be.
fn in_force(
  edit store: Pager,
  recorded: Update?,
  amendments: [Amendment],
  time: Time,
  revision: Revision,
) -> Update? {
  so_far = amendments[..amendments.partition_point(each => each.time <= time)]
  match amendment.last_standing(recorded?.time, so_far, revision) {
    :added(update) => update
    :recorded(since) if since == recorded?.time => recorded
    :recorded(since) => query.colony_at(edit store, only(amendments[0].burrow), since).pop()
    :nothing => none
  }
}

// Returns the update that was in force at a time for each of these burrows that had one, in order.
pub fn colony_at(
  edit store: Pager,
  burrows: Interval,
  time: Time,
  revision: Revision,
) -> List<Update> {
  recorded = query.colony_at(edit store, burrows, time)
  if revision == 0 { return recorded }

  amendments = amendment_tree.of_burrows(edit store, burrows)
  var colony = Map.of(recorded, update => (update.burrow, update))
  for own in amendments.chunks_by(each => each.burrow) {
    burrow = own[0].burrow
    if in_force(edit store, colony.swap_remove(burrow), own, time, revision) is some(update) {
      colony[burrow] = update
    }
  }

  colony.values().sorted_by(update => update.burrow)
}
