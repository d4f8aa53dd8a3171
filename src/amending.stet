// Makes a revision for `amend` or `rollback`.
import ./admission { Verdict }
import ./amendment { Action, Amendment, Effect, Place, Request, Revision }
import ./amendment_tree
import ./page { Update }
import ./page_format
import ./pager { Pager }
import ./query
import ./region { Time, all_burrows, only }
import ./snapshot { Snapshot }
import ./tree

// The amendments so far. The store isn't changed until they have all been made.
pub type Draft {
  asked: Map<Update, Action> = Map(),
  made: Map<Place, List<Amendment>> = Map(),
  pub readonly passed_over: Size = 0,
}

pub fn Draft.new() -> Draft { Draft {} }

// Returns the time of the burrow's last recorded update before this one.
fn previous_time(edit store: Pager, update: Update) -> Time? {
  query.colony_at(edit store, only(update.burrow), update.time - 1).pop()?.time
}

// Drafts a change that's known to be allowed.
fn Draft.push(edit self, edit store: Pager, request: Request) {
  claim store.has_only_read_since(old store)
  claim if succeeds {
    @made.get((request.update.burrow, request.update.time))?.last() is some(made)
      and amendment.carries_out(made, request)
      and made.revision == store.header.revision() + 1
  }

  Request { action, update } = request
  effect: Effect = match action {
    :add => :added
    :withdraw => :withdrawn(previous_time(edit store, update))
  }

  @made.get_or_insert((update.burrow, update.time), []).push(Amendment {
    burrow: update.burrow,
    time: update.time,
    status: update.status,
    revision: store.header.revision() + 1,
    effect,
  })
}

// Takes the next line, or fails with the reason for refusing it. `now` is the time on the clock.
pub fn Draft.take_line(edit self, edit store: Pager, request: Request, now: Time) {
  claim store.has_only_read_since(old store)

  Request { action, update } = request
  admission.refuse_if_contradicted(request, @asked.get_or_insert(update, action))

  place: Place = (update.burrow, update.time)
  var earlier = amendment_tree.at(edit store, place)
  if @made.get(place) is some(drafted) { earlier.extend(drafted) }

  recorded = tree.recorded_at(edit store, update.burrow, update.time)
  known = amendment.known(recorded?.status, earlier, update.status)
  max_status_size = page_format.max_status_size(store.header.page_size)
  match admission.judge_request(request, known, now, max_status_size) {
    :accepted => @push(edit store, request)
    :already_there | :still_withdrawn => @passed_over += 1
  }
}

// Drafts what takes back every amendment after a revision. Its requests aren't judged, since the
// store has had each of their updates, even if the clock has been set back before them.
pub fn rollback(edit store: Pager, revision: Revision) -> Draft {
  claim store.has_only_read_since(old store)

  var draft = Draft()
  for own in amendment_tree.of_burrows(edit store, all_burrows).chunks_by(each => each.place()) {
    if own.all(each => each.revision <= revision) { continue }
    found = tree.recorded_at(edit store, own[0].burrow, own[0].time)
    recorded: List<Update> = if found is some(update) { [update] } else { [] }
    for request in amendment.reversal(recorded, own, store.header.revision(), revision) {
      draft.push(edit store, request)
    }
  }

  draft
}

// Adds the draft to the store as its next revision, unless it changes nothing. Returns its changes.
pub fn Draft.finish(self, edit store: Pager) -> List<Amendment> {
  // No page of updates changes, whether it's sealed or not, and they still make a sound tree.
  claim every disk: Snapshot {
    identical(store.pages(disk), (old store).pages(disk))
      and (not store.agrees_with(disk) or not (old store).is_sound(disk) or store.is_sound(disk))
  }

  // The store's latest never goes back, so a moment that was before it stays so.
  claim snapshot.latest_of(store.header) >= snapshot.latest_of((old store).header)
  claim if succeeds {
    every each in result { each.time <= snapshot.latest_of(store.header) }
  }

  amendments = @made.values().join([])
  newest = amendments.map(each => each.time).max() else return []

  // A withdrawn update has already counted toward the latest, so only an added one can move it.
  store.set_latest(max(newest, store.header.latest else newest))
  amendment_tree.add_revision(edit store, amendments)
  amendments
}
