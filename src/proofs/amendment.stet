// Which updates stand at a revision.
part of amendment

pub spec fn is_in_order(amendments: [Amendment]) -> Bool {
  every j in 0..amendments.size, i in 0..j { amendments[i].precedes(amendments[j]) }
}

pub spec fn is_oldest_first(updates: [Update]) -> Bool {
  every j in 0..updates.size, i in 0..j { updates[i].time < updates[j].time }
}

spec fn are_one_burrows(amendments: [Amendment]) -> Bool {
  is_in_order(amendments) and every each in amendments { each.burrow == amendments[0].burrow }
}

// Whether a moment was amended after the revision `since`, and no later than `revision`.
spec fn is_amended(amendments: [Amendment], time: Int, since: Int, revision: Int) -> Bool {
  any each in amendments { each.time == time and since < each.revision <= revision }
}

spec fn adds(amendment: Amendment, update: Update) -> Bool {
  amendment.effect == :added
    and amendment.burrow == update.burrow
    and amendment.time == update.time
    and amendment.status == update.status
}

// An update stands if it was recorded or added, and its moment hasn't been amended since.
pub spec fn stands(
  update: Update,
  recorded: [Update],
  amendments: [Amendment],
  revision: Int,
) -> Bool {
  (recorded.has(update) and not is_amended(amendments, update.time, -1, revision))
    or any each in amendments {
      adds(each, update)
        and each.revision <= revision
        and not is_amended(amendments, update.time, each.revision, revision)
    }
}

// Whether `standing` is the history that the first `next` updates and `done` amendments make, and
// none of the rest comes before its end.
spec fn has_merged(
  standing: [Update],
  recorded: [Update],
  next: Int,
  amendments: [Amendment],
  done: Int,
  revision: Int,
) -> Bool {
  0 <= next <= recorded.size
    and 0 <= done <= amendments.size
    and is_oldest_first(standing)
    and (every update: Update {
      standing.has(update) == stands(update, recorded[..next], amendments[..done], revision)
    })
    and (every i in next..recorded.size {
      (every update in standing { update.time < recorded[i].time }) and every j in 0..done {
        amendments[j].revision > revision or amendments[j].time < recorded[i].time
      }
    })
    and every j in done..amendments.size {
      every update in standing { update.time <= amendments[j].time }
    }
}

// Whether `last` is the latest time before `end` of any of these updates.
spec fn is_last_before(last: Time?, recorded: [Update], end: Int) -> Bool {
  (every update in recorded {
    update.time >= end or (last is some(time) and update.time <= time)
  })
    and if last is some(time) {
      time < end and any update in recorded { update.time == time }
    } else {
      true
    }
}

// Whether each withdrawal knows the recorded update that comes before it.
spec fn is_linked_to(amendments: [Amendment], recorded: [Update]) -> Bool {
  every each in amendments {
    if each.effect is :withdrawn(previous) { is_last_before(previous, recorded, each.time) }
  }
}

// Whether nothing stands from `start` on, and the amendments from `at` on are all for such times.
spec fn is_empty_from(
  start: Int,
  recorded: [Update],
  amendments: [Amendment],
  at: Int,
  revision: Int,
) -> Bool {
  0 <= at <= amendments.size
    and (every update: Update {
      if stands(update, recorded, amendments, revision) { update.time < start }
    })
    and (every i in 0..at { amendments[i].time <= start })
    and every i in at..amendments.size {
      amendments[i].revision > revision or amendments[i].time >= start
    }
}

// Whether this is an update that stands, and none that stands is later.
spec fn is_last_standing(
  found: Standing,
  recorded: [Update],
  amendments: [Amendment],
  revision: Int,
) -> Bool {
  match found {
    :added(last) => stands(last, recorded, amendments, revision) and every update: Update {
      if stands(update, recorded, amendments, revision) { update.time <= last.time }
    }
    :recorded(time) => (any last in recorded {
      last.time == time and stands(last, recorded, amendments, revision)
    })
      and every update: Update {
        if stands(update, recorded, amendments, revision) { update.time <= time }
      }
    :nothing => every update: Update { not stands(update, recorded, amendments, revision) }
  }
}

// Whatever is amended or recorded later, the same updates stand at a revision for the times before
// the store's latest. `tree.record` claims that it records nothing earlier than that.
pub proof fn published_figures_last(
  recorded: [Update],
  amendments: [Amendment],
  later_recorded: [Update],
  later_amendments: [Amendment],
  revision: Revision,
  latest: Time,
) {
  require every update: Update {
    if update.time < latest { later_recorded.has(update) == recorded.has(update) }
  }

  require every each in amendments { later_amendments.has(each) }
  require every each in later_amendments { amendments.has(each) or each.revision > revision }
  claim every update: Update {
    if update.time < latest {
      stands(update, later_recorded, later_amendments, revision)
        == stands(update, recorded, amendments, revision)
    }
  }
}

// Whether these lines ask for just the differences between two revisions.
spec fn is_reversal(
  requests: [Request],
  recorded: [Update],
  amendments: [Amendment],
  latest: Int,
  earlier: Int,
) -> Bool {
  every request: Request {
    spec stands_now = stands(request.update, recorded, amendments, latest)
    spec stood = stands(request.update, recorded, amendments, earlier)
    requests.has(request) == (stood != stands_now and stood == (request.action == :add))
  }
}

pub spec fn carries_out(amendment: Amendment, request: Request) -> Bool {
  (amendment.effect == :added) == (request.action == :add)
    and amendment.burrow == request.update.burrow
    and amendment.time == request.update.time
    and amendment.status == request.update.status
}

// Whether `amended` has the amendments up to `latest`, and these lines as the revision after it.
spec fn has_carried_out(
  amended: [Amendment],
  amendments: [Amendment],
  requests: [Request],
  latest: Int,
) -> Bool {
  (every each in amendments { each.revision <= latest and amended.has(each) })
    and (every request in requests {
      any each in amended { each.revision == latest + 1 and carries_out(each, request) }
    })
    and every each in amended {
      amendments.has(each)
        or (each.revision == latest + 1 and any request in requests { carries_out(each, request) })
    }
}

proof fn one_stands_at_a_time(recorded: [Update], amendments: [Amendment], revision: Int) {
  require is_oldest_first(recorded) and are_one_burrows(amendments)
  claim every one: Update, other: Update {
    if one.time == other.time
        and stands(one, recorded, amendments, revision)
        and stands(other, recorded, amendments, revision) {
      one == other
    }
  }
}

proof fn reversal_restores(
  recorded: [Update],
  amendments: [Amendment],
  amended: [Amendment],
  requests: [Request],
  latest: Int,
  earlier: Int,
  update: Update,
) {
  require is_oldest_first(recorded) and are_one_burrows(amendments) and latest >= 0
  require is_reversal(requests, recorded, amendments, latest, earlier)
  require has_carried_out(amended, amendments, requests, latest)

  spec will_stand = stands(update, recorded, amended, latest + 1)
  spec stands_now = stands(update, recorded, amendments, latest)
  spec stood = stands(update, recorded, amendments, earlier)
  claim will_stand == stood

  spec addition = Request { action: :add, update }
  spec withdrawal = Request { action: :withdraw, update }
  prove requests.has(addition) == (stood and not stands_now)
  prove requests.has(withdrawal) == (stands_now and not stood)
  if any request in requests { request.update.time == update.time } {
    // The new revision settles this moment. It has no line there if an update stands at both.
    prove will_stand == requests.has(addition)
    one_stands_at_a_time(recorded, amendments, earlier)
    prove not (stood and stands_now)
  }
}
