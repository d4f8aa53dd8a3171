// Whether a store takes an update or a withdrawal. Every verdict and every `Refusal` is from here,
// and the callers only look up the facts and act on the answer.
import ./amendment { Action, Known, Request }
import ./notation
import ./page { Update }
import ./region { Time }

pub type Refusal =
  | conflict(recorded: Text)
  | emptied
  | withdrawn
  | backdated(latest: Time)
  | in_future
  | too_long(max_size: Int)
  | never_had
  | contradicted

pub fn Refusal.message(self) -> Text {
  match self {
    :conflict(recorded) => "the burrow already has another status for that moment: {recorded}"
    :emptied => "the burrow's status for that moment was withdrawn, so use amend to give it another"
    :withdrawn => "that update was withdrawn, so use amend to put it back"
    :backdated(latest) =>
      "the store already has a later update, at {notation.format_time(latest)}, so use amend"
    :in_future => "that time is in the future"
    :too_long(max_size) =>
      "the status is longer than the {max_size} bytes that this store's pages allow"
    :never_had => "the store never had that update, so it can't be withdrawn"
    :contradicted => "the input both adds and withdraws that update"
  }
}

// What becomes of a line that isn't refused. Only one that's accepted changes the store. The others
// are no error, so a command that was cut off can be run again.
pub type Verdict =
  | accepted
  | already_there    // it would add an update that stands
  | still_withdrawn  // its update was withdrawn, and stays so

pub data Limits { latest: Time?, now: Time, max_status_size: Int }

// Judges a new update. `recorded` is the status that the burrow already has for this exact time.
pub fn judge(update: Update, recorded: Str?, limits: Limits) -> Verdict {
  spec is_taken = recorded is not none
  spec is_backdated = limits.latest is some(newest) and update.time < newest

  // The past is never rewritten, and a mistyped year can't lock out the updates until then.
  claim if succeeds and result == :accepted {
    not is_taken and not is_backdated and update.time <= limits.now
  }

  // Nothing else is refused unless it's too long, and only an exact repeat is passed over.
  claim if not is_taken and not is_backdated and update.time <= limits.now {
    (succeeds and result == :accepted) == (update.status.size <= limits.max_status_size)
  }

  claim (succeeds and result == :already_there) == (recorded == update.status)
  claim if succeeds { result != :still_withdrawn }

  if recorded == update.status { return :already_there }
  if recorded is some(status) { fail Refusal.conflict(status) }
  if limits.latest is some(latest) and update.time < latest { fail Refusal.backdated(latest) }
  if update.time > limits.now { fail Refusal.in_future }
  if update.status.size > limits.max_status_size { fail Refusal.too_long(limits.max_status_size) }
  :accepted
}

// Judges an update from `set` or `load` whose burrow and moment have been amended.
pub fn judge_amended(update: Update, known: Known) -> Verdict {
  // It's never recorded, so it can't undo a correction.
  claim if succeeds { result != :accepted }

  if known.standing == update.status { return :already_there }
  if known.has_had { return :still_withdrawn }
  fail if known.standing is some(status) { Refusal.conflict(status) } else { Refusal.emptied }
}

// `set` has no counts to tell of a withdrawn update as `load` does, so it refuses one.
pub fn refuse_if_withdrawn(verdict: Verdict) {
  if verdict == :still_withdrawn { fail Refusal.withdrawn }
}

// `first` is what the first line of this `amend` that has the same update asked for.
pub fn refuse_if_contradicted(request: Request, first: Action) {
  if request.action != first { fail Refusal.contradicted }
}

// Judges a line of `amend`, for which no time is too early.
pub fn judge_request(request: Request, known: Known, now: Time, max_status_size: Int) -> Verdict {
  spec is_standing = known.standing == request.update.status

  // No moment gets a second status, and a mistyped year can't lock out the updates until then.
  claim if request.action == :add {
    (succeeds and result != :accepted) == is_standing
      and (succeeds and result == :accepted)
        == (known.standing is none
          and request.update.time <= now
          and request.update.status.size <= max_status_size)
  }

  // A withdrawal never takes away another status than its own, and a mistyped one is never ignored.
  claim if request.action == :withdraw {
    (succeeds and result == :accepted) == is_standing
      and (succeeds and result != :accepted) == (known.has_had and not is_standing)
  }

  if request.action == :add {
    return judge(request.update, known.standing, Limits { latest: none, now, max_status_size })
  }

  if known.standing == request.update.status { return :accepted }
  if not known.has_had { fail Refusal.never_had }
  :still_withdrawn
}
