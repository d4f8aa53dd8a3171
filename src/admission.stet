// Which updates a store accepts.
import ./amendment { Known, Request }
import ./notation
import ./page { Update }
import ./region { Time }

pub type Refusal =
  | conflict(recorded: Text)
  | emptied
  | withdrawn
  | backdated(latest: Time)
  | in_future
  | too_long(max_size: Int)
  | never_had
  | contradicted

pub fn Refusal.message(self) -> Text {
  match self {
    :conflict(recorded) => "the burrow already has another status for that moment: {recorded}"
    :emptied => "the burrow's status for that moment was withdrawn, so use amend to give it another"
    :withdrawn => "that update was withdrawn, so use amend to put it back"
    :backdated(latest) =>
      "the store already has a later update, at {notation.format_time(latest)}, so use amend"
    :in_future => "that time is in the future"
    :too_long(max_size) =>
      "the status is longer than the {max_size} bytes that this store's pages allow"
    :never_had => "the store never had that update, so it can't be withdrawn"
    :contradicted => "the input both adds and withdraws that update"
  }
}

// A repeat is already in the store. It's no error, so a command that was cut off can be run again.
pub type Verdict = accept | repeat | refuse(Refusal)

pub data Limits { latest: Time?, now: Time, max_status_size: Int }

// `recorded` is the status that the burrow already has for this exact time.
pub fn judge(update: Update, recorded: Str?, limits: Limits) -> Verdict {
  spec is_taken = recorded is not none
  spec is_backdated = limits.latest is some(newest) and update.time < newest

  // The past is never rewritten, and a mistyped year can't lock out the updates until then.
  claim if result == :accept {
    not is_taken and not is_backdated and update.time <= limits.now
  }

  // Nothing else is refused unless it's too long, and only an exact repeat is passed over.
  claim if not is_taken and not is_backdated and update.time <= limits.now {
    (result == :accept) == (update.status.size <= limits.max_status_size)
  }

  claim (result == :repeat) == (recorded == update.status)

  if recorded is some(status) {
    return if status == update.status { :repeat } else { :refuse(:conflict(status)) }
  }

  if limits.latest is some(latest) and update.time < latest { return :refuse(:backdated(latest)) }
  if update.time > limits.now { return :refuse(:in_future) }
  if update.status.size > limits.max_status_size {
    return :refuse(:too_long(limits.max_status_size))
  }

  :accept
}

// Judges a line of `amend`, for which no time is too early.
pub fn judge_request(request: Request, known: Known, now: Time, max_status_size: Int) -> Verdict {
  spec is_standing = known.standing == request.update.status

  // No moment gets a second status, and a mistyped year can't lock out the updates until then.
  claim if request.action == :add {
    (result == :repeat) == is_standing
      and (result == :accept)
        == (known.standing is none
          and request.update.time <= now
          and request.update.status.size <= max_status_size)
  }

  // A withdrawal never takes away another status than its own, and a mistyped one is never ignored.
  claim if request.action == :withdraw {
    (result == :accept) == is_standing
      and (result == :repeat) == (known.has_had and not is_standing)
  }

  if request.action == :add {
    return judge(request.update, known.standing, Limits { latest: none, now, max_status_size })
  }

  if known.standing == request.update.status { return :accept }
  if known.has_had { :repeat } else { :refuse(:never_had) }
}
