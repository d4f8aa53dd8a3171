const egg = Update { time: 10, burrow: 7, status: "egg" }
const chick = Update { time: 20, burrow: 7, status: "chick" }
const hatching = Update { time: 15, burrow: 7, status: "hatching" }
const two_eggs = Update { time: 10, burrow: 7, status: "two eggs" }

fn made(revision: Revision, update: Update, effect: Effect) -> Amendment {
  Amendment { burrow: update.burrow, time: update.time, status: update.status, revision, effect }
}

// These are for a burrow that had the egg and the chick recorded.
const amendments: List<Amendment> = [
  made(2, egg, :withdrawn(none)),
  made(2, two_eggs, :added),
  made(5, two_eggs, :withdrawn(none)),
  made(1, hatching, :added),
  made(4, hatching, :withdrawn(10)),
  made(3, chick, :withdrawn(10)),
  made(6, chick, :added),
]

test "a history has the amendments up to its revision" {
  expect List.filled_by(7, revision => history([egg, chick], amendments, revision)) == [
    [egg, chick],
    [egg, hatching, chick],
    [two_eggs, hatching, chick],
    [two_eggs, hatching],
    [two_eggs],
    [],
    [chick],
  ]
}

test "a late update holds only until the next, and a withdrawal lets the one before hold on" {
  expect List.filled_by(7, revision => last_standing(chick.time, amendments, revision)) == [
    :recorded(chick.time),
    :recorded(chick.time),
    :recorded(chick.time),
    :added(hatching),
    :added(two_eggs),
    :nothing,
    :added(chick),
  ]

  expect last_standing(chick.time, amendments[3..], 4) == :recorded(egg.time)
  expect last_standing(none, [], 0) == :nothing
}

fn add(update: Update) -> Request { Request { action: :add, update } }

fn withdraw(update: Update) -> Request { Request { action: :withdraw, update } }

test "a correction is reversed by withdrawing the new status and then adding the old" {
  expect reversal([egg], amendments[..2], 2, 1) == [withdraw(two_eggs), add(egg)]
  expect reversal([egg], amendments[..3], 6, 1) == [add(egg)]
  expect reversal([egg], amendments[..3], 6, 2) == [add(two_eggs)]
  expect reversal([egg], amendments[..3], 6, 5).is_empty()
}

test "changes that cancel out need no reversal" {
  expect reversal([], amendments[3..4], 1, 0) == [withdraw(hatching)]
  expect reversal([], amendments[3..5], 6, 0).is_empty()
  expect reversal([chick], amendments[5..], 6, 2).is_empty()
  expect reversal([chick], amendments[5..], 6, 3) == [withdraw(chick)]
}
