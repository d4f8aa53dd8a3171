# burrows

`burrows` keeps the status of every burrow in a seabird colony, now and at every earlier moment. A
warden records what was seen, and can then ask how the colony stands, how it stood in an earlier
season, or what has happened to one burrow. The records are kept in a folder, which is called a
store.

## Recording and asking

Build the program with `stet build -o burrows`. Then make a store, record some updates and ask about
them:

    $ ./burrows init colony
    $ ./burrows set colony 12 'one egg' --at 2025-05-01
    $ printf '2025-05-02 3 vacant\n2025-07-01T09:30:00Z 12 chick\n' | ./burrows load colony
    2 recorded, 0 already there
    $ ./burrows show colony
    2025-05-02T00:00:00Z 3 vacant
    2025-07-01T09:30:00Z 12 chick
    $ ./burrows show colony --at 2025-06-01 --burrows 10-19
    2025-05-01T00:00:00Z 12 one egg
    $ ./burrows history colony 12
    2025-05-01T00:00:00Z 12 one egg
    2025-07-01T09:30:00Z 12 chick

An update is a time, a burrow's number and a status, which is a line of text. A time is written as
above (RFC 3339), and a date alone means its midnight in UTC. `set` records one update, as of now
unless you give a time. `load` records a notebook of them, from a file or standard input, and each
line needs its line end. Both take updates only in time order.

`./burrows --help` lists every command. The exit code is 1 if a command is refused, 2 for a wrong
command line, 3 if the store or backup is damaged, and 4 if a file can't be read or written.

## Backing up and restoring

    $ ./burrows backup colony --to backup
    $ ./burrows restore colony --from backup

**Both commands replace any store in the folder that they copy to, without asking.** So a restore
drops every update since the backup. A backup is a separate store, which you can query like any
other, and it can be restored even if the store is damaged or lost. If there's nothing to copy, or
it's damaged, the command fails and changes nothing. `./burrows check colony` looks for damage at
any time.

Never delete a `journal` or a `copy.checked` from a store. They hold the work of a command that was
cut off, and the next command that writes will finish it.

## Correcting the record

`amend` adds updates however late they are, and withdraws those whose lines begin with `- `. To
correct a status, withdraw it and then add the right one:

    $ printf -- '- 2025-05-01 12 one egg\n2025-05-01 12 two eggs\n' | ./burrows amend colony
    revision 1: 1 added, 1 withdrawn, 0 passed over
    $ ./burrows show colony --at 2025-05-01
    2025-05-01T00:00:00Z 12 two eggs
    $ ./burrows show colony --at 2025-05-01 --revision 0
    2025-05-01T00:00:00Z 12 one egg
    $ ./burrows rollback colony 0
    1 put back, 1 taken out

Each `amend` that changes something makes the next revision, and `revisions` lists them. With
`--revision N`, `show` and `history` leave out the later ones. `rollback colony N` takes back every
amendment after revision N. If that changes anything it's a revision too, and can itself be rolled
back.

`load` passes over an update that was withdrawn, and counts it as "still withdrawn". `set` refuses
one. Only `amend` or a rollback can put it back.

## Limits

- A wrong late date, as from a fast clock, goes on blocking earlier updates by `set` and `load` even
  after it's withdrawn. Until that date they need `amend`.
- A store is a tree of pages, which `pages` lists. A full page moves its past to a sealed page if
  more than a share of its entries are superseded, and otherwise divides its burrows. `init` takes
  `--share`, which is 50% by default, and `--page-size`, which is 4096 bytes. A low share keeps the
  present compact, but 0 can take many times the space: 158 MB against 4 MB, for 80,000 updates
  going round 125 burrows.
- Don't copy a store's files by hand. An interrupted copy can mix intact pages from different days,
  and only `check` is sure to notice that. Other commands may answer wrongly with no warning, or add
  updates, but `check` goes on failing until the store is restored. Nothing notices a whole older
  `current` file beside a longer `sealed`, which opens as the older store.
- The checks for damage guard against accidents, and not against forgery.
- With 20,000 burrows and two million updates, the load takes about 3 s and the store 100 MB. After
  500 amendments of 1,000 lines, the whole colony prints in about 0.1 s, a backup or a restore takes
  about 1 s, and rolling them all back takes 2 s.

## What's proved, and what's only tested

The proofs cover the program's inner rules, for one command at a time and a store of any size. They
suppose that the store was well formed when it was opened, and that the disk gives back what was
written. They don't rule out an error or a panic in place of an answer. It's only tested that each
command reads its input, hands those rules the right values, refuses nothing that they allow and
prints their answers, and that the next command finds what the last one saved. For that, whole
stores are compared with a plain list of updates. All that `revisions`, `pages` and `check` report
is only tested too.

- **`show` gives each burrow's status at the moment that you ask for, and `history` lists each
  update once, oldest first.** Both are proved for the updates from `set` and `load`. So are the
  rules that lay one burrow's amendments over those. Storing and finding amendments, linking a
  withdrawal to the update before it, and putting amended burrows together into a colony are only
  tested.
- **A figure for a moment before the store's latest update can be had again, from its moment and its
  revision.** It's proved that no split changes an answer, that no new update or later revision
  changes such a figure, and that no update or amendment changes a sealed page in memory. That
  earlier amendments are kept, and that saving one overwrites no updates, is only tested.
- **`set` and `load` take a new update just when it's in time order, isn't in the future, isn't too
  long, and is its burrow's only one for that moment.** This is proved for a moment that hasn't been
  amended, and so is `amend`'s rule for a single line, which has no time order. Working out the
  facts for that rule, acting on it, and refusing input that both adds and withdraws an update are
  only tested.
- **Loading an old notebook undoes no correction.** It's proved that `set` and `load` record nothing
  at or before the store's latest update until they have looked for amendments to that burrow and
  moment, and found none. Nor do they call an update recorded or already there if they found it
  withdrawn. Finding amendments and adding up `load`'s counts are only tested.
- **A rollback gives back the answers of its revision.** This is proved for any one burrow and
  moment. Finding what was recorded for each, going through them all and counting the changes are
  only tested.
- **A full page splits by time just when its superseded entries exceed the share, or it has no
  burrows to divide.** This is proved, as is that no page is overfilled and the splitting ends,
  though that says nothing about speed. That the tree stays shallow is only tested. A command that
  needed a 257th level would panic, and save nothing.
- **A command saves all of its changes or none, and what it reported as saved is never lost.** It's
  proved that `set`, `load`, `amend` and `rollback` save once, before they report success, and never
  after storing an update has failed. They're proved to overwrite no page until their journal is on
  disk, and to keep the journal until the pages are. It's also proved that every changed page of
  updates goes into the journal, and decodes to what was written. The rest is only tested, by
  simulated kills, power cuts and failing disks, and by killing real commands. So is the rule that
  commands which run at once take turns.
- **A backup or a restore happens whole or not at all.** It's proved that neither makes a folder
  until a `check` has passed, and that the copy takes effect only after it has been written, another
  `check` has passed and it has been synced. That those checks are of the right folders, what the
  copy holds, and what a kill or a power cut leaves are only tested.
- **Damage is reported, and a healthy store never is.** Each page's checksum is checked whenever
  it's read from disk. It's proved that no bytes can crash the decoding of a page of updates, and
  that a journal isn't used until it has passed the test of whether it belongs. That these checks
  give the right verdict is only tested, as is that stores and journals in the program's first
  format still open.
- **No update in a notebook is skipped or half recorded.** It's proved that the rule for a line
  skips only blank lines and comments, and no comment that hides another line. That input which is
  cut off never records part of a status is only tested.

`stet prove` checks the proofs, and `stet test --scripts` runs the tests, including the examples on
this page. [NOTES.md](NOTES.md) has the finer rules.
