# Notes

## Open questions
None.

## Rules that must always hold
1. Asking about a past moment gives the same answer before and after any split or kill, and only an
   amendment or a rollback changes the answer for a moment before the store's latest update. For such a
   moment, `show --revision N` gives the same answer for good, whatever is loaded, amended or rolled
   back afterwards.
2. At any revision, a burrow's history lists each update that stands exactly once, oldest first, however
   often it was copied, and `show` agrees with it at every moment.
3. A full page splits by time when its superseded entries exceed the chosen share, and otherwise by key.
   One that has no keys to divide (a single burrow, or a single current child) splits by time.
4. An update, an amendment or a rollback that was acknowledged is never lost, and a command that is cut
   off saves all of its changes or none. A withdrawn update still counts in the revisions that had it.
   Only a restore drops what was acknowledged, by replacing the whole store, sealed pages and all.
5. A sealed page never changes, not even for an amendment or a rollback.
6. Garbled or missing bytes are reported, and never give a wrong answer.
7. Cutting the input of `load` or `amend` short never records or withdraws a status that the whole input
   doesn't have.
8. If `check` passes a store, it holds just what it held after some one command. Only one in the first
   format is taken on trust, until its next update.
9. A journal is used only with the state of the store that it was written for. With any other, each
   command but `init` and `restore` exits with 3, gives no answer and changes no file.
10. A store that was only killed, or lost power, is never called damaged.
11. Straight after `rollback STORE N`, `show` at every moment, and every burrow's `history`, print what
    they printed with `--revision N` just before.
12. A restore gives the store just as it was at the last backup that succeeded, or else fails and changes
    nothing in it. A backup or a restore that's cut off leaves all of the old state or all of the new.
13. If `set` succeeds, its update stands. So does each one that `load` counts as recorded or already
    there.
14. Loading an old notebook again undoes no correction.

## Other rules
- `set` and `load` refuse a late observation, and point to `amend`: an update may not be earlier than the
  store's latest one, whichever burrow that was for. One that `amend` added counts as the latest too,
  even once it's withdrawn.
- An answer is final only for moments before the store's latest update. `set --at` can still change
  it for that moment or a later one, in every revision.
- Several burrows may be updated at the same moment, but one burrow has one status for each moment. To
  correct a status, withdraw it with `amend` and then add the right one. `set` and `load` refuse any
  other status for a burrow and moment that has ever had one.
- `set` and `load` pass over an update that stands, with the same time, burrow and status, even one that
  was put back. So a `load`, or a `set` with `--at`, can safely be run again.
- An update that the store has had, and that doesn't stand, is "still withdrawn" to `load` even if its
  moment has another status now, and `set` refuses it. `load` counts each line once, repeats included,
  and leaves that third count off when it's 0.
- `amend` takes its lines in turn, at any times. It passes over adding an update that stands and
  withdrawing one that's withdrawn. It refuses to add a second status for a moment, to withdraw what the
  store never had, and the later of two lines that add and withdraw the same update, even if either
  would be passed over. A withdrawal begins with `-` and a space or a tab.
- Only an `amend` or a `rollback` that changes something makes a revision. `--revision N` leaves out
  later amendments, but has every update from `set` or `load` that it doesn't withdraw, whenever that
  was recorded.
- A rollback is one more amendment, and erases none. `revisions` and `check` count what it put back as
  added, and what it took out as withdrawn. It puts an update back whatever the clock says.
- An update that a rollback took out is like any withdrawn one: it still counts toward the store's
  latest, and only `amend` or another rollback can give its moment a status again.
- A revision is written in digits alone. One that doesn't exist yet exits with 1, however large it is.
- An update may not be later than the machine's clock, as a mistyped year would block all others. One
  that the store already has can be withdrawn whatever the clock says.
- If the clock is set back, `show` still gives every burrow's latest status, but new updates are
  refused until it has caught up.
- Times are kept to the microsecond, and a leap second counts as the second after it.
  A query for a future moment gives the present.
- A burrow is a number from 0 to 2^63 - 2. It appears with its first update, and isn't shown if they
  have all been withdrawn.
- A status is trimmed, can't be blank or have control characters, and has to fit in a page twice. That
  allows 2,002 bytes in the default pages, and 82 in the smallest.
- `load` and `amend` skip blank lines and those that start with `#`, which needn't be UTF-8 as the others
  must. They hold their whole input in memory. A line ends with LF or CR LF, and not with CR alone.
- They refuse a comment in which a CR after the `#` is followed by anything but spaces, tabs, form feeds
  and CRs, even if it's the last line. Lines are counted by LF.
- They refuse input whose last line has no line end, even a repeat, unless that line is blank or a
  comment. An earlier bad line is reported first. A cut just after a line end can't be noticed.
- The share counts entries, not bytes. It and the page size are fixed by `init`.
- In an index page, a child counts as superseded if it ended by the start of the oldest current child,
  since only those can move to a sealed page.
- A writer waits for all other commands on its store, and a query waits only for a writer. A waiting
  writer doesn't go before new queries, so it waits for as long as they keep overlapping.
- A writer doesn't look out for programs that ignore the lock. If files are copied in by hand during a
  `load`, the load succeeds and the store is left damaged.
- `backup` and `restore` lock the folder that they copy as a query does, and the other as a writer does.
  They replace any store there without asking, and leave other files alone. They make that folder if it's
  missing, but not those above it. They exit with 1 if both are one folder, as through a link.
- A file that they replace keeps its permissions. A new file or folder gets those of its original, less
  the umask, and its owner can always write to it.
- They need room for the copy beside what it replaces. One that's killed may leave `copy.unchecked`
  behind, which nothing reads and the next one removes. That name and `copy.checked` are the program's
  own in any folder with a store or a backup.
- Once their copy has taken effect they exit with 0, with a warning if its files couldn't be moved into
  place. One that exits with an error hasn't taken effect, unless the disk also refused to take it back.
- A command keeps to the folder that it opened, even if that is renamed or a link to it is changed.
  The folder may be reached through a link, but the files in it can't be links.
- If a commit fails after its journal is saved, the command exits with 4 and says that its updates
  are saved. The next writer finishes it. After any other exit with 4 they may be saved or not.
- Once a store's header and pages are from different states, no update makes `check` pass it. Other
  commands exit with 3 if they read a current page that's newer than the header.
- While there's a journal, each command first reads all of `current` and the pages that were sealed for
  that journal. So damage there stops every command, and a journal doesn't belong to a store whose
  `current` was already a mixture. Older sealed pages are left to `check`. A journal in the first format
  is taken on trust, unless its store's header or a page is newer than it.
- A whole older `current` beside a longer `sealed` opens as the older store, and the next writer drops
  the rest of `sealed`.
- If a page of amendments comes just after the last that the header counts, as when an older `current`
  is copied in without cutting the file short, `check` and every writer exit with 3.
- The first update to a store in the first format reads all of its pages once, and exits with 3 if one
  is damaged. From then on, the program that wrote that format can't open it.
- The program from before `amend` can't open a store that this one has made or changed, amended or not.
- A store is damaged if `current` is there without `sealed`, or is missing beside a journal or a
  `sealed` that isn't empty. `init` won't use such a folder. One with only an empty `sealed` has no
  store.
- A command that's refused or cut off may leave unused pages at the end of `sealed`, until the next
  writer drops them. That first reads all of `current`, and exits with 3 if it doesn't match its
  header.
- `pages` and `check` tell of amendments only if the store has some, after all their other lines. The
  updates that `check` counts are those from `set` and `load`, withdrawn or not.
