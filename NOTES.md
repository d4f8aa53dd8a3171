# Notes

## Open questions
None.

## Rules that must always hold
1. Asking about a past moment gives the same answer before and after any split or kill, and only an
   amendment or a rollback changes the answer for a moment before the store's latest update. For such a
   moment, `show --revision N` gives the same answer for good, whatever is loaded, amended or rolled
   back afterwards.
2. At any revision, a burrow's history lists each update that stands exactly once, oldest first, however
   often it was copied, and `show` agrees with it at every moment.
3. A full page splits by time when its superseded entries exceed the chosen share, and otherwise by key.
   One that has no keys to divide (a single burrow, or a single current child) splits by time.
4. An update, an amendment or a rollback that was acknowledged is never lost, and a command that is cut
   off saves all of its changes or none. A withdrawn update still counts in the revisions that had it.
   Only a restore drops what was acknowledged, by replacing the whole store, sealed pages and all.
5. A sealed page never changes, not even for an amendment or a rollback.
6. Garbled or missing bytes are reported, and never give a wrong answer.
7. Cutting the input of `load` or `amend` short never records or withdraws a status that the whole input
   doesn't have.
8. If `check` passes a store, it holds just what it held after some one command. Only one in the first
   format is taken on trust, until its next update.
9. A journal is used only with the state of the store that it was written for. With any other, each
   command but `init` and `restore` exits with 3, gives no answer and changes no file.
10. A store that was only killed, or lost power, is never called damaged.
11. Straight after `rollback STORE N`, `show` at every moment, and every burrow's `history`, print what
    they printed with `--revision N` just before.
12. A restore gives the store just as it was at the last backup that succeeded, or else fails and changes
    nothing in it. A backup or a restore that's cut off leaves all of the old state or all of the new.
13. If `set` succeeds, its update stands. So does each one that `load` counts as recorded or already
    there.
14. Loading an old notebook again undoes no correction.

## Other rules

### Input
- A burrow is a number from 0 to 2^63 - 2. It's shown only while one of its updates stands.
- A status is trimmed, can't be blank or have control characters, and has to fit in a page twice.
  That allows 2,002 bytes in the default pages, and 82 in the smallest.
- Times are kept to the microsecond, and a leap second counts as the second after it. A query for a
  future moment gives the present.
- A revision is written in digits alone. One that doesn't exist yet exits with 1, however large it
  is.
- `load` and `amend` hold their whole input in memory, and report its first bad line. They skip
  blank lines and comments, which start with `#` and needn't be UTF-8 as other lines must.
- A line ends with LF or CR LF, and lines are counted by LF. A last line with no end is refused,
  even a repeat, unless it's blank or a comment. Any comment is refused if a CR after its `#` is
  followed by anything but spaces, tabs, form feeds and CRs. A cut just after a line end can't be
  noticed.

### Updates and amendments
- The store's latest update is the latest that it has ever had for any burrow, even one that `amend`
  added or that has been withdrawn. `set` and `load` refuse an earlier one, and point to `amend`.
  They can still change the answer for that moment or a later one, in every revision.
- A new update may not be later than the machine's clock, as a mistyped year would block all others.
  If the clock is set back, `set` and `load` refuse new updates until it has caught up. `show`, a
  withdrawal and a rollback work whatever it says.
- Several burrows may be updated at the same moment, but one burrow has one status for each moment.
  `set` and `load` pass over an update that stands, even one that was put back, so a `load`, or a
  `set` with `--at`, can safely be run again. They refuse a new status for a moment that has ever
  had one.
- An update that a rollback took out is like any withdrawn one. It's "still withdrawn" to `load`
  even if its moment has another status now. `load` counts each line once, repeats included, and
  leaves that third count off when it's 0.
- `amend` takes its lines in turn. It passes over adding an update that stands and withdrawing one
  that's withdrawn. It refuses to add a second status for a moment, to withdraw what the store never
  had, and the later of two lines that add and withdraw the same update, even if either would be
  passed over. A tab will do for the space after a withdrawal's `-`.
- `--revision N` has every update from `set` or `load` that it doesn't withdraw, whenever that was
  recorded.
- After a rollback to N, updates from `set` and `load` stay unless revision N has them withdrawn.
  One that `amend` added first, after revision N, goes even if a `set` or `load` has since repeated
  it. A corrected status counts once as put back and once as taken out.
- `revisions` and `check` count what a rollback put back as added, and what it took out as
  withdrawn. The updates that `check` counts are those from `set` and `load`, withdrawn or not. It
  and `pages` tell of amendments only if the store has some, after all their other lines.

### Pages and files
- The share counts entries, not bytes. It and the page size are fixed by `init`. In an index page, a
  child counts as superseded only if it ended by the start of the oldest current one. A split by key
  is at the middle burrow.
- Queries read through a journal or a `copy.checked`, and leave it for the next writer.
- A writer waits for all other commands on its store, and a query waits only for a writer. A waiting
  writer doesn't go before new queries, so it waits for as long as they keep overlapping. If files
  are copied in by hand during a `load`, which ignores the lock, the load succeeds and the store is
  damaged.
- A command keeps to the folder that it opened, even if that is renamed or a link to it is changed.
  The folder may be reached through a link, but the files in it can't be links.
- If a commit fails after its journal is saved, the command exits with 4 and says that its updates
  are saved. After any other exit with 4 they may be saved or not.
- A command that's refused or cut off may leave unused pages at the end of `sealed`, and so does a
  whole older `current` that's copied in. The next writer drops them, but first reads all of
  `current`, and exits with 3 if that doesn't match its header.

### Damage and older formats
- A store is damaged if `current` is there without `sealed`, or is missing beside a journal or a
  `sealed` that isn't empty. `init` won't use such a folder. One with only an empty `sealed` has no
  store.
- A command exits with 3 if it reads a current page that's newer than the header, a page that isn't
  the one that its parent expects, or amendments that are out of order. `check` and every writer
  also do so if a page of amendments comes just after the last that the header counts, as when an
  older `current` is copied in without cutting the file short. Only `check` and `pages` look at the
  order of a page of updates, and for gaps between its children. The digests that tell two states
  apart have 64 bits.
- While there's a journal, each command first reads all of `current` and the pages that were sealed
  for that journal. So damage there stops every command, and a journal doesn't belong to a store
  whose `current` was already a mixture. Older sealed pages are left to `check`. A journal that
  doesn't belong stops commands until it's removed or the store is restored.
- A journal in the first format is taken on trust, unless its store's header or a page is newer than
  it. The first update to a store in that format reads all of its pages, and exits with 3 if one is
  damaged. No program from before `amend` can open a store that this one has made or changed,
  amended or not.

### Backup and restore
- They lock the folder that they copy as a query does, and the other as a writer does. They make
  that other folder if it's missing, but not those above it, and leave alone any files there that
  aren't the store's. They exit with 1 if both are one folder, as through a link. The copy includes
  any updates that were still in a journal.
- A file that they replace keeps its permissions. A new file or folder gets those of its original,
  less the umask, and its owner can always write to it.
- They need room for the copy beside what it replaces. One that's killed may leave `copy.unchecked`
  behind, which nothing reads and the next one removes. That name and `copy.checked` are the
  program's own in any folder with a store or a backup.
- Once their copy has taken effect they exit with 0, with a warning if its files couldn't be moved
  into place. One that exits with an error hasn't taken effect, unless the disk also refused to take
  it back.
