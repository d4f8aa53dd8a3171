# Reviews

## 2027-01-09, after `rollback`

I found no bug in the program, and one in README.md's instructions for a backup.

### Bug: a second backup isn't the one that's restored

These are README.md's commands, with the backup taken twice:

    burrows init colony
    burrows set colony 1 egg --at 2025-05-01
    flock -s colony cp -R colony backup
    burrows set colony 1 chick --at 2025-06-01
    flock -s colony cp -R colony backup
    flock colony sh -c 'rm -f colony/journal && cp backup/* colony'
    burrows history colony 1

It should list `egg` and `chick`, since both were there at the last backup, which succeeded. It lists
only `egg`, and `check` passes. The only sign is that the restore says `omitting directory
'backup/colony'` and exits with 1, after it has overwritten the store. The newer backup is still in
that folder.

### For the owner to decide

README.md or NOTES.md allows each of these, but they could hurt a user. I saw each one, worst first.

1. **After a rollback, `load` says "already there" of updates that aren't shown.** Give
   `2025-05-01 1 egg` to `amend` by mistake, run `rollback STORE 0`, and `load` the same line. That
   prints `0 recorded, 1 already there`, and `show` prints nothing. `set` exits with 0 in the same way.
   If the `load` came before the rollback, the update goes too, though the ticket and README.md say that
   updates from `set` and `load` stay. Only `amend` or another rollback brings it back. Should `set` and
   `load` record such an update, or at least say that it's withdrawn?
2. **A rollback doesn't take back a wrong date.** After `set STORE 1 egg --at 2025-05-01`, amend with
   `2026-05-01 1 chick` and roll back to 0. `set STORE 1 chick --at 2025-06-01` is refused, as "the store
   already has a later update", which `show` and `history` don't list. Every update before that date now
   needs `amend`, so a later rollback can take it out.
3. **A file whose lines end in CR alone is skipped whole if it starts with a comment.** For
   `# notebook\r2025-05-01 12 one egg\r`, `load` prints `0 recorded, 0 already there` and exits with 0.
   `amend` skips it too. Should it be refused?
4. **An older page from an interrupted copy gives wrong answers with exit 0.** I set `egg`, amended
   once, withdrew `egg`, and put back the page of amendments from before that. `show` listed `egg`, and
   `rollback STORE 0` printed `0 put back, 1 taken out`, where 1 should be put back. Only `check` failed.
5. **With a whole older `current`, any writer cuts the newer history off `sealed`.** `check` passed, and
   then a rollback that printed `0 put back, 0 taken out` cut that file from 16,896 bytes to 4,864.
6. **A correction that's cut off between its two lines withdraws the status and adds none.** `amend`
   exits with 0, and only its counts tell. Running the whole file again mends it.

### What I tried

- 400 random stores of 40 loads, amendments and rollbacks each, against my own model. They had small
  pages, shares from 0 to 100, ties, the longest statuses, the highest burrows and times before 1970.
- A kill, an I/O error and a full disk at each file operation of `load`, `amend` and `rollback`, and then
  the same command again. Also 1,500 garbled or shortened files, and 400 commands, twelve at a time.
- Odd times, statuses, revisions and paths, links, a store inside a store, `history` piped into `load`
  and `amend`, closed and full outputs, and a rollback in a store of the first format.
- Speed on six shapes of 300,000 updates, at three page sizes and three shares. Also two million updates
  all withdrawn, and then rolled back three times. No command took over 4 s.
- I didn't try a power cut, or a clock that's set back.
