# Reviews

## 2027-01-09, after `rollback`

I found no bug in the program, and one in README.md's instructions for a backup.

### Bug: a second backup isn't the one that's restored

These are README.md's commands, with the backup taken twice:

    burrows init colony
    burrows set colony 1 egg --at 2025-05-01
    flock -s colony cp -R colony backup
    burrows set colony 1 chick --at 2025-06-01
    flock -s colony cp -R colony backup
    flock colony sh -c 'rm -f colony/journal && cp backup/* colony'
    burrows history colony 1

It should list `egg` and `chick`, since both were there at the last backup, which succeeded. It lists
only `egg`, and `check` passes. The only sign is that the restore says `omitting directory
'backup/colony'` and exits with 1, after it has overwritten the store. The newer backup is still in
that folder.

### For the owner to decide

README.md or NOTES.md allows each of these, but they could hurt a user. I saw each one, worst first.

1. **After a rollback, `load` says "already there" of updates that aren't shown.** Give
   `2025-05-01 1 egg` to `amend` by mistake, run `rollback STORE 0`, and `load` the same line. That
   prints `0 recorded, 1 already there`, and `show` prints nothing. `set` exits with 0 in the same way.
   If the `load` came before the rollback, the update goes too, though the ticket and README.md say that
   updates from `set` and `load` stay. Only `amend` or another rollback brings it back. Should `set` and
   `load` record such an update, or at least say that it's withdrawn?
2. **A rollback doesn't take back a wrong date.** After `set STORE 1 egg --at 2025-05-01`, amend with
   `2026-05-01 1 chick` and roll back to 0. `set STORE 1 chick --at 2025-06-01` is refused, as "the store
   already has a later update", which `show` and `history` don't list. Every update before that date now
   needs `amend`, so a later rollback can take it out.
3. **A file whose lines end in CR alone is skipped whole if it starts with a comment.** For
   `# notebook\r2025-05-01 12 one egg\r`, `load` prints `0 recorded, 0 already there` and exits with 0.
   `amend` skips it too. Should it be refused?
4. **An older page from an interrupted copy gives wrong answers with exit 0.** I set `egg`, amended
   once, withdrew `egg`, and put back the page of amendments from before that. `show` listed `egg`, and
   `rollback STORE 0` printed `0 put back, 1 taken out`, where 1 should be put back. Only `check` failed.
5. **With a whole older `current`, any writer cuts the newer history off `sealed`.** `check` passed, and
   then a rollback that printed `0 put back, 0 taken out` cut that file from 16,896 bytes to 4,864.
6. **A correction that's cut off between its two lines withdraws the status and adds none.** `amend`
   exits with 0, and only its counts tell. Running the whole file again mends it.

### What I tried

- 400 random stores of 40 loads, amendments and rollbacks each, against my own model. They had small
  pages, shares from 0 to 100, ties, the longest statuses, the highest burrows and times before 1970.
- A kill, an I/O error and a full disk at each file operation of `load`, `amend` and `rollback`, and then
  the same command again. Also 1,500 garbled or shortened files, and 400 commands, twelve at a time.
- Odd times, statuses, revisions and paths, links, a store inside a store, `history` piped into `load`
  and `amend`, closed and full outputs, and a rollback in a store of the first format.
- Speed on six shapes of 300,000 updates, at three page sizes and three shares. Also two million updates
  all withdrawn, and then rolled back three times. No command took over 4 s.
- I didn't try a power cut, or a clock that's set back.

## 2027-01-09, a second look

I found two more ways for README.md's backup line to succeed without making a backup, and one small bug
in the program. The first review's bug is still there.

### Bug 1: the backup of a store that's reached through a link is only another link

NOTES.md allows the folder to be a link. These are README.md's commands for a backup and a restore:

    burrows init disk/colony
    ln -s disk/colony colony
    burrows set colony 1 egg --at 2025-05-01
    flock -s colony cp -R colony backup
    burrows check backup
    burrows set colony 1 wrong --at 2025-06-01
    flock colony sh -c 'rm -f colony/journal && cp backup/* colony'
    burrows show colony

It should print `egg`, since the backup and its `check` both exited with 0. It prints `wrong`. `backup`
is a link to the live store, so nothing was ever copied, and whatever damages the store damages that too.
The first sign is at the restore, which says "are the same file" and exits with 1.

By then the restore has removed the store's only journal. I killed a `set` just after it had written
the header, and the store still passed `check` and showed that update. After the restore line, the
update was gone and `check` exited with 3, with no backup to go to.

### Bug 2: the backup of a store that isn't there succeeds

Run `flock -s colony cp -R colony backup` where there's no `colony`, as a nightly job in the wrong folder
would. It should fail, since there's nothing to copy. It prints nothing, exits with 0, and leaves two
empty files, `colony` and `backup`.

### Bug 3, a small one: a comment that isn't UTF-8 has the whole input refused

    printf '# Sk\363mer\n2025-05-01 3 egg\n' | burrows load colony
    printf '2025-05-01 3 egg\n# Sk\303' | burrows amend colony

The first has a heading in Latin-1, and the second is cut off inside a letter of its last comment. Each
should take the update, since NOTES.md says that lines which start with `#` are skipped, and that a
last comment needs no line end. Each says "the line isn't UTF-8", exits with 1 and saves nothing. If
that's wanted, NOTES.md should say so.

### For the owner to decide

The spec or NOTES.md allows both of these.

1. **One `set` while the clock is fast blocks `set` and `load` until that date.** With the clock ten years
   ahead, I ran `set STORE 1 chick`. With the clock right again, `set` was refused, as "the store already
   has a later update, at 2037-01-08…". It still was after I withdrew that update. So for ten years every
   update needs `amend`, and a rollback can take it out. Should there be a way to recover?
2. **A share of 0 can take hundreds of times the space.** I loaded 80,000 updates of `vacant`, going round
   125 burrows. That took 158 MB with `--share 0`, and 4 MB by default. With 2,045 burrows and
   `--page-size 65536` it took 2.4 GB against 4 MB, and `check` took 34 s. Those numbers of burrows just
   fill a page, which is a bad case. The share can't be changed later. Should README.md warn of it?

### What I tried

- 9,575 simulated power cuts, in 300 stores. I replayed the built program's own system calls, and lost or
  tore what hadn't been synced, also after earlier commands had been killed. Each store had all of a
  command or none, kept what was acknowledged, passed `check` and took another update.
- Most of those stores were begun by one of three earlier versions of the program, built from this
  history, with their kills and journals. The two from before `amend` refuse an amended store.
- A clock that's five years slow, for `set`, `amend`, `rollback`, `show` and `check`. Also one that's ten
  years fast, and one at 1970.
- 20,000 mixtures of pages from stores that had parted ways after a restore, each followed by four
  writers. None panicked, no writer changed `check`'s verdict, and it passed only those that answered as
  a whole state does.
- 432 stores of 60,000 updates, in twelve lopsided orders of burrows, at shares from 0 to 100. The answers
  that I sampled were right, the deepest tree had 19 levels, and no load took over a second.
- Two million updates loaded again and withdrawn, in shuffled order. That took 8 s and 11 s in the default
  pages, and about a minute each in the largest.
- Odd burrows, statuses and encodings, empty arguments, and the files that a killed command leaves.
- I didn't try a real power cut, a second user, a read-only disk or a file over 4 GB.
