# burrows

A storage engine that keeps the status of a colony's burrows, now and at every earlier moment, and a
command that drives it. It's a time-split tree: current records are in pages that are changed in
place, and their past moves into sealed pages.

Build it with `stet build -o burrows`, and then:

    $ ./burrows init colony
    $ ./burrows set colony 12 'one egg' --at 2025-05-01
    $ printf '2025-05-02 3 vacant\n2025-07-01T09:30:00Z 12 chick\n' | ./burrows load colony
    2 recorded, 0 already there
    $ ./burrows show colony
    2025-05-02T00:00:00Z 3 vacant
    2025-07-01T09:30:00Z 12 chick
    $ ./burrows show colony --at 2025-06-01 --burrows 10-19
    2025-05-01T00:00:00Z 12 one egg
    $ ./burrows history colony 12
    2025-05-01T00:00:00Z 12 one egg
    2025-07-01T09:30:00Z 12 chick
    $ printf -- '- 2025-05-01 12 one egg\n2025-05-01 12 two eggs\n' | ./burrows amend colony
    revision 1: 1 added, 1 withdrawn, 0 passed over
    $ ./burrows show colony --at 2025-05-01
    2025-05-01T00:00:00Z 12 two eggs
    $ ./burrows show colony --at 2025-05-01 --revision 0
    2025-05-01T00:00:00Z 12 one egg
    $ ./burrows rollback colony 0
    1 put back, 1 taken out

| Command | What it does |
|-|-|
| `init STORE [--share 50] [--page-size 4096]` | Makes an empty store in a folder |
| `set STORE BURROW STATUS [--at TIME]` | Records a status, as of now unless it's given a time |
| `load STORE [FILE]` | Records lines of `TIME BURROW STATUS` from a file or standard input, all or none |
| `amend STORE [FILE]` | Adds such lines however late they are, and withdraws those that begin with `- `, all or none |
| `rollback STORE N` | Takes back every amendment after revision N, all or none |
| `show STORE [--at TIME] [--burrows RANGE] [--revision N]` | Prints each burrow's status at a moment, and since when it had held |
| `history STORE BURROW [--revision N]` | Prints a burrow's updates, oldest first |
| `revisions STORE` | Prints how many updates each revision added and withdrew |
| `pages STORE` | Prints the burrows and the time that each page covers |
| `check STORE` | Verifies every page, and counts the updates, copies, splits and any amendments |
| `backup STORE --to BACKUP` | Replaces the backup in a folder with a checked copy of the store, all or none |
| `restore STORE --from BACKUP` | Replaces the store with a checked copy of the backup, all or none |

A burrow is a number, and a status is a line of text. A time is RFC 3339, or a date for its midnight
in UTC. `set` and `load` take updates only in time order, and each line of input needs its line end.
The exit code is 1 if a command is refused, 2 for a wrong command line, 3 if the store or backup
is damaged, and 4 if a file can't be read or written.

To correct a status, withdraw it and then add the right one. Each `amend` that changes something makes
the next revision, and `--revision N` leaves out the later ones. So a figure for a moment before the
store's latest update can be reproduced for good from that moment and its revision. Loading an old
notebook again undoes no correction: `load` passes over an update that was withdrawn or taken out, and
counts it apart, as in `0 recorded, 2 already there, 1 still withdrawn`. `set` refuses one. Only `amend`
or a rollback can put it back.

After `rollback STORE N`, plain `show` and `history` answer as they did with `--revision N`, so updates
that `set` and `load` recorded stay unless revision N has them withdrawn. One that `amend` added first,
after revision N, goes even if a `set` or `load` has since repeated it. A rollback prints how many
updates it put back and took out, and a corrected status counts once in each. If it changes anything,
that's the next revision. So the revisions that it took back can still be asked for, and it can be
rolled back too.

A wrong late date, as from a fast clock, goes on blocking earlier updates by `set` and `load` even after
it's withdrawn. Until that date they need `amend`.

## Backing up and restoring

    $ ./burrows backup colony --to backup
    $ ./burrows restore colony --from backup

Both replace any store in the folder that they copy to, without asking. Both wait for the store's
lock. A backup is a separate store, with any updates that were still in a
journal, and you can query it like any other. If there's no store, or the copy fails `check`, `backup`
fails and the earlier backup stays. `restore` gives the store just as it was at the last backup that
succeeded, even if it has since been damaged or lost, and drops every update since. If the backup is
missing or fails `check`, it fails and changes nothing in the store.

## How it works

When a page fills, it splits by time if more than the share of its entries are superseded. Its past
goes to a sealed page, and the entries that straddle the cut are in both. Otherwise it splits by key,
at its middle burrow. A low share keeps the present compact, and a high one makes fewer copies. Index
pages split by the same rule. A share of 0 can take many times the space: 158 MB against 4 MB at the
default, for 80,000 updates going round 125 burrows.

Amendments never touch that tree. They're kept in a B+ tree of their own, by burrow and time, and a
query lays them over what `set` and `load` recorded. Its pages are current ones, so they share the
journal and the digest. Each withdrawal notes the time of the burrow's recorded update before it, so
`show` steps over any run of withdrawn ones with one more search.

A store has the files `current` and `sealed`. A command first syncs the pages that it sealed, then
saves its other changes and splits as one `journal`, and only then overwrites pages in `current`. If
it's cut off, queries read through the journal and the next writer finishes it, so never delete one.

The header has a digest of each file's pages, which every commit brings up to date. A journal has
digests of what it replaces, and of the pages that were sealed for it. Stores and journals in the first
format, which had no digests, still open. They're taken on trust until their next update.

If a journal is left beside another state of the store than it was written for, as when files are
copied in by hand, commands exit with 3 and say that it doesn't belong, until it's removed or the store
is restored.

A backup or a restore makes its copy in the subfolder `copy.unchecked`, and checks it there. It takes
effect when that's renamed to `copy.checked`, and then its files are moved out over the old ones. If
that's cut off, queries read them where they are and the next writer finishes it, so never delete that
subfolder either.

With 20,000 burrows and two million updates, the load takes about 3 s and the store 100 MB. The
whole colony at any moment prints in 20 ms, and a history in 3 ms. After 500 amendments of 1,000
lines, which add 25 MB, the colony takes about 0.1 s, and a history or a one-line `amend` under 10 ms.
If all of those lines are for one burrow, its history of half a million updates takes 0.13 s.
A rollback reads every amendment. On that store it takes 0.2 s for the last one, and 2 s for all 500.
A backup or a restore of it takes about 1 s, most of which is checking the original and then the copy.

## What's proved

The proofs follow one command at a time, on pages as they are in memory. They suppose that the tree of
updates was sound when the store was opened, and that each read of a file gives the page that was last
put there. Sound means well formed, as `src/snapshot.stet` spells out. An empty tree is proved to be
sound, and every update to keep it so. The proofs don't rule out an error or a panic in place of an
answer.

Most of them are about the rules that the commands call, and not about whole commands. It's only tested
that a command hands those rules each line of its input, the right clock time, and the burrows, moment
and revision that were asked for, and that it refuses nothing that they allow.

About the whole tree of the updates that `set` and `load` recorded, of any size, before amendments are
laid over it:
- The search behind `show` lists just the updates that were in force at its moment, in order of burrow.
- The search behind `history` lists each of a burrow's updates once, oldest first, however often it
  was copied.
- Splitting a page, linking in its halves and adding a level change no answer and no history.
- A new update is its burrow's answer from its time on, and joins its history. It changes nothing else,
  so no answer changes for a moment before the store's latest update.
- The tree accepts an update just when it isn't in the future, isn't earlier than the store's latest,
  fits in a page twice, and is the only one for its burrow and moment. A refusal or a repeat changes
  nothing.
- If `set` succeeds, the tree has accepted its update or had it already, or else the last amendment
  that `set` found for that burrow and moment added that very update. The rule that `load` calls says
  "recorded" or "already there" only in those same cases. Adding up its verdicts is only tested.
- A leaf or an index page splits by time just when its superseded entries exceed the store's share, or
  it has only one burrow or current child. A child counts as superseded only if it ended by the start
  of the oldest current one.
- Each cut is inside its page and frees room, no page is overfilled, and the splits for one update
  come to an end. The bound on their number is very loose, and says nothing about speed.
- No update changes a sealed page, and a page of updates that's cached in memory is never stale.

About the rules for amendments. Storing and finding amendments is only tested: that each `amend` or
`rollback` is saved whole as the next revision, that it keeps the earlier ones, and that a search finds
them all. An update *stands* at a revision if it was recorded or added, and its burrow and moment weren't
amended between then and that revision.
- Laying a burrow's amendments over its history lists just the updates that stand, each once, oldest
  first.
- The rule that `show` uses for an amended burrow picks the latest update that stands, if each
  withdrawal's note of the update before it is right. Those notes, and putting the burrows together
  into a colony, are only tested.
- For moments before the store's latest update, later revisions and new updates don't change what
  stands at a revision. `amend` never moves that latest time back, and moves it up to cover all it adds.
- `amend` and `rollback` seal no page, and change no page of updates in memory. That they never save a
  page of amendments over one of updates is only tested.
- The rule for a line of `amend` allows an addition just when the burrow has no status for that moment,
  and the update isn't in the future or too long. It allows a withdrawal just when that very update
  stands. Working out what stands and what the store ever had, acting on the rule's verdict, and refusing
  input that both adds and withdraws an update, are only tested.
- For one burrow and moment, the rule for a rollback gives back the update that stood at revision N, or
  none if none did. It puts back or takes out only what differs, and each update once. Going through all
  the amended moments, finding what was recorded for each, and printing the counts are only tested.
- `set` and `load` record nothing at or before the store's latest until they have searched for
  amendments to that burrow and moment, and found none.

About input:
- The rule for reading a line skips just blank lines and comments. It skips a comment whatever its bytes,
  unless more than white space follows a CR in it, and then it never does.

About files:
- A sound page of updates decodes to just what was encoded, and no bytes can crash its decoder.
- A commit's journal has each current page of updates that changed, at its own offset. The place in it
  of the header and the pages of amendments, reading it back, and making those writes, are only tested.
- A commit syncs its sealed pages before it saves the journal, saves and syncs the journal before it
  overwrites a page, and syncs those pages before it removes the journal. A command that finds a
  journal syncs its folder before relying on it.
- A store isn't opened through a journal, and a journal isn't finished, until the test of whether it
  belongs has passed. No sealed page is dropped until the current ones have been checked. That those
  checks give the right verdict is only tested.
- A sound page of updates from another state of the store still has well-formed entries, if it passes the
  test that it's no newer than the header. They may be out of date.
- `set`, `load`, `amend` and `rollback` commit once before they succeed or print their counts, and never
  after one of their updates has failed.
- Only `init`, sealing a page, dropping uncommitted ones, the journal, and making or finishing a backup
  or a restore write to a file. A newly sealed page goes after all the others in its file, and none that
  the header counts is ever dropped, unless a backup or a restore replaces the whole store.
- A backup or a restore makes no folder until a `check` has passed. Its copy takes effect only after it
  has been written, another `check` has passed and it has been synced. That those checks are of the
  original and the copy, and what the copy holds, are only tested.

## What's checked as it runs

Each page's checksum, which covers its number, is checked whenever it's read from disk. So are a
child's region and level against its parent's entry, and the root's region. The header and the journal
have checksums too, and a page from the cache of sealed ones is checked to have the right number.

A page of amendments has its level and first entry checked against its parent's, and mustn't have a
revision after the header's. The amendments that a search finds are checked to be in order.

A current page that's read mustn't have a time after the header's latest update. While there's a
journal, each command compares it with all of `current` and with the pages that were sealed for it.

Only `check` is sure to notice an intact page or header that's from another state of the store, as an
interrupted copy can leave. Other commands may answer from it, wrongly and with no warning, or add
updates to it, but `check` goes on failing until the store is restored. Only `check` and `pages` look
at the order of a page of updates, and for gaps between its children.

Nothing notices a whole older `current` beside a longer `sealed`, which opens as the older store. The
digests have 64 bits, and guard against accidents and not against forgery.

## What's only tested

- That the next command opens the tree that the last one committed, or that `init` made, and so that
  the proofs hold from one command to the next. Whole stores are compared with a plain list of
  updates, on generated workloads in tiny pages and on a million updates.
- That loads and amendments are accepted, refused and counted as a plain model says, that `show` and
  `history` agree with it at every revision and moment, and that earlier answers last. That a rollback's
  counts match the model's, and its answers are those of `--revision N` just before. `test/amended.sh`
  compares a large store with awk and times it, and `slow/amended.sh` does so at the full size above.
- That `set` succeeds, and `load` says "already there", for just those of a store's old updates that
  `history` lists.
- That a backup or a restore gives a separate store with the same answers, or else changes nothing.
  `test/backup.sh` reads the two commands from this file, and runs them with each folder healthy, killed,
  missing, empty, damaged or behind a link, and while the lock is held. That they happen whole or not at
  all is simulated with kills, power cuts and failing disks. `test/kills.sh` also kills real ones, and
  fails each of their writes and syncs, where strace can run.
- That a page of amendments reads back as it was written.
- That a kill, a power cut or a failing disk at any file operation leaves all of a command or none,
  keeps what was acknowledged, changes no past answer and takes back none that was given. These are
  simulated. `test/large.sh` also kills a real load as it seals pages and another as it commits, and
  fails if no kill lands. Where strace can run, `test/kills.sh` kills a small one, an amendment
  and a rollback before each of their writes and syncs.
- That the tree stays shallow. On generated surveys in the smallest pages, it gains at most two levels
  for each doubling of its updates. A command that needed a 257th level would panic, and save nothing.
- That lost files, and garbled, missing and misplaced bytes, are reported, and that a healthy store
  never is.
- That `check` passes a mixture of a store's states only if it's all one of them, that no later update
  changes its verdict, and that none panics. That a journal is finished on its own state, however much
  of it was written, and refused on others. Both are tried on generated states, with amendments and
  without.
- That a store and a journal in the first format, which are kept in `src/first_format`, still open.
- That commands which run at once act as if they took turns, and that a command keeps to one store if
  its folder is swapped for another.
- That input which is cut off at any byte never records part of a status, and that whatever ends its
  lines, it's refused or has every update taken.
- Reading command lines and input, printing answers, and all that `revisions`, `pages` and
  `check` report.
