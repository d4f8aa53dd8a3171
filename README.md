# burrows

A storage engine that keeps the status of a colony's burrows, now and at every earlier moment, and a
command that drives it. It's a time-split tree: current records are in pages that are changed in
place, and their past moves into sealed pages.

Build it with `stet build -o burrows`, and then:

    $ ./burrows init colony
    $ ./burrows set colony 12 'one egg' --at 2025-05-01
    $ printf '2025-05-02 3 vacant\n2025-07-01T09:30:00Z 12 chick\n' | ./burrows load colony
    2 recorded, 0 already there
    $ ./burrows show colony
    2025-05-02T00:00:00Z 3 vacant
    2025-07-01T09:30:00Z 12 chick
    $ ./burrows show colony --at 2025-06-01 --burrows 10-19
    2025-05-01T00:00:00Z 12 one egg
    $ ./burrows history colony 12
    2025-05-01T00:00:00Z 12 one egg
    2025-07-01T09:30:00Z 12 chick

| Command | What it does |
|-|-|
| `init STORE [--share 50] [--page-size 4096]` | Makes an empty store in a folder |
| `set STORE BURROW STATUS [--at TIME]` | Records a status, as of now unless it's given a time |
| `load STORE [FILE]` | Records lines of `TIME BURROW STATUS` from a file or standard input, all or none |
| `show STORE [--at TIME] [--burrows RANGE]` | Prints each burrow's status at a moment, and since when it had held |
| `history STORE BURROW` | Prints a burrow's updates, oldest first |
| `pages STORE` | Prints the burrows and the time that each page covers |
| `check STORE` | Verifies every page, and counts the updates, copies and splits |

A burrow is a number, and a status is a line of text. A time is RFC 3339, or a date for its midnight
in UTC. Updates have to arrive in time order. The exit code is 1 if a command is refused, 2 for a wrong
command line, 3 if the store is damaged, and 4 if a file can't be read or written.

## How it works

When a page fills, it splits by time if more than the share of its entries are superseded. Its past
goes to a sealed page, and the entries that straddle the cut are in both. Otherwise it splits by key,
at its middle burrow. A low share keeps the present compact, and a high one makes fewer copies. Index
pages split by the same rule.

A store has the files `current` and `sealed`. A command first syncs the pages that it sealed, then
saves its other changes and splits as one `journal`, and only then overwrites pages in `current`. If
it's cut off, queries read through the journal and the next writer finishes it, so never delete one.

With 20,000 burrows and two million updates, the load takes about 3 s and the store 100 MB. The
whole colony at any moment prints in 20 ms, and a history in 3 ms.

## What's proved

About one page, in memory:
- The two halves of a split hold just the answers that the page held, and cover no point twice.
- Between them they list each entry in a history as often as the page did, so a copy adds nothing.
- A leaf splits by time just when its superseded entries exceed the share, or it has only one burrow.
  An index page is never cut later than the start of a current child.
- Adding an update to a leaf changes no answer for an earlier time or for another burrow.
- No bytes can crash the page decoder.

About updates and files:
- An update is only added if it isn't in the future, isn't earlier than the store's latest, and
  doesn't share its moment with another for its burrow. Finding those others, and keeping track of
  the latest, are only tested.
- A commit syncs its sealed pages before it saves the journal, saves the journal before it overwrites
  a page, and syncs those pages before it removes the journal. What it writes is only tested.

## What's only tested

- That the whole tree, on disk, answers as a plain list of updates does: finding pages, linking the
  halves of a split, encoding, and the share rule for index pages. This is tested on generated
  workloads in tiny pages, and on a million updates.
- That a kill, a power cut or a failing disk at any file operation leaves all of a command or none,
  keeps what was acknowledged and changes no past answer. These are simulated, and one script kills
  real loads.
- That sealed pages never change, and that commands which run at once act as if they took turns.

Each page's checksum, place and region are checked whenever it's read from disk. That can't tell a
current page from an older, intact copy of itself, so back up and restore the folder as a whole.
