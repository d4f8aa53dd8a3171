// The commands and their options. The comments here are the text of --help.
import cli
import ./notation
import ./page_format { PageSize }
import ./region { Burrow, Interval, Time }
import ./split { Share }

// Keeps the status of a colony's burrows, now and at every earlier moment.
pub type Command =
  | init(store: cli.File, Settings)  // make an empty store in a folder
  | set(store: cli.File, burrow: Burrow, status: Text, SetOptions)  // record a burrow's status
  | load(store: cli.File, file: cli.FileOrDash?)  // record lines of TIME BURROW STATUS, all or none
  | amend(store: cli.File, file: cli.FileOrDash?)  // add late lines, and withdraw those after a -
  | rollback(store: cli.File, n: RevisionOption)  // take back every amendment after revision N
  | show(store: cli.File, ShowOptions)  // print the colony as it is, or as it was
  | history(store: cli.File, burrow: Burrow, HistoryOptions)  // print each of a burrow's updates
  | revisions(store: cli.File)  // print what each amendment added and withdrew
  | pages(store: cli.File)  // print the burrows and the time that each page covers
  | check(store: cli.File)  // verify every page, and print totals
  | backup(store: cli.File, BackupOptions)  // replace the backup with a checked copy of the store
  | restore(store: cli.File, RestoreOptions)  // replace the store with a checked copy of the backup

pub data Settings {
  share: Share = 50,           // split a page by time if over this much of it is superseded
  page_size: PageSize = 4096,  // a power of two from 256 to 65536
}

pub data SetOptions {
  at: TimeOption?,  // when it was seen, if not now
}

pub data ShowOptions {
  at: TimeOption?,            // the moment to show, if not the present
  burrows: BurrowsOption?,    // only one burrow, or a range such as 10-19
  revision: RevisionOption?,  // leave out the amendments after this revision
}

pub data HistoryOptions {
  revision: RevisionOption?,  // leave out the amendments after this revision
}

pub data BackupOptions {
  to: cli.File,  // the backup's folder
}

pub data RestoreOptions {
  from: cli.File,  // the backup's folder
}

pub Command is cli.Cli
Settings is cli.Cli { share as "--share PERCENT", page_size as "--page-size BYTES" }
SetOptions is cli.Cli { at as "--at TIME" }

ShowOptions is cli.Cli {
  at as "--at TIME", burrows as "--burrows RANGE", revision as "--revision N"
}

HistoryOptions is cli.Cli { revision as "--revision N" }
BackupOptions is cli.Cli { to as "--to BACKUP" }
RestoreOptions is cli.Cli { from as "--from BACKUP" }

pub data TimeOption { time: Time }

pub TimeOption is Shown, FromText {
  misfit = "must be a time such as 2026-05-01 or 2026-05-01T09:30:00Z"

  fn text(self) -> Text { notation.format_time(@time) }
  fn read(text: Str) -> TimeOption? { TimeOption { time: try notation.parse_time(text) } }
}

pub data BurrowsOption { range: Interval }

pub BurrowsOption is Shown, FromText {
  misfit = "must be a burrow's number, or a range such as 10-19"

  fn text(self) -> Text { "{@range.start}-{@range.end - 1}" }
  fn read(text: Str) -> BurrowsOption? { BurrowsOption { range: try notation.parse_burrows(text) } }
}

pub data RevisionOption { number: Int }

pub RevisionOption is Shown, FromText {
  misfit = "must be a whole number, from 0 up"

  fn text(self) -> Text { "{@number}" }
  fn read(text: Str) -> RevisionOption? {
    RevisionOption { number: try notation.parse_revision(text) }
  }
}
