// Helpers that read and change a store's files by hand, behind the program's back.
import file_details
import server/scenarios {
  CommandResult, main_host, read_file_bytes, remove_file, run_command, write_file,
}

pub table StoreFile | path: Str {
  current           | "colony/current"
  sealed            | "colony/sealed"
}

pub data StoreFiles { current: List<u8>?, sealed: List<u8>?, journal: List<u8>? }

pub fn files_in(folder: Str) -> StoreFiles {
  StoreFiles {
    current: read_file_bytes("{folder}/current"),
    sealed: read_file_bytes("{folder}/sealed"),
    journal: read_file_bytes("{folder}/journal"),
  }
}

pub fn contents_of(store: StoreFiles, file: StoreFile) -> List<u8> {
  contents = if file == :current { store.current } else { store.sealed }
  contents else panic("a store has this file")
}

// Whether a store's file has all of a state's pages, with perhaps some unused ones after them.
pub fn has_pages_of(store: StoreFiles, state: StoreFiles, file: StoreFile) -> Bool {
  contents_of(store, file).starts_with(contents_of(state, file))
}

fn put_file(path: Str, contents: List<u8>?) {
  if contents is some(bytes) {
    write_file(path, bytes)
  } else if read_file_bytes(path) is not none {
    remove_file(path)
  }
}

pub fn put_files(folder: Str, store: StoreFiles) {
  put_file("{folder}/current", store.current)
  put_file("{folder}/sealed", store.sealed)
  put_file("{folder}/journal", store.journal)
}

// Overwrites part of one of the colony's files with the same part of another store's.
pub fn copy_in(source: StoreFiles, file: StoreFile, start: Size, end: Size) {
  target = contents_of(files_in("colony"), file)
  write_file(file.path, concat([
    target[..start],
    contents_of(source, file)[start..end],
    target[end..],
  ]))
}

pub const read_only = 0x124
const read_write = 0x1a4

pub fn set_mode_of_current(mode: Int) {
  main_host().run_function(() => {
    file_details.chmod("colony/current", mode) catch _ { panic("the store has this file") }
  })
}

// Runs a command whose commit fails once its journal is saved.
pub fn leave_journal(command: Str, input: Str = "") {
  set_mode_of_current(read_only)
  expect run_command(command, input).stderr.starts_with("burrows: saved, but only in the journal")
  set_mode_of_current(read_write)
}

const egg = "2025-05-01 20 egg\n"

// Each is a command line and its input.
const all_but_init_and_restore: List<(Text, Text)> = [
  ("set colony 20 egg --at 2025-05-01", ""),
  ("load colony", egg),
  ("load colony", ""),
  ("amend colony", egg),
  ("amend colony", ""),
  ("rollback colony 0", ""),
  ("show colony", ""),
  ("history colony 20", ""),
  ("revisions colony", ""),
  ("pages colony", ""),
  ("check colony", ""),
  ("backup colony --to backup", ""),
]

// Each command but `init` and `restore` has to end this way, and change no file.
pub fn expect_all_to_stop(expected: CommandResult) {
  before = files_in("colony")
  for (command, input) in all_but_init_and_restore {
    expect run_command(command, input) == expected
    expect files_in("colony") == before
  }
}
