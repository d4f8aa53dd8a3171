// The sample stores that tests start from. Each is in the folder `colony`.
import server/scenarios { write_file }
import ../../main { with_empty_machine }
import ../../model
import ../../page { Update }
import ../../sizes { smallest_page }
import ./by_hand { StoreFiles, files_in, put_files }
import ./commands { corrections_to, lines_of, output_of }

// An empty store, with the smallest pages.
pub fn with_store(scene: fn()) {
  with_empty_machine(() => {
    expect output_of("init colony --page-size {smallest_page}") == ""
    scene()
  })
}

// In the smallest pages, its first 12 updates already leave sealed pages behind.
pub fn busy_log() -> List<Update> { model.random_log(:one_busy_burrow, 1, 36) }

// Has those 12 updates. The file `more` has the rest, and `corrections` is for `amend`.
pub fn with_busy_store(scene: fn()) {
  with_store(() => {
    _ = output_of("load colony", lines_of(busy_log()[..12]))
    write_file("more", lines_of(busy_log()[12..]))
    write_file("corrections", corrections_to(busy_log()[6..12]))
    scene()
  })
}

// Makes revision 1 of the busy store, in several pages.
pub fn amend_busy_store() {
  _ = output_of("amend colony", corrections_to(busy_log()[..6]))
}

// The program wrote these before its header had digests. It loaded half of `first_format_log` into
// the smallest pages, and was killed as it loaded the rest, once its journal was saved.
const first_current: [u8] = embed "../../first_format/current"
const first_sealed: [u8] = embed "../../first_format/sealed"
pub const first_journal: [u8] = embed "../../first_format/journal"
pub const first_latest = 19_000_000

pub fn first_format_log() -> List<Update> {
  List.filled_by(40, second => Update {
    time: second * 1_000_000,
    burrow: if second % 2 == 1 { 20 } else { second % 14 },
    status: second.zero_pad(40),
  })
}

pub fn put_first_format_store() {
  put_files("colony", StoreFiles { current: first_current, sealed: first_sealed, journal: none })
}

// Loads 1,000 vacant burrows and then sets two eggs. The scene is given the files from before the
// eggs.
pub fn with_two_eggs(scene: fn(StoreFiles)) {
  with_empty_machine(() => {
    _ = output_of("init colony")
    _ = output_of(
      "load colony",
      List.filled_by(1000, at => "2025-05-01 {at + 1} vacant\n").join(""),
    )
    older = files_in("colony")
    _ = output_of("set colony 7 'one egg' --at 2025-06-01")
    _ = output_of("set colony 900 'one egg' --at 2025-06-02")
    scene(older)
  })
}
