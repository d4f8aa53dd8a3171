// Changes the file of current pages in place, all or nothing.
//
// A change takes effect at the moment when its journal appears, whole. Only then are the pages
// overwritten, so whatever a crash leaves of those writes, the journal can make them again.
import bytes { Bytes }
import io
import ./digest { Digest }
import ./files { Damaged }
import ./page { PageNumber }

// What a change rests on. With the header among its writes, this tells its state from any other.
pub data Basis {
  replaced: Map<Size, Digest>,  // of what the writes replace, by offset
  sealed_start: PageNumber,     // the pages from here on were sealed for this change
  newly_sealed: Digest,         // of those pages
}

pub data Change {
  old_size: Size,               // of the file, before the change
  writes: Map<Size, List<u8>>,  // what belongs at each offset, including all that's past old_size
  basis: Basis? = none,         // the first format had none
}

Change is Bytes { is_saved = true }

// The change has taken effect, but it's still in the journal.
pub data NotApplied { cause: io.Error }

// Returns the change of a commit that was cut off. The file is only right with these writes on top.
pub fn pending(folder: io.Folder) -> Change? {
  // Its writer may have been killed before syncing the name. No answer may rest on a journal that a
  // power cut could still take away.
  claim if succeeds and result is not none {
    any io.Folder.sync(synced, path) returned _ { synced.name == folder.name and path == "" }
  }

  claim before io.Folder.sync(_, _) { io.Folder.read returned _ }

  saved = folder.read(files.journal) catch io.Error { reason: :missing, .. } { return none }
  change = decode(saved) else fail Damaged { problem: "the journal can't be read" }
  folder.sync()
  change
}

fn decode(saved: [u8]) -> Change? { bytes.try_decode<Change>(try files.verified(saved)) }

// Makes a change, or finishes one that's pending. That is saved again too, since the failure that
// cut it off may have been the journal's own.
pub fn commit(folder: io.Folder, change: Change) {
  // No page is touched until the journal is safe, and the journal stays until the pages are.
  claim before io.File.resize(_, _) { io.Folder.save returned _ }
  claim before io.File.write_at(_, _, _) { io.Folder.save returned _ and io.File.sync never called }
  claim before io.Folder.remove(_, _, _) {
    if folder.name_of(files.current) returns name {
      any io.File.sync(synced) returned _ { synced.name == name }
    }
  }

  claim before io.Folder.save(_, name, _, _, is_durable) { name == files.journal and is_durable }
  claim if succeeds { io.Folder.save returned _ }

  folder.save(files.journal, files.with_checksum(bytes.encode(change)))
  apply(folder, change) catch cause { fail NotApplied { cause } }
}

fn apply(folder: io.Folder, change: Change) {
  file = folder.open_to_write(files.current, create: false)

  // After a failed sync, new blocks can't be saved until they have been cut off and added again.
  file.resize(change.old_size)
  for offset, image in change.writes { file.write_at(offset, image) }
  file.sync()

  // If a power cut brings the journal back, applying it again does no harm.
  folder.remove(files.journal, durable: false)
}
