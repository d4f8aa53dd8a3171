// A locked store's open files, as its last commit left them. This reads and writes their pages, and
// keeps none in memory.
part matching, opening

import io
import ./amendment_page { AmendmentPage }
import ./digest { Digest }
import ./files { Damaged }
import ./header { Digests, Header, header_bytes, root }
import ./journal { Basis, Change }
import ./page { Page, PageNumber }
import ./page_format { PageSize }
import ./replacement
import ./split { Share }

pub program_only type Storage {
  folder: io.Folder,
  lock: io.Lock,
  current_file: io.File,
  pub readonly sealed_file: io.File,
  pub readonly header: Header,
  pending: Change?,  // a reader sees its writes on top of the current file
}

pub fn unreadable(file: Str, number: PageNumber) -> Damaged {
  Damaged { problem: "{file} page {number} can't be read" }
}

fn too_new(file: Str, number: PageNumber) -> Damaged {
  Damaged { problem: "{file} page {number} is newer than the header" }
}

fn Storage.current_image(self, number: PageNumber) -> List<u8>? {
  if number >= @header.current_end { return none }
  offset = @header.offset(number)
  @pending?.writes.get(offset) else try @current_file.read_exact(offset, @header.page_size)
}

fn Storage.sealed_image(self, number: PageNumber) -> List<u8>? {
  @sealed_file.read_exact(@header.offset(number), @header.page_size)
}

fn Storage.is_in_later_format(self, image: [u8], number: PageNumber) -> Bool {
  @header.digests is none and page_format.kind_of(image, number) == :updates(:second)
}

pub fn Storage.read_current(self, number: PageNumber) -> (Page, Digest) {
  image = @current_image(number) else fail unreadable(files.current, number)
  found = page_format.decode(image, number) else fail unreadable(files.current, number)

  // An update is only known to come after the header's latest, so it couldn't go in such a page.
  is_too_late = not found.is_no_later_than(@header.latest else Int.min_value())
  if is_too_late or @is_in_later_format(image, number) { fail too_new(files.current, number) }
  (found, digest.of(@header.offset(number), image))
}

pub fn Storage.read_amendments(self, number: PageNumber) -> (AmendmentPage, Digest) {
  image = @current_image(number) else fail unreadable(files.current, number)
  found = amendment_page.decode(image, number) else fail unreadable(files.current, number)
  if not found.is_no_later_than(@header.revision(), @header.latest else Int.min_value()) {
    fail too_new(files.current, number)
  }

  (found, digest.of(@header.offset(number), image))
}

// This also reads past the header's end, so that a writer can find the pages that it has sealed.
pub fn Storage.read_sealed(self, number: PageNumber) -> Page {
  image = @sealed_image(number) else fail unreadable(files.sealed, number)
  if number < @header.sealed_end and @is_in_later_format(image, number) {
    fail too_new(files.sealed, number)
  }

  page_format.decode(image, number) else fail unreadable(files.sealed, number)
}

pub fn Storage.write_sealed(self, offset: Size, image: [u8]) {
  @sealed_file.write_at(offset, image)
}

// Makes these writes to the current file, all or none. They rely on the sealed pages up to
// `sealed_end`, and `newly_sealed` is the digest of those that the last commit didn't have.
pub fn Storage.commit(
  self,
  take writes: Map<Size, List<u8>>,
  sealed_end: PageNumber,
  newly_sealed: Digest,
) {
  if sealed_end > @header.sealed_end { @sealed_file.sync() }

  basis = @basis_of(writes, newly_sealed)
  journal.commit(@folder, Change { old_size: @header.offset(@header.current_end), writes, basis })
}

// Fills two empty files with what's committed. They need no journal, as they get its writes.
pub fn Storage.copy_to(self, current: io.File, sealed: io.File) {
  @sealed_file.read_with(chunk => sealed.add(chunk))
  @current_file.read_with(chunk => current.add(chunk))
  if @pending is some(change) {
    for offset, image in change.writes { current.write_at(offset, image) }
  }
}
