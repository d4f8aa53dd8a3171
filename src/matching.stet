// Whether a store's header, pages and journal belong together.
part of storage

fn Storage.digest_of_current(self) -> Digest {
  var sum: Digest = 0
  for number in root..@header.current_end {
    image = @current_image(number) else fail unreadable(files.current, number)
    if page_format.kind_of(image, number) is none { fail unreadable(files.current, number) }
    sum +%= digest.of(@header.offset(number), image)
  }

  sum
}

fn Storage.digest_of_sealed(self, start: PageNumber = 0) -> Digest {
  var sum: Digest = 0
  for number in start..@header.sealed_end {
    image = @sealed_image(number) else fail unreadable(files.sealed, number)
    sum +%= digest.of(@header.offset(number), image)
  }

  sum
}

fn mismatched(file: Str) -> Damaged {
  Damaged { problem: "the {file} pages aren't the ones that the header was written with" }
}

// An amendment may add pages and change none, so the digest can't show that a header is from before
// it. Only the page that comes after the header's own can.
fn Storage.has_amendments_at(self, offset: Size) -> Bool {
  image = @current_file.read_exact(offset, @header.page_size) else return false
  page_format.kind_of(image, offset / @header.page_size) == :amendments
}

// A header in the first format has no digests, so it's trusted unless a page is newer than it.
fn Storage.check_current(self) {
  match @header.digests {
    some(digests) => if @digest_of_current() != digests.current { fail mismatched(files.current) }
    none => for number in root..@header.current_end { _ = @read_current(number) }
  }

  end = @header.current_end
  if @has_amendments_at(@header.offset(end)) { fail too_new(files.current, end) }
}

// Fails if the header counts sealed pages that aren't there. Extra pages in either file may be in
// use after all, if the header is an older one, so this makes sure of it before a writer drops any.
fn Storage.check_sizes(self, sealed_size: Size) {
  committed_size = @header.offset(@header.sealed_end)
  if sealed_size < committed_size {
    fail Damaged { problem: "the file of sealed pages is cut short" }
  }

  if sealed_size > committed_size or @current_file.size() > @header.offset(@header.current_end) {
    @check_current()
  }
}

// Reads both files through, and fails unless they're as the header's commit left them.
pub fn Storage.check_digests(self) {
  @check_current()
  digests = @header.digests else return
  if @digest_of_sealed() != digests.sealed { fail mismatched(files.sealed) }
}

// A store in the first format has its digests worked out. They mustn't vouch for a damaged page.
pub fn Storage.digests(self) -> Digests {
  if @header.digests is some(saved) { return saved }

  @check_current()
  for number in 0..@header.sealed_end { _ = @read_sealed(number) }
  Digests { current: @digest_of_current(), sealed: @digest_of_sealed() }
}

fn Storage.basis_of(self, writes: Map<Size, List<u8>>, newly_sealed: Digest) -> Basis {
  var replaced = Map<Size, Digest>()
  for offset, written in writes {
    found = @current_file.read_exact(offset, written.size) else continue
    replaced[offset] = digest.of(offset, found)
  }

  Basis { replaced, sealed_start: @header.sealed_end, newly_sealed }
}

// Whether this is a header or a page that some commit wrote in full.
fn Storage.is_whole(self, offset: Size, image: [u8]) -> Bool {
  if offset == 0 { return header.decode(image) is not none }
  page_format.kind_of(image, offset / @header.page_size) is not none
}

// Whether the files are as a pending change found them, apart from any of its own writes. Sealed
// pages from before it are left to `check_digests`, as there may be very many.
fn Storage.is_state_for(self, change: Change) -> Bool {
  if @current_file.size() < change.old_size { return false }
  if @sealed_file.size() < @header.offset(@header.sealed_end) { return false }
  if not change.writes.has(change.old_size) and @has_amendments_at(change.old_size) { return false }

  // A journal in the first format is taken on trust, unless the store has left that format.
  basis = change.basis else {
    found = header.decode(@current_file.read_exact(0, header_bytes) else [])
    if found?.digests is not none { return false }
    @check_current()
    return true
  }

  for offset, written in change.writes {
    found = @current_file.read_exact(offset, written.size) else continue
    if found == written or not @is_whole(offset, found) { continue }
    if basis.replaced.get(offset) != digest.of(offset, found) { return false }
  }

  // The header can't settle it alone, since it may be half written or have no digests.
  @digest_of_sealed(basis.sealed_start) == basis.newly_sealed
    and @digest_of_current() == @header.digests?.current
}
