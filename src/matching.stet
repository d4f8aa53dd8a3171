// Whether a store's header and pages belong together. All of this is about the committed ones.
part of pager

fn Pager.digest_of_current(self) -> Digest {
  var sum: Digest = 0
  for number in root..@committed.current_end {
    image = @current_image(number) else fail unreadable(files.current, number)
    sum +%= digest.of(@committed.offset(number), image)
  }

  sum
}

fn Pager.digest_of_sealed(self) -> Digest {
  var sum: Digest = 0
  for number in 0..@committed.sealed_end {
    image = @sealed_image(number) else fail unreadable(files.sealed, number)
    sum +%= digest.of(@committed.offset(number), image)
  }

  sum
}

fn mismatched(file: Str) -> Damaged {
  Damaged { problem: "the {file} pages aren't the ones that the header was written with" }
}

// Reads both files through. A store in the first format has no digests, and is taken on trust.
pub fn Pager.check_digests(self) {
  digests = @committed.digests else return
  if @digest_of_current() != digests.current { fail mismatched(files.current) }
  if @digest_of_sealed() != digests.sealed { fail mismatched(files.sealed) }
}

// Works out the digests of a store in the first format. They mustn't vouch for a damaged page.
fn Pager.first_digests(self) -> Digests {
  for number in root..@committed.current_end { _ = @read_current(number) }
  for number in 0..@committed.sealed_end { _ = @read_sealed(number) }
  Digests { current: @digest_of_current(), sealed: @digest_of_sealed() }
}
