// Whether a store's header and pages belong together. All of this is about the committed ones.
part of pager

fn Pager.digest_of_current(self) -> Digest {
  var sum: Digest = 0
  for number in root..@committed.current_end {
    image = @current_image(number) else fail unreadable(files.current, number)
    sum +%= digest.of(@committed.offset(number), image)
  }

  sum
}

fn Pager.digest_of_sealed(self) -> Digest {
  var sum: Digest = 0
  for number in 0..@committed.sealed_end {
    image = @sealed_image(number) else fail unreadable(files.sealed, number)
    sum +%= digest.of(@committed.offset(number), image)
  }

  sum
}

fn mismatched(file: Str) -> Damaged {
  Damaged { problem: "the {file} pages aren't the ones that the header was written with" }
}

// A header in the first format has no digests, so it's trusted unless a page is newer than it.
fn Pager.check_current(self) {
  match @committed.digests {
    some(digests) => if @digest_of_current() != digests.current { fail mismatched(files.current) }
    none => for number in root..@committed.current_end { _ = @read_current(number) }
  }
}

// Reads both files through, and fails unless they're as the header's commit left them.
pub fn Pager.check_digests(self) {
  @check_current()
  digests = @committed.digests else return
  if @digest_of_sealed() != digests.sealed { fail mismatched(files.sealed) }
}

// Works out the digests of a store in the first format. They mustn't vouch for a damaged page.
fn Pager.first_digests(self) -> Digests {
  @check_current()
  for number in 0..@committed.sealed_end { _ = @read_sealed(number) }
  Digests { current: @digest_of_current(), sealed: @digest_of_sealed() }
}
