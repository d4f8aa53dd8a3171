// Turns a command's changes into the writes of one commit.
part of pager

// What writing this image adds to the digest of the current pages. A new page replaces nothing.
fn Pager.digest_change(self, number: PageNumber, image: [u8]) -> Digest {
  digest.of(@header.offset(number), image) -% (@read_digests.get(number) else 0)
}

// The header and the changed pages, by their offsets. `before` is of the committed pages.
fn Pager.writes(self, before: Digests) -> Map<Size, List<u8>> {
  claim every disk: Snapshot {
    if @is_sound(disk) { @is_saved_by(result, disk) }
  }

  // The header comes first, but can't be filled in until the pages' digests are known.
  var writes = Map.of_pairs([(Size(0), List<u8>())]), current = before.current
  for number in @changed_amendment_pages.keys().sorted() {
    cached = @amendment_pages.get(number) else panic("a changed page stays in memory")
    image = cached.encode(number, @header.page_size)
    current +%= @digest_change(number, image)
    writes[@header.offset(number)] = image
  }

  numbers = @changed.keys().sorted()
  for at, number in numbers {
    invariant every disk: Snapshot {
      every done in numbers[..at] {
        if @is_sound(disk) and @pages(disk).pages.get(snapshot.current(done)) is some(holder) {
          has_image(writes, done * @header.page_size, done, holder)
        }
      }
    }

    if number < root { panic("the header is in the place of page 0") }
    cached = @current_pages.get(number) else panic("a changed page stays in memory")
    prove every disk: Snapshot {
      if @is_sound(disk) {
        @pages(disk).has(snapshot.current(number), cached.value)
          and cached.value.is_sound(snapshot.latest_of(@header))
          and page_format.fits(cached.value, @header.page_size)
      }
    }

    offset = @header.offset(number)
    image = page_format.encode(cached.value, number, @header.page_size)
    current +%= @digest_change(number, image)
    writes[offset] = image
  }

  digests = Digests { current, sealed: before.sealed +% @newly_sealed }
  writes[0] = Header { ..@header, digests }.encode()
  writes
}

// Saves every change since the store was opened, splits and all, or else none of them.
pub fn Pager.commit(take self) {
  // The journal never refers to a sealed page that a power cut could lose.
  spec has_sealed = (old @header).sealed_end > (old @storage.header).sealed_end
  claim before journal.commit(_, _) {
    not has_sealed
      or any io.File.sync(synced) returned _ { synced.name == (old @storage.sealed_file).name }
  }

  // The journal has every current page that differs from the one on the disk.
  claim before journal.commit(_, change) {
    every disk: Snapshot {
      if (old self).is_sound(disk) { (old self).is_saved_by(change.writes, disk) }
    }
  }

  claim if succeeds {
    ((old @changed).is_empty() and (old @changed_amendment_pages).is_empty())
      or journal.commit returned _
  }

  if @changed.is_empty() and @changed_amendment_pages.is_empty() { return }
  @storage.commit(@writes(@storage.digests()), @header.sealed_end, @newly_sealed)
}
