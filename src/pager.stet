// An open store's pages. Changes to current pages stay in memory until `commit`. Newly sealed pages
// go straight to the end of their file, where nothing refers to them until then.
part committing, proofs/pager

import io
import lru { Lru }
import ./amendment_page { AmendmentPage }
import ./digest { Digest }
import ./files { Damaged }
import ./header { Amended, Digests, Header, root }
import ./journal
import ./page { Entry, Page, PageNumber }
import ./page_format
import ./region { Time }
import ./snapshot { Address, Snapshot, Trace }
import ./storage { Storage }

// History outgrows memory, so only this many sealed pages are kept there.
const sealed_cache_pages = 256

pub program_only type Pager {
  pub readonly storage: Storage,
  pub readonly header: Header,  // with the changes so far
  current_pages: Map<PageNumber, Frozen<Page>> = Map(),
  changed: Set<PageNumber> = Set(),
  amendment_pages: Map<PageNumber, Frozen<AmendmentPage>> = Map(),
  changed_amendment_pages: Set<PageNumber> = Set(),
  read_digests: Map<PageNumber, Digest> = Map(),  // of the current pages, as they were read
  newly_sealed: Digest = 0,  // of the pages that have been sealed since the last commit
  sealed_pages: Lru<PageNumber, Frozen<Page>>,
  trace: ProofOnly<Trace> = proof_only(Trace { accesses: [] }),
}
  // Neither cache is ever stale.
  claim every disk: Snapshot, number: PageNumber {
    if @trace.agrees_with(disk) and @current_pages.get(number) is some(cached) {
      @trace.pages(disk).has(snapshot.current(number), cached.value)
    }
  }
  claim every entry in @sealed_pages.entries { entry.key < @header.sealed_end }
  claim every disk: Snapshot {
    every entry in @sealed_pages.entries {
      if @trace.agrees_with(disk) {
        @trace.pages(disk).has(snapshot.sealed(entry.key), entry.value.value)
      }
    }
  }
  // No change to a current page goes unnoted.
  claim every disk: Snapshot, number: PageNumber {
    @changed.has(number)
      or identical(
        @trace.pages(disk).pages.get(snapshot.current(number)),
        disk.pages.get(snapshot.current(number)),
      )
  }

pub fn open_to_read(path: Path) -> Pager { Pager(storage.open(path, :read)) }

pub fn open_to_write(path: Path) -> Pager { Pager(storage.open(path, :write)) }

pub fn Pager.new(take opened: Storage) -> Pager {
  settings = opened.header
  Pager {
    storage: opened,
    header: settings,
    sealed_pages: Lru.new(sealed_cache_pages, sealed_cache_pages),
  }
}

pub fn Pager.current(edit self, number: PageNumber) -> Frozen<Page> {
  claim @has_only_read_since(old self)
  claim if succeeds { @has(snapshot.current(number), result.value) }

  if @current_pages.get(number) is some(cached) { return cached }
  (found, found_digest) = @storage.read_current(number)
  @read_digests[number] = found_digest
  @trace = proof_only(@trace.then(:loaded(snapshot.current(number), found)))
  @current_pages.get_or_insert(number, Frozen.of(found))
}

pub fn Pager.sealed(edit self, number: PageNumber) -> Frozen<Page> {
  claim @has_only_read_since(old self)
  claim if succeeds { @has(snapshot.sealed(number), result.value) }

  if @sealed_pages.find_index(number) is some(at) {
    cached = @sealed_pages.entries[at]
    if cached.key != number { panic("the cache finds a page by its number") }
    return cached.value
  }

  if number >= @header.sealed_end { fail storage.unreadable(files.sealed, number) }
  found = @storage.read_sealed(number)
  @trace = proof_only(@trace.then(:loaded(snapshot.sealed(number), found)))
  frozen = Frozen.of(found)
  _ = @sealed_pages.put(number, frozen, 1)
  frozen
}

// Reads the root. It has no parent to say what it covers, and a sealed page that had the same
// number would pass its checksum.
pub fn Pager.root_page(edit self) -> Frozen<Page> {
  claim if succeeds { result.region == region.everything }
  claim @has_only_read_since(old self)
  claim if succeeds { @has(snapshot.current(root), result.value) }

  found = @current(root)
  if found.region != region.everything {
    fail Damaged { problem: "current page {root} isn't the root" }
  }

  found
}

// Reads the page that an entry of an index page refers to.
pub fn Pager.child(edit self, parent: Page, entry: Entry) -> Frozen<Page> {
  claim if succeeds {
    result.region == entry.region and result.level == parent.level - 1
  }

  claim @has_only_read_since(old self)
  claim if succeeds { @has(snapshot.address_of(entry), result.value) }

  number = entry.child_number()
  found = if entry.region.is_current() { @current(number) } else { @sealed(number) }
  if found.region != entry.region or found.level != Int(parent.level) - 1 {
    fail Damaged {
      problem: "{page.name(entry.region, number)} isn't the one that its parent expects",
    }
  }

  found
}

// Changes a current page that has been read.
pub fn Pager.change(edit self, number: PageNumber, change: fn(edit Page)) {
  claim @header == old @header
  claim @cached(number) is some(after)
    and @has_only_stored_since(old self, snapshot.current(number), after)

  edit cached = @current_pages.get(number) else panic("a page is read before it's changed")
  cached.edit_value(change)
  @trace = proof_only(@trace.then(:stored(snapshot.current(number), cached.value)))
  _ = @changed.add(number)
}

pub fn Pager.add_current(edit self, take added: Page) -> PageNumber {
  claim result == old @header.current_end
    and @header == Header { ..old @header, current_end: result + 1 }
  claim @has_only_stored_since(old self, snapshot.current(result), old added)

  number = @header.current_end
  @trace = proof_only(@trace.then(:stored(snapshot.current(number), added)))
  @current_pages[number] = Frozen.of(added)
  _ = @changed.add(number)
  @header.current_end += 1
  number
}

pub fn Pager.seal(edit self, past: Page) -> PageNumber {
  // It's written after every page that's already sealed.
  claim before io.File.write_at(_, offset, _) {
    offset == (old @header).offset(old @header.sealed_end)
  }

  claim if succeeds { @header.sealed_end == old @header.sealed_end + 1 }
  claim if succeeds {
    result == old @header.sealed_end
      and @header == Header { ..old @header, sealed_end: @header.sealed_end }
      and @has_only_stored_since(old self, snapshot.sealed(result), past)
  } else {
    @has_only_read_since(old self)
  }

  number = @header.sealed_end
  image = page_format.encode(past, number, @header.page_size)
  @storage.write_sealed(@header.offset(number), image)
  @newly_sealed +%= digest.of(@header.offset(number), image)
  @trace = proof_only(@trace.then(:stored(snapshot.sealed(number), past)))
  @header.sealed_end += 1
  number
}

pub fn Pager.set_latest(edit self, time: Time) { @header.latest = time }

// Reads a current page that's in the tree of amendments.
pub fn Pager.amendment_page(edit self, number: PageNumber) -> Frozen<AmendmentPage> {
  claim @has_only_read_since(old self)

  if @amendment_pages.get(number) is some(cached) { return cached }
  (found, found_digest) = @storage.read_amendments(number)
  @read_digests[number] = found_digest
  @amendment_pages.get_or_insert(number, Frozen.of(found))
}

// Replaces a page of amendments that has been read, or else adds one. Returns its number.
pub fn Pager.put_amendment_page(
  edit self,
  replaced: PageNumber?,
  take holder: AmendmentPage,
) -> PageNumber {
  claim @has_only_amended_since(old self)

  number = replaced else @header.current_end
  if replaced is none { @header.current_end += 1 }
  @amendment_pages[number] = Frozen.of(holder)
  _ = @changed_amendment_pages.add(number)
  number
}

pub fn Pager.set_amended(edit self, amended: Amended) { @header.amended = amended }
