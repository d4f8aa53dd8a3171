// What a store knows about itself. This takes the place of the first current page.
import bytes { Bytes }
import ./amendment { Revision }
import ./digest { Digest }
import ./files
import ./page { PageNumber }
import ./page_format { PageSize }
import ./region { Time }
import ./split { Share }

// The root stays here as the tree grows.
pub const root: PageNumber = 1

// It fits in the smallest page, so it can be read before the page size is known.
pub const header_bytes = 256

// Of all the pages that are in use in each file.
pub data Digests { current: Digest, sealed: Digest }

// `root` is the current page at the top of the tree of amendments.
pub data Amended { revision: Revision, root: PageNumber }

pub data Header {
  page_size: PageSize,
  share: Share,
  current_end: PageNumber,   // the number that the next current page will get
  sealed_end: PageNumber,    // the same for sealed pages. Any from here on were never committed
  latest: Time?,             // of any update, even one that has been withdrawn
  digests: Digests? = none,  // as of the last commit. The first format had none
  amended: Amended? = none,  // none at revision 0
}

Header is Bytes { is_saved = true }

pub fn Header.new(page_size: PageSize, share: Share) -> Header {
  Header { page_size, share, current_end: root + 1, sealed_end: 0, latest: none }
}

pub fn Header.revision(self) -> Revision { @amended?.revision else 0 }

pub fn Header.offset(self, number: PageNumber) -> Size { number * @page_size }

pub fn Header.encode(self) -> List<u8> {
  var body = bytes.encode(self)
  body.grow_to(header_bytes - files.checksum_bytes, 0)
  files.with_checksum(body)
}

pub fn decode(image: [u8]) -> Header? {
  var at = 0
  bytes.try_decode_at<Header>(try files.verified(image), edit at)
}

test "a header fits its place, and reads back as it was written" (written: Header) {
  image = written.encode()
  expect image.size == header_bytes and decode(image) == written
}
