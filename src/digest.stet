// Tells pages from other versions of themselves, which their own checksums can't.
//
// The digest of several pages is the wrapping sum of theirs, so a commit can bring it up to date
// from just the pages that it changes. One that was wrong before is then wrong by just as much.
import crc
import splitmix

pub type Digest = u64

// A CRC is linear, so unless it's scrambled, like changes to two pages could cancel in a sum.
pub fn of(offset: Size, image: [u8]) -> Digest { splitmix.mix(crc.crc64(u64(offset), image)) }

test "a digest depends on both the bytes and their place" {
  expect of(256, "egg") != of(256, "egG") and of(256, "egg") != of(512, "egg")
}
