// The files in a store's folder, and what they have in common.
//
// A command opens the folder once, and reaches them through it. Its path could lead to another
// store by the time that the command commits.
import crc

// The header and the current pages, which are changed in place.
pub const current = "current"

// The sealed pages, which are only ever added.
pub const sealed = "sealed"

// Exists only during a commit, or after one that was cut off.
pub const journal = "journal"

pub data Damaged { problem: Text }

pub const checksum_bytes = 4

pub fn with_checksum(body: [u8]) -> List<u8> { concat([crc.crc32(0, body).le_bytes(), body]) }

// Returns what was passed to `with_checksum`, or none if it has been damaged.
pub fn verified(saved: [u8]) -> [u8]? {
  checksum = try saved.le32(0)
  body = saved[checksum_bytes..]
  if checksum == crc.crc32(0, body) { body } else { none }
}
