// The sizes that tests rely on. They're written out, so that a slip in the code can't change them.

// Most tests use this page size, since a few updates are enough to split such a page.
pub const smallest_page = 256

pub const default_page = 4096

// Of a status in the smallest page, which has room for just two updates that long.
pub const longest_status_size = 82
pub const longest_status: Text = "x".repeat(longest_status_size)
