// One page of the tree of amendments, and how it's saved: a checksum, its bytes, and then zeros.
import bytes { Bytes }
import ./amendment { Amendment, Place, Revision }
import ./files { checksum_bytes }
import ./page { PageNumber }
import ./page_format { PageSize }

// `first` is the place of the first amendment under it.
pub data Child { first: Place, number: PageNumber }

// Its entries are in order of place. Leaves are at level 0, and no page is empty.
pub type AmendmentPage = leaf(List<Amendment>) | index(level: u8, children: List<Child>)

AmendmentPage is Bytes { is_saved = true }

pub fn AmendmentPage.level(self) -> u8 {
  if self is :index(level, _) { level } else { 0 }
}

pub fn AmendmentPage.size(self) -> Size {
  match self {
    :leaf(amendments) => amendments.size
    :index(_, children) => children.size
  }
}

pub fn AmendmentPage.first(self) -> Place {
  match self {
    :leaf(amendments) => amendments[0].place()
    :index(_, children) => children[0].first
  }
}

pub fn AmendmentPage.halves(take self) -> (AmendmentPage, AmendmentPage) {
  require @size() >= 2, "any one entry fits in a page"

  middle = @size() / 2
  match self {
    :leaf(all) => (:leaf(all[..middle]), :leaf(all[middle..]))
    :index(level, all) => (:index(level, all[..middle]), :index(level, all[middle..]))
  }
}

// Whether none of its own amendments is from after `revision`, or for a time after `latest`.
pub fn AmendmentPage.is_no_later_than(self, revision: Revision, latest: Int) -> Bool {
  :leaf(amendments) = self else return true
  amendments.all(each => each.revision <= revision and each.time <= latest)
}

pub fn AmendmentPage.fits(self, page_size: PageSize) -> Bool {
  checksum_bytes + bytes.encode(self).size <= page_size
}

pub fn AmendmentPage.encode(self, number: PageNumber, page_size: PageSize) -> List<u8> {
  require @fits(page_size)

  var body = bytes.encode(self)
  body.grow_to(page_size - checksum_bytes, 0)
  concat([page_format.amendments_checksum(number, body).le_bytes(), body])
}

// Returns none if the bytes are damaged, or were written as another page.
pub fn decode(image: [u8], number: PageNumber) -> AmendmentPage? {
  if page_format.kind_of(image, number) != :amendments { return none }

  var at = checksum_bytes
  found = try bytes.try_decode_at<AmendmentPage>(image, edit at)
  if found.size() > 0 { found } else { none }
}
