// Times, burrows and updates as wardens type and read them.
import time { Date, Timestamp }
import unicode
import ./amendment { Request }
import ./page { Update }
import ./region { Burrow, Interval, Time }

// A date stands for its first moment in UTC.
pub fn parse_time(text: Str) -> Time? {
  moment = time.parse(text) else (try Date.parse(text)).start_of_day()
  moment.micros()
}

pub fn format_time(micros: Time) -> Text {
  moment =
    Moment.checked_from_micros(micros) else panic("every time was parsed or read from a clock")
  "{Timestamp.of(moment)}"
}

fn parse_burrow(text: Str) -> Burrow? { Burrow.of(try text.parse_digits(10)) }

// Reads one burrow, or the first and last of a range, as in 10-19.
pub fn parse_burrows(text: Str) -> Interval? {
  (first_text, last_text) = text.cut('-')
  first = try parse_burrow(first_text)
  last = try parse_burrow(last_text else first_text)
  if first <= last { Interval { start: first, end: last + 1 } } else { none }
}

// A number that's too large for an Int is still a whole one, and no store has that revision either.
pub fn parse_revision(text: Str) -> Int? {
  if text.is_empty() or not text.bytes.all(byte => byte.is_digit()) { return none }
  text.parse_digits(10) else Int.max_value()
}

pub table Mistake    | message: Str {
  not_utf8           | "the line isn't UTF-8"
  bad_time           | "expected a time such as 2026-05-01 or 2026-05-01T09:30:00Z"
  bad_burrow         | "expected a burrow's number after the time"
  blank_status       | "the status is blank"
  unprintable_status | "the status has a control character"
  cut_off            | "there's no line end, so the input may be cut off"
  lone_cr            | "the comment goes on after a CR, but lines must end with LF or CR LF"
}

// A status is printed on its update's line, so it mustn't be able to pass for a second one.
pub fn parse_status(text: Str) -> Str {
  status = unicode.trim(text)
  if status.is_empty() { fail Mistake.blank_status }
  if status.chars.any(char => char.is_unsafe_to_print()) { fail Mistake.unprintable_status }
  status
}

const blanks = ascii_set(" \t")

// Returns the first word, and the rest of the text.
fn cut_word(text: Str) -> (Str, Str) {
  end = text.bytes.find_in(blanks) else text.size
  (text[..end], text[end..].trim_start())
}

// Whether something comes after a CR that ends some text, which an editor may show as another line.
spec fn hides_a_line(line: [u8]) -> Bool {
  any cr in 0..line.size {
    line[cr] == '\r'
      and (any at in 0..cr { not line[at].is_space() })
      and any at in cr..line.size { not line[at].is_space() }
  }
}

spec fn is_comment(line: [u8]) -> Bool {
  any start in 0..line.size {
    line[start] == '#' and every at in 0..start { line[at].is_space() }
  }
}

// Returns none for a blank line or a comment.
fn text_of(line: [u8], has_line_end: Bool) -> Str? {
  // No update is ever skipped along with a comment.
  claim if succeeds and result is none { not hides_a_line(line) }

  // Any other comment is skipped whatever its bytes, and nothing else is but a blank line.
  claim if is_comment(line) and not hides_a_line(line) { succeeds and result is none }
  claim if succeeds and result is none {
    is_comment(line) or every byte in line { byte.is_space() }
  }

  trimmed = line.trim()
  if trimmed.is_empty() or trimmed.starts_with("#") {
    if trimmed.has('\r') { fail Mistake.lone_cr }
    return none
  }

  if not has_line_end { fail Mistake.cut_off }
  trimmed.utf8() else fail Mistake.not_utf8
}

fn parse_update(text: Str) -> Update {
  (time_text, rest) = cut_word(text)
  (burrow_text, status_text) = cut_word(rest)
  Update {
    time: parse_time(time_text) else fail Mistake.bad_time,
    burrow: parse_burrow(burrow_text) else fail Mistake.bad_burrow,
    status: parse_status(status_text),
  }
}

// Reads what `format_update` writes. Returns none for a blank line or a comment.
pub fn parse_line(line: [u8], has_line_end: Bool = true) -> Update? {
  parse_update(try text_of(line, has_line_end))
}

// Reads a line of `amend`, which is the same unless a minus sign makes it a withdrawal.
pub fn parse_request(line: [u8], has_line_end: Bool = true) -> Request? {
  text = try text_of(line, has_line_end)
  (first_word, rest) = cut_word(text)
  if first_word == "-" {
    Request { action: :withdraw, update: parse_update(rest) }
  } else {
    Request { action: :add, update: parse_update(text) }
  }
}

pub fn format_update(update: Update) -> Text {
  "{format_time(update.time)} {update.burrow} {update.status}"
}
