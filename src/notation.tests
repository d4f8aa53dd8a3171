test parse_time {
  "1970-01-02"                  => 86_400_000_000
  "1970-01-01T01:00:00.5+01:00" => 500_000
  "1969-12-31T23:59:59Z"        => -1_000_000
  "2026-02-30"                  => none
  "2026-05-01T09:30:00"         => none
  ""                            => none
}

test "a time is printed in UTC, as it could be typed" {
  text = each("0000-01-01T00:00:00Z", "1931-06-01T09:30:00.000001Z", "9999-12-31T23:59:59.5Z")
  expect parse_time(text).map(micros => format_time(micros)) == text
}

test parse_burrows {
  "7"                     => Interval { start: 7, end: 8 }
  "10-19"                 => Interval { start: 10, end: 20 }
  "0-9223372036854775806" => region.all_burrows
  "9223372036854775807"   => none
  "19-10"                 => none
  "-1"                    => none
  "7-"                    => none
}

test parse_revision {
  "0"                    => 0
  "012"                  => 12
  "99999999999999999999" => Int.max_value()
  "-1"                   => none
  "1.0"                  => none
  ""                     => none
}

test "a status is one printable line, without the spaces around it" {
  expect parse_status("  2 æg, adult on nest ") == "2 æg, adult on nest"
  expect parse_status(each("", " \t")) fails Mistake.blank_status
  expect parse_status(
    each("egg\n2020-01-01 8 egg", "egg\u{1b}[2J")
  ) fails Mistake.unprintable_status
}

test "a line is a time, a burrow and a status" {
  expect parse_line(each("1970-01-01 7 one  egg", " 1970-01-01T00:00:00Z\t007\tone  egg\r"))
    == Update { time: 0, burrow: 7, status: "one  egg" }
  expect parse_line(each("", " \r", "# north slope")) is none
  expect parse_line("May 7 egg") fails Mistake.bad_time
  expect parse_line(each("1970-01-01", "1970-01-01 B7 egg")) fails Mistake.bad_burrow
  expect parse_line("1970-01-01 7") fails Mistake.blank_status
  expect parse_line([0xff]) fails Mistake.not_utf8
}

test "a comment can have a CR only in the white space around it" {
  has_line_end = each(true, false)
  expect parse_line(each("#\r", "# north\r\r", "# north\r \t\u{c}", "\r# north"), has_line_end)
    is none
  expect parse_line(
    each("#\r#", " # north\r\r 7", "#\r\u{a0}", "\r#\r1970-01-01 7 egg\r"),
    has_line_end,
  ) fails Mistake.lone_cr
}

test "a minus sign and a blank make a line of amend a withdrawal" {
  update = Update { time: 0, burrow: 7, status: "- egg" }
  expect parse_request("1970-01-01 7 - egg") == Request { action: :add, update }
  expect parse_request(each("- 1970-01-01 7 - egg", " -\t 1970-01-01 7 - egg\r"))
    == Request { action: :withdraw, update }
  expect parse_request(each("", "# - 1970-01-01 7 egg")) is none
  expect parse_request(
    each("-", "- # north", "-1970-01-01 7 egg", "- - 1970-01-01 7 egg")
  ) fails Mistake.bad_time
  expect parse_request(each("-", "- 1970-01-01 7 egg"), has_line_end: false) fails Mistake.cut_off
  expect parse_line("- 1970-01-01 7 egg") fails Mistake.bad_time
}
