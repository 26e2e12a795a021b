import tzdata
import ./testing/streams { test_time }

pub fn test_zone(name: Str) -> Zone { tzdata.load(name) else panic("that's a zone") }

test "a time is written with the offset that its zone had then" {
  (name, moment, expected) = each(
    ("UTC", "2026-07-15T00:00:00Z", "2026-07-15T00:00:00+00:00"),
    ("Asia/Kolkata", "2026-07-14T00:00:00Z", "2026-07-14T05:30:00+05:30"),
    ("America/Los_Angeles", "2026-11-01T08:00:00Z", "2026-11-01T01:00:00-07:00"),
    ("America/Los_Angeles", "2026-11-01T09:00:00Z", "2026-11-01T01:00:00-08:00"),
    ("America/Los_Angeles", "2426-07-15T00:00:00Z", "2426-07-14T17:00:00-07:00"),
    ("Africa/Monrovia", "1970-01-01T12:00:00.25Z", "1970-01-01T11:15:30.250-00:44:30"),
    ("UTC", "1969-12-31T23:59:59.999999Z", "1969-12-31T23:59:59.999999+00:00"),
  )
  expect text(test_zone(name), test_time(moment)) == expected
}

test "the first and last times can't be written in every zone" {
  (first, last) = (test_time("0000-01-01T00:00:00Z"), test_time("9999-12-31T23:59:59.999999Z"))
  (west, east) = (test_zone("America/Los_Angeles"), test_zone("Asia/Tokyo"))
  expect is_writable(test_zone("UTC"), each(first, last))
  expect is_writable(west, last) and is_writable(east, first)
  expect not is_writable(west, first) and not is_writable(east, last)
}
