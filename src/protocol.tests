test "a bad contract is told which part is wrong" {
  line = "QUEUE trucks ford cars 30 5 2027-03-01 2027-03-07 06:00-22:00 1h"
  for (good, bad, refusal) in [
    ("QUEUE", "queue", Refusal.unknown),
    (" 1h", "", :arguments),
    ("1h", "1h more", :bad_option),
    ("cars", "Cars", :bad_name),
    ("trucks", "trucks/1", :bad_name),
    (" 30 ", " 0 ", :bad_length),
    (" 30 ", " 3601 ", :bad_length),
    (" 30 ", " 99999999999999999999 ", :bad_length),
    (" 5 ", " 0 ", :bad_count),
    (" 5 ", " 10001 ", :bad_count),
    ("03-07", "02-28", :bad_dates),
    ("03-07", "04-31", :bad_dates),
    ("22:00", "25:00", :bad_hours),
    ("1h", "-1h", :bad_spacing),
    ("1h", "60", :bad_spacing),
  ] {
    expect refusal_of(line.replace(good, bad)) == refusal
  }
}

test "an unknown, repeated or malformed option is refused" {
  options = each(
    "days=mon,mon",
    "days=",
    "days",
    "=mon",
    "days=mon=tue",
    "DAYS=mon",
    "weekdays=mon",
    "days=mon days=mon",
    "days=mon,tue,wed,thu,fri,sat,sun days=mon",
    "daily=0",
    "daily=10001",
    "daily=99999999999999999999",
    "daily=",
    "daily=+2",
    "daily=2 daily=2",
    "pace=fast",
    "pace=",
    "pace=even daily=2 pace=even",
  )
  expect refusal_of("QUEUE a ford cars 30 5 2035-03-05 2035-03-09 00:00-24:00 0s {options}")
    == :bad_option
}

test "a bad break or report is told which part is wrong" {
  expect refusal_of(each("BREAK a 60", "REPORT a ford/1")) == :arguments
  expect refusal_of("BREAK a 2027-03-01T12:00:00 60") == :bad_time
  expect refusal_of("REPORT a {each("ford", "ford/", "ford/0", "ford/1/1")} 30") == :bad_spot
  expect refusal_of("REPORT a ford/1 {each("-1", "29.5", "3601")}") == :bad_seconds
}

test "a bad move is told which part is wrong" {
  expect refusal_of(each("MOVE x", "MOVE x 2035-03-05T20:10:00-05:00 60")) == :arguments
  expect refusal_of("MOVE x {each("soon", "2035-03-05T20:10:00")}") == :bad_time
  expect refusal_of("MOVE X 2035-03-05T20:10:00-05:00") == :bad_name
}

test "BEHIND takes one contract at most" {
  expect refusal_of("BEHIND a b") == :arguments
  expect refusal_of("BEHIND a/1") == :bad_name
}

test "no line makes the parser panic" (line: List<u8>) { _ = refusal_of(line) }

fn refusal_of(line: [u8]) -> Refusal? {
  _ = parse(line) catch e { return e }
  none
}
