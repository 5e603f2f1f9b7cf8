import tzdata
import ./desk { moment }

fn new_york_minutes(start: Str, length: Length) -> Text {
  new_york = tzdata.load("America/New_York") else panic("it's a known zone")
  Span { start: moment(start), length }.local_minutes(new_york)
    .map(at => "{at.day} {at.minute / 60}:{(at.minute % 60).zero_pad(2)}")
    .join(", ")
}

test "a span has each minute that it touches, and not the one at which it ends" {
  expect new_york_minutes("2027-03-02T04:59:30Z", 30) == "2027-03-01 23:59"
  expect new_york_minutes("2027-03-02T04:59:30Z", 31) == "2027-03-01 23:59, 2027-03-02 0:00"
  expect new_york_minutes("2027-03-02T04:59:30.5Z", 30) == "2027-03-01 23:59, 2027-03-02 0:00"
}

test "a span follows the clocks as they go forward and back" {
  expect new_york_minutes("2027-03-14T01:59:00-05:00", 120) == "2027-03-14 1:59, 2027-03-14 3:00"
  expect new_york_minutes("2027-11-07T01:59:00-04:00", 120) == "2027-11-07 1:59, 2027-11-07 1:00"
}
