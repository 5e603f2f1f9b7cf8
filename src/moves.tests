import ./desk { Desk, mon_to_fri }

const list_x = "OK 2\nford/1 30 ford cars\ncoke/1 30 coke soda"

// The break x, at noon on Wednesday, has the first of ford's two spots, on these terms, and coke's.
fn with_ford_on_wednesday(
  hours: Str = "00:00-24:00",
  spacing: Str = "0s",
  options: Str = "",
) -> Desk {
  var desk = Desk {}
  desk.queue("coke coke soda", dates: (1, 31))
  desk.queue("ford ford cars", 2, (7, 9), hours, spacing, options)
  expect desk.call("x", "07T12:00", 60) == "ford/1 coke/1"
  desk
}

test "a move keeps the whole break within each contract's dates, weekdays and hours" {
  (hours, options, inside, outside, term) = each(
    ("00:00-24:00", "", "07T00:00", "06T23:59:59", "days"),
    ("00:00-24:00", "", "09T23:59", "09T23:59:01", "days"),
    ("00:00-24:00", "days=wed,fri", "07T23:59", "07T23:59:01", "days"),
    ("00:00-24:00", "days=wed,fri", "09T00:00", "08T23:59:59", "days"),
    ("09:00-13:00", "", "07T09:00", "07T08:59:59", "hours"),
    ("09:00-13:00", "", "07T12:59", "07T12:59:01", "hours"),
  )
  var desk = with_ford_on_wednesday(hours, options: options)
  if each(false, true) { expect desk.send("CANCEL ford") == "OK" }
  expect desk.move("x", outside) == "ERR outside_terms ford/1 {term}"
  expect desk.move("x", inside) == list_x
}

test "a move keeps a contract's spacing from its other attempts, and not from its own old time" {
  var desk = with_ford_on_wednesday(spacing: "1h")
  expect desk.call("b1", "07T14:00", 60) == "ford/2"
  (inside, outside) = each(("07T12:59", "07T12:59:01"), ("07T15:01", "07T15:00:59"))
  expect desk.move("x", outside) == "ERR outside_terms ford/1 spacing"
  expect desk.move("x", inside) == list_x
}

test "a make-good can't move too close to its clipped attempt, but can to a missed one" {
  var desk = with_ford_on_wednesday(spacing: "1h")
  desk.set_time("07T12:01")
  (seconds, reply) =
    each((10, "ERR outside_terms ford/1 spacing"), (0, "OK 1\nford/1 30 ford cars"))
  expect desk.send("REPORT x ford/1 {seconds}").starts_with("OK")
  expect desk.call("b1", "07T14:00", 30) == "ford/1"
  expect desk.move("b1", "07T12:30") == reply
}

test "a break can move within a full day, but not into one, and its attempt counts where it goes" {
  var desk = with_ford_on_wednesday(options: "daily=1")
  expect desk.move("x", "07T12:10") == list_x
  expect desk.move("x", "08T12:00") == list_x
  expect desk.call("b1", "08T15:00", 30) == ""
  expect desk.call("b2", "07T15:00", 30) == "ford/2"
  expect desk.move("x", "07T23:59:59") == "ERR outside_terms ford/1 daily"
  expect desk.move("x", "08T00:00") == list_x
}

test "a paced spot can't move to before its due day" {
  var desk = with_ford_on_wednesday(options: "pace=even")
  expect desk.call("b1", "08T12:00", 30) == "ford/2"
  expect desk.move("b1", "07T23:59:59") == "ERR outside_terms ford/2 pace"
  expect desk.move("b1", "08T00:00") == "OK 1\nford/2 30 ford cars"
}

test "a break can move between the two hours that read alike when the clocks go back" {
  var desk = Desk {}
  desk.set_time("05T09:00")
  list = "OK 1\na/1 30 ford cars"
  expect desk.send("QUEUE a ford cars 30 1 2035-11-04 2035-11-04 01:00-02:00 0s") == "OK"
  expect desk.send("BREAK x 2035-11-04T01:30:00-04:00 30") == list
  expect desk.send("MOVE x 2035-11-04T01:30:00-05:00") == list
  expect desk.send("SPOT a/1") == "OK 1\nx 2035-11-04T01:30:00-05:00 sent"
  expect desk.send("MOVE x 2035-11-04T05:30:00Z") == "ERR superseded"
  expect desk.send("MOVE x 2035-11-04T07:00:00Z") == "ERR outside_terms a/1 hours"
}

test "a contract's terms are checked last, and a list that can't move can be taken back" {
  var desk = with_ford_on_wednesday(hours: "09:00-13:00")
  desk.set_time("07T11:00")
  desk.queue("visa visa cards", dates: (7, 7), hours: "14:00-15:00")
  expect desk.call("b1", "07T14:00", 30) == "visa/1"
  expect desk.move("x", "07T08:00") == "ERR started"
  expect desk.move("x", "07T14:00") == "ERR overlap"
  expect desk.move("x", "07T13:05") == "ERR outside_terms ford/1 hours"

  for spot in ["ford/1", "coke/1"] { expect desk.send("REPORT x {spot} 0") == "OK missed" }
  expect desk.call("b2", "07T13:05", 60) == "coke/1"
}

test "a refused move names the term that's in the way, and the later break can move first" {
  var desk = Desk {}
  desk.queue("a ford cars", count: 2, dates: mon_to_fri, hours: "18:00-23:00", spacing: "15m")
  expect desk.call("b1", "05T20:00", 30) == "a/1"
  expect desk.call("b2", "05T20:20", 30) == "a/2"
  for (start, term) in [("05T20:10", "spacing"), ("05T23:05", "hours"), ("10T12:00", "days")] {
    expect desk.move("b1", start) == "ERR outside_terms a/1 {term}"
  }

  expect desk.move("b2", "05T20:30") == "OK 1\na/2 30 ford cars"
  expect desk.move("b1", "05T20:10") == "OK 1\na/1 30 ford cars"
}

test "a refused move names the first spot that's outside its terms, even if it's canceled" {
  var desk = Desk {}
  desk.queue("a ford cars", count: 5, dates: mon_to_fri, options: "pace=even")
  desk.queue("b coke soda", count: 5, dates: mon_to_fri, options: "daily=1")
  expect desk.call("b1", "05T20:00", 60) == "a/1 b/1"
  expect desk.call("b2", "06T20:00", 60) == "a/2 b/2"
  expect desk.move("b2", "05T21:00") == "ERR outside_terms a/2 pace"
  expect desk.move("b1", "06T21:00") == "ERR outside_terms b/1 daily"
  expect desk.send("CANCEL b") == "OK"
  expect desk.move("b1", "06T21:00") == "ERR outside_terms b/1 daily"
}

test "of several terms that a spot would break, the first is named" {
  var desk =
    with_ford_on_wednesday(hours: "09:00-12:30", spacing: "1h", options: "daily=1 pace=even")
  expect desk.call("b1", "08T12:00", 30) == "ford/2"
  (start, term) = each(
    ("06T12:45", "days"),
    ("07T12:45", "hours"),
    ("07T12:15", "spacing"),
    ("07T10:00", "daily"),
  )
  expect desk.move("b1", start) == "ERR outside_terms ford/2 {term}"
}
