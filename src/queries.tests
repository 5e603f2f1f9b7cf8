import ./desk { Desk }

test "the spots that a break's reports leave out are listed once they're overdue" {
  var desk = Desk { state: State { zone_name: "America/New_York" } }
  for name in ["ford", "coke"] { desk.queue(name) }
  expect desk.call("a", "01T12:00") == "ford/1 coke/1"
  desk.set_time("01T12:16")
  expect desk.send("REPORT a ford/1 30") == "OK aired"
  expect desk.send("HELD") == "OK 0"
  expect desk.send("REVIEW a coke/1 0") == "ERR not_held"

  desk.set_time("01T12:17")
  expect desk.send("HELD") == "OK 1\ncoke/1 a 2027-03-01T07:00:00-05:00"
}

test "held spots come in pages" {
  var desk = Desk {}
  for i in 100..200 { desk.queue("c{i}", count: 11) }
  for hour in 10..=20 { _ = desk.call("b{hour}", "01T{hour}:00", 3_000) }

  desk.set_time("02T00:00")
  page = desk.send("HELD")
  expect page.starts_with("OK 1000\nc100/1 b10")
  expect page.ends_with("\nc190/10 b19 2027-03-01T19:00:00+00:00")
  expect desk.send("HELD c190/10").starts_with("OK 100\nc190/11 b20")
}
