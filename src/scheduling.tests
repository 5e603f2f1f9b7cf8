import ./desk { Desk }

test "a contract's spots go out in order, one to a break, until none is left" {
  var desk = Desk {}
  desk.queue("ford", count: 2)
  expect desk.call("a", "01T12:00") == "ford/1"
  expect desk.call("b", "01T12:15") == "ford/2"
  expect desk.call("c", "01T12:30") == ""
}

test "the campaign that ends soonest goes first, and then the one that was queued first" {
  var desk = Desk {}
  for name in ["visa", "coke"] { desk.queue(name) }
  desk.queue("ford", last_day: 2)
  expect desk.call("a", "01T12:00", 60) == "ford/1 visa/1"
}

test "hours are on the channel's clock, in winter and in summer" {
  var desk = Desk { state: State { zone_name: "America/New_York" } }
  desk.queue("ford", count: 9, last_day: 31, hours: "18:00-19:00")
  expect desk.call("a", "13T22:30") == ""
  expect desk.call("b", "13T23:30") == "ford/1"
  expect desk.call("c", "14T22:30") == "ford/2"
  expect desk.call("d", "14T23:30") == ""
}

test "spacing is kept when breaks are called for out of order" {
  var desk = Desk {}
  desk.queue("ford", count: 9, spacing: "1h")
  expect desk.call("a", "01T12:00", 3_600) == "ford/1"
  expect desk.call("b", "01T13:59", 30) == ""
  expect desk.call("c", "01T11:00", 30) == ""
  expect desk.call("d", "01T14:00") == "ford/2"
  expect desk.call("e", "01T10:58") == "ford/3"
}

test "a spacing of centuries is kept" {
  var desk = Desk {}
  expect desk.send("QUEUE ford ford cars 30 2 0000-01-01 9999-12-31 00:00-24:00 200y") == "OK"
  expect desk.call("a", "01T12:00") == "ford/1"
  expect desk.send("BREAK b 2200-01-01T00:00:00Z 60") == "OK 0"
  expect desk.send("BREAK c 9999-12-31T23:59:00Z 60") == "OK 1\nford/2 30 ford cars"
}
