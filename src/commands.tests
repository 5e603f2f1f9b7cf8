import ./desk { Desk, moment }

const trucks = "QUEUE trucks ford cars 30 1 2027-03-01 2027-03-07 06:00-22:00 1h"

test "queuing a contract again is harmless, unless its terms differ" {
  var desk = Desk {}
  expect desk.send(trucks) == "OK"
  expect desk.send(trucks) == "OK"
  expect desk.send(trucks.replace("1h", "2h")) == "ERR exists"
  expect desk.state.contracts.size() == 1
}

test "a campaign can be queued until its last day ends on the channel's clock" {
  var desk = Desk { state: State { zone_name: "America/New_York" } }
  desk.now = moment("2027-03-08T00:00:00-05:00")
  expect desk.send(trucks) == "ERR ended"
  desk.now -= 1s
  expect desk.send(trucks) == "OK"
}

test "calling for a break again gives the same list, even once it has started" {
  var desk = Desk {}
  expect desk.send(trucks) == "OK"
  expect desk.send("BREAK noon 2027-03-01T12:00:00Z 120") == "OK 1\ntrucks/1 30 ford cars"

  desk.queue("coke")
  desk.now = moment("2027-03-01T12:00:01Z")
  expect desk.send("BREAK noon 2027-03-01T07:00:00-05:00 120") == "OK 1\ntrucks/1 30 ford cars"
  expect desk.call("noon", "01T12:00", 20) == "ERR exists"
  expect desk.call("other", "01T12:00") == "ERR started"
}

test "a break can't overlap or touch another" {
  var desk = Desk {}
  for name in ["ford", "fiat"] { desk.queue(name, category: "cars") }
  expect desk.call("a", "01T12:00") == "ford/1"
  expect desk.call("b", each("01T11:58", "01T12:00", "01T12:01", "01T12:02")) == "ERR overlap"
  expect desk.call("b", "01T11:58", 119) == "fiat/1"
}
