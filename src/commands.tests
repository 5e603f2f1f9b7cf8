import ./desk { Desk, moment }

const trucks = "QUEUE trucks ford cars 30 1 2027-03-01 2027-03-07 06:00-22:00 1h"

test "queuing a contract again is harmless, unless its terms differ" {
  var desk = Desk {}
  expect desk.send(trucks) == "OK"
  expect desk.send(trucks) == "OK"
  expect desk.send(trucks.replace("1h", "2h")) == "ERR exists"
  expect desk.state.contracts.size() == 1
}

test "a campaign can be queued until its last day ends on the channel's clock" {
  var desk = Desk { state: State { zone_name: "America/New_York" } }
  desk.now = moment("2027-03-08T00:00:00-05:00")
  expect desk.send(trucks) == "ERR ended"
  desk.now -= 1s
  expect desk.send(trucks) == "OK"
}
