import ./desk { Desk, march, moment, mon_to_fri }

test "the spots that a break's reports leave out are listed once they're overdue" {
  var desk = Desk {}
  for name in ["ford", "coke"] { desk.queue(name) }
  expect desk.call("a", "01T12:00") == "ford/1 coke/1"
  desk.set_time("01T12:16")
  expect desk.send("REPORT a ford/1 30") == "OK aired"
  expect desk.send("HELD") == "OK 0"
  expect desk.send("REVIEW a coke/1 0") == "ERR not_held"

  desk.set_time("01T12:17")
  expect desk.send("HELD") == "OK 1\ncoke/1 a 2035-03-01T12:00:00-05:00"
}

test "held spots come in pages" {
  var desk = Desk { state: State { zone_name: "UTC" } }
  for i in 100..200 { desk.queue("c{i}", count: 11) }
  for hour in 10..=20 { _ = desk.call("b{hour}", "01T{hour}:00", 3_000) }

  desk.set_time("02T00:00")
  page = desk.send("HELD")
  expect page.starts_with("OK 1000\nc100/1 b10")
  expect page.ends_with("\nc190/10 b19 2035-03-02T00:00:00+00:00")
  expect desk.send("HELD c190/10").starts_with("OK 100\nc190/11 b20")
}

test "the spots that are still owed are listed once their campaign ends" {
  var desk = Desk {}
  desk.queue("ford", count: 4, dates: (1, 1))
  for number in 1..=3 {
    expect desk.call("b{number}", "01T1{number}:00") == "ford/{number}"
  }

  desk.set_time("01T23:59")
  expect desk.send("REPORT b1 ford/1 30") == "OK aired"
  expect desk.send("REPORT b2 ford/2 12") == "OK clipped"
  expect desk.send("UNPLACED") == "OK 0"

  desk.set_time("02T00:00")
  expect desk.send("UNPLACED") == "OK 2\nford/2 ford 2035-03-01 1\nford/4 ford 2035-03-01 0"
  expect desk.call("b4", "02T12:00") == ""

  // A held spot may have aired, so it's only listed after its review.
  expect desk.send("HELD").starts_with("OK 1\nford/3 ")
  expect desk.send("REVIEW b3 ford/3 0") == "OK missed"
  expect desk.send("UNPLACED ford/2") == "OK 2\nford/3 ford 2035-03-01 1\nford/4 ford 2035-03-01 0"
}

test "the listings give a make-good's latest break, its advertiser and all of its attempts" {
  var desk = Desk {}
  desk.queue("trucks ford cars", dates: (1, 2))
  expect desk.call("a", "01T12:00") == "trucks/1"
  expect desk.send("REPORT a trucks/1 0") == "OK missed"
  expect desk.call("b", "01T13:00") == "trucks/1"

  desk.set_time("03T00:00")
  expect desk.send("HELD") == "OK 1\ntrucks/1 b 2035-03-01T13:00:00-05:00"
  expect desk.send("REVIEW b trucks/1 10") == "OK clipped"
  expect desk.send("UNPLACED") == "OK 1\ntrucks/1 ford 2035-03-02 2"
}

test "unplaced spots come in pages, in the order that their campaigns ended" {
  var desk = Desk {}
  desk.queue("coke", dates: (1, 2))
  desk.queue("ford", count: 1_001, dates: (1, 1))
  desk.queue("visa")
  desk.set_time("03T00:00")
  expect desk.send("UNPLACED").ends_with("\nford/1000 ford 2035-03-01 0")
  expect desk.send("UNPLACED ford/1000")
    == "OK 2\nford/1001 ford 2035-03-01 0\ncoke/1 coke 2035-03-02 0"
  expect desk.send("UNPLACED visa/1") == "OK 0"
  expect desk.send("UNPLACED fiat/1") == "ERR missing"
}

test "a contract is behind while it has make-goods waiting or spots overdue" {
  var desk = Desk {}
  desk.queue("a ford cars", count: 10, dates: mon_to_fri)
  desk.queue("b coke soda", count: 2, dates: (7, 8), options: "pace=even")
  expect desk.call("b1", "05T10:00", 30) == "a/1"
  desk.set_time("05T10:05")
  expect desk.send("BEHIND") == "OK 0"
  expect desk.send("REPORT b1 a/1 0") == "OK missed"
  expect desk.send("BEHIND") == "OK 1\na ford 2035-03-09 1 0"

  desk.set_time("07T23:59")
  expect desk.send("BEHIND") == "OK 1\na ford 2035-03-09 1 3"
  desk.set_time("08T00:00")
  expect desk.send("BEHIND") == "OK 2\nb coke 2035-03-08 0 1\na ford 2035-03-09 1 5"
  expect desk.send("BEHIND b") == "OK 1\na ford 2035-03-09 1 5"
  expect desk.send("BEHIND z") == "ERR missing"

  desk.set_time("09T00:00")
  expect desk.send("BEHIND") == "OK 1\na ford 2035-03-09 1 7"
  expect desk.send("CANCEL a") == "OK"
  expect desk.send("BEHIND") == "OK 0"
}

test "a contract that's queued late starts out behind, and what can't air ends up unplaced" {
  var desk = Desk {}
  desk.set_time("05T09:00")
  desk.queue("a ford cars", count: 5, dates: (1, 5), options: "daily=1")
  expect desk.send("BEHIND") == "OK 1\na ford 2035-03-05 0 4"
  expect desk.call("b1", "05T10:00", 30) == "a/1"
  expect desk.call("b2", "05T11:00", 30) == ""
  expect desk.send("BEHIND") == "OK 1\na ford 2035-03-05 0 3"

  desk.set_time("06T00:00")
  expect desk.send("CONTRACT a") == "OK waiting=0 sent=0 held=1 aired=0 unplaced=4 canceled=0"
}

test "contracts that are behind come in pages, after any contract's place" {
  var desk = Desk {}
  desk.queue("ended", dates: (1, 1))
  desk.queue("ended-later", dates: (1, 2))
  for i in 1_000..=2_002 { desk.queue("c{i}") }
  expect desk.send("CANCEL c2001") == "OK"

  desk.set_time("03T00:00")
  page = desk.send("BEHIND")
  expect page.starts_with("OK 1000\nc1000 c1000 2035-03-07 0 1\n")
  expect page.ends_with("\nc1999 c1999 2035-03-07 0 1")
  expect desk.send("BEHIND ended") == page
  expect desk.send("BEHIND c1999") == "OK 2\nc2000 c2000 2035-03-07 0 1\nc2002 c2002 2035-03-07 0 1"
  expect desk.send("BEHIND c2001") == "OK 1\nc2002 c2002 2035-03-07 0 1"
}

test "a contract's tally accounts for each of its spots" {
  var desk = Desk {}
  desk.queue("ford", count: 5)
  for number in 1..=4 {
    expect desk.call("b{number}", "01T1{number}:00") == "ford/{number}"
  }

  desk.set_time("01T14:00")
  expect desk.send("REPORT b1 ford/1 30") == "OK aired"
  expect desk.send("REPORT b2 ford/2 0") == "OK missed"
  expect desk.send("CONTRACT ford") == "OK waiting=2 sent=1 held=1 aired=1 unplaced=0 canceled=0"

  desk.set_time("08T00:00")
  expect desk.send("CONTRACT ford") == "OK waiting=0 sent=0 held=2 aired=1 unplaced=2 canceled=0"
  expect desk.send("CONTRACT fiat") == "ERR missing"
}

test "a spot's history has each attempt, and who vouched for its outcome" {
  var desk = Desk {}
  desk.queue("ford")
  expect desk.call("a", "01T12:00") == "ford/1"
  desk.set_time("01T12:05")
  expect desk.send("REPORT a ford/1 12") == "OK clipped"
  expect desk.call("b", "01T13:00") == "ford/1"
  desk.set_time("01T13:30")
  expect desk.send("SPOT ford/1").ends_with(" held")
  expect desk.send("REVIEW b ford/1 0") == "OK missed"
  expect desk.call("c", "01T14:00") == "ford/1"
  expect desk.send("SPOT ford/1") == """
    OK 3
    a 2035-03-01T12:00:00-05:00 clipped 12 reported
    b 2035-03-01T13:00:00-05:00 missed 0 reviewed ann
    c 2035-03-01T14:00:00-05:00 sent
    """
  expect desk.send("SPOT ford/2") == "ERR missing"
}

test "the start that's shown is the one that's kept, with no trailing zeros" (micros: u32) {
  zone_name = each("America/New_York", "Asia/Kolkata", "UTC")
  start = (moment(march("11T01:30")) + 1us * micros).round_down(each(1us, 10us, 100ms, 10s))
  var desk = Desk { state: State { zone_name } }
  desk.queue("a ford cars", dates: (1, 31))
  list = desk.send("BREAK x {start} 30")

  desk.now = start + 1h
  shown = copy desk.send("HELD").trim_prefix("OK 1\na/1 x ")
  expect desk.send("SPOT a/1") == "OK 1\nx {shown} held"
  expect desk.send("BREAK x {shown} 30") == list

  if shown[..shown.size - "+00:00".size].cut('.').1 is some(fraction) {
    expect fraction.bytes.last() is some('1'..='9')
  }
}
