import ./desk { Desk, break_line, mon_to_fri, queue_line }

test "a contract's spots go out in order, one to a break, until none is left" {
  var desk = Desk {}
  desk.queue("ford", count: 2)
  expect desk.call("a", "01T12:00") == "ford/1"
  expect desk.call("b", "01T12:15") == "ford/2"
  expect desk.call("c", "01T12:30") == ""
}

test "the contract with the least time left goes first, and then the one that was queued first" {
  var desk = Desk {}
  for name in ["visa", "coke"] { desk.queue(name) }
  desk.queue("ford", dates: (1, 2))
  expect desk.call("a", "01T12:00", 60) == "ford/1 visa/1"
}

test "time left is the permitted days to come, times the minutes in a day's hours" {
  var desk = Desk {}
  desk.queue("all ford cars", count: 5, dates: (5, 5))
  desk.queue("prime coke soda", count: 5, dates: (5, 7), hours: "19:00-22:00,20:00-23:00")
  desk.queue("mon visa cards", count: 5, dates: (5, 11), hours: "12:00-23:00", options: "days=mon")
  expect desk.call("b1", "05T20:00", 90) == "mon/1 prime/1 all/1"
}

test "time left counts from the whole of the day that the break starts" {
  var desk = Desk {}
  desk.queue("short ford cars", count: 5, dates: (1, 9), hours: "22:00-01:00")
  desk.queue("long coke soda", count: 5, dates: (7, 8), hours: "20:00-01:00")
  expect desk.call("b1", "07T23:59") == "short/1 long/1"  // 540 and 600 minutes
  expect desk.call("b2", "08T22:00") == "long/2 short/2"  // 300 and 360
}

test "the order of queuing outlasts a cancellation" {
  var desk = Desk {}
  for name in ["fiat", "opel", "visa"] { desk.queue(name) }
  for name in ["fiat", "opel"] { expect desk.send("CANCEL {name}") == "OK" }
  desk.queue("coke")
  expect desk.call("a", "01T12:00") == "visa/1 coke/1"
}

test "a rival that a list has no place for also stays out of a close break" {
  var desk = Desk {}
  desk.set_time("05T09:00")
  for product in ["f ford cars", "c coke soda", "g ford cars", "v fiat cars"] {
    desk.queue(product, dates: mon_to_fri)
  }

  expect desk.call("b1", "05T20:00", 180) == "f/1 c/1 g/1"
  expect desk.call("b2", "05T20:03:29", 30) == ""
  expect desk.call("b3", "05T20:03:30", 30) == "v/1"
}

test "a break has at most 100 spots" {
  var desk = Desk {}
  for i in 1..=101 { desk.queue("c{i}") }
  expect desk.call("a", "01T12:00", 3_600).ends_with(" c100/1")
}

test "hours are on the channel's clock, in winter and in summer" {
  var desk = Desk {}
  desk.queue("ford", count: 9, dates: (1, 31), hours: "18:00-19:00")
  expect desk.call("a", "10T17:30") == ""
  expect desk.call("b", "10T18:30") == "ford/1"
  expect desk.call("c", "11T18:30") == "ford/2"
  expect desk.call("d", "11T19:30") == ""
}

test "spacing is kept when breaks are called for out of order" {
  var desk = Desk {}
  desk.queue("ford", count: 9, spacing: "1h")
  expect desk.call("a", "01T12:00", 3_600) == "ford/1"
  expect desk.call("b", "01T13:59", 30) == ""
  expect desk.call("c", "01T11:00", 30) == ""
  expect desk.call("d", "01T14:00") == "ford/2"
  expect desk.call("e", "01T10:58") == "ford/3"
}

test "a spacing is kept to the second" {
  var desk = Desk {}
  desk.queue("ford", count: 2, spacing: "1h1m30s")
  expect desk.call("a", "01T12:00", 60) == "ford/1"
  expect desk.send(break_line("b", "01T13:02:29", 30)) == "OK 0"
  expect desk.send(break_line("c", "01T13:02:30", 30)) == "OK 1\nford/2 30 ford ford"
}

test "a spacing is the same however it's written, and only binds its own contract" {
  var desk = Desk {}
  desk.set_time("05T09:00")
  for (spacing, reply) in [("1h", "OK"), ("60m", "OK"), ("61m", "ERR exists")] {
    expect desk.send(queue_line("a ford cars", count: 2, dates: mon_to_fri, spacing: spacing))
      == reply
  }

  desk.queue("b ford cars", count: 2, dates: mon_to_fri, spacing: "1h")
  expect desk.call("b1", "05T20:00", 30) == "a/1"
  expect desk.call("b2", "05T20:00:31", 30) == "b/1"
  expect desk.call("b3", "05T20:30", 30) == ""
}

test "the latest time that can be written gets an answer in any zone" {
  var desk = Desk { state: State { zone_name: each("Pacific/Kiritimati", "Pacific/Pago_Pago") } }
  expect desk.send("QUEUE ford ford cars 30 1 2035-03-01 9999-12-30 00:00-24:00 0s") == "OK"
  expect desk.send("BREAK a 9999-12-31T23:59:59Z 3600") == "OK 0"
}

test "a spacing of centuries is kept" {
  var desk = Desk {}
  expect desk.send("QUEUE ford ford cars 30 2 0000-01-01 9999-12-31 00:00-24:00 200y") == "OK"
  expect desk.call("a", "01T12:00") == "ford/1"
  expect desk.send("BREAK b 2200-01-01T00:00:00Z 60") == "OK 0"
  expect desk.send("BREAK c 9999-12-31T23:59:00Z 60") == "OK 1\nford/2 30 ford cars"
}

// The first of ford's spots has just aired at noon, for this many seconds.
fn after_noon_break(seconds: Int, count: Int = 1) -> Desk {
  var desk = Desk {}
  desk.queue("ford", count, hours: "10:00-15:00", spacing: "1h")
  expect desk.call("noon", "01T12:00") == "ford/1"
  desk.set_time("01T12:02")
  expect desk.send("REPORT noon ford/1 {seconds}").starts_with("OK")
  desk
}

test "a make-good waits for the contract's hours, and goes out once" {
  var desk = after_noon_break(each(0, 20))
  expect desk.call("a", "01T15:00") == ""
  expect desk.call("b", "02T10:00") == "ford/1"
  expect desk.call("c", "02T14:00") == ""
}

test "a make-good can take the last seconds of its campaign" {
  (zone_name, offset) = each(("UTC", "Z"), ("America/New_York", "-05:00"), ("Asia/Tokyo", "+09:00"))
  var desk = Desk { state: State { zone_name } }
  desk.queue("ford", dates: (1, 1))
  expect desk.call("a", "01T07:00") == "ford/1"
  expect desk.send("REPORT a ford/1 0") == "OK missed"
  expect desk.send("BREAK b 2035-03-01T23:59:31{offset} 30") == "OK 0"
  expect desk.send("BREAK c 2035-03-01T23:59:30{offset} 30") == "OK 1\nford/1 30 ford ford"
}

test "a make-good is spaced from a clipped airing, but not from one that nobody saw" {
  var clipped = after_noon_break(1), missed = after_noon_break(0)
  expect missed.call("a", "01T12:05") == "ford/1"
  expect clipped.call("a", "01T12:05") == ""
  expect clipped.call("b", "01T13:02") == "ford/1"
}

test "a make-good is spaced from a spot that's been sent and hasn't aired yet" {
  var desk = Desk {}
  desk.queue("ford", count: 2, spacing: "1h")
  expect desk.call("a", "01T12:00") == "ford/1"
  expect desk.call("b", "01T13:30") == "ford/2"
  expect desk.send("REPORT a ford/1 0") == "OK missed"
  expect desk.call("c", "01T13:00") == ""
  expect desk.call("d", "01T14:32") == "ford/1"
}

test "a spot that's taken back ahead of time goes in the break that replaces its own" {
  var desk = Desk {}
  desk.queue("ford", count: each(1, 2))
  expect desk.call("a", "01T12:00") == "ford/1"
  expect desk.send("REPORT a ford/1 0") == "OK missed"
  expect desk.call("b", each("01T12:00", "01T11:55"), 60) == "ford/1"
}

test "a break with a mistaken date doesn't keep its spots from the rest of their campaign" {
  var desk = Desk {}
  desk.queue("ford", dates: (1, 30))
  expect desk.call("typo", "30T23:00") == "ford/1"
  expect desk.send("REPORT typo ford/1 0") == "OK missed"
  expect desk.call("meant", "03T23:00") == "ford/1"
}

test "a spot that was missed on the air only goes in a later break" {
  var desk = after_noon_break(each(0, 20))
  expect desk.call("a", each("01T10:00", "01T12:00")) == "ERR started"
}

test "a make-good goes before its contract's unsent spots, and can be made good itself" {
  var desk = after_noon_break(0, count: 2)
  expect desk.call("a", "01T12:10") == "ford/1"
  expect desk.send("REPORT a ford/1 0") == "OK missed"
  expect desk.call("b", "01T12:20") == "ford/1"
}

test "of a contract's make-goods, the one that was missed earliest goes first" {
  var desk = Desk {}
  desk.queue("ford", count: 2)
  expect desk.call("a", "01T13:00") == "ford/1"
  expect desk.call("b", "01T12:00") == "ford/2"
  for line in ["REPORT a ford/1 0", "REPORT b ford/2 0"] { expect desk.send(line) == "OK missed" }
  expect desk.call("c", "01T14:00") == "ford/2"
  expect desk.call("d", "01T15:00") == "ford/1"
}

test "a spot that's been clipped three times holds up no make-good, and gives no priority" {
  var desk = Desk {}
  desk.queue("coke", hours: "20:00-24:00")
  desk.queue("ford", count: 3, hours: "10:00-13:00,20:00-21:00")
  for hour in 10..=12 {
    expect desk.call("b{hour}", "01T{hour}:00") == "ford/1"
    desk.set_time("01T{hour}:02")
    expect desk.send("REPORT b{hour} ford/1 {each(1, 29)}") == "OK clipped"
  }

  expect desk.call("a", "01T20:00") == "coke/1 ford/2"
  expect desk.send("REPORT a ford/2 0") == "OK missed"
  expect desk.send("BEHIND") == "OK 1\nford ford 2035-03-07 2 0"
  expect desk.call("b", "01T20:30") == "ford/2"
}

test "a make-good goes before other contracts, unless they have less time left" {
  var desk = Desk {}
  desk.queue("coke", hours: "13:00-15:00")
  desk.queue("visa", dates: (1, 1), hours: "13:00-14:00")
  desk.queue("ford", hours: "12:00-14:00")
  expect desk.call("a", "01T12:00") == "ford/1"
  expect desk.send("REPORT a ford/1 0") == "OK missed"
  expect desk.call("b", "01T13:00") == "visa/1 ford/1 coke/1"
}

test "the whole break has to be on permitted days, and the campaign outlasts the last of them" {
  var desk = Desk {}
  desk.queue("a ford cars", count: 2, dates: (1, 4), hours: "22:00-02:00", options: "days=fri")
  expect desk.call("b1", "01T23:59") == ""
  expect desk.call("b2", "02T01:00", 30) == "a/1"
  expect desk.call("b3", "02T23:59") == ""
  expect desk.call("b4", "03T01:00", 30) == ""

  desk.set_time("04T12:00")
  expect desk.send("CONTRACT a") == "OK waiting=1 sent=0 held=1 aired=0 unplaced=0 canceled=0"
  expect desk.send("UNPLACED") == "OK 0"
  desk.set_time("05T00:00")
  expect desk.send("UNPLACED") == "OK 1\na/2 ford 2035-03-04 0"
}

test "a make-good waits for a permitted day" {
  var desk = Desk {}
  desk.queue("a ford cars", dates: (5, 12), options: "days=mon")
  expect desk.call("b1", "05T23:00", 30) == "a/1"
  expect desk.send("REPORT b1 a/1 0") == "OK missed"
  expect desk.call("b2", "06T00:00", 30) == ""
  expect desk.call("b3", "11T23:59", 30) == ""
  expect desk.call("b4", "12T00:00", 30) == "a/1"
}

test "a clipped attempt counts toward the daily limit, and a missed one doesn't" {
  var desk = Desk {}
  desk.queue("a ford cars", count: 3, dates: (5, 7), options: "daily=1")
  expect desk.call("b1", "05T10:00", 30) == "a/1"
  expect desk.call("b2", "05T11:00", 30) == ""
  expect desk.send("REPORT b1 a/1 0") == "OK missed"
  expect desk.call("b3", "05T12:00", 30) == "a/1"
  desk.set_time("05T12:01")
  expect desk.send("REPORT b3 a/1 10") == "OK clipped"
  expect desk.call("b4", "05T21:00", 30) == ""
  expect desk.call("b5", "06T10:00", 30) == "a/1"
}

test "held and aired attempts count toward the daily limit, and each of a spot's counts once" {
  var desk = Desk {}
  desk.queue("a ford cars", count: 6, dates: (5, 7), options: "daily=4")
  for (hour, seconds) in [(10, 10), (11, 30)] {
    expect desk.call("b{hour}", "05T{hour}:00", 30) == "a/1"
    desk.set_time("05T{hour}:01")
    expect desk.send("REPORT b{hour} a/1 {seconds}").starts_with("OK")
  }

  expect desk.call("b12", "05T12:00", 30) == "a/2"
  desk.set_time("05T13:00")
  expect desk.call("b14", "05T14:00", 30) == "a/3"
  expect desk.call("b15", "05T15:00", 30) == ""
  expect desk.send("CONTRACT a") == "OK waiting=3 sent=1 held=1 aired=1 unplaced=0 canceled=0"
}

test "an attempt counts on the day that its break starts, whatever the order of calls" {
  var desk = Desk {}
  desk.queue("a ford cars", count: 4, dates: mon_to_fri, options: "daily=1")
  expect desk.call("b1", "07T00:00", 30) == "a/1"
  expect desk.call("b2", "05T23:59") == "a/2"
  expect desk.call("b3", "05T00:00", 30) == ""
  expect desk.call("b4", "06T12:00", 30) == "a/3"
  expect desk.call("b5", "07T23:59", 30) == ""
}

test "hours that run past midnight have a daily limit on each side of it" {
  var desk = Desk {}
  desk.set_time("05T09:00")
  desk.queue("a ford cars", count: 2, dates: mon_to_fri, hours: "22:00-02:00", options: "daily=1")
  expect desk.call("b1", "05T23:50", 30) == "a/1"
  expect desk.call("b2", "05T23:55", 30) == ""
  expect desk.call("b3", "06T00:10", 30) == "a/2"
}

test "the daily limit follows a day of 23 hours, and one of 25" {
  var desk = Desk {}
  expect desk.send("QUEUE a ford cars 30 3 2035-03-05 2035-12-31 00:00-24:00 0s daily=1") == "OK"
  (first, last, next) = each(
    ("03-11T00:00:00-05:00", "03-11T23:59:00-04:00", "03-12T00:00:00-04:00"),
    ("11-04T23:59:00-05:00", "11-04T00:00:00-04:00", "11-05T00:00:00-05:00"),
  )
  expect desk.send("BREAK a 2035-{first} 30") == "OK 1\na/1 30 ford cars"
  expect desk.send("BREAK b 2035-{next} 30") == "OK 1\na/2 30 ford cars"
  expect desk.send("REPORT b a/2 0") == "OK missed"
  expect desk.send("BREAK c 2035-{last} 30") == "OK 0"
}

test "the daily limit holds on the last date that can be written" {
  var desk = Desk { state: State { zone_name: each("Pacific/Kiritimati", "Pacific/Pago_Pago") } }
  expect desk.send("QUEUE a ford cars 30 2 0000-01-01 9999-12-31 00:00-24:00 0s daily=1") == "OK"
  expect desk.send("BREAK a 9999-12-31T23:59:00Z 30") == "OK 1\na/1 30 ford cars"
  expect desk.send("BREAK b 9999-12-31T{each("11:00", "23:00")}:00Z 30") == "OK 0"
}

test "a make-good that isn't due yet waits, and doesn't hold up one that is" {
  var desk = Desk {}
  desk.queue("a ford cars", count: 2, dates: (5, 6), options: "pace=even")
  expect desk.call("b1", "06T12:00", 30) == "a/1"
  expect desk.call("b2", "06T10:00", 30) == "a/2"
  for line in ["REPORT b1 a/1 0", "REPORT b2 a/2 0"] { expect desk.send(line) == "OK missed" }

  expect desk.call("b3", "05T10:00", 30) == "a/1"
  expect desk.call("b4", "05T11:00", 30) == ""
  expect desk.call("b5", "06T14:00", 30) == "a/2"
}

test "a paced spot goes by the day that its break starts, and catches up within the daily limit" {
  var desk = Desk {}
  desk.queue("a ford cars", count: 5, dates: mon_to_fri, options: "pace=even daily=2")
  expect desk.call("b1", "05T10:00", 30) == "a/1"
  expect desk.call("b2", "05T23:59") == ""
  expect desk.call("b3", "09T10:00", 30) == "a/2"
  expect desk.call("b4", "09T11:00", 30) == "a/3"
  expect desk.call("b5", "09T12:00", 30) == ""

  desk.set_time("09T23:59")
  expect desk.send("CONTRACT a") == "OK waiting=2 sent=0 held=3 aired=0 unplaced=0 canceled=0"
  desk.set_time("10T00:00")
  expect desk.send("UNPLACED") == "OK 2\na/4 ford 2035-03-09 0\na/5 ford 2035-03-09 0"
}
