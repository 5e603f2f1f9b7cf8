import ./desk { Desk, break_line, march, moment, mon_to_fri, queue_line }

const trucks = queue_line("trucks ford cars", hours: "06:00-22:00", spacing: "1h")

test "queuing a contract again is harmless, unless its terms differ" {
  var desk = Desk {}
  expect desk.send(trucks) == "OK"
  expect desk.send(trucks) == "OK"
  expect desk.send(trucks.replace("1h", "2h")) == "ERR exists"
  expect desk.state.contracts.size() == 1
}

const working_week = queue_line("a ford cars", count: 5, dates: mon_to_fri)

test "a contract's options can be repeated in any order, but not changed" {
  var desk = Desk {}
  for options in ["days=mon,fri daily=3", "daily=3 days=fri,mon"] {
    expect desk.send("{working_week} {options}") == "OK"
  }

  changed = each(
    "",
    "daily=3",
    "days=mon,fri",
    "days=mon,fri,sat daily=3",
    "days=mon,fri daily=4",
    "days=mon,fri daily=3 pace=even",
  )
  expect desk.send("{working_week} {changed}") == "ERR exists"
  expect desk.send("CONTRACT a") == "OK waiting=5 sent=0 held=0 aired=0 unplaced=0 canceled=0"
}

test "naming all seven weekdays is the same as naming none" {
  var desk = Desk {}
  expect desk.send(working_week) == "OK"
  expect desk.send("{working_week} days=mon,tue,wed,thu,fri,sat,sun") == "OK"
}

test "a contract that can't fit is told so, even if its name is taken or its campaign has ended" {
  var desk = Desk {}
  line = "{working_week} {each("days=sat,sun", "days=sat,sun daily=9", "days=mon,fri daily=2")}"
  expect desk.send(line) == "ERR cannot_fit"
  expect desk.send("{line} more") == "ERR bad_option"
  expect desk.send(working_week) == "OK"
  expect desk.send(line) == "ERR cannot_fit"

  desk.set_time("10T00:00")
  expect desk.send(line.replace("QUEUE a", "QUEUE b")) == "ERR cannot_fit"
}

test "a contract fits if its daily limit leaves just enough room" {
  var desk = Desk {}
  expect desk.send("{working_week} {each("daily=1", "days=wed daily=5", "daily=10000")}") == "OK"
}

test "a campaign can be queued until its last day ends on the channel's clock" {
  var desk = Desk {}
  desk.set_time("08T00:00")
  expect desk.send(trucks) == "ERR ended"
  desk.now -= 1s
  expect desk.send(trucks) == "OK"
}

test "a contract that was confirmed can be queued again after its campaign" {
  var desk = Desk {}
  expect desk.send(trucks) == "OK"
  desk.set_time("08T00:00")
  expect desk.send(trucks) == "OK"
}

test "10,000 campaigns can be open, and one that ends or is canceled makes room" {
  var desk = Desk {}
  desk.queue("c1")

  // Only the contracts count, and it's far quicker to copy them than to queue them.
  contract = desk.state.contract("c1")
  for i in 2..10_000 { desk.state.contracts.insert("c{i}", contract) }
  desk.queue("short", dates: (1, 1))
  expect desk.send(trucks) == "ERR full"

  desk.set_time("02T00:00")
  expect desk.send(trucks) == "OK"
  expect desk.send(trucks.replace("trucks", "vans")) == "ERR full"
  expect desk.send("CANCEL c1") == "OK"
  desk.queue("vans")
}

test "calling for a break again gives the same list, even once it has started" {
  var desk = Desk {}
  expect desk.send(trucks) == "OK"
  expect desk.send(break_line("noon", "01T12:00", 120)) == "OK 1\ntrucks/1 30 ford cars"

  desk.queue("coke")
  desk.set_time("01T12:00:01")
  expect desk.send("BREAK noon 2035-03-01T17:00:00Z 120") == "OK 1\ntrucks/1 30 ford cars"
  expect desk.call("noon", "01T12:00", 20) == "ERR exists"
  expect desk.call("noon", "01T13:00") == "ERR exists"
  expect desk.call("other", "01T12:00") == "ERR started"
}

test "a break can't overlap or touch another" {
  var desk = Desk {}
  desk.queue("ford")
  expect desk.call("a", "01T12:00") == "ford/1"
  desk.queue("coke")
  expect desk.call("b", each("01T11:58", "01T12:00", "01T12:01", "01T12:02")) == "ERR overlap"
  expect desk.call("b", "01T11:58", 119) == "coke/1"
}

test "a break can't lie inside the longest one, or touch its end" {
  var desk = Desk {}
  desk.queue("ford")
  expect desk.call("a", "01T12:00", 3_600) == "ford/1"
  desk.queue("coke")
  expect desk.call("b", each("01T12:06", "01T12:57", "01T13:00")) == "ERR overlap"
  expect desk.send(break_line("b", "01T13:00:01", 60)) == "OK 1\ncoke/1 30 coke coke"
}

test "a fraction of a second doesn't separate two breaks" {
  var desk = Desk {}
  desk.queue("ford")
  expect desk.call("a", "01T12:00", 3_600) == "ford/1"
  desk.queue("coke")
  for start in ["11:59:29.001", "11:59:29.999", "13:00:00.001", "13:00:00.999"] {
    expect desk.send(break_line("b", "01T{start}", 30)) == "ERR overlap"
  }

  expect desk.send(break_line("b", "01T{each("11:59:28.999", "13:00:01.001")}", 30))
    == "OK 1\ncoke/1 30 coke coke"
}

test "a report says what became of the spot, and may be repeated" {
  var desk = Desk {}
  desk.queue("ford")
  expect desk.call("a", "01T12:00") == "ford/1"
  desk.set_time("01T12:02")
  (seconds, verdict) = each((30, "aired"), (29, "clipped"), (0, "missed"))
  for _ in 0..2 {
    expect desk.send("REPORT a ford/1 {seconds}") == "OK {verdict}"
  }

  expect desk.send("REPORT a ford/1 15") == "ERR settled"
  expect desk.send("REPORT a ford/2 30") == "ERR missing"
}

test "a list isn't given out again once one of its spots has been taken back" {
  var desk = Desk {}
  desk.queue("ford")
  expect desk.call("a", "01T12:00") == "ford/1"
  expect desk.send("REPORT a ford/1 0") == "OK missed"
  expect desk.call("a", "01T12:00") == "ERR reported"
  expect desk.call("a-delayed", "01T12:01") == "ford/1"
}

test "a list isn't given out again while only some of its spots have outcomes" {
  var desk = Desk {}
  for name in ["ford", "coke"] { desk.queue(name) }
  expect desk.call("a", "01T12:00") == "ford/1 coke/1"
  spot = each("ford/1", "coke/1")
  expect desk.send("REPORT a {spot} 0") == "OK missed"
  expect desk.call("b", "01T13:00") == spot
  expect desk.call("a", "01T12:00") == "ERR reported"
}

// The break at noon has two rivals, with these spots between them.
fn with_rivals_around(separators: [Str]) -> Desk {
  var desk = Desk {}
  desk.queue("ford ford cars")
  for name in separators { desk.queue(name) }
  desk.queue("fiat fiat cars")
  expect desk.call("a", "01T12:00") == "ford/1 {separators.join("/1 ")}/1 fiat/1"
  desk
}

test "the last spot between two rivals can't be taken back until one of them is" {
  var desk = with_rivals_around(["coke", "visa"])
  (first, last) = each(("coke/1", "visa/1"), ("visa/1", "coke/1"))
  for _ in 0..2 {
    expect desk.send("REPORT a {first} 0") == "OK missed"
    expect desk.send("REPORT a {last} 0") == "ERR between_rivals"
  }

  expect desk.call("b", "01T13:00") == first
  expect desk.send("REPORT a {each("ford/1", "fiat/1")} 0") == "OK missed"
  expect desk.send("REPORT a {last} 0") == "OK missed"
}

test "once its break starts, the spot between two rivals can be reported as missed" {
  var desk = with_rivals_around(["coke"])
  desk.set_time("01T12:00")
  expect desk.send("REPORT a coke/1 0") == "OK missed"
}

test "a break that was cut short frees the rest of its time" {
  var desk = Desk {}
  for name in ["ford", "coke", "visa"] { desk.queue(name) }
  expect desk.call("a", "01T12:00", 180) == "ford/1 coke/1 visa/1"
  desk.set_time("01T12:01")
  for spot in ["ford/1", "coke/1"] { expect desk.send("REPORT a {spot} 30") == "OK aired" }
  expect desk.call("b", "01T12:02") == "ERR overlap"

  expect desk.send("REPORT a visa/1 0") == "OK missed"
  expect desk.call("b", "01T12:01") == "ERR overlap"
  expect desk.call("b", "01T12:02") == "visa/1"
}

test "a clipped spot keeps the time for which it was on the air" {
  var desk = Desk {}
  for name in ["ford", "coke"] { desk.queue(name) }
  expect desk.call("a", "01T12:00") == "ford/1 coke/1"
  desk.set_time("01T12:00")
  expect desk.send("REPORT a ford/1 {each(0, 10, 30)}").starts_with("OK")
  expect desk.send("REPORT a coke/1 20") == "OK clipped"
  expect desk.send(break_line("b", "01T12:00:{each(31, 50)}", 60)) == "ERR overlap"

  desk.queue("visa")
  expect desk.send(break_line("b", "01T12:00:51", 60)).contains("visa/1")
}

// Nothing has been heard of ford's spot since it was sent to a break an hour ago.
fn with_held_spot() -> Desk {
  var desk = Desk {}
  desk.queue("ford")
  expect desk.call("a", "01T12:00") == "ford/1"
  desk.set_time("01T13:00")
  desk
}

test "a spot with no report is replaced only after a review finds that it fell short" {
  var desk = with_held_spot()
  expect desk.call("b", "01T14:00") == ""

  (seconds, verdict, next) =
    each((0, "missed", "ford/1"), (9, "clipped", "ford/1"), (30, "aired", ""))
  for _ in 0..2 {
    expect desk.send("REVIEW a ford/1 {seconds}") == "OK {verdict}"
  }

  expect desk.send("HELD") == "OK 0"
  expect desk.call("c", "01T15:00") == next
}

test "a review can't find that more than the spot's length aired" {
  var desk = with_held_spot()
  expect desk.send("REVIEW a ford/1 31") == "ERR bad_seconds"
}

test "a late report settles a held spot" {
  var desk = with_held_spot()
  expect desk.send("REPORT a ford/1 30") == "OK aired"
  expect desk.send("HELD") == "OK 0"
  expect desk.send("REVIEW a ford/1 0") == "ERR settled"
}

test "a review stands against a later report" {
  var desk = with_held_spot()
  expect desk.send("REVIEW a ford/1 0") == "OK missed"
  expect desk.send("REPORT a ford/1 30") == "ERR settled"
}

test "a canceled contract gets no more breaks, and isn't owed any" {
  var desk = with_held_spot()
  expect desk.send("CANCEL ford") == "OK"
  expect desk.send("REVIEW a ford/1 0") == "OK missed"
  expect desk.call("b", "01T14:00") == ""

  desk.set_time("09T00:00")
  expect desk.send("CANCEL ford") == "OK"
  expect desk.send("UNPLACED") == "OK 0"
  expect desk.send("CONTRACT ford") == "OK waiting=0 sent=0 held=0 aired=0 unplaced=0 canceled=1"
}

test "a spot that's been clipped three times takes a new contract, and not a repeated one" {
  var desk = Desk {}
  desk.set_time("05T09:00")
  desk.queue("f ford cars", dates: mon_to_fri)
  for hour in 10..=12 {
    expect desk.call("b{hour}", "05T{hour}:00", 30) == "f/1"
    desk.set_time("05T{hour}:01")
    expect desk.send("REPORT b{hour} f/1 29") == "OK clipped"
  }

  desk.queue("f ford cars", dates: mon_to_fri)
  expect desk.call("b13", "05T13:00", 30) == ""

  expect desk.send("CANCEL f") == "OK"
  desk.queue("g ford cars", dates: mon_to_fri, length: 29)
  expect desk.call("b14", "05T14:00", 30) == "g/1"
  desk.set_time("05T14:01")
  expect desk.send("REPORT b14 g/1 29") == "OK aired"
  expect desk.send("BEHIND") == "OK 0"
  expect desk.send("CONTRACT f") == "OK waiting=0 sent=0 held=0 aired=0 unplaced=0 canceled=1"
  desk.set_time("10T00:00")
  expect desk.send("UNPLACED") == "OK 0"
}

test "a canceled contract can't be queued again" {
  var desk = Desk {}
  for line in [trucks, "CANCEL trucks"] { expect desk.send(line) == "OK" }
  expect desk.send(trucks) == "ERR exists"
}

test "a contract can't be canceled after its campaign" {
  var desk = with_held_spot()
  desk.set_time("08T00:00")
  expect desk.send("CANCEL ford") == "ERR ended"
  expect desk.send("CANCEL fiat") == "ERR missing"
  desk.now -= 1s
  expect desk.send("CANCEL ford") == "OK"
}

// ## Moves

const list_x = "OK 2\na/1 30 ford cars\nb/1 15 coke soda"

// It's 09:00, and the break x is at 20:00.
fn with_break_x() -> Desk {
  var desk = Desk {}
  desk.set_time("05T09:00")
  desk.queue("a ford cars", count: 2, dates: mon_to_fri)
  desk.queue("b coke soda", dates: mon_to_fri, length: 15)
  expect desk.send(break_line("x", "05T20:00", 60)) == list_x
  desk
}

test "a moved break keeps its list and its length, and is called for at its new start" {
  var desk = with_break_x()
  desk.queue("c visa cards", dates: mon_to_fri, length: 15)
  expect desk.move("x", "05T20:10") == list_x
  expect desk.send("SPOT a/1") == "OK 1\nx 2035-03-05T20:10:00-05:00 sent"
  expect desk.send(break_line("x", "05T20:10", 60)) == list_x
  expect desk.send(break_line("x", "05T20:00", 60)) == "ERR exists"
}

test "reports are accepted from a break's new start, and awaited from its new end" {
  var desk = with_break_x()
  expect desk.move("x", "05T20:10") == list_x
  desk.set_time("05T20:05")
  expect desk.send("REPORT x a/1 30") == "ERR early"
  desk.set_time("05T20:25:59")
  expect desk.send("HELD") == "OK 0"
  desk.now += 1s
  expect desk.send("HELD")
    == "OK 2\na/1 x 2035-03-05T20:10:00-05:00\nb/1 x 2035-03-05T20:10:00-05:00"
}

test "a break that was moved earlier is reported on before its old start" {
  var desk = with_break_x()
  expect desk.move("x", "05T19:50") == list_x
  desk.set_time("05T19:50")
  expect desk.send("REPORT x a/1 30") == "OK aired"
}

test "a move frees the break's old time, and can't run into another break" {
  var desk = with_break_x()
  for start in ["05T20:00:30", "05T19:50"] { expect desk.move("x", start) == list_x }
  expect desk.send(break_line("y", "05T19:51", 60)) == "ERR overlap"
  expect desk.send(break_line("y", "05T20:00", 60)) == "OK 1\na/2 30 ford cars"
  expect desk.move("x", each("05T19:59", "05T20:01")) == "ERR overlap"
  expect desk.send("SPOT a/1") == "OK 1\nx 2035-03-05T19:50:00-05:00 sent"
  expect desk.move("x", each("05T19:58:59", "05T20:01:01")) == list_x
}

test "once a break has started, its move can be repeated, but it can't move again" {
  var desk = with_break_x()
  expect desk.move("x", "05T20:10") == list_x
  desk.set_time(each("05T20:10:30", "05T23:00"))
  expect desk.move("x", "05T20:10") == list_x
  expect desk.send("MOVE x 2035-03-06T01:10:00Z") == list_x
  expect desk.move("x", each("05T20:30", "05T23:30")) == "ERR started"
}

test "a start hasn't passed at that very instant" {
  var desk = with_break_x()
  (now, start) = each(("05T20:00", "05T20:10"), ("05T19:00", "05T19:00"))
  desk.set_time(now)
  desk.now += 1ms
  expect desk.move("x", start) == "ERR started"
  desk.now -= 1ms
  expect desk.move("x", start) == list_x
}

test "a canceled contract's spot moves with its break, but a spot with an outcome stops the move" {
  var desk = with_break_x()
  expect desk.send("CANCEL b") == "OK"
  expect desk.move("x", "05T20:10") == list_x
  expect desk.send("REPORT x b/1 0") == "OK missed"
  expect desk.move("x", each("05T20:20", "05T20:10", "05T08:59")) == "ERR reported"
}

test "a move needs a known break, and a start that hasn't passed" {
  var desk = with_break_x()
  expect desk.move("x", "05T08:59") == "ERR started"
  expect desk.move("z", each("05T20:10", "05T08:59")) == "ERR missing"
}

test "a break is only kept from the very starts that it has left, and another can move to them" {
  var desk = with_break_x()
  expect desk.send(break_line("y", "05T21:00", 60)) == "OK 1\na/2 30 ford cars"
  expect desk.move("x", "05T21:00") == "ERR overlap"
  for start in ["05T20:10", "05T20:00:00.000001", "05T20:20"] {
    expect desk.move("x", start) == list_x
  }

  expect desk.move("x", "05T20:00:00.000001") == "ERR superseded"

  expect desk.move("y", "05T20:00") == "OK 1\na/2 30 ford cars"
  expect desk.move("x", "05T20:00") == "ERR superseded"
  expect desk.move("x", "05T21:00") == list_x
  expect desk.send("REPORT x b/1 0") == "OK missed"
  expect desk.move("x", "05T20:10") == "ERR reported"
}

test "a break with no spots can be moved" {
  var desk = Desk {}
  expect desk.send(break_line("x", "05T20:00", 60)) == "OK 0"
  expect desk.move("x", "05T20:10") == "OK 0"
  expect desk.send(break_line("x", "05T20:00", 60)) == "ERR exists"
}

// ## Rivals in close breaks

const ford_list = "OK 1\nf/1 30 ford cars"
const fiat_list = "OK 1\nv/1 30 fiat cars"

// Each of these contracts has one spot, which may air at any time from Monday to Friday.
fn with_spots(products: [Str]) -> Desk {
  var desk = Desk {}
  for product in products { desk.queue(product, dates: mon_to_fri) }
  desk
}

test "a retry just after a cut break leaves out the rivals of what aired" {
  var desk = with_spots(["f ford cars", "v fiat cars", "c coke soda"])
  expect desk.call("b1", "05T20:00", 90) == "f/1 c/1 v/1"
  desk.set_time("05T20:00:30")
  for airing in ["f/1 30", "c/1 0", "v/1 0"] {
    expect desk.send("REPORT b1 {airing}").starts_with("OK")
  }

  expect desk.send(break_line("retry", "05T20:00:31", 60)) == "OK 1\nc/1 30 coke soda"
  expect desk.send(break_line("next", "05T20:01:32", 30)) == fiat_list
}

test "rivals' breaks are 30 seconds apart, whether they're called for or moved" {
  var desk = with_spots(["f ford cars", "v fiat cars"])
  expect desk.send(break_line("x", "05T20:00", 30)) == ford_list
  if each(false, true) { expect desk.send("CANCEL f") == "OK" }
  (later, earlier) =
    each(("05T20:00:59", "05T19:59:01"), ("05T20:00:59.999999", "05T19:59:00.000001"))
  expect desk.send(break_line("later", later, 30)) == "OK 0"
  expect desk.send(break_line("earlier", earlier, 30)) == "OK 0"
  expect desk.send(break_line("y", "05T20:01", 30)) == fiat_list

  expect desk.move("y", each(later, earlier)) == "ERR overlap"
  expect desk.move("x", "05T20:00:01") == "ERR overlap"
  expect desk.send("REPORT x f/1 0") == "OK missed"
  expect desk.move("y", later) == fiat_list
}

test "a rival counts anywhere in a close break, which lasts until its last spot left the air" {
  var desk = with_spots(["f ford cars", "c coke soda"])
  expect desk.call("b1", "05T20:00", 3_600) == "f/1 c/1"
  desk.queue("v fiat cars", dates: (5, 5))
  desk.set_time("05T20:00")
  expect desk.send("REPORT b1 f/1 10") == "OK clipped"
  (coke_aired, clear_at) =
    each((none, "05T21:00:30"), (some(20), "05T20:01:20"), (some(0), "05T20:00:40"))
  if coke_aired is some(seconds) {
    expect desk.send("REPORT b1 c/1 {seconds}").starts_with("OK")
  }

  for name in ["f", "c"] { expect desk.send("CANCEL {name}") == "OK" }
  (early_by, list) = each((1us, "OK 0"), (0s, fiat_list))
  expect desk.send("BREAK y {moment(march(clear_at)) - early_by} 30") == list
}

test "a wholly missed rival doesn't count, though its break is close and it's been sent again" {
  var desk = with_spots(["f ford cars", "c coke soda", "v fiat cars"])
  expect desk.call("b1", "05T20:00", 60) == "f/1 c/1"
  expect desk.send("REPORT b1 f/1 0") == "OK missed"
  expect desk.call("b2", "05T22:00", 30) == "f/1"
  expect desk.send(break_line("y", "05T20:01:01", 30)) == fiat_list
}

test "a list that has two rivals can move close to its own old time" {
  var desk = with_rivals_around(["coke"])
  expect desk.move("a", "01T12:02:01").starts_with("OK 3")
}
