// These tests run the real main on a simulated network, disk and clock.
import tasks
import server/scenarios {
  checkpoint, count_writes_containing, move_clock, power_loss, send_sigterm, set_disk_fault, start,
  wait, write_bytes,
}
import ./desk { break_line, march, moment, mon_to_fri, move_line, queue_line }
import ./names { SpotId }
import ./refusal { Breach, Refusal }

with scenarios

const trucks = queue_line("trucks ford cars", dates: mon_to_fri)
const list_with_trucks = list_of("trucks/1")
const call_a = break_line("a", "05T12:00", 60)
const call_b = break_line("b", "06T12:00", 60)
const call_c = break_line("c", "07T12:00", 60)

const settings: [Str] = [
  "--listen=127.0.0.1:8090",
  "--zone=America/New_York",
  "STAFF_TOKENS=ann:a-long-staff-token",
  "PLAYBACK_TOKENS=deck:a-long-playback-token",
]

// Starts the server, and signs in on the connections "staff" and "playback".
fn with_server(scenario: fn()) { with_server_in("America/New_York", scenario) }

fn with_server_in(zone_name: Str, scenario: fn()) {
  in_zone = settings.map(it => it.replace("America/New_York", zone_name))
  scenarios.run(main, settings: in_zone, () => {
    sign_in("staff", :staff)
    sign_in("playback", :playback)
    scenario()
  })
}

fn sign_in(connection: Str, role: access.Role) {
  expect send(connection, "AUTH {role.name} a-long-{role.name}-token") == "OK"
}

// Sends a line on the named connection, and returns the reply, which is empty if there's none.
fn send(connection: Str, line: Str) -> Text {
  write_bytes(connection, "{line}\n", 10s).bytes().utf8_lossy().trim_end()
}

// Sends two lines at the same time, from two playback systems.
fn race(first: Str, second: Str) -> (Text, Text) {
  sign_in("backup", :playback)
  at_once(() => send("playback", first), () => send("backup", second))
}

fn at_once(first: fn() -> Text, second: fn() -> Text) -> (Text, Text) {
  simulate(only: [], () => tasks.all(first, second))
}

// Cuts the power, and signs in again on the connection "after".
fn restart(role: access.Role) {
  power_loss()
  start([])
  sign_in("after", role)
}

// The steps take a little time, so this is only good to a few seconds.
fn skip_to(at: Str) { move_clock(moment(at) - Moment.from_ms(checkpoint().at)) }

// The reply for a break that has just this one of ford's spots.
fn list_of(spot: Str) -> Text { "OK 1\n{spot} 30 ford cars" }

fn queue_trucks(count: Int = 1, options: Str = "") {
  expect send("staff", queue_line("trucks ford cars", count, mon_to_fri, options: options)) == "OK"
}

// Queues the contract "trucks", and sends its first spot to the break "a".
fn call_noon_break(count: Int = 1, options: Str = "") {
  queue_trucks(count, options)
  expect send("playback", call_a) == list_with_trucks
}

// Sends the only spot to the break "a", and lets its report become overdue.
fn hold_trucks() {
  call_noon_break()
  skip_to(march("05T13:00"))
}

// ## Connections and roles

test "a line that isn't a command closes the connection" {
  with_server(() => {
    reply = write_bytes("staff", "HELLO\n{trucks}\n", 1s)
    expect reply.bytes() == "ERR unknown there's no such command\n"
    expect reply.is_closed()
  })
}

test "a line that's too long closes the connection" {
  with_server(() => {
    reply = write_bytes("staff", "QUEUE {"x".repeat(1_024)}\n", 1s)
    expect reply.bytes().starts_with("ERR too_long")
    expect reply.is_closed()
  })
}

test "a line may have 1,024 bytes" {
  with_server(() => { expect send("staff", trucks.pad_end(1_024)) == "OK" })
}

test "a shutdown doesn't wait for an idle client" {
  with_server(() => {
    queue_trucks()
    since = checkpoint()
    send_sigterm()
    expect since.exit_codes() == [0]
    expect checkpoint().at - since.at < 1000
  })
}

test "nothing runs for a client that doesn't sign in" {
  with_server(() => {
    greeting = each(
      trucks,
      "AUTH staff guess",
      "AUTH staff a-long-playback-token",
      "AUTH playback a-long-staff-token",
      "AUTH staff",
    )
    reply = write_bytes("stranger", "{greeting}\n{trucks}\n", 1s)
    expect reply.bytes().starts_with("ERR sign_in")
    expect reply.is_closed()
    expect send("staff", "CONTRACT trucks").starts_with("ERR missing")
  })
}

test "the server doesn't start if staff and playback share a token" {
  scenarios.run(main, autostart: false, settings: settings, () => {
    since = checkpoint()
    start(["PLAYBACK_TOKENS=deck:a-long-playback-token,spare:a-long-staff-token"])
    expect since.exit_codes() == [2]
    expect since.was_logged("staff and playback share a token")
  })
}

test "no token is logged or saved, and a refusal doesn't say what was wrong with one" {
  since = checkpoint()
  with_server(() => {
    token = each("a-long-staff-toke", "a-long-playback-token", "guess")
    expect send("stranger", "AUTH staff {token}") == Refusal.sign_in.reply()
    queue_trucks()
    expect count_writes_containing("trucks") > 0
    expect count_writes_containing("a-long-") == 0 and not since.was_logged("a-long-")
  })
}

test "staff and playback can't do each other's jobs" {
  with_server(() => {
    for line in [trucks, "CANCEL trucks", "REVIEW a trucks/1 0"] {
      expect send("playback", line).starts_with("ERR forbidden")
    }

    for line in [call_a, move_line("a", "05T12:10"), "REPORT a trucks/1 0"] {
      expect send("staff", line).starts_with("ERR forbidden")
    }
  })
}

test "both roles can ask every query" {
  with_server(() => {
    queue_trucks()
    for connection in ["staff", "playback"] {
      for line in ["HELD", "UNPLACED", "BEHIND", "CONTRACT trucks", "SPOT trucks/1"] {
        expect send(connection, line).starts_with("OK ")
      }
    }
  })
}

test "playback stays connected through a long program, and a silent stranger doesn't" {
  with_server(() => {
    expect not write_bytes("stranger", "", 1s).is_closed()
    wait(90m, jumps: 10)
    expect write_bytes("stranger", "", 1s).is_closed()
    expect send("playback", "HELD") == "OK 0"

    wait(31m, jumps: 10)
    expect write_bytes("staff", "", 1s).is_closed()
  })
}

// ## The clock, and restarts

test "a confirmed contract survives a power failure" {
  with_server(() => {
    queue_trucks()
    restart(:staff)
    expect send("after", trucks.replace("ford", "fiat")).starts_with("ERR exists")
  })
}

test "the server doesn't start in another time zone once it has a contract" {
  with_server(() => {
    queue_trucks()
    send_sigterm()
    since = checkpoint()
    start(["--listen=127.0.0.1:8090", "--zone=Asia/Tokyo"])
    expect since.exit_codes() == [2]
    expect since.was_logged("the saved contracts are in the time zone")
  })
}

test "the server goes by its own clock and zone, from a break to the list of unplaced spots" {
  with_server_in("Europe/Paris", () => {
    skip_to("2030-01-10T22:59:50+01:00")
    expect send("staff", "QUEUE late ford cars 30 1 2030-01-10 2030-01-10 23:00-24:00 0s") == "OK"
    expect send("playback", "BREAK a 2030-01-10T21:59:45Z 60").starts_with("ERR started")
    expect send("playback", "BREAK a 2030-01-10T22:00:00Z 60") == list_of("late/1")

    skip_to("2030-01-10T23:15:50+01:00")
    expect send("staff", "HELD") == "OK 0"
    expect send("staff", "REVIEW a late/1 0").starts_with("ERR not_held")
    skip_to("2030-01-10T23:16:10+01:00")
    expect send("staff", "HELD") == "OK 1\nlate/1 a 2030-01-10T23:00:00+01:00"
    expect send("staff", "REVIEW a late/1 0") == "OK missed"

    skip_to("2030-01-10T23:59:50+01:00")
    expect send("staff", "UNPLACED") == "OK 0"
    skip_to("2030-01-11T00:00:10+01:00")
    restart(:staff)
    expect send("after", "UNPLACED") == "OK 1\nlate/1 ford 2030-01-10 1"
    expect send("after", "SPOT late/1") == "OK 1\na 2030-01-10T23:00:00+01:00 missed 0 reviewed ann"
  })
}

test "a paced campaign keeps its days and its pace over a restart" {
  with_server(() => {
    queue_trucks(count: 4, options: "pace=even days=fri,mon,wed")
    expect_lists("playback", [
      ("05t10", "trucks/1"),
      ("05t11", "trucks/2"),
      ("05t12", ""),
      ("06t10", ""),
    ])

    restart(:playback)
    expect_lists("after", [
      ("07t10", "trucks/3"),
      ("07t11", ""),
      ("08t10", ""),
      ("09t10", "trucks/4"),
    ])
  })
}

// Each break is named after its day and hour, and gets one of ford's spots or none.
fn expect_lists(connection: Str, lists: [(Str, Str)]) {
  for (name, spot) in lists {
    expect send(connection, break_line(name, "{name.upper_ascii()}:00", 30))
      == if spot.is_empty() { "OK 0" } else { list_of(spot) }
  }
}

test "a spot stays held over a restart, and its review names the reviewer" {
  with_server(() => {
    hold_trucks()
    restart(:staff)
    sign_in("deck", :playback)
    expect send("deck", call_b) == "OK 0"
    expect send("after", "HELD").starts_with("OK 1\ntrucks/1 a ")
    expect send("after", "REVIEW a trucks/1 0") == "OK missed"
    expect send("after", "SPOT trucks/1").ends_with("missed 0 reviewed ann")
    expect send("deck", call_c) == list_with_trucks
  })
}

test "a spot that's been clipped three times stays owed over a restart, and isn't sent again" {
  with_server(() => {
    queue_trucks(count: 2)
    for (hour, connection, verb, seconds) in [
      (10, "playback", "REPORT", 29),
      (11, "playback", "REPORT", 0),
      (12, "playback", "REPORT", 10),
      (13, "staff", "REVIEW", 29),
    ] {
      expect send("playback", break_line("b{hour}", "05T{hour}:00", 30)) == list_of("trucks/1")
      skip_to(march("05T{hour}:30"))
      expect send(connection, "{verb} b{hour} trucks/1 {seconds}").starts_with("OK")
    }

    restart(:playback)
    expect send("after", break_line("b14", "05T14:00", 30)) == list_of("trucks/2")
    skip_to(march("05T14:30"))
    expect send("after", "REPORT b14 trucks/2 30") == "OK aired"
    expect send("after", break_line("b15", "05T15:00", 30)) == "OK 0"
    expect send("after", "BEHIND") == "OK 1\ntrucks ford 2035-03-09 1 0"
    expect send("after", "CONTRACT trucks")
      == "OK waiting=1 sent=0 held=0 aired=1 unplaced=0 canceled=0"
    expect send("after", "UNPLACED") == "OK 0"

    skip_to("2035-03-10T00:00:00-05:00")
    expect send("after", "UNPLACED") == "OK 1\ntrucks/1 ford 2035-03-09 4"
  })
}

test "a start is shown with its fraction of a second, even after a move and a restart" {
  with_server(() => {
    queue_trucks(count: 2)
    expect send("playback", break_line("x", "05T20:00:00.040", 30)) == list_of("trucks/1")
    expect send("playback", "SPOT trucks/1") == "OK 1\nx 2035-03-05T20:00:00.04-05:00 sent"
    expect send("playback", move_line("x", "05T20:10:00.5")) == list_of("trucks/1")

    restart(:playback)
    expect send("after", "SPOT trucks/1") == "OK 1\nx 2035-03-05T20:10:00.5-05:00 sent"
    expect send("after", "BREAK x 2035-03-05T20:10:00.5-05:00 30") == list_of("trucks/1")
    skip_to(march("05T20:30"))
    expect send("after", "HELD") == "OK 1\ntrucks/1 x 2035-03-05T20:10:00.5-05:00"
  })
}

// ## Clients that act at once

test "when two breaks are called for at once, only one gets the last spot" {
  with_server(() => {
    queue_trucks()
    (first, second) = race(call_a, call_b)
    expect [first, second].sorted() == ["OK 0", list_with_trucks]
  })
}

test "when two breaks are called for at once, only one gets the day's last attempt" {
  with_server(() => {
    queue_trucks(count: 2, options: "daily=1")
    (first, second) = race(call_a, break_line("b", "05T13:00", 60))
    expect [first, second].sorted() == ["OK 0", list_with_trucks]
  })
}

test "when a review and a late report cross, only one counts" {
  with_server(() => {
    hold_trucks()
    (review, report) = at_once(
      () => send("staff", "REVIEW a trucks/1 0"),
      () => send("playback", "REPORT a trucks/1 30"),
    )
    next = send("playback", call_b)
    if review == "OK missed" {
      expect report.starts_with("ERR settled") and next == list_with_trucks
    } else {
      expect review.starts_with("ERR settled") and report == "OK aired" and next == "OK 0"
    }
  })
}

test "when a spot is taken back as its list is called for again, it's only in the newer list" {
  with_server(() => {
    sign_in("backup", :playback)
    queue_trucks()
    expect send("playback", call_a) == list_with_trucks
    (again, make_good) = at_once(
      () => send("backup", call_a),
      () => {
        expect send("playback", "REPORT a trucks/1 0") == "OK missed"
        send("playback", call_b)
      },
    )
    expect again == list_with_trucks or again == Refusal.reported.reply()
    expect make_good == list_with_trucks and send("backup", call_a) == Refusal.reported.reply()
  })
}

test "when both spots between two rivals are taken back at once, one stays" {
  with_server(() => {
    for product in ["trucks ford cars", "cola coke soda", "gold visa cards", "vans fiat cars"] {
      expect send("staff", queue_line(product)) == "OK"
    }

    expect send("playback", break_line("a", "05T12:00", 120)).starts_with("OK 4")
    (cola, gold) = race("REPORT a cola/1 0", "REPORT a gold/1 0")
    expect [cola, gold].sorted() == [Refusal.between_rivals.reply(), "OK missed"]
  })
}

// ## Faults

test "a list that can't be saved isn't given out" {
  with_server(() => {
    queue_trucks()
    set_disk_fault(:full)
    expect send("playback", call_a).starts_with("ERR unconfirmed")
    expect send("staff", "SPOT trucks/1") == "OK 0"
    set_disk_fault(:ok)
    expect send("playback", call_a) == list_with_trucks
  })
}

test "whatever fails, a spot that playback was given doesn't go to a second break" {
  with_server(() => {
    queue_trucks()
    reply = simulate(() => send("playback", call_a))

    sign_in("again", :playback)
    second = send("again", call_b)
    if reply == list_with_trucks { expect second == "OK 0" }
    expect [send("again", call_a), second].sorted() == ["OK 0", list_with_trucks]
  })
}

test "whatever fails, a report that's sent until it's confirmed leads to one make-good" {
  with_server(() => {
    hold_trucks()
    reply = simulate(() => send("playback", "REPORT a trucks/1 10"))

    sign_in("again", :playback)
    if reply != "OK clipped" { expect send("again", "REPORT a trucks/1 10") == "OK clipped" }
    expect send("again", call_b) == list_with_trucks
    expect send("again", call_c) == "OK 0"
  })
}

test "whatever fails, a contract that's sent until it's confirmed has each spot once" {
  with_server(() => {
    line = queue_line("trucks ford cars", count: 3)
    reply = simulate(() => send("staff", line))

    sign_in("again", :staff)
    if reply != "OK" { expect send("again", line) == "OK" }
    expect send("again", "CONTRACT trucks")
      == "OK waiting=3 sent=0 held=0 aired=0 unplaced=0 canceled=0"
  })
}

// ## Moves

const move_a = move_line("a", "05T12:10")

test "a moved break is at its new time after a restart" {
  with_server(() => {
    list = "OK 2\na/1 30 ford cars\nb/1 15 coke soda"
    expect send("staff", queue_line("a ford cars", count: 2)) == "OK"
    expect send("staff", queue_line("b coke soda", length: 15)) == "OK"
    expect send("playback", break_line("x", "05T20:00", 60)) == list
    expect send("playback", move_line("x", "05T20:10")) == list

    restart(:playback)
    expect send("after", "SPOT a/1") == "OK 1\nx 2035-03-05T20:10:00-05:00 sent"
    expect send("after", break_line("x", "05T20:10", 60)) == list
    expect send("after", break_line("x", "05T20:00", 60)).starts_with("ERR exists")
  })
}

test "a move that's sent again after a later one is refused, even after a restart" {
  with_server(() => {
    queue_trucks(count: 2)
    expect send("playback", break_line("x", "05T20:00", 30)) == list_of("trucks/1")
    for clock in ["20:10:00", "20:20:00"] {
      expect send("playback", move_line("x", "05T{clock}")) == list_of("trucks/1")
    }

    restart(:playback)
    for left in [march("05T20:10"), "2035-03-06T01:10:00Z", march("05T20:00")] {
      expect send("after", "MOVE x {left}").starts_with("ERR superseded ")
    }

    expect send("after", "SPOT trucks/1") == "OK 1\nx 2035-03-05T20:20:00-05:00 sent"
    for clock in ["20:20:00", "20:10:01"] {
      expect send("after", move_line("x", "05T{clock}")) == list_of("trucks/1")
    }

    expect send("after", break_line("y", "05T20:20", 30)) == list_of("trucks/2")
    skip_to(march("05T20:15"))
    expect send("after", move_line("x", "05T20:10")).starts_with("ERR superseded ")
  })
}

test "a move that's outside a contract's terms is told which, and isn't told to take spots back" {
  with_server(() => {
    queue_trucks(count: 2)
    expect send("playback", break_line("x", "05T20:00", 30)) == list_of("trucks/1")
    expect send("playback", move_line("x", "10T12:00"))
      == "ERR outside_terms trucks/1 days that spot's contract doesn't allow the new time"
  })
}

test "whatever fails, a break and its spot move together, and a confirmed move stays" {
  with_server(() => {
    call_noon_break()
    reply = simulate(() => send("playback", move_a))

    sign_in("again", :playback)
    if reply != list_with_trucks { expect send("again", move_a) == list_with_trucks }
    expect send("again", "SPOT trucks/1") == "OK 1\na 2035-03-05T12:10:00-05:00 sent"
    expect send("again", break_line("a", "05T12:10", 60)) == list_with_trucks
  })
}

const later_move_a = move_line("a", "05T12:20")

test "whatever fails, a resent move doesn't undo a later one" {
  with_server(() => {
    call_noon_break()
    expect send("playback", move_a) == list_with_trucks
    reply = simulate(() => send("playback", later_move_a))

    sign_in("again", :playback)
    history = send("again", "SPOT trucks/1")
    has_moved = history.contains("T12:20:00")
    if reply == list_with_trucks { expect has_moved }
    expect send("again", move_a)
      == if has_moved { Refusal.superseded.reply() } else { list_with_trucks }
    expect send("again", "SPOT trucks/1") == history
  })
}

test "when a break moves to a time as another is called for there, only one gets it" {
  with_server(() => {
    call_noon_break(count: 2)
    (moved, called) = race(move_a, break_line("b", "05T12:10", 60))
    if moved == list_with_trucks {
      expect called == Refusal.overlap.reply()
    } else {
      expect moved == Refusal.overlap.reply() and called == list_of("trucks/2")
    }
  })
}

test "when a resent move crosses a later one, the later one stands" {
  with_server(() => {
    call_noon_break()
    expect send("playback", move_a) == list_with_trucks
    (retry, later) = race(move_a, later_move_a)
    expect retry == list_with_trucks or retry == Refusal.superseded.reply()
    expect later == list_with_trucks
    expect send("staff", "SPOT trucks/1") == "OK 1\na 2035-03-05T12:20:00-05:00 sent"
  })
}

test "when two breaks move to one day at once, only one gets its last attempt" {
  with_server(() => {
    call_noon_break(count: 2, options: "daily=1")
    expect send("playback", break_line("b", "06T12:00", 60)) == list_of("trucks/2")
    (first, second) = race(move_line("a", "07T10:00"), move_line("b", "07T11:00"))
    (moved, refused, number) = if first.starts_with("OK") {
      (first, second, 2)
    } else {
      (second, first, 1)
    }

    spot = SpotId { contract: "trucks", number }
    expect refused == Refusal.outside_terms(Breach { spot, term: :daily }).reply()
      and moved.starts_with("OK 1")
  })
}

test "when a spot is taken back as its break moves, it's missed once, at the break's time" {
  with_server(() => {
    call_noon_break()
    (moved, report) = race(move_a, "REPORT a trucks/1 0")
    expect report == "OK missed"
    expect moved == list_with_trucks or moved == Refusal.reported.reply()
    clock = if moved == list_with_trucks { "12:10" } else { "12:00" }
    expect send("staff", "SPOT trucks/1") == "OK 1\na 2035-03-05T{clock}:00-05:00 missed 0 reported"
  })
}
