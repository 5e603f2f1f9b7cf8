// A traffic desk for tests: it answers lines as the server does, with no disk or network.
import time
import ./commands
import ./protocol
import ./queries
import ./state { State }

pub data Desk { state: State = State {}, now: Moment = moment("2027-03-01T00:00:00Z") }

pub fn moment(text: Str) -> Moment { time.parse(text) else panic("a test has a bad time") }

// Returns the reply, without a refusal's explanation.
pub fn Desk.send(edit self, line: Str) -> Text {
  var draft = copy @state
  reply = respond(edit draft, line, @now) catch e {
    return e.reply().trim_suffix(" {e.explanation}")
  }

  @state = draft
  reply
}

fn respond(edit state: State, line: Str, now: Moment) -> Text {
  match protocol.parse(line) {
    :query(query) => queries.run(state, query, now)
    :command(command) => commands.run(edit state, command, "ann", now)
  }
}

pub fn Desk.set_time(edit self, day_and_time: Str) { @now = moment("2027-03-{day_and_time}:00Z") }

// Queues 30-second spots for March 2027. The contract's name is also its advertiser's, and by
// default its category's.
pub fn Desk.queue(
  edit self,
  name: Str,
  count: Int = 1,
  category: Str? = none,
  last_day: Int = 7,
  hours: Str = "00:00-24:00",
  spacing: Str = "0s",
) {
  campaign = "2027-03-01 2027-03-{last_day.zero_pad(2)}"
  expect @send("QUEUE {name} {name} {category else name} 30 {count} {campaign} {hours} {spacing}")
    == "OK"
}

// Calls for a break at a day and time in March 2027, such as "01T12:00". Returns its spots, or the
// refusal.
pub fn Desk.call(edit self, name: Str, start: Str, length: Int = 120) -> Text {
  spots_or_refusal(@send("BREAK {name} 2027-03-{start}:00Z {length}"))
}

fn spots_or_refusal(reply: Str) -> Text {
  if reply.starts_with("ERR") { return reply }
  reply.lines()[1..].map(line => "{line.cut(' ').0}").join(" ")
}

// ## March 2035 in New York, where the 5th is a Monday and the clocks go forward on the 11th

pub fn in_new_york() -> Desk {
  Desk { state: State { zone_name: "America/New_York" }, now: new_york_time("01T09:00") }
}

// Takes a day and a time, such as "05T10:00".
pub fn new_york_time(at: Str) -> Moment {
  moment("2035-03-{at}:00{if at < "11T02:00" { "-05:00" } else { "-04:00" }}")
}

// Takes a time on the 5th, such as "20:10:00".
pub fn on_monday(clock: Str) -> Text { "2035-03-05T{clock}-05:00" }

// Calls for a break that's named after its start, such as "05t1000". Returns its spots.
pub fn Desk.call_at(edit self, start: Str, length: Int = 30) -> Text {
  name = start.lower_ascii().replace(":", "")
  spots_or_refusal(@send("BREAK {name} {new_york_time(start)} {length}"))
}
