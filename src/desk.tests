// A traffic desk for tests: it answers lines as the server does, with no disk or network.
import time
import ./commands
import ./protocol
import ./queries
import ./state { State }

pub data Desk { state: State = State {}, now: Moment = moment("2027-03-01T00:00:00Z") }

pub fn moment(text: Str) -> Moment { time.parse(text) else panic("a test has a bad time") }

// Returns the reply, without a refusal's explanation.
pub fn Desk.send(edit self, line: Str) -> Text {
  var draft = copy @state
  reply = respond(edit draft, line, @now) catch e { return "ERR {e.name}" }
  @state = draft
  reply
}

fn respond(edit state: State, line: Str, now: Moment) -> Text {
  match protocol.parse(line) {
    :query(query) => queries.run(state, query, now)
    :command(command) => commands.run(edit state, command, "ann", now)
  }
}

pub fn Desk.set_time(edit self, day_and_time: Str) { @now = moment("2027-03-{day_and_time}:00Z") }

// Queues 30-second spots for March 2027. The contract's name is also its advertiser's, and by
// default its category's.
pub fn Desk.queue(
  edit self,
  name: Str,
  count: Int = 1,
  category: Str? = none,
  last_day: Int = 7,
  hours: Str = "00:00-24:00",
  spacing: Str = "0s",
) {
  campaign = "2027-03-01 2027-03-{last_day.zero_pad(2)}"
  expect @send("QUEUE {name} {name} {category else name} 30 {count} {campaign} {hours} {spacing}")
    == "OK"
}

// Calls for a break at a day and time in March 2027, such as "01T12:00". Returns its spots, or the
// refusal.
pub fn Desk.call(edit self, name: Str, start: Str, length: Int = 120) -> Text {
  reply = @send("BREAK {name} 2027-03-{start}:00Z {length}")
  if reply.starts_with("ERR") { return reply }
  reply.lines()[1..].map(line => "{line.cut(' ').0}").join(" ")
}
