// The helpers that the tests share. Their calendar is March 2035 in New York, where the 5th is a
// Monday and the clocks go forward on the 11th. A time is a day of that month and a time of day, as
// in "05T20:10" or "05T20:10:30.5".
import time
import ./commands
import ./protocol
import ./queries
import ./state { State }

// ## Times

// A campaign's first and last days.
pub const mon_to_fri = (5, 9)

// Writes a time out in full, as the protocol does.
pub fn march(at: Str) -> Text {
  seconds = if at.count(":") == 1 { ":00" } else { "" }
  offset = if at < "11T02:00" { "-05:00" } else { "-04:00" }
  "2035-03-{at}{seconds}{offset}"
}

pub fn moment(text: Str) -> Moment { time.parse(text) else panic("a test has a bad time") }

// ## Requests

// `names` is the contract, its advertiser and its category, as in "a ford cars". A single word
// stands for all three.
pub fn queue_line(
  names: Str,
  count: Int = 1,
  dates: (Int, Int) = (1, 7),
  hours: Str = "00:00-24:00",
  spacing: Str = "0s",
  options: Str = "",
  length: Int = 30,
) -> Text {
  product = if names.contains(" ") { "{names}" } else { "{names} {names} {names}" }
  campaign = "2035-03-{dates.0.zero_pad(2)} 2035-03-{dates.1.zero_pad(2)}"
  "QUEUE {product} {length} {count} {campaign} {hours} {spacing} {options}".trim_end()
}

pub fn break_line(name: Str, start: Str, length: Int) -> Text {
  "BREAK {name} {march(start)} {length}"
}

pub fn move_line(name: Str, start: Str) -> Text { "MOVE {name} {march(start)}" }

// ## A traffic desk

// It answers lines as the server does, with no disk or network.
pub data Desk {
  state: State = State { zone_name: "America/New_York" },
  now: Moment = moment(march("01T00:00")),
}

// Returns the reply, without a refusal's explanation.
pub fn Desk.send(edit self, line: Str) -> Text {
  var draft = copy @state
  reply = respond(edit draft, line, @now) catch e {
    return e.reply().trim_suffix(" {e.explanation}")
  }

  @state = draft
  reply
}

fn respond(edit state: State, line: Str, now: Moment) -> Text {
  match protocol.parse(line) {
    :query(query) => queries.run(state, query, now)
    :command(command) => commands.run(edit state, command, "ann", now)
  }
}

pub fn Desk.set_time(edit self, at: Str) { @now = moment(march(at)) }

// Sends a `queue_line`, which has to be accepted.
pub fn Desk.queue(
  edit self,
  names: Str,
  count: Int = 1,
  dates: (Int, Int) = (1, 7),
  hours: Str = "00:00-24:00",
  spacing: Str = "0s",
  options: Str = "",
  length: Int = 30,
) {
  expect @send(queue_line(names, count, dates, hours, spacing, options, length)) == "OK"
}

// Calls for a break. Returns the spots that were chosen, as in "a/1 b/1", or the refusal.
pub fn Desk.call(edit self, name: Str, start: Str, length: Int = 120) -> Text {
  reply = @send(break_line(name, start, length))
  if reply.starts_with("ERR") { return reply }
  reply.lines()[1..].map(line => "{line.cut(' ').0}").join(" ")
}

// Moves a break. Returns the whole reply, since no part of a list may change.
pub fn Desk.move(edit self, name: Str, start: Str) -> Text { @send(move_line(name, start)) }
