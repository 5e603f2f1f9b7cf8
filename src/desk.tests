// A traffic desk for tests: it answers lines as the server does, with no disk or network.
import time
import ./commands
import ./protocol
import ./state { State }

pub data Desk { state: State = State {}, now: Moment = moment("2027-03-01T00:00:00Z") }

pub fn moment(text: Str) -> Moment { time.parse(text) else panic("a test has a bad time") }

// Returns the reply, without a refusal's explanation.
pub fn Desk.send(edit self, line: Str) -> Text {
  var draft = copy @state
  reply = commands.run(edit draft, protocol.parse(line), @now) catch e { return "ERR {e.name}" }
  @state = draft
  reply
}
