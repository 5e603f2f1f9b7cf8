// Why a request was refused. The client gets "ERR", the case's name, any breach and an explanation.
import ./names { SpotId }

pub type Term = days | hours | spacing | daily | pace

// A spot, and the term of its contract that it would break.
pub data Breach { spot: SpotId, term: Term }

pub table Refusal       | explanation: Str {
  sign_in               | "begin with AUTH, then staff or playback, then a valid token"
  forbidden             | "that command is for the other role"
  unknown               | "there's no such command"
  arguments             | "the command has the wrong number of arguments"
  bad_name              | "a name has 1 to 64 of a-z, 0-9, dot, dash and underscore"
  bad_length            | "a length is 1 to 3600 seconds"
  bad_count             | "a contract has 1 to 10000 spots"
  bad_dates             | "a campaign has a first and a last day, in that order, as in 2027-03-01"
  bad_hours             | "hours look like 06:00-09:00,22:00-02:00"
  bad_spacing           | "a spacing looks like 0s, 45m or 1h30m"
  bad_option            | "an option looks like days=mon,wed,fri, daily=2 or pace=even, and is given once"
  bad_seconds           | "a spot airs for 0 seconds or more, up to its length"
  bad_time              | "a time looks like 2027-03-01T20:15:00-05:00"
  bad_spot              | "a spot is its contract and its number, as in trucks/3"
  missing               | "there's no such contract, spot or break"
  cannot_fit            | "the contract has too few permitted days for its spots"
  exists                | "that name has been used already"
  ended                 | "the campaign has ended"
  full                  | "10000 campaigns are already running or to come"
  superseded            | "the break has left that start and can't go back to it"
  started               | "a break has to be called for before it starts"
  overlap               | "the break would overlap or touch another, or move too close to a rival's"
  outside_terms(Breach) | "that spot's contract doesn't allow the new time"
  reported              | "the break has been reported on, so its list can't be played again"
  not_in_break          | "that spot wasn't sent to that break"
  early                 | "nothing can have aired before the break starts"
  between_rivals        | "that spot keeps two rivals apart, so take one of them back first"
  not_held              | "that spot's report isn't overdue"
  settled               | "a different outcome has been recorded"
  too_long              | "a line has at most 1024 bytes"
  busy                  | "try again later"
  unconfirmed           | "the change may not have been saved, so send it again"
}

pub fn Refusal.reply(self) -> Text {
  detail = if self is :outside_terms(breach) { " {breach.spot} {breach.term.name}" } else { "" }
  "ERR {@name}{detail} {@explanation}"
}
