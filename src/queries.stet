// The requests that only read. Whether a spot is held or unplaced is worked out from the time, so
// nothing has to run when a report falls due or a campaign ends.
import time
import zone { Zone }
import ./lookups
import ./names { Name, SpotId, SpotNumber }
import ./protocol { Query }
import ./refusal { Refusal }
import ./spots { Outcome, Spot }
import ./state { State }

const page_size = 1_000

type Status = waiting | sent | held | aired | unplaced | canceled

// Returns the reply.
pub fn run(state: State, query: Query, now: Moment) -> Text {
  match query {
    :held(after) => protocol.listing(held(state, after, now))
    :unplaced(after) => protocol.listing(unplaced(state, after, now))
    :behind(after) => protocol.listing(behind(state, after, now))
    :contract(name) => "OK {tally(state, name, now)}"
    :spot(id) => protocol.listing(history(state, id, now))
  }
}

fn held(state: State, after: SpotId?, now: Moment) -> List<Text> {
  channel_zone = state.zone()
  var lines = List<Text>()
  for row in state.spots.all_by(it => it.unreported).after(after) {
    spot = row.value()
    if not spot.is_held(now) { continue }
    latest = spot.attempts.last() else panic("a held spot has been sent")
    lines.push("{row.key()} {latest.break_name} {local_time(channel_zone, latest.span.start)}")
    if lines.size == page_size { break }
  }

  lines
}

// The spots that were still owed when their campaigns ended, in the order that those ended.
fn unplaced(state: State, after: SpotId?, now: Moment) -> List<Text> {
  var ended = state.contracts.all_by(it => it.last_day).before(state.date_at(now))
  if after is some(id) { ended = ended.from(place_of(state, id.contract)) }

  var lines = List<Text>()
  for contract in take ended {
    name = contract.key()
    terms = contract.value().terms
    cursor = if after?.contract == name { after } else { none }
    for row in state.spots.all_with_key(it => it.owed, name).after(cursor) {
      attempts = row.value().attempts.size
      lines.push("{row.key()} {terms.advertiser} {terms.campaign.last_day} {attempts}")
      if lines.size == page_size { return lines }
    }
  }

  lines
}

// The open contracts that have make-goods waiting or spots overdue, in the order that they end.
fn behind(state: State, after: Name?, now: Moment) -> List<Text> {
  today = state.date_at(now)
  var not_ended = lookups.open_contracts(state, today)
  if after is some(name) { not_ended = not_ended.after(place_of(state, name)) }

  var lines = List<Text>()
  for contract in take not_ended {
    name = contract.key()
    terms = contract.value().terms
    make_goods = state.spots.all_by(it => it.awaiting_make_good).under(name).count()
      + state.spots.count_by(it => it.clipped_too_often, name)
    overdue = count_unsent(state, name, terms.last_due_before(today))
    if make_goods == 0 and overdue == 0 { continue }
    lines.push("{name} {terms.advertiser} {terms.campaign.last_day} {make_goods} {overdue}")
    if lines.size == page_size { break }
  }

  lines
}

// Where a cursor's contract comes in the order of last days, even if it's no longer listed.
fn place_of(state: State, name: Name) -> (time.Date, Name) {
  contract = state.contracts.get(name) else fail Refusal.missing
  (contract.terms.campaign.last_day, name)
}

// How many of the contract's spots up to number `last` have never been sent.
fn count_unsent(state: State, contract: Name, last: Int) -> Size {
  if last == 0 { return 0 }
  state.spots
    .all_with_key(it => it.unsent, contract)
    .through(SpotId { contract, number: last })
    .count()
}

// How many of a contract's spots have each status.
fn tally(state: State, name: Name, now: Moment) -> Text {
  contract = state.contracts.get(name) else fail Refusal.missing
  has_ended = contract.terms.campaign.has_ended(state.date_at(now))
  if_owed: Status = if contract.is_canceled {
    :canceled
  } else if has_ended {
    :unplaced
  } else {
    :waiting
  }

  statuses = List.filled_by(contract.terms.spot_count, i => {
    status(state.spot(SpotId { contract: name, number: i + 1 }), if_owed, now)
  })

  Status.all.map(each => "{each.name}={statuses.count(it => it == each)}").join(" ")
}

fn status(spot: Spot, if_owed: Status, now: Moment) -> Status {
  match spot.stage() {
    :unsent | :fell_short(_) => if_owed
    :unreported(_) => if spot.is_held(now) { :held } else { :sent }
    :aired => :aired
  }
}

// A line for each break that a spot has been sent to.
fn history(state: State, id: SpotId, now: Moment) -> List<Text> {
  spot = state.spots.get(id) else fail Refusal.missing
  channel_zone = state.zone()
  spot.attempts.map(attempt => {
    fate = match attempt.outcome {
      some(outcome) => describe(spot, outcome)
      none => if spot.is_held(now) { "held" } else { "sent" }
    }

    "{attempt.break_name} {local_time(channel_zone, attempt.span.start)} {fate}"
  })
}

fn describe(spot: Spot, outcome: Outcome) -> Text {
  finding = "{spot.verdict(outcome).name} {outcome.seconds}"
  match outcome.witness {
    :playback => "{finding} reported"
    :reviewer(name) => "{finding} reviewed {name}"
  }
}

fn local_time(channel_zone: Zone, at: Moment) -> Text {
  channel_zone.format("%FT%T%.6f%:z", at).without_trailing_zeros()
}
