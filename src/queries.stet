// The requests that only read. Whether a spot is held or unplaced is worked out from the time, so
// nothing has to run when a report falls due or a campaign ends.
import zone { Zone }
import ./names { SpotId }
import ./protocol { Query }
import ./refusal { Refusal }
import ./state { State }

const page_size = 1_000

// Returns the reply.
pub fn run(state: State, query: Query, now: Moment) -> Text {
  protocol.listing(match query {
    :held(after) => held(state, after, now)
    :unplaced(after) => unplaced(state, after, now)
  })
}

fn held(state: State, after: SpotId?, now: Moment) -> List<Text> {
  channel_zone = state.zone()
  var lines = List<Text>()
  for row in state.spots.all_by(it => it.unreported).after(after) {
    spot = row.value()
    if not spot.is_held(now) { continue }
    latest = spot.placements.last() else panic("a held spot has been sent")
    lines.push("{row.key()} {latest.break_name} {local_time(channel_zone, latest.span.start)}")
    if lines.size == page_size { break }
  }

  lines
}

// The spots that still needed a break when their campaigns ended, in the order that those ended.
fn unplaced(state: State, after: SpotId?, now: Moment) -> List<Text> {
  var ended = state.contracts.all_by(it => it.last_day).before(state.date_at(now))
  if after is some(id) {
    contract = state.contracts.get(id.contract) else fail Refusal.missing
    ended = ended.from((contract.terms.campaign.last_day, id.contract))
  }

  var lines = List<Text>()
  for contract in take ended {
    name = contract.key()
    terms = contract.value().terms
    cursor = if after?.contract == name { after } else { none }
    for row in state.spots.all_with_key(it => it.needs_a_break, name).after(cursor) {
      attempts = row.value().placements.size
      lines.push("{row.key()} {terms.advertiser} {terms.campaign.last_day} {attempts}")
      if lines.size == page_size { return lines }
    }
  }

  lines
}

fn local_time(channel_zone: Zone, at: Moment) -> Text { channel_zone.format("%FT%T%:z", at) }
