// The requests that only read. Whether a spot is held is worked out from the time, so nothing has
// to run when a report falls due.
import zone { Zone }
import ./names { SpotId }
import ./protocol { Query }
import ./state { State }

const page_size = 1_000

// Returns the reply.
pub fn run(state: State, query: Query, now: Moment) -> Text {
  protocol.listing(match query {
    :held(after) => held(state, after, now)
  })
}

fn held(state: State, after: SpotId?, now: Moment) -> List<Text> {
  channel_zone = state.zone()
  var lines = List<Text>()
  for row in state.spots.all_by(it => it.unreported).after(after) {
    spot = row.value()
    if not spot.is_held(now) { continue }
    latest = spot.placements.last() else panic("a held spot has been sent")
    lines.push("{row.key()} {latest.break_name} {local_time(channel_zone, latest.span.start)}")
    if lines.size == page_size { break }
  }

  lines
}

fn local_time(channel_zone: Zone, at: Moment) -> Text { channel_zone.format("%FT%T%:z", at) }
