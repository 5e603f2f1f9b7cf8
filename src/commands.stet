// The requests that write. Each edits a draft of the State, which is dropped if it's refused.
// Each is also safe to repeat, since a client that gets no reply can't know whether it was saved.
import ./airtime { Span }
import ./contracts { Terms }
import ./lineups { Lineup }
import ./names { Name, SpotId }
import ./protocol { Airing, Command }
import ./refusal { Refusal }
import ./scheduling
import ./spots { Outcome, Spot, Witness }
import ./state { Break, Contract, State }

// Filling a break looks at every contract whose campaign hasn't ended.
const max_open_contracts = 10_000

// Returns the reply.
pub fn run(edit state: State, command: Command, caller: Str, now: Moment) -> Text {
  match command {
    :queue(contract, terms) => {
      queue(edit state, contract, terms, now)
      "OK"
    }
    :cancel(contract) => {
      cancel(edit state, contract, now)
      "OK"
    }
    :call_break(name, span) => {
      lineup = call_break(edit state, name, span, now)
      protocol.listing(
        lineup.entries.map(it => "{it.spot} {it.length} {it.advertiser} {it.category}")
      )
    }
    :report(airing) => settle(edit state, airing, :playback, now)
    :review(airing) => settle(edit state, airing, :reviewer(caller), now)
  }
}

fn queue(edit state: State, name: Name, terms: Terms, now: Moment) {
  if state.contracts.get(name) is some(existing) {
    if existing.terms != terms or existing.is_canceled { fail Refusal.exists }
    return
  }

  today = state.date_at(now)
  if terms.campaign.has_ended(today) { fail Refusal.ended }
  open_contracts = state.contracts.all_by(it => it.last_day).from(today).count()
  if open_contracts >= max_open_contracts { fail Refusal.full }

  state.contracts.insert(name, Contract { terms, position: state.contracts.size() })
  for number in 1..=terms.spot_count {
    state.spots.insert(SpotId { contract: name, number }, Spot(terms.length))
  }
}

// Spots that have been sent stay in their lists, and still need reports.
fn cancel(edit state: State, name: Name, now: Moment) {
  contract = state.contracts.get(name) else fail Refusal.missing
  if contract.is_canceled { return }

  // Canceling now would only hide what the advertiser is owed.
  if contract.terms.campaign.has_ended(state.date_at(now)) { fail Refusal.ended }
  state.contracts.put(name, Contract { ..contract, is_canceled: true })
}

fn call_break(edit state: State, name: Name, span: Span, now: Moment) -> Lineup {
  if state.breaks.get(name) is some(sent) {
    if sent.span != span { fail Refusal.exists }

    // Its spots may have gone to other breaks since, and would air twice.
    if sent.lineup.entries.any(it => state.placement(name, it.spot).outcome is not none) {
      fail Refusal.reported
    }

    return sent.lineup
  }

  if span.start < now { fail Refusal.started }
  if scheduling.runs_into_another_break(state, span) { fail Refusal.overlap }

  lineup = scheduling.plan(state, span)
  for entry in lineup.entries {
    var spot = state.spot(entry.spot)
    spot.send(name, span)
    state.spots.put(entry.spot, spot)
  }

  state.breaks.insert(name, Break { span, lineup })
  lineup
}

fn settle(edit state: State, airing: Airing, witness: Witness, now: Moment) -> Text {
  var spot = state.spots.get(airing.spot) else fail Refusal.missing
  outcome = Outcome { seconds: airing.seconds, witness }
  spot.settle(airing.break_name, outcome, now)
  state.spots.put(airing.spot, spot)
  "OK {spot.verdict(outcome).name}"
}
