// The requests that write. Each edits a draft of the State, which is dropped if it's refused.
// Each is also safe to repeat, since a client that gets no reply can't know whether it was saved.
import ./contracts { Terms }
import ./names { Name }
import ./protocol { Command }
import ./refusal { Refusal }
import ./state { Contract, State }

// Returns the reply.
pub fn run(edit state: State, command: Command, now: Moment) -> Text {
  match command {
    :queue(contract, terms) => queue(edit state, contract, terms, now)
  }

  "OK"
}

fn queue(edit state: State, name: Name, terms: Terms, now: Moment) {
  if state.contracts.get(name) is some(existing) {
    if existing.terms != terms { fail Refusal.exists }
    return
  }

  if terms.campaign.has_ended(state.date_at(now)) { fail Refusal.ended }
  state.contracts.insert(name, Contract { terms, position: state.contracts.size() })
}
