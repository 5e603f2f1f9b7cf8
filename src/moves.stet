// Judges whether the spots in a saved list may move to a new time.
import ./airtime { LocalSpan, Span }
import ./breaches { broken_term, is_within_terms }
import ./lineups { Entry }
import ./names { Name }
import ./neighbors
import ./refusal { Breach, Refusal }
import ./state { State }

pub fn refusal(state: State, name: Name, entries: [Entry], span: Span) -> Refusal? {
  claim (result is none) == may_move(state, name, entries, span)

  if neighbors.runs_into_another_break(state, span, name) { return :overlap }
  if comes_close_to_rival(state, name, entries, span) { return :overlap }
  :outside_terms(try first_breach(state, name, entries, span.in_zone(state.zone())))
}

// At this time, the list keeps clear of the other breaks, and each spot keeps its contract's terms.
pub spec fn may_move(state: State, name: Name, entries: [Entry], span: Span) -> Bool {
  neighbors.keeps_clear(state, span, entries, name)
    and entries.all(it => is_within_terms(state, span.in_zone(state.zone()), it.spot, name))
}

fn comes_close_to_rival(state: State, name: Name, entries: [Entry], span: Span) -> Bool {
  claim result == entries.any(entry => neighbors.has_close_rival(state, span, entry, name))

  close = neighbors.close_entries(state, span, name)
  entries.any(entry => lineups.has_rival_of(close, entry))
}

// The first spot whose contract doesn't allow it at the new time.
fn first_breach(state: State, name: Name, entries: [Entry], local: LocalSpan) -> Breach? {
  claim (result is none) == entries.all(entry => is_within_terms(state, local, entry.spot, name))

  entry = try entries.first_where(it => broken_term(state, local, it.spot, name) is not none)
  Breach { spot: entry.spot, term: try broken_term(state, local, entry.spot, name) }
}
