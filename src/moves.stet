// Judges whether the spots in a saved list may move to a new time.
import ./airtime { LocalSpan, Span }
import ./breaches
import ./lineups { Entry }
import ./names { Name }
import ./neighbors
import ./refusal { Breach }
import ./state { State }

// The first spot in a saved list whose contract doesn't allow it at a new time.
pub fn first_breach(state: State, name: Name, entries: [Entry], local: LocalSpan) -> Breach? {
  claim (result is none)
    == entries.all(entry => breaches.is_within_terms(state, local, entry.spot, name))

  breaches = entries.filter_map(entry => {
    Breach { spot: entry.spot, term: try breaches.broken_term(state, local, entry.spot, name) }
  })

  breaches.first()
}

// Whether any spot in a saved list would have a rival in a close break, at a new time.
pub fn comes_close_to_rival(state: State, name: Name, entries: [Entry], span: Span) -> Bool {
  claim result == entries.any(entry => neighbors.has_close_rival(state, span, entry, name))

  close = neighbors.close_entries(state, span, name)
  entries.any(entry => lineups.has_rival_of(close, entry))
}
