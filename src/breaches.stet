// Checks a spot against its contract's terms, for a new break or a moved one.
// Below, `moving` names a saved break whose old time doesn't count, and is none for a new one.
import ./airtime { Day, LocalSpan, Span, longest_break }
import ./contracts { Terms }
import ./lookups { AttemptId, counts_on }
import ./names { Name, SpotId }
import ./refusal { Term }
import ./state { State }

// The first term that the spot would break. A new term goes in one of the two functions below, and
// in `is_within_terms`. There are two so that filling a break can rule a contract out before it
// looks for a spot.
pub fn broken_term(state: State, local: LocalSpan, id: SpotId, moving: Name?) -> Term? {
  claim (result is none) == is_within_terms(state, local, id, moving)

  terms = state.contract(id.contract).terms
  broken_by_time(terms, local) else broken_by_spot(state, terms, local, id, moving)
}

// Checks the terms that only depend on the break's time.
pub fn broken_by_time(terms: Terms, local: LocalSpan) -> Term? {
  if not terms.permit_days(local) { return :days }
  if not terms.permit_hours(local) { return :hours }
  none
}

// Checks the terms that also depend on the spot, or on its contract's other attempts.
pub fn broken_by_spot(
  state: State,
  terms: Terms,
  local: LocalSpan,
  id: SpotId,
  moving: Name?,
) -> Term? {
  if not is_far_from_attempts(state, id.contract, terms, local.span, moving) { return :spacing }
  if terms.daily_limit is some(limit)
      and is_day_full(state, id.contract, local.day, limit, moving) {
    return :daily
  }

  if id.number > terms.last_released(local.day.date) { return :pace }
  none
}

// The break is within the permitted days, hours, spacing, daily limit and pace of the spot's
// contract, whether or not that's canceled.
pub spec fn is_within_terms(state: State, local: LocalSpan, id: SpotId, moving: Name?) -> Bool {
  terms = state.contracts.row(id.contract)?.terms else return false
  terms.permit_days(local)
    and terms.permit_hours(local)
    and is_spaced(state, id.contract, terms.spacing, local.span, moving)
    and (not terms.is_paced or terms.is_due(id.number, local.day.date))
    and (terms.daily_limit is not some(limit)
      or not has_attempts(state, id.contract, local.day, limit, moving))
}

// The break is far enough from each one in which any of the contract's spots has aired, or may yet.
spec fn is_spaced(
  state: State,
  contract: Name,
  spacing: Duration,
  span: Span,
  moving: Name?,
) -> Bool {
  every id: SpotId {
    if id.contract == contract and state.spots.row(id) is some(spot) {
      every other in spot.attempts {
        other.break_name == moving
          or other.outcome?.seconds == 0
          or span.start - other.span.end() >= spacing
          or other.span.start - span.end() >= spacing
      }
    }
  }
}

// The contract has this many different attempts on the day, or more.
spec fn has_attempts(state: State, contract: Name, day: Day, count: Int, moving: Name?) -> Bool {
  any attempts: List<AttemptId> {
    attempts.size >= count and attempts.all_distinct(it => it) and every it in attempts {
      it.spot.contract == contract and counts_on(state, it, day, moving)
    }
  }
}

fn is_far_from_attempts(
  state: State,
  contract: Name,
  terms: Terms,
  span: Span,
  moving: Name?,
) -> Bool {
  claim result == is_spaced(state, contract, terms.spacing, span, moving)

  // Any other break is too far from the span for the spacing to matter.
  first = span.start - terms.spacing - longest_break
  last = span.end() + terms.spacing
  lookups.spots_on_air(state, contract, first, last).all(((_, spot)) => {
    others = spot.attempts.filter(it => it.counts_against(moving))
    terms.keep_spacing(span, others.map(it => it.span))
  })
}

fn is_day_full(state: State, contract: Name, day: Day, limit: Int, moving: Name?) -> Bool {
  claim result == has_attempts(state, contract, day, limit, moving)

  attempts = lookups.attempts_on(state, contract, day, moving)
  spec found = attempts.keys()
  prove every others: List<AttemptId> {
    if others.all_distinct(it => it) and every it in others { found.has(it) } {
      others.size <= found.size
    }
  } by {
    pigeonhole(others, it => it, found)
  }

  attempts.size >= limit
}
