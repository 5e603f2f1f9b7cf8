// Chooses the spots for a break.
import time
import server/store
import ./airtime { LocalMinute, Span }
import ./contracts { Terms }
import ./lineups { Entry, Lineup }
import ./names { Name, SpotId, SpotNumber }
import ./spots { Spot }
import ./state { Break, State }

const longest_break = Duration.from_seconds(names.max_length)

data Candidate { entry: Entry, urgency: Urgency }

// The lowest goes first. A make-good doesn't push out a spot whose campaign ends sooner.
data Urgency { last_day: time.Date, is_first_attempt: Bool, position: Size }

Urgency is Ordered

pub fn plan(state: State, span: Span) -> Lineup {
  claim result.break_length == span.length
  claim every entry in result.entries {
    honors_contract(state, span, span.local_minutes(state.zone()), entry)
  }

  // Two of a contract's spots in one break would have no spacing at all.
  claim result.entries.all_distinct(it => it.spot.contract)

  minutes = span.local_minutes(state.zone())
  not_ended = open_contracts(state, state.date_at(span.start))
  candidates = not_ended.filter_map(name => candidate(state, name, span, minutes))
  prove every each in candidates { honors_contract(state, span, minutes, each.entry) }
  prove candidates.all_distinct(it => it.entry.spot.contract)
  entries = candidates.sorted_by(it => it.urgency).map(it => it.entry)
  prove every entry in entries { honors_contract(state, span, minutes, entry) }
  prove entries.all_distinct(it => it.spot.contract)
  lineups.fill(span.length, entries)
}

// The contracts that aren't canceled, and whose campaigns haven't ended by this day.
fn open_contracts(state: State, day: time.Date) -> List<Name> {
  claim result.all_distinct(name => name)

  // An index gives a row once for each of its keys. The Set shows the proof that it's only once.
  Set.of(state.contracts.all_by(it => it.last_day).from(day).keys()).keys()
}

// An entry has its contract's details, and the break is within that contract's dates, hours and
// spacing. It's the same for a make-good as for a first attempt.
spec fn honors_contract(state: State, span: Span, minutes: [LocalMinute], entry: Entry) -> Bool {
  name = entry.spot.contract
  terms = state.contracts.row(name)?.terms else return false
  entry.advertiser == terms.advertiser
    and entry.category == terms.category
    and entry.length == terms.length
    and terms.permit(minutes)
    and is_spaced(state, name, terms.spacing, span)
}

// The break is far enough from each one in which any of the contract's spots has aired, or may yet.
spec fn is_spaced(state: State, contract: Name, spacing: Duration, span: Span) -> Bool {
  every id: SpotId {
    if id.contract == contract and state.spots.row(id) is some(spot) {
      every other in spot.placements {
        other.outcome?.seconds == 0
          or span.start - other.span.end() >= spacing
          or other.span.start - span.end() >= spacing
      }
    }
  }
}

// A contract offers a break one spot at most.
fn candidate(state: State, name: Name, span: Span, minutes: [LocalMinute]) -> Candidate? {
  claim if result is some(offered) { honors_contract(state, span, minutes, offered.entry) }
  claim if result is some(offered) { offered.entry.spot.contract == name }

  contract = state.contract(name)
  terms = contract.terms
  if not terms.permit(minutes) { return none }
  spot = SpotId { contract: name, number: try next_spot(state, name, span) }
  if not keeps_spacing(state, name, terms, span) { return none }

  Candidate {
    entry: Entry {
      spot,
      advertiser: terms.advertiser,
      category: terms.category,
      length: terms.length,
    },
    urgency: Urgency {
      last_day: terms.campaign.last_day,
      is_first_attempt: state.spot(spot).stage() is :unsent,
      position: contract.position,
    },
  }
}

// The spot that was missed earliest, or else the first that's never been sent.
fn next_spot(state: State, contract: Name, span: Span) -> SpotNumber? {
  missed = state.spots.all_by(it => it.missed_at).under(contract).before((contract, span.start))
  if missed.limit(1).keys() is [id] { return id.number }
  state.spots.all_with_key(it => it.unsent, contract).limit(1).keys().first()?.number
}

fn keeps_spacing(state: State, contract: Name, terms: Terms, span: Span) -> Bool {
  claim result == is_spaced(state, contract, terms.spacing, span)

  // Any other break is too far from the span for the spacing to matter.
  first = span.start - terms.spacing - longest_break
  last = span.end() + terms.spacing
  spots_on_air(state, contract, first, last).all(spot => {
    terms.keep_spacing(span, spot.placements.filter(it => it.may_have_aired()).map(it => it.span))
  })
}

// The contract's spots that have aired, or may yet, in a break that starts within these times.
fn spots_on_air(state: State, contract: Name, first: Moment, last: Moment) -> List<Spot> {
  claim every id: SpotId, i: Size {
    if id.contract == contract
        and state.spots.row(id) is some(spot)
        and spot.placements.get(i) is some(placement)
        and placement.may_have_aired()
        and first <= placement.span.start <= last {
      result.has(spot)
    }
  }

  claim every spot in result {
    any id: SpotId { id.contract == contract and state.spots.row(id) == spot }
  }

  low: store.Prefix<(Name, Moment)> = (contract, first)
  high: store.Prefix<(Name, Moment)> = (contract, last)
  prove every at: Moment {
    if first <= at { not low.follows((contract, at)) }
  }

  prove every at: Moment {
    if at <= last { high.follows((contract, at)) or high.covers((contract, at)) }
  }

  rows = state.spots.all_by(it => it.on_air_at).from(low).through(high).to_list()
  prove every id: SpotId, i: Size {
    if id.contract == contract
        and state.spots.row(id) is some(spot)
        and spot.placements.get(i) is some(placement)
        and placement.may_have_aired()
        and first <= placement.span.start <= last {
      rows.map(row => row.0).has(id)
    }
  }

  // The range has no other contract's spots, but a proof can't tell that of this index.
  rows.filter(row => row.0.contract == contract).map(row => row.1)
}

// Two lists that overlap or touch would play as one, with nothing to keep rivals apart.
pub fn runs_into_another_break(state: State, span: Span) -> Bool {
  nearby = state.breaks.all_by(it => it.start).from(span.start - longest_break).through(span.end())
  nearby.to_list()
    .any(((name, other)) => on_air_until(state, name, other) is some(end) and end >= span.start)
}

// A break that's known to have been cut short or dropped frees the rest of its time, so that
// playback can try again straight away.
fn on_air_until(state: State, name: Name, sent: Break) -> Moment? {
  var cue = sent.span.start, end: Moment? = none
  for entry in sent.lineup.entries {
    outcome = state.placement(name, entry.spot).outcome else return sent.span.end()
    if outcome.seconds > 0 { end = cue + Duration.from_seconds(outcome.seconds) }
    cue += Duration.from_seconds(entry.length)
  }

  end
}
