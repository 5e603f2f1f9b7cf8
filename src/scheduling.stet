// Chooses the spots for a break.
import time
import ./airtime { LocalMinute, Span }
import ./contracts { Terms }
import ./lineups { Entry, Lineup }
import ./names { Name, SpotId, SpotNumber }
import ./state { Break, State }

const longest_break = Duration.from_seconds(names.max_length)

data Candidate { entry: Entry, urgency: Urgency }

// The lowest goes first. A make-good doesn't push out a spot whose campaign ends sooner.
data Urgency { last_day: time.Date, is_first_attempt: Bool, position: Size }

Urgency is Ordered

pub fn plan(state: State, span: Span) -> Lineup {
  claim result.break_length == span.length
  claim every entry in result.entries {
    honors_contract(state, span, span.local_minutes(state.zone()), entry)
  }

  minutes = span.local_minutes(state.zone())
  not_ended = state.contracts.all_by(it => it.last_day).from(state.date_at(span.start)).keys()
  candidates = not_ended.filter_map(name => candidate(state, name, span, minutes))
  prove every each in candidates { honors_contract(state, span, minutes, each.entry) }
  entries = candidates.sorted_by(it => it.urgency).map(it => it.entry)
  prove every entry in entries { honors_contract(state, span, minutes, entry) }
  lineups.fill(span.length, entries)
}

// An entry has its contract's details, and the break is within that contract's dates, hours and
// spacing. It's the same for a make-good as for a first attempt.
spec fn honors_contract(state: State, span: Span, minutes: [LocalMinute], entry: Entry) -> Bool {
  name = entry.spot.contract
  terms = state.contracts.row(name)?.terms else return false
  entry.advertiser == terms.advertiser
    and entry.category == terms.category
    and entry.length == terms.length
    and terms.permit(minutes)
    and terms.keep_spacing(span, airings_near(state, name, terms, span))
}

// A contract offers a break one spot at most.
fn candidate(state: State, name: Name, span: Span, minutes: [LocalMinute]) -> Candidate? {
  claim if result is some(offered) { honors_contract(state, span, minutes, offered.entry) }

  contract = state.contract(name)
  terms = contract.terms
  if not terms.permit(minutes) { return none }
  spot = SpotId { contract: name, number: try next_spot(state, name, span) }
  if not terms.keep_spacing(span, airings_near(state, name, terms, span)) { return none }

  Candidate {
    entry: Entry {
      spot,
      advertiser: terms.advertiser,
      category: terms.category,
      length: terms.length,
    },
    urgency: Urgency {
      last_day: terms.campaign.last_day,
      is_first_attempt: state.spot(spot).stage() is :unsent,
      position: contract.position,
    },
  }
}

// The spot that was missed earliest, or else the first that's never been sent.
fn next_spot(state: State, contract: Name, span: Span) -> SpotNumber? {
  missed = state.spots.all_by(it => it.missed_at).under(contract).before((contract, span.start))
  if missed.limit(1).keys() is [id] { return id.number }
  state.spots.all_with_key(it => it.unsent, contract).limit(1).keys().first()?.number
}

// The breaks in which a contract's spots have aired or may air, leaving out those that are too far
// from the span for its spacing to matter.
fn airings_near(state: State, contract: Name, terms: Terms, span: Span) -> List<Span> {
  state.spots
    .all_by(it => it.on_air_at)
    .from((contract, span.start - terms.spacing - longest_break))
    .through((contract, span.end() + terms.spacing))
    .values()
    .flat_map(spot => spot.placements.filter(it => it.may_have_aired()).map(it => it.span))
}

// Two lists that overlap or touch would play as one, with nothing to keep rivals apart.
pub fn runs_into_another_break(state: State, span: Span) -> Bool {
  nearby = state.breaks.all_by(it => it.start).from(span.start - longest_break).through(span.end())
  nearby.to_list()
    .any(((name, other)) => on_air_until(state, name, other) is some(end) and end >= span.start)
}

// A break that's known to have been cut short or dropped frees the rest of its time, so that
// playback can try again straight away.
fn on_air_until(state: State, name: Name, sent: Break) -> Moment? {
  var cue = sent.span.start, end: Moment? = none
  for entry in sent.lineup.entries {
    outcome = state.placement(name, entry.spot).outcome else return sent.span.end()
    if outcome.seconds > 0 { end = cue + Duration.from_seconds(outcome.seconds) }
    cue += Duration.from_seconds(entry.length)
  }

  end
}
