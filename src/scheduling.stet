// Chooses the spots for a break.
import time
import ./airtime { Span }
import ./contracts { Terms }
import ./lineups { Entry, Lineup }
import ./names { Name, SpotId }
import ./state { Break, State }

const longest_break = Duration.from_seconds(names.max_length)

data Candidate { entry: Entry, urgency: Urgency }

// The lowest goes first. A make-good doesn't push out a spot whose campaign ends sooner.
data Urgency { last_day: time.Date, is_first_attempt: Bool, position: Size }

Urgency is Ordered

pub fn plan(state: State, span: Span) -> Lineup {
  lineups.fill(span.length, candidates(state, span).sorted_by(it => it.urgency).map(it => it.entry))
}

// One spot from each contract that the break would honor.
fn candidates(state: State, span: Span) -> List<Candidate> {
  minutes = span.local_minutes(state.zone())
  var found = List<Candidate>()
  for name in state.contracts.all_by(it => it.last_day).from(state.date_at(span.start)).keys() {
    contract = state.contract(name)
    terms = contract.terms
    if not terms.permit(minutes) { continue }
    id = next_spot(state, name, span) else continue
    if not terms.keep_spacing(span, airings_near(state, name, terms, span)) { continue }
    found.push(Candidate {
      entry: Entry {
        spot: id,
        advertiser: terms.advertiser,
        category: terms.category,
        length: terms.length,
      },
      urgency: Urgency {
        last_day: terms.campaign.last_day,
        is_first_attempt: state.spot(id).stage() is :unsent,
        position: contract.position,
      },
    })
  }

  found
}

// The spot that was missed earliest, or else the first that's never been sent.
fn next_spot(state: State, contract: Name, span: Span) -> SpotId? {
  missed = state.spots.all_by(it => it.missed_at).under(contract).before((contract, span.start))
  if missed.limit(1).keys() is [id] { return id }
  state.spots.all_with_key(it => it.unsent, contract).limit(1).keys().first()
}

// The breaks in which a contract's spots have aired or may air, leaving out those that are too far
// from the span for its spacing to matter.
fn airings_near(state: State, contract: Name, terms: Terms, span: Span) -> List<Span> {
  state.spots
    .all_by(it => it.on_air_at)
    .from((contract, span.start - terms.spacing - longest_break))
    .through((contract, span.end() + terms.spacing))
    .values()
    .flat_map(spot => spot.placements.filter(it => it.may_have_aired()).map(it => it.span))
}

// Two lists that overlap or touch would play as one, with nothing to keep rivals apart.
pub fn runs_into_another_break(state: State, span: Span) -> Bool {
  nearby = state.breaks.all_by(it => it.start).from(span.start - longest_break).through(span.end())
  nearby.to_list()
    .any(((name, other)) => on_air_until(state, name, other) is some(end) and end >= span.start)
}

// A break that's known to have been cut short or dropped frees the rest of its time, so that
// playback can try again straight away.
fn on_air_until(state: State, name: Name, sent: Break) -> Moment? {
  var cue = sent.span.start, end: Moment? = none
  for entry in sent.lineup.entries {
    outcome = state.placement(name, entry.spot).outcome else return sent.span.end()
    if outcome.seconds > 0 { end = cue + Duration.from_seconds(outcome.seconds) }
    cue += Duration.from_seconds(entry.length)
  }

  end
}
