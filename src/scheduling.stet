// Chooses the spots for a break, and says where one may move. Below, `moving` names a saved break
// whose old time doesn't count, and is none for a new one.
import ./airtime { Day, LocalMinute, Span }
import ./contracts { Terms }
import ./lineups { Entry, Lineup }
import ./lookups { AttemptId, awaits_make_good, counts_on, is_open, is_unsent }
import ./names { Name, SpotId, SpotNumber }
import ./refusal { Breach, Term }
import ./state { Break, State }

const longest_break = Duration.from_seconds(names.max_length)

// Lengths are in whole seconds, so breaks that seem any closer than this may really be touching.
const least_gap = 1s

// Breaks that are less than this far apart are close. To viewers, their spots are side by side.
const rival_gap = 30s

data Candidate { entry: Entry, urgency: Urgency }

// The lowest goes first. A make-good doesn't push out a spot whose contract has less time left.
data Urgency { time_left: Int, is_first_attempt: Bool, position: Size }

Urgency is Ordered

pub fn plan(state: State, span: Span) -> Lineup {
  claim result.break_length == span.length
  claim honors_contracts(state, span, result.entries)
  claim every entry in result.entries { not has_close_rival(state, span, entry, none) }

  // A saved spot that may go is only passed over for a close rival, or for want of a place.
  claim every owed: Entry {
    if may_go(state, span, owed) and not has_close_rival(state, span, owed, none) {
      result.entries.any(it => takes_turn_of(state, it.spot, owed.spot))
        or result.has_no_place_for(owed)
    }
  }

  close = close_entries(state, span, none)
  lineups.fill(span.length, offers(state, span).filter(it => not lineups.has_rival_of(close, it)))
}

// What each contract offers the break, with the most urgent first.
fn offers(state: State, span: Span) -> List<Entry> {
  claim every entry in result { may_go(state, span, entry) }
  claim result.all_distinct(it => it.spot.contract)
  claim every owed: Entry {
    if may_go(state, span, owed) { result.any(it => takes_turn_of(state, it.spot, owed.spot)) }
  }

  minutes = span.local_minutes(state.zone())
  day = span.day(state.zone())
  not_ended = lookups.open_contract_names(state, day.date)
  candidates = not_ended.filter_map(name => candidate(state, name, span, minutes, day))
  prove candidates.all_distinct(it => it.entry.spot.contract)
  prove every owed: Entry {
    if may_go(state, span, owed) {
      candidates.any(it => takes_turn_of(state, it.entry.spot, owed.spot))
    }
  } by {
    // The spot's contract is among those that were asked, and it made an offer.
    prove not_ended.has(owed.spot.contract)
    prove candidate(state, owed.spot.contract, span, minutes, day) is some(it)
      and candidates.has(it)
  }

  candidates.sorted_by(it => it.urgency).map(it => it.entry)
}

// It's the same for a make-good as for a first attempt. Two of a contract's spots in one break
// would have no spacing at all.
pub spec fn honors_contracts(state: State, span: Span, entries: [Entry]) -> Bool {
  entries.all(entry => may_go(state, span, entry)) and entries.all_distinct(it => it.spot.contract)
}

// The entry is a spot that's free to go, with its contract's details, and the break is within that
// contract's terms.
spec fn may_go(state: State, span: Span, entry: Entry) -> Bool {
  name = entry.spot.contract
  terms = state.contracts.row(name)?.terms else return false
  is_open(state, name, span.day(state.zone()).date)
    and is_free(state, entry.spot)
    and entry.advertiser == terms.advertiser
    and entry.category == terms.category
    and entry.length == terms.length
    and is_within_terms(state, span, entry.spot, none)
}

// The break is within the permitted days, hours, spacing, daily limit and pace of the spot's
// contract, whether or not that's canceled.
pub spec fn is_within_terms(state: State, span: Span, id: SpotId, moving: Name?) -> Bool {
  terms = state.contracts.row(id.contract)?.terms else return false
  day = span.day(state.zone())
  minutes = span.local_minutes(state.zone())
  terms.permit_days(minutes)
    and terms.permit_hours(minutes)
    and is_spaced(state, id.contract, terms.spacing, span, moving)
    and (not terms.is_paced or terms.is_due(id.number, day.date))
    and (terms.daily_limit is not some(limit)
      or not has_attempts(state, id.contract, day, limit, moving))
}

// The spot is owed and may be sent, and no list is waiting to play it.
spec fn is_free(state: State, id: SpotId) -> Bool {
  is_unsent(state, id) or awaits_make_good(state, id)
}

// A break has one spot of a contract, and an unsent one never takes the turn of a make-good.
spec fn takes_turn_of(state: State, chosen: SpotId, owed: SpotId) -> Bool {
  chosen.contract == owed.contract and (is_unsent(state, owed) or not is_unsent(state, chosen))
}

// The break is far enough from each one in which any of the contract's spots has aired, or may yet.
spec fn is_spaced(
  state: State,
  contract: Name,
  spacing: Duration,
  span: Span,
  moving: Name?,
) -> Bool {
  every id: SpotId {
    if id.contract == contract and state.spots.row(id) is some(spot) {
      every other in spot.attempts {
        other.break_name == moving
          or other.outcome?.seconds == 0
          or span.start - other.span.end() >= spacing
          or other.span.start - span.end() >= spacing
      }
    }
  }
}

// The contract has this many different attempts on the day, or more.
spec fn has_attempts(state: State, contract: Name, day: Day, count: Int, moving: Name?) -> Bool {
  any attempts: List<AttemptId> {
    attempts.size >= count and attempts.all_distinct(it => it) and every it in attempts {
      it.spot.contract == contract and counts_on(state, it, day, moving)
    }
  }
}

// A contract offers a break one spot at most.
fn candidate(state: State, name: Name, span: Span, minutes: [LocalMinute], day: Day) -> Candidate? {
  claim if result is some(offered) { offered.entry.spot.contract == name }
  claim if minutes == span.local_minutes(state.zone())
      and day == span.day(state.zone())
      and is_open(state, name, day.date)
      and result is some(offered) {
    may_go(state, span, offered.entry)
  }

  claim every owed: Entry {
    if minutes == span.local_minutes(state.zone())
        and day == span.day(state.zone())
        and owed.spot.contract == name
        and may_go(state, span, owed) {
      result is some(offered) and takes_turn_of(state, offered.entry.spot, owed.spot)
    }
  }

  contract = state.contract(name)
  terms = contract.terms
  if not (terms.permit_days(minutes) and terms.permit_hours(minutes)) { return none }
  last = terms.last_released(day.date)
  prove every id: SpotId {
    (id.number <= last) == (not terms.is_paced or terms.is_due(id.number, day.date))
  }

  number = try next_spot(state, name, last)
  spot = SpotId { contract: name, number }
  if not is_far_from_attempts(state, name, terms, span, none) { return none }
  if terms.daily_limit is some(limit) and is_day_full(state, name, day, limit, none) { return none }

  Candidate {
    entry: Entry {
      spot,
      advertiser: terms.advertiser,
      category: terms.category,
      length: terms.length,
    },
    urgency: Urgency {
      time_left: terms.time_left(day.date),
      is_first_attempt: state.spot(spot).stage() is :unsent,
      position: contract.position,
    },
  }
}

// Of the spots up to number `last`, the first make-good, or else the first unsent.
fn next_spot(state: State, contract: Name, last: Int) -> SpotNumber? {
  claim if result is some(number) {
    number <= last and is_free(state, SpotId { contract, number })
  }

  claim every owed: SpotId {
    if owed.contract == contract and owed.number <= last and is_free(state, owed) {
      result is some(number) and takes_turn_of(state, SpotId { contract, number }, owed)
    }
  }

  make_good = lookups.first_make_good(state, contract, last)
  (make_good else lookups.first_unsent(state, contract, last))?.number
}

// The first spot in a saved list whose contract doesn't allow it at a new time.
pub fn first_breach(state: State, name: Name, entries: [Entry], span: Span) -> Breach? {
  claim (result is none) == entries.all(entry => is_within_terms(state, span, entry.spot, name))

  minutes = span.local_minutes(state.zone())
  day = span.day(state.zone())
  breaches = entries.filter_map(entry => {
    Breach { spot: entry.spot, term: try broken_term(state, name, entry.spot, span, minutes, day) }
  })

  breaches.first()
}

// The first term that a spot would break, if its break moved to this time.
fn broken_term(
  state: State,
  moving: Name,
  id: SpotId,
  span: Span,
  minutes: [LocalMinute],
  day: Day,
) -> Term? {
  terms = state.contract(id.contract).terms
  if not terms.permit_days(minutes) { return :days }
  if not terms.permit_hours(minutes) { return :hours }
  if not is_far_from_attempts(state, id.contract, terms, span, moving) { return :spacing }
  if terms.daily_limit is some(limit) and is_day_full(state, id.contract, day, limit, moving) {
    return :daily
  }

  if id.number > terms.last_released(day.date) { :pace } else { none }
}

fn is_far_from_attempts(
  state: State,
  contract: Name,
  terms: Terms,
  span: Span,
  moving: Name?,
) -> Bool {
  claim result == is_spaced(state, contract, terms.spacing, span, moving)

  // Any other break is too far from the span for the spacing to matter.
  first = span.start - terms.spacing - longest_break
  last = span.end() + terms.spacing
  lookups.spots_on_air(state, contract, first, last).all(((_, spot)) => {
    others = spot.attempts.filter(it => it.counts_against(moving))
    terms.keep_spacing(span, others.map(it => it.span))
  })
}

fn is_day_full(state: State, contract: Name, day: Day, limit: Int, moving: Name?) -> Bool {
  claim result == has_attempts(state, contract, day, limit, moving)

  attempts = lookups.attempts_on(state, contract, day, moving)
  spec found = attempts.keys()
  prove every others: List<AttemptId> {
    if others.all_distinct(it => it) and every it in others { found.has(it) } {
      others.size <= found.size
    }
  } by {
    pigeonhole(others, it => it, found)
  }

  attempts.size >= limit
}

// Two lists that overlap or touch would play as one, with nothing to keep rivals apart.
pub fn runs_into_another_break(state: State, span: Span, moving: Name?) -> Bool {
  claim result == not stands_apart(state, span, moving)

  not breaks_within(state, least_gap, span, moving).is_empty()
}

// Whether any spot in a saved list would have a rival in a close break, at a new time.
pub fn moves_close_to_rival(state: State, name: Name, entries: [Entry], span: Span) -> Bool {
  claim result == entries.any(entry => has_close_rival(state, span, entry, name))

  close = close_entries(state, span, name)
  entries.any(entry => lineups.has_rival_of(close, entry))
}

// What viewers may have seen, or may yet see, in the breaks that are close to the span.
fn close_entries(state: State, span: Span, moving: Name?) -> List<Entry> {
  claim every entry: Entry {
    result.any(it => lineups.is_rival(it, entry)) == has_close_rival(state, span, entry, moving)
  }

  close = breaks_within(state, rival_gap, span, moving)
  var entries = List<Entry>()
  for done, (name, other) in close {
    invariant every entry: Entry {
      entries.has(entry) == any (earlier, sent) in close[..done] {
        sent.lineup.entries.has(entry) and not was_wholly_missed(state, earlier, entry.spot)
      }
    }

    entries.append(other.lineup.entries.filter(it => state.attempt(name, it.spot).may_have_aired()))
  }

  entries
}

fn breaks_within(state: State, gap: Duration, span: Span, moving: Name?) -> List<(Name, Break)> {
  claim every (name, other) in result {
    name != moving and state.breaks.row(name) == other and comes_within(state, name, gap, span)
  }

  claim every name: Name {
    if name != moving
        and state.breaks.row(name) is some(other)
        and comes_within(state, name, gap, span) {
      result.has((name, other))
    }
  }

  first = span.start - gap - longest_break
  last = span.end() + gap
  lookups.breaks_starting(state, first, last).filter(((name, other)) => {
    if name == moving { return false }
    end = on_air_until(state, name, other) else return false
    span.start - end < gap and other.span.start - span.end() < gap
  })
}

// Viewers get a second or more of something else between this break and any other's spots.
pub spec fn stands_apart(state: State, span: Span, moving: Name?) -> Bool {
  every name: Name { name == moving or not comes_within(state, name, 1s, span) }
}

// A break that's less than 30 seconds away has a rival of this entry, which wasn't wholly missed.
pub spec fn has_close_rival(state: State, span: Span, entry: Entry, moving: Name?) -> Bool {
  any name: Name {
    name != moving
      and comes_within(state, name, 30s, span)
      and state.breaks.row(name) is some(other)
      and any rival in other.lineup.entries {
        lineups.is_rival(rival, entry) and not was_wholly_missed(state, name, rival.spot)
      }
  }
}

spec fn was_wholly_missed(state: State, break_name: Name, id: SpotId) -> Bool {
  spot = state.spots.row(id) else return false
  spot.attempts.first_where(it => it.break_name == break_name)?.outcome?.seconds == 0
}

// The span is less than `gap` from a saved break, which lasts until its spots have left the air.
spec fn comes_within(state: State, name: Name, gap: Duration, span: Span) -> Bool {
  other = state.breaks.row(name) else return false
  other.span.start - span.end() < gap and any i in 0..other.lineup.entries.size {
    latest_end(state, name, other, i) is some(end) and span.start - end < gap
  }
}

// One of the break's spots was, or may have been, still on the air or to come at this time.
spec fn may_be_playing(state: State, name: Name, sent: Break, at: Moment) -> Bool {
  any i in 0..sent.lineup.entries.size {
    latest_end(state, name, sent, i) is some(end) and at <= end
  }
}

// The latest time at which the list's entry `i` can have left the air, or none if it was missed.
spec fn latest_end(state: State, name: Name, sent: Break, i: Int) -> Moment? {
  claim if result is some(end) { end <= sent.span.end() }

  entries = sent.lineup.entries
  entry = try entries.get(i)
  attempt = try state.spots.row(entry.spot)?.attempts.first_where(it => it.break_name == name)
  outcome = attempt.outcome else return sent.span.end()
  if outcome.seconds == 0 { return none }
  prove entries[..i].sum(it => it.length) + entry.length <= entries.sum(it => it.length)
  sent.span.start + 1s * (entries[..i].sum(it => it.length) + min(outcome.seconds, entry.length))
}

// A break that's known to have been cut short or dropped frees the rest of its time, so that
// playback can try again straight away.
fn on_air_until(state: State, name: Name, sent: Break) -> Moment? {
  claim if result is some(last) {
    last <= sent.span.end() and may_be_playing(state, name, sent, last)
  }

  claim every i in 0..sent.lineup.entries.size {
    if latest_end(state, name, sent, i) is some(its_end) {
      result is some(last) and its_end <= last
    }
  }

  var cue = sent.span.start, end: Moment? = none
  for done, entry in sent.lineup.entries {
    invariant cue == sent.span.start + 1s * sent.lineup.entries[..done].sum(it => it.length)
    invariant if end is some(last) { last <= cue and may_be_playing(state, name, sent, last) }

    outcome = state.attempt(name, entry.spot).outcome else return sent.span.end()
    if outcome.seconds > entry.length { panic("a report of more than a spot's length is refused") }
    if outcome.seconds > 0 { end = cue + Duration.from_seconds(outcome.seconds) }
    cue += Duration.from_seconds(entry.length)
  }

  end
}
