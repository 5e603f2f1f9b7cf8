// The requests that write. Each edits a draft of the State, which is dropped if it's refused.
// Each is also safe to repeat, since a client that gets no reply can't know whether it was saved.
import ./airtime { Span }
import ./contracts { Terms }
import ./lineups { Entry, Lineup }
import ./lookups
import ./moves
import ./names { Name, SpotId }
import ./neighbors
import ./protocol { Airing, Command }
import ./refusal { Refusal }
import ./scheduling
import ./spots { Attempt, Outcome, Spot, Witness }
import ./state { Break, Contract, SpotTable, State, brings_rivals_together }

// Filling a break looks at every contract whose campaign hasn't ended.
const max_open_contracts = 10_000

// Returns the reply.
pub fn run(edit state: State, command: Command, caller: Str, now: Moment) -> Text {
  // Playback is sent the saved list.
  claim if succeeds and command is :call_break(name, _) | :move_break(name, _) {
    state.breaks.row(name) is some(saved) and result == list_reply(saved.lineup)
  }

  // Only playback's report, or a review once it's held, settles a spot that's waiting for either.
  // A move only changes its time, and never once it's held.
  claim every id: SpotId {
    if succeeds and (old state).spots.row(id) is some(was) and is_unreported(was) {
      state.spots.row(id) == was
        or (command is :report(airing) and airing.spot == id)
        or (command is :review(airing) and airing.spot == id and was.is_held(now))
        or (command is :move_break(name, _)
          and not was.is_held(now)
          and is_waiting_on(state, id, name)
          and state.breaks.row(name) is some(moved)
          and state.spots.row(id) is some(spot)
          and spot.is_moved(was, moved.span))
    }
  }

  // A report or review that's confirmed is on record, and no other spot is touched.
  claim if succeeds and command is :report(airing) | :review(airing) {
    state.spots.row(airing.spot) is some(spot)
      and spot.has_outcome(airing.break_name, airing.seconds)
      and state.spots.differs_only_at(old state.spots, airing.spot)
  }

  match command {
    :queue(contract, terms) => {
      queue(edit state, contract, terms, now)
      "OK"
    }
    :cancel(contract) => {
      cancel(edit state, contract, now)
      "OK"
    }
    :call_break(name, span) => list_reply(call_break(edit state, name, span, now))
    :move_break(name, start) => list_reply(move_break(edit state, name, start, now))
    :report(airing) => settle(edit state, airing, :playback, now)
    :review(airing) => settle(edit state, airing, :reviewer(caller), now)
  }
}

spec fn is_unreported(spot: Spot) -> Bool {
  spot.attempts.last() is some(latest) and latest.outcome is none
}

fn list_reply(lineup: Lineup) -> Text {
  protocol.listing(lineup.entries.map(it => "{it.spot} {it.length} {it.advertiser} {it.category}"))
}

fn queue(edit state: State, name: Name, terms: Terms, now: Moment) {
  claim if succeeds {
    state.contracts.row(name) is some(saved) and saved.terms == terms and not saved.is_canceled
  }

  // A new contract is owed all of its spots, and queuing it again adds none.
  claim if succeeds {
    if (old state).contracts.has(name) {
      identical(state, old state)
    } else {
      are_added(old state.spots, state.spots, name, terms.length, terms.spot_count)
    }
  }

  if not terms.can_fit() { fail Refusal.cannot_fit }
  if state.contracts.get(name) is some(existing) {
    if existing.terms != terms or existing.is_canceled { fail Refusal.exists }
    return
  }

  today = state.date_at(now)
  if terms.campaign.has_ended(today) { fail Refusal.ended }
  if lookups.open_contracts(state, today).count() >= max_open_contracts { fail Refusal.full }

  state.contracts.insert(name, Contract { terms, position: state.contracts.size() })
  add_spots(edit state.spots, name, terms)
}

fn add_spots(edit spots: SpotTable, contract: Name, terms: Terms) {
  claim are_added(old spots, spots, contract, terms.length, terms.spot_count)

  for done in 0..terms.spot_count {
    spots.insert(SpotId { contract, number: done + 1 }, Spot(terms.length))
  }
}

// The contract's first `count` spots are new and unsent, and no other spot has changed.
spec fn are_added(
  before: SpotTable,
  after: SpotTable,
  contract: Name,
  length: Int,
  count: Int,
) -> Bool {
  after.has_same_origin(before) and every id: SpotId {
    if id.contract == contract and id.number <= count {
      before.row(id) is none
        and after.row(id) is some(spot)
        and spot.length == length
        and spot.attempts.is_empty()
    } else {
      identical(after.row(id), before.row(id))
    }
  }
}

// Spots that have been sent stay in their lists, and still need reports.
fn cancel(edit state: State, name: Name, now: Moment) {
  contract = state.contracts.get(name) else fail Refusal.missing
  if contract.is_canceled { return }

  // Canceling now would only hide what the advertiser is owed.
  if contract.terms.campaign.has_ended(state.date_at(now)) { fail Refusal.ended }
  state.contracts.put(name, Contract { ..contract, is_canceled: true })
}

fn call_break(edit state: State, name: Name, span: Span, now: Moment) -> Lineup {
  // The list that's returned is the one that's saved.
  claim if succeeds { state.breaks.row(name) == Break { span, lineup: result } }

  // A new break is only refused if it has started, or runs into another.
  claim if not (old state).breaks.has(name) {
    succeeds == (span.start >= now and not neighbors.runs_into_another_break(old state, span, none))
  }

  // A new break gets the plan's list, and just that list's spots are recorded as sent to it.
  claim if succeeds and not (old state).breaks.has(name) {
    result == scheduling.plan(old state, span.in_zone((old state).zone()))
      and are_sent(old state.spots, state.spots, result.entries, name, span)
  }

  // None of them has been clipped three times. The plan's claims imply this, but the proof of
  // `state_rules.make_goods_end` needs it said here.
  claim if succeeds and not (old state).breaks.has(name) {
    every entry in result.entries {
      (old state).spots.row(entry.spot) is some(was) and not was.is_clipped_too_often()
    }
  }

  // A list is only given again while none of its spots can have gone to another break.
  claim if succeeds and (old state).breaks.has(name) {
    identical(state, old state)
      and every entry in result.entries { is_waiting_on(state, entry.spot, name) }
  }

  if state.breaks.get(name) is some(sent) {
    if sent.span != span { fail Refusal.exists }
    if has_outcomes(state, name, sent.lineup) { fail Refusal.reported }
    return sent.lineup
  }

  if span.start < now { fail Refusal.started }
  if neighbors.runs_into_another_break(state, span, none) { fail Refusal.overlap }

  lineup = scheduling.plan(state, span.in_zone(state.zone()))
  send_spots(edit state.spots, lineup.entries, name, span)
  state.breaks.insert(name, Break { span, lineup })
  lineup
}

// Such a list can't be given out, since its spots may have gone to other breaks.
fn has_outcomes(state: State, name: Name, lineup: Lineup) -> Bool {
  claim if result {
    any entry in lineup.entries {
      state.spots.row(entry.spot) is some(spot)
        and spot.attempts.any(it => it.break_name == name and it.outcome is not none)
    }
  } else {
    every entry in lineup.entries { is_waiting_on(state, entry.spot, name) }
  }

  lineup.entries.any(it => state.attempt(name, it.spot).outcome is not none)
}

// The spot's latest attempt is in this break, and has no outcome.
spec fn is_waiting_on(state: State, id: SpotId, break_name: Name) -> Bool {
  spot = state.spots.row(id) else return false
  spot.attempts.last() is some(latest)
    and latest.break_name == break_name
    and latest.outcome is none
}

fn send_spots(edit spots: SpotTable, entries: [Entry], name: Name, span: Span) {
  claim are_sent(old spots, spots, entries, name, span)

  for entry in entries {
    var spot = spots.get(entry.spot) else panic("a spot is never removed")
    spot.send(name, span)
    spots.put(entry.spot, spot)
  }
}

// Each entry's spot was free to go, and has this break as its one new attempt. No other changed.
spec fn are_sent(
  before: SpotTable,
  after: SpotTable,
  entries: [Entry],
  name: Name,
  span: Span,
) -> Bool {
  after.has_same_origin(before) and every id: SpotId {
    if entries.any(it => it.spot == id) {
      before.row(id) is some(was)
        and after.row(id) is some(spot)
        and was.is_owed()
        and spot.length == was.length
        and spot.attempts == was.attempts + [Attempt { break_name: name, span }]
    } else {
      identical(after.row(id), before.row(id))
    }
  }
}

fn move_break(edit state: State, name: Name, start: Moment, now: Moment) -> Lineup {
  // The break keeps its length and its list, and is saved at its new time.
  claim if succeeds {
    (old state).breaks.row(name) is some(was)
      and result == was.lineup
      and state.breaks.row(name) == Break { span: Span { ..was.span, start }, lineup: result }
      and every entry in result.entries { is_waiting_on(state, entry.spot, name) }
  }

  // A move that's refused or repeated changes nothing. Any other just moves the list's attempts.
  claim if fails { identical(state, old state) }
  claim if succeeds and (old state).breaks.row(name) is some(was) {
    if was.span.start == start {
      identical(state, old state)
    } else {
      are_moved(old state.spots, state.spots, result.entries, Span { ..was.span, start }, now)
    }
  }

  // Each spot's latest attempt is then in this break, at its new time. The claims above imply this,
  // but the proof of `state_rules.lists_are_recorded` needs it in this form.
  claim if succeeds and (old state).breaks.row(name) is some(was) and was.span.start != start {
    every entry in result.entries {
      state.spots.row(entry.spot) is some(spot)
        and spot.attempts.last() == Attempt { break_name: name, span: Span { ..was.span, start } }
    }
  }

  // A list that's still waiting to play is only refused a time for one of these reasons.
  claim if (old state).breaks.row(name) is some(was)
      and not has_outcomes(old state, name, was.lineup) {
    span = Span { ..was.span, start }
    succeeds
      == (start == was.span.start
        or (min(start, was.span.start) >= now
          and not (old state).left_starts.has((name, start))
          and moves.may_move(old state, name, was.lineup.entries, span)))
  }

  sent = state.breaks.get(name) else fail Refusal.missing
  if has_outcomes(state, name, sent.lineup) { fail Refusal.reported }
  if start == sent.span.start { return sent.lineup }
  if state.left_starts.has((name, start)) { fail Refusal.superseded }
  if sent.span.start < now or start < now { fail Refusal.started }

  span = Span { ..sent.span, start }
  if moves.refusal(state, name, sent.lineup.entries, span) is some(reason) { fail reason }

  move_spots(edit state.spots, sent.lineup.entries, span, now)
  state.breaks.put(name, Break { span, lineup: sent.lineup })
  state.left_starts.put((name, sent.span.start), ())
  sent.lineup
}

fn move_spots(edit spots: SpotTable, entries: [Entry], span: Span, now: Moment) {
  claim are_moved(old spots, spots, entries, span, now)

  for entry in entries {
    var spot = spots.get(entry.spot) else panic("a spot is never removed")
    spot.move_to(span, now)
    spots.put(entry.spot, spot)
  }
}

// Each entry's spot had an attempt still to come, which is now at this time. No other changed.
spec fn are_moved(
  before: SpotTable,
  after: SpotTable,
  entries: [Entry],
  span: Span,
  now: Moment,
) -> Bool {
  after.has_same_origin(before) and every id: SpotId {
    if entries.any(it => it.spot == id) {
      before.row(id) is some(was)
        and after.row(id) is some(spot)
        and was.attempts.last() is some(latest)
        and latest.span.start >= now
        and spot.is_moved(was, span)
    } else {
      identical(after.row(id), before.row(id))
    }
  }
}

fn settle(edit state: State, airing: Airing, witness: Witness, now: Moment) -> Text {
  var spot = state.spots.get(airing.spot) else fail Refusal.missing
  outcome = Outcome { seconds: airing.seconds, witness }
  spot.settle(airing.break_name, outcome, now)

  before = copy state
  state.spots.put(airing.spot, spot)
  if brings_rivals_together(before, state, airing.break_name, now) { fail Refusal.between_rivals }
  "OK {spot.verdict(outcome).name}"
}
