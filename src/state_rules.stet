// The rules that every change to the saved tables has to follow, by subject. A rule only takes
// effect once `State.rules` calls it.
import server/saved_state { Tx }
import ./contracts { Terms }
import ./moves
import ./names { Name, SpotId }
import ./neighbors
import ./scheduling
import ./spots { Attempt, Spot }
import ./state { State, brings_rivals_together }

// ## Contracts

pub fn terms_are_fixed(before: State, after: State, edit tx: Tx) {
  holds = after.contracts.all_changes(before.contracts, (_, earlier, later) => {
    earlier is none or earlier?.terms == later?.terms
  })

  kept = tx.keeps_rule("a contract's terms never change", holds)
  proved require kept
}

pub fn zone_is_fixed(before: State, after: State, edit tx: Tx) {
  holds = after.zone_name == before.zone_name or before.contracts.size() == 0
  kept = tx.keeps_rule("the time zone never changes under a contract", holds)
  proved require kept
}

pub fn spots_are_queued(before: State, after: State, edit tx: Tx) {
  holds = after.contracts.all_changes(before.contracts, (name, earlier, later) => {
    earlier is not none
      or later is not some(contract)
      or has_every_spot(after, name, contract.terms)
  })

  kept = tx.keeps_rule("a new contract has all of its spots", holds)
  proved require kept
}

fn has_every_spot(state: State, contract: Name, terms: Terms) -> Bool {
  every number in 1..=terms.spot_count {
    state.spots.get(SpotId { contract, number })?.length == terms.length
  }
}

pub fn spots_are_bought(before: State, after: State, edit tx: Tx) {
  holds = after.spots.all_changes(before.spots, (id, earlier, _) => {
    earlier is not none
      or (not before.contracts.has(id.contract)
        and after.contracts.get(id.contract) is some(contract)
        and id.number <= contract.terms.spot_count)
  })

  kept = tx.keeps_rule("a new spot is one that a new contract has bought", holds)
  proved require kept
}

pub fn cancels_are_in_time(before: State, after: State, edit tx: Tx) {
  holds = after.contracts.all_changes(before.contracts, (_, earlier, later) => {
    earlier is not some(was)
      or later?.is_canceled == was.is_canceled
      or not (was.is_canceled or was.terms.campaign.has_ended(before.date_at(tx.now)))
  })

  kept = tx.keeps_rule("a cancellation is final, and can't hide unplaced spots", holds)
  proved require kept
}

// ## Breaks

pub fn lists_are_fixed(before: State, after: State, edit tx: Tx) {
  holds = after.breaks.all_changes(before.breaks, (_, earlier, later) => {
    earlier is none or earlier?.lineup == later?.lineup
  })

  kept = tx.keeps_rule("a list that's been sent never changes", holds)
  proved require kept
}

pub fn moves_are_in_time(before: State, after: State, edit tx: Tx) {
  holds = after.breaks.all_old_rows(before.breaks, was => was.span.start >= tx.now)
  kept = tx.keeps_rule("a break only moves before it starts", holds)
  proved require kept
}

// So a move that's sent again can't undo a later one.
pub fn moves_never_return(before: State, after: State, edit tx: Tx) {
  holds = after.breaks.all_changes(before.breaks, (name, earlier, later) => {
    was = earlier else return true
    moved = later else return false
    after.left_starts.has((name, was.span.start))
      and not before.left_starts.has((name, moved.span.start))
  })

  kept = tx.keeps_rule("a break leaves a start for good", holds)
  proved require kept
}

pub fn starts_are_left(before: State, after: State, edit tx: Tx) {
  holds = after.left_starts.all_changes(before.left_starts, ((name, start), earlier, _) => {
    earlier is none
      and before.breaks.get(name)?.span.start == start
      and after.breaks.get(name)?.span.start != start
  })

  kept = tx.keeps_rule("only a move changes the starts that are left", holds)
  proved require kept
}

// This binds a moved list too. So a spot that's missed on the air can only be made good later.
pub fn lists_are_ahead(before: State, after: State, edit tx: Tx) {
  holds = after.breaks.all_changes(before.breaks, (_, _, later) => {
    later is not some(sent) or sent.span.start >= tx.now
  })

  kept = tx.keeps_rule("a list is only made before its break starts", holds)
  proved require kept
}

// A new or moved list is judged against those already saved, so two at once could clash unseen.
pub fn lists_come_singly(before: State, after: State, edit tx: Tx) {
  holds = after.breaks.all_changes(before.breaks, (name, _, _) => {
    after.breaks.all_changes(before.breaks, (other, _, _) => other == name)
  })

  kept = tx.keeps_rule("lists are made one at a time", holds)
  proved require kept
}

// If this list is new or has moved, it keeps its contracts' terms, and keeps clear of other breaks.
pub spec fn list_is_allowed(before: State, after: State, name: Name) -> Bool {
  sent = after.breaks.row(name) else return true
  entries = sent.lineup.entries
  if before.breaks.row(name) is some(was) {
    sent.span == was.span or moves.may_move(before, name, entries, sent.span)
  } else {
    scheduling.honors_contracts(before, sent.span.in_zone(before.zone()), entries)
      and neighbors.keeps_clear(before, sent.span, entries, none)
  }
}

// ## Spots

pub fn histories_are_kept(before: State, after: State, edit tx: Tx) {
  holds = after.spots.all_changes(before.spots, (id, earlier, later) => {
    was = earlier else return true
    spot = later else return false
    spot.continues(was) or moves_with_its_break(before, after, id, was, spot, tx.now)
  })

  kept = tx.keeps_rule("a spot and its history are never lost", holds)
  proved require kept
}

// An attempt that's still to come has only followed the list that it's in to a new time.
fn moves_with_its_break(
  before: State,
  after: State,
  id: SpotId,
  was: Spot,
  spot: Spot,
  now: Moment,
) -> Bool {
  latest = was.attempts.last() else return false
  sent = before.breaks.get(latest.break_name) else return false
  moved = after.breaks.get(latest.break_name) else return false
  latest.span.start >= now
    and moved.span != sent.span
    and moved.lineup.entries.any(it => it.spot == id)
    and spot.is_moved(was, moved.span)
}

pub fn sends_are_listed(before: State, after: State, edit tx: Tx) {
  holds = after.spots.all_changes(before.spots, (id, earlier, later) => {
    later is not some(spot)
      or spot.attempts.size == (earlier?.attempts.size else 0)
      or (earlier is some(was) and is_sent_in_new_list(before, after, id, was, spot))
  })

  kept = tx.keeps_rule("a spot is only sent in a new list, and only if it's owed", holds)
  proved require kept
}

// The spot was already known to be owed, so one change can't both write it off and replace it.
fn is_sent_in_new_list(before: State, after: State, id: SpotId, was: Spot, spot: Spot) -> Bool {
  latest = spot.attempts.last() else return false
  sent = after.breaks.get(latest.break_name) else return false
  spot.attempts.size == was.attempts.size + 1
    and was.is_owed()
    and not before.breaks.has(latest.break_name)
    and sent.lineup.entries.any(it => it.spot == id)
}

pub fn make_goods_end(before: State, after: State, edit tx: Tx) {
  holds = after.spots.all_changes(before.spots, (_, earlier, later) => {
    earlier is not some(was)
      or later?.attempts.size == was.attempts.size
      or not was.is_clipped_too_often()
  })

  kept = tx.keeps_rule("a spot that's been clipped three times isn't sent", holds)
  proved require kept
}

// This binds a moved list too, so its spots have to move with it.
pub fn lists_are_recorded(before: State, after: State, edit tx: Tx) {
  holds = after.breaks.all_changes(before.breaks, (name, _, later) => {
    later is not some(sent) or sent.lineup.entries.all(entry => {
      after.spots.get(entry.spot) is some(spot)
        and spot.attempts.last() == Attempt { break_name: name, span: sent.span }
    })
  })

  kept = tx.keeps_rule("each spot in a new list is recorded as sent", holds)
  proved require kept
}

pub fn rivals_stay_apart(before: State, after: State, edit tx: Tx) {
  holds = after.spots.all_changes(before.spots, (_, earlier, later) => {
    latest = earlier?.attempts.last() else return true
    latest.outcome is not none
      or later?.stage() is some(:unreported(_))
      or not brings_rivals_together(before, after, latest.break_name, tx.now)
  })

  kept = tx.keeps_rule("no spot is taken back from between rivals", holds)
  proved require kept
}
