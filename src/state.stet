// The saved tables, and the rules that every change to them has to follow.
import time
import tzdata
import zone { Zone }
import server/saved_state
import server/store
import ./airtime { Span }
import ./breaches
import ./contracts { Terms }
import ./lineups { Entry, Lineup }
import ./names { Name, SpotId }
import ./neighbors
import ./scheduling
import ./spots { Attempt, Spot }

pub data Contract {
  terms: Terms,
  position: Size,  // how many contracts were queued before it
  is_canceled: Bool = false,
}

// A canceled contract is left out, so its spots are neither sent nor listed as unplaced.
pub data ContractIndexes { last_day: store.Index<(time.Date, Name)> }

pub ContractIndexes is store.Indexes<Name, Contract> {
  fn add_keys(edit self, name: Name, contract: Contract) {
    if not contract.is_canceled { @last_day.add((contract.terms.campaign.last_day, name)) }
  }
}

// A Name here is the spot's contract, and a Moment is the start of a break.
pub data SpotIndexes {
  owed: store.Index<Name>,
  unsent: store.Index<Name>,
  unreported: store.Index<SpotId>,
  // the spots that need a make-good, and may have one
  awaiting_make_good: store.Index<(Name, Moment)>,  // missed or clipped, and may be sent again
  clipped_too_often: store.Index<Name>,             // owed, but never sent again
  on_air_at: store.Index<(Name, Moment)>,           // each attempt that wasn't wholly missed
}

pub SpotIndexes is store.Indexes<SpotId, Spot> {
  fn add_keys(edit self, id: SpotId, spot: Spot) {
    if spot.is_owed() { @owed.add(id.contract) }
    match spot.stage() {
      :unsent => @unsent.add(id.contract)
      :fell_short(_) if spot.is_clipped_too_often() => @clipped_too_often.add(id.contract)
      :fell_short(span) => @awaiting_make_good.add((id.contract, span.start))
      :unreported(_) => @unreported.add(id)
      :aired => {}
    }

    add_airings(edit @on_air_at, id.contract, spot.attempts)
  }
}

// The loop is kept out of `add_keys`, so that proofs can read which other keys that adds.
fn add_airings(edit index: store.Index<(Name, Moment)>, contract: Name, attempts: [Attempt]) {
  claim every it in attempts {
    if it.may_have_aired() { index.has((contract, it.span.start)) }
  }

  for attempt in attempts {
    if attempt.may_have_aired() { index.add((contract, attempt.span.start)) }
  }
}

pub type SpotTable = store.Table<SpotId, Spot, store.InMemory, SpotIndexes>

pub data Break { span: Span, lineup: Lineup } where lineup.break_length == span.length

pub data BreakIndexes { start: store.Index<Moment> }

pub BreakIndexes is store.Indexes<Name, Break> {
  fn add_keys(edit self, _name: Name, sent: Break) { @start.add(sent.span.start) }
}

pub data State {
  zone_name: Text = "UTC",  // the channel's clock, which contracts' dates and hours refer to
  contracts: store.Table<Name, Contract, store.InMemory, ContractIndexes> = store.Table(),
  spots: SpotTable = store.Table(),
  breaks: store.Table<Name, Break, store.InMemory, BreakIndexes> = store.Table(),

  // Each start that a break has moved from. They're not in its row, since there may be any number.
  left_starts: store.Table<(Name, Moment), ()> = store.Table(),
}

pub State is store.Tables

pub const database = saved_state.Database<State>.new()

pub State is saved_state.Stored {
  // Each rule is proved for every command, including any added later, and checked at every save.
  fn rules(before: State, after: State, edit tx: saved_state.Tx) {
    terms_are_fixed = after.contracts.all_changes(
      before.contracts,
      (_, earlier, later) => earlier is none or earlier?.terms == later?.terms,
    )
    kept_terms = tx.keeps_rule("a contract's terms never change", terms_are_fixed)
    proved require kept_terms

    spots_are_queued = after.contracts.all_changes(before.contracts, (name, earlier, later) => {
      earlier is not none
        or later is not some(contract)
        or after.has_every_spot(name, contract.terms)
    })

    kept_spots = tx.keeps_rule("a new contract has all of its spots", spots_are_queued)
    proved require kept_spots

    spots_are_bought = after.spots.all_changes(before.spots, (id, earlier, _) => {
      earlier is not none
        or (not before.contracts.has(id.contract)
          and after.contracts.get(id.contract) is some(contract)
          and id.number <= contract.terms.spot_count)
    })

    kept_bought =
      tx.keeps_rule("a new spot is one that a new contract has bought", spots_are_bought)
    proved require kept_bought

    cancels_are_in_time = after.contracts.all_changes(before.contracts, (_, earlier, later) => {
      earlier is not some(was)
        or later?.is_canceled == was.is_canceled
        or not (was.is_canceled or was.terms.campaign.has_ended(before.date_at(tx.now)))
    })

    kept_cancels =
      tx.keeps_rule("a cancellation is final, and can't hide unplaced spots", cancels_are_in_time)
    proved require kept_cancels

    lists_are_fixed = after.breaks.all_changes(
      before.breaks,
      (_, earlier, later) => earlier is none or earlier?.lineup == later?.lineup,
    )
    kept_lists = tx.keeps_rule("a list that's been sent never changes", lists_are_fixed)
    proved require kept_lists

    moves_are_in_time = after.breaks.all_old_rows(before.breaks, was => was.span.start >= tx.now)
    kept_in_time = tx.keeps_rule("a break only moves before it starts", moves_are_in_time)
    proved require kept_in_time

    // So a move that's sent again can't undo a later one.
    moves_never_return = after.breaks.all_changes(before.breaks, (name, earlier, later) => {
      was = earlier else return true
      moved = later else return false
      after.left_starts.has((name, was.span.start))
        and not before.left_starts.has((name, moved.span.start))
    })

    kept_away = tx.keeps_rule("a break leaves a start for good", moves_never_return)
    proved require kept_away

    starts_are_left = after.left_starts.all_changes(
      before.left_starts,
      ((name, start), earlier, _) => {
        earlier is none
          and before.breaks.get(name)?.span.start == start
          and after.breaks.get(name)?.span.start != start
      },
    )

    kept_left = tx.keeps_rule("only a move changes the starts that are left", starts_are_left)
    proved require kept_left

    // The rules on a new list, from here on, bind one at a new time too.

    // So a spot that's missed on the air can only be made good in a later break.
    lists_are_ahead = after.breaks.all_changes(
      before.breaks,
      (_, _, later) => later is not some(sent) or sent.span.start >= tx.now,
    )
    kept_ahead = tx.keeps_rule("a list is only made before its break starts", lists_are_ahead)
    proved require kept_ahead

    // A new list is judged against those already saved, so two at once could clash unseen.
    lists_come_singly = after.breaks.all_changes(before.breaks, (name, _, _) => {
      after.breaks.all_changes(before.breaks, (other, _, _) => other == name)
    })

    kept_singly = tx.keeps_rule("lists are made one at a time", lists_come_singly)
    proved require kept_singly

    histories_are_kept = after.spots.all_changes(before.spots, (id, earlier, later) => {
      was = earlier else return true
      spot = later else return false
      spot.continues(was) or moves_with_its_break(before, after, id, was, spot, tx.now)
    })

    kept_histories = tx.keeps_rule("a spot and its history are never lost", histories_are_kept)
    proved require kept_histories

    sends_are_listed = after.spots.all_changes(before.spots, (id, earlier, later) => {
      later is not some(spot)
        or spot.attempts.size == (earlier?.attempts.size else 0)
        or (earlier is some(was) and is_sent_in_new_list(before, after, id, was, spot))
    })

    kept_sends =
      tx.keeps_rule("a spot is only sent in a new list, and only if it's owed", sends_are_listed)
    proved require kept_sends

    make_goods_end = after.spots.all_changes(before.spots, (_, earlier, later) => {
      earlier is not some(was)
        or later?.attempts.size == was.attempts.size
        or not was.is_clipped_too_often()
    })

    kept_clips = tx.keeps_rule("a spot that's been clipped three times isn't sent", make_goods_end)
    proved require kept_clips

    lists_are_recorded = after.breaks.all_changes(before.breaks, (name, _, later) => {
      later is not some(sent) or sent.lineup.entries.all(entry => {
        after.spots.get(entry.spot) is some(spot)
          and spot.attempts.last() == Attempt { break_name: name, span: sent.span }
      })
    })

    kept_records = tx.keeps_rule("each spot in a new list is recorded as sent", lists_are_recorded)
    proved require kept_records

    rivals_stay_apart = after.spots.all_changes(before.spots, (_, earlier, later) => {
      latest = earlier?.attempts.last() else return true
      latest.outcome is not none
        or later?.stage() is some(:unreported(_))
        or not brings_rivals_together(before, after, latest.break_name, tx.now)
    })

    kept_apart = tx.keeps_rule("no spot is taken back from between rivals", rivals_stay_apart)
    proved require kept_apart

    zone_is_fixed = after.zone_name == before.zone_name or before.contracts.size() == 0
    kept_zone = tx.keeps_rule("the time zone never changes under a contract", zone_is_fixed)
    proved require kept_zone

    // These alone aren't checked at a save, since they range over every spot or every break.
    if not tx.skips_proof {
      proved require every name: Name {
        if before.breaks.row(name) is none and after.breaks.row(name) is some(sent) {
          scheduling.honors_contracts(before, sent.span.in_zone(before.zone()), sent.lineup.entries)
            and neighbors.stands_apart(before, sent.span, none)
        }
      }

      proved require every name: Name {
        if before.breaks.row(name) is some(was)
            and after.breaks.row(name) is some(sent)
            and sent.span != was.span {
          sent.lineup.entries.all(
            it => breaches.is_within_terms(before, sent.span.in_zone(before.zone()), it.spot, name)
          ) and neighbors.stands_apart(before, sent.span, name)
        }
      }

      // No new or moved list has a rival in a close break.
      proved require every name: Name {
        if after.breaks.row(name) is some(sent) and before.breaks.row(name)?.span != sent.span {
          every entry in sent.lineup.entries {
            not neighbors.has_close_rival(before, sent.span, entry, name)
          }
        }
      }
    }
  }
}

fn State.has_every_spot(self, contract: Name, terms: Terms) -> Bool {
  every number in 1..=terms.spot_count {
    @spots.get(SpotId { contract, number })?.length == terms.length
  }
}

// The spot was already known to be owed, so one change can't both write it off and replace it.
fn is_sent_in_new_list(before: State, after: State, id: SpotId, was: Spot, spot: Spot) -> Bool {
  latest = spot.attempts.last() else return false
  sent = after.breaks.get(latest.break_name) else return false
  spot.attempts.size == was.attempts.size + 1
    and was.is_owed()
    and not before.breaks.has(latest.break_name)
    and sent.lineup.entries.any(it => it.spot == id)
}

// An attempt that's still to come has only followed the list that it's in to a new time.
fn moves_with_its_break(
  before: State,
  after: State,
  id: SpotId,
  was: Spot,
  spot: Spot,
  now: Moment,
) -> Bool {
  latest = was.attempts.last() else return false
  sent = before.breaks.get(latest.break_name) else return false
  moved = after.breaks.get(latest.break_name) else return false
  latest.span.start >= now
    and moved.span != sent.span
    and moved.lineup.entries.any(it => it.spot == id)
    and spot.is_moved(was, moved.span)
}

// Whether a change leaves rivals side by side in a break that's still to come. Once it has
// started, a report only says what happened.
pub fn brings_rivals_together(before: State, after: State, break_name: Name, now: Moment) -> Bool {
  sent = before.breaks.get(break_name) else return false
  now < sent.span.start
    and lineups.has_rivals_side_by_side(after.left_to_play(break_name, sent.lineup))
    and not lineups.has_rivals_side_by_side(before.left_to_play(break_name, sent.lineup))
}

fn State.left_to_play(self, break_name: Name, lineup: Lineup) -> List<Entry> {
  lineup.entries.filter(it => @attempt(break_name, it.spot).outcome is none)
}

pub fn State.zone(self) -> Zone {
  tzdata.load(@zone_name) else panic("main only saves the name of a known zone")
}

pub fn State.date_at(self, now: Moment) -> time.Date { @zone().to_local(now).date }

// The lookups below are for keys that came from the tables, and not from a client.

pub fn State.contract(self, name: Name) -> Contract {
  @contracts.get(name) else panic("a contract is never removed")
}

pub fn State.spot(self, id: SpotId) -> Spot { @spots.get(id) else panic("a spot is never removed") }

pub fn State.attempt(self, break_name: Name, id: SpotId) -> Attempt {
  spot = @spot(id)
  spot.attempts.first_where(it => it.break_name == break_name)
    else panic("each spot in a break's list has an attempt there")
}
