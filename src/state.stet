// The saved tables and their indexes. state_rules has the rules on changing them.
import time
import tzdata
import zone { Zone }
import server/saved_state
import server/store
import ./airtime { Span }
import ./contracts { Terms }
import ./lineups { Entry, Lineup }
import ./names { Name, SpotId }
import ./spots { Attempt, Spot }
import ./state_rules

pub data Contract {
  terms: Terms,
  position: Size,  // how many contracts were queued before it
  is_canceled: Bool = false,
}

// A canceled contract is left out, so its spots are neither sent nor listed as unplaced.
pub data ContractIndexes { last_day: store.Index<(time.Date, Name)> }

pub ContractIndexes is store.Indexes<Name, Contract> {
  fn add_keys(edit self, name: Name, contract: Contract) {
    if not contract.is_canceled { @last_day.add((contract.terms.campaign.last_day, name)) }
  }
}

// A Name here is the spot's contract, and a Moment is the start of a break.
pub data SpotIndexes {
  owed: store.Index<Name>,
  unsent: store.Index<Name>,
  unreported: store.Index<SpotId>,
  // the spots that need a make-good, and may have one
  awaiting_make_good: store.Index<(Name, Moment)>,  // missed or clipped, and may be sent again
  clipped_too_often: store.Index<Name>,             // owed, but never sent again
  on_air_at: store.Index<(Name, Moment)>,           // each attempt that wasn't wholly missed
}

pub SpotIndexes is store.Indexes<SpotId, Spot> {
  fn add_keys(edit self, id: SpotId, spot: Spot) {
    if spot.is_owed() { @owed.add(id.contract) }
    match spot.stage() {
      :unsent => @unsent.add(id.contract)
      :fell_short(_) if spot.is_clipped_too_often() => @clipped_too_often.add(id.contract)
      :fell_short(span) => @awaiting_make_good.add((id.contract, span.start))
      :unreported(_) => @unreported.add(id)
      :aired => {}
    }

    add_airings(edit @on_air_at, id.contract, spot.attempts)
  }
}

// The loop is kept out of `add_keys`, so that proofs can read which other keys that adds.
fn add_airings(edit index: store.Index<(Name, Moment)>, contract: Name, attempts: [Attempt]) {
  claim every it in attempts {
    if it.may_have_aired() { index.has((contract, it.span.start)) }
  }

  for attempt in attempts {
    if attempt.may_have_aired() { index.add((contract, attempt.span.start)) }
  }
}

pub type SpotTable = store.Table<SpotId, Spot, store.InMemory, SpotIndexes>

pub data Break { span: Span, lineup: Lineup } where lineup.break_length == span.length

pub data BreakIndexes { start: store.Index<Moment> }

pub BreakIndexes is store.Indexes<Name, Break> {
  fn add_keys(edit self, _name: Name, sent: Break) { @start.add(sent.span.start) }
}

pub data State {
  zone_name: Text = "UTC",  // the channel's clock, which contracts' dates and hours refer to
  contracts: store.Table<Name, Contract, store.InMemory, ContractIndexes> = store.Table(),
  spots: SpotTable = store.Table(),
  breaks: store.Table<Name, Break, store.InMemory, BreakIndexes> = store.Table(),

  // Each start that a break has moved from. They're not in its row, since there may be any number.
  left_starts: store.Table<(Name, Moment), ()> = store.Table(),
}

pub State is store.Tables

pub const database = saved_state.Database<State>.new()

pub State is saved_state.Stored {
  // Each rule is proved for every command, including any added later, and checked at every save.
  fn rules(before: State, after: State, edit tx: saved_state.Tx) {
    // Contracts
    state_rules.terms_are_fixed(before, after, edit tx)
    state_rules.zone_is_fixed(before, after, edit tx)
    state_rules.spots_are_queued(before, after, edit tx)
    state_rules.spots_are_bought(before, after, edit tx)
    state_rules.cancels_are_in_time(before, after, edit tx)

    // Breaks. The last isn't checked at a save, since it ranges over every spot and every break.
    state_rules.lists_are_fixed(before, after, edit tx)
    state_rules.moves_are_in_time(before, after, edit tx)
    state_rules.moves_never_return(before, after, edit tx)
    state_rules.starts_are_left(before, after, edit tx)
    state_rules.lists_are_ahead(before, after, edit tx)
    state_rules.lists_come_singly(before, after, edit tx)
    if not tx.skips_proof {
      proved require every name: Name { state_rules.list_is_allowed(before, after, name) }
    }

    // Spots
    state_rules.histories_are_kept(before, after, edit tx)
    state_rules.sends_are_listed(before, after, edit tx)
    state_rules.make_goods_end(before, after, edit tx)
    state_rules.lists_are_recorded(before, after, edit tx)
    state_rules.rivals_stay_apart(before, after, edit tx)
  }
}

// Whether a change leaves rivals side by side in a break that's still to come. Once it has
// started, a report only says what happened.
pub fn brings_rivals_together(before: State, after: State, break_name: Name, now: Moment) -> Bool {
  sent = before.breaks.get(break_name) else return false
  now < sent.span.start
    and lineups.has_rivals_side_by_side(after.left_to_play(break_name, sent.lineup))
    and not lineups.has_rivals_side_by_side(before.left_to_play(break_name, sent.lineup))
}

fn State.left_to_play(self, break_name: Name, lineup: Lineup) -> List<Entry> {
  lineup.entries.filter(it => @attempt(break_name, it.spot).outcome is none)
}

pub fn State.zone(self) -> Zone {
  tzdata.load(@zone_name) else panic("main only saves the name of a known zone")
}

pub fn State.date_at(self, now: Moment) -> time.Date { @zone().to_local(now).date }

// The lookups below are for keys that came from the tables, and not from a client.

pub fn State.contract(self, name: Name) -> Contract {
  @contracts.get(name) else panic("a contract is never removed")
}

pub fn State.spot(self, id: SpotId) -> Spot { @spots.get(id) else panic("a spot is never removed") }

pub fn State.attempt(self, break_name: Name, id: SpotId) -> Attempt {
  spot = @spot(id)
  spot.attempts.first_where(it => it.break_name == break_name)
    else panic("each spot in a break's list has an attempt there")
}
