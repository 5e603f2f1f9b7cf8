// The searches of the tables' indexes that filling a break relies on. They claim to miss no row.
// Their steps tell the prover how a range's bounds compare with the keys in it.
import time
import server/store
import ./airtime { Day }
import ./names { Name, SpotId }
import ./spots { Spot }
import ./state { Break, Contract, State }

pub spec fn is_open(state: State, name: Name, day: time.Date) -> Bool {
  state.contracts.row(name) is some(contract)
    and not contract.is_canceled
    and day <= contract.terms.campaign.last_day
}

pub type ContractWalk = store.Iter<Name, Contract, store.InMemory, store.ByIndex<(time.Date, Name)>>

// The contracts that aren't canceled, and whose campaigns haven't ended by this day. They come by
// last day, and then by name.
pub fn open_contracts(state: State, day: time.Date) -> ContractWalk {
  state.contracts.all_by(it => it.last_day).from(day)
}

pub fn open_contract_names(state: State, day: time.Date) -> List<Name> {
  claim result.all_distinct(name => name)
  claim every name: Name { result.has(name) == is_open(state, name, day) }

  found = contracts_from(state, day)
  prove every name: Name { found.has(name) == is_open(state, name, day) } by {
    if state.contracts.row(name) is some(contract) {
      keys_are_in_date_order(contract.terms.campaign.last_day, name, day)
    }
  }

  // An index gives a row once for each of its keys. The Set shows the proof that it's only once.
  Set.of(found).keys()
}

fn contracts_from(state: State, day: time.Date) -> List<Name> {
  claim every name: Name {
    if has_key_from(state, name, day) { result.has(name) }
  }

  claim every name in result { has_key_from(state, name, day) }

  open_contracts(state, day).keys()
}

spec fn has_key_from(state: State, name: Name, day: time.Date) -> Bool {
  state.contracts.row(name) is some(contract)
    and not contract.is_canceled
    and not is_key_before(contract.terms.campaign.last_day, name, day)
}

spec fn is_key_before(last_day: time.Date, name: Name, day: time.Date) -> Bool {
  bound: store.Prefix<(time.Date, Name)> = day
  bound.follows((last_day, name))
}

proof fn keys_are_in_date_order(last_day: time.Date, name: Name, day: time.Date) {
  claim is_key_before(last_day, name, day) == (last_day < day)
}

// Of the contract's spots up to number `last` that await a make-good, the one that was missed or
// clipped earliest.
pub fn first_make_good(state: State, contract: Name, last: Int) -> SpotId? {
  claim if result is some(id) {
    id.contract == contract and id.number <= last and awaits_make_good(state, id)
  }

  claim every id: SpotId {
    if id.contract == contract and id.number <= last and awaits_make_good(state, id) {
      result is not none
    }
  }

  own: store.Prefix<(Name, Moment)> = contract
  prove every name: Name, at: Moment { own.covers((name, at)) == (name == contract) }

  earliest = try state.spots.all_by(it => it.awaiting_make_good).under(own).limit(1).keys().first()
  if earliest.number <= last { return earliest }

  // It was taken back from a later day's break, which is rare enough to look through the rest.
  waiting = state.spots.all_by(it => it.awaiting_make_good).under(own).keys()
  waiting.first_where(id => id.number <= last)
}

// The spot is known to have aired for less than its length in the last break that it was sent to,
// and hasn't been clipped three times.
pub spec fn awaits_make_good(state: State, id: SpotId) -> Bool {
  spot = state.spots.row(id) else return false
  latest = spot.attempts.last() else return false
  latest.outcome is some(outcome) and outcome.seconds < spot.length and spot.times_clipped() < 3
}

// Of the contract's spots up to number `last`, the first that's never been sent.
pub fn first_unsent(state: State, contract: Name, last: Int) -> SpotId? {
  claim if result is some(id) {
    id.contract == contract and id.number <= last and is_unsent(state, id)
  }

  claim every id: SpotId {
    if id.contract == contract and id.number <= last and is_unsent(state, id) { result is not none }
  }

  lowest = try state.spots.all_with_key(it => it.unsent, contract).limit(1).keys().first()
  if lowest.number <= last { lowest } else { none }
}

pub spec fn is_unsent(state: State, id: SpotId) -> Bool {
  state.spots.row(id) is some(spot) and spot.attempts.is_empty()
}

// The contract's spots that have aired, or may yet, in a break that starts within these times.
pub fn spots_on_air(
  state: State,
  contract: Name,
  first: Moment,
  last: Moment,
) -> List<(SpotId, Spot)> {
  claim every id: SpotId, i: Size {
    if id.contract == contract
        and state.spots.row(id) is some(spot)
        and spot.attempts.get(i) is some(attempt)
        and attempt.may_have_aired()
        and first <= attempt.span.start <= last {
      result.has((id, spot))
    }
  }

  claim every (id, spot) in result { id.contract == contract and state.spots.row(id) == spot }

  low: store.Prefix<(Name, Moment)> = (contract, first)
  high: store.Prefix<(Name, Moment)> = (contract, last)
  prove every at: Moment {
    if first <= at { not low.follows((contract, at)) }
  }

  prove every at: Moment {
    if at <= last { high.follows((contract, at)) or high.covers((contract, at)) }
  }

  rows = state.spots.all_by(it => it.on_air_at).from(low).through(high).to_list()
  prove every id: SpotId, i: Size {
    if id.contract == contract
        and state.spots.row(id) is some(spot)
        and spot.attempts.get(i) is some(attempt)
        and attempt.may_have_aired()
        and first <= attempt.span.start <= last {
      rows.map(row => row.0).has(id)
    }
  }

  // The range has no other contract's spots, but a proof can't tell that of this index.
  rows.filter(row => row.0.contract == contract)
}

// A spot, and a position in its attempts.
pub data AttemptId { spot: SpotId, index: Size }

// The contract's attempts that count toward this day's limit, apart from any in a moving break.
pub fn attempts_on(state: State, contract: Name, day: Day, moving: Name?) -> Set<AttemptId> {
  claim every id: AttemptId {
    result.has(id) == (id.spot.contract == contract and counts_on(state, id, day, moving))
  }

  rows = spots_on_air(state, contract, day.start, day.end)

  // A spot is found once for each of its attempts, so a list would have some of them twice.
  var attempts = Set<AttemptId>()
  for done, (id, spot) in rows {
    invariant every it: AttemptId {
      attempts.has(it)
        == (rows[..done].any(row => row.0 == it.spot) and counts_on(state, it, day, moving))
    }

    for index, attempt in spot.attempts {
      invariant every it: AttemptId {
        attempts.has(it)
          == ((rows[..done].any(row => row.0 == it.spot) or (it.spot == id and it.index < index))
            and counts_on(state, it, day, moving))
      }

      if attempt.counts_against(moving) and day.start <= attempt.span.start < day.end {
        attempts.add(AttemptId { spot: id, index })
      }
    }
  }

  attempts
}

// The attempt's break starts on this day and isn't moving, and it isn't known to have been wholly
// missed.
pub spec fn counts_on(state: State, id: AttemptId, day: Day, moving: Name?) -> Bool {
  attempt = state.spots.row(id.spot)?.attempts.get(id.index) else return false
  attempt.break_name != moving
    and attempt.outcome?.seconds != 0
    and day.start <= attempt.span.start < day.end
}

pub fn breaks_starting(state: State, first: Moment, last: Moment) -> List<(Name, Break)> {
  claim every (name, sent) in result { state.breaks.row(name) == sent and sent.span.start <= last }
  claim every name: Name {
    if state.breaks.row(name) is some(sent) and first <= sent.span.start <= last {
      result.has((name, sent))
    }
  }

  state.breaks.all_by(it => it.start).from(first).through(last).to_list()
}
