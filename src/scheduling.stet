// Chooses the spots for a new break.
import ./airtime { LocalSpan }
import ./breaches
import ./lineups { Entry, Lineup }
import ./lookups { awaits_make_good, is_open, is_unsent }
import ./names { Name, SpotId, SpotNumber }
import ./neighbors { has_close_rival }
import ./state { State }

data Candidate { entry: Entry, urgency: Urgency }

// The lowest goes first. A make-good doesn't push out a spot whose contract has less time left.
data Urgency { time_left: Int, is_first_attempt: Bool, position: Size }

Urgency is Ordered

pub fn plan(state: State, local: LocalSpan) -> Lineup {
  claim result.break_length == local.span.length
  claim honors_contracts(state, local, result.entries)
  claim every entry in result.entries { not has_close_rival(state, local.span, entry, none) }

  // A saved spot that may go is only passed over for a close rival, or for want of a place.
  claim every owed: Entry {
    if may_go(state, local, owed) and not has_close_rival(state, local.span, owed, none) {
      result.entries.any(it => takes_turn_of(state, it.spot, owed.spot))
        or result.has_no_place_for(owed)
    }
  }

  close = neighbors.close_entries(state, local.span, none)
  lineups.fill(
    local.span.length,
    offers(state, local).filter(it => not lineups.has_rival_of(close, it)),
  )
}

// What each contract offers the break, with the most urgent first.
fn offers(state: State, local: LocalSpan) -> List<Entry> {
  claim every entry in result { may_go(state, local, entry) }
  claim result.all_distinct(it => it.spot.contract)
  claim every owed: Entry {
    if may_go(state, local, owed) { result.any(it => takes_turn_of(state, it.spot, owed.spot)) }
  }

  not_ended = lookups.open_contract_names(state, local.day.date)
  candidates = not_ended.filter_map(name => candidate(state, name, local))
  prove candidates.all_distinct(it => it.entry.spot.contract)
  prove every owed: Entry {
    if may_go(state, local, owed) {
      candidates.any(it => takes_turn_of(state, it.entry.spot, owed.spot))
    }
  } by {
    // The spot's contract is among those that were asked.
    prove not_ended.has(owed.spot.contract)

    // It made an offer.
    prove candidate(state, owed.spot.contract, local) is some(it) and candidates.has(it)
  }

  candidates.sorted_by(it => it.urgency).map(it => it.entry)
}

// It's the same for a make-good as for a first attempt. Two of a contract's spots in one break
// would have no spacing at all.
pub spec fn honors_contracts(state: State, local: LocalSpan, entries: [Entry]) -> Bool {
  entries.all(entry => may_go(state, local, entry)) and entries.all_distinct(it => it.spot.contract)
}

// The entry is a spot that's free to go, with its contract's details, and the break is within that
// contract's terms.
spec fn may_go(state: State, local: LocalSpan, entry: Entry) -> Bool {
  name = entry.spot.contract
  terms = state.contracts.row(name)?.terms else return false
  is_open(state, name, local.day.date)
    and is_free(state, entry.spot)
    and entry.advertiser == terms.advertiser
    and entry.category == terms.category
    and entry.length == terms.length
    and breaches.is_within_terms(state, local, entry.spot, none)
}

// The spot is owed and may be sent, and no list is waiting to play it.
spec fn is_free(state: State, id: SpotId) -> Bool {
  is_unsent(state, id) or awaits_make_good(state, id)
}

// A break has one spot of a contract, and an unsent one never takes the turn of a make-good.
spec fn takes_turn_of(state: State, chosen: SpotId, owed: SpotId) -> Bool {
  chosen.contract == owed.contract and (is_unsent(state, owed) or not is_unsent(state, chosen))
}

// A contract offers a break one spot at most.
fn candidate(state: State, name: Name, local: LocalSpan) -> Candidate? {
  claim if result is some(offered) { offered.entry.spot.contract == name }
  claim if is_open(state, name, local.day.date) and result is some(offered) {
    may_go(state, local, offered.entry)
  }

  claim every owed: Entry {
    if owed.spot.contract == name and may_go(state, local, owed) {
      result is some(offered) and takes_turn_of(state, offered.entry.spot, owed.spot)
    }
  }

  contract = state.contract(name)
  terms = contract.terms
  if breaches.broken_by_time(terms, local) is not none { return none }
  number = try next_spot(state, name, terms.last_released(local.day.date))
  spot = SpotId { contract: name, number }
  if breaches.broken_by_spot(state, terms, local, spot, none) is not none { return none }

  Candidate {
    entry: Entry {
      spot,
      advertiser: terms.advertiser,
      category: terms.category,
      length: terms.length,
    },
    urgency: Urgency {
      time_left: terms.time_left(local.day.date),
      is_first_attempt: state.spot(spot).stage() is :unsent,
      position: contract.position,
    },
  }
}

// Of the spots up to number `last`, the first make-good, or else the first unsent.
fn next_spot(state: State, contract: Name, last: Int) -> SpotNumber? {
  claim if result is some(number) {
    number <= last and is_free(state, SpotId { contract, number })
  }

  claim every owed: SpotId {
    if owed.contract == contract and owed.number <= last and is_free(state, owed) {
      result is some(number) and takes_turn_of(state, SpotId { contract, number }, owed)
    }
  }

  make_good = lookups.first_make_good(state, contract, last)
  (make_good else lookups.first_unsent(state, contract, last))?.number
}
