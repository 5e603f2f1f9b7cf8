// The saved tables, and the rules that every change to them has to follow.
import time
import tzdata
import zone { Zone }
import server/saved_state
import server/store
import ./contracts { Terms }
import ./names { Name }

pub data Contract {
  terms: Terms,
  position: Size,  // how many contracts were queued before it
}

pub data State {
  zone_name: Text = "UTC",  // the channel's clock, which contracts' dates and hours refer to
  contracts: store.Table<Name, Contract> = store.Table(),
}

pub State is store.Tables

pub const database = saved_state.Database<State>.new()

pub State is saved_state.Stored {
  fn rules(before: State, after: State, edit tx: saved_state.Tx) {
    terms_are_fixed = after.contracts.all_changes(
      before.contracts,
      (_, earlier, later) => earlier is none or earlier?.terms == later?.terms,
    )
    tx.guard_rule("a contract's terms never change", terms_are_fixed)

    zone_is_fixed = after.zone_name == before.zone_name or before.contracts.size() == 0
    tx.guard_rule("the time zone never changes under a contract", zone_is_fixed)
  }
}

pub fn State.zone(self) -> Zone {
  tzdata.load(@zone_name) else panic("main only saves the name of a known zone")
}

pub fn State.date_at(self, now: Moment) -> time.Date { @zone().to_local(now).date }
