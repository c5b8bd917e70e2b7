// What's proved of the saved data. A new server's state is valid, and `State.rules` has every
// change prove that it stays so. None of this runs.
import ./state { Day, DayKey, State }
import ./totals { Measure }

pub spec fn is_valid(state: State) -> Bool { ledgers_agree(state) }

pub proof fn new_state_is_valid() { claim is_valid(State {}) }

// Each tanker's ledger has the totals of all of its reports.
pub spec fn ledgers_agree(state: State) -> Bool {
  every tanker: Text {
    (state.ledgers.row(tanker)?.collected else 0) == total_of(state, :collected_by(tanker))
      and (state.ledgers.row(tanker)?.delivered else 0) == total_of(state, :delivered_by(tanker))
  }
}

pub spec fn total_of(state: State, measure: Measure) -> Int {
  totals.total(state.days.contents(), measure)
}

pub spec fn day_of(state: State, key: DayKey) -> Day { state.days.row(key) else Day {} }

// `day` is the stored one, apart from its plan and the time that it's planned from.
pub spec fn is_stored(state: State, key: DayKey, day: Day) -> Bool {
  identical(day.reports, day_of(state, key).reports)
}

// What planning some days again may do. It leaves the facts alone, and breaks nothing.
pub spec fn is_revision(before: State, after: State) -> Bool {
  identical(after.ledgers, before.ledgers)
    and every key: DayKey {
      identical(day_of(after, key).reports, day_of(before, key).reports)
    }
    and if ledgers_agree(before) { ledgers_agree(after) }
}
