// The stored data, and the rules that every change to it has to pass.
import server/saved_state { Tx }
import server/store
import ./units { Centimeters, Name, SomeLiters }

pub const max_tankers = 50

// `min_lane_cm` is the narrowest lane that it can use. Each of its days starts and ends at `yard`.
pub data Tanker { capacity_liters: SomeLiters, min_lane_cm: Centimeters, yard: Name }

pub type State { pub tankers: store.Table<Text, Tanker> = store.Table() }
pub State is store.Tables

pub const database = saved_state.Database<State>.new()

pub State is saved_state.Stored {
  keeps_members = true

  fn rules(_before: State, after: State, edit tx: Tx) {
    State { tankers } = after  // A new table won't compile until it's listed here.

    tx.guard_rule(
      "the fleet is within its quota",
      tankers.size() <= max_tankers,
      message: "There are too many tankers.",
    )
  }
}
