// A later day is planned from an empty tanker, so one that begins with a load has to be planned
// again when it comes. current.stet decides when that is done, and when it's saved.
import time { Date }
import ./hours { Now }
import ./invariants { breaks_nothing, is_revision, starts_from_ledger }
import ./revisions
import ./rounds
import ./schedule { Planner }
import ./settling
import ./state { Day, DayKey, State }

// Today's days that were planned from another load than their tankers really have aboard.
pub fn stale_days(state: State, today: Date) -> List<DayKey> {
  claim every tanker: Text {
    key = DayKey { date: today, tanker }
    state.tankers.row(tanker) is none or result.has(key) or starts_from_ledger(state, key)
  }

  state.keys_on(today).filter(key => state.day(key).load != state.ledger(key.tanker).aboard)
}

// Plans today from what each tanker really has aboard, where it was planned from another load. This
// doesn't look at the time of day, so a read shows just what a write for today will save.
pub fn carry_over(edit state: State, today: Date) {
  claim breaks_nothing(old state, state)
  claim every tanker: Text {
    state.tankers.row(tanker) is none or starts_from_ledger(state, DayKey { date: today, tanker })
  }

  stale = stale_days(state, today)
  if stale.is_empty() { return }

  // Each day holds just the allowance that its real load needs, before any is planned again.
  before = copy state
  set_aside = stale.map(key => (key, state.day(key).plan))
  for done, key in stale {
    invariant breaks_nothing(old state, state)
    invariant every tanker: Text {
      other = DayKey { date: today, tanker }
      state.tankers.row(tanker) is none
        or stale[done..].has(other)
        or starts_from_ledger(state, other)
    }

    state.put_day(key, Day { ..state.day(key), load: state.ledger(key.tanker).aboard, plan: none })
  }

  spec loaded = state
  var planner = Planner(state, Now { date: today, minute: 0 })
  for key in stale { planner.allow_rerouting(key) }
  _ = revisions.keep_each(edit planner, edit state, set_aside)
  for key in stale {
    invariant is_revision(loaded, state)

    revisions.replan(edit planner, edit state, key, :unchanged, state.day(key).plan)
  }

  rounds.keep_rounds(edit planner, edit state, before, today)
  take_up_room(edit planner, edit state)
}

// Goes on until each of today's unloadings is of as much as its plant will take. Otherwise the next
// change to the facts would move liters, even if it had nothing to do with today.
fn take_up_room(edit planner: Planner, edit state: State) {
  claim is_revision(old state, state)

  today = planner.now.date
  loop {
    _ = settling.finish(edit planner, edit state, today)
    before = copy state
    plans = state.days_on(today).map(((key, day)) => (key, day.plan))
    _ = revisions.keep_each(edit planner, edit state, plans)
    if state.has_same_plans(before, today) { return }
  }
}

// Gives the days their saved loads and plans, less any job that the office has taken away. Returns
// none if the facts have changed under one of the plans.
pub fn undo_carry_over(
  edit planner: Planner,
  state: State,
  saved: State,
  keys: [DayKey],
) -> State? {
  claim if result is some(restored) { breaks_nothing(state, restored) }

  var restored = copy state
  for key in keys {
    Day { jobs, load, not_before, .. } = saved.day(key)
    open = jobs.filter(id => restored.jobs.get(id) is some(job) and job.is_open_on(key))
    restored.book_again(key, open)
    restored.put_day(key, Day { ..restored.day(key), jobs: open, plan: none, load, not_before })
  }

  for key in keys {
    was = saved.day(key)
    if was.is_stuck() {
      rounds.keep_round(edit planner, edit restored, key, was.plan)
    } else if was.plan is some(plan) {
      is_kept = revisions.keep_stops(edit planner, edit restored, key, plan, :no_more_than_before)
      if not is_kept { return none }
    }

    day = restored.day(key)
    if day.jobs == was.jobs and day != was { return none }
  }

  restored
}
