// A stuck tanker makes a round of the plants, and unloads what they can take. Its share of their
// allowances is whatever the other plans and the deliveries leave.
import time { Date }
import ./invariants { day_of, is_revision, is_safe, is_stored, only_puts_off }
import ./plan { Plan }
import ./retracing
import ./revisions
import ./schedule { Planner }
import ./search
import ./starts { Start }
import ./state { DayKey, State }

// The driver may be on the way to the plants of `earlier`, so that round stands unless a new one,
// from `start`, is better. Returns true if one is.
pub fn improve(
  edit planner: Planner,
  edit state: State,
  key: DayKey,
  start: Start,
  earlier: Plan?,
) -> Bool {
  claim is_revision(old state, state)
  claim only_puts_off(old state, state, [])

  fresh = search.best_round(planner.problem(state, key, start, []))
  if retracing.same_round(planner.problem(state, key, :unchanged, []), earlier) is some(kept)
      and not (fresh is some(round) and cost(round) < cost(kept)) {
    state.set_plan(key, kept)
    return false
  }

  revisions.adopt(planner, edit state, key, start, fresh)
  fresh is not none
}

fn cost(round: Plan) -> (Int, Int, Int) { (round.change(), round.finish, round.driving) }

pub fn has_any(state: State, date: Date) -> Bool {
  state.stuck_on(date).any(key => state.day(key).plan is not none)
}

// The state as it would be if the date's stuck tankers unloaded nothing.
pub fn without_rounds(state: State, date: Date) -> State {
  claim is_revision(state, result)
  claim every key: DayKey { is_stored(result, key, day_of(state, key)) }
  claim identical(result.jobs, state.jobs)

  var trial = copy state
  for key in state.stuck_on(date) { trial.set_plan(key, none) }
  trial
}

// Gives each tanker that's still stuck what's left of the share that it had in `earlier`.
pub fn keep_rounds(edit planner: Planner, edit state: State, earlier: State, date: Date) {
  claim is_revision(old state, state)
  claim every key: DayKey { is_stored(state, key, day_of(old state, key)) }

  for key in earlier.stuck_on(date) {
    if state.day(key).is_stuck() {
      keep_round(edit planner, edit state, key, earlier.day(key).plan)
    }
  }
}

// Gives the day as much of the round `earlier` as the plants still have room for.
pub fn keep_round(edit planner: Planner, edit state: State, key: DayKey, earlier: Plan?) {
  claim is_revision(old state, state) and is_safe(state, key)
  claim every other: DayKey { is_stored(state, other, day_of(old state, other)) }

  round = earlier else return state.set_plan(key, none)
  problem = planner.problem(state, key, :unchanged, [])
  state.set_plan(key, retracing.same_round(problem, round, :no_more_than_before))
}
