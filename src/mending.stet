// Mends the plans when the facts under them change. A job that no longer fits is put off, which
// gives it back to the office.
import json { Json }
import ./hours { Now }
import ./invariants { is_revision, is_safe }
import ./lateness
import ./plan { Plan }
import ./retracing
import ./revisions
import ./rounds
import ./schedule { Planner }
import ./settling
import ./state { DayKey, State }

// The reply to a change of the facts. `late` has the jobs whose late minutes grew, by date, tanker
// and order of visit.
pub data Outcome is Json { put_off: List<Text>, late: List<Text> }

// For after a change to a tanker, a plant or a travel time.
pub fn mend_upcoming(edit state: State, now: Now) -> Outcome {
  claim is_revision(old state, state)
  claim every key: DayKey { key.date < now.date or is_safe(state, key) }

  var planner = Planner(state, now)
  before = copy state
  keys = state.days_from(now.date)
  put_off = mend(edit planner, edit state, keys)
  Outcome { put_off, late: keys.flat_map(key => lateness.grown(before, state, key)) }
}

// A plan whose stops can still be made keeps them, since its driver may have seen it, unless that
// would make a visit later for its window. This finishes the change, for today as well as `keys`.
pub fn mend(edit planner: Planner, edit state: State, keys: [DayKey]) -> List<Text> {
  claim is_revision(old state, state)
  claim every key in keys { is_safe(state, key) }

  // The plans that fail are all set aside first, so that none holds an allowance that it can't use.
  (before, today) = (copy state, planner.now.date)
  var set_aside = List<(DayKey, Plan?)>(), put_off = List<Text>()
  for done, key in keys {
    invariant every mended in keys[..done] { is_safe(state, mended) }

    day = state.day(key)
    if day.is_stuck() {
      rounds.keep_round(edit planner, edit state, key, day.plan)
    } else if not revisions.keep_stops(edit planner, edit state, key, day.plan) {
      state.set_plan(key, none)
      set_aside.push((key, day.plan))
    }

    if state.day(key).plan != day.plan { keep_homecoming(edit planner, edit state, key) }
  }

  if not set_aside.is_empty() { allow_rerouting_where_stops_fail(edit planner, before) }

  // A cut falls on the stuck tankers' shares first.
  state = rounds.without_rounds(state, today)
  failed = revisions.keep_each(edit planner, edit state, set_aside)
  rounds.keep_rounds(edit planner, edit state, before, today)
  for (key, earlier) in failed {
    revisions.replan(edit planner, edit state, key, :present, earlier)
  }

  slipped = keys.filter(key => {
    not failed.any(((other, _)) => other == key)
      and not lateness.grown(before, state, key).is_empty()
  })

  // These go last, so that being less late takes no allowance that a job or a whole load needs.
  if not slipped.is_empty() {
    put_off.append(settling.settle(edit planner, edit state, today))
  }

  for key in slipped {
    revisions.replan(edit planner, edit state, key, :unchanged, state.day(key).plan)
  }

  // A day that only slipped can keep its stops, so it has left no job out.
  for date in Set.of([today] + failed.map(((key, _)) => key.date)) {
    put_off.append(settling.finish(edit planner, edit state, date))
  }

  put_off
}

// For a day whose times have just changed. If its tanker had gone home, its finish stands.
fn keep_homecoming(edit planner: Planner, edit state: State, key: DayKey) {
  claim is_revision(old state, state)

  home = planner.whereabouts.homecoming(key) else return
  found = planner.best_plan(state, key, home, [], state.day(key).plan)
  revisions.adopt(planner, edit state, key, home, found)
}

// When several plans need more of an allowance than there is, any of them may be rerouted,
// whichever happens to keep its stops.
fn allow_rerouting_where_stops_fail(edit planner: Planner, state: State) {
  for (key, day) in state.days_on(planner.now.date) {
    if day.load == 0 or day.is_stuck() { continue }
    problem = planner.problem(state, key, :unchanged, day.jobs)
    if retracing.same_stops(problem, day.jobs, day.plan) is none { planner.allow_rerouting(key) }
  }
}
