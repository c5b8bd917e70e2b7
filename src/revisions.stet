// Mends the plans when the facts under them change. A job that no longer fits is put off, which
// gives it back to the office. These functions return the ids of the jobs that they put off.
import json { Json }
import time { Date }
import server/http
import ./hours { Now }
import ./plan { drive, Plan }
import ./schedule { Planner }
import ./search
import ./state { Day, DayKey, State }

// For after a change to a tanker, a plant or a travel time.
pub fn mend_upcoming(edit state: State, now: Now) -> List<Text> {
  var planner = Planner(state, now), put_off = List<Text>()
  for key in state.days_from(now.date) { put_off.append(mend(edit planner, edit state, key)) }
  put_off
}

// Plans today from what each tanker really has aboard, where it was planned from another load. This
// doesn't look at the time of day, so a read shows just what the next write will save.
pub fn carry_over(edit state: State, today: Date) {
  keys = state.tankers.all().keys().map(tanker => DayKey { date: today, tanker })
  stale = keys.filter(key => state.day(key).load != state.ledger(key.tanker).aboard)
  if stale.is_empty() { return }

  var planner = Planner(state, Now { date: today, minute: 0 })
  for key in stale {
    day = Day { ..state.day(key), load: state.ledger(key.tanker).aboard }
    _ = replan(edit planner, edit state, key, day)
  }
}

// A plan whose tasks can still be done keeps them, with new times, since its driver may have seen
// it.
pub fn mend(edit planner: Planner, edit state: State, key: DayKey) -> List<Text> {
  day = state.day(key)
  if day.plan is some(old_plan)
      and drive(planner.problem(state, key, day, day.jobs), old_plan.tasks()) is some(kept) {
    return settle(edit state, key, day, kept)
  }

  replan(edit planner, edit state, key, planner.as_of_now(state, key))
}

// Stores `day` with a new plan. A day that has passed needs none, and keeps the jobs that it
// missed.
pub fn replan(edit planner: Planner, edit state: State, key: DayKey, day: Day) -> List<Text> {
  if key.date < planner.now.date {
    state.put_day(key, Day { ..day, plan: none })
    return []
  }

  found = search.best_plan(planner.problem(state, key, day, day.jobs), day.jobs)
  settle(edit state, key, day, found)
}

fn settle(edit state: State, key: DayKey, day: Day, found: Plan?) -> List<Text> {
  jobs = found?.jobs() else []
  put_off = day.jobs.filter(id => not jobs.has(id))
  for id in put_off { state.set_status(id, :put_off(key)) }
  state.put_day(key, Day { ..day, jobs, plan: found })
  put_off
}

// Takes a job off its day, if it's on one.
pub fn unbook(edit planner: Planner, edit state: State, id: Str) {
  :booked(key) = state.job(id).status else return
  day = state.day(key)
  state.set_status(id, :waiting)
  _ = replan(edit planner, edit state, key, Day { ..day, jobs: day.jobs.filter(job => job != id) })
}

// The reply to a change of the facts.
data Outcome is Json { put_off: List<Text> }

pub fn mend_and_respond(edit state: State, now: Now) -> http.Response {
  http.json_of(200, Outcome { put_off: mend_upcoming(edit state, now) })
}
