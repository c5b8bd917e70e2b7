// Gives one day its plan, either by keeping the stops that it had or by planning it again.
//
// Nothing here puts a job off. One that a new plan leaves out stays on its day until the
// change ends, in settling.stet.
import ./invariants { day_of, is_revision, is_safe, is_stored, may_adopt, only_puts_off }
import ./loads
import ./plan { Plan }
import ./retracing { Amounts }
import ./rounds
import ./schedule { Planner }
import ./starts { Start }
import ./state { Day, DayKey, State }

// Gives the day the stops of `earlier` that it still needs, which leaves out any job that plan
// didn't have. Returns false if they can't be made.
pub fn keep_stops(
  edit planner: Planner,
  edit state: State,
  key: DayKey,
  earlier: Plan?,
  amounts: Amounts = :most_that_fits,
) -> Bool {
  claim is_revision(old state, state)
  claim if result { is_safe(state, key) }
  claim every other: DayKey { is_stored(state, other, day_of(old state, other)) }

  if earlier is none { return false }
  jobs = state.day(key).jobs
  problem = planner.problem(state, key, :unchanged, jobs)
  kept = retracing.same_stops(problem, jobs, earlier, amounts) else return false
  state.set_plan(key, kept)
  true
}

// `keep_stops` for each day in turn. Returns those whose stops can't be made.
pub fn keep_each(
  edit planner: Planner,
  edit state: State,
  set_aside: [(DayKey, Plan?)],
) -> List<(DayKey, Plan?)> {
  claim is_revision(old state, state)
  claim only_puts_off(old state, state, [])
  claim every key: DayKey { is_stored(state, key, day_of(old state, key)) }

  var failed = List<(DayKey, Plan?)>()
  for (key, earlier) in set_aside {
    if not keep_stops(edit planner, edit state, key, earlier) { failed.push((key, earlier)) }
  }

  failed
}

// Gives the day a new plan from `start`, or the stops of `earlier` if the search can't do as well.
// A day that has passed needs no plan.
pub fn replan(edit planner: Planner, edit state: State, key: DayKey, start: Start, earlier: Plan?) {
  claim is_revision(old state, state)
  claim only_puts_off(old state, state, [])

  if key.date < planner.now.date { return state.set_plan(key, none) }
  day = state.day(key)
  var found = planner.best_plan(state, key, start, day.jobs, earlier)
  if found?.jobs() == day.jobs { return adopt(planner, edit state, key, start, found) }

  // No load is stuck, and no job is put off, for the sake of a stuck tanker's share.
  before = copy state
  if rounds.has_any(state, key.date) {
    unshared = rounds.without_rounds(state, key.date)
    roomier = planner.best_plan(unshared, key, start, day.jobs, earlier)
    if found is none or not Set.of(jobs_of(found)).has_all(Set.of(jobs_of(roomier))) {
      state = unshared
      found = roomier
    }
  }

  if found is none and day.load > 0 {
    emptying = loads.make_room(edit planner, edit state, key, start, earlier)

    // The search could miss the way that the room was made for.
    found = planner.best_plan(state, key, start, day.jobs, earlier)
    if found is none and emptying is not none {
      found = planner.best_plan(state, key, start, day.jobs, earlier: emptying)
    }
  }

  adopt(planner, edit state, key, start, found)
  rounds.keep_rounds(edit planner, edit state, before, key.date)
}

pub fn jobs_of(found: Plan?) -> List<Text> { found?.jobs() else [] }

// Stores a plan that was made from `start`.
pub fn adopt(planner: Planner, edit state: State, key: DayKey, start: Start, found: Plan?) {
  proved require if found is some(plan) {
    may_adopt(state, key, day_of(state, key).load, day_of(state, key).jobs, plan)
  }

  claim is_revision(old state, state)
  claim every other: DayKey { is_stored(state, other, day_of(old state, other)) }

  state.put_day(key, Day { ..planner.whereabouts.day_from(state, key, start), plan: found })
}
