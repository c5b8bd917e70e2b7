// Finds room for the jobs that a withdrawal gives back. The other tankers may unload less at one
// plant and more at another, but only at the stops that are on their sheets.
import ./invariants { day_of, is_revision, is_stored }
import ./plan { Plan, Problem }
import ./revisions
import ./rounds
import ./schedule { Planner }
import ./search
import ./shares { Route }
import ./state { DayKey, State }

// How many searches may go to splitting room that several plants could each offer, but not at once.
const max_retries = 100

// For a day that has no plan, and had the plan `earlier`. Gives it one, if the others can make room
// for a job that it couldn't have otherwise.
pub fn shift_shares(edit planner: Planner, edit state: State, key: DayKey, earlier: Plan?) {
  claim is_revision(old state, state)
  claim every other: DayKey { is_stored(state, other, day_of(old state, other)) }

  var trial = rounds.without_rounds(state, key.date)
  day = trial.day(key)
  problem = planner.problem(trial, key, :unchanged, day.jobs)
  fitting = search.best_revision(problem, day.jobs, earlier)?.jobs() else []
  if fitting == day.jobs { return }

  var sheets = List<(DayKey, Plan)>(), routes = List<Route>()
  for (other, its) in trial.days_on(key.date) {
    plan = its.plan else continue
    sheets.push((other, plan))
    routes.push(Route.of(trial.tanker(other).capacity_liters, its.load, plan))
  }

  (own, shared) = fit_more(problem, routes, day.jobs, fitting) else return
  var changed: List<(DayKey, Plan)> = [(key, shared[routes.size].applied_to(own))]
  for at, (other, plan) in sheets {
    invariant every each: DayKey { is_stored(trial, each, day_of(state, each)) }

    if shared[at] == routes[at] { continue }
    changed.push((other, shared[at].applied_to(plan)))
    trial.set_plan(other, none)
  }

  for (other, plan) in changed {
    invariant every each: DayKey { is_stored(trial, each, day_of(state, each)) }

    if not revisions.keep_stops(edit planner, edit trial, other, plan, :no_more_than_before) {
      return
    }
  }

  rounds.keep_rounds(edit planner, edit trial, state, key.date)
  state = trial
}

// A plan for `fitting` and each other job that there can be room for, in turn. It comes with the
// others' routes as they'd then be, followed by its own. Returns none if no job can be added.
fn fit_more(
  problem: Problem,
  others: [Route],
  jobs: [Text],
  fitting: [Text],
) -> (Plan, List<Route>)? {
  var best: (Plan, List<Route>)? = none, kept = Set.of(fitting), retries = 0
  for job in jobs {
    if kept.has(job) { continue }
    wanted = jobs.filter(id => id == job or kept.has(id))

    // The first search supposes that each plant can offer all that could be freed there. If its
    // plan needs the same room twice, the next ones fix what one of its plants is to offer.
    var to_try: List<Map<Text, Int>> = [Map()]
    while to_try.pop() is some(fixed) {
      rooms = most_room(problem, others, fixed)
      found = search.best_plan(problem.with_rooms(rooms), wanted) else continue
      if found.jobs() != wanted { continue }
      own = Route.of(problem.capacity, problem.aboard, found).without_shares()
      shared = shares.share(others + [own], problem.rooms())
      if shared[others.size].ends_empty() {
        best = (found, shared)
        kept.add(job)
        break
      }

      for plant, room in rooms {
        used = found.stops.sum(stop => stop.liters_for(plant))
        if used == 0 or fixed.has(plant) { continue }
        for liters in Set.of([room, used]) {
          if retries == max_retries { break }
          var next = copy fixed
          next[plant] = liters
          to_try.push(next)
          retries += 1
        }
      }
    }
  }

  best
}

// The most that each plant could offer, once those in `fixed` have offered just that much.
fn most_room(problem: Problem, others: [Route], fixed: Map<Text, Int>) -> Map<Text, Int> {
  needed = problem.aboard + problem.visits.values().sum(visit => visit.liters)
  var routes = others + fixed.map((plant, liters) => Route.for_load(liters, [plant]))
  free = problem.rooms()
  var rooms = copy fixed
  for plant, _ in free {
    if fixed.has(plant) { continue }
    routes.push(Route.for_load(needed, [plant]))
    shared = shares.share(routes, free)
    _ = routes.pop()
    rooms[plant] = shared[others.size..].sum(route => route.unloaded()) - fixed.values().sum()
  }

  rooms
}
