// Makes room at the plants for a load that's aboard, by having the other tankers give up visits.
// Each of those still has its own load to get rid of, and whether they all can mustn't depend on
// the order in which they're asked.
import time { Date }
import ./invariants { day_of, is_revision, is_stored, may_adopt, only_puts_off }
import ./plan { Plan, Problem }
import ./retracing
import ./revisions
import ./schedule { Planner }
import ./search
import ./shares { Route }
import ./starts { Start }
import ./state { Day, DayKey, State }

// A load that's already aboard has more right to an allowance than a tank that's still in the
// ground. So the other tankers give way, if that lets this one get rid of its load. Returns its
// plan for that.
pub fn make_room(
  edit planner: Planner,
  edit state: State,
  key: DayKey,
  start: Start,
  earlier: Plan?,
) -> Plan? {
  claim is_revision(old state, state)
  claim is_stored(state, key, day_of(old state, key))
  claim only_puts_off(old state, state, [])

  var waiting = copy state, displaced = List<(DayKey, Plan?)>()
  waiting.set_plan(key, none)
  bare = without_visits(edit planner, waiting, key.date)
  var trial = try with_room_for(edit planner, waiting, bare, key, start, earlier)
  others = state.days_on(key.date)
    .filter(((other, was)) => other != key and trial.day(other).plan != was.plan)

  // The plans that aren't in the way go back first, and take no more than they had.
  for (other, was) in others {
    if not revisions.keep_stops(edit planner, edit trial, other, was.plan, :no_more_than_before) {
      displaced.push((other, was.plan))
    }
  }

  for (other, _) in revisions.keep_each(edit planner, edit trial, displaced) {
    invariant is_revision(state, trial) and only_puts_off(state, trial, [])
    invariant is_stored(trial, key, day_of(state, key))

    (from, found) = give_way(edit planner, trial, other)
    revisions.adopt(planner, edit trial, other, from, found)
  }

  // Each unloading is again of as much as its plant will take.
  plans = others.map(((other, _)) => (other, trial.day(other).plan))
  _ = revisions.keep_each(edit planner, edit trial, plans)
  state = trial
  state.day(key).plan
}

// Plans the day from the present. If that's too late for its own load, the driver may well be on
// the way to a plant already, so it only loses its visits.
fn give_way(edit planner: Planner, state: State, key: DayKey) -> (Start, Plan?) {
  spec stored = day_of(state, key)
  claim if result.1 is some(found) { may_adopt(state, key, stored.load, stored.jobs, found) }

  day = state.day(key)
  if planner.best_plan(state, key, :present, day.jobs, day.plan) is some(found) {
    return (:present, found)
  }

  (:unchanged, planner.best_plan(state, key, :unchanged, [], day.plan))
}

// A day that's still waiting for a plan holds no allowance, and gets its own turn.
fn can_give_way(day: Day) -> Bool {
  not day.jobs.is_empty() and day.plan is not none and not day.is_stuck()
}

// The state as it would be if the date's tankers only got rid of what they have aboard, at the
// stops that they have.
pub fn without_visits(edit planner: Planner, state: State, date: Date) -> State {
  claim is_revision(state, result)
  claim every key: DayKey { is_stored(result, key, day_of(state, key)) }
  claim identical(result.jobs, state.jobs)

  var trial = copy state, sheets = List<(DayKey, Plan)>()
  for (key, day) in state.days_on(date) {
    if can_give_way(day) and day.plan is some(sheet) { sheets.push((key, sheet)) }
  }

  _ = unload_as_in(edit planner, edit trial, sheets)
  trial
}

// Gives each day just the unloadings of its new plan that its load needs. Returns false if some
// can't be made, and those days then have no plan.
fn unload_as_in(edit planner: Planner, edit state: State, plans: [(DayKey, Plan)]) -> Bool {
  claim is_revision(old state, state)
  claim every key: DayKey { is_stored(state, key, day_of(old state, key)) }
  claim identical(state.jobs, old state.jobs)

  var are_made = true
  for (key, _) in plans { state.set_plan(key, none) }
  for (key, plan) in plans {
    problem = planner.problem(state, key, :at(plan.start), [])
    found = retracing.same_stops(problem, [], plan, :no_more_than_before)
    if found is none { are_made = false }
    state.set_plan(key, found)
  }

  are_made
}

// Gives the day a plan that gets rid of its load in `bare`, which is `state` without its visits.
// Returns none if the plants have no room for that.
pub fn with_room_for(
  edit planner: Planner,
  state: State,
  bare: State,
  key: DayKey,
  start: Start,
  earlier: Plan?,
) -> State? {
  claim if result is some(trial) {
    is_revision(bare, trial)
      and identical(trial.jobs, bare.jobs)
      and every other: DayKey { is_stored(trial, other, day_of(bare, other)) }
  }

  var trial = copy bare
  if planner.best_plan(bare, key, start, [], earlier) is some(emptying) {
    trial.set_plan(key, emptying)
    return trial
  }

  // Moving the other loads about makes no more room in all.
  problem = planner.problem(bare, key, start, [])
  free = problem.rooms()
  if free.values().sum() < problem.aboard { return none }
  var loads: List<Load> = [Load { key, liters: problem.aboard, from_now: problem }]
  days = state.days_on(key.date)
  for (other, was) in days {
    if other == key or was.load == 0 or bare.day(other).is_stuck() { continue }
    loads.push(load_of(edit planner, bare, other, was))
  }

  // A try is a search among the plants, and each stuck tanker gets its tries in every request.
  max_tries = (20_000 / max(free.size * free.size * days.size, 1)).clamp(2, 256)
  if unload_as_in(edit planner, edit trial, try rearrange(loads, free, max_tries)) {
    trial
  } else {
    none
  }
}

// A load, and the ways that its tanker may go with it.
data Load {
  key: DayKey,
  liters: Int,
  held: Plan? = none,              // the unloadings that it has in the state without visits
  sheet: (Problem, Plan)? = none,  // it may keep any of these stops
  from_now: Problem? = none,       // or be sent another way
  to_beat: (Int, Int)? = none,     // if that has a lower `cost` than this
}

fn cost(plan: Plan) -> (Int, Int) { (plan.finish, plan.driving) }

// A tanker isn't sent out of its way to free an allowance. But one that gives up its visits may
// find that another plant is quicker, and one whose stops couldn't be made as this request found
// them has no way of its own.
fn load_of(edit planner: Planner, bare: State, key: DayKey, day: Day) -> Load {
  problem = planner.problem(bare, key, :unchanged, [])
  var load = Load {
    key,
    liters: day.load,
    held: bare.day(key).plan,
    sheet: day.plan.map(plan => (problem, plan)),
  }

  if day.jobs.is_empty() and not planner.may_reroute(key) { return load }
  from_now = planner.problem(bare, key, :present, [])
  if not planner.may_reroute(key) and load.held is some(held) {
    load.to_beat =
      retracing.same_stops(from_now, [], held, :no_more_than_before).map(plan => cost(plan))
  }

  load.from_now = from_now
  load
}

// A way to get rid of the load, if the plants had just this much room.
fn Load.plan_within(self, rooms: Map<Text, Int>) -> Plan? {
  if @sheet is some((problem, plan))
      and retracing.same_stops(problem.with_rooms(rooms), [], plan) is some(kept) {
    return kept
  }

  found = try search.best_plan((try @from_now).with_rooms(rooms), [])
  if @to_beat is some(limit) and cost(found) >= limit { none } else { found }
}

// Each plant that it could go to, with the liters that it holds there.
fn Load.route(self, plants: [Text]) -> Route {
  within_reach = plants.filter(plant => @plan_within(Map.of_pairs([(plant, @liters)])) is not none)
  var route = Route.for_load(@liters, within_reach)
  if @held is some(held) {
    for edit each in route.unloadings {
      each.liters = held.stops.sum(stop => stop.liters_for(each.plant))
    }
  }

  route
}

// New plans for the first load, which has none, and for those that have to move to make room for
// it.
fn rearrange(loads: [Load], free: Map<Text, Int>, max_tries: Size) -> List<(DayKey, Plan)>? {
  plants = free.keys()
  first = loads.map(load => load.route(plants))

  // Sharing the room supposes that a tanker can get to all of its plants in one trip. If it can't
  // get to those that it's given, the next tries each rule one of them out.
  var to_try = Deque<List<(Size, Text)>>(), tried = Set<List<(Size, Text)>>()
  to_try.push_back([])
  while tried.size < max_tries and to_try.pop_front() is some(ruled_out) {
    if tried.has(ruled_out) { continue }
    tried.add(ruled_out)
    shared = share_without(first, free, ruled_out) else continue
    var plans = List<(DayKey, Plan)>(), stranded: Size? = none
    for at, load in loads {
      rooms = shared[at].by_plant()
      if rooms == first[at].by_plant() { continue }
      match load.plan_within(rooms) {
        some(found) => plans.push((load.key, found))
        none => {
          stranded = at
          break
        }
      }
    }

    at = stranded else return plans
    for plant, _ in shared[at].by_plant() { to_try.push_back((ruled_out + [(at, plant)]).sorted()) }
  }

  none
}

// Shares for every route, but none at the plants that are ruled out for it, by its position.
// Returns none if there's no room for that.
fn share_without(routes: [Route], free: Map<Text, Int>, ruled_out: [(Size, Text)]) -> List<Route>? {
  var allowed = copy routes, room = copy free
  for (at, plant) in ruled_out {
    for name, liters in allowed[at].by_plant() { room[name] += liters }
    plants = allowed[at].unloadings.map(each => each.plant).filter(name => name != plant)
    allowed[at] = Route.for_load(allowed[at].capacity, plants)
  }

  shared = shares.share(allowed, room)
  if shared.all(route => route.unloaded() == route.capacity) { shared } else { none }
}
