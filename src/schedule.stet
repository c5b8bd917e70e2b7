// Turns the stored facts into planning problems. It stores nothing.
import ./hours { Now }
import ./invariants { day_of, is_open_for, may_adopt, room_for, total_of }
import ./plan { breaks_no_limit, keeps_limits, Outlet, Plan, Problem, Stop, unloaded_at, Visit }
import ./roads { RoadMap }
import ./search
import ./starts { Start, Whereabouts }
import ./state { DayKey, Report, State }
import ./totals { delivered_to, planned_for }

// It lasts for one request, so that its road map is never out of date.
pub type Planner {
  pub readonly now: Now,
  pub readonly whereabouts: Whereabouts,
  map: RoadMap,
  reroutable: Set<DayKey> = Set(),
}

pub fn Planner.new(state: State, now: Now) -> Planner {
  Planner { now, whereabouts: Whereabouts(state, now), map: state.road_map() }
}

// For a day whose stops couldn't be made as this request found them. Its tanker may be sent to
// another plant to make room for a load, even once it has a plan again.
pub fn Planner.allow_rerouting(edit self, key: DayKey) { @reroutable.add(key) }

pub fn Planner.may_reroute(self, key: DayKey) -> Bool { @reroutable.has(key) }

pub fn Planner.has_route(edit self, from: Str, to: Str) -> Bool {
  @map.minutes(from, to) is not none
}

// What's left of the day from `start`, with a visit for each of `jobs`.
pub fn Planner.problem(
  edit self,
  state: State,
  key: DayKey,
  start: Start,
  jobs: [Text],
  excused: Map<Text, Int> = Map(),
) -> Problem {
  claim describes(result, state, key, day_of(state, key).load, jobs)

  day = @whereabouts.day_from(state, key, start)
  tanker = state.tanker(key)
  var places = List<Text>(), visits = Map<Text, Visit>(), outlets = Map<Text, Outlet>()
  yard = site_for(edit places, tanker.yard)
  origin = site_for(edit places, starts.place(day, tanker))
  for id in jobs {
    invariant every known, visit in visits {
      jobs.has(known) and is_visit_to(state, key, known, visit)
    }

    job = state.job(id)
    visits[id] = Visit {
      site: site_for(edit places, job.details.place),
      liters: job.details.tank_liters,
      lane_cm: job.details.lane_cm,
      minutes: job.details.minutes_on_site,
      window: job.window_on(key.date).map(window => window.minutes()),
    }
  }

  spoken_for = liters_spoken_for(state, key)
  for name, plant in state.plants.all().to_map() {
    invariant every known, outlet in outlets { is_outlet_of(state, key, known, outlet) }

    outlets[name] = Outlet {
      site: site_for(edit places, plant.place),
      room: max(plant.daily_liters - (spoken_for.get(name) else 0), 0),
      windows: plant.windows_on(key.date),
      minutes: plant.unload_minutes,
    }
  }

  Problem {
    capacity: tanker.capacity_liters,
    min_lane_cm: tanker.min_lane_cm,
    aboard: day.load,
    origin,
    yard,
    start: starts.earliest(day, tanker),
    shift_start: tanker.shift.from.minute,
    shift_end: if tanker.works_on(key.date) { tanker.shift.until.minute } else { none },
    visits,
    outlets,
    travel: places.map(from => places.map(to => @map.minutes(from, to))),
    excused,
  }
}

// The search can miss a fit, so it falls back on the stops of `earlier`, which may be out of date.
pub fn Planner.best_plan(
  edit self,
  state: State,
  key: DayKey,
  start: Start,
  jobs: [Text],
  earlier: Plan?,
) -> Plan? {
  claim if result is some(found) { may_adopt(state, key, day_of(state, key).load, jobs, found) }

  search.best_revision(@problem(state, key, start, jobs), jobs, earlier)
}

fn site_for(edit places: List<Text>, place: Str) -> Size {
  if places.find_where(known => known == place) is some(site) { return site }
  places.push(place)
  places.size - 1
}

// How much of each plant's allowance this day's plan can't use: all that has been delivered, and
// what the other tankers plan to.
fn liters_spoken_for(state: State, key: DayKey) -> Map<Text, Int> {
  claim every name: Text {
    (result.get(name) else 0)
      >= total_of(state, :intake(name, key.date)) - planned_for(name, day_of(state, key))
  }

  var liters = Map<Text, Int>()
  rows = state.days_on(key.date)
  for done, (other, day) in rows {
    invariant every name: Text {
      (liters.get(name) else 0) == totals.spoken_for(rows[..done], key, name)
    }

    add_deliveries(edit liters, day.reports)
    if other != key and day.plan is some(planned) { add_unloadings(edit liters, planned.stops) }
  }

  prove every name: Text {
    total_of(state, :intake(name, key.date))
      <= totals.spoken_for(rows, key, name) + planned_for(name, day_of(state, key))
  } by {
    totals.nothing_is_missed(state.days.contents(), rows, key, name)
  }

  liters
}

fn add_deliveries(edit liters: Map<Text, Int>, reports: [Report]) {
  claim every name: Text {
    (liters.get(name) else 0) == ((old liters).get(name) else 0) + delivered_to(name, reports)
  }

  for report in reports {
    if report.event is :delivered(plant, delivered) { liters.get_or_insert(plant, 0) += delivered }
  }
}

fn add_unloadings(edit liters: Map<Text, Int>, stops: [Stop]) {
  claim every name: Text {
    (liters.get(name) else 0) == ((old liters).get(name) else 0) + unloaded_at(name, stops)
  }

  for stop in stops {
    if stop.task is :unload(plant) { liters.get_or_insert(plant, 0) += stop.liters }
  }
}

// The problem's limits are the stored ones.
pub spec fn describes(
  problem: Problem,
  state: State,
  key: DayKey,
  load: Int,
  jobs: [Text],
) -> Bool {
  opaque

  state.tankers.row(key.tanker) is some(tanker)
    and problem.capacity == tanker.capacity_liters
    and problem.min_lane_cm == tanker.min_lane_cm
    and problem.shift_start == tanker.shift.from.minute
    and problem.aboard == load
    and every id, visit in problem.visits { jobs.has(id) and is_visit_to(state, key, id, visit) }
    and every name, outlet in problem.outlets { is_outlet_of(state, key, name, outlet) }
}

spec fn is_visit_to(state: State, key: DayKey, id: Str, visit: Visit) -> Bool {
  state.jobs.row(id) is some(job)
    and visit.liters == job.details.tank_liters
    and visit.lane_cm == job.details.lane_cm
    and visit.window?.from == job.window_on(key.date)?.from.minute
}

spec fn is_outlet_of(state: State, key: DayKey, name: Text, outlet: Outlet) -> Bool {
  state.plants.row(name) is some(plant)
    and outlet.room <= room_for(state, key, name)
    and outlet.minutes == plant.unload_minutes
    and every window in outlet.windows { is_open_for(plant, key.date, window) }
}

proof fn safe_for_the_stored_facts(
  problem: Problem,
  state: State,
  key: DayKey,
  load: Int,
  jobs: [Text],
  found: Plan,
) {
  about describes(problem, state, key, load, jobs), keeps_limits(problem, found)

  require describes(problem, state, key, load, jobs), keeps_limits(problem, found)

  claim may_adopt(state, key, load, jobs, found)
}

proof fn round_is_safe(
  problem: Problem,
  state: State,
  key: DayKey,
  load: Int,
  jobs: [Text],
  round: Plan,
) {
  about describes(problem, state, key, load, jobs), breaks_no_limit(problem, round)

  require describes(problem, state, key, load, jobs), breaks_no_limit(problem, round)
  require jobs.is_empty()

  claim may_adopt(state, key, load, jobs, round)
}
