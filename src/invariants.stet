// What's proved of the saved data. A new server's state is valid, and `State.rules` has every
// change prove that it stays so. None of this runs.
part preserving

import time { Date }
import server/store
import ./hours { ClockWindow, Window }
import ./plan { gain, Plan, Stop, unloaded_at }
import ./state { Day, DayKey, Job, JobIndexes, Plant, State }
import ./totals { Measure, planned_for }

// A day that has passed is only a record, so the facts may change under its plan.
pub spec fn is_valid(state: State, today: Date) -> Bool {
  ledgers_agree(state)
    and bookings_agree(state)
    and every key: DayKey { key.date < today or is_safe(state, key) }
}

pub proof fn new_state_is_valid(today: Date) { claim is_valid(State {}, today) }

pub proof fn stays_valid_as_days_pass(state: State, today: Date, later: Date) {
  claim if is_valid(state, today) and today <= later { is_valid(state, later) }
}

// Wherever a tanker is still sent to unload, all that the plant gets that day is within its
// allowance.
pub proof fn no_plant_is_overbooked(state: State, today: Date, key: DayKey, name: Text) {
  require is_valid(state, today), key.date >= today, planned_for(name, day_of(state, key)) > 0
  claim state.plants.row(name) is some(plant)
    and total_of(state, :intake(name, key.date)) <= plant.daily_liters
}

pub proof fn no_liter_is_lost(state: State, today: Date, tanker: Text) {
  require is_valid(state, today)
  claim total_of(state, :collected_by(tanker))
    == total_of(state, :delivered_by(tanker)) + (state.ledgers.row(tanker)?.aboard else 0)
}

pub proof fn no_job_is_on_two_days(state: State, today: Date, one: DayKey, other: DayKey) {
  require is_valid(state, today), one != other
  claim every id in day_of(state, one).jobs { not day_of(state, other).jobs.has(id) }
}

pub proof fn no_done_job_is_visited(state: State, today: Date, key: DayKey, id: Text) {
  require is_valid(state, today), state.jobs.row(id) is some(job) and job.status is :done(_)
  claim if day_of(state, key).plan is some(plan) {
    every stop in plan.stops { stop.task != :collect(id) }
  }
}

// A day with no plan sends its tanker nowhere. Whether it may end loaded is left to rules.stet.
pub spec fn is_safe(state: State, key: DayKey) -> Bool {
  opaque

  day = day_of(state, key)
  if day.plan is some(plan) {
    suits_tanker(state, key, day.load, plan)
      and keeps_hours(state, key.date, plan)
      and keeps_allowances(state, key, plan)
  }
}

// The tanker is never overfull, takes each whole tank by a lane that's wide enough and no sooner
// than was promised, and ends empty if it visits any. It doesn't set out for visits before its
// shift.
spec fn suits_tanker(state: State, key: DayKey, load: Int, plan: Plan) -> Bool {
  tanker = state.tankers.row(key.tanker) else return false
  loads_fit(load, plan.stops, tanker.capacity_liters) and every stop in plan.stops {
    if stop.task is :collect(id) {
      state.jobs.row(id) is some(job)
        and stop.liters == job.details.tank_liters
        and job.details.lane_cm >= tanker.min_lane_cm
        and tanker.shift.from.minute <= plan.start
        and (if job.promise is some(promise) and promise.date == key.date {
          promise.window.from.minute <= stop.begin
        })
    }
  }
}

spec fn loads_fit(load: Int, stops: [Stop], capacity: Int) -> Bool {
  opaque

  (load + gain(stops) == 0 or every stop in stops { stop.task is :unload(_) })
    and every done in 0..=stops.size { 0 <= load + gain(stops[..done]) <= capacity }
}

spec fn keeps_hours(state: State, date: Date, plan: Plan) -> Bool {
  every stop in plan.stops {
    if stop.task is :unload(name) {
      state.plants.row(name) is some(plant)
        and stop.leave == stop.begin + plant.unload_minutes
        and is_open(plant, date, stop.begin, stop.leave)
    }
  }
}

// The last line is for an unloading that takes no time.
pub spec fn is_open(plant: Plant, date: Date, from: Int, until: Int) -> Bool {
  opaque

  every minute in from..until { is_open_in(plant, date, minute) }
    and (is_open_in(plant, date, from) or is_open_in(plant, date, from - 1))
}

pub spec fn is_open_in(plant: Plant, date: Date, minute: Int) -> Bool {
  not plant.closed_on.has(date) and any hours in plant.hours {
    hours.applies_on(date) and hours.from.minute <= minute < hours.until.minute
  }
}

// With this as the day's plan, each plant that it unloads at is within its allowance for the date,
// counting the whole fleet's plans and deliveries.
pub spec fn keeps_allowances(state: State, key: DayKey, plan: Plan) -> Bool {
  every name: Text { unloaded_at(name, plan.stops) <= room_for(state, key, name) }
}

pub spec fn room_for(state: State, key: DayKey, name: Text) -> Int {
  plant = state.plants.row(name) else return 0
  others = total_of(state, :intake(name, key.date)) - planned_for(name, day_of(state, key))
  max(plant.daily_liters - others, 0)
}

// A day only lists and visits the jobs that are booked on it, so no job is on two days.
pub spec fn bookings_agree(state: State) -> Bool {
  every key: DayKey { has_own_jobs(state.jobs, key, day_of(state, key)) }
}

pub type Jobs = store.Table<Text, Job, store.InMemory, JobIndexes>

pub spec fn has_own_jobs(jobs: Jobs, key: DayKey, day: Day) -> Bool {
  opaque

  every id in day.jobs { jobs.row(id) is some(job) and job.status == :booked(key) }
    and (if day.plan is some(plan) { visits_only(plan, day.jobs) })
}

pub spec fn visits_only(plan: Plan, jobs: [Text]) -> Bool {
  every stop in plan.stops {
    if stop.task is :collect(id) { jobs.has(id) }
  }
}

// Each tanker's ledger has the totals of all of its reports.
pub spec fn ledgers_agree(state: State) -> Bool {
  every tanker: Text {
    (state.ledgers.row(tanker)?.collected else 0) == total_of(state, :collected_by(tanker))
      and (state.ledgers.row(tanker)?.delivered else 0) == total_of(state, :delivered_by(tanker))
  }
}

pub spec fn starts_from_ledger(state: State, key: DayKey) -> Bool {
  day_of(state, key).load == (state.ledgers.row(key.tanker)?.aboard else 0)
}

pub spec fn total_of(state: State, measure: Measure) -> Int {
  totals.total(state.days.contents(), measure)
}

pub spec fn day_of(state: State, key: DayKey) -> Day { state.days.row(key) else Day {} }
