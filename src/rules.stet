// What every change has to leave true, whichever route made it. These read the stored rows afresh
// and share only the road map with the planner, so they also catch a plan that was made from the
// wrong facts, or one that nobody revised. A day that has passed is only a record, and needs no
// safe plan.
import time { Date }
import server/saved_state { Tx }
import ./accounts { Role }
import ./hours { Now }
import ./plan { Stop }
import ./state { Day, DayKey, Plant, State }

pub fn guard(before: State, after: State, now: Now, edit tx: Tx) {
  today = now.date
  touched = touched_days(before, after, today)
  upcoming = touched.filter(key => key.date >= today)
  tx.guard_rule(
    "a tanker is never overfull, and ends empty if it has visits",
    upcoming.all(key => loads_fit(after, key)),
  )
  tx.guard_rule("each lane is wide enough", upcoming.all(key => lanes_fit(after, key)))
  tx.guard_rule("a plant is open for each unloading", upcoming.all(key => hours_fit(after, key)))
  dates = Set.of(upcoming.map(key => key.date))
  tx.guard_rule("plans keep within each allowance", dates.all(date => allowances_fit(after, date)))
  tx.guard_rule("no visit begins before its window", upcoming.all(key => windows_fit(after, key)))
  tx.guard_rule(
    "a promise is for the date of its job's day",
    after.jobs.all_changes(before.jobs, (_, _, job) => {
      job?.promise is none or job?.promise?.date == job?.day()?.date
    }),
  )

  starts_true = after.days.all_changes(before.days, (key, was, day) => {
    load = day?.load else 0
    key.date != today
      or load == after.ledger(key.tanker).aboard
      or (was is some(earlier) and earlier.load == load and has_lost_a_job(after, key, earlier))
  })

  tx.guard_rule("today is planned from the load that's aboard", starts_true)
  tx.guard_rule(
    "a day is only stuck if no plant can take its load",
    opens_no_way_out(before, after, today) or stuck_days_are_so(after, now),
  )

  tx.guard_rule("each ledger follows its tanker's reports", ledgers_follow_reports(before, after))
  tx.guard_rule(
    "only the office takes back a report from before yesterday",
    tx.role >= Int(Role.office) or old_reports_stand(before, after, today),
  )

  tx.guard_rule(
    "a day has just the jobs that are booked on it",
    touched.all(key => jobs_match(after, key)),
  )
}

// A day whose job has gone elsewhere may keep its load, since a late report may yet correct that.
fn has_lost_a_job(state: State, key: DayKey, earlier: Day) -> Bool {
  earlier.jobs.any(id => state.jobs.get(id)?.day() != key)
}

// The days that changed, and those whose jobs, tanker or plants did.
fn touched_days(before: State, after: State, today: Date) -> List<DayKey> {
  var keys = Set<DayKey>()
  _ = after.days.all_changes(before.days, (key, _, _) => {
    keys.add(key)
    true
  })

  _ = after.jobs.all_changes(before.jobs, (_, was, job) => {
    for version in [was, job] {
      if version?.day() is some(key) { keys.add(key) }
    }

    true
  })

  if not is_same_fleet(before, after) {
    keys.extend(after.days.all().from(DayKey { date: today, tanker: "" }).keys())
  }

  keys.keys()
}

fn is_same_fleet(before: State, after: State) -> Bool {
  after.tankers.all_changes(before.tankers, (_, _, _) => false)
    and after.plants.all_changes(before.plants, (_, _, _) => false)
}

// Whether the change can't have given any of today's stuck loads somewhere to go.
fn opens_no_way_out(before: State, after: State, today: Date) -> Bool {
  is_same_fleet(before, after)
    and after.roads.all_changes(before.roads, (_, _, _) => false)
    and after.days.all_changes(
      before.days,
      (key, was, day) => key.date != today or only_starts_later(was, day),
    )
}

// Time passing makes no way out for a load. So work on other days isn't refused over a day that an
// earlier release left stuck, when all it does to that day is bring it up to the present.
fn only_starts_later(was: Day?, day: Day?) -> Bool {
  (some(earlier), some(later)) = (was, day) else return false
  later.not_before > earlier.not_before and later == Day { ..earlier, not_before: later.not_before }
}

fn planned_stops(day: Day) -> List<Stop> { day.plan?.stops else [] }

fn ends_loaded(day: Day) -> Bool { day.load + planned_stops(day).sum(stop => stop.change()) > 0 }

// A day that ends with a load is stuck, and mustn't have visits.
fn loads_fit(state: State, key: DayKey) -> Bool {
  day = state.day(key)
  capacity = state.tanker(key).capacity_liters
  if day.load > capacity { return false }
  if day.plan is none { return day.jobs.is_empty() }
  var aboard: Int = day.load, visited = List<Text>()
  for stop in planned_stops(day) {
    match stop.task {
      :collect(id) => {
        aboard += (state.jobs.get(id) else return false).details.tank_liters
        visited.push(id)
      }
      :unload(_) => aboard -= stop.liters
    }

    if aboard < 0 or aboard > capacity { return false }
  }

  (aboard == 0 or visited.is_empty()) and visited == day.jobs
}

fn lanes_fit(state: State, key: DayKey) -> Bool {
  needed = state.tanker(key).min_lane_cm
  state.day(key).jobs.all(id => state.jobs.get(id) is some(job) and job.details.lane_cm >= needed)
}

fn windows_fit(state: State, key: DayKey) -> Bool {
  planned_stops(state.day(key)).all(stop => {
    :collect(id) = stop.task else return true
    promise = state.jobs.get(id)?.promise else return true
    promise.window.from.minute <= stop.begin
  })
}

fn hours_fit(state: State, key: DayKey) -> Bool {
  planned_stops(state.day(key)).all(stop => {
    :unload(name) = stop.task else return true
    state.plants.get(name) is some(plant) and is_open(plant, key.date, stop.begin, stop.leave)
  })
}

// Whether each minute from `begin` to `leave` is in some of the plant's hours.
fn is_open(plant: Plant, date: Date, begin: Int, leave: Int) -> Bool {
  if plant.closed_on.has(date) { return false }
  that_day = plant.hours.filter(hours => hours.days.any(day => Int(day) + 1 == date.weekday()))
  for minute in begin..leave {
    if not that_day.any(hours => hours.from.minute <= minute < hours.until.minute) { return false }
  }

  // An unloading may take no time.
  that_day.any(hours => hours.from.minute <= begin <= hours.until.minute)
}

// Deliveries alone may be over an allowance, since they're facts. Then nothing more may be planned.
fn allowances_fit(state: State, date: Date) -> Bool {
  var planned = Map<Text, Int>(), delivered = Map<Text, Int>()
  for (_, day) in state.days_on(date) {
    for stop in planned_stops(day) {
      if stop.task is :unload(name) { planned.get_or_insert(name, 0) += stop.liters }
    }

    for report in day.reports {
      if report.event is :delivered(name, liters) { delivered.get_or_insert(name, 0) += liters }
    }
  }

  planned.all((name, liters) => {
    state.plants.get(name) is some(plant)
      and liters + (delivered.get(name) else 0) <= plant.daily_liters
  })
}

// This only looks for one plant that could take a whole load. The search can miss a way of sharing
// a load among many, and that mustn't stop a driver's report from being saved.
fn stuck_days_are_so(state: State, now: Now) -> Bool {
  days = state.days_on(now.date)
  stuck = days.filter(((_, day)) => ends_loaded(day))
  if stuck.is_empty() { return true }

  var roads = state.road_map()
  for (key, day) in stuck {
    tanker = state.tanker(key)
    place = day.reports.last()?.place else tanker.yard
    ready = max(day.reports.last()?.at else tanker.shift.from.minute, day.not_before)
    for (name, plant) in state.plants.all().to_list() {
      if plant.daily_liters - liters_ahead_of_a_load(days, name) < day.load { continue }
      if roads.minutes(plant.place, tanker.yard) is none { continue }
      arrive = max(ready, now.minute) + (roads.minutes(place, plant.place) else continue)
      for hours in plant.hours {
        begin = max(arrive, hours.from.minute)
        if is_open(plant, now.date, begin, begin + plant.unload_minutes) { return false }
      }
    }
  }

  true
}

// How much of a plant's allowance a stuck load can't count on. If the tankers that have visits gave
// those up, each would need no more there than its sheet has, or than it has aboard. Another stuck
// one would give up its share.
fn liters_ahead_of_a_load(days: [(DayKey, Day)], plant: Str) -> Int {
  var liters_ahead = 0
  for (_, day) in days {
    for report in day.reports {
      if report.event is :delivered(name, liters) and name == plant { liters_ahead += liters }
    }

    if ends_loaded(day) { continue }
    liters_ahead += min(planned_stops(day).sum(stop => stop.liters_for(plant)), day.load)
  }

  liters_ahead
}

fn old_reports_stand(before: State, after: State, today: Date) -> Bool {
  after.days.all_changes(before.days, (key, was, _) => {
    earlier = was?.reports else return true
    time.days_between(key.date, today) <= 1
      or after.day(key).reports.first_items(earlier.size) == earlier
  })
}

data Totals { collected: Int = 0, delivered: Int = 0 }

fn Totals.add(edit self, day: Day?, sign: Int) {
  reported = day else return
  @collected += sign * reported.reports.sum(report => report.event.liters_collected())
  @delivered += sign * reported.reports.sum(report => report.event.liters_delivered())
}

fn ledgers_follow_reports(before: State, after: State) -> Bool {
  var changes = Map<Text, Totals>()
  _ = after.days.all_changes(before.days, (key, was, day) => {
    edit change = changes.get_or_insert(key.tanker, Totals {})
    change.add(day, 1)
    change.add(was, -1)
    true
  })

  after.tankers.all().keys().all(tanker => {
    (was, now, change) =
      (before.ledger(tanker), after.ledger(tanker), changes.get(tanker) else Totals {})
    now.collected == was.collected + change.collected
      and now.delivered == was.delivered + change.delivered
  })
}

// It also checks that a job is done just if the day has one report of its collection.
fn jobs_match(state: State, key: DayKey) -> Bool {
  day = state.day(key)
  var booked = List<Text>(), done = List<Text>()
  for (id, job) in state.jobs.all_with_key(it => it.day, key).to_list() {
    if job.status is :booked(_) { booked.push(id) }
    if job.status is :done(_) { done.push(id) }
  }

  collected = day.reports.filter(report => report.event is :collected(_, _))
  day.jobs.sorted() == booked
    and collected.filter_map(report => report.event.job()).sorted() == done
}
