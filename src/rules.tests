// These break each rule on purpose. The routes never do, so nothing else would notice if one were
// weakened.
import ./calendar { as_date, monday }
import ./hours { ClockTime, ClockWindow, Hours, Minute }
import ./plan { Plan }
import ./state { Details, Job, Promise, Report, Status, Tanker }
import ./units { Allowance, Liters, SomeLiters }

const volvo = DayKey { date: as_date(monday), tanker: "volvo" }

const eight_to_five = Hours {
  days: [:mon],
  from: ClockTime { minute: 480 },
  until: ClockTime { minute: 1020 },
}

// One job is booked for today, and it just meets every limit.
fn one_booking() -> State {
  var state = State {}
  state.tankers.put("volvo", Tanker {
    capacity_liters: 4000,
    min_lane_cm: 300,
    yard: "yard",
    shift: eight_to_five,
  })

  state.plants.put("ennis", Plant {
    place: "yard",
    hours: [eight_to_five],
    daily_liters: 4000,
    unload_minutes: 20,
  })

  details = Details {
    customer: "Mrs Daly",
    address: "Inagh",
    place: "yard",
    tank_liters: 4000,
    lane_cm: 300,
    minutes_on_site: 30,
    notes: "",
  }

  state.jobs.put("job", Job { details, status: :booked(volvo) })
  stops = [
    Stop { task: :collect("job"), liters: 4000, arrive: 970, begin: 970, leave: 1000 },
    Stop { task: :unload("ennis"), liters: 4000, arrive: 1000, begin: 1000, leave: 1020 },
  ]
  state.days.put(volvo, Day {
    jobs: ["job"],
    plan: Plan { start: 970, stops, finish: 1020, driving: 0 },
  })

  state
}

fn broken_rule(before: State, after: State, hour: Int = 0) -> Text {
  var tx = saved_state.fake_tx("owner", volvo.date.start_of_day() + 1h * hour)
  saved_state.run_rules(before, after, edit tx)
  tx.broken_rule.map(rule => "{rule}") else ""
}

fn breaks(words: Str, make_edit: fn(edit State) -> Bool) -> Bool {
  var after = one_booking()
  before = copy after
  expect make_edit(edit after)
  broken_rule(before, after).contains(words)
}

test "a sound booking breaks no rule" { expect broken_rule(State {}, one_booking()) == "" }

test "the facts can't change under a plan" {
  expect breaks("overfull", state => state.tankers.update("volvo", it => it.capacity_liters -= 1))
  expect breaks("ends empty", state => state.jobs.update("job", it => it.details.tank_liters -= 1))
  expect breaks("lane", state => state.tankers.update("volvo", it => it.min_lane_cm += 1))
  expect breaks("lane", state => state.jobs.update("job", it => it.details.lane_cm -= 1))
  expect breaks("open", state => state.plants.update("ennis", it => it.closed_on = [volvo.date]))
  expect breaks("open", state => state.plants.update("ennis", it => {
    it.hours = [Hours { ..eight_to_five, until: ClockTime { minute: 1019 } }]
  }))

  expect breaks("allowance", state => state.plants.update("ennis", it => it.daily_liters -= 1))
}

fn promise_from(minute: Minute) -> Promise {
  window = ClockWindow { from: ClockTime { minute }, until: ClockTime { minute: minute + 1 } }
  Promise { date: volvo.date, window }
}

test "a visit may begin after its window, but not before" {
  from = each(0, 970, 971)
  promise = promise_from(from)
  expect breaks("window", state => state.jobs.update("job", it => it.promise = promise))
    == (from == 971)
}

test "a promise can't be for another date, or outlast its booking" {
  (day, status) = (each(1, 2), each(Status.booked(volvo), Status.waiting))
  promise = Promise { ..promise_from(0), date: Date { ..volvo.date, day } }
  expect breaks("promise", state => state.jobs.update("job", it => it = Job {
    ..it,
    status,
    promise,
  })) == (day == 2 or status == :waiting)
}

test "a day and its jobs can't disagree" {
  expect breaks("booked on it", state => state.jobs.update("job", it => it.status = :waiting))
  expect breaks("booked on it", state => state.days.update(volvo, it => it = Day {}))

  // A job can't be lost on a day that doesn't list it, or be done without a report.
  for status in [Status.booked(volvo), :done(volvo)] {
    expect breaks("booked on it", state => {
      state.jobs.put("another", Job { ..state.job("job"), status })
      true
    })
  }

  // Nor can a day list a job that its plan doesn't visit.
  for plan in [none, some(Plan { start: 970, stops: [], finish: 970, driving: 0 })] {
    expect breaks("ends empty", state => state.days.update(volvo, it => it.plan = plan))
  }
}

test "a day can't be given more than its quota of jobs" {
  count = each(30, 31)
  jobs = List.filled(count, Text("job"))
  expect breaks("quota", state => state.days.update(volvo, it => it.jobs = jobs)) == (count == 31)
}

test "liters can't appear or vanish" {
  expect breaks("aboard", state => state.days.update(volvo, it => it = Day { load: 1 }))
  report = Report { event: :collected("job", 1), place: "yard", at: 0, jobs: [], not_before: 0 }
  expect breaks("ledger", state => state.days.update(volvo, it => it.reports.push(report)))
  expect breaks("ledger", state => {
    var account = state.ledger("volvo")
    is_recorded = account.record(5, 5, 4000)
    state.ledgers.put("volvo", account)
    is_recorded
  })
}

test "a late report may take its job off today, but can't make up today's load" {
  (sunday, load) = (DayKey { ..volvo, date: Date { year: 2027, month: 2, day: 28 } }, each(0, 1, 2))
  report = Report { event: :collected("job", 2), place: "yard", at: 0, jobs: [], not_before: 0 }
  is_refused = breaks("aboard", state => {
    var account = state.ledger("volvo")
    is_recorded = account.record(2, 0, 4000)
    state.ledgers.put("volvo", account)
    state.days.put(sunday, Day { load: 2, reports: [report] })
    state.days.put(volvo, Day { load })
    state.set_status("job", :done(sunday))
    is_recorded
  })

  expect is_refused == (load == 1)
}

const wee = DayKey { ..volvo, tanker: "wee" }

// A day that only takes the load that's aboard to the plant.
fn emptying(liters: SomeLiters, begin: Minute = 1000, leave: Minute = 1020) -> Day {
  stop = Stop { task: :unload("ennis"), liters, arrive: begin, begin, leave }
  Day { load: liters, plan: Plan { start: begin, stops: [stop], finish: leave, driving: 0 } }
}

fn delivery(plant: Str, liters: SomeLiters) -> Report {
  Report { event: :delivered(plant, liters), place: "yard", at: 0, jobs: [], not_before: 0 }
}

// Adds a tanker like the volvo, with this day and a ledger that agrees with it.
fn add_tanker(edit state: State, key: DayKey, day: Day) {
  state.tankers.put(key.tanker, state.tanker(volvo))
  var account = state.ledger(key.tanker)
  delivered = day.reports.sum(report => report.event.liters_delivered())
  expect account.record(day.load + delivered, delivered, day.load)
  state.ledgers.put(key.tanker, account)
  state.days.put(key, day)
}

// Whether the rules let the plant's allowance be cut to `liters`, and not a liter further.
fn needs_allowance_of(take state: State, liters: Allowance) -> Bool {
  expect state.plants.update("ennis", it => it.daily_liters = 30_000)
  var after = copy state
  expect after.plants.update("ennis", it => it.daily_liters = liters)
  if broken_rule(state, after) != "" { return false }
  expect after.plants.update("ennis", it => it.daily_liters -= 1)
  broken_rule(state, after).contains("allowance")
}

test "an allowance covers the whole fleet's plans, and what has been delivered" {
  var state = one_booking()
  (day, needed): (Day, Allowance) = each(
    (emptying(300), 4300),
    (Day { reports: [delivery("ennis", 20), delivery("ennis", 1)] }, 4021),
    (Day { ..emptying(300), reports: [delivery("ennis", 20)] }, 4320),
    (Day { reports: [delivery("another", 20)] }, 4000),
  )

  add_tanker(edit state, wee, day)
  expect needs_allowance_of(state, needed)
}

test "each date has an allowance of its own" {
  var state = one_booking()
  add_tanker(edit state, DayKey { ..wee, date: Date { ..wee.date, day: 8 } }, emptying(300))
  expect needs_allowance_of(state, 4000)
}

test "a delivery may go over an allowance, but only if nobody still plans to unload there" {
  var before = one_booking()
  add_tanker(edit before, wee, Day { load: 4001 })
  expect before.tankers.update("wee", it => it.capacity_liters = 4001)
  var after = copy before, account = before.ledger("wee")
  expect account.record(0, 4001, 4001)
  after.ledgers.put("wee", account)
  after.days.put(wee, Day { reports: [delivery("ennis", 4001)] })
  expect broken_rule(before, after).contains("allowance")

  after.set_status("job", :put_off(volvo))
  after.days.remove(volvo)
  expect broken_rule(before, after) == ""
}

test "a tanker can't set out with more than it holds" {
  var before = one_booking()
  expect before.plants.update("ennis", it => it.daily_liters = 8000)
  add_tanker(edit before, wee, emptying(4000))
  var after = copy before
  expect after.tankers.update("wee", it => it.capacity_liters -= 1)
  expect broken_rule(before, after).contains("overfull")
}

test "a plant has to be open even for an unloading that takes no time" {
  var before = one_booking()
  expect before.plants.update("ennis", it => it.daily_liters = 8000)
  (minute, is_allowed) = each((479, false), (480, true), (1020, true), (1021, false))
  add_tanker(edit before, wee, emptying(1))
  var after = copy before
  after.days.put(wee, emptying(1, minute, minute))
  broken = broken_rule(before, after)
  if is_allowed { expect broken == "" } else { expect broken.contains("open") }
}

// Whether the rules let the wee tanker be stuck with this load at `hour`, while the volvo has the
// plant's whole allowance booked for a visit.
fn may_be_stuck(liters: Liters, hour: Int, prepare: fn(edit State)) -> Bool {
  var before = one_booking()
  add_tanker(edit before, wee, Day { load: liters, not_before: 1 })
  expect before.tankers.update("wee", it => it.capacity_liters = liters)
  prepare(edit before)
  var after = copy before
  after.days.put(wee, Day { load: liters })
  broken = broken_rule(before, after, hour)
  expect broken == "" or broken.contains("stuck")
  broken == ""
}

test "a day can't be stuck while a plant could take its load" {
  expect not may_be_stuck(4000, 9, _ => {}) and may_be_stuck(4001, 9, _ => {})
  expect not may_be_stuck(4000, 16, _ => {}) and may_be_stuck(4000, 17, _ => {})

  for day in [Day { reports: [delivery("ennis", 1)] }, emptying(1)] {
    for liters in [4000, 4001] {
      is_allowed = may_be_stuck(liters, 9, state => {
        expect state.plants.update("ennis", it => it.daily_liters = 4001)
        add_tanker(edit state, DayKey { ..wee, tanker: "third" }, day)
      })

      expect is_allowed == (liters == 4001)
    }
  }

  for minutes in [40, 41] {
    is_allowed = may_be_stuck(4000, 16, state => {
      expect state.tankers.update("wee", it => it.yard = "quarry")
      state.roads.put(("quarry", "yard"), minutes)
    })

    expect is_allowed == (minutes == 41)
  }
}

test "a day that an earlier release left stuck may be brought up to the present" {
  var before = one_booking()
  add_tanker(edit before, wee, Day { load: 4000 })
  var after = copy before
  after.days.put(wee, Day { load: 4000, not_before: 9 * 60 })
  expect broken_rule(before, after, 9) == ""
}

test "a stuck day's round keeps to the plant's hours and allowance" {
  var state = one_booking()
  add_tanker(edit state, wee, Day { ..emptying(300), load: 90_000 })
  expect state.tankers.update("wee", it => it.capacity_liters = 90_000)
  expect needs_allowance_of(copy state, 4300)
  var after = copy state
  after.days.put(wee, Day { ..emptying(300, 1001, 1021), load: 90_000 })
  expect broken_rule(state, after).contains("open")
}

test "a round can't stand in the way of a whole load, even its own" {
  expect not may_be_stuck(4000, 9, state => {
    state.days.remove(volvo)
    state.set_status("job", :waiting)
    add_tanker(edit state, DayKey { ..wee, tanker: "third" }, Day { ..emptying(4000), load: 5000 })
  })

  var before = one_booking()
  expect before.plants.update("ennis", it => it.daily_liters = 8000)
  add_tanker(edit before, wee, emptying(4000))
  var after = copy before
  after.days.put(wee, Day { ..emptying(3999), load: 4000 })
  expect broken_rule(before, after).contains("stuck")
}

test "a driver may add to a day before yesterday, but can't remove or alter its reports" {
  var before = one_booking()
  skip = Report { event: :skipped("job"), place: "yard", at: 0, jobs: [], not_before: 0 }
  add_tanker(edit before, wee, Day { reports: [skip] })
  (reports, is_added_to): (List<Report>, Bool) =
    each(([], false), ([Report { ..skip, at: 1 }], false), ([skip, skip], true))
  var after = copy before
  after.put_day(wee, Day { reports })
  (role, age) = (each(Role.all), each(1, 2))
  var tx = saved_state.fake_tx("someone", volvo.date.start_of_day() + 24h * age, Int(role))
  saved_state.run_rules(before, after, edit tx)
  expect (tx.broken_rule is none) == (is_added_to or age == 1 or role != :driver)
}
