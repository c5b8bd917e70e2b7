// The stored data, and the rules that every change to it has to pass.
import error
import json { Json }
import time { Date }
import server/saved_state { Tx }
import server/store
import ./hours { ClockWindow, Hours, Minute, Now, Window }
import ./invariants {
  bookings_agree, date_and_window, day_of, has_own_jobs, is_on_no_day, is_open_for, is_revision,
  is_safe, is_stored, is_valid, ledgers_agree, may_adopt, stays_safe, total_of,
}
import ./ledger { Ledger }
import ./plan { Plan }
import ./roads { Road, RoadMap }
import ./rules as safety
import ./totals { Measure, share }
import ./units { Allowance, Centimeters, Liters, Minutes, Name, SomeLiters, max_plants }

pub const max_tankers = 50
pub const max_roads = 5_000
pub const max_bookings = 2_000
pub const max_jobs_in_a_day = 30

pub type Dates = List<Date> where it.size <= 400

pub data Tanker is Json {
  capacity_liters: SomeLiters,
  min_lane_cm: Centimeters,  // the narrowest lane that it can use
  yard: Name,                // the place where its days start and end
  shift: Hours,
  days_off: Dates = [],
  driver: Text? = none,  // a member's id
}

pub fn Tanker.works_on(self, date: Date) -> Bool {
  @shift.applies_on(date) and not @days_off.has(date)
}

pub type OpeningHours = List<Hours> where it.size <= 14

pub data Plant is Json {
  place: Name,
  hours: OpeningHours,
  closed_on: Dates = [],
  daily_liters: Allowance,  // shared by the whole fleet
  unload_minutes: Minutes,
}

// The stretches in which the plant is open that day, in order. Those that touch or overlap are
// joined, so that an unloading can run from one into the next.
pub fn Plant.windows_on(self, date: Date) -> List<Window> {
  claim every window in result { is_open_for(self, date, window) }

  var joined = List<Window>()
  if @closed_on.has(date) { return joined }

  windows = @hours.filter(each => each.applies_on(date)).map(each => each.window())
  for window in windows.sorted_by(each => each.from) {
    if edit joined.last() is some(last) and window.from <= last.until {
      last.until = max(last.until, window.until)
    } else {
      joined.push(window)
    }
  }

  joined
}

pub type Line = Text where not it.is_blank() and it.size <= 300
pub type Notes = Text where it.size <= 2_000

// What the office knows of a job.
pub data Details is Json {
  customer: Line,
  address: Line,
  place: Name,
  tank_liters: SomeLiters,
  lane_cm: Centimeters,      // at its narrowest
  minutes_on_site: Minutes,  // including the lane
  notes: Notes,
}

// One tanker on one date.
pub data DayKey is Ordered, Json { date: Date, tanker: Text }

// A job that was put off is waiting too, and remembers the day that it lost.
pub type Status = waiting | booked(DayKey) | put_off(DayKey) | done(DayKey)

// `skipped` means that the driver got there and couldn't empty the tank.
pub type Event =
  | collected(job: Text, liters: Liters)
  | delivered(plant: Text, liters: SomeLiters)
  | skipped(job: Text)

pub fn Event.job(self) -> Text? {
  match self {
    :collected(job, _) | :skipped(job) => job
    :delivered(_, _) => none
  }
}

pub fn Event.liters_collected(self) -> Liters {
  if self is :collected(_, liters) { liters } else { 0 }
}

pub fn Event.liters_delivered(self) -> Liters {
  if self is :delivered(_, liters) { liters } else { 0 }
}

// The tanker left `place` at the time `at`. The other fields are the day's as they were just
// before, for withdrawing the report.
pub data Report {
  event: Event,
  place: Text,
  at: Minute,
  jobs: List<Text>,
  not_before: Minute,
  went_home: Bool = false,
}

// The customer was told that the visit would begin within `window` on that date.
pub data Promise { date: Date, window: ClockWindow }

pub data Job {
  details: Details,
  status: Status,
  taken_by_report: Int? = none,  // the number of the day's report that took it out of the plan
  taken_off: List<DayKey> = [],  // the days that it was moved or unbooked from after they had begun
  promise: Promise? = none,
}

pub fn Job.window_on(self, date: Date) -> ClockWindow? {
  if @promise is some(promise) and promise.date == date { promise.window } else { none }
}

pub fn Job.is_open_on(self, key: DayKey) -> Bool {
  @status == :booked(key) or @status == :put_off(key)
}

// A job that was booked for a day that has passed, and never reported, is `missed`.
pub type Stage = waiting | booked | missed | put_off | done

pub fn Job.stage(self, today: Date) -> Stage {
  match @status {
    :waiting => :waiting
    :booked(key) => if key.date < today { :missed } else { :booked }
    :put_off(_) => :put_off
    :done(_) => :done
  }
}

pub fn Job.day(self) -> DayKey? {
  match @status {
    :waiting => none
    :booked(key) | :put_off(key) | :done(key) => key
  }
}

pub data JobIndexes { day: store.Index<DayKey>, status: store.Index<Text> }

pub JobIndexes is store.Indexes<Text, Job> {
  fn add_keys(edit self, _id: Text, job: Job) {
    if job.day() is some(key) { @day.add(key) }
    @status.add(match job.status {
      :waiting => "waiting"
      :booked(_) => "booked"
      :put_off(_) => "put_off"
      :done(_) => "done"
    })
  }
}

// starts.stet says how `not_before` and `went_home` decide when and where it starts.
pub data Day {
  jobs: List<Text> = [],   // those still to be visited, in order
  plan: Plan? = none,      // for the rest of the day
  not_before: Minute = 0,  // how far the day had got when it was last planned
  load: Liters = 0,        // aboard at that point
  reports: List<Report> = [],
  went_home: Bool = false,  // since its last report, so that it's planned from the yard
}

pub fn Day.final_load(self) -> Int { @load + (@plan?.change() else 0) }

pub fn Day.is_stuck(self) -> Bool { @final_load() > 0 }

pub data DayIndexes { date: store.Index<Date>, reported: store.Index<(Text, Date)> }

pub DayIndexes is store.Indexes<DayKey, Day> {
  fn add_keys(edit self, key: DayKey, day: Day) {
    @date.add(key.date)
    if not day.reports.is_empty() { @reported.add((key.tanker, key.date)) }
  }
}

pub type State {
  pub tankers: store.Table<Text, Tanker> = store.Table(),
  pub plants: store.Table<Text, Plant> = store.Table(),
  pub roads: store.Table<(Text, Text), Minutes> = store.Table(),  // by two places, in order
  pub jobs: store.Table<Text, Job, store.InMemory, JobIndexes> = store.Table(),
  pub days: store.Table<DayKey, Day, store.InMemory, DayIndexes> = store.Table(),
  pub ledgers: store.Table<Text, Ledger> = store.Table(),  // by tanker
}

pub State is store.Tables

pub fn State.road_map(self) -> RoadMap {
  RoadMap(@roads.all().to_list().map((((from, to), minutes)) => Road { from, to, minutes }))
}

// A day that has no row is a free one.
pub fn State.day(self, key: DayKey) -> Day { @days.get(key) else Day {} }

pub fn State.put_day(edit self, key: DayKey, day: Day) {
  claim every other: DayKey {
    other == key or identical(day_of(self, other), day_of(old self, other))
  }

  claim is_stored(self, key, day)
  claim if bookings_agree(old self) and has_own_jobs(@jobs, key, day) { bookings_agree(self) }
  claim invariants.other_dates_stay_safe(key.date, old self, self)
  claim if identical(day.reports, day_of(old self, key).reports)
      and (if day.plan is some(plan) { may_adopt(old self, key, day.load, day.jobs, plan) }) {
    is_safe(self, key) and stays_safe(old self, self)
  }

  claim if identical(day, Day { ..day_of(old self, key), jobs: day.jobs }) {
    stays_safe(old self, self)
  }

  claim every measure: Measure {
    total_of(self, measure) - total_of(old self, measure)
      == share(key, day_of(self, key), measure) - share(key, day_of(old self, key), measure)
  }

  if day.jobs.is_empty() and day.reports.is_empty() and day.load == 0 {
    @days.remove(key)
  } else if @days.get(key) != day {
    @days.put(key, day)
  }

  proof invariants.after_changing_a_day(old self, self, key)
}

pub fn State.set_plan(edit self, key: DayKey, plan: Plan?) {
  proved require if plan is some(found) {
    may_adopt(self, key, day_of(self, key).load, day_of(self, key).jobs, found)
  }

  claim is_revision(old self, self) and is_safe(self, key)
  claim every other: DayKey { is_stored(self, other, day_of(old self, other)) }

  @put_day(key, Day { ..@day(key), plan })
}

pub fn State.days_from(self, date: Date) -> List<DayKey> {
  claim every key: DayKey { key.date < date or @days.row(key) is none or result.has(key) }

  // The prover can't tell that a walk from a date misses no row. This only reads the keys.
  @days.all().keys().filter(key => key.date >= date)
}

// Each tanker's day, even if it has no row.
pub fn State.keys_on(self, date: Date) -> List<DayKey> {
  @tankers.all().keys().map(tanker => DayKey { date, tanker })
}

pub fn State.days_on(self, date: Date) -> List<(DayKey, Day)> {
  claim every row in result { identical(@days.row(row.0), some(row.1)) }
  claim every key: DayKey {
    if key.date == date and @days.row(key) is not none { result.map(row => row.0).has(key) }
  }

  @days.all_with_key(it => it.date, date).to_list()
}

pub fn State.has_same_plans(self, other: State, date: Date) -> Bool {
  @keys_on(date).all(key => {
    (own, its) = (@day(key), other.day(key))
    own.load == its.load and own.jobs == its.jobs and own.plan == its.plan
  })
}

pub fn State.stuck_on(self, date: Date) -> List<DayKey> {
  @days_on(date).filter(((_, day)) => day.is_stuck()).map(((key, _)) => key)
}

pub fn State.last_reported_date(self, tanker: Str) -> Date? {
  @days.all_by(it => it.reported).under(tanker).reversed().limit(1).keys().first()?.date
}

// What the tanker's reports up to that date left aboard. A day that has none of its own only knows
// the load that it was last planned from.
pub fn State.reported_load(self, key: DayKey) -> Liters {
  reported = @days.all_by(it => it.reported).under(key.tanker).through((key.tanker, key.date))
  reported.reversed().limit(1).values().first()?.load else 0
}

pub fn State.ledger(self, tanker: Str) -> Ledger { @ledgers.get(tanker) else Ledger() }

pub fn State.tanker(self, key: DayKey) -> Tanker {
  @tankers.get(key.tanker) else panic("tankers are never removed")
}

pub fn State.job(self, id: Str) -> Job {
  @jobs.get(id) else panic("a job is taken off its day before it's removed")
}

// A job that's done is part of the record, so it can't be changed, booked or canceled.
pub fn State.unfinished_job(self, id: Str) -> Job {
  job = error.found(@jobs.get(id))
  if job.status is :done(_) { fail error.conflict("the job is already done", code: "done") }
  job
}

// A job that was done or put off remembers the report that caused it, until it's booked or
// unbooked. One that goes to another date loses its promise. A job is `waiting` part way through a
// move, so that alone doesn't end a promise.
pub fn State.set_status(edit self, id: Str, status: Status, by_report: Int? = none) {
  claim stays_safe(old self, self)
  claim if ledgers_agree(old self) { ledgers_agree(self) }
  claim if bookings_agree(old self)
      and (is_on_no_day(old self, id) or (old @jobs).row(id)?.status == status) {
    bookings_agree(self)
  }

  claim if status is :booked(key) | :put_off(key)
      and date_and_window(old @jobs, id)?.0 == key.date {
    every other: Text {
      date_and_window(@jobs, other) == date_and_window(old @jobs, other)
    }
  }

  job = @job(id)
  taken_by_report = match status {
    :waiting | :booked(_) => none
    :put_off(_) | :done(_) => by_report else job.taken_by_report
  }

  var changed = Job { ..job, status, taken_by_report }
  if changed.day() is some(key) and job.promise?.date != key.date { changed.promise = none }
  @jobs.put(id, changed)
}

// For jobs that were put off from the day, and are about to go back on it.
pub fn State.book_again(edit self, key: DayKey, ids: [Text]) {
  proved require every id in ids { @jobs.row(id) is some(job) and job.is_open_on(key) }
  claim invariants.breaks_nothing(old self, self)
  claim every id in ids { @jobs.row(id)?.status == :booked(key) }
  claim every id: Text { ids.has(id) or identical(@jobs.row(id), (old @jobs).row(id)) }

  for done, id in ids {
    invariant invariants.breaks_nothing(old self, self)
    invariant every other in ids { @jobs.row(other) is some(job) and job.is_open_on(key) }
    invariant every other in ids[..done] { @jobs.row(other)?.status == :booked(key) }

    @set_status(id, :booked(key))
  }
}

pub fn State.set_promise(edit self, id: Str, promise: Promise?) {
  claim if promise is none or (bookings_agree(old self) and is_on_no_day(old self, id)) {
    is_revision(old self, self)
  }

  job = @job(id)
  if job.promise != promise { @jobs.put(id, Job { ..job, promise }) }
}

// For a job that's about to be taken off its day. If that has begun, the tank may be empty already.
pub fn State.remember_day(edit self, id: Str, today: Date) {
  claim is_revision(old self, self)
  claim invariants.keeps_windows(old self, self)

  job = @job(id)
  if job.day() is some(key) and key.date <= today and not job.taken_off.has(key) {
    @jobs.put(id, Job { ..job, taken_off: job.taken_off + [key] })
  }
}

pub fn State.remove_job(edit self, id: Str) {
  claim if bookings_agree(old self) and is_on_no_day(old self, id) { is_revision(old self, self) }

  @jobs.remove(id)
}

pub const database = saved_state.Database<State>.new()

pub State is saved_state.Stored {
  keeps_members = true

  fn rules(before: State, after: State, edit tx: Tx) {
    // A new table won't compile until it's listed here.
    State { tankers, plants, roads: times, jobs, days, ledgers: _ } = after

    tx.guard_rule(
      "the fleet is within its quota",
      tankers.size() <= max_tankers,
      message: "There are too many tankers.",
    )

    tx.guard_rule(
      "the plants are within their quota",
      plants.size() <= max_plants,
      message: "There are too many plants.",
    )

    tx.guard_rule(
      "the travel times are within their quota",
      times.size() <= max_roads,
      message: "There are too many travel times.",
    )

    tx.guard_rule(
      "the bookings are within their quota",
      jobs.count_by(it => it.status, "booked") <= max_bookings,
      message: "There are too many booked or missed jobs.",
    )

    // An earlier release could save a longer day, which still has to be worked through.
    days_fit = days.all_changes(before.days, (_, was, day) => {
      (day?.jobs.size else 0) <= max(max_jobs_in_a_day, was?.jobs.size else 0)
    })

    tx.guard_rule("no day grows past its quota of jobs", days_fit)

    now = Now.at(tx.now)
    safety.guard(before, after, now, edit tx)
    if not tx.skips_proof {
      proved require if is_valid(before, now.date) { is_valid(after, now.date) }
    }
  }
}
