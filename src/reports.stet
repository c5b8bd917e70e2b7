// Drivers report what they did, and are sent the revised remainder of the day. A report is a fact,
// so it's recorded even if it wasn't planned, and only refused if it can't be true.
import error
import json { Json }
import time { Date }
import server/http { Request, Response, SignedIn, Staff }
import server/verbs { Verbs }
import ./access
import ./accounts { Role }
import ./current
import ./giving_back
import ./hours { ClockTime, Minute, Now }
import ./invariants {
  bookings_agree, breaks_nothing, is_on_no_other_day, is_revision, is_safe, is_valid, ledgers_agree,
  other_dates_stay_safe,
}
import ./mending
import ./moves
import ./plan { Plan }
import ./revisions
import ./rounds
import ./schedule { Planner }
import ./settling
import ./starts
import ./state { database, Day, DayKey, Event, Job, Report, State, max_jobs_in_a_day }
import ./units { Liters, Name, SomeLiters }

const max_reports_in_a_day = 200

pub fn add_routes(edit router: http.Router<Text>) {
  router.write("POST /days/:date/:name/collections", report_collection)
  router.write("POST /days/:date/:name/deliveries", report_delivery)
  router.write("POST /days/:date/:name/skips", report_skip)
  router.write("DELETE /days/:date/:name/reports/:number", withdraw_report)
  router.read("GET /ledgers", list_ledgers)
}

// `at` is when the driver left the stop, and is the present unless it's given.
data Collection is Json { job: Text, liters: Liters, at: ClockTime? }
data Delivery is Json { plant: Name, liters: SomeLiters, at: ClockTime? }
data Skip is Json { job: Text, at: ClockTime? }

type Caller = SignedIn<Text>

fn report_collection(
  caller: Caller,
  request: Request,
  date: Date,
  name: Name,
  sent: Collection,
) -> Response {
  report(caller, request, DayKey { date, tanker: name }, :collected(sent.job, sent.liters), sent.at)
}

fn report_delivery(
  caller: Caller,
  request: Request,
  date: Date,
  name: Name,
  sent: Delivery,
) -> Response {
  report(
    caller,
    request,
    DayKey { date, tanker: name },
    :delivered(sent.plant, sent.liters),
    sent.at,
  )
}

fn report_skip(caller: Caller, request: Request, date: Date, name: Name, sent: Skip) -> Response {
  report(caller, request, DayKey { date, tanker: name }, :skipped(sent.job), sent.at)
}

fn report(caller: Caller, request: Request, key: DayKey, event: Event, at: ClockTime?) -> Response {
  current.write_report(request, caller, key, event.job(), (state, now) => {
    record(edit state, now, key, caller, event, at)
  })
}

fn record(edit state: State, now: Now, key: DayKey, caller: Caller, event: Event, at: ClockTime?) {
  claim if succeeds and is_valid(old state, now.date) { is_valid(state, now.date) }
  claim identical(state.tankers, old state.tankers)
  claim if succeeds and event.job() is some(id) {
    (old state).jobs.row(id) is some(job)
      and job.status is not :done(_)
      and (caller.role > Int(Role.driver) or job.is_open_on(key) or job.taken_off.has(key))
  }

  check_is_latest_day(state, now, key)
  day = state.day(key)
  if day.reports.size >= max_reports_in_a_day {
    fail error.conflict("the day has too many reports")
  }

  left_at = time_of_report(day, now, key.date, at)
  place = match event {
    :collected(id, _) | :skipped(id) => reportable_job(state, key, caller, event, id).details.place
    :delivered(plant, _) =>
      error.check_field("plant", state.plants.get(plant), "isn't a plant").place
  }

  if event.job() is some(id) and not state.job(id).is_open_on(key) {
    var planner = Planner(state, now)
    moves.take_off_day(edit planner, edit state, id)
  }

  add_report(edit state, now, key, event, place, left_at)
}

fn add_report(edit state: State, now: Now, key: DayKey, event: Event, place: Str, left_at: Minute) {
  spec is_ready = is_valid(old state, now.date)
    and (if event.job() is some(id) { is_on_no_other_day(old state, key, id) })
  claim if succeeds and is_ready { is_valid(state, now.date) }
  claim identical(state.tankers, old state.tankers)

  var day = state.day(key)
  day.load = post(edit state, key, event.liters_collected(), event.liters_delivered())
  day.reports.push(Report {
    event,
    place,
    at: left_at,
    jobs: day.jobs,
    not_before: day.not_before,
    went_home: day.went_home,
  })

  jobs_before = day.jobs
  day.jobs.retain(id => event.job() != id)
  starts.follow_report(edit day, left_at)
  state.put_day(key, Day { ..day, plan: none })
  if event.job() is some(id) {
    prove if is_ready { bookings_agree(state) and invariants.is_on_no_day(state, id) }

    state.set_status(id, if event is :skipped(_) { :put_off(key) } else { :done(key) })
  }

  // These steps keep the proof quick.
  prove is_safe(state, key) and other_dates_stay_safe(key.date, old state, state)
  prove if is_ready { ledgers_agree(state) and bookings_agree(state) }
  var planner = Planner(state, now)
  revisions.replan(edit planner, edit state, key, :unchanged, day.plan)
  revise_the_rest(edit planner, edit state, key, day.plan)
  mark_taken_jobs(edit state, key, jobs_before, day.reports.size)
}

// Marks those of `jobs` that the report took out of the plan, for withdrawing it.
fn mark_taken_jobs(edit state: State, key: DayKey, jobs: [Text], number: Int) {
  claim breaks_nothing(old state, state)

  for id in jobs {
    status = state.job(id).status
    if status != :booked(key) { state.set_status(id, status, by_report: number) }
  }
}

// The path has the report's number, so that sending this twice can't withdraw two.
fn withdraw_report(
  caller: Caller,
  request: Request,
  date: Date,
  name: Name,
  number: Int,
) -> Response {
  key = DayKey { date, tanker: name }
  current.write_report(request, caller, key, none, (state, now) => {
    withdraw(edit state, now, key, caller, number)
  })
}

// Takes back a mistaken report, along with what it did to the day's jobs.
fn withdraw(edit state: State, now: Now, key: DayKey, caller: Caller, number: Int) {
  claim if succeeds and is_valid(old state, now.date) { is_valid(state, now.date) }
  claim identical(state.tankers, old state.tankers)

  if not access.is_office(caller) and time.days_between(key.date, now.date) > 1 {
    fail error.forbidden("only the office can withdraw a report from before yesterday")
  }

  var day = state.day(key)
  if number < 1 or number > day.reports.size { fail error.not_found() }
  check_is_latest_day(state, now, key)
  if number < day.reports.size {
    fail error.conflict("only the last report can be withdrawn", code: "out_of_order")
  }

  mistake = day.reports.remove(number - 1)
  day.load =
    post(edit state, key, -mistake.event.liters_collected(), -mistake.event.liters_delivered())
  state.put_day(key, Day { ..day, plan: none })

  // These steps keep the proof quick.
  prove is_safe(state, key) and other_dates_stay_safe(key.date, old state, state)
  prove if is_valid(old state, now.date) { ledgers_agree(state) and bookings_agree(state) }
  restore_day(edit state, key, mistake, number)
  var planner = Planner(state, now)
  if key.date == now.date {
    giving_back.shift_shares(edit planner, edit state, key, day.plan)
  }

  fallback = state.day(key).plan else copy day.plan
  revisions.replan(edit planner, edit state, key, :unchanged, fallback)

  // A job that doesn't fit now mustn't displace another later on.
  _ = settling.put_off_at_once(planner, edit state, [key])
  revise_the_rest(edit planner, edit state, key, day.plan)
}

// Gives the day back the jobs that the report took, and the start that it had before.
fn restore_day(edit state: State, key: DayKey, mistake: Report, number: Int) {
  claim breaks_nothing(old state, state)

  if mistake.event is :collected(id, _) {
    if state.job(id).status != :done(key) { panic("a job that was collected stays done") }
    state.set_status(id, :put_off(key))
  }

  // What the office has done with any of them since then stands.
  taken = mistake.jobs.filter(id => {
    state.jobs.get(id) is some(job) and job.is_open_on(key) and job.taken_by_report == number
  })

  restored = taken.first_items(max(max_jobs_in_a_day - state.day(key).jobs.size, 0))
  state.book_again(key, restored)
  var day = state.day(key)
  day.jobs = in_old_places(day.jobs, restored, mistake.jobs)
  starts.undo_report(edit day, mistake)
  state.put_day(key, Day { ..day, plan: none })
}

// Adds each of `restored` to `jobs`, after the job that it followed in the order `earlier`.
fn in_old_places(jobs: [Text], restored: [Text], earlier: [Text]) -> List<Text> {
  claim every id in result { jobs.has(id) or restored.has(id) }

  var merged = copy jobs, next = 0
  for id in earlier {
    if restored.has(id) { merged.insert(next, id) }
    if merged.find(id) is some(at) { next = at + 1 }
  }

  merged
}

// A ledger is one running account, so a tanker's reports have to come in the order of their days.
fn check_is_latest_day(state: State, now: Now, key: DayKey) {
  if key.date > now.date {
    fail error.conflict("that day hasn't come yet", code: "future")
  }

  if state.last_reported_date(key.tanker) is some(latest) and latest > key.date {
    fail error.conflict("the tanker has reports for a later day", code: "out_of_order")
  }
}

fn time_of_report(day: Day, now: Now, date: Date, at: ClockTime?) -> Minute {
  is_today = date == now.date
  previous = day.reports.last()?.at else 0
  if is_today and at is none { return max(now.minute, previous) }
  minute = error.check_field("at", at, "is needed for a day that has passed").minute
  if is_today and minute > now.minute {
    fail error.conflict("that time hasn't come yet", code: "future")
  }

  if minute < previous {
    fail error.conflict("that's before the last report", code: "out_of_order")
  }

  minute
}

// A driver may have emptied a tank before hearing that its job was put off, moved or unbooked.
fn reportable_job(state: State, key: DayKey, caller: Caller, event: Event, id: Str) -> Job {
  job = state.jobs.get(id) else fail not_on_day()
  if job.day() != key {
    may_collect = access.is_office(caller) or job.taken_off.has(key)
    if event is :skipped(_) or not may_collect { fail not_on_day() }
  }

  state.unfinished_job(id)
}

fn not_on_day() -> error.Error {
  error.conflict("the job isn't on this day", code: "not_on_day")
}

// Adds to the tanker's ledger, and returns the liters that are then aboard.
fn post(edit state: State, key: DayKey, collected: Int, delivered: Int) -> Liters {
  var account = state.ledger(key.tanker)
  if not account.record(collected, delivered, state.tanker(key).capacity_liters) {
    fail error.conflict(
      "that can't be, with {account.aboard} liters aboard",
      code: "impossible_load",
    )
  }

  state.ledgers.put(key.tanker, account)
  account.aboard
}

// For after a day's reports have changed, and its plan `earlier` has been revised. The other
// tankers' plans may have counted on an allowance that's now used.
fn revise_the_rest(edit planner: Planner, edit state: State, key: DayKey, earlier: Plan?) {
  claim is_revision(old state, state)
  claim every other: DayKey {
    if other.date == key.date and other != key and key.date >= old planner.now.date {
      is_safe(state, other)
    }
  }

  if key.date < planner.now.date { return }
  if state.day(key).is_stuck() {
    _ = rounds.improve(edit planner, edit state, key, :unchanged, earlier)
  }

  others = state.days_on(key.date).map(((other, _)) => other).filter(other => other != key)
  _ = mending.mend(edit planner, edit state, others)
}

data LedgerView { collected_liters: Int, delivered_liters: Int, aboard_liters: Int }
data LedgerList is Json { ledgers: Map<Text, LedgerView> }

fn list_ledgers(_: Staff<Text>, request: Request) -> LedgerList {
  database.read(request, state => {
    var ledgers = Map<Text, LedgerView>()
    for name in state.tankers.all().keys() {
      account = state.ledger(name)
      ledgers[name] = LedgerView {
        collected_liters: account.collected,
        delivered_liters: account.delivered,
        aboard_liters: account.aboard,
      }
    }

    LedgerList { ledgers }
  })
}
