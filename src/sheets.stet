// A day as its driver reads it.
import json { Json }
import time { Date }
import server/http { Request, SignedIn }
import server/verbs { Verbs }
import ./access
import ./current
import ./hours { clock_text, ClockWindow, Now }
import ./lateness
import ./plan { gain, Stop }
import ./state { Day, DayKey, Details, Report, Stage, State, Tanker }
import ./units { Name }

pub fn add_routes(edit router: http.Router<Text>) {
  router.read("GET /days/:date", list_sheets)
  router.read("GET /days/:date/:name", show_sheet)
}

type Action = collect | unload

// A visit has `job`, `details`, `late_minutes` and a `window` that may be null. An unloading has
// `plant`.
data StopView {
  action: Action,
  job: Text? = none,
  plant: Text? = none,
  arrive: Text,
  begin: Text,
  leave: Text,
  liters: Int,
  aboard_after: Int,
  window: ClockWindow?? = none,
  late_minutes: Int? = none,
  details: Details? = none,
}

data ReportView { number: Int, event: Text, job: Text?, plant: Text?, liters: Int, at: Text }

fn report_view(number: Int, report: Report) -> ReportView {
  (event, liters): (Text, Int) = match report.event {
    :collected(_, amount) => ("collected", amount)
    :delivered(_, amount) => ("delivered", amount)
    :skipped(_) => ("skipped", 0)
  }

  plant = if report.event is :delivered(name, _) { some(name) } else { none }
  ReportView { number, event, job: report.event.job(), plant, liters, at: clock_text(report.at) }
}

// `stuck` means that the plants can't take all of the load today.
type Outlook = free | planned | overtime | stuck | finished | past

fn outlook(day: Day, tanker: Tanker, date: Date, now: Now) -> Outlook {
  claim if date >= now.date {
    (result == :stuck)
      == (day.load + (if day.plan is some(plan) { gain(plan.stops) } else { 0 }) > 0)
  }

  if date < now.date { return :past }
  if day.is_stuck() { return :stuck }
  if day.plan is some(plan) and not plan.stops.is_empty() {
    is_in_shift = tanker.works_on(date) and plan.finish <= tanker.shift.until.minute
    return if is_in_shift { :planned } else { :overtime }
  }

  if day.reports.is_empty() { :free } else { :finished }
}

// A job that was on this day, and was put off or missed.
data NotVisited {
  job: Text,
  status: Stage,
  window: ClockWindow??,
  late_minutes: Int,
  details: Details,
}

fn not_visited(state: State, now: Now, key: DayKey) -> List<NotVisited> {
  rows = state.jobs.all_with_key(it => it.day, key).to_list()
  views = rows.map(((id, job)) => NotVisited {
    job: id,
    status: job.stage(now.date),
    window: some(job.promise?.window),
    late_minutes: 0,
    details: job.details,
  })

  views.filter(view => view.status is :put_off | :missed)
}

// `start`, `finish` and `stops` are for what's left of the day.
pub data Sheet is Json {
  date: Date,
  tanker: Text,
  status: Outlook,
  aboard_liters: Int,
  carried_liters: Int,
  start: Text?,
  finish: Text?,
  stops: List<StopView>,
  reports: List<ReportView>,
  not_visited: List<NotVisited>,
}

pub fn sheet(state: State, now: Now, key: DayKey, reader: SignedIn<Text>) -> Sheet {
  proved require access.has_use_of(state, reader, key.tanker)

  day = state.day(key)
  remainder = if key.date < now.date { none } else { day.plan }
  Sheet {
    date: key.date,
    tanker: key.tanker,
    status: outlook(day, state.tanker(key), key.date, now),
    aboard_liters: if key.date < now.date { state.reported_load(key) } else { day.load },
    carried_liters: carried_liters(state, now, key),
    start: remainder.map(plan => clock_text(plan.start)),
    finish: remainder.map(plan => clock_text(plan.finish)),
    stops: remainder.map(plan => stop_views(state, day.load, plan.stops)) else [],
    reports: List.filled_by(day.reports.size, at => report_view(at + 1, day.reports[at])),
    not_visited: not_visited(state, now, key),
  }
}

// Tomorrow is planned from an empty tanker until it begins, so this warns that its sheet will
// change.
fn carried_liters(state: State, now: Now, key: DayKey) -> Int {
  if now.date.plus_days(1) != key.date { return 0 }
  state.day(DayKey { ..key, date: now.date }).final_load()
}

fn stop_views(state: State, load: Int, stops: [Stop]) -> List<StopView> {
  var aboard = load, views = List<StopView>()
  for stop in stops {
    aboard += stop.change()
    job = stop.job().map(id => state.job(id))
    views.push(StopView {
      action: if stop.task is :collect(_) { :collect } else { :unload },
      job: stop.job(),
      plant: if stop.task is :unload(plant) { plant } else { none },
      arrive: clock_text(stop.arrive),
      begin: clock_text(stop.begin),
      leave: clock_text(stop.leave),
      liters: stop.liters,
      aboard_after: aboard,
      window: if job is some(visited) { some(visited.promise?.window) } else { none },
      late_minutes: job.map(_ => lateness.of_stop(state, stop)),
      details: job?.details,
    })
  }

  views
}

data SheetList is Json { days: List<Sheet> }

// A driver is shown only their own tankers.
fn list_sheets(caller: SignedIn<Text>, request: Request, date: Date) -> SheetList {
  current.read(request, (state, now) => {
    tankers = state.tankers.all().to_list().filter(((_, tanker)) => access.may_use(caller, tanker))
    SheetList {
      days: tankers.map(((tanker, _)) => sheet(state, now, DayKey { date, tanker }, caller)),
    }
  })
}

fn show_sheet(caller: SignedIn<Text>, request: Request, date: Date, name: Name) -> Sheet {
  current.read(request, (state, now) => {
    access.permit(state, caller, name)
    sheet(state, now, DayKey { date, tanker: name }, caller)
  })
}
