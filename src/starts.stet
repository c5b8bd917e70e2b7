// When and where the rest of a tanker's day starts. The whole rule is here.
//
// It starts where the tanker last reported, or at its yard if it has no report or has gone home
// since. It has gone home once its sheet is `finished` and that sheet's finish has passed. New
// roads can't change when that was, and only a report or a withdrawal undoes it.
//
// It starts no sooner than the day had got to: the time of its last report, or the time that it
// was last planned from. The clock alone doesn't move that, and each change chooses a `Start`.
//
// It also waits for the shift, unless the tanker has a report that day and no visits to make.
import ./hours { Minute, Now }
import ./invariants { is_stored }
import ./plan { drive, keeps_limits, Plan, Problem, Task }
import ./state { Day, DayKey, Report, State, Tanker }

// What a day is planned from.
pub type Start =
  | unchanged           // as far as it had got, since its driver may be following the sheet
  | present             // so that nothing new is planned in the past
  | homecoming(Minute)  // from the yard, when the tanker got back there
  | at(Minute)          // when a plan that's being kept sets out

// The time of one request, and which tankers had gone home by then.
pub type Whereabouts { now: Now, home_since: Map<DayKey, Minute> }

// Who has gone home is read from the sheets as the request found them, since a day can look
// finished part way through moving its only job.
pub fn Whereabouts.new(state: State, now: Now) -> Whereabouts {
  var home_since = Map<DayKey, Minute>()
  for (key, day) in state.days_on(now.date) {
    if finished_at(day) is some(finish) and finish <= now.minute { home_since[key] = finish }
  }

  Whereabouts { now, home_since }
}

// When the tanker is back in the yard, if it has reported and has nothing left to do.
fn finished_at(day: Day) -> Minute? {
  plan = try day.plan
  if day.reports.is_empty() or not plan.stops.is_empty() { none } else { plan.finish }
}

// Returns none if the day's tanker hasn't gone home.
pub fn Whereabouts.homecoming(self, key: DayKey) -> Start? { :homecoming(try @home_since.get(key)) }

// The stored day, as it is once it's planned from `start`.
pub fn Whereabouts.day_from(self, state: State, key: DayKey, start: Start) -> Day {
  claim is_stored(state, key, result)

  var day = state.day(key)
  match start {
    :unchanged => {}
    :present => if key.date == @now.date {
      day.not_before = max(day.not_before, @now.minute)
      day.went_home = day.went_home or @home_since.has(key)
    }
    :homecoming(finish) => {
      day.not_before = finish
      day.went_home = true
    }
    :at(minute) => day.not_before = minute
  }

  day
}

// For a day whose tanker has reported leaving a stop at that time.
pub fn follow_report(edit day: Day, left_at: Minute) {
  day.not_before = left_at
  day.went_home = false
}

pub fn undo_report(edit day: Day, report: Report) {
  day.not_before = report.not_before
  day.went_home = report.went_home
}

pub fn place(day: Day, tanker: Tanker) -> Text {
  if day.went_home { tanker.yard } else { day.reports.last()?.place else tanker.yard }
}

// The soonest that the tanker may set out for anything.
pub fn earliest(day: Day, tanker: Tanker) -> Minute {
  if day.reports.is_empty() {
    max(tanker.shift.from.minute, day.not_before)
  } else {
    day.not_before
  }
}

// When a plan sets out, for a problem whose `start` is the `earliest`.
pub fn setting_out(problem: Problem, has_visits: Bool) -> Minute {
  if has_visits { max(problem.start, problem.shift_start) } else { problem.start }
}

// Like `drive`, from the time that a plan with these tasks sets out.
pub fn drive_when_ready(problem: Problem, tasks: [Task]) -> Plan? {
  claim if result is some(plan) { keeps_limits(problem, plan) }

  start = setting_out(problem, has_visits: tasks.any(task => task is :collect(_)))
  if start == problem.start { return drive(problem, tasks) }
  drive(Problem { ..problem, start }, tasks)
}
