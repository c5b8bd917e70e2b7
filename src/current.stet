// Every route that shows or changes a plan goes through here, so a load that was left aboard
// overnight is in today's plan before anyone looks at it.
//
// This is also the one place that decides when that plan is saved. A late report may yet correct
// the load, and saving would keep the jobs that it put off, so it's saved as late as it can be:
//
// - A `read` never saves it.
// - A `write` saves it if the change has a bearing on today's plans.
// - A `write_report` for today saves it. One for an earlier day leaves it to the next request,
//   unless it takes a job off today while a tanker is stuck.
import error
import time { Date }
import server/http { Request, Response, SignedIn }
import server/saved_state { Author, Tx }
import ./access
import ./hours { Now }
import ./invariants { breaks_nothing }
import ./overnight
import ./schedule { Planner }
import ./settling
import ./sheets
import ./state { database, DayKey, State }

pub fn read<T: Copy + Owned>(
  request: Request,
  show: pure fn(State, Now) -> T fails error.Error,
) -> T {
  now = Now.at(Clock.now())
  database.read(request, saved => {
    var state = copy saved

    // allow(lost-edit): the next write for today works this out again, and saves it.
    overnight.carry_over(edit state, now.date)
    show(state, now)
  })
}

pub fn write(
  request: Request,
  by: any Author,
  change: pure fn(edit State, edit Tx, Now) -> Response fails error.Error,
) -> Response {
  database.write(request, by, (state, tx) => {
    now = Now.at(tx.now)
    saved = copy state
    overnight.carry_over(edit state, now.date)
    shown = copy state
    reply = change(edit state, edit tx, now)
    leave_today_unsaved(edit state, saved, shown, now)
    reply
  })
}

// Adds or withdraws a report of the day `key`, if the caller may use it, and replies with its
// revised sheet. `job` is the one that a new report is about.
pub fn write_report(
  request: Request,
  caller: SignedIn<Text>,
  key: DayKey,
  job: Text?,
  change: pure fn(edit State, Now) fails error.Error,
) -> Response {
  database.write(request, caller, (state, tx) => {
    access.permit(state, caller, key.tanker)
    now = Now.at(tx.now)
    if key.date == now.date { overnight.carry_over(edit state, now.date) }
    takes_job_off_today = key.date < now.date and is_booked_on(state, job, now.date)
    change(edit state, now)
    if takes_job_off_today { save_today_if_stuck(edit state, now) }
    http.json_of(200, sheets.sheet(state, now, key, caller))
  })
}

fn is_booked_on(state: State, job: Text?, date: Date) -> Bool {
  job is some(id) and state.jobs.get(id)?.status is some(:booked(key)) and key.date == date
}

// A stuck load can't wait for the allowance that a job has freed.
fn save_today_if_stuck(edit state: State, now: Now) {
  claim breaks_nothing(old state, state)

  if state.stuck_on(now.date).is_empty() { return }
  var planner = Planner(state, now)
  overnight.carry_over(edit state, now.date)
  _ = settling.finish(edit planner, edit state, now.date)
}

// After a change that left today as it was `shown`, today goes back to how it was `saved`, provided
// that the next request will show the same again.
fn leave_today_unsaved(edit state: State, saved: State, shown: State, now: Now) {
  claim breaks_nothing(old state, state)

  if overnight.stale_days(saved, now.date).is_empty() or not state.has_same_plans(shown, now.date) {
    return
  }

  var planner = Planner(state, now)
  carried = state.keys_on(now.date).filter(key => saved.day(key) != shown.day(key))
  restored = overnight.undo_carry_over(edit planner, state, saved, carried) else return

  var next = copy restored

  // allow(lost-edit): the store would refuse a stuck day that the change has made a way out for.
  _ = settling.settle(edit planner, edit next, now.date)
  if not next.has_same_plans(restored, now.date) { return }

  // allow(lost-edit): this is only to see what the next request would show.
  overnight.carry_over(edit next, now.date)
  if next.has_same_plans(state, now.date) { state = restored }
}
