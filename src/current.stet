// The state as it stands today. Routes that show or change a plan go through these, so a
// load that was left aboard overnight is in today's plan before anyone looks at it.
import error
import server/http { Request, Response }
import server/saved_state { Author, Tx }
import ./hours { Now }
import ./invariants { breaks_nothing }
import ./overnight
import ./revisions
import ./rounds
import ./schedule { Planner }
import ./settling
import ./state { database, Day, DayKey, State }

pub fn read<T: Copy + Owned>(
  request: Request,
  show: pure fn(State, Now) -> T fails error.Error,
) -> T {
  now = Now.at(Clock.now())
  database.read(request, saved => {
    var state = copy saved

    // allow(lost-edit): the next write for today works this out again, and saves it.
    overnight.carry_over(edit state, now.date)
    show(state, now)
  })
}

pub fn write(
  request: Request,
  by: any Author,
  change: pure fn(edit State, edit Tx, Now) -> Response fails error.Error,
) -> Response {
  database.write(request, by, (state, tx) => {
    now = Now.at(tx.now)
    saved = copy state
    overnight.carry_over(edit state, now.date)
    shown = copy state
    reply = change(edit state, edit tx, now)
    leave_today_unsaved(edit state, saved, shown, now)
    reply
  })
}

// A late report may yet correct an overnight load, and saving today would keep the jobs that it put
// off. So after a change that left today as it was `shown`, today goes back to how it was `saved`,
// provided that the next request will show the same again.
fn leave_today_unsaved(edit state: State, saved: State, shown: State, now: Now) {
  claim breaks_nothing(old state, state)

  if overnight.stale_days(saved, now.date).is_empty() or not state.has_same_plans(shown, now.date) {
    return
  }

  var planner = Planner(state, now)
  carried = state.keys_on(now.date).filter(key => saved.day(key) != shown.day(key))
  restored = put_back(edit planner, state, saved, carried) else return

  var next = copy restored

  // allow(lost-edit): the store would refuse a stuck day that the change has made a way out for.
  _ = settling.settle(edit planner, edit next, now.date)
  if not next.has_same_plans(restored, now.date) { return }

  // allow(lost-edit): this is only to see what the next request would show.
  overnight.carry_over(edit next, now.date)
  if next.has_same_plans(state, now.date) { state = restored }
}

// Gives the days their saved loads and plans, less any job that the office has taken away. Returns
// none if the facts have changed under one of the plans.
fn put_back(edit planner: Planner, state: State, saved: State, keys: [DayKey]) -> State? {
  claim if result is some(restored) { breaks_nothing(state, restored) }

  var restored = copy state
  for key in keys {
    Day { jobs, load, not_before, .. } = saved.day(key)
    open = jobs.filter(id => restored.jobs.get(id) is some(job) and job.is_open_on(key))
    restored.book_again(key, open)
    restored.put_day(key, Day { ..restored.day(key), jobs: open, plan: none, load, not_before })
  }

  for key in keys {
    was = saved.day(key)
    if was.is_stuck() {
      rounds.keep_round(edit planner, edit restored, key, was.plan)
    } else if was.plan is not none
        and not revisions.keep_stops(
          edit planner,
          edit restored,
          key,
          was.plan,
          :no_more_than_before,
        ) {
      return none
    }

    day = restored.day(key)
    if day.jobs == was.jobs and day != was { return none }
  }

  restored
}
