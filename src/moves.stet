// Takes jobs off their days, to unbook them or to put them somewhere else.
import ./invariants { bookings_agree, is_on_no_day, is_revision, keeps_windows }
import ./plan { Plan }
import ./revisions
import ./schedule { Planner }
import ./settling
import ./state { Day, DayKey, State }

pub fn unbook(edit planner: Planner, edit state: State, id: Str) {
  claim is_revision(old state, state)
  claim if bookings_agree(old state) { is_on_no_day(state, id) }

  begin_move(edit planner, edit state, id)
  state.set_promise(id, none)
  settling.finish_move(edit planner, edit state)
}

// Unbooks a job, but keeps its promise, and keeps its allowance from the stuck tankers' rounds,
// since it may need them again. The move ends with `settling.finish_move`.
pub fn begin_move(edit planner: Planner, edit state: State, id: Str) {
  claim is_revision(old state, state)
  claim if bookings_agree(old state) { is_on_no_day(state, id) }

  was_booked = state.job(id).status is :booked(_)
  take_off_day(edit planner, edit state, id)
  if was_booked {
    _ = settling.settle(edit planner, edit state, planner.now.date)
  }
}

// Takes a job off the day that it's booked on or was put off from, if there is one. The allowance
// that this frees isn't offered to the stuck loads yet.
pub fn take_off_day(edit planner: Planner, edit state: State, id: Str) {
  claim is_revision(old state, state)
  claim if bookings_agree(old state) { is_on_no_day(state, id) }

  state.remember_day(id, planner.now.date)
  if state.job(id).status is :put_off(_) { return state.set_status(id, :waiting) }
  :booked(key) = state.job(id).status else return
  var day = state.day(key)
  day.jobs.retain(job => job != id)
  prove if bookings_agree(old state) { bookings_agree(state) }
  prove if bookings_agree(state) {
    invariants.has_own_jobs(state.jobs, key, Day { ..day, plan: none })
  }

  prove if bookings_agree(state) { invariants.is_on_no_other_day(state, key, id) }
  state.put_day(key, Day { ..day, plan: none })
  prove if bookings_agree(old state) { is_on_no_day(state, id) }
  state.set_status(id, :waiting)
  prove if bookings_agree(old state) { is_on_no_day(state, id) }
  plan_the_rest(edit planner, edit state, key, day.plan)
}

// For a day that has lost some of the jobs in its plan `earlier`.
pub fn plan_the_rest(edit planner: Planner, edit state: State, key: DayKey, earlier: Plan?) {
  claim is_revision(old state, state)
  claim keeps_windows(old state, state)

  // Today's driver may be well along the sheet, so it keeps its other stops until they next report.
  if key.date == planner.now.date and revisions.keep_stops(edit planner, edit state, key, earlier) {
    return
  }

  revisions.replan(edit planner, edit state, key, :present, earlier)
  _ = settling.put_off_at_once(planner, edit state, state.keys_on(key.date))
}
