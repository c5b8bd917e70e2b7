// Decides which jobs stay on a day that was planned again. These functions return the ids of the
// jobs that they put off.
import ./invariants {
  bookings_agree, date_and_window, day_of, is_on_no_day, is_revision, is_stored, keeps_windows,
  only_puts_off,
}
import ./loads
import ./plan { Plan }
import ./revisions
import ./rounds
import ./schedule { Planner }
import ./state { Day, DayKey, State }

// Any change to today's plans may free the allowance that a stuck load needs, so each ends with
// this.
pub fn retry_stuck(edit planner: Planner, edit state: State) -> List<Text> {
  claim is_revision(old state, state)
  claim only_puts_off(old state, state, result)

  put_off = empty_stuck(edit planner, edit state)
  rounds.share_out(edit planner, edit state)
  put_off
}

// Plans each stuck load that can now be unloaded whole, and settles today's jobs.
pub fn empty_stuck(edit planner: Planner, edit state: State) -> List<Text> {
  claim is_revision(old state, state)
  claim only_puts_off(old state, state, result)

  loop {
    invariant is_revision(old state, state) and only_puts_off(old state, state, [])

    // Freeing one load may free another, since the other tankers give way to it.
    if plan_whole_loads(edit planner, edit state) { continue }
    if not fit_left_out_jobs(edit planner, edit state) { break }
  }

  settle_each(edit state, state.keys_on(planner.now.date))
}

// Returns true if a stuck day was planned again, and can now end empty.
fn plan_whole_loads(edit planner: Planner, edit state: State) -> Bool {
  claim is_revision(old state, state)
  claim only_puts_off(old state, state, [])

  // A round that can now take the whole load keeps its times.
  today = planner.now.date
  planned = state.stuck_on(today).map(key => (key, state.day(key).plan))
  _ = revisions.keep_each(edit planner, edit state, planned)
  stuck = state.stuck_on(today)
  if stuck.is_empty() { return false }

  // Making room plans the whole fleet, so it's only tried for a load that it could help.
  var unshared = rounds.left_out(state, today)
  var bare = loads.without_visits(edit planner, unshared, today)
  for key in stuck {
    invariant is_revision(old state, state) and only_puts_off(old state, state, [])
    invariant every other: DayKey { is_stored(bare, other, day_of(state, other)) }

    day = planner.as_of_now(state, key)
    if loads.with_room_for(edit planner, unshared, bare, key, day) is none { continue }
    planner.mark_upset(key)
    revisions.replan(edit planner, edit state, key, day)
    unshared = rounds.left_out(state, today)
    bare = loads.without_visits(edit planner, unshared, today)
  }

  state.stuck_on(today).size < stuck.size
}

// Plans today's days again if they can now have a job that they left out, even in place of later
// ones. Returns true if any can.
fn fit_left_out_jobs(edit planner: Planner, edit state: State) -> Bool {
  claim is_revision(old state, state)
  claim only_puts_off(old state, state, [])

  var has_gained = false
  for key in state.keys_on(planner.now.date) {
    invariant is_revision(old state, state) and only_puts_off(old state, state, [])

    day = planner.as_of_now(state, key)
    if day.is_stuck() or revisions.jobs_of(day.plan) == day.jobs { continue }
    var unshared = rounds.left_out(state, key.date)
    found = planner.best_plan(unshared, key, Day { ..day, plan: none }, day.jobs)
    if kept_by(found, day.jobs) <= kept_by(day.plan, day.jobs) { continue }
    revisions.adopt(edit unshared, key, day, found)
    rounds.give_back(edit planner, edit unshared, state, key.date)
    state = unshared
    has_gained = true
  }

  has_gained
}

// Whether the plan visits each of `jobs`. Of two such lists, the greater keeps the earlier job.
fn kept_by(found: Plan?, jobs: [Text]) -> List<Bool> {
  visited = revisions.jobs_of(found)
  jobs.map(id => visited.has(id))
}

pub fn settle_each(edit state: State, keys: [DayKey]) -> List<Text> {
  claim is_revision(old state, state)
  claim only_puts_off(old state, state, result)

  var put_off = List<Text>()
  for key in keys { put_off.append(settle(edit state, key)) }

  put_off
}

// Puts off the jobs that the day's plan leaves out. It's not for a day that has passed, which keeps
// the jobs that it missed.
pub fn settle(edit state: State, key: DayKey) -> List<Text> {
  claim is_revision(old state, state)
  claim only_puts_off(old state, state, result)

  day = state.day(key)
  visited = revisions.jobs_of(day.plan)
  put_off = day.jobs.filter(id => not visited.has(id))
  if put_off.is_empty() { return [] }
  state.put_day(key, Day { ..day, jobs: day.jobs.filter(id => visited.has(id)) })
  spec days = state.days
  for id in put_off {
    invariant is_revision(old state, state) and identical(state.days, days)
    invariant if bookings_agree(old state) {
      every job in put_off {
        is_on_no_day(state, job) and date_and_window(old state.jobs, job)?.0 == key.date
      }
    }

    invariant keeps_windows(old state, state)

    state.set_status(id, :put_off(key))
  }

  put_off
}
