// How a change to the plans ends. A route that has changed any of a date's plans calls `finish` for
// that date, and needs nothing else from here. The store may refuse a change that doesn't.
//
// Until then, a job that a new plan leaves out stays on its day, since a later step may free the
// allowance that it needs. Today's free allowance goes, in this order, to:
//
// 1. each stuck load that can now be unloaded whole
// 2. the jobs that were left out, and those that still don't fit are put off
// 3. the rounds of the tankers that are still stuck
//
// No tanker is stuck on a later date, so there the jobs that were left out are just put off. These
// functions return the ids of the jobs that they put off.
import time { Date }
import ./invariants {
  bookings_agree, date_and_window, is_on_no_day, is_revision, keeps_windows, only_puts_off,
}
import ./loads
import ./plan { Plan }
import ./revisions
import ./rounds
import ./schedule { Planner }
import ./state { Day, DayKey, State }

pub fn finish(edit planner: Planner, edit state: State, date: Date) -> List<Text> {
  claim is_revision(old state, state)
  claim only_puts_off(old state, state, result)

  put_off = settle(edit planner, edit state, date)
  if date == planner.now.date { share_out(edit planner, edit state) }
  put_off
}

// `finish` without step 3, for a change that has to go on from the outcome.
pub fn settle(edit planner: Planner, edit state: State, date: Date) -> List<Text> {
  claim is_revision(old state, state)
  claim only_puts_off(old state, state, result)

  if date == planner.now.date { use_free_allowance(edit planner, edit state) }
  put_off_at_once(planner, edit state, state.keys_on(date))
}

// Step 3 alone. It's for moving a job, which settles the days as it goes, but holds the rounds back
// until the job has its new place.
pub fn finish_move(edit planner: Planner, edit state: State) {
  claim is_revision(old state, state)

  share_out(edit planner, edit state)
}

// Puts off the jobs that these days' plans leave out, so that no later step gives them another try.
// A day that has passed keeps the jobs that it missed.
pub fn put_off_at_once(planner: Planner, edit state: State, keys: [DayKey]) -> List<Text> {
  claim is_revision(old state, state)
  claim only_puts_off(old state, state, result)

  var put_off = List<Text>()
  for key in keys {
    if key.date >= planner.now.date { put_off.append(put_off_left_out(edit state, key)) }
  }

  put_off
}

fn use_free_allowance(edit planner: Planner, edit state: State) {
  claim is_revision(old state, state)
  claim only_puts_off(old state, state, [])

  loop {
    invariant is_revision(old state, state) and only_puts_off(old state, state, [])

    // Freeing one load may free another, since the other tankers give way to it.
    if plan_whole_loads(edit planner, edit state) { continue }
    if not fit_left_out_jobs(edit planner, edit state) { return }
  }
}

// Returns true if a stuck day was planned again, and can now end empty.
fn plan_whole_loads(edit planner: Planner, edit state: State) -> Bool {
  claim is_revision(old state, state)
  claim only_puts_off(old state, state, [])

  // A round that can now take the whole load keeps its times.
  today = planner.now.date
  planned = state.stuck_on(today).map(key => (key, state.day(key).plan))
  _ = revisions.keep_each(edit planner, edit state, planned)
  stuck = state.stuck_on(today)
  if stuck.is_empty() { return false }

  // Making room plans the whole fleet, so it's only tried for a load that it could help.
  var unshared = rounds.without_rounds(state, today)
  var bare = loads.without_visits(edit planner, unshared, today)
  for key in stuck {
    invariant is_revision(old state, state) and only_puts_off(old state, state, [])

    round = state.day(key).plan
    if loads.with_room_for(edit planner, unshared, bare, key, :present, round) is none { continue }
    planner.allow_rerouting(key)
    revisions.replan(edit planner, edit state, key, :present, round)
    unshared = rounds.without_rounds(state, today)
    bare = loads.without_visits(edit planner, unshared, today)
  }

  state.stuck_on(today).size < stuck.size
}

// Plans today's days again if they can now have a job that they left out, even in place of later
// ones. Returns true if any can.
fn fit_left_out_jobs(edit planner: Planner, edit state: State) -> Bool {
  claim is_revision(old state, state)
  claim only_puts_off(old state, state, [])

  var has_gained = false
  for key in state.keys_on(planner.now.date) {
    invariant is_revision(old state, state) and only_puts_off(old state, state, [])

    day = state.day(key)
    if day.is_stuck() or revisions.jobs_of(day.plan) == day.jobs { continue }
    var unshared = rounds.without_rounds(state, key.date)
    found = planner.best_plan(unshared, key, :present, day.jobs, earlier: none)
    if kept_by(found, day.jobs) <= kept_by(day.plan, day.jobs) { continue }
    revisions.adopt(planner, edit unshared, key, :present, found)
    rounds.keep_rounds(edit planner, edit unshared, state, key.date)
    state = unshared
    has_gained = true
  }

  has_gained
}

// Whether the plan visits each of `jobs`. Of two such lists, the greater keeps the earlier job.
fn kept_by(found: Plan?, jobs: [Text]) -> List<Bool> {
  visited = revisions.jobs_of(found)
  jobs.map(id => visited.has(id))
}

fn put_off_left_out(edit state: State, key: DayKey) -> List<Text> {
  claim is_revision(old state, state)
  claim only_puts_off(old state, state, result)

  day = state.day(key)
  visited = revisions.jobs_of(day.plan)
  put_off = day.jobs.filter(id => not visited.has(id))
  if put_off.is_empty() { return [] }
  state.put_day(key, Day { ..day, jobs: day.jobs.filter(id => visited.has(id)) })
  spec days = state.days
  for id in put_off {
    invariant is_revision(old state, state) and identical(state.days, days)
    invariant if bookings_agree(old state) {
      every job in put_off {
        is_on_no_day(state, job) and date_and_window(old state.jobs, job)?.0 == key.date
      }
    }

    invariant keeps_windows(old state, state)

    state.set_status(id, :put_off(key))
  }

  put_off
}

// Gives today's stuck tankers the allowance that's free. One that changes its round may leave a
// share that another can use.
fn share_out(edit planner: Planner, edit state: State) {
  claim is_revision(old state, state)
  claim only_puts_off(old state, state, [])

  var may_be_more = true
  while may_be_more {
    may_be_more = false
    for key in state.stuck_on(planner.now.date) {
      round = state.day(key).plan
      if rounds.improve(edit planner, edit state, key, :present, round) { may_be_more = true }
    }
  }
}
