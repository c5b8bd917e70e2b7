// Mends the plans when the facts under them change. A job that no longer fits is put off, which
// gives it back to the office. These functions return the ids of the jobs that they put off.
//
// A job that a new plan leaves out stays on its day until that's settled, since a later step may
// free the allowance that it needs.
import json { Json }
import time { Date }
import server/http
import ./hours { Now }
import ./invariants {
  bookings_agree, breaks_nothing, date_and_window, day_of, is_on_no_day, is_revision, is_safe,
  is_stored, keeps_windows, may_adopt, only_puts_off, starts_from_ledger,
}
import ./lateness
import ./loads
import ./plan { Plan }
import ./rounds
import ./schedule { Planner }
import ./search
import ./state { Day, DayKey, State }

// The reply to a change of the facts. `late` has the jobs whose late minutes grew, by date, tanker
// and order of visit.
pub data Outcome is Json { put_off: List<Text>, late: List<Text> }

// For after a change to a tanker, a plant or a travel time.
pub fn mend_upcoming(edit state: State, now: Now) -> Outcome {
  claim is_revision(old state, state)
  claim every key: DayKey { key.date < now.date or is_safe(state, key) }

  var planner = Planner(state, now)
  before = copy state
  keys = state.days_from(now.date)
  put_off = mend(edit planner, edit state, keys)
  Outcome { put_off, late: keys.flat_map(key => lateness.grown(before, state, key)) }
}

// Today's days that were planned from another load than their tankers really have aboard.
pub fn stale_days(state: State, today: Date) -> List<DayKey> {
  claim every tanker: Text {
    key = DayKey { date: today, tanker }
    state.tankers.row(tanker) is none or result.has(key) or starts_from_ledger(state, key)
  }

  state.keys_on(today).filter(key => state.day(key).load != state.ledger(key.tanker).aboard)
}

// Plans today from what each tanker really has aboard, where it was planned from another load. This
// doesn't look at the time of day, so a read shows just what a write for today will save.
pub fn carry_over(edit state: State, today: Date) {
  claim breaks_nothing(old state, state)
  claim every tanker: Text {
    state.tankers.row(tanker) is none or starts_from_ledger(state, DayKey { date: today, tanker })
  }

  stale = stale_days(state, today)
  if stale.is_empty() { return }

  // Each day holds just the allowance that its real load needs, before any is planned again.
  before = copy state
  set_aside = stale.map(key => (key, state.day(key).plan))
  for done, key in stale {
    invariant breaks_nothing(old state, state)
    invariant every tanker: Text {
      other = DayKey { date: today, tanker }
      state.tankers.row(tanker) is none
        or stale[done..].has(other)
        or starts_from_ledger(state, other)
    }

    state.put_day(key, Day { ..state.day(key), load: state.ledger(key.tanker).aboard, plan: none })
  }

  spec loaded = state
  var planner = Planner(state, Now { date: today, minute: 0 })
  for key in stale { planner.mark_upset(key) }
  _ = keep_each(edit planner, edit state, set_aside)
  for key in stale {
    invariant is_revision(loaded, state)

    replan(edit planner, edit state, key, state.day(key))
  }

  rounds.give_back(edit planner, edit state, before, today)
  take_up_room(edit planner, edit state)
}

// Goes on until each of today's unloadings is of as much as its plant will take. Otherwise the next
// change to the facts would move liters, even if it had nothing to do with today.
fn take_up_room(edit planner: Planner, edit state: State) {
  claim is_revision(old state, state)

  today = planner.now.date
  loop {
    _ = retry_stuck(edit planner, edit state)
    before = copy state
    plans = state.days_on(today).map(((key, day)) => (key, day.plan))
    _ = keep_each(edit planner, edit state, plans)
    if state.has_same_plans(before, today) { return }
  }
}

// A plan whose tasks can still be done keeps them, since its driver may have seen it, unless that
// would make a visit later for its window.
pub fn mend(edit planner: Planner, edit state: State, keys: [DayKey]) -> List<Text> {
  claim is_revision(old state, state)
  claim every key in keys { is_safe(state, key) }

  // The plans that fail are all set aside first, so that none holds an allowance that it can't use.
  before = copy state
  var set_aside = List<(DayKey, Plan?)>(), put_off = List<Text>()
  for done, key in keys {
    invariant every mended in keys[..done] { is_safe(state, mended) }

    day = state.day(key)
    if day.is_stuck() {
      rounds.keep_share(edit planner, edit state, key, day.plan)
    } else if not keep_tasks(edit planner, edit state, key, day.plan) {
      state.set_plan(key, none)
      set_aside.push((key, day.plan))
    }

    if state.day(key).plan != day.plan { stay_home(edit planner, edit state, key) }
  }

  if not set_aside.is_empty() { mark_upset_days(edit planner, before) }

  // A cut falls on the stuck tankers' shares first.
  state = rounds.left_out(state, planner.now.date)
  failed = keep_each(edit planner, edit state, set_aside)
  rounds.give_back(edit planner, edit state, before, planner.now.date)
  for (key, earlier) in failed {
    day = Day { ..planner.as_of_now(state, key), plan: earlier }
    replan(edit planner, edit state, key, day)
  }

  slipped = keys.filter(key => {
    not failed.any(((other, _)) => other == key)
      and not lateness.grown(before, state, key).is_empty()
  })

  // These go last, so that being less late takes no allowance that a job or a whole load needs.
  if not slipped.is_empty() { put_off.append(empty_stuck(edit planner, edit state)) }
  for key in slipped {
    invariant every mended in keys { is_safe(state, mended) }

    replan(edit planner, edit state, key, state.day(key))
  }

  put_off.append(retry_stuck(edit planner, edit state))
  put_off + settle_each(edit state, failed.map(((key, _)) => key) + slipped)
}

// New roads can't change when a tanker got home, so one that has is planned from then on.
fn stay_home(edit planner: Planner, edit state: State, key: DayKey) {
  claim is_revision(old state, state)

  home = planner.as_of_homecoming(state, key) else return
  adopt(edit state, key, home, planner.best_plan(state, key, home, []))
}

// When several plans need more of an allowance than there is, they're all upset, whichever of them
// happens to keep its stops.
fn mark_upset_days(edit planner: Planner, state: State) {
  for (key, day) in state.days_on(planner.now.date) {
    if day.load == 0 or day.is_stuck() { continue }
    problem = planner.problem(state, key, day, day.jobs)
    if search.remainder(problem, day.jobs, day.plan) is none { planner.mark_upset(key) }
  }
}

// Any change to today's plans may free the allowance that a stuck load needs, so each ends with
// this.
pub fn retry_stuck(edit planner: Planner, edit state: State) -> List<Text> {
  claim is_revision(old state, state)
  claim only_puts_off(old state, state, result)

  put_off = empty_stuck(edit planner, edit state)
  rounds.share_out(edit planner, edit state)
  put_off
}

// Plans each stuck load that can now be unloaded whole, and settles today's jobs.
pub fn empty_stuck(edit planner: Planner, edit state: State) -> List<Text> {
  claim is_revision(old state, state)
  claim only_puts_off(old state, state, result)

  loop {
    invariant is_revision(old state, state) and only_puts_off(old state, state, [])

    // Freeing one load may free another, since the other tankers give way to it.
    if plan_whole_loads(edit planner, edit state) { continue }
    if not fit_left_out_jobs(edit planner, edit state) { break }
  }

  settle_each(edit state, state.keys_on(planner.now.date))
}

// Returns true if a stuck day was planned again, and can now end empty.
fn plan_whole_loads(edit planner: Planner, edit state: State) -> Bool {
  claim is_revision(old state, state)
  claim only_puts_off(old state, state, [])

  // A round that can now take the whole load keeps its times.
  today = planner.now.date
  planned = state.stuck_on(today).map(key => (key, state.day(key).plan))
  _ = keep_each(edit planner, edit state, planned)
  stuck = state.stuck_on(today)
  if stuck.is_empty() { return false }

  // Making room plans the whole fleet, so it's only tried for a load that it could help.
  var unshared = rounds.left_out(state, today)
  var bare = loads.without_visits(edit planner, unshared, today)
  for key in stuck {
    invariant is_revision(old state, state) and only_puts_off(old state, state, [])
    invariant every other: DayKey { is_stored(bare, other, day_of(state, other)) }

    day = planner.as_of_now(state, key)
    if loads.with_room_for(edit planner, unshared, bare, key, day) is none { continue }
    planner.mark_upset(key)
    replan(edit planner, edit state, key, day)
    unshared = rounds.left_out(state, today)
    bare = loads.without_visits(edit planner, unshared, today)
  }

  state.stuck_on(today).size < stuck.size
}

// Plans today's days again if they can now have a job that they left out, even in place of later
// ones. Returns true if any can.
fn fit_left_out_jobs(edit planner: Planner, edit state: State) -> Bool {
  claim is_revision(old state, state)
  claim only_puts_off(old state, state, [])

  var has_gained = false
  for key in state.keys_on(planner.now.date) {
    invariant is_revision(old state, state) and only_puts_off(old state, state, [])

    day = planner.as_of_now(state, key)
    if day.is_stuck() or jobs_of(day.plan) == day.jobs { continue }
    var unshared = rounds.left_out(state, key.date)
    found = planner.best_plan(unshared, key, Day { ..day, plan: none }, day.jobs)
    if kept_by(found, day.jobs) <= kept_by(day.plan, day.jobs) { continue }
    adopt(edit unshared, key, day, found)
    rounds.give_back(edit planner, edit unshared, state, key.date)
    state = unshared
    has_gained = true
  }

  has_gained
}

// Whether the plan visits each of `jobs`. Of two such lists, the greater keeps the earlier job.
fn kept_by(found: Plan?, jobs: [Text]) -> List<Bool> {
  visited = jobs_of(found)
  jobs.map(id => visited.has(id))
}

// Gives back the plans that were set aside, and returns those whose tasks can't be done.
fn keep_each(
  edit planner: Planner,
  edit state: State,
  set_aside: [(DayKey, Plan?)],
) -> List<(DayKey, Plan?)> {
  claim is_revision(old state, state)
  claim only_puts_off(old state, state, [])
  claim every key: DayKey { is_stored(state, key, day_of(old state, key)) }

  var failed = List<(DayKey, Plan?)>()
  for (key, earlier) in set_aside {
    if not keep_tasks(edit planner, edit state, key, earlier) { failed.push((key, earlier)) }
  }

  failed
}

// Gives the day the tasks that it still needs from an earlier plan, which leaves out any job that
// plan didn't have. Returns false if they can't be done.
pub fn keep_tasks(edit planner: Planner, edit state: State, key: DayKey, earlier: Plan?) -> Bool {
  claim is_revision(old state, state)
  claim if result { is_safe(state, key) }
  claim every other: DayKey { is_stored(state, other, day_of(old state, other)) }

  day = state.day(key)
  problem = planner.problem(state, key, day, day.jobs)
  kept = search.remainder(problem, day.jobs, earlier) else return false
  state.set_plan(key, kept)
  true
}

// Like `keep_tasks`, but no stop unloads more than it did.
pub fn keep_liters(edit planner: Planner, edit state: State, key: DayKey, earlier: Plan?) -> Bool {
  claim is_revision(old state, state)
  claim every other: DayKey { is_stored(state, other, day_of(old state, other)) }

  day = state.day(key)
  plan = earlier else return false
  kept = planner.with_liters(state, key, day, day.jobs, plan) else return false
  state.set_plan(key, kept)
  true
}

// Stores `day` with a revision of its plan, and leaves the date's days to be settled. A day that
// has passed needs no plan.
pub fn replan(edit planner: Planner, edit state: State, key: DayKey, day: Day) {
  proved require is_stored(state, key, day)
  claim is_revision(old state, state)
  claim only_puts_off(old state, state, [])

  if key.date < planner.now.date { return state.set_plan(key, none) }
  var found = planner.best_plan(state, key, day, day.jobs)
  if found?.jobs() == day.jobs { return adopt(edit state, key, day, found) }

  // No load is stuck, and no job is put off, for the sake of a stuck tanker's share.
  before = copy state
  if rounds.has_any(state, key.date) {
    unshared = rounds.left_out(state, key.date)
    roomier = planner.best_plan(unshared, key, day, day.jobs)
    if found is none or not Set.of(jobs_of(found)).has_all(Set.of(jobs_of(roomier))) {
      state = unshared
      found = roomier
    }
  }

  if found is none and day.load > 0 {
    emptying = make_room(edit planner, edit state, key, day)

    // The search could miss the way that the room was made for.
    found = planner.best_plan(state, key, day, day.jobs)
    if found is none and emptying is not none {
      found = planner.best_plan(state, key, Day { ..day, plan: emptying }, day.jobs)
    }
  }

  adopt(edit state, key, day, found)
  rounds.give_back(edit planner, edit state, before, key.date)
}

fn jobs_of(found: Plan?) -> List<Text> { found?.jobs() else [] }

// A load that's already aboard has more right to an allowance than a tank that's still in the
// ground. So the other tankers give way, if that lets this one get rid of its load. Returns its
// plan for that.
fn make_room(edit planner: Planner, edit state: State, key: DayKey, day: Day) -> Plan? {
  proved require is_stored(state, key, day)
  claim is_revision(old state, state)
  claim is_stored(state, key, day)
  claim only_puts_off(old state, state, [])

  var waiting = copy state, displaced = List<(DayKey, Plan?)>()
  waiting.set_plan(key, none)
  bare = loads.without_visits(edit planner, waiting, key.date)
  var trial = try loads.with_room_for(edit planner, waiting, bare, key, day)
  others = state.days_on(key.date)
    .filter(((other, was)) => other != key and trial.day(other).plan != was.plan)

  // The plans that aren't in the way go back first, and take no more than they had.
  for (other, was) in others {
    if not keep_liters(edit planner, edit trial, other, was.plan) {
      displaced.push((other, was.plan))
    }
  }

  for (other, _) in keep_each(edit planner, edit trial, displaced) {
    invariant is_revision(state, trial) and only_puts_off(state, trial, [])
    invariant is_stored(trial, key, day)

    (revised, found) = give_way(edit planner, trial, other)
    adopt(edit trial, other, revised, found)
  }

  // Each unloading is again of as much as its plant will take.
  plans = others.map(((other, _)) => (other, trial.day(other).plan))
  _ = keep_each(edit planner, edit trial, plans)
  state = trial
  state.day(key).plan
}

// Plans the day from the present. If that's too late for its own load, the driver may well be on
// the way to a plant already, so it only loses its visits.
fn give_way(edit planner: Planner, state: State, key: DayKey) -> (Day, Plan?) {
  claim is_stored(state, key, result.0)
  claim if result.1 is some(found) { may_adopt(state, key, result.0.load, result.0.jobs, found) }

  from_now = planner.as_of_now(state, key)
  if planner.best_plan(state, key, from_now, from_now.jobs) is some(found) {
    return (from_now, found)
  }

  day = state.day(key)
  (day, planner.best_plan(state, key, day, []))
}

fn adopt(edit state: State, key: DayKey, day: Day, found: Plan?) {
  proved require is_stored(state, key, day)
  proved require if found is some(plan) { may_adopt(state, key, day.load, day.jobs, plan) }
  claim is_revision(old state, state)
  claim every other: DayKey { is_stored(state, other, day_of(old state, other)) }

  state.put_day(key, Day { ..day, plan: found })
}

pub fn settle_each(edit state: State, keys: [DayKey]) -> List<Text> {
  claim is_revision(old state, state)
  claim only_puts_off(old state, state, result)

  var put_off = List<Text>()
  for key in keys { put_off.append(settle(edit state, key)) }

  put_off
}

// Puts off the jobs that the day's plan leaves out. It's not for a day that has passed, which keeps
// the jobs that it missed.
pub fn settle(edit state: State, key: DayKey) -> List<Text> {
  claim is_revision(old state, state)
  claim only_puts_off(old state, state, result)

  day = state.day(key)
  visited = jobs_of(day.plan)
  put_off = day.jobs.filter(id => not visited.has(id))
  if put_off.is_empty() { return [] }
  state.put_day(key, Day { ..day, jobs: day.jobs.filter(id => visited.has(id)) })
  spec days = state.days
  for id in put_off {
    invariant is_revision(old state, state) and identical(state.days, days)
    invariant if bookings_agree(old state) {
      every job in put_off {
        is_on_no_day(state, job) and date_and_window(old state.jobs, job)?.0 == key.date
      }
    }

    invariant keeps_windows(old state, state)

    state.set_status(id, :put_off(key))
  }

  put_off
}

pub fn unbook(edit planner: Planner, edit state: State, id: Str) {
  claim is_revision(old state, state)
  claim if bookings_agree(old state) { is_on_no_day(state, id) }

  begin_move(edit planner, edit state, id)
  state.set_promise(id, none)
  rounds.share_out(edit planner, edit state)
}

// Unbooks a job, but keeps its promise, and keeps its allowance from the stuck tankers' rounds,
// since it may need them again.
pub fn begin_move(edit planner: Planner, edit state: State, id: Str) {
  claim is_revision(old state, state)
  claim if bookings_agree(old state) { is_on_no_day(state, id) }

  was_booked = state.job(id).status is :booked(_)
  take_off_day(edit planner, edit state, id)
  if was_booked { _ = empty_stuck(edit planner, edit state) }
}

// Takes a job off the day that it's booked on or was put off from, if there is one. The allowance
// that this frees isn't offered to the stuck loads yet.
pub fn take_off_day(edit planner: Planner, edit state: State, id: Str) {
  claim is_revision(old state, state)
  claim if bookings_agree(old state) { is_on_no_day(state, id) }

  state.remember_day(id, planner.now.date)
  if state.job(id).status is :put_off(_) { return state.set_status(id, :waiting) }
  :booked(key) = state.job(id).status else return
  var day = state.day(key)
  day.jobs.retain(job => job != id)
  prove if bookings_agree(old state) { bookings_agree(state) }
  prove if bookings_agree(state) {
    invariants.has_own_jobs(state.jobs, key, Day { ..day, plan: none })
  }

  prove if bookings_agree(state) { invariants.is_on_no_other_day(state, key, id) }
  state.put_day(key, Day { ..day, plan: none })
  prove if bookings_agree(old state) { is_on_no_day(state, id) }
  state.set_status(id, :waiting)
  prove if bookings_agree(old state) { is_on_no_day(state, id) }
  plan_the_rest(edit planner, edit state, key, day.plan)
}

// For a day that has lost some of the jobs in its plan `earlier`.
pub fn plan_the_rest(edit planner: Planner, edit state: State, key: DayKey, earlier: Plan?) {
  claim is_revision(old state, state)
  claim keeps_windows(old state, state)

  // Today's driver may be well along the sheet, so it keeps its other stops until they next report.
  if key.date == planner.now.date and keep_tasks(edit planner, edit state, key, earlier) { return }
  replan(edit planner, edit state, key, Day { ..planner.as_of_now(state, key), plan: earlier })
  if key.date >= planner.now.date { _ = settle_each(edit state, state.keys_on(key.date)) }
}

pub fn mend_and_respond(edit state: State, now: Now) -> http.Response {
  claim is_revision(old state, state)
  claim every key: DayKey { key.date < now.date or is_safe(state, key) }

  http.json_of(200, mend_upcoming(edit state, now))
}
