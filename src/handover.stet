// Handing the rest of a tanker's day over to a spare.
import error
import json { Json }
import time { Date }
import server/http { Request, Response, Staff }
import server/verbs { Verbs }
import ./current
import ./hours { Now }
import ./invariants {
  bookings_agree, breaks_nothing, date_and_window, day_of, is_on_no_day, is_revision, is_valid,
  keeps_windows, only_puts_off,
}
import ./lateness
import ./mending { Outcome }
import ./moves
import ./plan { Plan }
import ./revisions
import ./rounds
import ./schedule { Planner }
import ./settling
import ./state { Day, DayKey, State, max_jobs_in_a_day }
import ./units { Name }

pub fn add_routes(edit router: http.Router<Text>) {
  claim before http.Router.adds(_, route, _) { route.entry is :staff }

  router.write("POST /days/:date/:name/handover", post_handover)
}

data Handover is Json { to: Name }

fn post_handover(
  office: Staff<Text>,
  request: Request,
  date: Date,
  name: Name,
  body: http.Later<Handover>,
) -> Response {
  current.write(request, office, (state, _, now) => {
    _ = error.found(state.tankers.get(name))
    (from, to) = (DayKey { date, tanker: name }, DayKey { date, tanker: body.read().to })
    spare = error.check_field("to", state.tankers.get(to.tanker), "isn't a tanker's name")
    if to == from { fail error.bad_request("a tanker can't hand over to itself") }
    if date < now.date { fail error.conflict("that day has passed", code: "past") }
    if state.day(from).jobs.is_empty() {
      fail error.conflict("the day has no jobs left to visit", code: "no_jobs")
    }

    if not state.day(to).jobs.is_empty() or not spare.works_on(date) {
      fail error.conflict("the spare has jobs that day, or doesn't work on it", code: "not_free")
    }

    http.json_of(200, hand_over(edit state, now, from, to))
  })
}

fn hand_over(edit state: State, now: Now, from: DayKey, to: DayKey) -> Outcome {
  proved require from.date == to.date
  claim if is_valid(old state, now.date) { is_valid(state, now.date) }
  claim every id in day_of(old state, from).jobs {
    day_of(state, to).jobs.has(id) or result.put_off.has(id)
  }

  claim keeps_windows(old state, state)

  var planner = Planner(state, now)
  before = copy state
  (sheet, was_late) = (before.day(from), lateness.on_day(before, from))
  clear_day(edit planner, edit state, from)
  var put_off = take_jobs(edit planner, edit state, to, sheet.jobs)
  if not state.day(to).jobs.is_empty() {
    put_off.append(follow_sheet(edit planner, edit state, to, sheet.plan, was_late))
  }

  put_off.append(settling.finish(edit planner, edit state, to.date))
  late = state.days_on(to.date).flat_map(((key, _)) => {
    if key == to { return lateness.beyond(was_late, state, key) }
    lateness.grown(before, state, key)
  })

  Outcome { put_off, late }
}

// Takes every job off the day, and leaves it the unloadings that its load needs.
fn clear_day(edit planner: Planner, edit state: State, key: DayKey) {
  claim is_revision(old state, state)
  claim if bookings_agree(old state) {
    every id in day_of(old state, key).jobs { is_on_no_day(state, id) }
  }

  claim keeps_windows(old state, state)

  day = state.day(key)
  state.put_day(key, Day { ..day, jobs: [], plan: none })
  spec cleared = state
  for id in day.jobs {
    invariant is_revision(cleared, state) and keeps_windows(old state, state)

    state.remember_day(id, planner.now.date)
  }

  moves.plan_the_rest(edit planner, edit state, key, day.plan)
}

// Books the jobs on the spare's day, which then needs a plan. Returns those that it puts off
// instead.
fn take_jobs(edit planner: Planner, edit state: State, key: DayKey, offered: [Text]) -> List<Text> {
  spec are_free = every id in offered { is_on_no_day(old state, id) }
  spec are_for_date = every id in offered { date_and_window(old state.jobs, id)?.0 == key.date }
  claim if are_free { breaks_nothing(old state, state) }
  claim every id in offered { day_of(state, key).jobs.has(id) or result.has(id) }
  claim if are_for_date { keeps_windows(old state, state) }

  // An earlier release could save a day that's over the quota.
  room = if can_end_empty(edit planner, state, key) { max_jobs_in_a_day } else { 0 }
  jobs = offered.first_items(room)
  for done, id in offered {
    invariant identical(state.days, old state.days)
    invariant if are_free { breaks_nothing(old state, state) }
    invariant if are_for_date { keeps_windows(old state, state) }
    invariant every other in offered[..done] {
      if jobs.has(other) { state.jobs.row(other)?.status == :booked(key) }
    }

    state.set_status(id, if jobs.has(id) { :booked(key) } else { :put_off(key) })
  }

  if not jobs.is_empty() {
    day = planner.whereabouts.day_from(state, key, :present)
    state.put_day(key, Day { ..day, jobs, plan: none })
  }

  offered.filter(id => not jobs.has(id))
}

// Whether the spare can get rid of its own load from the present. If not, it can take no job, and
// its driver may well be on the way to a plant already, so it keeps its own stops.
fn can_end_empty(edit planner: Planner, state: State, key: DayKey) -> Bool {
  unshared = rounds.without_rounds(state, key.date)
  planner.best_plan(unshared, key, :present, [], state.day(key).plan) is not none
}

// Gives the spare the stops of `sheet`, unless they can't be made or would make a visit later.
// Returns the jobs that were put off, but leaves the change to be finished.
fn follow_sheet(
  edit planner: Planner,
  edit state: State,
  key: DayKey,
  sheet: Plan?,
  was_late: Map<Text, Int>,
) -> List<Text> {
  claim is_revision(old state, state)
  claim only_puts_off(old state, state, result)

  if not revisions.keep_stops(edit planner, edit state, key, sheet) {
    revisions.replan(edit planner, edit state, key, :unchanged, sheet)
    return []
  }

  if lateness.beyond(was_late, state, key).is_empty() { return [] }

  // Being less late takes no allowance that a whole load needs.
  put_off = settling.settle(edit planner, edit state, key.date)
  revisions.replan(edit planner, edit state, key, :unchanged, state.day(key).plan)
  put_off
}
