// Offering days for a job, and booking one.
import error
import json { Json }
import time { Date }
import server/http { Request, Response, Staff }
import server/verbs { Verbs }
import ./current
import ./hours { clock_text, ClockTime, ClockWindow }
import ./invariants { day_of, is_valid, may_adopt }
import ./lateness
import ./moves
import ./plan { Plan, Problem, Stop }
import ./schedule { Planner }
import ./search
import ./settling
import ./starts
import ./state { Day, DayKey, Details, Promise, State, Tanker, max_jobs_in_a_day }
import ./units { Name }

const usual_days_offered = 14
const max_days_offered = 31

pub fn add_routes(edit router: http.Router<Text>) {
  router.read("GET /jobs/:id/offers", list_offers)
  router.write("PUT /jobs/:id/booking", book)
  router.write("DELETE /jobs/:id/booking", unbook)
}

// What a job would cost on one tanker's day. `arrive` and `begin` are at the job, and `unloadings`
// is for the whole of what's left of the day.
data Offer is Json {
  date: Date,
  tanker: Text,
  added_minutes: Int,
  added_driving_minutes: Int,
  arrive: Text,
  begin: Text,
  unloadings: Int,
}

fn Offer.cost(self) -> (Int, Int) { (@added_minutes, @added_driving_minutes) }

// `day` is how the day would be with the job in it.
data Fit { offer: Offer, day: Day }

spec fn Fit.suits(self, state: State, id: Str) -> Bool {
  key = DayKey { date: @offer.date, tanker: @offer.tanker }
  stored = day_of(state, key)
  identical(@day.reports, stored.reports)
    and @day.load == stored.load
    and every job in @day.jobs { job == id or stored.jobs.has(job) }
    and @day.plan is some(plan)
    and may_adopt(state, key, @day.load, @day.jobs, plan)
}

// Booking a job may leave the day's other visits as late as they were `before` the request.
fn excused_minutes(before: State, key: DayKey, id: Str) -> Map<Text, Int> {
  var excused = lateness.on_day(before, key)
  excused[id] = 0
  excused
}

fn fit(edit planner: Planner, before: State, state: State, key: DayKey, id: Str) -> Fit? {
  claim if result is some(found) { found.suits(state, id) }

  day = planner.whereabouts.day_from(state, key, :present)
  if day.jobs.size >= max_jobs_in_a_day or not state.tanker(key).works_on(key.date) { return none }
  excused = excused_minutes(before, key, id)
  problem = planner.problem(state, key, :present, day.jobs + [Text(id)], excused)
  with_job = try search.best_plan_with(problem, day.jobs, id)

  // The two days that are compared set out together, so that only the job makes the difference.
  start = starts.setting_out(problem, has_visits: true)
  without = try search.best_revision(Problem { ..problem, start }, day.jobs, with_job)
  visit = visit_to(with_job, id)
  offer = Offer {
    date: key.date,
    tanker: key.tanker,
    added_minutes: with_job.finish - without.finish,
    added_driving_minutes: with_job.driving - without.driving,
    arrive: clock_text(visit.arrive),
    begin: clock_text(visit.begin),
    unloadings: with_job.stops.count(stop => stop.task is :unload(_)),
  }

  Fit { offer, day: Day { ..day, jobs: with_job.jobs(), plan: with_job } }
}

fn visit_to(plan: Plan?, id: Str) -> Stop {
  stops = plan?.stops else []
  stops.first_where(stop => stop.job() == id) else panic("the plan has the job")
}

fn cheapest_fit(
  edit planner: Planner,
  before: State,
  state: State,
  date: Date,
  tankers: [Text],
  id: Str,
) -> Fit? {
  claim if result is some(found) { found.suits(state, id) }

  var fits = List<Fit>()
  for tanker in tankers {
    invariant every each in fits { each.suits(state, id) }

    if fit(edit planner, before, state, DayKey { date, tanker }, id) is some(found) {
      fits.push(found)
    }
  }

  fits.min_by(each => each.offer.cost())
}

type Obstacle = lane_too_narrow | tank_too_big | no_travel_time

// Why a tanker can't do a job on any day.
fn obstacle(edit planner: Planner, tanker: Tanker, job: Details) -> Obstacle? {
  if job.lane_cm < tanker.min_lane_cm { return :lane_too_narrow }
  if job.tank_liters > tanker.capacity_liters { return :tank_too_big }
  if not planner.has_route(tanker.yard, job.place) { return :no_travel_time }
  none
}

data Span is http.Query {
  from: Date?,
  to: Date?,
  window_from: ClockTime?,
  window_until: ClockTime?,
}

// The dates that were asked for, apart from those that have passed.
fn Span.dates(self, today: Date) -> List<Date> {
  first = max(@from else today, today)
  last = @to
    else first.plus_days(usual_days_offered - 1)
    else fail error.bad_request("`from` is too late")
  if @from is some(from) and last < from { fail error.bad_request("`to` is before `from`") }
  if time.days_between(first, last) >= max_days_offered {
    fail error.bad_request("ask for at most {max_days_offered} days at once")
  }

  first.through(last)
}

fn Span.window(self) -> ClockWindow? {
  if @window_from is none and @window_until is none { return none }
  from = error.check_field("window_from", @window_from, "is needed with `window_until`")
  until = error.check_field("window_until", @window_until, "is needed with `window_from`")
  if until.minute <= from.minute { fail error.bad_request("a window must end after it starts") }
  ClockWindow { from, until }
}

data OfferList is Json { offers: List<Offer>, unsuitable: Map<Text, Obstacle> }

// The cheapest fit on each day that has one, cheapest first and then soonest first.
fn list_offers(_: Staff<Text>, request: Request, id: Str, span: Span) -> OfferList {
  current.read(request, (saved, now) => {
    (dates, window) = (span.dates(now.date), span.window())
    var state = copy saved, planner = Planner(saved, now)
    job = state.unfinished_job(id)

    // allow(lost-edit): a booked job is priced as a move would be, but stays where it is.
    moves.begin_move(edit planner, edit state, id)

    var suitable = List<Text>(), unsuitable = Map<Text, Obstacle>()
    for name, tanker in state.tankers.all().to_map() {
      match obstacle(edit planner, tanker, job.details) {
        some(reason) => unsuitable[name] = reason
        none => suitable.push(name)
      }
    }

    var offers = List<Offer>()
    for date in dates {
      var trial = copy state

      // allow(lost-edit): an offer is what booking the job would give.
      if book_cheapest(edit planner, saved, edit trial, date, suitable, id, window) is some(offer) {
        offers.push(offer)
      }
    }

    OfferList { offers: offers.sorted_by(offer => offer.cost()), unsuitable }
  })
}

// With no tanker named, the job goes to the cheapest. With no window, it keeps any that it has for
// that date.
data Booking is Json { date: Date, tanker: Name?, window: ClockWindow? }

// A job that's already booked is moved, or else stays where it is.
fn book(office: Staff<Text>, request: Request, id: Str, booking: Booking) -> Response {
  current.write(request, office, (state, _, now) => {
    var planner = Planner(state, now)
    _ = state.unfinished_job(id)
    before = copy state
    moves.begin_move(edit planner, edit state, id)
    if booking.date < planner.now.date { fail error.conflict("that day has passed", code: "past") }
    var tankers = state.tankers.all().keys()
    if booking.tanker is some(name) {
      _ = error.check_field("tanker", state.tankers.get(name), "isn't a tanker's name")
      tankers = [name]
    }

    offer = book_cheapest(
      edit planner,
      before,
      edit state,
      booking.date,
      tankers,
      id,
      booking.window,
    ) else fail error.conflict("the job doesn't fit on that day", code: "no_fit")
    settling.finish_move(edit planner, edit state)
    http.json_of(200, offer)
  })
}

// Returns none if the job doesn't fit, and then `state` has to be thrown away.
fn book_cheapest(
  edit planner: Planner,
  before: State,
  edit state: State,
  date: Date,
  tankers: [Text],
  id: Str,
  new_window: ClockWindow?,
) -> Offer? {
  claim every today: Date {
    if is_valid(old state, today) and invariants.is_on_no_day(old state, id) {
      is_valid(state, today)
    }
  }

  if new_window is some(window) { state.set_promise(id, Promise { date, window }) }
  found = try cheapest_fit(edit planner, before, state, date, tankers, id)
  accept(edit state, id, found)

  // A load that's aboard comes before this job too.
  if date == planner.now.date and settling.settle(edit planner, edit state, date).has(id) {
    return none
  }

  // Giving way to that load may have changed the day's plan.
  key = DayKey { date, tanker: found.offer.tanker }
  excused = excused_minutes(before, key, id)
  if lateness.on_day(state, key).any((job, minutes) => minutes > (excused.get(job) else 0)) {
    return none
  }

  visit = visit_to(state.day(key).plan, id)
  Offer { ..found.offer, arrive: clock_text(visit.arrive), begin: clock_text(visit.begin) }
}

fn accept(edit state: State, id: Str, found: Fit) {
  proved require found.suits(state, id)
  claim every today: Date {
    if is_valid(old state, today) and invariants.is_on_no_day(old state, id) {
      is_valid(state, today)
    }
  }

  key = DayKey { date: found.offer.date, tanker: found.offer.tanker }
  state.set_status(id, :booked(key))
  state.put_day(key, found.day)
}

fn unbook(office: Staff<Text>, request: Request, id: Str) -> Response {
  current.write(request, office, (state, _, now) => {
    var planner = Planner(state, now)
    _ = state.unfinished_job(id)
    moves.unbook(edit planner, edit state, id)
    http.empty(204)
  })
}
