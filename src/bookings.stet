// Fitting a job into a day.
import error
import json { Json }
import time { Date }
import server/http { Request, Response, Staff }
import server/verbs { Verbs }
import ./hours { Now }
import ./revisions
import ./schedule { Planner }
import ./search
import ./state { database, Day, DayKey, State }
import ./units { Name }

const max_jobs_in_a_day = 30

pub fn add_routes(edit router: http.Router<Text>) {
  router.write("PUT /jobs/:id/booking", book)
  router.write("DELETE /jobs/:id/booking", unbook)
}

// What a job would cost on one tanker's day. `arrive` is at the job, and `unloadings` is for the
// whole of what's left of the day.
data Offer is Json {
  date: Date,
  tanker: Text,
  added_minutes: Int,
  added_driving_minutes: Int,
  arrive: Text,
  unloadings: Int,
}

fn Offer.cost(self) -> (Int, Int) { (@added_minutes, @added_driving_minutes) }

// `day` is how the day would be with the job in it.
data Fit { offer: Offer, day: Day }

fn fit(edit planner: Planner, state: State, key: DayKey, id: Str) -> Fit? {
  day = planner.as_of_now(state, key)
  if day.jobs.size >= max_jobs_in_a_day or not state.tanker(key).works_on(key.date) { return none }
  problem = planner.problem(state, key, day, day.jobs + [Text(id)])
  with_job = try search.best_plan_with(problem, day.jobs, id)
  without = try search.best_plan(problem, day.jobs)
  visit = with_job.stops.first_where(stop => stop.job() == id) else panic("the plan has the job")
  offer = Offer {
    date: key.date,
    tanker: key.tanker,
    added_minutes: with_job.finish - without.finish,
    added_driving_minutes: with_job.driving - without.driving,
    arrive: hours.clock_text(visit.arrive),
    unloadings: with_job.stops.count(stop => stop.task is :unload(_)),
  }

  Fit { offer, day: Day { ..day, jobs: with_job.jobs(), plan: with_job } }
}

fn cheapest_fit(edit planner: Planner, state: State, date: Date, tankers: [Text], id: Str) -> Fit? {
  fits = tankers.filter_map(tanker => fit(edit planner, state, DayKey { date, tanker }, id))
  fits.min_by(each => each.offer.cost())
}

// With no tanker named, the job goes to the cheapest.
data Booking is Json { date: Date, tanker: Name? }

// A job that's already booked is moved, or else stays where it is.
fn book(office: Staff<Text>, request: Request, id: Str, booking: Booking) -> Response {
  database.write(request, office, (state, tx) => {
    var planner = Planner(state, Now.at(tx.now))
    _ = error.found(state.jobs.get(id))
    revisions.unbook(edit planner, edit state, id)
    if booking.date < planner.now.date { fail error.conflict("that day has passed", code: "past") }
    var tankers = state.tankers.all().keys()
    if booking.tanker is some(name) {
      _ = error.check_field("tanker", state.tankers.get(name), "isn't a tanker's name")
      tankers = [name]
    }

    Fit { offer, day } = cheapest_fit(edit planner, state, booking.date, tankers, id)
      else fail error.conflict("the job doesn't fit on that day", code: "no_fit")
    key = DayKey { date: offer.date, tanker: offer.tanker }
    state.put_day(key, day)
    state.set_status(id, :booked(key))
    http.json_of(200, offer)
  })
}

fn unbook(office: Staff<Text>, request: Request, id: Str) -> Response {
  database.write(request, office, (state, tx) => {
    var planner = Planner(state, Now.at(tx.now))
    _ = error.found(state.jobs.get(id))
    revisions.unbook(edit planner, edit state, id)
    http.empty(204)
  })
}
