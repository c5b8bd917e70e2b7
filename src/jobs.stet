// The routes by which the office enters, finds, corrects and cancels jobs.
import error
import json { Json }
import server/http { Created, Reply, Request, Response, Staff }
import server/verbs { Verbs }
import ./state { database, DayKey, Details, Job, Line, Notes }
import ./travel { TravelTimes }
import ./units { Centimeters, Minutes, Name, SomeLiters }

pub fn add_routes(edit router: http.Router<Text>) {
  router.write("POST /jobs", add_job)
  router.read("GET /jobs", list_jobs)
  router.read("GET /jobs/:id", show_job)
  router.write("PUT /jobs/:id", correct_job)
  router.write("DELETE /jobs/:id", cancel_job)
}

// `travel_minutes` is from the job's place, and is kept for later jobs too.
data JobForm is Json {
  customer: Line,
  address: Line,
  place: Name,
  tank_liters: SomeLiters,
  lane_cm: Centimeters,
  minutes_on_site: Minutes = 30,
  notes: Notes = "",
  travel_minutes: TravelTimes = Map(),
}

fn JobForm.details(self) -> Details {
  JobForm { customer, address, place, tank_liters, lane_cm, minutes_on_site, notes, .. } = self
  Details { customer, address, place, tank_liters, lane_cm, minutes_on_site, notes }
}

type Stage = waiting | booked

data JobView is Json { id: Text, status: Stage, day: DayKey?, details: Details }

fn view(id: Str, job: Job) -> JobView {
  match job.status {
    :waiting => JobView { id, status: :waiting, day: none, details: job.details }
    :booked(day) => JobView { id, status: :booked, day, details: job.details }
  }
}

fn add_job(office: Staff<Text>, request: Request, form: JobForm) -> Response {
  database.write(request, office, (state, tx) => {
    id = tx.new_id()
    job = Job { details: form.details(), status: :waiting }
    state.jobs.insert(id, job)
    travel.set_times(edit state, form.place, form.travel_minutes)
    Created(view(id, job)).respond()
  })
}

type PageSize = Int where 1 <= it <= 200
data Wanted is http.Query { from: Text = "", limit: PageSize = 50 }
data JobList is Json { jobs: List<JobView>, next: Text? }

fn list_jobs(_: Staff<Text>, request: Request, wanted: Wanted) -> JobList {
  database.read(request, state => {
    page = state.jobs.all().page(wanted.from, wanted.limit, (id, job) => view(id, job))
    JobList { jobs: page.items, next: page.next }
  })
}

fn show_job(_: Staff<Text>, request: Request, id: Str) -> JobView {
  database.read(request, state => view(id, error.found(state.jobs.get(id))))
}

fn correct_job(office: Staff<Text>, request: Request, id: Str, form: JobForm) -> Response {
  database.write(request, office, (state, _) => {
    job = Job { ..error.found(state.jobs.get(id)), details: form.details() }
    if job.status is not :waiting { fail error.conflict("the job is booked") }
    state.jobs.put(id, job)
    travel.set_times(edit state, form.place, form.travel_minutes)
    http.json_of(200, view(id, job))
  })
}

fn cancel_job(office: Staff<Text>, request: Request, id: Str) -> Response {
  database.write(request, office, (state, _) => {
    job = error.found(state.jobs.get(id))
    if job.status is not :waiting { fail error.conflict("the job is booked") }
    state.jobs.remove(id)
    http.empty(204)
  })
}
