// The routes by which the office enters, finds, corrects and cancels jobs.
import error
import format
import json { Json }
import server/http { Created, Request, Response, Staff }
import server/verbs { Verbs }
import ./current
import ./hours { ClockWindow, Now }
import ./invariants { is_valid }
import ./lateness
import ./mending { Outcome }
import ./moves
import ./schedule { Planner }
import ./state { DayKey, Details, Job, Line, Notes, Stage, State }
import ./travel { TravelTimes }
import ./units { Centimeters, Minutes, Name, SomeLiters }

pub fn add_routes(edit router: http.Router<Text>) {
  router.write("POST /jobs", add_job)
  router.read("GET /jobs", list_jobs)
  router.read("GET /jobs/:id", show_job)
  router.write("PUT /jobs/:id", correct_job)
  router.write("DELETE /jobs/:id", cancel_job)
}

// `travel_minutes` is from the job's place, and is kept for later jobs too.
data JobForm is Json {
  customer: Line,
  address: Line,
  place: Name,
  tank_liters: SomeLiters,
  lane_cm: Centimeters,
  minutes_on_site: Minutes = 30,
  notes: Notes = "",
  travel_minutes: TravelTimes = Map(),
}

fn JobForm.details(self) -> Details {
  JobForm { customer, address, place, tank_liters, lane_cm, minutes_on_site, notes, .. } = self
  Details { customer, address, place, tank_liters, lane_cm, minutes_on_site, notes }
}

data JobView is Json {
  id: Text,
  status: Stage,
  day: DayKey?,
  window: ClockWindow??,  // so that it's null, and not left out, if there's none
  late_minutes: Int,
  details: Details,
}

fn view(state: State, id: Str, job: Job, now: Now) -> JobView {
  JobView {
    id,
    status: job.stage(now.date),
    day: job.day(),
    window: some(job.promise?.window),
    late_minutes: lateness.of_job(state, id, now.date),
    details: job.details,
  }
}

// The jobs that this change put off or made later may include the one that was saved.
data Saved is Json { job: format.Flat<JobView>, outcome: format.Flat<Outcome> }

fn save(edit state: State, now: Now, id: Str, form: JobForm) -> Saved {
  claim if succeeds and is_valid(old state, now.date) { is_valid(state, now.date) }

  details = form.details()
  job = state.jobs.get(id) else Job { details, status: :waiting }
  state.jobs.put(id, Job { ..job, details })
  travel.set_times(edit state, form.place, form.travel_minutes)
  may_change_plans = job.status is :booked(_) or not form.travel_minutes.is_empty()
  outcome = if may_change_plans {
    mending.mend_upcoming(edit state, now)
  } else {
    Outcome { put_off: [], late: [] }
  }

  Saved { job: format.Flat(view(state, id, state.job(id), now)), outcome: format.Flat(outcome) }
}

fn add_job(office: Staff<Text>, request: Request, form: JobForm) -> Response {
  current.write(request, office, (state, tx, now) => {
    id = tx.new_id()
    Created(save(edit state, now, id, form)).respond()
  })
}

type PageSize = Int where 1 <= it <= 200

data Wanted is http.Query {
  status: Stage?,
  late: Bool = false,
  from: Text = "",
  limit: PageSize = 50,
}

data JobList is Json { jobs: List<JobView>, next: Text? }

fn list_jobs(_: Staff<Text>, request: Request, wanted: Wanted) -> JobList {
  current.read(request, (state, now) => {
    // Only a job that's booked can be late.
    status = if wanted.late { some(wanted.status else Stage.booked) } else { wanted.status }
    page = if status is some(stage) {
      stored_as = if stage is :missed { Stage.booked } else { stage }
      rows = state.jobs.all_with_key(it => it.status, stored_as.name)
      rows.page(wanted.from, wanted.limit, (id, job) => {
        if wanted.late and lateness.of_job(state, id, now.date) == 0 { return none }
        if job.stage(now.date) == stage { view(state, id, job, now) } else { none }
      })
    } else {
      state.jobs.all().page(wanted.from, wanted.limit, (id, job) => view(state, id, job, now))
    }

    JobList { jobs: page.items, next: page.next }
  })
}

fn show_job(_: Staff<Text>, request: Request, id: Str) -> JobView {
  current.read(request, (state, now) => view(state, id, error.found(state.jobs.get(id)), now))
}

fn correct_job(office: Staff<Text>, request: Request, id: Str, form: JobForm) -> Response {
  current.write(request, office, (state, _, now) => {
    _ = state.unfinished_job(id)
    http.json_of(200, save(edit state, now, id, form))
  })
}

fn cancel_job(office: Staff<Text>, request: Request, id: Str) -> Response {
  current.write(request, office, (state, _, now) => {
    var planner = Planner(state, now)
    _ = state.unfinished_job(id)
    moves.unbook(edit planner, edit state, id)
    state.remove_job(id)
    http.empty(204)
  })
}
