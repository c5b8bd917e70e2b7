// Helpers for the tests that run the real server on a simulated network, disk and clock. These send
// requests. forms.tests has their bodies, calendar.tests their dates, and replies.tests reads what
// comes back.
import json
import server/scenarios { Reply, TestClient, anonymous, as_user }
import ./calendar { monday, volvo_monday }
import ./forms { job_at, JobForm, PlantForm, TankerForm }
import ./main

pub fn with_server(scene: fn()) {
  scenarios.run(main.main, settings: ["OWNER_NAME=owner", "OWNER_PASSWORD=owner password"], scene)
}

pub fn log_in(name: Str) -> TestClient {
  as_user(name)
    .with_login(anonymous().post("/login", "name={name}&password={name}+password", :form))
}

pub fn add_member(by: TestClient, name: Str, role: Str) -> Reply {
  body = json.object().put("name", name).put("password", "{name} password").put("role", role)
  by.post("/members", body.finish())
}

pub fn accepted(take reply: Reply) -> Reply {
  expect reply.status() == 200
  reply
}

// These three expect their change to be accepted.
pub fn put_tanker(office: TestClient, name: Str, form: TankerForm = TankerForm {}) -> Reply {
  accepted(office.put("/tankers/{name}", form.body()))
}

pub fn put_plant(office: TestClient, name: Str, form: PlantForm = PlantForm {}) -> Reply {
  accepted(office.put("/plants/{name}", form.body(name)))
}

// With no minutes, it removes the road.
pub fn put_road(office: TestClient, from: Str, to: Str, minutes: Int?) -> Reply {
  body = json.object().put("travel_minutes", Map.of_pairs([(Text(to), minutes)]))
  accepted(office.patch("/travel/{from}", body.finish()))
}

// Returns the job's id.
pub fn add_job(office: TestClient, job: JobForm) -> Text {
  office.post("/jobs", job.body()).text_at("id")
}

// Enters the tanker `volvo` and the plant `ennis`, and returns the office's client. The places lie
// along one road, 10 minutes apart: yard, ennis, a, b and c.
pub fn set_up() -> TestClient {
  office = log_in("owner")
  _ = put_tanker(office, "volvo")
  _ = put_plant(office, "ennis")
  expect office.patch("/travel/ennis", `{"travel_minutes":{"yard":10,"a":10}}`).status() == 200
  expect office.patch("/travel/b", `{"travel_minutes":{"a":10,"c":10}}`).status() == 200
  office
}

// The same, at 07:00 on Tuesday.
pub fn set_up_at_seven() -> TestClient {
  scenarios.move_clock(22h)
  set_up()
}

pub fn set_allowance(office: TestClient, liters: Int) -> Reply {
  put_plant(office, "ennis", PlantForm { daily_liters: liters })
}

pub fn book(office: TestClient, id: Str, date: Str, tanker: Str? = none) -> Reply {
  office.put("/jobs/{id}/booking", json.object().put("date", date).put("tanker", tanker).finish())
}

// `window` is like "10:00-12:00".
fn window_fields(window: Str) -> json.Writer {
  json.object().put("from", window[..5]).put("until", window[6..])
}

pub fn window_json(window: Str) -> Text { window_fields(window).finish() }

pub fn promise(office: TestClient, id: Str, window: Str, date: Str, tanker: Str? = none) -> Reply {
  body =
    json.object().put("date", date).put("tanker", tanker).object("window", window_fields(window))
  office.put("/jobs/{id}/booking", body.finish())
}

// Adds a driver, and enters a tanker like the volvo for them.
pub fn add_driver(office: TestClient, name: Str, tanker: Str) -> TestClient {
  id = add_member(office, name, "driver").text_at("id")
  _ = put_tanker(office, tanker, TankerForm { driver: id })
  log_in(name)
}

// Enters a job, expects it to be booked, and returns its id.
pub fn book_new(
  office: TestClient,
  job: JobForm,
  date: Str,
  tanker: Str? = none,
  window: Str? = none,
) -> Text {
  id = add_job(office, job)
  _ = accepted(match window {
    some(times) => promise(office, id, times, date, tanker)
    none => book(office, id, date, tanker)
  })

  id
}

// Books a job of 4,000 liters on the volvo at each place, and returns their ids.
pub fn book_at(office: TestClient, date: Str, places: [Str]) -> List<Text> {
  places.map(place => book_new(office, job_at(place, 4000), date, "volvo"))
}

// Enters a tanker like the volvo, books it a job for Monday, and returns the job's id.
pub fn book_on(office: TestClient, tanker: Str, job: JobForm) -> Text {
  _ = put_tanker(office, tanker)
  book_new(office, job, monday, tanker)
}

pub fn hand_over(by: TestClient, date: Str, from: Str = "volvo", to: Str = "daf") -> Reply {
  by.post("/days/{date}/{from}/handover", json.object().put("to", to).finish())
}

// These report on the volvo's Monday, unless they're given another day.
pub fn collect(
  by: TestClient,
  job: Str,
  liters: Int,
  day: Str = volvo_monday,
  at: Str? = none,
) -> Reply {
  body = json.object().put("job", job).put("liters", liters).put("at", at)
  by.post("/days/{day}/collections", body.finish())
}

pub fn deliver(by: TestClient, liters: Int, day: Str = volvo_monday, at: Str? = none) -> Reply {
  body = json.object().put("plant", "ennis").put("liters", liters).put("at", at)
  by.post("/days/{day}/deliveries", body.finish())
}

pub fn skip(by: TestClient, job: Str, day: Str = volvo_monday, at: Str? = none) -> Reply {
  by.post("/days/{day}/skips", json.object().put("job", job).put("at", at).finish())
}

pub fn withdraw(by: TestClient, number: Int, day: Str = volvo_monday) -> Reply {
  by.delete("/days/{day}/reports/{number}")
}

// Enters a job, and expects a report of collecting all of it to be accepted. Returns the sheet.
pub fn load(office: TestClient, job: JobForm, day: Str, at: Str? = none) -> Reply {
  accepted(collect(office, add_job(office, job), job.tank_liters, day, at))
}

// Makes a write for today that leaves the other tankers alone, so that their plans are saved.
pub fn save_today(office: TestClient, date: Str) {
  _ = put_tanker(office, "spare")
  expect collect(office, add_job(office, job_at("a", 1)), 0, "{date}/spare").status() == 200
}

// Leaves the volvo at b at 09:30 with 8,300 liters, when ennis allows 8,000. Returns its sheet.
pub fn overload(office: TestClient) -> Reply {
  _ = set_allowance(office, 8000)
  pat = add_driver(office, "pat", "volvo")
  ids = book_at(office, monday, ["b", "b"])
  _ = collect(pat, ids[0], 4000)
  scenarios.move_clock(30m)
  collect(pat, ids[1], 4300)
}
