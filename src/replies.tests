// Reads the server's replies. The types are written from README.md, and not taken from the program.
import json { Json }
import server/scenarios { Reply, TestClient }
import ./calendar { monday }

pub data Window is Json { from: Text, until: Text }
pub data Details { place: Text, tank_liters: Int, lane_cm: Int, minutes_on_site: Int }

// A visit has a `job`, and an unloading has a `plant`.
pub data Stop {
  job: Text?,
  plant: Text?,
  details: Details?,
  window: Window?,
  late_minutes: Int?,
  arrive: Text,
  begin: Text,
  leave: Text,
  liters: Int,
  aboard_after: Int,
}

pub data Report { event: Text, job: Text?, plant: Text?, liters: Int, at: Text }
pub data NotVisited { job: Text, window: Window?, late_minutes: Int }

pub data Sheet is Json {
  tanker: Text,
  status: Text,
  aboard_liters: Int,
  carried_liters: Int,
  start: Text?,
  finish: Text?,
  stops: List<Stop>,
  reports: List<Report>,
  not_visited: List<NotVisited>,
}

pub fn Sheet.visits(self) -> List<Stop> { @stops.filter(stop => stop.job is not none) }

pub fn Sheet.planned_for(self, plant: Str) -> Int {
  @stops.filter(stop => stop.plant == plant).sum(stop => stop.liters)
}

data Sheets is Json { days: List<Sheet> }

// In the order of their tankers' names.
pub fn sheets_on(office: TestClient, date: Str) -> List<Sheet> {
  json.decode<Sheets>(office.get("/days/{date}").body).days
}

// A sheet's stops, each as its place or plant and the liters aboard afterward: "a:4000 ennis:0".
pub fn outline(sheet: Reply) -> Text {
  words = List.filled_by(sheet.int_at("stops.size"), at => {
    field = if sheet.text_at("stops.{at}.action") == "collect" { "details.place" } else { "plant" }
    "{sheet.text_at("stops.{at}.{field}")}:{sheet.int_at("stops.{at}.aboard_after")}"
  })

  words.join(" ")
}

// The day's outline, which begins with "stuck: " if it is.
pub fn rest_of(office: TestClient, tanker: Str, date: Str = monday) -> Text {
  sheet = office.get("/days/{date}/{tanker}")
  stops = outline(sheet)
  if sheet.text_at("status") != "stuck" { return stops }
  "stuck: {if stops.is_empty() { "no stops" } else { stops }}"
}

// Each stop's job or plant.
pub fn stops_of(sheet: Reply) -> List<Text> {
  json.parse(sheet.body)
    .at("stops")
    .items()
    .map(stop => { Text(stop.at("job").opt_text() else stop.at("plant").text()) })
}

// When each stop begins, and any late minutes, as in "A 08:30+5, ennis 09:20, home 09:50". `ids`
// are those of A, B and C.
pub fn timetable(sheet: Reply, ids: [Text]) -> Text {
  stops = json.parse(sheet.body).at("stops").items().map(stop => {
    letter = ids.find_where(id => stop.at("job").as_text() == id).map(at => ["A", "B", "C"][at])
    words = "{letter else stop.at("plant").text()} {stop.at("begin").text()}"
    late = if letter is none { 0 } else { stop.at("late_minutes").int() }
    if late == 0 { words } else { "{words}+{late}" }
  })

  "{stops.join(", ")}, home {sheet.text_at("finish")}"
}

// The ids on a page of jobs.
pub fn listed(page: Reply) -> List<Text> {
  json.parse(page.body).at("jobs").items().map(job => Text(job.at("id").text()))
}

// In the order of their ids.
pub fn put_off(office: TestClient) -> List<Text> { listed(office.get("/jobs?status=put_off")) }

// The volvo's liters collected, delivered and aboard.
pub fn ledger(office: TestClient) -> List<Int> {
  reply = office.get("/ledgers")
  ["collected", "delivered", "aboard"].map(total => reply.int_at("ledgers.volvo.{total}_liters"))
}
