// Helpers for scenes that begin at 13:30, with tankers that work and plants that open every day
// from 08:00 to 22:00. The plant ennis is 10 minutes from the yard, and 20 from the jobs at inagh.
import json
import server/scenarios { Reply, TestClient }
import ./forms { every_day, PlantForm, TankerForm }
import ./scenes { accepted, put_plant, put_road, put_tanker }

pub const yesterday = "2027-03-01"
pub const today = "2027-03-02"
pub const tomorrow = "2027-03-03"
pub const next_week = "2027-03-09"

pub fn daily_tanker(from: Str = "08:00", until: Str = "22:00") -> TankerForm {
  TankerForm { days: every_day, from, until }
}

pub fn daily_plant(liters: Int, until: Str = "22:00") -> PlantForm {
  PlantForm { daily_liters: liters, days: every_day, until }
}

// Returns the office's client. `minute` is the time of day.
pub fn set_up(tankers: [Str], ennis_liters: Int = 12_000, minute: Int = 810) -> TestClient {
  scenarios.move_clock(15h + 1m * minute)
  office = scenes.log_in("owner")
  for name in tankers { _ = put_tanker(office, name, daily_tanker()) }
  _ = put_plant(office, "ennis", daily_plant(ennis_liters))
  _ = put_road(office, "yard", "ennis", 10)
  _ = put_road(office, "inagh", "ennis", 20)
  office
}

// Returns the job's id.
pub fn add_job(office: TestClient, liters: Int = 4000, place: Str = "inagh") -> Text {
  scenes.add_job(office, place, liters, 320)
}

// Enters a job, books it for today, and returns its id.
pub fn book(office: TestClient, tanker: Str, liters: Int = 4000) -> Text {
  id = add_job(office, liters)
  _ = accepted(scenes.book(office, id, today, tanker))
  id
}

// Enters a job, and reports collecting it. Returns the tanker's sheet.
pub fn load(
  office: TestClient,
  tanker: Str,
  liters: Int,
  place: Str = "inagh",
  date: Str = today,
  at: Str? = none,
) -> Reply {
  accepted(scenes.collect(office, add_job(office, liters, place), liters, "{date}/{tanker}", at))
}

// Reports a delivery to ennis. Returns the tanker's sheet.
pub fn deliver(office: TestClient, tanker: Str, liters: Int, at: Str, date: Str = today) -> Reply {
  accepted(scenes.deliver(office, liters, "{date}/{tanker}", at))
}

pub fn sheet(office: TestClient, tanker: Str) -> Reply { office.get("/days/{today}/{tanker}") }

// As `scenes.timetable` gives it, for today.
pub fn times(office: TestClient, tanker: Str, ids: [Text] = []) -> Text {
  scenes.timetable(sheet(office, tanker), ids)
}

// In the order of their ids.
pub fn put_off(office: TestClient) -> List<Text> {
  json.parse(office.get("/jobs?status=put_off").body)
    .at("jobs")
    .items()
    .map(job => { Text(job.at("id").text()) })
}
