// Helpers for scenes that begin at 13:30, with tankers that work and plants that open every day
// from 08:00 to 22:00. The plant ennis is 10 minutes from the yard, and 20 from the jobs at inagh.
import server/scenarios { Reply, TestClient }
import ./calendar { today }
import ./forms { every_day, job_at, JobForm, PlantForm, TankerForm }
import ./replies { timetable }
import ./scenes { log_in, put_plant, put_road, put_tanker }

pub fn daily_tanker(from: Str = "08:00", until: Str = "22:00") -> TankerForm {
  TankerForm { days: every_day, from, until }
}

pub fn daily_plant(liters: Int, until: Str = "22:00") -> PlantForm {
  PlantForm { daily_liters: liters, days: every_day, until }
}

pub fn at_inagh(liters: Int = 4000) -> JobForm { job_at("inagh", liters, lane_cm: 320) }

// Returns the office's client. `minute` is the time of day.
pub fn set_up_afternoon(
  tankers: [Str],
  ennis_liters: Int = 12_000,
  minute: Int = 810,
) -> TestClient {
  scenarios.move_clock(15h + 1m * minute)
  office = log_in("owner")
  for name in tankers { _ = put_tanker(office, name, daily_tanker()) }
  _ = put_plant(office, "ennis", daily_plant(ennis_liters))
  _ = put_road(office, "yard", "ennis", 10)
  _ = put_road(office, "inagh", "ennis", 20)
  office
}

// A tanker at inagh can get to gort before it closes, and one at kilkee can't.
pub fn add_gort_and_kilkee(office: TestClient, liters: Int) {
  _ = put_plant(office, "gort", daily_plant(liters, until: "15:10"))
  _ = put_road(office, "gort", "inagh", 25)
  _ = put_road(office, "kilkee", "ennis", 60)
}

// For today.
pub fn sheet(office: TestClient, tanker: Str) -> Reply { office.get("/days/{today}/{tanker}") }

// As `timetable` gives it, for today.
pub fn times(office: TestClient, tanker: Str, ids: [Text] = []) -> Text {
  timetable(sheet(office, tanker), ids)
}
