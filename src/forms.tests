// What the office sends to enter a tanker, a plant or a job. A test names just the fields that it's
// about, as in `TankerForm { min_lane_cm: 321 }`.
import json { Json }

const weekdays: List<Text> = ["mon", "tue", "wed", "thu", "fri"]
pub const every_day: List<Text> = weekdays + ["sat", "sun"]

data Hours is Json { days: List<Text>, from: Text, until: Text }

// `days`, `from` and `until` are its shift.
pub data TankerForm {
  capacity_liters: Int = 9000,
  min_lane_cm: Int = 300,
  yard: Text = "yard",
  days: List<Text> = weekdays,
  from: Text = "08:00",
  until: Text = "17:00",
  days_off: List<Text>? = none,
  driver: Text? = none,
}

pub fn TankerForm.body(self) -> Text {
  var body = json.object()
    .put("capacity_liters", @capacity_liters)
    .put("min_lane_cm", @min_lane_cm)
    .put("yard", @yard)
    .put("shift", Hours { days: @days, from: @from, until: @until })
  if @days_off is some(dates) { body = body.put("days_off", dates) }
  if @driver is some(id) { body = body.put("driver", id) }
  body.finish()
}

// `days`, `from` and `until` are its opening hours.
pub data PlantForm {
  place: Text? = none,  // if it isn't at the place of its name
  daily_liters: Int = 30_000,
  unload_minutes: Int = 20,
  days: List<Text> = weekdays,
  from: Text = "08:00",
  until: Text = "16:00",
  closed_on: List<Text>? = none,
}

pub fn PlantForm.body(self, name: Str) -> Text {
  var body = json.object()
    .put("place", @place else Text(name))
    .put("daily_liters", @daily_liters)
    .put("unload_minutes", @unload_minutes)
    .put("hours", [Hours { days: @days, from: @from, until: @until }])
  if @closed_on is some(dates) { body = body.put("closed_on", dates) }
  body.finish()
}

// A field that's none is left to the server's default.
pub data JobForm is Json {
  place: Text,
  tank_liters: Int,
  lane_cm: Int = 300,
  customer: Text = "Mrs Daly",
  address: Text,
  minutes_on_site: Int? = none,
  notes: Text? = none,
  travel_minutes: Map<Text, Int>? = none,
}

pub fn job_at(place: Str, liters: Int, lane_cm: Int = 300) -> JobForm {
  JobForm { place, tank_liters: liters, lane_cm, address: "The house at {place}" }
}

// The job, with the minutes from its place to one other.
pub fn JobForm.with_road(self, to: Str, minutes: Int) -> JobForm {
  JobForm { ..self, travel_minutes: Map.of_pairs([(Text(to), minutes)]) }
}

pub fn JobForm.body(self) -> Text { json.encode(self) }
