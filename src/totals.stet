// Liters added up over all of the saved days, for the proofs. None of this runs.
import time { Date }
import ./plan { unloaded_at }
import ./state { Day, DayKey, Report }

// A plant's `intake` is what has been delivered there that date, and what's still planned to be.
pub type Measure =
  | collected_by(tanker: Text)
  | delivered_by(tanker: Text)
  | intake(plant: Text, date: Date)

pub spec fn total(days: SpecMap<DayKey, Day>, measure: Measure) -> Int {
  opaque

  days.entry_list().sum(row => share(row.key, row.value, measure))
}

// What one day adds to a total.
pub spec fn share(key: DayKey, day: Day, measure: Measure) -> Int {
  claim result >= 0

  match measure {
    :collected_by(tanker) => if key.tanker == tanker { collected(day.reports) } else { 0 }
    :delivered_by(tanker) => if key.tanker == tanker { delivered(day.reports) } else { 0 }
    :intake(plant, date) => if key.date == date {
      delivered_to(plant, day.reports) + planned_for(plant, day)
    } else {
      0
    }
  }
}

pub spec fn share_at(days: SpecMap<DayKey, Day>, key: DayKey, measure: Measure) -> Int {
  if days.get(key) is some(day) { share(key, day, measure) } else { 0 }
}

pub spec fn collected(reports: [Report]) -> Int {
  reports.sum(report => if report.event is :collected(_, liters) { liters } else { 0 })
}

pub spec fn delivered(reports: [Report]) -> Int {
  reports.sum(report => if report.event is :delivered(_, liters) { liters } else { 0 })
}

pub spec fn delivered_to(plant: Text, reports: [Report]) -> Int {
  reports.sum(report => if report.event is :delivered(name, liters) and name == plant {
    liters
  } else {
    0
  })
}

pub spec fn planned_for(plant: Text, day: Day) -> Int {
  if day.plan is some(found) { unloaded_at(plant, found.stops) } else { 0 }
}

// What `rows` add to a plant's intake, apart from the plan of the day `own`.
pub spec fn spoken_for(rows: [(DayKey, Day)], own: DayKey, plant: Text) -> Int {
  rows.sum(
    row => delivered_to(plant, row.1.reports)
      + if row.0 == own { 0 } else { planned_for(plant, row.1) }
  )
}

// A list that has all of a date's days misses nothing of a plant's intake.
pub proof fn nothing_is_missed(
  days: SpecMap<DayKey, Day>,
  rows: [(DayKey, Day)],
  own: DayKey,
  plant: Text,
) {
  require every key: DayKey {
    if key.date == own.date and days.has(key) {
      any row in rows { row.0 == key }
    }
  }

  require every row in rows {
    if days.get(row.0) is some(day) { identical(day, row.1) }
  }

  claim total(days, :intake(plant, own.date))
    <= spoken_for(rows, own, plant) + planned_for(plant, days.get(own) else Day {})
  decreases rows.size

  if rows.last() is some(row) {
    nothing_is_missed(days.without(row.0), rows[..rows.size - 1], own, plant)
  }
}

// Changing one day moves a total by that day's share.
pub proof fn after_edit(
  before: SpecMap<DayKey, Day>,
  after: SpecMap<DayKey, Day>,
  key: DayKey,
  measure: Measure,
) {
  require every other: DayKey {
    other == key or identical(before.get(other), after.get(other))
  }

  claim total(after, measure) - total(before, measure)
    == share_at(after, key, measure) - share_at(before, key, measure)

  in_any_order(before.without(key), after.without(key), measure)
}

proof fn in_any_order(days: SpecMap<DayKey, Day>, same: SpecMap<DayKey, Day>, measure: Measure) {
  require every key: DayKey { identical(days.get(key), same.get(key)) }
  claim total(days, measure) == total(same, measure)
  decreases days.size()

  if days.entry_list().first() is some(row) {
    in_any_order(days.without(row.key), same.without(row.key), measure)
  } else if same.entry_list().first() is some(row) {
    // `days` is empty, so `same` can have no row either.
    prove same.has(row.key)
  }
}
