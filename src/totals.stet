// Liters added up over all of the saved days, for the proofs. None of this runs.
import ./state { Day, DayKey, Report }

pub type Measure = collected_by(tanker: Text) | delivered_by(tanker: Text)

pub spec fn total(days: SpecMap<DayKey, Day>, measure: Measure) -> Int {
  opaque

  days.entry_list().sum(row => share(row.key, row.value, measure))
}

// What one day adds to a total.
pub spec fn share(key: DayKey, day: Day, measure: Measure) -> Int {
  match measure {
    :collected_by(tanker) => if key.tanker == tanker { collected(day.reports) } else { 0 }
    :delivered_by(tanker) => if key.tanker == tanker { delivered(day.reports) } else { 0 }
  }
}

pub spec fn share_at(days: SpecMap<DayKey, Day>, key: DayKey, measure: Measure) -> Int {
  if days.get(key) is some(day) { share(key, day, measure) } else { 0 }
}

pub spec fn collected(reports: [Report]) -> Int {
  reports.sum(report => if report.event is :collected(_, liters) { liters } else { 0 })
}

pub spec fn delivered(reports: [Report]) -> Int {
  reports.sum(report => if report.event is :delivered(_, liters) { liters } else { 0 })
}

// Changing one day moves a total by that day's share.
pub proof fn after_edit(
  before: SpecMap<DayKey, Day>,
  after: SpecMap<DayKey, Day>,
  key: DayKey,
  measure: Measure,
) {
  require every other: DayKey {
    other == key or identical(before.get(other), after.get(other))
  }

  claim total(after, measure) - total(before, measure)
    == share_at(after, key, measure) - share_at(before, key, measure)

  without_one(before, key, measure)
  without_one(after, key, measure)
  in_any_order(before.without(key), after.without(key), measure)
}

proof fn without_one(days: SpecMap<DayKey, Day>, key: DayKey, measure: Measure) {
  claim total(days.without(key), measure) == total(days, measure) - share_at(days, key, measure)

  map_sum_without(days.entry_list(), key, row => share(row.key, row.value, measure))
}

proof fn in_any_order(days: SpecMap<DayKey, Day>, same: SpecMap<DayKey, Day>, measure: Measure) {
  require every key: DayKey { identical(days.get(key), same.get(key)) }
  claim total(days, measure) == total(same, measure)
  decreases days.size()

  if days.entry_list().first() is some(row) {
    prove days.has(row.key)
    without_one(days, row.key, measure)
    without_one(same, row.key, measure)
    in_any_order(days.without(row.key), same.without(row.key), measure)
  } else if same.entry_list().first() is some(row) {
    prove same.has(row.key)
  }
}
