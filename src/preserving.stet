// The terms in which a function that edits the state says what it keeps true.
part of invariants

pub spec fn is_open_for(plant: Plant, date: Date, window: Window) -> Bool {
  window.from < window.until
    and every minute in window.from..window.until { is_open_in(plant, date, minute) }
}

pub spec fn is_on_no_day(state: State, id: Str) -> Bool {
  every key: DayKey { not day_of(state, key).jobs.has(id) }
}

pub spec fn is_on_no_other_day(state: State, key: DayKey, id: Str) -> Bool {
  every other: DayKey { other == key or not day_of(state, other).jobs.has(id) }
}

// The day would be safe with this plan in place of its own.
pub spec fn may_adopt(state: State, key: DayKey, load: Int, jobs: [Text], plan: Plan) -> Bool {
  suits_tanker(state, key, load, plan)
    and keeps_hours(state, key.date, plan)
    and keeps_allowances(state, key, plan)
    and visits_only(plan, jobs)
}

pub spec fn stays_safe(before: State, after: State) -> Bool {
  every key: DayKey {
    if is_safe(before, key) { is_safe(after, key) }
  }
}

// `day` is the stored one, apart from its plan and the time that it's planned from.
pub spec fn is_stored(state: State, key: DayKey, day: Day) -> Bool {
  stored = day_of(state, key)
  identical(day.reports, stored.reports)
    and identical(day.jobs, stored.jobs)
    and day.load == stored.load
}

// A delivery may use up what the other plans of its date counted on.
pub spec fn other_dates_stay_safe(date: Date, before: State, after: State) -> Bool {
  every key: DayKey {
    if is_safe(before, key) and key.date != date { is_safe(after, key) }
  }
}

pub spec fn breaks_nothing(before: State, after: State) -> Bool {
  stays_safe(before, after)
    and identical(after.tankers, before.tankers)
    and (if ledgers_agree(before) { ledgers_agree(after) })
    and (if bookings_agree(before) { bookings_agree(after) })
}

// Planning some days again breaks nothing, moves no liters and books no job.
pub spec fn is_revision(before: State, after: State) -> Bool {
  breaks_nothing(before, after)
    and identical(after.ledgers, before.ledgers)
    and every key: DayKey { day_of(after, key).load == day_of(before, key).load }
    and every id: Text {
      if is_on_no_day(before, id) { is_on_no_day(after, id) }
    }
}

// Each job is still on its day or else in `put_off`, and has the window that it had.
pub spec fn only_puts_off(before: State, after: State, put_off: [Text]) -> Bool {
  keeps_windows(before, after) and every key: DayKey {
    every id in day_of(before, key).jobs { day_of(after, key).jobs.has(id) or put_off.has(id) }
  }
}

// A job that had a day still has that date, and the same window for it.
pub spec fn keeps_windows(before: State, after: State) -> Bool {
  if bookings_agree(before) {
    every id: Text {
      date_and_window(after.jobs, id) == date_and_window(before.jobs, id)
    }
  }
}

pub spec fn date_and_window(jobs: Jobs, id: Str) -> (Date, ClockWindow?)? {
  job = try jobs.row(id)
  date = try job.day()?.date
  (date, if job.promise?.date == date { job.promise?.window } else { none })
}

pub proof fn after_changing_a_day(before: State, after: State, key: DayKey) {
  require identical(after.tankers, before.tankers), identical(after.plants, before.plants)
  require identical(after.jobs, before.jobs)
  require every other: DayKey {
    other == key or identical(after.days.row(other), before.days.row(other))
  }

  spec was = day_of(before, key)
  spec day = day_of(after, key)
  claim every measure: Measure {
    total_of(after, measure) - total_of(before, measure)
      == totals.share(key, day, measure) - totals.share(key, was, measure)
  } by {
    totals.after_edit(before.days.contents(), after.days.contents(), key, measure)
  }

  claim other_dates_stay_safe(key.date, before, after)
  claim if identical(day.reports, was.reports)
      and identical(day.plan, was.plan)
      and day.load == was.load {
    stays_safe(before, after)
  }

  claim if identical(day.reports, was.reports)
      and (if day.plan is some(plan) { may_adopt(before, key, day.load, day.jobs, plan) }) {
    is_safe(after, key) and stays_safe(before, after)
  }
}
