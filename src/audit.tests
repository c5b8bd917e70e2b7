// Judges a date's sheets from what the office can read, with none of the program's own code. The
// tankers and the plants have to be working on that date.
import json { Json }
import server/scenarios { TestClient }
import ./replies { Sheet, sheets_on, Window }

data Tanker { capacity_liters: Int, min_lane_cm: Int, yard: Text, shift: Window }
data Plant { place: Text, hours: List<Window>, daily_liters: Int, unload_minutes: Int }
data Road { from: Text, to: Text, minutes: Int }

data Facts is Json {
  tankers: Map<Text, Tanker>,
  plants: Map<Text, Plant>,
  roads: List<Road>,
  days: List<Sheet>,
}

// It has to be shown today's sheets after each change, to know which tankers have gone home.
pub type Auditor {
  seen: Map<(Text, Text), Sheet> = Map(),         // by date and tanker
  set_out_again: Set<(Text, Text, Int)> = Set(),  // from the yard, after that many reports
}

pub fn Auditor.new() -> Auditor { Auditor {} }

// Once a finished sheet's time is up, any new one is from the yard, until the reports change.
fn Auditor.is_from_yard(edit self, date: Str, sheet: Sheet, now: Int) -> Bool {
  day: (Text, Text) = (date, sheet.tanker)
  count = sheet.reports.size
  _ = @set_out_again.swap_remove((date, sheet.tanker, count + 1))
  if @seen.get(day) is some(was) and was.status == "finished" and was.reports == sheet.reports {
    has_new_plan = Sheet { ..sheet, not_visited: was.not_visited } != was
    if was.finish is some(finish) and minute(finish) <= now and has_new_plan {
      @set_out_again.add((date, sheet.tanker, count))
    }
  }

  @seen[day] = sheet
  @set_out_again.has((date, sheet.tanker, count))
}

// Returns how many of the days are stuck. `now` is the time of day, in minutes.
pub fn Auditor.check_date(edit self, office: TestClient, date: Str, now: Int) -> Int {
  bodies = ["/tankers", "/plants", "/travel", "/days/{date}"].map(path => office.get(path).body)
  facts = json.decode<Facts>("\{{bodies.map(body => Text(body[1..body.size - 1])).join(",")}}")
  for name, _ in facts.plants {
    expect facts.days.sum(sheet => sheet.planned_for(name)) <= facts.room_at(name)
  }

  for sheet in facts.days {
    var place = facts.tankers[sheet.tanker].yard
    if sheet.reports.last()?.plant is some(name) { place = facts.plants[name].place }
    if sheet.reports.last()?.job is some(id) {
      place = office.get("/jobs/{id}").text_at("details.place")
    }

    if @is_from_yard(date, sheet, now) { place = facts.tankers[sheet.tanker].yard }
    facts.check_loads(sheet)
    facts.check_times(sheet, place)
    if sheet.status == "stuck" { facts.check_stuck(sheet, place, now) }
  }

  facts.days.count(sheet => sheet.status == "stuck")
}

// On every sheet, the liters collected so far equal those delivered plus those aboard. `dates` are
// in order, from the first that has a report.
pub fn check_history(office: TestClient, dates: [Str]) {
  var aboard = Map<Text, Int>()
  for date in dates {
    for sheet in sheets_on(office, date) {
      aboard.get_or_insert(sheet.tanker, 0) += sheet.reports.sum(report => if report.plant is none {
        report.liters
      } else {
        -report.liters
      })

      expect sheet.aboard_liters == aboard[sheet.tanker]
    }
  }
}

// Tomorrow's sheets carry what today's end with, and the other days' carry nothing.
pub fn check_carried(office: TestClient, dates: [Str], today: Str) {
  var left = Map<Text, Int>()
  for date in dates {
    for sheet in sheets_on(office, date) {
      expect sheet.carried_liters == (left.get(sheet.tanker) else 0)
      final_load = sheet.stops.last()?.aboard_after else sheet.aboard_liters
      left[sheet.tanker] = if date == today { final_load } else { 0 }
    }
  }
}

fn Facts.check_loads(self, sheet: Sheet) {
  tanker = @tankers[sheet.tanker]
  var aboard = sheet.aboard_liters
  for stop in sheet.stops {
    if stop.details is some(job) {
      expect stop.liters == job.tank_liters and job.lane_cm >= tanker.min_lane_cm
    }

    aboard += if stop.plant is none { stop.liters } else { -stop.liters }
    expect 0 <= aboard <= tanker.capacity_liters
  }

  expect (aboard > 0) == (sheet.status == "stuck")
}

fn Facts.check_times(self, sheet: Sheet, origin: Str) {
  tanker = @tankers[sheet.tanker]
  (some(start), some(finish)) = (sheet.start, sheet.finish) else {
    expect sheet.stops.is_empty()
    return
  }

  var place = Text(origin), time = minute(start)
  expect time >= minute(sheet.reports.last()?.at else tanker.shift.from)
  for stop in sheet.stops {
    plant = stop.plant.map(name => @plants[name])
    next = plant?.place else stop.details?.place else panic("a stop is at a plant or a job")
    time += @trip(place, next)
    expect minute(stop.arrive) == time
    if plant is some(outlet) {
      time = outlet.first_slot(time) else panic("the plant is shut")
    }

    if stop.window is some(window) { time = max(time, minute(window.from)) }
    expect minute(stop.begin) == time
    late = stop.window.map(window => max(time - minute(window.until), 0)) else 0
    if plant is none { expect stop.late_minutes == late }
    time += plant?.unload_minutes else stop.details?.minutes_on_site else 0
    expect minute(stop.leave) == time
    place = next
  }

  expect minute(finish) == time + @trip(place, tanker.yard)
  if not sheet.visits().is_empty() {
    expect minute(tanker.shift.from) <= minute(start)
      and minute(finish) <= minute(tanker.shift.until)
  }
}

// No round of the plants could take more with the allowance that's free. Nor could one take the
// whole load, even if the other stuck tankers gave up their shares, and the rest their visits.
fn Facts.check_stuck(self, sheet: Sheet, place: Str, now: Int) {
  expect sheet.visits().is_empty()
  free = @room_beside(sheet, (other, plant) => other.planned_for(plant))
  expect sheet.stops.sum(stop => stop.liters) >= @most_liters(place, now, free)
  room = @room_beside(sheet, (other, plant) => {
    if other.status == "stuck" { 0 } else { min(other.planned_for(plant), other.aboard_liters) }
  })

  expect @most_liters(place, now, room) < sheet.aboard_liters
}

// What each plant has left for the sheet's tanker, if each of the others takes its `share`.
fn Facts.room_beside(self, sheet: Sheet, share: fn(Sheet, Str) -> Int) -> Map<Text, Int> {
  others = @days.filter(other => other.tanker != sheet.tanker)
  var room = Map<Text, Int>()
  for name, _ in @plants {
    room[name] = @room_at(name) - others.sum(other => share(other, name))
  }

  room
}

// The most that any round of the plants could take.
fn Facts.most_liters(self, place: Str, time: Int, room: Map<Text, Int>) -> Int {
  var most = 0
  for name, plant in @plants {
    if room[name] <= 0 { continue }
    begin = plant.first_slot(time + @trip(place, plant.place)) else continue
    var left = copy room
    left[name] = 0
    most = max(most, room[name] + @most_liters(plant.place, begin + plant.unload_minutes, left))
  }

  most
}

// What the day's deliveries have left of an allowance.
fn Facts.room_at(self, plant: Str) -> Int {
  deliveries = @days.flat_map(sheet => sheet.reports).filter(report => report.plant == plant)
  max(@plants[plant].daily_liters - deliveries.sum(report => report.liters), 0)
}

fn Facts.trip(self, from: Str, to: Str) -> Int {
  var best = Map.of_pairs([(Text(from), 0)])
  for _ in @roads {
    for road in @roads {
      for (near, far) in [(road.from, road.to), (road.to, road.from)] {
        minutes = (best.get(near) else continue) + road.minutes
        best[far] = min(best.get(far) else minutes, minutes)
      }
    }
  }

  best[to]
}

fn Plant.first_slot(self, arrive: Int) -> Int? {
  slots = @hours.map(hours => (max(arrive, minute(hours.from)), minute(hours.until)))
  slots.filter(((begin, close)) => begin + @unload_minutes <= close).map(slot => slot.0).min()
}

fn minute(clock: Str) -> Int {
  digits = clock.replace(":", "").to_int() else panic("a time is like 08:30")
  digits / 100 * 60 + digits % 100
}
