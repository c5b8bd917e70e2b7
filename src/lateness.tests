// Random days with windows, judged after each request by what the office can read.
import json { Json }
import random
import tasks
import server/scenarios { TestClient }
import ./audit
import ./calendar { monday, tuesday }
import ./forms { job_at, PlantForm, TankerForm }
import ./hours { clock_text }
import ./replies { Window }
import ./scenes {
  add_job, book, collect, deliver, promise, put_plant, put_road, put_tanker, set_up, skip,
  with_server, withdraw,
}

const dates = [monday, tuesday]
const tankers = ["volvo", "wee"]
const places = ["a", "b", "c"]

data ShownDay { date: Text }
data ShownJob { id: Text, day: ShownDay?, window: Window?, late_minutes: Int }
data ShownJobs is Json { jobs: List<ShownJob> }
data Visit { job: Text, date: Text, tanker: Text, begin: Text, late: Int }

fn jobs(office: TestClient, query: Str = "") -> List<ShownJob> {
  json.decode<ShownJobs>(office.get("/jobs?limit=200{query}").body).jobs
}

// By date, tanker and order of visit.
fn visits(office: TestClient) -> List<Visit> {
  var found = List<Visit>()
  for date in dates {
    for tanker in tankers {
      sheet = json.parse(office.get("/days/{date}/{tanker}").body)
      for stop in sheet.at("stops").items() {
        job = stop.at("job").opt_text() else continue
        (begin, late) = (stop.at("begin").text(), stop.at("late_minutes").int())
        found.push(Visit { job, date, tanker, begin, late })
      }
    }
  }

  found
}

fn minutes_of(planned: [Visit], id: Str) -> Int {
  planned.first_where(visit => visit.job == id)?.late else 0
}

fn later_than(before: [Visit], office: TestClient) -> List<Visit> {
  visits(office).filter(visit => visit.late > minutes_of(before, visit.job))
}

// Returns the window, if it gave one and the job was booked.
fn book_somewhere(office: TestClient, edit rng: random.Rng, id: Str) -> Window? {
  (date, from) = (dates[rng.below(3) / 2], 8 * 60 + rng.below(7 * 60))
  window = Window { from: clock_text(from), until: clock_text(from + 1 + rng.below(40)) }
  has_window = rng.below(4) > 0
  query = if has_window { "&window_from={window.from}&window_until={window.until}" } else { "" }
  before = visits(office)
  offered = office.get("/jobs/{id}/offers?from={date}&to={date}{query}")
  booked = if has_window {
    promise(office, id, "{window.from}-{window.until}", date)
  } else {
    book(office, id, date)
  }

  if booked.status() == 409 {
    expect visits(office) == before
    expect booked.text_at("error") == "done" or offered.json_at("offers") == "[]"
    return none
  }

  expect offered.json_at("offers") == "[{booked.body}]"
  tanker = booked.text_at("tanker")
  expect visits(office)
    .has(Visit { job: id, date, tanker, begin: booked.text_at("begin"), late: 0 })
  expect not later_than(before, office).any(visit => visit.date == date and visit.tanker == tanker)
  if has_window { window } else { none }
}

fn change_a_fact(office: TestClient, edit rng: random.Rng, id: Str) {
  (before, liters) = (visits(office), 1000 + rng.below(6) * 1000)
  reply = match rng.below(5) {
    0 => office.put("/jobs/{id}", job_at(places[rng.below(3)], liters).body())
    1 => put_plant(office, "ennis", PlantForm { unload_minutes: rng.below(50) })
    2 => put_plant(office, "far", PlantForm { daily_liters: liters, place: "c" })
    3 => office.put("/tankers/volvo", TankerForm { capacity_liters: liters + 4000 }.body())
    else => put_road(office, "b", "a", rng.below(45))
  }

  if reply.status() == 409 {
    expect ["done", "impossible_load"].has(reply.text_at("error"))
    return
  }

  expect reply.json_at("late") == json.encode(later_than(before, office).map(visit => visit.job))
}

fn report_something(office: TestClient, edit rng: random.Rng, id: Str) {
  day = "{monday}/{tankers[rng.below(2)]}"
  sheet = office.get("/days/{day}")
  (aboard, count) = (sheet.int_at("aboard_liters"), sheet.int_at("reports.size"))
  reply = match rng.below(4) {
    0 if count > 0 => withdraw(office, count, day)
    1 if aboard > 0 => deliver(office, aboard, day)
    2 => skip(office, id, day)
    else => collect(office, id, rng.below(6) * 1000, day)
  }

  expect reply.status() == 200
    or ["done", "impossible_load", "not_on_day"].has(reply.text_at("error"))
}

test "all day, windows last as they should, late minutes are true, and no booking adds any"
    with scenarios {
  set_time_limit(120s)
  var rng = random.new(u64(each(0..8)))
  with_server(() => {
    office = set_up()
    _ = put_tanker(office, "wee")
    var ids = List<Text>()
    var promises = Map<Text, (Text, Window)>()
    var times_late = 0
    var auditor = audit.Auditor()
    for step in 0..70 {
      kind = if step < 12 { 0 } else { rng.below(10) }
      if kind < 2 {
        ids.push(add_job(office, job_at(places[rng.below(3)], 3000)))
      }

      id = ids[if kind < 2 { ids.size - 1 } else { rng.below(ids.size) }]
      match kind {
        0..=3 => if book_somewhere(office, edit rng, id) is some(window) {
          promises[id] = (office.get("/jobs/{id}").text_at("day.date"), window)
        }
        4..=6 => change_a_fact(office, edit rng, id)
        7 | 8 => report_something(office, edit rng, id)
        else => {
          expect office.delete("/jobs/{id}/booking").status() is 204 | 409
        }
      }

      planned = visits(office)
      for job in jobs(office) {
        if promises.get(job.id)?.0 != job.day?.date { _ = promises.swap_remove(job.id) }
        expect job.window == promises.get(job.id)?.1
        expect job.late_minutes == minutes_of(planned, job.id)
      }

      late = planned.filter(visit => visit.late > 0).map(visit => visit.job)
      expect jobs(office, "&late=true").map(job => job.id) == late.sorted()
      times_late += late.size
      _ = auditor.check_date(office, monday, 9 * 60 + step * 4)
      _ = auditor.check_date(office, tuesday, 0)
      scenarios.move_clock(4m)
    }

    expect times_late > 0
  })
}

test "when two customers are promised the same minutes at once, only one gets them" with scenarios {
  with_server(() => {
    office = set_up()
    ids = List.filled_by(2, _ => add_job(office, job_at("a", 4000)))
    statuses = simulate(only: [], () => {
      tasks.map_index(2, i => promise(office, ids[i], "10:00-10:29", tuesday).status())
    })

    expect statuses.sorted() == [200, 409]
  })
}
