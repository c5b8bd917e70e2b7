// Handing the volvo's day over to the daf. Each job is 4,000 liters and 30 minutes at b, which is
// 20 minutes from the plant and 30 from the yard.
import tasks
import server/scenarios { Reply, TestClient, move_clock }
import ./calendar { as_date, day_after, monday, today, tomorrow, volvo_today, yesterday }
import ./forms { job_at, PlantForm, TankerForm }
import ./hours { ClockTime, Hours }
import ./mending
import ./replies { outline, timetable }
import ./scenes {
  add_driver, add_job, book, book_at, book_new, collect, deliver, load, put_plant, put_tanker,
  set_allowance, set_up_at_seven, skip, window_json, with_server, withdraw,
}
import ./state { Details, Job, Plant, Tanker }

const three_windows = ["08:00-08:30", "10:00-10:15", "10:30-11:00"]
const three_visits = "A 08:30, ennis 09:20, B 10:00, C 10:30, ennis 11:20, home 11:50"

// Returns the office's client, at 07:00 today.
fn set_up_with_spare(daf: TankerForm = TankerForm {}) -> TestClient {
  office = set_up_at_seven()
  expect set_allowance(office, 12_000).status() == 200
  _ = put_tanker(office, "daf", daf)
  office
}

// Books a job on the volvo for each window, and returns their ids.
fn promise_each(office: TestClient, date: Str, windows: [Str]) -> List<Text> {
  windows.map(window => book_new(office, job_at("b", 4000, lane_cm: 320), date, "volvo", window))
}

fn expect_outcome(reply: Reply, put_off: [Text], late: [Text]) {
  expect reply.status() == 200
  expect reply.body == "\{\"put_off\":{json.encode(put_off)},\"late\":{json.encode(late)}}"
}

test "the spare gets the same stops, and can hand them back" with scenarios {
  with_server(() => {
    office = set_up_with_spare()
    ids = promise_each(office, tomorrow, three_windows)
    first = office.get("/days/{tomorrow}/volvo")
    expect_outcome(scenes.hand_over(office, tomorrow), put_off: [], late: [])
    sheet = office.get("/days/{tomorrow}/daf")
    expect timetable(sheet, ids) == three_visits
    expect sheet.json_at("stops") == first.json_at("stops")
    for id in ids {
      expect office.get("/jobs/{id}").text_at("day.tanker") == "daf"
    }

    expect office.get("/days/{tomorrow}/volvo").text_at("status") == "free"
    expect scenes.hand_over(office, tomorrow).text_at("error") == "no_jobs"

    expect_outcome(scenes.hand_over(office, tomorrow, "daf", "volvo"), put_off: [], late: [])
    expect office.get("/days/{tomorrow}/volvo").body == first.body
    expect book(office, ids[0], tomorrow, "daf").status() == 200
  })
}

test "the spare keeps the sheet's plant, though another would be quicker" with scenarios {
  with_server(() => {
    office = set_up_with_spare()
    ids = book_at(office, tomorrow, ["b"])
    near = PlantForm { place: "b", unload_minutes: 10 }
    _ = put_plant(office, "near", near)
    expect_outcome(scenes.hand_over(office, tomorrow), put_off: [], late: [])
    expect timetable(office.get("/days/{tomorrow}/daf"), ids) == "A 08:30, ennis 09:20, home 09:50"
  })
}

test "the spare's day is planned again if a visit would be later" with scenarios {
  with_server(() => {
    office = set_up_with_spare(daf: TankerForm { from: "08:20" })
    ids = promise_each(office, tomorrow, ["08:00-08:30", "10:00-10:15", "10:30-12:00"])
    expect timetable(office.get("/days/{tomorrow}/volvo"), ids) == three_visits
    expect_outcome(scenes.hand_over(office, tomorrow), put_off: [], late: ids[..1])
    sheet = office.get("/days/{tomorrow}/daf")
    expect timetable(sheet, ids)
      == "A 08:50+20, B 10:00, ennis 10:50, C 11:30, ennis 12:20, home 12:50"
    expect sheet.text_at("stops.1.arrive") == "09:20"
  })
}

test "a visit that's no later than it was keeps the stops, and isn't in `late`" with scenarios {
  with_server(() => {
    later = TankerForm { from: "08:20" }
    office = set_up_with_spare(daf: later)
    ids = promise_each(office, tomorrow, ["08:00-08:30"])
    expect_outcome(put_tanker(office, "volvo", later), put_off: [], late: ids)
    _ = put_plant(office, "near", PlantForm { place: "b", unload_minutes: 10 })
    expect_outcome(scenes.hand_over(office, tomorrow), put_off: [], late: [])
    expect timetable(office.get("/days/{tomorrow}/daf"), ids)
      == "A 08:50+20, ennis 09:40, home 10:10"
  })
}

test "a job that the spare has no time for is put off from its day" with scenarios {
  with_server(() => {
    office = set_up_with_spare(daf: TankerForm { until: "10:00" })
    ids = promise_each(office, tomorrow, ["08:00-08:30", "09:00-10:00"])
    expect_outcome(scenes.hand_over(office, tomorrow), put_off: ids[1..], late: [])
    sheet = office.get("/days/{tomorrow}/daf")
    expect timetable(sheet, ids) == "A 08:30, ennis 09:20, home 09:50"
    expect sheet.text_at("not_visited.0.job") == ids[1]
    expect sheet.json_at("not_visited.0.window") == window_json("09:00-10:00")
    first = office.get("/days/{tomorrow}/volvo")
    expect first.text_at("status") == "free" and first.json_at("not_visited") == "[]"
  })
}

test "a smaller or wider spare is never overfilled, or sent down a narrow lane" with scenarios {
  (daf, visits, stops) = each(
    (TankerForm { capacity_liters: 7999 }, 2, "b:4000 ennis:0 b:4000 ennis:0"),
    (TankerForm { capacity_liters: 3999 }, 0, ""),
    (TankerForm { min_lane_cm: 321 }, 0, ""),
    (TankerForm { yard: "island" }, 0, ""),
  )

  with_server(() => {
    office = set_up_with_spare(daf)
    ids = promise_each(office, tomorrow, ["08:00-12:00", "08:00-12:00"])
    expect_outcome(scenes.hand_over(office, tomorrow), put_off: ids[visits..], late: [])
    expect outline(office.get("/days/{tomorrow}/daf")) == stops
  })
}

test "today is handed over from the present, and the first driver can still report" with scenarios {
  with_server(() => {
    office = set_up_with_spare()
    pat = add_driver(office, "pat", "volvo")
    ids = promise_each(office, today, three_windows)
    move_clock(2h)
    _ = collect(pat, ids[0], 4000, volvo_today)
    move_clock(40m)
    _ = deliver(pat, 4000, volvo_today)
    move_clock(10m)
    ledgers = office.get("/ledgers").body
    expect_outcome(scenes.hand_over(office, today), put_off: [], late: ids[1..2])
    sheet = office.get("/days/{today}/daf")
    expect sheet.text_at("start") == "09:50"
    expect timetable(sheet, ids) == "B 10:20+5, C 10:50, ennis 11:40, home 12:10"
    first = office.get("/days/{volvo_today}")
    expect first.text_at("status") == "finished" and first.int_at("reports.size") == 2
    done = office.get("/jobs/{ids[0]}")
    expect done.text_at("status") == "done" and done.text_at("day.tanker") == "volvo"
    expect office.get("/ledgers").body == ledgers

    move_clock(40m)
    expect collect(pat, ids[1], 4000, volvo_today).status() == 200
    rest = office.get("/days/{today}/daf")
    expect outline(rest) == "b:4000 ennis:0" and rest.text_at("stops.0.job") == ids[2]
  })
}

test "the first driver can't report a job that went over before its day began" with scenarios {
  with_server(() => {
    office = set_up_with_spare()
    pat = add_driver(office, "pat", "volvo")
    ids = book_at(office, tomorrow, ["b"])
    expect_outcome(scenes.hand_over(office, tomorrow), put_off: [], late: [])
    move_clock(26h)
    expect collect(pat, ids[0], 4000, "{tomorrow}/volvo").text_at("error") == "not_on_day"
  })
}

test "the first tanker keeps its load, its unloading and the job that it skipped" with scenarios {
  with_server(() => {
    office = set_up_with_spare()
    ids = book_at(office, today, ["b", "b", "b"])
    move_clock(2h)
    _ = skip(office, ids[0], volvo_today)
    expect outline(collect(office, ids[1], 8000, volvo_today)) == "ennis:0 b:4000 ennis:0"
    move_clock(5m)
    expect_outcome(scenes.hand_over(office, today), put_off: [], late: [])
    first = office.get("/days/{volvo_today}")
    expect timetable(first, ids) == "ennis 09:20, home 09:50"
    expect first.text_at("not_visited.0.job") == ids[0]
    sheet = office.get("/days/{today}/daf")
    expect timetable(sheet, ids) == "C 09:35, ennis 10:25, home 10:55"

    // A withdrawal doesn't take back the job that went over.
    expect outline(withdraw(office, 2, volvo_today)) == "b:4000 ennis:0"
    expect office.get("/days/{today}/daf").body == sheet.body
  })
}

fn refusal(reply: Reply) -> Text { "{reply.status()} {reply.text_at("error")}" }

test "a handover gets the first refusal that applies, which changes nothing" with scenarios {
  with_server(() => {
    office = set_up_with_spare(daf: TankerForm { days_off: [yesterday, tomorrow, day_after] })
    pat = add_driver(office, "pat", "volvo")
    _ = book_at(office, tomorrow, ["b"])
    before = office.get("/days/{tomorrow}/volvo").body
    for date in [yesterday, tomorrow, day_after] {
      for to in ["daf", "scania", "volvo", "Not a name"] {
        for from in ["volvo", "scania"] {
          expect scenes.hand_over(pat, date, from, to).status() == 403
        }

        expect scenes.hand_over(office, date, "scania", to).status() == 404
        if to != "daf" {
          expect scenes.hand_over(office, date, "volvo", to).status() == 400
        }
      }
    }

    expect refusal(scenes.hand_over(office, yesterday)) == "409 past"
    expect refusal(scenes.hand_over(office, day_after)) == "409 no_jobs"
    expect refusal(scenes.hand_over(office, tomorrow)) == "409 not_free"
    _ = put_tanker(office, "daf")
    expect book(office, add_job(office, job_at("b", 4000)), tomorrow, "daf").status() == 200
    expect refusal(scenes.hand_over(office, tomorrow)) == "409 not_free"
    expect office.get("/days/{tomorrow}/volvo").body == before
  })
}

test "when two days are handed to one spare at once, only one goes over" with scenarios {
  with_server(() => {
    office = set_up_with_spare()
    _ = put_tanker(office, "wee")
    tankers = ["volvo", "wee"]
    ids = tankers.map(_ => add_job(office, job_at("b", 4000)))
    for at, id in ids { _ = book(office, id, tomorrow, tankers[at]) }
    statuses = simulate(only: [], () => {
      tasks.map_index(2, at => scenes.hand_over(office, tomorrow, tankers[at]).status())
    })

    expect statuses.sorted() == [200, 409]
    for at, id in ids {
      expect office.get("/jobs/{id}").text_at("day.tanker")
        == if statuses[at] == 200 { "daf" } else { tankers[at] }
    }
  })
}

test "a loaded spare starts where it is, and unloads first only if it has to" with scenarios {
  (aboard, stops) = each(
    (5000, "A 09:00, ennis 09:50, home 10:20"),
    (5001, "ennis 09:20, A 10:00, ennis 10:50, home 11:20"),
  )

  with_server(() => {
    office = set_up_with_spare()
    ids = book_at(office, today, ["b"])
    move_clock(2h)
    _ = load(office, job_at("b", aboard), "{today}/daf")
    expect_outcome(scenes.hand_over(office, today), put_off: [], late: [])
    expect timetable(office.get("/days/{today}/daf"), ids) == stops
  })
}

test "a spare that can't get rid of its load from the present keeps its own stops" with scenarios {
  (aboard, delay, status) = each((9000, 10m, "stuck"), (4000, 7h, "planned"))
  with_server(() => {
    office = set_up_with_spare()
    _ = set_allowance(office, 8000)
    ids = promise_each(office, today, ["10:00-11:00"])
    move_clock(2h)
    before = load(office, job_at("b", aboard), "{today}/daf")
    move_clock(delay)
    expect_outcome(scenes.hand_over(office, today), put_off: ids, late: [])
    sheet = office.get("/days/{today}/daf")
    expect before.text_at("status") == status and sheet.text_at("status") == status
    expect timetable(sheet, ids) == "ennis 09:20, home 09:50"
    expect sheet.int_at("stops.0.liters") == min(aboard, 8000)
    expect sheet.json_at("not_visited.0.window") == window_json("10:00-11:00")
  })
}

test "the jobs that go over keep their allowance from a stuck tanker" with scenarios {
  with_server(() => {
    office = set_up_with_spare()
    _ = put_tanker(office, "wee")
    _ = set_allowance(office, 8000)
    _ = book_at(office, today, ["b"])
    move_clock(2h)
    stuck = load(office, job_at("b", 9000), "{today}/wee")
    expect outline(stuck) == "ennis:5000"
    expect_outcome(scenes.hand_over(office, today), put_off: [], late: [])
    expect office.get("/days/{today}/wee").body == stuck.body
  })
}

// An earlier release could save such a day.
test "a day that's over its quota has its last jobs put off" {
  date = as_date(monday)
  (from, to) = (DayKey { date, tanker: "volvo" }, DayKey { date, tanker: "daf" })
  shift = Hours { days: [:mon], from: ClockTime { minute: 0 }, until: ClockTime { minute: 60 } }
  var state = State {}
  for key in [from, to] {
    state.tankers.put(key.tanker, Tanker { capacity_liters: 99, min_lane_cm: 1, yard: "b", shift })
  }

  state.plants.put("b", Plant { place: "b", hours: [shift], daily_liters: 99, unload_minutes: 1 })
  details = Details {
    customer: "Mrs Daly",
    address: "Inagh",
    place: "b",
    tank_liters: 1,
    lane_cm: 1,
    minutes_on_site: 1,
    notes: "",
  }

  jobs: List<Text> = List.filled_by(31, number => "job-{number}")
  for id in jobs { state.jobs.put(id, Job { details, status: :booked(from) }) }
  state.put_day(from, Day { jobs })
  now = Now { date, minute: 0 }
  expect mending.mend_upcoming(edit state, now).put_off.is_empty()
  expect hand_over(edit state, now, from, to).put_off == jobs[30..]
  expect state.day(to).plan?.jobs() == jobs[..30]
}
