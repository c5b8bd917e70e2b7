// Windows that were promised to customers. Each job is 4,000 liters and 30 minutes at b, which is
// 20 minutes from the plant and 30 from the yard.
import json
import server/scenarios { Reply, TestClient, move_clock }
import ./calendar { day_after, today, tomorrow, volvo_today }
import ./forms { job_at, JobForm, PlantForm, TankerForm }
import ./replies { listed, outline, timetable }
import ./scenes {
  add_job, book, book_new, collect, promise, put_plant, put_road, put_tanker, set_up_at_seven, skip,
  window_json, with_server, withdraw,
}

fn new_job(office: TestClient) -> Text { add_job(office, job_at("b", 4000)) }

// Books a new job, and returns its id.
fn promised(office: TestClient, window: Str, date: Str = today, on: Str? = none) -> Text {
  book_new(office, job_at("b", 4000), date, on, window)
}

fn window_of(office: TestClient, id: Str) -> Text { office.get("/jobs/{id}").json_at("window") }

fn late_minutes(office: TestClient, id: Str) -> Int {
  office.get("/jobs/{id}").int_at("late_minutes")
}

fn set_yard_road(office: TestClient, minutes: Int) -> Reply {
  put_road(office, "yard", "ennis", minutes)
}

test "a tanker waits for a window, and another visit can fill the gap" with scenarios {
  with_server(() => {
    office = set_up_at_seven()
    (a, b) = (new_job(office), new_job(office))
    offers = office.get("/jobs/{a}/offers?to={today}&window_from=10:00&window_until=12:00")
    booked = promise(office, a, "10:00-12:00", today)
    expect offers.json_at("offers") == "[{booked.body}]"
    expect booked.text_at("arrive") == "08:30" and booked.text_at("begin") == "10:00"
    expect booked.int_at("added_minutes") == 200 and booked.int_at("added_driving_minutes") == 60
    expect office.get("/days/{volvo_today}").text_at("finish") == "11:20"

    second = book(office, b, today)
    expect second.text_at("begin") == "08:30" and second.int_at("added_minutes") == 0
    sheet = office.get("/days/{volvo_today}")
    expect timetable(sheet, [a, b]) == "B 08:30, A 10:00, ennis 10:50, home 11:20"
    expect sheet.text_at("stops.1.arrive") == "09:00"
    expect sheet.json_at("stops.0.window") == "null" and window_of(office, b) == "null"
    expect sheet.json_at("stops.1.window") == `{"from":"10:00","until":"12:00"}`
    expect not sheet.json_at("stops.2").contains("window")
  })
}

test "a visit may begin at the very end of its window, and no later" with scenarios {
  with_server(() => {
    office = set_up_at_seven()
    (a, b) = (new_job(office), new_job(office))
    offers = office.get("/jobs/{a}/offers?window_from=08:00&window_until=08:29")
    expect offers.int_at("offers.size") == 0
    refusal = promise(office, a, "08:00-08:29", today)
    expect refusal.status() == 409 and refusal.text_at("error") == "no_fit"
    expect window_of(office, a) == "null"
    expect promise(office, a, "08:00-08:30", today).text_at("begin") == "08:30"
    expect promise(office, b, "08:00-08:59", today).text_at("error") == "no_fit"
    expect promise(office, b, "08:00-09:00", today).text_at("begin") == "09:00"

    before = office.get("/days/{volvo_today}").body
    expect promise(office, b, "08:00-08:29", each(today, tomorrow)).text_at("error") == "no_fit"
    expect office.get("/days/{volvo_today}").body == before
  })
}

test "half a window is refused, and so is one that doesn't end after it starts" with scenarios {
  with_server(() => {
    office = set_up_at_seven()
    a = new_job(office)
    for window in ["10:00-10:00", "10:01-10:00", "10:00-24:01"] {
      expect promise(office, a, window, today).status() == 400
      query = "window_from={window[..5]}&window_until={window[6..]}"
      expect office.get("/jobs/{a}/offers?{query}").status() == 400
    }

    for end in ["from", "until"] {
      body = json.object().put("date", today).object("window", json.object().put(end, "10:00"))
      expect office.put("/jobs/{a}/booking", body.finish()).status() == 400
      expect office.get("/jobs/{a}/offers?window_{end}=10:00").status() == 400
    }
  })
}

test "a window lasts until its job is unbooked or goes to another date" with scenarios {
  with_server(() => {
    office = set_up_at_seven()
    _ = put_tanker(office, "daf")
    a = promised(office, "10:00-12:00", tomorrow, on: "volvo")
    corrected = office.put("/jobs/{a}", JobForm { ..job_at("b", 4000), notes: "A dog" }.body())
    expect corrected.json_at("window") == window_json("10:00-12:00")
    expect book(office, a, tomorrow, "daf").text_at("begin") == "10:00"
    expect window_of(office, a) == window_json("10:00-12:00")

    offers = office.get("/jobs/{a}/offers?from={tomorrow}&to={day_after}")
    for at, (date, begin) in [(day_after, "08:30"), (tomorrow, "10:00")] {
      expect offers.text_at("offers.{at}.date") == date
      expect offers.text_at("offers.{at}.begin") == begin
    }

    for date in [day_after, tomorrow] {
      expect book(office, a, date).text_at("begin") == "08:30"
      expect window_of(office, a) == "null"
    }

    expect promise(office, a, "10:00-12:00", day_after).status() == 200
    expect office.delete("/jobs/{a}/booking").status() == 204
    expect window_of(office, a) == "null"
  })
}

test "a job keeps its window if it's skipped, missed or done on that date" with scenarios {
  with_server(() => {
    office = set_up_at_seven()
    _ = put_tanker(office, "daf")
    ids = List.filled_by(4, _ => promised(office, "08:00-16:00", on: "volvo"))
    expect skip(office, ids[0], volvo_today).status() == 200
    expect collect(office, ids[1], 0, volvo_today).status() == 200
    expect collect(office, ids[2], 0, "{today}/daf").status() == 200
    move_clock(24h)
    expect ids.all(id => window_of(office, id) == window_json("08:00-16:00"))

    expect office.delete("/jobs/{ids[0]}/booking").status() == 204
    expect window_of(office, ids[0]) == "null"
  })
}

test "a job that's reported on another date loses its window for good" with scenarios {
  with_server(() => {
    office = set_up_at_seven()
    a = promised(office, "10:00-12:00", tomorrow)
    expect collect(office, a, 4000, volvo_today).status() == 200
    expect window_of(office, a) == "null"
    expect withdraw(office, 1, volvo_today).json_at("not_visited.0.window") == "null"
    expect book(office, a, tomorrow).text_at("begin") == "08:30"
  })
}

test "after a slow visit, the day has the fewest late minutes, even if it's longer" with scenarios {
  (window, revised) = each(
    ("10:30-11:00", "ennis 09:40, B 10:20+5, C 10:50, ennis 11:40, home 12:10"),
    ("10:30-12:00", "B 10:00, ennis 10:50, C 11:30, ennis 12:20, home 12:50"),
  )

  with_server(() => {
    office = set_up_at_seven()
    ids = [promised(office, "08:00-08:30"), promised(office, "10:00-10:15"), new_job(office)]
    third = promise(office, ids[2], window, today)
    expect third.int_at("added_minutes") == 30 and third.int_at("added_driving_minutes") == 40
    expect timetable(office.get("/days/{volvo_today}"), ids)
      == "A 08:30, ennis 09:20, B 10:00, C 10:30, ennis 11:20, home 11:50"
    move_clock(2h + 20m)
    sheet = collect(office, ids[0], 4000, volvo_today)
    expect timetable(sheet, ids) == revised
    if revised.starts_with("B") { expect sheet.text_at("stops.0.arrive") == "09:20" }
  })
}

// Returns the ids of A, B and C. At 09:00, A's fuller tank leaves B 30 minutes late, and C isn't
// booked.
fn run_late(office: TestClient) -> List<Text> {
  ids = [promised(office, "08:00-08:30"), promised(office, "09:00-09:30"), new_job(office)]
  move_clock(2h)
  sheet = collect(office, ids[0], 5500, volvo_today)
  expect sheet.text_at("status") == "planned"
  expect timetable(sheet, ids) == "ennis 09:20, B 10:00+30, ennis 10:50, home 11:20"
  ids
}

test "a day that's running late can take a job, and a late job a new window" with scenarios {
  with_server(() => {
    office = set_up_at_seven()
    ids = run_late(office)
    (b, c) = (ids[1], ids[2])
    expect listed(office.get("/jobs?late=true")) == [b]
    expect promise(office, c, "10:00-10:15", today).text_at("error") == "no_fit"
    booked = book(office, c, today)
    expect booked.text_at("begin") == "10:30" and booked.int_at("added_minutes") == 30
    expect late_minutes(office, b) == 30

    expect book(office, b, today).text_at("error") == "no_fit"
    expect promise(office, b, "10:30-12:00", today).status() == 200
    expect timetable(office.get("/days/{volvo_today}"), ids)
      == "ennis 09:20, C 10:00, B 10:30, ennis 11:20, home 11:50"
    expect listed(office.get("/jobs?late=true")).is_empty()
  })
}

test "the clock makes nobody later, and nor may a booking that's planned from it" with scenarios {
  with_server(() => {
    office = set_up_at_seven()
    ids = run_late(office)
    move_clock(1m)
    expect office.get("/jobs/{ids[2]}/offers?to={today}").int_at("offers.size") == 0
    expect book(office, ids[2], today).text_at("error") == "no_fit"
    move_clock(14h)
    expect late_minutes(office, ids[1]) == 30

    move_clock(1h)
    expect office.get("/jobs/{ids[1]}").text_at("status") == "missed"
    expect late_minutes(office, ids[1]) == 0 and listed(office.get("/jobs?late=true")).is_empty()
  })
}

test "a job can be booked again in its old place, though that keeps another late" with scenarios {
  with_server(() => {
    office = set_up_at_seven()
    date = each(today, tomorrow)
    (a, b) = (promised(office, "08:00-08:30", date), promised(office, "09:00-09:10", date))
    _ = set_yard_road(office, 25)
    expect promise(office, a, "08:00-08:45", date).text_at("begin") == "08:45"
    expect late_minutes(office, b) == 5
  })
}

test "a late job stays on its day, until its load would miss the plant" with scenarios {
  with_server(() => {
    office = set_up_at_seven()
    (a, b) = (promised(office, "08:00-08:30"), promised(office, "09:00-09:30"))
    move_clock(7h + 51m)
    expect collect(office, a, 4000, volvo_today).text_at("not_visited.0.status") == "put_off"
    expect window_of(office, b) == window_json("09:00-09:30") and late_minutes(office, b) == 0

    restored = withdraw(office, 1, volvo_today)
    expect timetable(restored, [a, b]) == "A 08:30, B 09:00, ennis 09:50, home 10:20"
    expect restored.json_at("stops.0.window") == window_json("08:00-08:30")
    expect restored.json_at("stops.1.window") == window_json("09:00-09:30")
    expect timetable(collect(office, a, 4000, volvo_today, at: "14:50"), [a, b])
      == "B 14:50+320, ennis 15:40, home 16:10"
  })
}

test "late jobs are listed in pages" with scenarios {
  with_server(() => {
    office = set_up_at_seven()
    ids = List.filled_by(4, _ => new_job(office))
    for at, date in [today, tomorrow, day_after] {
      expect promise(office, ids[at], if at == 1 { "08:00-08:45" } else { "08:00-08:30" }, date)
          .status()
        == 200
    }

    _ = set_yard_road(office, 25)
    first = office.get("/jobs?late=true&limit=1")
    second = office.get("/jobs?late=true&limit=1&from={first.text_at("next")}")
    expect listed(first) == [ids[0]] and listed(second) == [ids[2]] and not second.contains("next")
    expect listed(office.get("/jobs?late=true&status=booked")) == [ids[0], ids[2]]
    expect listed(office.get("/jobs?late=true&status=waiting")).is_empty()
    expect listed(office.get("/jobs?late=false")) == ids
  })
}

test "a change says which jobs it made later" with scenarios {
  with_server(() => {
    office = set_up_at_seven()
    a = promised(office, "08:00-08:30", tomorrow)
    expect set_yard_road(office, 25).body == "\{\"put_off\":[],\"late\":[\"{a}\"]}"
    expect timetable(office.get("/days/{tomorrow}/volvo"), [a]).starts_with("A 08:45+15,")
    for (minutes, late) in [(25, 15), (20, 10), (10, 0)] {
      expect set_yard_road(office, minutes).json_at("late") == "[]"
      expect late_minutes(office, a) == late
    }
  })
}

test "each kind of change lists the jobs that it made later" with scenarios {
  with_server(() => {
    office = set_up_at_seven()
    _ = put_tanker(office, "volvo", TankerForm { capacity_liters: 4000 })
    (a, b) = (promised(office, "08:00-09:00"), promised(office, "08:00-10:00"))
    reply = match each(0..5) {
      0 => put_tanker(office, "volvo", TankerForm { capacity_liters: 4000, from: "08:01" })
      1 => put_plant(office, "ennis", PlantForm { unload_minutes: 21 })
      2 => office.put("/jobs/{a}", JobForm { ..job_at("b", 4000), minutes_on_site: 31 }.body())
      3 => office.post("/jobs", job_at("a", 1).with_road("ennis", 11).body())
      else => {
        _ = put_plant(office, "town", PlantForm { place: "yard" })
        office.delete("/plants/ennis")
      }
    }

    expect reply.json_at("put_off") == "[]" and reply.json_at("late") == json.encode([b])
  })
}

test "the jobs that a change made later are by date, tanker and order of visit" with scenarios {
  with_server(() => {
    office = set_up_at_seven()
    for name in ["wee", "daf"] { _ = put_tanker(office, name) }
    var ids = List<Text>()
    for date in ["2027-04-01", tomorrow] {
      for tanker in ["wee", "volvo", "daf"] {
        for window in ["08:59-09:00", "08:00-08:30"] {
          ids.push(promised(office, window, date, tanker))
        }
      }
    }

    expect set_yard_road(office, 11).json_at("late") == json.encode(ids.reversed())
  })
}

test "a change chooses the unloadings afresh just if a visit would be later, and keeps the start"
    with scenarios {
  with_server(() => {
    office = set_up_at_seven()
    ids = ["08:00-09:00", "10:00-10:15", "10:30-12:00"].map(window => promised(office, window))
    move_clock(9h)
    for (minutes, revised) in [
      (25, "A 08:45, ennis 09:35, B 10:15, C 10:45, ennis 11:35, home 12:20"),
      (26, "A 08:46, B 10:00, ennis 10:50, C 11:30, ennis 12:20, home 13:06"),
      (10, "A 08:30, B 10:00, ennis 10:50, C 11:30, ennis 12:20, home 12:50"),
    ] {
      expect set_yard_road(office, minutes).body == `{"put_off":[],"late":[]}`
      expect timetable(office.get("/days/{volvo_today}"), ids) == revised
    }
  })
}

test "keeping a promise takes no allowance that another tanker's job needs" with scenarios {
  with_server(() => {
    office = set_up_at_seven()
    (promising, other) = each(("volvo", "wee"), ("wee", "volvo"))
    _ = put_tanker(office, promising, TankerForm { capacity_liters: 4000 })
    _ = put_tanker(office, other)
    ids = ["08:00-09:00", "08:00-10:00"].map(window => promised(office, window, on: promising))
    _ = promised(office, "14:50-15:00", on: other)

    // A slower unloading at ennis makes B late, and the other tanker's load too late for it.
    _ = put_plant(office, "near", PlantForm { place: "b", daily_liters: 4000 })
    reply = put_plant(office, "ennis", PlantForm { unload_minutes: 21 })
    expect reply.json_at("put_off") == "[]" and reply.json_at("late") == json.encode([ids[1]])
  })
}

test "keeping a promise takes no allowance that a stuck load would take back" with scenarios {
  with_server(() => {
    office = set_up_at_seven()
    for name in ["volvo", "wee"] {
      _ = put_tanker(office, name, TankerForm { capacity_liters: 4000 })
    }

    ids = ["08:00-09:00", "08:00-10:00"].map(window => promised(office, window, on: "volvo"))
    quarry = PlantForm { daily_liters: 4000, until: "18:00" }
    _ = put_plant(office, "quarry", quarry)
    move_clock(9h)
    expect collect(office, new_job(office), 4000, "{today}/wee").text_at("status") == "stuck"

    // This makes B late, and opens a road to the only plant that isn't closed by now.
    reply = office.patch("/travel/b", `{"travel_minutes":{"a":11,"quarry":1}}`)
    expect reply.json_at("put_off") == "[]" and reply.json_at("late") == json.encode([ids[1]])
    expect outline(office.get("/days/{today}/wee")) == "quarry:0"
  })
}
