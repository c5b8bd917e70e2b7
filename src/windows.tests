// Windows that were promised to customers. Each job is 4,000 liters and 30 minutes at b, which is
// 20 minutes from the plant and 30 from the yard.
import json
import server/scenarios { Reply, TestClient, move_clock }
import ./scenes { collect, job_form, promise, volvo, window_json, with_server }

const today = "2027-03-02"
const tomorrow = "2027-03-03"
const day_after = "2027-03-04"
const volvo_today = "2027-03-02/volvo"

// Returns the office's client, at 07:00 today.
fn set_up() -> TestClient {
  move_clock(22h)
  scenes.set_up()
}

fn new_job(office: TestClient) -> Text { scenes.add_job(office, "b", 4000) }

// Books a new job, and returns its id.
fn promised(office: TestClient, window: Str, date: Str = today, on: Str? = none) -> Text {
  id = new_job(office)
  expect promise(office, id, window, date, on).status() == 200
  id
}

fn window_of(office: TestClient, id: Str) -> Text { office.get("/jobs/{id}").json_at("window") }

// When each stop begins, as in "A 08:30, ennis 09:20, home 09:50". `ids` are those of A, B and C.
fn timetable(sheet: Reply, ids: [Text]) -> Text {
  stops = json.parse(sheet.body).at("stops").items().map(stop => {
    letter = ids.find_where(id => stop.at("job").as_text() == id).map(at => ["A", "B", "C"][at])
    "{letter else stop.at("plant").text()} {stop.at("begin").text()}"
  })

  "{stops.join(", ")}, home {sheet.text_at("finish")}"
}

test "a tanker waits for a window, and another visit can fill the gap" with scenarios {
  with_server(() => {
    office = set_up()
    (a, b) = (new_job(office), new_job(office))
    offers = office.get("/jobs/{a}/offers?to={today}&window_from=10:00&window_until=12:00")
    booked = promise(office, a, "10:00-12:00", today)
    expect offers.json_at("offers") == "[{booked.body}]"
    expect booked.text_at("arrive") == "08:30" and booked.text_at("begin") == "10:00"
    expect booked.int_at("added_minutes") == 200 and booked.int_at("added_driving_minutes") == 60
    expect office.get("/days/{volvo_today}").text_at("finish") == "11:20"

    second = scenes.book(office, b, today)
    expect second.text_at("begin") == "08:30" and second.int_at("added_minutes") == 0
    sheet = office.get("/days/{volvo_today}")
    expect timetable(sheet, [a, b]) == "B 08:30, A 10:00, ennis 10:50, home 11:20"
    expect sheet.text_at("stops.1.arrive") == "09:00"
    expect sheet.json_at("stops.0.window") == "null" and window_of(office, b) == "null"
    expect sheet.json_at("stops.1.window") == `{"from":"10:00","until":"12:00"}`
    expect not sheet.json_at("stops.2").contains("window")
  })
}

test "a visit may begin at the very end of its window, and no later" with scenarios {
  with_server(() => {
    office = set_up()
    (a, b) = (new_job(office), new_job(office))
    offers = office.get("/jobs/{a}/offers?window_from=08:00&window_until=08:29")
    expect offers.int_at("offers.size") == 0
    refusal = promise(office, a, "08:00-08:29", today)
    expect refusal.status() == 409 and refusal.text_at("error") == "no_fit"
    expect window_of(office, a) == "null"
    expect promise(office, a, "08:00-08:30", today).text_at("begin") == "08:30"
    expect promise(office, b, "08:00-08:59", today).text_at("error") == "no_fit"
    expect promise(office, b, "08:00-09:00", today).text_at("begin") == "09:00"

    before = office.get("/days/{volvo_today}").body
    expect promise(office, b, "08:00-08:29", each(today, tomorrow)).text_at("error") == "no_fit"
    expect office.get("/days/{volvo_today}").body == before
  })
}

test "half a window is refused, and so is one that doesn't end after it starts" with scenarios {
  with_server(() => {
    office = set_up()
    a = new_job(office)
    for window in ["10:00-10:00", "10:01-10:00", "10:00-24:01"] {
      expect promise(office, a, window, today).status() == 400
      query = "window_from={window[..5]}&window_until={window[6..]}"
      expect office.get("/jobs/{a}/offers?{query}").status() == 400
    }

    for end in ["from", "until"] {
      body = json.object().put("date", today).object("window", json.object().put(end, "10:00"))
      expect office.put("/jobs/{a}/booking", body.finish()).status() == 400
      expect office.get("/jobs/{a}/offers?window_{end}=10:00").status() == 400
    }
  })
}

test "a window lasts until its job is unbooked or goes to another date" with scenarios {
  with_server(() => {
    office = set_up()
    _ = office.put("/tankers/daf", volvo)
    a = promised(office, "10:00-12:00", tomorrow, on: "volvo")
    corrected = office.put("/jobs/{a}", scenes.and_field(job_form("b", 4000), `"notes":"A dog"`))
    expect corrected.json_at("window") == window_json("10:00-12:00")
    expect scenes.book(office, a, tomorrow, "daf").text_at("begin") == "10:00"
    expect window_of(office, a) == window_json("10:00-12:00")

    offers = office.get("/jobs/{a}/offers?from={tomorrow}&to={day_after}")
    for at, (date, begin) in [(day_after, "08:30"), (tomorrow, "10:00")] {
      expect offers.text_at("offers.{at}.date") == date
      expect offers.text_at("offers.{at}.begin") == begin
    }

    for date in [day_after, tomorrow] {
      expect scenes.book(office, a, date).text_at("begin") == "08:30"
      expect window_of(office, a) == "null"
    }

    expect promise(office, a, "10:00-12:00", day_after).status() == 200
    expect office.delete("/jobs/{a}/booking").status() == 204
    expect window_of(office, a) == "null"
  })
}

test "a job keeps its window if it's skipped, missed or done on that date" with scenarios {
  with_server(() => {
    office = set_up()
    _ = office.put("/tankers/daf", volvo)
    ids = List.filled_by(4, _ => promised(office, "08:00-16:00", on: "volvo"))
    expect scenes.skip(office, ids[0], volvo_today).status() == 200
    expect collect(office, ids[1], 0, volvo_today).status() == 200
    expect collect(office, ids[2], 0, "{today}/daf").status() == 200
    move_clock(24h)
    expect ids.all(id => window_of(office, id) == window_json("08:00-16:00"))

    expect office.delete("/jobs/{ids[0]}/booking").status() == 204
    expect window_of(office, ids[0]) == "null"
  })
}

test "a job that's reported on another date loses its window for good" with scenarios {
  with_server(() => {
    office = set_up()
    a = promised(office, "10:00-12:00", tomorrow)
    expect collect(office, a, 4000, volvo_today).status() == 200
    expect window_of(office, a) == "null"
    expect scenes.withdraw(office, 1, volvo_today).json_at("not_visited.0.window") == "null"
    expect scenes.book(office, a, tomorrow).text_at("begin") == "08:30"
  })
}
