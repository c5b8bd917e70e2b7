// A tanker whose sheet is finished is at its yard from that sheet's finish on.
import server/scenarios { TestClient, kill, start }
import ./afternoon { add_job, book, deliver, load, sheet, times, today }
import ./forms { TankerForm }
import ./scenes { put_road, put_tanker, with_server }

// The yard is an hour from ennis, which the volvo left at 09:40.
fn set_up(minute: Int = 13 * 60 + 30) -> TestClient {
  office = afternoon.set_up(["daf", "volvo"], minute: minute)
  _ = put_road(office, "yard", "ennis", 60)
  _ = load(office, "volvo", 4000, at: "09:00")
  finished = deliver(office, "volvo", 4000, "09:40")
  expect finished.text_at("status") == "finished" and finished.text_at("finish") == "10:40"
  office
}

const from_the_yard = "A 14:50, ennis 15:40, home 17:00"

test "bookings are timed from the yard of a tanker that has gone home" with scenarios {
  with_server(() => {
    office = set_up()
    first = add_job(office)
    expect scenes.promise(office, first, "13:30-14:00", today, "volvo").text_at("error") == "no_fit"
    expect scenes.book(office, first, today, "volvo").status() == 200
    expect times(office, "volvo", [first]) == from_the_yard
    second = book(office, "volvo")
    expect times(office, "volvo", [first, second]) == "A 14:50, B 15:20, ennis 16:10, home 17:30"
  })
}

test "a restart doesn't forget that a tanker has gone home" with scenarios {
  with_server(() => {
    office = set_up()
    first = book(office, "volvo")
    kill()
    start([])
    second = book(office, "volvo")
    expect times(office, "volvo", [first, second]) == "A 14:50, B 15:20, ennis 16:10, home 17:30"
  })
}

test "it's home from the very minute of its finish" with scenarios {
  (minute, begin) = each((639, "10:59"), (640, "12:00"))
  with_server(() => {
    office = set_up(minute)
    _ = put_tanker(office, "daf", TankerForm { min_lane_cm: 321 })
    id = add_job(office)
    expect office.get("/jobs/{id}/offers?to={today}").text_at("offers.0.begin") == begin
    expect scenes.book(office, id, today, "volvo").text_at("begin") == begin
  })
}

test "a spare that has gone home is timed from its yard" with scenarios {
  with_server(() => {
    office = set_up()
    id = book(office, "daf")
    expect scenes.hand_over(office, today, "daf", "volvo").status() == 200
    expect times(office, "volvo", [id]) == from_the_yard
  })
}

test "later changes are timed from the yard too, until the driver reports" with scenarios {
  with_server(() => {
    office = set_up()
    ids = [book(office, "volvo"), book(office, "volvo")]
    _ = office.delete("/jobs/{ids[1]}")
    expect times(office, "volvo", ids) == from_the_yard
    _ = put_road(office, "yard", "ennis", 70)
    before = sheet(office, "volvo")
    expect scenes.timetable(before, ids) == "A 15:00, ennis 15:50, home 17:20"
    _ = load(office, "volvo", 1000)
    expect times(office, "volvo", ids) == "A 13:30, ennis 14:20, home 15:50"
    expect scenes.withdraw(office, 3, "{today}/volvo").json_at("stops") == before.json_at("stops")
  })
}

test "a slower road doesn't put a tanker that's home back on the road" with scenarios {
  with_server(() => {
    office = set_up()
    finished = sheet(office, "volvo").body
    _ = put_road(office, "kilkee", "ennis", 60)
    expect sheet(office, "volvo").body == finished
    _ = put_road(office, "yard", "inagh", 300)
    _ = put_road(office, "yard", "ennis", 300)
    expect sheet(office, "volvo").text_at("finish") == "10:40"
    expect scenes.book(office, add_job(office), today, "volvo").text_at("error") == "no_fit"
  })
}

test "a tanker hasn't gone home just because its only job is being booked again" with scenarios {
  with_server(() => {
    office = set_up(639)
    id = book(office, "volvo")
    scenarios.move_clock(2h + 51m)
    expect scenes.promise(office, id, "13:30-14:00", today, "volvo").text_at("begin") == "13:50"
  })
}
