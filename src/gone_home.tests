// A tanker whose sheet is finished is at its yard from that sheet's finish on.
import server/scenarios { TestClient, kill, start }
import ./afternoon { at_inagh, set_up_afternoon, sheet, times }
import ./calendar { today, volvo_today }
import ./forms { TankerForm }
import ./replies { timetable }
import ./scenes {
  accepted, add_job, book, book_new, deliver, hand_over, load, promise, put_road, put_tanker,
  with_server, withdraw,
}

// The yard is an hour from ennis, which the volvo left at 09:40.
fn send_volvo_home(minute: Int = 13 * 60 + 30) -> TestClient {
  office = set_up_afternoon(["daf", "volvo"], minute: minute)
  _ = put_road(office, "yard", "ennis", 60)
  _ = load(office, at_inagh(), volvo_today, at: "09:00")
  finished = accepted(deliver(office, 4000, volvo_today, at: "09:40"))
  expect finished.text_at("status") == "finished" and finished.text_at("finish") == "10:40"
  office
}

const from_the_yard = "A 14:50, ennis 15:40, home 17:00"

test "bookings are timed from the yard of a tanker that has gone home" with scenarios {
  with_server(() => {
    office = send_volvo_home()
    first = add_job(office, at_inagh())
    expect promise(office, first, "13:30-14:00", today, "volvo").text_at("error") == "no_fit"
    expect book(office, first, today, "volvo").status() == 200
    expect times(office, "volvo", [first]) == from_the_yard
    second = book_new(office, at_inagh(), today, "volvo")
    expect times(office, "volvo", [first, second]) == "A 14:50, B 15:20, ennis 16:10, home 17:30"
  })
}

test "a restart doesn't forget that a tanker has gone home" with scenarios {
  with_server(() => {
    office = send_volvo_home()
    first = book_new(office, at_inagh(), today, "volvo")
    kill()
    start([])
    second = book_new(office, at_inagh(), today, "volvo")
    expect times(office, "volvo", [first, second]) == "A 14:50, B 15:20, ennis 16:10, home 17:30"
  })
}

test "it's home from the very minute of its finish" with scenarios {
  (minute, begin) = each((639, "10:59"), (640, "12:00"))
  with_server(() => {
    office = send_volvo_home(minute)
    _ = put_tanker(office, "daf", TankerForm { min_lane_cm: 321 })
    id = add_job(office, at_inagh())
    expect office.get("/jobs/{id}/offers?to={today}").text_at("offers.0.begin") == begin
    expect book(office, id, today, "volvo").text_at("begin") == begin
  })
}

test "a spare that has gone home is timed from its yard" with scenarios {
  with_server(() => {
    office = send_volvo_home()
    id = book_new(office, at_inagh(), today, "daf")
    expect hand_over(office, today, "daf", "volvo").status() == 200
    expect times(office, "volvo", [id]) == from_the_yard
  })
}

test "later changes are timed from the yard too, until the driver reports" with scenarios {
  with_server(() => {
    office = send_volvo_home()
    ids = [
      book_new(office, at_inagh(), today, "volvo"),
      book_new(office, at_inagh(), today, "volvo"),
    ]
    _ = office.delete("/jobs/{ids[1]}")
    expect times(office, "volvo", ids) == from_the_yard
    _ = put_road(office, "yard", "ennis", 70)
    before = sheet(office, "volvo")
    expect timetable(before, ids) == "A 15:00, ennis 15:50, home 17:20"
    _ = load(office, at_inagh(1000), volvo_today)
    expect times(office, "volvo", ids) == "A 13:30, ennis 14:20, home 15:50"
    expect withdraw(office, 3, volvo_today).json_at("stops") == before.json_at("stops")
  })
}

test "a slower road doesn't put a tanker that's home back on the road" with scenarios {
  with_server(() => {
    office = send_volvo_home()
    finished = sheet(office, "volvo").body
    _ = put_road(office, "kilkee", "ennis", 60)
    expect sheet(office, "volvo").body == finished
    _ = put_road(office, "yard", "inagh", 300)
    _ = put_road(office, "yard", "ennis", 300)
    expect sheet(office, "volvo").text_at("finish") == "10:40"
    expect book(office, add_job(office, at_inagh()), today, "volvo").text_at("error") == "no_fit"
  })
}

test "a tanker hasn't gone home just because its only job is being booked again" with scenarios {
  with_server(() => {
    office = send_volvo_home(639)
    id = book_new(office, at_inagh(), today, "volvo")
    scenarios.move_clock(2h + 51m)
    expect promise(office, id, "13:30-14:00", today, "volvo").text_at("begin") == "13:50"
  })
}
