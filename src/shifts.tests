// A tanker that has reported before its shift still waits for the shift to make any visit.
import server/scenarios { TestClient }
import ./afternoon { at_inagh, daily_tanker, set_up_afternoon, sheet, times }
import ./calendar { today, yesterday }
import ./scenes {
  accepted, add_job, book, book_new, deliver, hand_over, load, put_tanker, with_server,
}

// The daf works from 18:00, and has 1,000 liters aboard from yesterday.
fn set_up_evening_shift() -> TestClient {
  office = set_up_afternoon(["volvo"])
  _ = put_tanker(office, "daf", daily_tanker("18:00", "23:00"))
  _ = load(office, at_inagh(1000), "{yesterday}/daf", at: "20:00")
  office
}

test "a handover or a booking waits for the shift of a tanker that reported that morning"
    with scenarios {
  with_server(() => {
    office = set_up_evening_shift()
    _ = accepted(deliver(office, 1000, "{today}/daf", at: "08:30"))
    first = each("volvo", "daf")
    id = book_new(office, at_inagh(), today, first)
    if first == "volvo" {
      expect hand_over(office, today).body == `{"put_off":[],"late":[]}`
    }

    expect sheet(office, "daf").text_at("start") == "18:00"
    expect times(office, "daf", [id]) == "A 18:30, ennis 19:20, home 19:50"
  })
}

test "a late report from that morning doesn't bring the visits forward" with scenarios {
  with_server(() => {
    office = set_up_evening_shift()
    id = book_new(office, at_inagh(), today, "volvo")
    _ = hand_over(office, today)
    expect accepted(deliver(office, 1000, "{today}/daf", at: "08:30")).text_at("start") == "18:00"
    expect times(office, "daf", [id]) == "A 18:20, ennis 19:10, home 19:40"
  })
}

test "a sheet that only unloads doesn't wait for the shift" with scenarios {
  with_server(() => {
    office = set_up_evening_shift()
    _ = load(office, at_inagh(2000), "{today}/daf")
    expect times(office, "daf") == "ennis 13:50, home 14:20"
    id = book_new(office, at_inagh(), today, "daf")
    expect times(office, "daf", [id]) == "A 18:00, ennis 18:50, home 19:20"
    _ = office.delete("/jobs/{id}")
    expect times(office, "daf") == "ennis 13:50, home 14:20"
  })
}

test "the wait for a shift isn't part of what a job adds to the day" with scenarios {
  with_server(() => {
    office = set_up_evening_shift()
    _ = load(office, at_inagh(2000), "{today}/daf")
    expect book(office, add_job(office, at_inagh()), today, "daf").int_at("added_minutes") == 30
  })
}
