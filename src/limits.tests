// Answers that may surprise the office. README.md warns of most of them among its limits.
import json
import server/scenarios
import ./afternoon { at_inagh, daily_plant, daily_tanker, set_up_afternoon, times }
import ./calendar { today, tomorrow, volvo_today }
import ./forms { TankerForm }
import ./replies { ledger, outline, put_off, timetable }
import ./scenes {
  add_job, book, book_new, hand_over, load, promise, put_plant, put_road, put_tanker, skip,
  with_server, withdraw,
}

test "a broken tanker's day has to be handed over before it's given the day off" with scenarios {
  with_server(() => {
    office = set_up_afternoon(["daf", "volvo"])
    ids = [add_job(office, at_inagh()), add_job(office, at_inagh())]
    for id in ids { expect book(office, id, tomorrow, "volvo").status() == 200 }

    resting = TankerForm { ..daily_tanker(), days_off: [tomorrow] }
    if each(true, false) {
      expect hand_over(office, tomorrow).json_at("put_off") == "[]"
      expect put_tanker(office, "volvo", resting).json_at("put_off") == "[]"
      expect timetable(office.get("/days/{tomorrow}/daf"), ids)
        == "A 08:30, B 09:00, ennis 09:50, home 10:20"
    } else {
      expect put_tanker(office, "volvo", resting).json_at("put_off") == json.encode(ids)
      refusal = hand_over(office, tomorrow)
      expect refusal.status() == 409 and refusal.text_at("error") == "no_jobs"
    }
  })
}

test "a booking doesn't move another tanker's unloading, so the order of bookings matters"
    with scenarios {
  with_server(() => {
    office = set_up_afternoon(["daf", "volvo"], 4000)
    _ = put_plant(office, "gort", daily_plant(4000, until: "12:00"))
    _ = put_road(office, "gort", "ennis", 15)
    (a, b) = (add_job(office, at_inagh()), add_job(office, at_inagh()))
    if each(true, false) {
      expect book(office, a, tomorrow, "volvo").status() == 200
      expect outline(office.get("/days/{tomorrow}/volvo")) == "inagh:4000 ennis:0"
      expect promise(office, b, "13:00-14:00", tomorrow, "daf").text_at("error") == "no_fit"
    } else {
      expect promise(office, b, "13:00-14:00", tomorrow, "daf").status() == 200
      expect book(office, a, tomorrow, "volvo").status() == 200
      expect timetable(office.get("/days/{tomorrow}/daf"), [a, b])
        == "B 13:00, ennis 13:50, home 14:20"
      expect timetable(office.get("/days/{tomorrow}/volvo"), [a, b])
        == "A 08:30, gort 09:35, home 10:20"
    }
  })
}

test "a delivery to a plant that was removed is refused until it's entered again" with scenarios {
  with_server(() => {
    office = set_up_afternoon(["daf", "volvo"])
    _ = put_plant(office, "gort", daily_plant(12_000))
    _ = put_road(office, "gort", "inagh", 5)
    _ = load(office, at_inagh(), volvo_today)
    expect office.delete("/plants/gort").status() == 200
    (path, delivery) = ("/days/{today}/volvo/deliveries", `{"plant":"gort","liters":4000}`)
    expect office.post(path, delivery).status() == 400 and ledger(office) == [4000, 0, 4000]
    _ = put_plant(office, "gort", daily_plant(12_000))
    finished = office.post(path, delivery)
    expect finished.status() == 200
    expect finished.text_at("status") == "finished" and finished.text_at("finish") == "14:05"
  })
}

test "a report with an early time takes the day back to then, and can hide a late visit"
    with scenarios {
  with_server(() => {
    office = set_up_afternoon(["daf", "volvo"])
    id = add_job(office, at_inagh())
    expect promise(office, id, "13:30-14:00", today, "volvo").status() == 200
    _ = put_road(office, "yard", "ennis", 40)
    expect times(office, "volvo", [id]).starts_with("A 14:30+30,")
    expect load(office, at_inagh(1000), volvo_today, at: "09:00").text_at("start") == "09:00"
    expect times(office, "volvo", [id]) == "A 13:30, ennis 14:20, home 15:20"
    expect office.get("/jobs?late=true").json_at("jobs") == "[]"
  })
}

test "a job that a withdrawal gives back can displace others whose stops can't be made"
    with scenarios {
  with_server(() => {
    office = set_up_afternoon(["daf", "volvo"])
    _ = put_tanker(office, "volvo", daily_tanker(until: "16:00"))
    skipped = book_new(office, at_inagh(1000), today, "volvo")
    expect skip(office, skipped, volvo_today).status() == 200
    later = List.filled_by(3, _ => book_new(office, at_inagh(1000), today, "volvo"))
    expect times(office, "volvo", later).starts_with("A 13:30, B 14:00, C 14:30,")
    expect withdraw(office, 1, volvo_today).status() == 200
    expect times(office, "volvo", [skipped, later[0]])
      == "A 14:00, B 14:30, ennis 15:20, home 15:50"
    expect put_off(office) == later[1..]
  })
}

test "a misspelled name in a query is ignored" with scenarios {
  with_server(() => {
    office = set_up_afternoon(["daf", "volvo"])
    path = "/jobs/{add_job(office, at_inagh())}/offers?from={tomorrow}&to={tomorrow}"
    expect office.get("{path}&window_from=10:00&window_until=11:00").text_at("offers.0.begin")
      == "10:00"
    misspelled = office.get("{path}&window_form=10:00&window_till=11:00")
    expect misspelled.body == office.get(path).body
    expect misspelled.text_at("offers.0.begin") == "08:30"
  })
}
