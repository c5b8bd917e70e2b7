import server/scenarios { TestClient, wait }
import ./calendar { monday, tuesday }
import ./forms { job_at, PlantForm, TankerForm }
import ./replies { outline }
import ./scenes {
  add_driver, add_job, book, book_at, collect, deliver, put_plant, put_tanker, set_up, skip,
  with_server,
}

test "a fuller tank than expected brings an unloading forward" with scenarios {
  with_server(() => {
    office = set_up()
    pat = add_driver(office, "pat", "volvo")
    ids = book_at(office, monday, ["a", "b"])
    wait(50m)
    revised = collect(pat, ids[0], 5001)
    expect outline(revised) == "ennis:0 b:4000 ennis:0"
    expect revised.text_at("stops.0.arrive") == "10:00" and revised.int_at("aboard_liters") == 5001

    expect outline(deliver(pat, 5000)) == "b:4001 ennis:0"
    expect outline(collect(pat, ids[1], 3000)) == "ennis:0"
    expect office.get("/ledgers").json_at("ledgers.volvo")
      == `{"collected_liters":8001,"delivered_liters":5000,"aboard_liters":3001}`
    expect deliver(pat, 3001).text_at("status") == "finished"
    expect office.delete("/jobs/{ids[0]}").text_at("error") == "done"
  })
}

test "an emptier tank saves a trip, and a skipped one goes back to the office" with scenarios {
  with_server(() => {
    office = set_up()
    ids = book_at(office, monday, ["a", "b", "c"])
    expect outline(collect(office, ids[0], 1000)) == "b:5000 c:9000 ennis:0"
    skipped = office.post("/days/{monday}/volvo/skips", json.object().put("job", ids[1]).finish())
    expect outline(skipped) == "c:5000 ennis:0"
    expect office.get("/jobs/{ids[1]}").text_at("status") == "put_off"
  })
}

test "a late driver loses a job, but can still report having done it" with scenarios {
  with_server(() => {
    office = set_up()
    ids = book_at(office, monday, ["a", "b"])
    wait(6h)
    expect outline(collect(office, ids[0], 4000)) == "ennis:0"
    expect office.get("/jobs/{ids[1]}").text_at("status") == "put_off"
    expect collect(office, ids[1], 4000).int_at("aboard_liters") == 8000
  })
}

test "a load is unloaded in overtime if a plant is open, and is otherwise stuck" with scenarios {
  with_server(() => {
    office = set_up()
    ids = book_at(office, monday, ["a"])
    wait(8h)
    stuck = collect(office, ids[0], 4000)
    expect stuck.text_at("status") == "stuck" and outline(stuck) == ""
    _ = put_plant(office, "ennis", PlantForm { until: "18:00" })
    late = office.get("/days/{monday}/volvo")
    expect late.text_at("status") == "overtime" and outline(late) == "ennis:0"
  })
}

// The volvo and the wee tanker each have 4,000 liters to collect on Monday, which is all that the
// plant will take. Returns their jobs.
fn share_an_allowance(office: TestClient) -> List<Text> {
  _ = put_plant(office, "ennis", PlantForm { daily_liters: 8000 })
  _ = put_tanker(office, "wee")
  ids = book_at(office, monday, ["a"]) + [add_job(office, job_at("b", 4000))]
  expect book(office, ids[1], monday, "wee").status() == 200
  ids
}

test "a load that's aboard takes an allowance from another tanker's visit" with scenarios {
  with_server(() => {
    office = set_up()
    ids = share_an_allowance(office)
    expect outline(collect(office, ids[0], 4001)) == "ennis:0"
    expect office.get("/jobs/{ids[1]}").text_at("status") == "put_off"
  })
}

test "it doesn't when that wouldn't help, or from a load that's aboard too" with scenarios {
  with_server(() => {
    office = set_up()
    ids = share_an_allowance(office)
    if each(true, false) {
      expect collect(office, ids[0], 8001).text_at("status") == "stuck"
      expect outline(office.get("/days/{monday}/wee")) == "b:4000 ennis:0"
    } else {
      _ = collect(office, ids[1], 4000, "{monday}/wee")
      expect collect(office, ids[0], 4001).text_at("status") == "stuck"
      expect outline(office.get("/days/{monday}/wee")) == "ennis:0"
    }
  })
}

test "a delivery that uses another tanker's share of an allowance revises its day" with scenarios {
  with_server(() => {
    office = set_up()
    ids = share_an_allowance(office)
    _ = collect(office, ids[0], 8001)
    _ = deliver(office, 4001)
    expect outline(office.get("/days/{monday}/wee")) == ""
  })
}

test "a report that can't be true is refused, and changes nothing" with scenarios {
  with_server(() => {
    office = set_up()
    (pat, sean) = (add_driver(office, "pat", "volvo"), add_driver(office, "sean", "wee"))
    ids = book_at(office, monday, ["a", "b"]) + book_at(office, tuesday, ["c"])
    before = collect(office, ids[0], 4000, at: "08:50")
    expect collect(office, ids[0], 4000).text_at("error") == "done"
    expect collect(office, ids[1], 5001).text_at("error") == "impossible_load"
    expect deliver(office, 4001).text_at("error") == "impossible_load"
    expect office.put("/tankers/volvo", TankerForm { capacity_liters: 3999 }.body()).status() == 409
    expect collect(pat, ids[2], 1).text_at("error") == "not_on_day"
    expect skip(office, ids[2]).text_at("error") == "not_on_day"
    expect collect(office, ids[2], 1, "{tuesday}/volvo").text_at("error") == "future"
    expect deliver(office, 1, at: "09:30").text_at("error") == "future"
    expect deliver(office, 1, at: "08:49").text_at("error") == "out_of_order"
    expect deliver(office, 1, "2027-02-26/volvo", "12:00").text_at("error") == "out_of_order"
    expect deliver(sean, 1).status() == 404
    expect collect(sean, ids[1], 1, "{monday}/wee").text_at("error") == "not_on_day"
    expect office.get("/days/{monday}/volvo").body == before.body
  })
}

test "withdrawing a mistaken report puts back the day, the jobs and the ledger" with scenarios {
  with_server(() => {
    office = set_up()
    _ = put_plant(office, "ennis", PlantForm { daily_liters: 8000 })
    ids = book_at(office, monday, ["a", "b"])
    (day, ledgers) = (office.get("/days/{monday}/volvo"), office.get("/ledgers"))
    expect outline(collect(office, ids[0], 8000)) == "ennis:0"
    expect deliver(office, 8000).int_at("reports.1.number") == 2

    path = "/days/{monday}/volvo/reports"
    expect office.delete("{path}/1").text_at("error") == "out_of_order"
    expect office.delete("{path}/2").int_at("aboard_liters") == 8000
    expect office.delete("{path}/2").status() == 404
    expect office.delete("{path}/1").body == day.body
    expect office.get("/ledgers").body == ledgers.body
    for id in ids {
      expect office.get("/jobs/{id}").text_at("status") == "booked"
    }
  })
}

test "withdrawing a report doesn't take back a job that has moved since" with scenarios {
  with_server(() => {
    office = set_up()
    ids = book_at(office, monday, ["a", "b", "c"])
    _ = collect(office, ids[0], 400)
    _ = book(office, ids[1], tuesday)
    _ = office.delete("/jobs/{ids[2]}")
    expect outline(office.delete("/days/{monday}/volvo/reports/1")) == "a:4000 ennis:0"
    expect outline(office.get("/days/{tuesday}/volvo")) == "b:4000 ennis:0"
  })
}

test "a day takes 200 reports, and no more" with scenarios {
  with_server(() => {
    office = set_up()
    _ = collect(office, book_at(office, monday, ["a"])[0], 4000)
    for _ in 1..200 { expect deliver(office, 1).status() == 200 }
    expect deliver(office, 1).status() == 409
    expect office.get("/ledgers").int_at("ledgers.volvo.delivered_liters") == 199
  })
}
