import server/scenarios { TestClient, wait }
import ./scenes { and_field, book_at, ennis, job_form, monday, set_up, tuesday, volvo, with_server }

fn tuesday_outline(office: TestClient) -> Text {
  scenes.outline(office.get("/days/{tuesday}/volvo"))
}

test "canceling or unbooking a job plans its day again" with scenarios {
  with_server(() => {
    office = set_up()
    ids = book_at(office, tuesday, ["a", "b", "c"])
    expect office.delete("/jobs/{ids[1]}").status() == 204
    expect tuesday_outline(office) == "a:4000 c:8000 ennis:0"
    for id in [ids[0], ids[2]] { expect office.delete("/jobs/{id}/booking").status() == 204 }
    expect office.get("/days/{tuesday}/volvo").text_at("status") == "free"
    expect office.get("/jobs/{ids[0]}").text_at("status") == "waiting"
  })
}

test "a job moves to another day, or else stays where it was" with scenarios {
  with_server(() => {
    office = set_up()
    ids = book_at(office, tuesday, ["a"])
    expect scenes.book(office, ids[0], "2027-03-06").status() == 409
    expect tuesday_outline(office) == "a:4000 ennis:0"
    expect scenes.book(office, ids[0], "2027-03-03").status() == 200
    expect tuesday_outline(office) == ""
  })
}

test "a lane that turns out narrower, or a tank bigger, changes the day" with scenarios {
  with_server(() => {
    office = set_up()
    ids = book_at(office, tuesday, ["a", "b"])
    expect office.put("/jobs/{ids[1]}", job_form("b", 6000)).int_at("put_off.size") == 0
    expect tuesday_outline(office) == "a:4000 ennis:0 b:6000 ennis:0"
    narrow = office.put("/jobs/{ids[0]}", job_form("a", 4000, lane_cm: 250))
    expect narrow.text_at("status") == "put_off" and narrow.text_at("put_off.0") == ids[0]
    expect tuesday_outline(office) == "b:6000 ennis:0"
  })
}

test "a change to the tanker, the plant or the roads puts off what no longer fits" with scenarios {
  with_server(() => {
    office = set_up()
    _ = book_at(office, tuesday, ["a", "b"])
    reply = match each(0..8) {
      0 => office.put("/tankers/volvo", volvo.replace("9000", "3999"))
      1 => office.put("/tankers/volvo", volvo.replace(":300", ":301"))
      2 => office.put("/tankers/volvo", and_field(volvo, `"days_off":["2027-03-02"]`))
      3 => office.put("/plants/ennis", and_field(ennis, `"closed_on":["2027-03-02"]`))
      4 => office.put("/plants/ennis", ennis.replace("30000", "3999"))
      5 => office.delete("/plants/ennis")
      6 => office.patch("/travel/a", `{"travel_minutes":{"ennis":null}}`)
      else => office.post("/jobs", and_field(job_form("a", 1), `"travel_minutes":{"ennis":300}`))
    }

    expect reply.int_at("put_off.size") == 2 and tuesday_outline(office) == ""
  })
}

test "a slower road moves the times, and a smaller tanker adds a trip" with scenarios {
  with_server(() => {
    office = set_up()
    _ = book_at(office, tuesday, ["a", "b"])
    _ = office.patch("/travel/yard", `{"travel_minutes":{"ennis":25}}`)
    expect office.get("/days/{tuesday}/volvo").text_at("stops.0.arrive") == "08:35"
    _ = office.put("/tankers/volvo", volvo.replace("9000", "7999"))
    expect tuesday_outline(office) == "a:4000 ennis:0 b:4000 ennis:0"
  })
}

test "a bigger allowance doesn't put off the job that the driver is at" with scenarios {
  with_server(() => {
    office = set_up()
    _ = office.put("/plants/ennis", ennis.replace("30000", "3000"))
    _ = office.put("/plants/town", ennis.replace("30000", "1000").replace("ennis", "yard"))
    id = office.post("/jobs", and_field(job_form("a", 4000), `"minutes_on_site":300`)).text_at("id")
    expect scenes.book(office, id, monday).int_at("unloadings") == 2
    wait(3h)
    expect office.put("/plants/ennis", ennis).int_at("put_off.size") == 0
    expect scenes.outline(office.get("/days/{monday}/volvo")) == "a:4000 ennis:0"
  })
}

test "canceling a job doesn't send a load to a plant that has closed since" with scenarios {
  with_server(() => {
    office = set_up()
    _ = office.put("/plants/ennis", ennis.replace("08:00", "13:00"))
    _ = office.put("/plants/town", ennis.replace("16:00", "12:00").replace("ennis", "yard"))
    _ = scenes.collect(office, book_at(office, monday, ["c"])[0], 4000)
    id = office.post("/jobs", and_field(job_form("b", 4000), `"minutes_on_site":240`)).text_at("id")
    _ = scenes.book(office, id, monday)
    expect scenes.outline(office.get("/days/{monday}/volvo")) == "b:8000 ennis:0"
    wait(3h + 30m)
    expect office.delete("/jobs/{id}").status() == 204
    expect scenes.outline(office.get("/days/{monday}/volvo")) == "ennis:0"
  })
}
