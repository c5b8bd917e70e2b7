import server/scenarios { TestClient, wait }
import ./calendar { monday, saturday, tuesday, wednesday }
import ./forms { job_at, JobForm, PlantForm, TankerForm }
import ./replies { outline }
import ./scenes {
  add_job, book, book_at, collect, put_plant, put_road, put_tanker, set_up, with_server,
}

fn tuesday_outline(office: TestClient) -> Text { outline(office.get("/days/{tuesday}/volvo")) }

test "canceling or unbooking a job plans its day again" with scenarios {
  with_server(() => {
    office = set_up()
    ids = book_at(office, tuesday, ["a", "b", "c"])
    expect office.delete("/jobs/{ids[1]}").status() == 204
    expect tuesday_outline(office) == "a:4000 c:8000 ennis:0"
    for id in [ids[0], ids[2]] { expect office.delete("/jobs/{id}/booking").status() == 204 }
    expect office.get("/days/{tuesday}/volvo").text_at("status") == "free"
    expect office.get("/jobs/{ids[0]}").text_at("status") == "waiting"
  })
}

test "a job moves to another day, or else stays where it was" with scenarios {
  with_server(() => {
    office = set_up()
    ids = book_at(office, tuesday, ["a"])
    expect book(office, ids[0], saturday).status() == 409
    expect tuesday_outline(office) == "a:4000 ennis:0"
    expect book(office, ids[0], wednesday).status() == 200
    expect tuesday_outline(office) == ""
  })
}

test "a lane that turns out narrower, or a tank bigger, changes the day" with scenarios {
  with_server(() => {
    office = set_up()
    ids = book_at(office, tuesday, ["a", "b"])
    expect office.put("/jobs/{ids[1]}", job_at("b", 6000).body()).int_at("put_off.size") == 0
    expect tuesday_outline(office) == "a:4000 ennis:0 b:6000 ennis:0"
    narrow = office.put("/jobs/{ids[0]}", job_at("a", 4000, lane_cm: 250).body())
    expect narrow.text_at("status") == "put_off" and narrow.text_at("put_off.0") == ids[0]
    expect tuesday_outline(office) == "b:6000 ennis:0"
  })
}

test "a change to the tanker, the plant or the roads puts off what no longer fits" with scenarios {
  with_server(() => {
    office = set_up()
    _ = book_at(office, tuesday, ["a", "b"])
    reply = match each(0..8) {
      0 => put_tanker(office, "volvo", TankerForm { capacity_liters: 3999 })
      1 => put_tanker(office, "volvo", TankerForm { min_lane_cm: 301 })
      2 => put_tanker(office, "volvo", TankerForm { days_off: [tuesday] })
      3 => put_plant(office, "ennis", PlantForm { closed_on: [tuesday] })
      4 => put_plant(office, "ennis", PlantForm { daily_liters: 3999 })
      5 => office.delete("/plants/ennis")
      6 => put_road(office, "a", "ennis", none)
      else => office.post("/jobs", job_at("a", 1).with_road("ennis", 300).body())
    }

    expect reply.int_at("put_off.size") == 2 and tuesday_outline(office) == ""
  })
}

test "a slower road moves the times, and a smaller tanker adds a trip" with scenarios {
  with_server(() => {
    office = set_up()
    _ = book_at(office, tuesday, ["a", "b"])
    _ = put_road(office, "yard", "ennis", 25)
    expect office.get("/days/{tuesday}/volvo").text_at("stops.0.arrive") == "08:35"
    _ = put_tanker(office, "volvo", TankerForm { capacity_liters: 7999 })
    expect tuesday_outline(office) == "a:4000 ennis:0 b:4000 ennis:0"
  })
}

test "a bigger allowance doesn't put off the job that the driver is at" with scenarios {
  with_server(() => {
    office = set_up()
    _ = put_plant(office, "ennis", PlantForm { daily_liters: 3000 })
    _ = put_plant(office, "town", PlantForm { daily_liters: 1000, place: "yard" })
    id = add_job(office, JobForm { ..job_at("a", 4000), minutes_on_site: 300 })
    expect book(office, id, monday).int_at("unloadings") == 2
    wait(3h)
    expect put_plant(office, "ennis").int_at("put_off.size") == 0
    expect outline(office.get("/days/{monday}/volvo")) == "a:4000 ennis:0"
  })
}

test "canceling a job doesn't send a load to a plant that has closed since" with scenarios {
  with_server(() => {
    office = set_up()
    _ = put_plant(office, "ennis", PlantForm { from: "13:00" })
    _ = put_plant(office, "town", PlantForm { until: "12:00", place: "yard" })
    _ = collect(office, book_at(office, monday, ["c"])[0], 4000)
    id = add_job(office, JobForm { ..job_at("b", 4000), minutes_on_site: 240 })
    _ = book(office, id, monday)
    expect outline(office.get("/days/{monday}/volvo")) == "b:8000 ennis:0"
    wait(3h + 30m)
    expect office.delete("/jobs/{id}").status() == 204
    expect outline(office.get("/days/{monday}/volvo")) == "ennis:0"
  })
}
