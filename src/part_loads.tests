// A stuck tanker unloads as much as the plants can still take.
import json
import server/scenarios { Reply, TestClient }
import ./scenes {
  add_driver, add_job, book, book_at, collect, deliver, ennis, monday, outline, set_allowance,
  set_up, tuesday, volvo, with_server,
}

// As in "stuck: ennis 8000 09:50-10:10, home 10:20".
fn timetable(sheet: Reply) -> Text {
  stops = json.parse(sheet.body).at("stops").items().map(stop => {
    times = "{stop.at("begin").text()}-{stop.at("leave").text()}"
    "{stop.at("plant").opt_text() else "visit"} {stop.at("liters").int()} {times}"
  })

  "{sheet.text_at("status")}: {stops.join(", ")}, home {sheet.text_at("finish")}"
}

// Leaves the volvo at b at 09:30 with 8,300 liters, when ennis allows 8,000. Returns its sheet.
fn overload(office: TestClient) -> Reply {
  _ = set_allowance(office, 8000)
  pat = add_driver(office, "pat", "volvo")
  ids = book_at(office, monday, ["b", "b"])
  _ = collect(pat, ids[0], 4000)
  scenarios.move_clock(30m)
  collect(pat, ids[1], 4300)
}

fn add_gort(office: TestClient, liters: Int) {
  _ = office.patch("/travel/gort", `{"travel_minutes":{"ennis":15,"yard":15}}`)
  _ = office.put("/plants/gort", ennis.replace("ennis", "gort").replace("30000", "{liters}"))
}

// Enters the tanker, and books it a job at b.
fn book_on(office: TestClient, tanker: Str, liters: Int) -> Text {
  _ = office.put("/tankers/{tanker}", volvo)
  id = add_job(office, "b", liters)
  expect book(office, id, monday, tanker).status() == 200
  id
}

test "a load that's slightly too big is mostly unloaded, and the rest goes next morning"
    with scenarios {
  with_server(() => {
    office = set_up()
    sheet = overload(office)
    expect outline(sheet) == "ennis:300"
    expect timetable(sheet) == "stuck: ennis 8000 09:50-10:10, home 10:20"
    scenarios.move_clock(40m)
    delivered = deliver(scenes.log_in("pat"), 8000)
    expect delivered.text_at("status") == "stuck" and outline(delivered) == ""
    expect delivered.int_at("aboard_liters") == 300
    scenarios.move_clock(20h + 50m)
    morning = office.get("/days/{tuesday}/volvo")
    expect timetable(morning) == "planned: ennis 300 08:10-08:30, home 08:40"
  })
}

test "a stuck load goes to each plant that can take some of it" with scenarios {
  with_server(() => {
    office = set_up()
    add_gort(office, 200)
    sheet = overload(office)
    expect outline(sheet) == "ennis:300 gort:100"
    expect timetable(sheet) == "stuck: ennis 8000 09:50-10:10, gort 200 10:25-10:45, home 11:00"
  })
}

test "a stuck load leaves another tanker's share, and gives way to a load that can go whole"
    with scenarios {
  with_server(() => {
    office = set_up()
    _ = set_allowance(office, 8000)
    (first, second) = (book_on(office, "volvo", 4000), book_on(office, "daf", 4000))
    sheet = collect(office, first, 8500)
    expect outline(sheet) == "ennis:4500"
    expect timetable(sheet) == "stuck: ennis 4000 09:20-09:40, home 09:50"
    expect outline(office.get("/days/{monday}/daf")) == "b:4000 ennis:0"
    expect timetable(collect(office, second, 4200, "{monday}/daf"))
      == "planned: ennis 4200 09:20-09:40, home 09:50"
    expect outline(office.get("/days/{monday}/volvo")) == "ennis:4700"
  })
}
