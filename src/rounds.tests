// A stuck tanker unloads as much as the plants can still take.
import json
import random
import server/scenarios { Reply, TestClient }
import ./calendar { monday, tuesday }
import ./forms { job_at, PlantForm }
import ./replies { outline, rest_of }
import ./scenes {
  add_job, book, book_at, book_on, collect, deliver, load, log_in, overload, put_plant, put_tanker,
  set_allowance, set_up, with_server,
}

// As in "stuck: ennis 8000 09:50-10:10, home 10:20".
fn unloadings(sheet: Reply) -> Text {
  stops = json.parse(sheet.body).at("stops").items().map(stop => {
    times = "{stop.at("begin").text()}-{stop.at("leave").text()}"
    "{stop.at("plant").opt_text() else "visit"} {stop.at("liters").int()} {times}"
  })

  "{sheet.text_at("status")}: {stops.join(", ")}, home {sheet.text_at("finish")}"
}

fn add_gort(office: TestClient, liters: Int) {
  _ = office.patch("/travel/gort", `{"travel_minutes":{"ennis":15,"yard":15}}`)
  _ = put_plant(office, "gort", PlantForm { daily_liters: liters })
}

test "a load that's slightly too big is mostly unloaded, and the rest goes next morning"
    with scenarios {
  with_server(() => {
    office = set_up()
    sheet = overload(office)
    expect outline(sheet) == "ennis:300"
    expect unloadings(sheet) == "stuck: ennis 8000 09:50-10:10, home 10:20"
    scenarios.move_clock(40m)
    delivered = deliver(log_in("pat"), 8000)
    expect delivered.text_at("status") == "stuck" and outline(delivered) == ""
    expect delivered.int_at("aboard_liters") == 300
    scenarios.move_clock(20h + 50m)
    morning = office.get("/days/{tuesday}/volvo")
    expect unloadings(morning) == "planned: ennis 300 08:10-08:30, home 08:40"
  })
}

test "a stuck load goes to each plant that can take some of it" with scenarios {
  with_server(() => {
    office = set_up()
    add_gort(office, 200)
    sheet = overload(office)
    expect outline(sheet) == "ennis:300 gort:100"
    expect unloadings(sheet) == "stuck: ennis 8000 09:50-10:10, gort 200 10:25-10:45, home 11:00"
  })
}

test "a stuck load leaves another tanker's share, and gives way to a load that can go whole"
    with scenarios {
  with_server(() => {
    office = set_up()
    _ = set_allowance(office, 8000)
    (first, second) =
      (book_on(office, "volvo", job_at("b", 4000)), book_on(office, "daf", job_at("b", 4000)))
    sheet = collect(office, first, 8500)
    expect outline(sheet) == "ennis:4500"
    expect unloadings(sheet) == "stuck: ennis 4000 09:20-09:40, home 09:50"
    expect outline(office.get("/days/{monday}/daf")) == "b:4000 ennis:0"
    expect unloadings(collect(office, second, 4200, "{monday}/daf"))
      == "planned: ennis 4200 09:20-09:40, home 09:50"
    expect outline(office.get("/days/{monday}/volvo")) == "ennis:4700"
  })
}

fn add_loaded_tanker(office: TestClient, tanker: Str, liters: Int) -> Reply {
  _ = put_tanker(office, tanker)
  load(office, job_at("b", liters), "{monday}/{tanker}", at: "09:00")
}

test "a round starts from its report's time, and other changes don't move it" with scenarios {
  with_server(() => {
    office = set_up()
    _ = set_allowance(office, 8000)
    scenarios.move_clock(15m)
    sheet = add_loaded_tanker(office, "volvo", 8300)
    expect unloadings(sheet) == "stuck: ennis 8000 09:20-09:40, home 09:50"
    scenarios.move_clock(each(10m, 8h))
    _ = book_at(office, tuesday, ["a"])
    _ = put_tanker(office, "daf")
    expect office.get("/days/{monday}/volvo").body == sheet.body
    for (liters, status) in [(7000, "stuck"), (8299, "stuck"), (8300, "planned")] {
      _ = set_allowance(office, liters)
      expect unloadings(office.get("/days/{monday}/volvo"))
        == "{status}: ennis {liters} 09:20-09:40, home 09:50"
    }
  })
}

test "a round is planned again from the present if its plant goes, or another can take more"
    with scenarios {
  with_server(() => {
    office = set_up()
    _ = overload(office)
    scenarios.move_clock(10m)
    add_gort(office, 200)
    expect unloadings(office.get("/days/{monday}/volvo"))
      == "stuck: ennis 8000 10:00-10:20, gort 200 10:35-10:55, home 11:10"
    _ = office.delete("/plants/ennis")
    expect rest_of(office, "volvo") == "stuck: gort:8100"
  })
}

test "a round keeps its share from a new booking, but not from a job that only changes tanker"
    with scenarios {
  with_server(() => {
    office = set_up()
    _ = set_allowance(office, 8000)
    id = book_on(office, "volvo", job_at("b", 4000))
    expect outline(add_loaded_tanker(office, "daf", 8500)) == "ennis:4500"
    new = add_job(office, job_at("b", 1))
    expect book(office, new, monday).text_at("error") == "no_fit"
    expect office.get("/jobs/{new}/offers?to={monday}").int_at("offers.size") == 0

    _ = put_tanker(office, "wee")
    expect office.get("/jobs/{id}/offers?to={monday}").int_at("offers.size") == 1
    expect book(office, id, monday, "wee").status() == 200
    expect rest_of(office, "daf") == "stuck: ennis:4500"
    _ = if each(true, false) { book(office, id, tuesday) } else { office.delete("/jobs/{id}") }
    expect rest_of(office, "daf") == "stuck: ennis:500"
  })
}

test "a round doesn't lose its share to another stuck tanker" with scenarios {
  with_server(() => {
    office = set_up()
    (first, second) = each(("daf", "wee"), ("wee", "daf"))
    _ = set_allowance(office, 8000)
    for tanker in [first, second] { _ = add_loaded_tanker(office, tanker, 9000) }
    expect outline(add_loaded_tanker(office, "volvo", 1000)) == "ennis:0"
    expect rest_of(office, first) == "stuck: ennis:2000"
      and rest_of(office, second) == "stuck: no stops"
    _ = set_allowance(office, 10_000)
    expect rest_of(office, first) == "ennis:0" and rest_of(office, second) == "stuck: no stops"
  })
}

test "a round doesn't give way to a load that has another plant to go to" with scenarios {
  with_server(() => {
    office = set_up()
    _ = put_plant(office, "far", PlantForm { place: "c", until: "09:30" })
    expect outline(overload(office)) == "ennis:300"
    expect outline(add_loaded_tanker(office, "daf", 1000)) == "far:0"
    expect rest_of(office, "volvo") == "stuck: ennis:300"
  })
}

test "after cuts and fuller tanks, no job is put off that would fit in a stuck tanker's share"
    with scenarios {
  var rng = random.new(u64(each(0..24)))
  with_server(() => {
    office = set_up()
    var allowance = 8000, collected = 0, ahead = 4
    _ = set_allowance(office, allowance)
    for _ in 0..ahead { _ = book_on(office, "volvo", job_at("b", 1000)) }
    stuck = ["daf", "wee"][rng.below(2)]
    _ = add_loaded_tanker(office, stuck, 9000)
    while ahead > 0 {
      if rng.below(2) == 0 {
        allowance = max(collected, 3000 + rng.below(11) * 500)
        _ = set_allowance(office, allowance)
      } else {
        liters = min(1000 + rng.below(4) * 500, allowance - collected)
        job = office.get("/days/{monday}/volvo").text_at("stops.0.job")
        expect collect(office, job, liters).status() == 200
        collected += liters
        ahead -= 1
      }

      ahead = min(ahead, (allowance - collected) / 1000)
      expect office.get("/jobs?status=booked").int_at("jobs.size") == ahead
      share = allowance - collected - ahead * 1000
      expect rest_of(office, stuck)
        == if share == 0 { "stuck: no stops" } else { "stuck: ennis:{9000 - share}" }
    }
  })
}
