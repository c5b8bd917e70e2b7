// Tankers that compete for an allowance. A day is only stuck while no plant can take its load.
import json
import random
import server/scenarios { Reply, TestClient, wait }
import ./audit
import ./calendar { monday, thursday, tuesday, wednesday }
import ./forms { job_at, PlantForm }
import ./replies { outline, rest_of }
import ./scenes {
  add_job, book, book_on, collect, deliver, promise, put_plant, put_road, put_tanker, save_today,
  set_allowance, set_up, with_server,
}

fn book_and_collect(office: TestClient, tanker: Str, place: Str, liters: Int) {
  id = book_on(office, tanker, job_at(place, liters))
  expect collect(office, id, liters, "{monday}/{tanker}").status() == 200
}

fn is_stuck(office: TestClient, tanker: Str, date: Str = monday) -> Bool {
  rest_of(office, tanker, date).starts_with("stuck")
}

test "a plan that has to be dropped doesn't keep another load from the plant" with scenarios {
  with_server(() => {
    office = set_up()
    (light, heavy) = each(("volvo", "wee"), ("wee", "volvo"))
    book_and_collect(office, light, "a", 2000)
    book_and_collect(office, heavy, "a", 6000)
    expect set_allowance(office, 5000).status() == 200
    expect rest_of(office, light) == "ennis:0" and is_stuck(office, heavy)
  })
}

test "a late report of yesterday's delivery frees the allowance for a stuck load" with scenarios {
  with_server(() => {
    office = set_up()
    for tanker in ["volvo", "wee"] { book_and_collect(office, tanker, "a", 4000) }
    _ = set_allowance(office, 5000)
    wait(scenarios.day)
    save_today(office, tuesday)
    expect is_stuck(office, "wee", tuesday)
    expect deliver(office, 4000, at: "15:00").status() == 200
    expect rest_of(office, "wee", tuesday) == "ennis:0"
  })
}

test "a tanker that moves to another plant frees the allowance for a stuck load" with scenarios {
  with_server(() => {
    office = set_up()
    book_and_collect(office, "volvo", "c", 4000)
    late = book_on(office, "wee", job_at("yard", 1))
    _ = set_allowance(office, 5000)
    expect collect(office, late, 5000, "{monday}/wee").text_at("status") == "stuck"

    // Only the volvo is near enough to get to the new plant before it closes.
    far = PlantForm { place: "c", until: "09:45", unload_minutes: 10 }
    _ = put_plant(office, "far", far)
    expect is_stuck(office, "wee")
    _ = book_on(office, "volvo", job_at("c", 1))
    expect rest_of(office, "volvo") == "c:4001 far:0" and rest_of(office, "wee") == "ennis:0"
  })
}

// The volvo's load holds the allowance that the wee tanker needs. Only the volvo could get to the
// far plant before it closes.
fn leave_wee_stuck(office: TestClient, far_liters: Int) {
  book_and_collect(office, "volvo", "c", 4000)
  late = book_on(office, "wee", job_at("yard", 1))
  _ = set_allowance(office, 6000)
  expect collect(office, late, 5000, "{monday}/wee").text_at("status") == "stuck"
  far = PlantForm { place: "c", until: "09:15", unload_minutes: 10, daily_liters: far_liters }
  _ = put_plant(office, "far", far)
}

test "a day isn't offered or booked if a stuck load would then take the job's allowance"
    with scenarios {
  with_server(() => {
    office = set_up()
    leave_wee_stuck(office, 4000)
    id = add_job(office, job_at("a", 6000))
    expect book(office, id, monday).text_at("error") == "no_fit"
    expect office.get("/jobs/{id}").text_at("status") == "waiting"
    expect office.get("/jobs/{id}/offers?to={monday}").int_at("offers.size") == 0
  })
}

test "a job isn't offered or booked if giving way to a stuck load would make it late"
    with scenarios {
  with_server(() => {
    office = set_up()
    leave_wee_stuck(office, 4000)
    small = PlantForm { place: "c", until: "09:40", unload_minutes: 5, daily_liters: 1000 }
    _ = put_plant(office, "small", small)

    // The visit could be at 09:00, but to free ennis the volvo has to go to the far plant first.
    id = add_job(office, job_at("c", 1000))
    query = "to={monday}&window_from=09:00&window_until=09:09"
    expect office.get("/jobs/{id}/offers?{query}").int_at("offers.size") == 0
    expect promise(office, id, "09:00-09:09", monday).text_at("error") == "no_fit"
    expect promise(office, id, "09:00-09:10", monday).text_at("begin") == "09:10"
    expect rest_of(office, "volvo") == "far:0 c:1000 ennis:0"
      and rest_of(office, "wee") == "ennis:0"
  })
}

test "beside a stuck load, a job is offered just what booking it gives" with scenarios {
  with_server(() => {
    office = set_up()
    leave_wee_stuck(office, each(2000, 4000, 9000))
    id = add_job(office, job_at(each("a", "c"), each(1000, 2000, 4000, 6000)))
    offered = office.get("/jobs/{id}/offers?to={monday}").json_at("offers")
    booked = book(office, id, monday)
    expect offered == if booked.status() == 200 { "[{booked.body}]" } else { "[]" }
  })
}

test "a load takes the allowance from the visits of a driver who hasn't reported for hours"
    with scenarios {
  with_server(() => {
    office = set_up()
    _ = set_allowance(office, 6000)
    book_and_collect(office, "volvo", "c", 1000)
    visit = book_on(office, "volvo", job_at("b", 4000))
    late = book_on(office, "wee", job_at("ennis", 1000))
    wait(6h + 30m)
    expect outline(collect(office, late, 5000, "{monday}/wee")) == "ennis:0"
    expect rest_of(office, "volvo") == "ennis:0"
    expect office.get("/jobs/{visit}").text_at("status") == "put_off"
  })
}

test "a plan that has to be dropped doesn't put off another tanker's job" with scenarios {
  with_server(() => {
    office = set_up()
    (light, heavy) = each(("volvo", "wee"), ("wee", "volvo"))
    _ = book_on(office, light, job_at("a", 2000))
    too_big = book_on(office, heavy, job_at("a", 6000))
    expect set_allowance(office, 5000).json_at("put_off") == "[\"{too_big}\"]"
    expect rest_of(office, light) == "a:2000 ennis:0"
  })
}

test "a day that's planned again doesn't take the allowance of a plan that could be kept"
    with scenarios {
  with_server(() => {
    office = set_up()
    (busy, light) = each(("scania", "volvo"), ("volvo", "scania"))
    for _ in 0..2 { _ = book_on(office, busy, job_at("a", 3000)) }
    _ = book_on(office, light, job_at("a", 4000))
    _ = book_on(office, "wee", job_at("a", 6000))
    _ = set_allowance(office, 5000)
    expect rest_of(office, light) == "a:4000 ennis:0"
  })
}

test "a load that was delivered yesterday doesn't put off another tanker's job" with scenarios {
  with_server(() => {
    office = set_up()
    (emptied, loaded) = each(("volvo", "wee"), ("wee", "volvo"))
    _ = set_allowance(office, 8000)
    book_and_collect(office, emptied, "a", 4000)
    unreported = book_on(office, loaded, job_at("a", 4000))
    _ = book(office, add_job(office, job_at("b", 4000)), tuesday, loaded)
    wait(scenarios.day)
    save_today(office, tuesday)
    _ = deliver(office, 4000, "{monday}/{emptied}", "15:00")
    _ = collect(office, unreported, 4000, "{monday}/{loaded}", "15:00")
    expect rest_of(office, loaded, tuesday) == "b:8000 ennis:0"
  })
}

test "a delivery is recorded even at a plant that has no road home" with scenarios {
  with_server(() => {
    office = set_up()
    book_and_collect(office, "volvo", "a", 4000)
    _ = put_plant(office, "ennis", PlantForm { place: "inis-oirr" })
    expect deliver(office, 1000).text_at("status") == "stuck"
    expect deliver(office, 3000).text_at("status") == "finished"
  })
}

const dates = [monday, tuesday, wednesday, thursday]
const tankers = ["scania", "volvo", "wee"]
const plants = ["b", "c", "ennis"]  // Each is at the place of that name.

fn change_plant(office: TestClient, edit rng: random.Rng, name: Str) -> Reply {
  form = PlantForm {
    until: "{11 + rng.below(6)}:00",
    from: ["08:00", "10:30"][rng.below(2)],
    daily_liters: rng.below(9) * 1000,
  }

  put_plant(office, name, form)
}

// Tanks often hold far more than was expected, and drivers deliver wherever they like.
fn change_or_report(office: TestClient, edit rng: random.Rng, date: Str) -> Reply {
  (tanker, plant) = (tankers[rng.below(3)], plants[rng.below(3)])
  path = "/days/{date}/{tanker}"
  sheet = office.get(path)
  jobs = json.parse(sheet.body).at("stops").items().filter_map(stop => stop.at("job").opt_text())
  delivery = json.object().put("plant", plant).put("liters", 1000 + rng.below(3) * 1000)
  match (rng.below(12), jobs.first()) {
    (0 | 1, _) => change_plant(office, edit rng, plant)
    (2, _) => office.post("{path}/deliveries", delivery.finish())
    (3, _) =>
      office.post("/days/{monday}/{tanker}/deliveries", delivery.put("at", "18:00").finish())
    (4, _) => office.delete("{path}/reports/{sheet.int_at("reports.size")}")
    (5, _) => put_road(office, "b", "a", rng.below(120))
    (6, some(job)) => office.delete("/jobs/{job}/booking")
    (7..=10, some(job)) => collect(office, job, rng.below(8) * 1000, "{date}/{tanker}")
    else => book(office, add_job(office, job_at(plant, 1000 + rng.below(2) * 1000)), date, tanker)
  }
}

test "when three tankers share tight allowances, a day is only stuck if it has to be"
    with scenarios {
  set_time_limit(120s)
  var rng = random.new(u64(each(0..32))), stuck_sheets = 0, auditor = audit.Auditor()
  with_server(() => {
    office = set_up()
    for tanker in tankers { _ = put_tanker(office, tanker) }
    for plant in plants { _ = change_plant(office, edit rng, plant) }
    for date in [monday, tuesday] {
      for step in 0..48 {
        expect change_or_report(office, edit rng, date).status() is 200 | 204 | 404 | 409
        stuck_sheets += auditor.check_date(office, date, 9 * 60 + step * 5)
        audit.check_carried(office, dates, date)
        scenarios.move_clock(5m)
      }

      scenarios.move_clock(20h)
    }

    scenarios.move_clock(24h)
    audit.check_history(office, dates)
  })

  expect stuck_sheets > 0
}

// Books each tanker some jobs of 1,000 liters for Tuesday.
fn fill_tuesday(office: TestClient, edit rng: random.Rng) {
  for tanker in tankers {
    _ = put_tanker(office, tanker)
    for _ in 0..=rng.below(8) {
      _ = book(office, add_job(office, job_at("a", 1000)), tuesday, tanker)
    }
  }
}

// The liters that a tanker is to unload on Tuesday, and those of the jobs that it lost.
data Share { planned: Int, lost: Int }

fn tuesday_shares(office: TestClient) -> List<Share> {
  tankers.map(tanker => {
    sheet = json.parse(office.get("/days/{tuesday}/{tanker}").body)
    unloadings = sheet.at("stops").items().filter(stop => stop.at("action").text() == "unload")
    Share {
      planned: unloadings.sum(stop => stop.at("liters").int()),
      lost: 1000 * sheet.at("not_visited").items().count(),
    }
  })
}

test "a cut only costs a tanker jobs if they can't all stay beside the plans that were kept"
    with scenarios {
  var rng = random.new(u64(each(0..40)))
  with_server(() => {
    office = set_up()
    fill_tuesday(office, edit rng)
    allowance = 1000 * (2 + rng.below(6))
    _ = set_allowance(office, allowance)
    shares = tuesday_shares(office)
    kept = shares.filter(share => share.lost == 0).sum(share => share.planned)
    expect shares.all(share => share.lost == 0 or kept + share.planned + share.lost > allowance)
  })
}

test "late reports only cost a tanker jobs if it's stuck or the allowance is all used"
    with scenarios {
  var rng = random.new(u64(each(0..40)))
  with_server(() => {
    office = set_up()
    _ = set_allowance(office, 15_000)
    unreported = tankers.map(tanker => book_on(office, tanker, job_at("a", 1)))
    for tanker in tankers { book_and_collect(office, tanker, "a", 2000) }
    scenarios.move_clock(24h)
    fill_tuesday(office, edit rng)
    for at, tanker in tankers {
      reply = match rng.below(2) {
        0 => deliver(office, 2000, "{monday}/{tanker}", "15:00")
        else => collect(office, unreported[at], rng.below(8) * 1000, "{monday}/{tanker}", "15:00")
      }

      expect reply.status() == 200
    }

    shares = tuesday_shares(office)
    for at, tanker in tankers {
      if shares[at].lost > 0 and not is_stuck(office, tanker, tuesday) {
        expect shares.sum(share => share.planned) == 15_000
      }
    }
  })
}
