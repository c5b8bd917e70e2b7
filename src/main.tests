// Tests of the whole server: who may call what, what survives a failure, and long runs of requests.
import json
import random
import tasks
import server/access_test { Customer }
import server/request_search
import server/scenarios { Reply, TestClient, kill, start }
import server/two_worlds
import ./audit
import ./calendar { monday }
import ./forms { job_at, JobForm, PlantForm, TankerForm }
import ./scenes {
  add_driver, add_job, book, book_at, collect, deliver, hand_over, promise, put_plant, put_road,
  put_tanker, set_up, with_server,
}

test "a day's plan and its ledger survive a crash" with scenarios {
  with_server(() => {
    office = set_up()
    ids = book_at(office, monday, ["a", "b", "c"])
    revised = collect(office, ids[0], 4500)
    kill()
    start([])
    expect office.get("/days/{monday}/volvo").body == revised.body
    expect office.get("/ledgers").int_at("ledgers.volvo.aboard_liters") == 4500
  })
}

fn deliver_some(office: TestClient, number: Int) -> Reply {
  deliver(office.with_header("idempotency-key", "key-{number}"), 1000)
}

test "whatever fails, an acknowledged report is kept, and a retry isn't counted twice"
    with scenarios {
  with_server(() => {
    office = set_up()
    _ = collect(office, book_at(office, monday, ["a"])[0], 4000)
    replies = simulate(() => tasks.map_index(2, number => deliver_some(office, number)))
    acknowledged = replies.count(reply => reply.end is :status(200))
    expect office.get("/ledgers").int_at("ledgers.volvo.delivered_liters") >= acknowledged * 1000

    for number in 0..2 { expect deliver_some(office, number).status() == 200 }
    expect office.get("/ledgers").json_at("ledgers.volvo")
      == `{"collected_liters":4000,"delivered_liters":2000,"aboard_liters":2000}`
  })
}

test "when the office and the driver report the same tank at once, it counts once" with scenarios {
  with_server(() => {
    office = set_up()
    people = [office, add_driver(office, "pat", "volvo")]
    id = book_at(office, monday, ["a"])[0]
    statuses =
      simulate(only: [], () => tasks.map_index(2, i => collect(people[i], id, 4000).status()))
    expect statuses.sorted() == [200, 409]
    expect office.get("/ledgers").int_at("ledgers.volvo.collected_liters") == 4000
  })
}

// Everyone works for one contractor, so to these tests a "customer" is a driver with a tanker.
fn set_up_driver(name: Str) -> Customer {
  office = set_up()
  password = json.object().put("old_password", "{name} password").put("password", "another one")
  first_login = add_driver(office, name, name)
  driver = first_login.with_login(first_login.put("/password", password.finish()))
  day = "{monday}/{name}"
  ids = List.filled_by(4, _ => {
    add_job(office, JobForm { ..job_at("a", 3000), customer: "Mrs {name}" })
  })

  for id in ids { _ = book(office, id, monday, name) }
  _ = promise(office, ids[2], "10:00-11:00", monday, name)
  _ = office.get("/jobs/{ids[3]}/offers?window_from=10:00&window_until=12:00")
  _ = office.get("/jobs/{ids[3]}/offers")
  _ = hand_over(office, monday, name, "volvo")
  _ = hand_over(office, monday, "volvo", name)
  _ = collect(driver, ids[0], 3500, day)
  _ = deliver(driver, 1000, day)
  _ = driver.delete("/days/{day}/reports/2")
  _ = deliver(driver, 1000, day)
  _ = driver.post("/days/{day}/skips", "\{\"job\":\"{ids[1]}\"}")
  Customer {
    people: [driver],
    staff: [office],
    staff_only: [
      "/jobs/*", "/tankers/*", "/plants/*", "/travel/*", "/members/*", "/ledgers",
      "/days/:date/:name/handover",
    ],
  }
}

test "a driver can't use the office's routes, or another driver's days" with scenarios {
  set_time_limit(5m)
  access_test.run(with_server, set_up_driver)
}

test "no sequence of requests breaks a rule" (seed: request_search.Seed) with scenarios {
  set_time_limit(5m)
  request_search.run(with_server, seed, set_up_driver)
}

// The two days take the same liters to the plant, since a shared allowance is bound to show.
// All of the reports together would take the scene past the size that two_worlds can compare.
test "nothing that a driver is sent depends on another tanker's customers" with scenarios {
  set_time_limit(120s)
  is_about_own_job = each(false, true)
  two_worlds.run(with_server, worlds => {
    office = set_up()
    sean = add_driver(office, "sean", "wee")
    own = add_job(office, job_at("a", 4000))
    _ = book(office, own, monday, "wee")
    hidden = book_at(office, monday, ["a"])[0]
    _ = worlds.secretly_either(
      owner: office,
      outsiders: [sean],
      () => office.put(
        "/jobs/{hidden}",
        JobForm { ..job_at("b", 4000), customer: "Mrs Hehir" }.body(),
      ),
      () => office.put(
        "/jobs/{hidden}",
        JobForm { ..job_at("c", 4000), customer: "Mrs Considine" }.body(),
      ),
    )

    if is_about_own_job {
      expect sean.post("/days/{monday}/wee/skips", "\{\"job\":\"{own}\"}").status() == 200
      expect collect(sean, own, 4000, "{monday}/wee").status() == 200
    } else {
      expect collect(sean, hidden, 1, "{monday}/volvo").status() == 404
      expect collect(sean, hidden, 1, "{monday}/wee").status() == 409
    }

    worlds.also_get(["/days/{monday}", "/days/{monday}/volvo", "/days/{monday}/wee"])
  })
}

// Even the smallest scene with a withdrawal is too much for two_worlds.
test "the reply to a withdrawal doesn't depend on another tanker's customer" with scenarios {
  with_server(() => {
    office = set_up()
    sean = add_driver(office, "sean", "wee")
    own = add_job(office, job_at("a", 4000))
    _ = book(office, own, monday, "wee")
    hidden = book_at(office, monday, ["a"])[0]
    replies = [("b", "Hehir"), ("c", "Considine")].map(((place, name)) => {
      _ = office.put(
        "/jobs/{hidden}",
        JobForm { ..job_at(place, 4000), customer: "Mrs {name}" }.body(),
      )
      _ = collect(sean, own, 4000, "{monday}/wee")
      sean.delete("/days/{monday}/wee/reports/1")
    })

    expect replies[0].status() == 200 and replies[0].body == replies[1].body
  })
}

test "a driver who's taken off a tanker loses its days at once" with scenarios {
  with_server(() => {
    office = set_up()
    pat = add_driver(office, "pat", "volvo")
    expect collect(pat, book_at(office, monday, ["a"])[0], 4000).status() == 200
    _ = put_tanker(office, "volvo")
    expect pat.get("/days/{monday}").int_at("days.size") == 0
    expect pat.get("/days/{monday}/volvo").status() == 404
    expect deliver(pat, 1).status() == 404
    expect pat.delete("/days/{monday}/volvo/reports/1").status() == 404
  })
}

const tankers = ["volvo", "wee"]
const places = ["a", "b", "c"]

// What the test knows of a tanker from the reports that were accepted.
data Tally { collected: Int = 0, delivered: Int = 0 }

fn act_as_office(
  office: TestClient,
  edit rng: random.Rng,
  date: Str,
  edit jobs: List<Text>,
) -> Reply {
  (place, liters, lane_cm) = (places[rng.below(3)], 1000 + rng.below(5) * 1000, 299 + rng.below(6))
  if jobs.is_empty() or rng.below(2) == 0 {
    jobs.push(add_job(office, job_at(place, liters, lane_cm)))
    return book(office, jobs[jobs.size - 1], date)
  }

  job = jobs[rng.below(jobs.size)]
  match rng.below(7) {
    0 => office.put("/jobs/{job}", job_at(place, liters, lane_cm).body())
    1 => office.delete("/jobs/{job}/booking")
    2 => put_plant(office, "ennis", PlantForm { daily_liters: liters * 4 })
    3 => put_plant(office, "far", PlantForm { daily_liters: liters, place: "c" })
    4 => office.put(
      "/tankers/wee",
      TankerForm { capacity_liters: liters + 2000, min_lane_cm: lane_cm }.body(),
    )
    5 => put_road(office, "b", "a", rng.below(90))
    else => book(office, job, date, tankers[rng.below(2)])
  }
}

// Mostly does the sheet's next stop, with a volume that may be off.
fn act_as_driver(by: TestClient, edit rng: random.Rng, day: Str, edit tally: Tally) -> Reply {
  sheet = by.get("/days/{day}")
  count = sheet.int_at("reports.size")
  if count > 0 and rng.below(6) == 0 {
    (event, liters) =
      (sheet.text_at("reports.{count - 1}.event"), sheet.int_at("reports.{count - 1}.liters"))
    reply = by.delete("/days/{day}/reports/{count}")
    if reply.status() == 200 {
      if event == "collected" { tally.collected -= liters } else { tally.delivered -= liters }
    }

    return reply
  }

  if sheet.int_at("stops.size") == 0 { return sheet }
  liters = max(sheet.int_at("stops.0.liters") + [-500, 0, 0, 2000][rng.below(4)], 1)
  is_visit = sheet.text_at("stops.0.action") == "collect"
  reply = if is_visit {
    collect(by, sheet.text_at("stops.0.job"), liters, day)
  } else {
    deliver(by, liters, day)
  }

  if reply.status() == 200 {
    if is_visit { tally.collected += liters } else { tally.delivered += liters }
  }

  reply
}

// Judges a sheet by the spec's words, from what the driver is shown.
fn expect_safe(office: TestClient, date: Str, tanker: Str, tally: Tally) {
  (sheet, fleet) = (office.get("/days/{date}/{tanker}"), office.get("/tankers"))
  var aboard = tally.collected - tally.delivered
  expect sheet.int_at("aboard_liters") == aboard
  for at in 0..sheet.int_at("stops.size") {
    if sheet.text_at("stops.{at}.action") == "collect" {
      aboard += sheet.int_at("stops.{at}.details.tank_liters")
      expect sheet.int_at("stops.{at}.details.lane_cm")
        >= fleet.int_at("tankers.{tanker}.min_lane_cm")
    } else {
      aboard -= sheet.int_at("stops.{at}.liters")
    }

    expect 0 <= aboard <= fleet.int_at("tankers.{tanker}.capacity_liters")
  }

  expect aboard == 0
    or (sheet.text_at("status") == "stuck" and not sheet.json_at("stops").contains("collect"))
}

// A request that broke one of the store's rules would get 500.
test "over three busy days, every sheet is safe and no liter is lost" with scenarios {
  set_time_limit(120s)
  var rng = random.new(u64(each(0..6)))
  with_server(() => {
    office = set_up()
    _ = put_tanker(office, "wee")
    var jobs = List<Text>(), tallies = [Tally {}, Tally {}], auditor = audit.Auditor()
    for number in 1..=3 {
      today = "2027-03-0{number}"
      for step in 0..48 {
        (at, date) = (rng.below(2), "2027-03-0{number + rng.below(3) / 2}")
        reply = if rng.below(2) == 0 {
          act_as_office(office, edit rng, date, edit jobs)
        } else {
          act_as_driver(office, edit rng, "{today}/{tankers[at]}", edit tallies[at])
        }

        expect reply.status() is 200 | 204 | 409
        for which, tanker in tankers { expect_safe(office, today, tanker, tallies[which]) }
        _ = auditor.check_date(office, today, 9 * 60 + step * 10)
        if date != today { expect auditor.check_date(office, date, 0) == 0 }
        scenarios.move_clock(10m)
      }

      scenarios.move_clock(16h)
    }

    expect tallies.sum(tally => tally.delivered) > 0
    for which, tanker in tankers {
      ledger = office.get("/ledgers")
      expect ledger.int_at("ledgers.{tanker}.collected_liters") == tallies[which].collected
      expect ledger.int_at("ledgers.{tanker}.delivered_liters") == tallies[which].delivered
    }
  })
}
