// Between two late reports for yesterday, today is planned from a load that was never there that
// morning. Work that leaves today's sheets alone mustn't make that last.
import random
import server/scenarios { TestClient }
import ./afternoon { at_inagh, daily_plant, daily_tanker, set_up_afternoon, times }
import ./calendar { next_week, today, yesterday }
import ./forms { job_at }
import ./replies { put_off }
import ./scenes {
  accepted, add_job, book, book_new, deliver, hand_over, load, put_plant, put_road, put_tanker,
  with_server,
}

// Books jobs of these sizes on the volvo, and then has it seem to have 4,000 liters from yesterday.
fn book_and_load(office: TestClient, sizes: [Int]) -> List<Text> {
  ids = sizes.map(liters => book_new(office, at_inagh(liters), today, "volvo"))
  _ = load(office, at_inagh(), "{yesterday}/volvo", at: "15:00")
  ids
}

fn report_delivery(office: TestClient) {
  _ = accepted(deliver(office, 4000, "{yesterday}/volvo", at: "15:40"))
}

test "a job that's entered and booked for next week doesn't keep today's put off" with scenarios {
  with_server(() => {
    office = set_up_afternoon(["daf", "volvo"], 8000)
    ids = book_and_load(office, [4000, 4000])
    expect book(office, add_job(office, at_inagh()), next_week, "daf").status() == 200
    expect put_off(office) == ids[1..]
    report_delivery(office)
    expect put_off(office).is_empty()
    expect times(office, "volvo", ids) == "A 14:00, B 14:30, ennis 15:20, home 15:50"
  })
}

test "nor does booking one of the jobs that were put off for next week" with scenarios {
  with_server(() => {
    office = set_up_afternoon(["volvo"], 8000)
    ids = book_and_load(office, [4000, 2000, 2000])
    expect book(office, ids[1], next_week).status() == 200
    report_delivery(office)
    expect times(office, "volvo", ids) == "A 14:00, C 14:30, ennis 15:20, home 15:50"
  })
}

test "a change to today's times is saved, along with what it showed as put off" with scenarios {
  with_server(() => {
    office = set_up_afternoon(["volvo"], 8000)
    ids = book_and_load(office, [4000, 4000])
    form = job_at("inagh", 1).with_road("ennis", 30)
    expect office.post("/jobs", form.body()).status() == 201
    report_delivery(office)
    expect put_off(office) == ids[1..]
    expect times(office, "volvo", ids) == "A 14:10, ennis 15:10, home 15:40"
  })
}

test "a job that was shown as put off doesn't come back by a road that has gone" with scenarios {
  with_server(() => {
    office = set_up_afternoon(["volvo"], 8000)
    _ = put_road(office, "kilkee", "ennis", 60)
    id = add_job(office, job_at("kilkee", 5000))
    expect book(office, id, today).status() == 200
    _ = book_and_load(office, [])
    _ = put_road(office, "kilkee", "ennis", none)
    report_delivery(office)
    expect put_off(office) == [id]
  })
}

const tankers = ["daf", "man", "volvo"]

// Makes any kind of write that has nothing to do with today. `later` is booked for next week.
fn work_on_another_day(office: TestClient, edit rng: random.Rng, later: Str) {
  (tanker, place) = (tankers[rng.below(3)], "house{rng.below(3)}")
  with_roads = job_at(place, 1).with_road("inagh", 5)
  match rng.below(10) {
    0 => _ = add_job(office, at_inagh())
    1 | 2 => expect office.post("/jobs", with_roads.body()).status() == 201
    3 => expect book(office, later, next_week, tanker).status() == 200
    4 => expect office.put("/jobs/{later}", job_at("inagh", 500).body()).status() == 200
    5 => expect office.delete("/jobs/{later}/booking").status() == 204
    6 => expect office.delete("/jobs/{add_job(office, at_inagh())}").status() == 204
    7 => expect hand_over(office, next_week, tanker, "spare").status() is 200 | 409
    8 => _ = put_tanker(office, "spare", daily_tanker(until: "21:00"))
    else => _ = put_plant(office, "no-road", daily_plant(1000))
  }
}

test "whatever is done on other days, late reports that cancel out leave today as it was"
    with scenarios {
  set_time_limit(120s)
  var rng = random.new(u64(each(0..40)))
  with_server(() => {
    office = set_up_afternoon(tankers + ["spare"], 1000 * (4 + rng.below(8)))
    for plant in ["gort", "tulla"].first_items(rng.below(3)) {
      _ = put_plant(office, plant, daily_plant(500 * (2 + rng.below(12))))
      _ = put_road(office, plant, "ennis", 5 + rng.below(20))
    }

    later = add_job(office, at_inagh(1000))
    expect book(office, later, next_week, "daf").status() == 200
    for _ in 0..6 {
      id = add_job(office, at_inagh(1000 * (1 + rng.below(4))))
      expect book(office, id, today, tankers[rng.below(3)]).status() is 200 | 409
    }

    before = office.get("/days/{today}").body
    loads =
      tankers.map(tanker => (tanker, 1000 * rng.below(10))).filter(((_, liters)) => liters > 0)
    for (tanker, liters) in loads {
      _ = load(office, at_inagh(liters), "{yesterday}/{tanker}", at: "15:00")
    }

    for (tanker, liters) in loads {
      shown = office.get("/days/{today}").body
      for _ in 0..3 { work_on_another_day(office, edit rng, later) }
      expect office.get("/days/{today}").body == shown
      _ = accepted(deliver(office, liters, "{yesterday}/{tanker}", at: "15:40"))
    }

    expect office.get("/days/{today}").body == before
  })
}
