// Whether a load can be unloaded whole doesn't depend on what the tankers are called.
import random
import server/scenarios
import ./afternoon {
  add_gort_and_kilkee, at_inagh, daily_plant, daily_tanker, set_up_afternoon, sheet, times,
}
import ./calendar { today, tomorrow, yesterday }
import ./forms { job_at }
import ./replies { outline, put_off }
import ./scenes { add_job, book, book_new, load, put_plant, put_road, put_tanker, with_server }

test "a load takes a visit's allowance, while a third tanker carries on to its own plant"
    with scenarios {
  first = each("daf", "volvo")
  with_server(() => {
    office = set_up_afternoon([first, "man", "scania"], 8000)
    add_gort_and_kilkee(office, 6000)
    a = book_new(office, at_inagh(8000), today, first)
    _ = load(office, at_inagh(), "{today}/man")
    b = book_new(office, at_inagh(1000), today, "man")
    expect load(office, job_at("kilkee", 8000), "{today}/scania").text_at("status") == "planned"
    expect put_off(office) == [a] and times(office, "scania") == "ennis 14:30, home 15:00"
    expect times(office, "man", [a, b]) == "B 13:30, gort 14:25, home 15:40"
    expect office.get("/days/{tomorrow}/scania").int_at("carried_liters") == 0
  })
}

test "a cut moves the load that has another plant to go to" with scenarios {
  (near, far) = each(("daf", "man"), ("man", "daf"))
  with_server(() => {
    office = set_up_afternoon([near, far], 8000)
    add_gort_and_kilkee(office, 4000)
    _ = load(office, at_inagh(), "{today}/{near}")
    _ = load(office, job_at("kilkee", 4000), "{today}/{far}")
    _ = put_plant(office, "ennis", daily_plant(4000))
    expect outline(sheet(office, near)) == "gort:0" and outline(sheet(office, far)) == "ennis:0"
  })
}

test "a load that's moved isn't shared among plants that it can't all get to" with scenarios {
  (near, far) = each(("daf", "man"), ("man", "daf"))
  with_server(() => {
    office = set_up_afternoon([near, far], 8000)
    add_gort_and_kilkee(office, 2000)
    for (plant, liters) in [("tulla", 2000), ("kilrush", 4000)] {
      _ = put_plant(office, plant, daily_plant(liters, until: "15:10"))
      _ = put_road(office, plant, "inagh", 60)
    }

    _ = load(office, at_inagh(), "{today}/{near}")
    _ = load(office, job_at("kilkee", 4000), "{today}/{far}")
    _ = put_plant(office, "ennis", daily_plant(4000))
    expect outline(sheet(office, near)) == "kilrush:0" and outline(sheet(office, far)) == "ennis:0"
  })
}

test "overnight loads go where each can be taken whole" with scenarios {
  (early, late) = each(("daf", "man"), ("man", "daf"))
  with_server(() => {
    office = set_up_afternoon([early], 4000)
    add_gort_and_kilkee(office, 4000)
    _ = put_tanker(office, late, daily_tanker(from: "15:00"))
    for tanker in [early, late] {
      _ = load(office, at_inagh(), "{yesterday}/{tanker}", at: "20:00")
    }

    expect outline(sheet(office, early)) == "gort:0" and outline(sheet(office, late)) == "ennis:0"
  })
}

test "a tanker unloads more at one of its plants, so that a load can go whole to the other"
    with scenarios {
  with_server(() => {
    office = set_up_afternoon(["daf", "man"], 5000)
    add_gort_and_kilkee(office, 4000)
    _ = put_road(office, "gort", "ennis", 15)
    _ = put_road(office, "kilkee", "ennis", 80)
    expect outline(load(office, job_at("ennis", 6000), "{today}/daf")) == "ennis:1000 gort:0"
    expect outline(load(office, job_at("kilkee", 3000), "{today}/man")) == "ennis:0"
    expect outline(sheet(office, "daf")) == "ennis:4000 gort:0"
  })
}

test "a tanker that gives up its visits still isn't sent out of its way" with scenarios {
  with_server(() => {
    office = set_up_afternoon(["man", "scania"], 8000)
    add_gort_and_kilkee(office, 6000)
    _ = load(office, at_inagh(), "{today}/man")
    _ = book_new(office, at_inagh(1000), today, "man")
    before = sheet(office, "man").body
    expect load(office, job_at("kilkee", 8000), "{today}/scania").text_at("status") == "stuck"
    expect sheet(office, "man").body == before
  })
}

// Draws a day on which the tankers are loaded and booked in turn, and then a cut or one more load
// takes up the plants' room. Returns their stops before that, and whether any is stuck after it.
fn draw_day(seed: u64, tankers: [Str]) -> (List<Text>, Bool) {
  var rng = random.new(seed), before = List<Text>(), is_stuck = false
  with_server(() => {
    ennis_liters = 1000 * (5 + rng.below(8))
    office = set_up_afternoon(tankers, ennis_liters)
    add_gort_and_kilkee(office, 1000 * (2 + rng.below(6)))
    _ = put_plant(office, "tulla", daily_plant(1000 * rng.below(6), until: "15:10"))
    _ = put_road(office, "tulla", ["inagh", "kilkee"][rng.below(2)], 25)
    places = ["inagh", "kilkee", "gort"]
    for tanker in tankers[..3] {
      if rng.below(3) > 0 {
        liters = 1000 * (1 + rng.below(4))
        _ = load(office, job_at(places[rng.below(3)], liters), "{today}/{tanker}")
      }

      _ = book(office, add_job(office, at_inagh(1000 * (1 + rng.below(5)))), today, tanker)
    }

    before = tankers.map(tanker => outline(sheet(office, tanker)))
    _ = if rng.below(3) == 0 {
      put_plant(office, "ennis", daily_plant(1000 * rng.below(6)))
    } else {
      liters = 1000 * (4 + rng.below(6))
      load(office, job_at(places[rng.below(2)], liters), "{today}/{tankers[3]}")
    }

    is_stuck = office.get("/days/{today}").body.contains("stuck")
  })

  (before, is_stuck)
}

// Names may decide whose visits gave way earlier on, so only days that began alike are compared.
test "whether every load can go whole is the same under any names" with scenarios {
  set_time_limit(120s)
  seed = u64(each(0..60))
  namings = [["a", "b", "c", "d"], ["d", "c", "b", "a"], ["b", "d", "a", "c"], ["c", "a", "d", "b"]]
  days = namings.map(tankers => draw_day(seed, tankers))
  expect days.all(one => days.all(other => one.0 != other.0 or one.1 == other.1))
}
