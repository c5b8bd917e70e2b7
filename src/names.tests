// Whether a load can be unloaded whole doesn't depend on what the tankers are called.
import random
import server/scenarios { TestClient }
import ./afternoon {
  book, daily_plant, daily_tanker, load, put_off, sheet, times, today, tomorrow, yesterday,
}
import ./scenes { outline, put_plant, put_road, put_tanker, with_server }

// A tanker at inagh can get to gort before it closes, and one at kilkee can't.
fn set_up(tankers: [Str], ennis_liters: Int, gort_liters: Int) -> TestClient {
  office = afternoon.set_up(tankers, ennis_liters)
  _ = put_plant(office, "gort", daily_plant(gort_liters, until: "15:10"))
  _ = put_road(office, "gort", "inagh", 25)
  _ = put_road(office, "kilkee", "ennis", 60)
  office
}

test "a load takes a visit's allowance, while a third tanker carries on to its own plant"
    with scenarios {
  first = each("daf", "volvo")
  with_server(() => {
    office = set_up([first, "man", "scania"], 8000, 6000)
    a = book(office, first, 8000)
    _ = load(office, "man", 4000)
    b = book(office, "man", 1000)
    expect load(office, "scania", 8000, "kilkee").text_at("status") == "planned"
    expect put_off(office) == [a] and times(office, "scania") == "ennis 14:30, home 15:00"
    expect times(office, "man", [a, b]) == "B 13:30, gort 14:25, home 15:40"
    expect office.get("/days/{tomorrow}/scania").int_at("carried_liters") == 0
  })
}

test "a cut moves the load that has another plant to go to" with scenarios {
  (near, far) = each(("daf", "man"), ("man", "daf"))
  with_server(() => {
    office = set_up([near, far], 8000, 4000)
    _ = load(office, near, 4000)
    _ = load(office, far, 4000, "kilkee")
    _ = put_plant(office, "ennis", daily_plant(4000))
    expect outline(sheet(office, near)) == "gort:0" and outline(sheet(office, far)) == "ennis:0"
  })
}

test "a load that's moved isn't shared among plants that it can't all get to" with scenarios {
  (near, far) = each(("daf", "man"), ("man", "daf"))
  with_server(() => {
    office = set_up([near, far], 8000, 2000)
    for (plant, liters) in [("tulla", 2000), ("kilrush", 4000)] {
      _ = put_plant(office, plant, daily_plant(liters, until: "15:10"))
      _ = put_road(office, plant, "inagh", 60)
    }

    _ = load(office, near, 4000)
    _ = load(office, far, 4000, "kilkee")
    _ = put_plant(office, "ennis", daily_plant(4000))
    expect outline(sheet(office, near)) == "kilrush:0" and outline(sheet(office, far)) == "ennis:0"
  })
}

test "overnight loads go where each can be taken whole" with scenarios {
  (early, late) = each(("daf", "man"), ("man", "daf"))
  with_server(() => {
    office = set_up([early], 4000, 4000)
    _ = put_tanker(office, late, daily_tanker(from: "15:00"))
    for tanker in [early, late] { _ = load(office, tanker, 4000, date: yesterday, at: "20:00") }
    expect outline(sheet(office, early)) == "gort:0" and outline(sheet(office, late)) == "ennis:0"
  })
}

test "a tanker unloads more at one of its plants, so that a load can go whole to the other"
    with scenarios {
  with_server(() => {
    office = set_up(["daf", "man"], 5000, 4000)
    _ = put_road(office, "gort", "ennis", 15)
    _ = put_road(office, "kilkee", "ennis", 80)
    expect outline(load(office, "daf", 6000, "ennis")) == "ennis:1000 gort:0"
    expect outline(load(office, "man", 3000, "kilkee")) == "ennis:0"
    expect outline(sheet(office, "daf")) == "ennis:4000 gort:0"
  })
}

test "a tanker that gives up its visits still isn't sent out of its way" with scenarios {
  with_server(() => {
    office = set_up(["man", "scania"], 8000, 6000)
    _ = load(office, "man", 4000)
    _ = book(office, "man", 1000)
    before = sheet(office, "man").body
    expect load(office, "scania", 8000, "kilkee").text_at("status") == "stuck"
    expect sheet(office, "man").body == before
  })
}

// Draws a day on which the tankers are loaded and booked in turn, and then a cut or one more load
// takes up the plants' room. Returns their stops before that, and whether any is stuck after it.
fn draw_day(seed: u64, tankers: [Str]) -> (List<Text>, Bool) {
  var rng = random.new(seed), before = List<Text>(), is_stuck = false
  with_server(() => {
    ennis_liters = 1000 * (5 + rng.below(8))
    office = set_up(tankers, ennis_liters, 1000 * (2 + rng.below(6)))
    _ = put_plant(office, "tulla", daily_plant(1000 * rng.below(6), until: "15:10"))
    _ = put_road(office, "tulla", ["inagh", "kilkee"][rng.below(2)], 25)
    places = ["inagh", "kilkee", "gort"]
    for tanker in tankers[..3] {
      if rng.below(3) > 0 {
        _ = load(office, tanker, 1000 * (1 + rng.below(4)), places[rng.below(3)])
      }

      _ = scenes.book(office, afternoon.add_job(office, 1000 * (1 + rng.below(5))), today, tanker)
    }

    before = tankers.map(tanker => outline(sheet(office, tanker)))
    _ = if rng.below(3) == 0 {
      put_plant(office, "ennis", daily_plant(1000 * rng.below(6)))
    } else {
      load(office, tankers[3], 1000 * (4 + rng.below(6)), places[rng.below(2)])
    }

    is_stuck = office.get("/days/{today}").body.contains("stuck")
  })

  (before, is_stuck)
}

// Names may decide whose visits gave way earlier on, so only days that began alike are compared.
test "whether every load can go whole is the same under any names" with scenarios {
  set_time_limit(120s)
  seed = u64(each(0..60))
  namings = [["a", "b", "c", "d"], ["d", "c", "b", "a"], ["b", "d", "a", "c"], ["c", "a", "d", "b"]]
  days = namings.map(tankers => draw_day(seed, tankers))
  expect days.all(one => days.all(other => one.0 != other.0 or one.1 == other.1))
}
