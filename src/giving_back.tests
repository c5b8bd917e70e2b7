// A mistaken report can free an allowance, which the other tankers then take up. They give it back
// when the report is withdrawn, if they can do so at the stops that are on their sheets.
import random
import server/scenarios { TestClient }
import ./afternoon { at_inagh, daily_plant, daily_tanker, set_up_afternoon, sheet, times }
import ./calendar { today, volvo_today }
import ./forms { job_at }
import ./replies { outline, put_off, stops_of }
import ./scenes {
  add_job, book, book_new, collect, load, promise, put_plant, put_road, put_tanker, skip,
  with_server, withdraw,
}

// The volvo has a job of 3,000 liters, and the daf's load of 5,000 needs gort as well as ennis.
fn share_two_plants() -> (TestClient, Text) {
  office = set_up_afternoon(["daf", "volvo"], 6000)
  _ = put_plant(office, "gort", daily_plant(2000, until: "15:10"))
  _ = put_road(office, "gort", "ennis", 15)
  id = book_new(office, at_inagh(3000), today, "volvo")
  _ = load(office, at_inagh(5000), "{today}/daf")
  (office, id)
}

test "another tanker unloads more at its second plant, so that a job can come back" with scenarios {
  with_server(() => {
    (office, id) = share_two_plants()
    before = office.get("/days/{today}").body
    _ = collect(office, id, 1500, volvo_today)
    expect outline(sheet(office, "daf")) == "ennis:500 gort:0"
    _ = withdraw(office, 1, volvo_today)
    expect office.get("/days/{today}").body == before
    expect times(office, "volvo", [id]) == "A 14:00, ennis 14:50, home 15:20"
    expect times(office, "daf") == "ennis 13:50, gort 14:25, home 15:10"
    expect outline(sheet(office, "daf")) == "ennis:2000 gort:0"
  })
}

test "a tanker isn't sent back to a plant that has come off its sheet" with scenarios {
  with_server(() => {
    (office, id) = share_two_plants()
    _ = collect(office, id, 1000, volvo_today)
    _ = withdraw(office, 1, volvo_today)
    expect put_off(office) == [id] and outline(sheet(office, "daf")) == "ennis:0"
  })
}

test "the room can be passed along from one tanker to the next" with scenarios {
  with_server(() => {
    (office, id) = share_two_plants()
    _ = put_plant(office, "gort", daily_plant(4000, until: "15:10"))
    _ = put_plant(office, "tulla", daily_plant(2000, until: "15:10"))
    _ = put_road(office, "tulla", "gort", 30)
    _ = put_tanker(office, "man", daily_tanker())
    expect outline(load(office, job_at("gort", 4000), "{today}/man")) == "gort:2000 tulla:0"
    before = office.get("/days/{today}").body
    _ = collect(office, id, 1500, volvo_today)
    expect outline(sheet(office, "man")) == "gort:500 tulla:0"
    _ = withdraw(office, 1, volvo_today)
    expect office.get("/days/{today}").body == before
  })
}

test "a tanker can carry part of a load past a plant that it needs again later" with scenarios {
  with_server(() => {
    office = set_up_afternoon(["daf"])
    _ = put_tanker(office, "volvo", daily_tanker(until: "15:30"))
    id = book_new(office, at_inagh(3000), today, "volvo")
    _ = skip(office, id, volvo_today)
    _ = put_plant(office, "gort", daily_plant(7000, until: "16:00"))
    _ = put_road(office, "gort", "ennis", 60)
    _ = load(office, job_at("ennis", 6000), "{today}/daf")
    for (liters, place, window) in [(4000, "gort", "14:50-14:55"), (6000, "ennis", "16:40-16:45")] {
      job = add_job(office, job_at(place, liters))
      expect promise(office, job, window, today, "daf").status() == 200
    }

    expect outline(sheet(office, "daf")) == "ennis:0 gort:4000 gort:0 ennis:6000 ennis:0"
    expect outline(withdraw(office, 1, volvo_today)) == "inagh:3000 ennis:0"
    _ = put_tanker(office, "man", daily_tanker())
    expect outline(sheet(office, "daf")) == "ennis:3000 gort:7000 gort:0 ennis:6000 ennis:0"
  })
}

const others = ["daf", "man", "scania"]
const plants = ["ennis", "gort", "tulla", "kilrush"]

// The other tankers' statuses and stops, but not their liters.
fn outlines(office: TestClient) -> List<(Text, List<Text>)> {
  others.map(tanker => (sheet(office, tanker).text_at("status"), stops_of(sheet(office, tanker))))
}

// Small plants that close early, and tankers that are loaded or booked until those are nearly full.
// Returns the volvo's jobs.
fn fill_the_plants(office: TestClient, edit rng: random.Rng) -> List<Text> {
  for plant in plants {
    _ = put_plant(office, plant, daily_plant(2000 + rng.below(9) * 500, "{15 + rng.below(3)}:30"))
    if plant != "ennis" { _ = put_road(office, plant, "ennis", 5 + rng.below(30)) }
  }

  ids = List.filled_by(1 + rng.below(3), _ => add_job(office, at_inagh(1500 + rng.below(4) * 500)))
  for id in ids { _ = book(office, id, today, "volvo") }
  for tanker in others {
    liters = 2000 + rng.below(6) * 500
    _ = load(office, job_at(plants[rng.below(4)], liters), "{today}/{tanker}")
    _ = book(office, add_job(office, at_inagh(500 + rng.below(3) * 500)), today, tanker)
  }

  stops_of(sheet(office, "volvo")).filter(stop => ids.has(stop))
}

// If the others still have the stops that they had, going back to those liters would make room.
test "a withdrawal gives every job back, if the other tankers' stops are what they were"
    with scenarios {
  set_time_limit(120s)
  var rng = random.new(u64(each(0..80)))
  with_server(() => {
    office = set_up_afternoon(others + ["volvo"])
    ids = fill_the_plants(office, edit rng)
    for id in ids {
      before = outlines(office)
      liters = office.get("/jobs/{id}").int_at("details.tank_liters") - 250 * (1 + rng.below(4))
      expect collect(office, id, liters, volvo_today).status() == 200
      during = outlines(office)
      expect withdraw(office, 1, volvo_today).status() == 200
      if during != before { return }
      expect stops_of(sheet(office, "volvo")).filter(stop => ids.has(stop)) == ids
    }
  })
}
