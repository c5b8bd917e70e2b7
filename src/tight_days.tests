// Days that nearly use up several plants' allowances, so that the search has to drop some ways. It
// may then miss a fit, but that mustn't cost a customer the booking that they have.
import json
import random
import server/scenarios { Reply, TestClient }
import ./calendar { monday, tuesday }
import ./forms { job_at, JobForm, PlantForm, TankerForm }
import ./hours { clock_text, ClockTime, Minute }
import ./replies { put_off, stops_of }
import ./scenes { add_job, book, log_in, put_plant, put_tanker, with_server }

// A place on a grid of streets that are a minute apart.
type Corner = (Int, Int)

data Plant { corner: Corner, daily_liters: Int, closes: Minute }

fn Plant.form(self) -> PlantForm {
  PlantForm { daily_liters: @daily_liters, unload_minutes: 10, until: clock_text(@closes) }
}

// Books each tank that fits on the volvo's day, which starts at 09:00. Returns those jobs.
fn book_day(office: TestClient, date: Str, plants: [Plant], tanks: [(Corner, Int)]) -> List<Text> {
  var corners = Map<Text, Corner>()
  corners["yard"] = (3, 2)
  for number, plant in plants { corners["plant{number}"] = plant.corner }
  for number, (corner, _) in tanks { corners["house{number}"] = corner }
  for place, here in corners {
    var times = json.object()
    for other, there in corners {
      if other < place {
        times = times.put(other, (here.0 - there.0).abs() + (here.1 - there.1).abs())
      }
    }

    body = json.object().object("travel_minutes", times).finish()
    expect office.patch("/travel/{place}", body).status() == 200
  }

  _ = put_tanker(office, "volvo", TankerForm { from: "09:00" })
  for number, plant in plants { _ = put_plant(office, "plant{number}", plant.form()) }

  var booked = List<Text>()
  for number, (_, liters) in tanks {
    form = JobForm { ..job_at("house{number}", liters), minutes_on_site: 10 }
    id = add_job(office, form)
    if book(office, id, date).status() == 200 { booked.push(id) }
  }

  booked
}

test "canceling a job on a tight day doesn't put off another" with scenarios {
  date = each(monday, tuesday)
  plants = [
    Plant { corner: (5, 7), daily_liters: 10_339, closes: 13 * 60 + 36 },
    Plant { corner: (1, 0), daily_liters: 9_267, closes: 14 * 60 + 26 },
    Plant { corner: (7, 4), daily_liters: 10_867, closes: 12 * 60 + 43 },
    Plant { corner: (3, 3), daily_liters: 13_141, closes: 10 * 60 + 54 },
    Plant { corner: (7, 7), daily_liters: 8_778, closes: 14 * 60 + 42 },
  ]
  tanks = [
    ((6, 2), 4200),
    ((3, 2), 2500),
    ((6, 0), 4200),
    ((1, 2), 4700),
    ((0, 4), 3000),
    ((0, 4), 3700),
    ((7, 6), 4800),
    ((6, 6), 3800),
    ((7, 2), 3800),
    ((5, 1), 2300),
    ((0, 2), 4200),
    ((7, 3), 4000),
    ((4, 6), 2600),
    ((4, 6), 4000),
  ]
  with_server(() => {
    office = log_in("owner")
    ids = book_day(office, date, plants, tanks)
    expect office.delete("/jobs/{ids[1]}").status() == 204
    expect put_off(office).is_empty()
  })
}

fn any_corner(edit rng: random.Rng) -> Corner { (rng.below(8), rng.below(8)) }

// Between them they take about what 14 tanks hold.
fn any_plants(edit rng: random.Rng) -> List<Plant> {
  count = 4 + rng.below(9)
  List.filled_by(count, _ => Plant {
    corner: any_corner(edit rng),
    daily_liters: (35_000 + rng.below(30_000)) / count,
    closes: 10 * 60 + rng.below(5 * 60),
  })
}

// Reports the sheet's next stop, with just the liters that were planned.
fn report_next_stop(office: TestClient, sheet: Reply) -> Reply {
  is_visit = sheet.text_at("stops.0.action") == "collect"
  (route, field) = if is_visit { ("collections", "job") } else { ("deliveries", "plant") }
  body = json.object()
    .put(field, sheet.text_at("stops.0.{field}"))
    .put("liters", sheet.int_at("stops.0.liters"))
  office.post("/days/{monday}/volvo/{route}", body.finish())
}

// Makes a change that can only help.
fn ease_the_day(office: TestClient, edit rng: random.Rng, edit plants: List<Plant>, jobs: [Text]) {
  if rng.below(3) == 0 and not jobs.is_empty() {
    expect office.delete("/jobs/{jobs[rng.below(jobs.size)]}/booking").status() == 204
    return
  }

  number = rng.below(plants.size)
  match rng.below(2) {
    0 => plants[number].daily_liters += rng.below(4000)
    else => plants[number].closes += rng.below(30)
  }

  _ = put_plant(office, "plant{number}", plants[number].form())
}

test "a driver who keeps to the sheet does every job that isn't canceled, and ends empty"
    with scenarios {
  set_time_limit(120s)
  var rng = random.new(u64(each(0..24)))
  with_server(() => {
    office = log_in("owner")
    var plants = any_plants(edit rng)
    tanks = List.filled_by(14, _ => (any_corner(edit rng), 2000 + rng.below(30) * 100))
    ids = book_day(office, monday, plants, tanks)
    var sheet = office.get("/days/{monday}/volvo"), now: Int = 9 * 60
    while sheet.int_at("stops.size") > 0 {
      leave = ClockTime.read(sheet.text_at("stops.0.leave")) else panic("it's before midnight")
      scenarios.move_clock(1m * (leave.minute - now))
      now = leave.minute
      if rng.below(4) == 0 {
        stops = stops_of(sheet)
        ease_the_day(office, edit rng, edit plants, stops[1..].filter(stop => ids.has(stop)))
        eased = office.get("/days/{monday}/volvo")
        expect put_off(office).is_empty() and eased.text_at("finish") <= sheet.text_at("finish")

        // The driver can't go back, and have made a different stop.
        expect stops_of(eased)[0] == stops[0] or eased.text_at("start") >= clock_text(now)
        sheet = eased
      }

      expect report_next_stop(office, sheet).status() == 200
      if rng.below(8) == 0 { _ = office.delete("/jobs/{ids[rng.below(ids.size)]}") }
      expect put_off(office).is_empty()
      sheet = office.get("/days/{monday}/volvo")
    }

    expect sheet.text_at("status") == "finished"
  })
}
