// Days that nearly use up several plants' allowances, so that the search has to drop some ways. It
// may then miss a fit, but that mustn't cost a customer the booking that they have.
import json
import server/scenarios { Reply, TestClient }
import ./hours { clock_text, Minute }
import ./scenes { ennis, monday, volvo, with_server }

// A place on a grid of streets that are a minute apart.
type Corner = (Int, Int)

data Plant { corner: Corner, daily_liters: Int, closes: Minute }

fn put_plant(office: TestClient, number: Int, plant: Plant) -> Reply {
  form = ennis
    .replace("ennis", "plant{number}")
    .replace("30000", "{plant.daily_liters}")
    .replace(":20,", ":10,")
    .replace("16:00", clock_text(plant.closes))
  office.put("/plants/plant{number}", form)
}

// Books each tank that fits on the volvo's Monday, and returns those jobs.
fn book_day(office: TestClient, plants: [Plant], tanks: [(Corner, Int)]) -> List<Text> {
  var corners = Map<Text, Corner>()
  corners["yard"] = (3, 2)
  for number, plant in plants { corners["plant{number}"] = plant.corner }
  for number, (corner, _) in tanks { corners["house{number}"] = corner }
  for place, here in corners {
    var times = json.object()
    for other, there in corners {
      if other < place {
        times = times.put(other, (here.0 - there.0).abs() + (here.1 - there.1).abs())
      }
    }

    body = json.object().object("travel_minutes", times).finish()
    expect office.patch("/travel/{place}", body).status() == 200
  }

  expect office.put("/tankers/volvo", volvo).status() == 200
  for number, plant in plants { expect put_plant(office, number, plant).status() == 200 }

  var booked = List<Text>()
  for number, (_, liters) in tanks {
    form = scenes.and_field(scenes.job_form("house{number}", liters), `"minutes_on_site":10`)
    id = office.post("/jobs", form).text_at("id")
    if scenes.book(office, id, monday).status() == 200 { booked.push(id) }
  }

  booked
}

fn count_put_off(office: TestClient) -> Int {
  office.get("/jobs?status=put_off").int_at("jobs.size")
}

test "canceling a job on a tight day doesn't put off another" with scenarios {
  plants = [
    Plant { corner: (5, 7), daily_liters: 10_339, closes: 13 * 60 + 36 },
    Plant { corner: (1, 0), daily_liters: 9_267, closes: 14 * 60 + 26 },
    Plant { corner: (7, 4), daily_liters: 10_867, closes: 12 * 60 + 43 },
    Plant { corner: (3, 3), daily_liters: 13_141, closes: 10 * 60 + 54 },
    Plant { corner: (7, 7), daily_liters: 8_778, closes: 14 * 60 + 42 },
  ]
  tanks = [
    ((6, 2), 4200),
    ((3, 2), 2500),
    ((6, 0), 4200),
    ((1, 2), 4700),
    ((0, 4), 3000),
    ((0, 4), 3700),
    ((7, 6), 4800),
    ((6, 6), 3800),
    ((7, 2), 3800),
    ((5, 1), 2300),
    ((0, 2), 4200),
    ((7, 3), 4000),
    ((4, 6), 2600),
    ((4, 6), 4000),
  ]
  with_server(() => {
    office = scenes.log_in("owner")
    ids = book_day(office, plants, tanks)
    expect office.delete("/jobs/{ids[1]}").status() == 204
    expect count_put_off(office) == 0
  })
}
