import server/scenarios { anonymous }
import ./calendar { monday }
import ./forms { PlantForm, TankerForm }
import ./scenes { book_at, collect, log_in, set_up, with_server }

test "the office enters a tanker, and a stranger can't" with scenarios {
  with_server(() => {
    office = log_in("owner")
    _ = scenes.put_tanker(office, "volvo")
    expect office.get("/tankers").int_at("tankers.volvo.capacity_liters") == 9000
    expect office.put("/tankers/volvo", TankerForm { capacity_liters: 0 }.body()).status() == 400
    expect office.put("/tankers/volvo", TankerForm { until: "07:00" }.body()).status() == 400
    expect office.put("/tankers/volvo", TankerForm { driver: "nobody" }.body()).status() == 400
    expect anonymous().put("/tankers/volvo", TankerForm {}.body()).status() == 401
  })
}

test "the office enters and removes a plant" with scenarios {
  with_server(() => {
    office = log_in("owner")
    _ = scenes.put_plant(office, "ennis")
    expect office.get("/plants").text_at("plants.ennis.hours.0.until") == "16:00"
    expect office.delete("/plants/ennis").status() == 200
    expect office.delete("/plants/ennis").status() == 404
  })
}

test "tankers and plants have quotas" with scenarios {
  with_server(() => {
    office = log_in("owner")
    for i in 0..50 { _ = scenes.put_tanker(office, "t{i}") }
    expect office.put("/tankers/one-more", TankerForm {}.body()).status() == 409
    form = PlantForm { place: "ennis" }
    for i in 0..12 { _ = scenes.put_plant(office, "p{i}", form) }
    expect office.put("/plants/one-more", form.body("one-more")).status() == 409
  })
}

test "one plant too many is refused before any day is planned with it" with scenarios {
  with_server(() => {
    office = set_up()
    _ = collect(office, book_at(office, monday, ["a"])[0], 4000)
    closed = PlantForm { place: "ennis", closed_on: [monday] }
    _ = scenes.put_plant(office, "ennis", closed)
    for i in 0..11 { _ = scenes.put_plant(office, "p{i}", closed) }
    expect office.put("/plants/one-more", closed.body("one-more")).status() == 409
  })
}
