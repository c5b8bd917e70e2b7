import server/scenarios { anonymous }
import ./scenes { and_field, ennis, log_in, volvo, with_server }

test "the office enters a tanker, and a stranger can't" with scenarios {
  with_server(() => {
    office = log_in("owner")
    expect office.put("/tankers/volvo", volvo).status() == 200
    expect office.get("/tankers").int_at("tankers.volvo.capacity_liters") == 9000
    expect office.put("/tankers/volvo", volvo.replace("9000", "0")).status() == 400
    expect office.put("/tankers/volvo", volvo.replace("17:00", "07:00")).status() == 400
    expect office.put("/tankers/volvo", and_field(volvo, `"driver":"nobody"`)).status() == 400
    expect anonymous().put("/tankers/volvo", volvo).status() == 401
  })
}

test "the office enters and removes a plant" with scenarios {
  with_server(() => {
    office = log_in("owner")
    expect office.put("/plants/ennis", ennis).status() == 200
    expect office.get("/plants").text_at("plants.ennis.hours.0.until") == "16:00"
    expect office.delete("/plants/ennis").status() == 200
    expect office.delete("/plants/ennis").status() == 404
  })
}

test "tankers and plants have quotas" with scenarios {
  with_server(() => {
    office = log_in("owner")
    for i in 0..50 { expect office.put("/tankers/t{i}", volvo).status() == 200 }
    expect office.put("/tankers/one-more", volvo).status() == 409
    for i in 0..12 { expect office.put("/plants/p{i}", ennis).status() == 200 }
    expect office.put("/plants/one-more", ennis).status() == 409
  })
}

test "one plant too many is refused before any day is planned with it" with scenarios {
  with_server(() => {
    office = scenes.set_up()
    _ = scenes.collect(office, scenes.book_at(office, scenes.monday, ["a"])[0], 4000)
    closed = and_field(ennis, `"closed_on":["2027-03-01"]`)
    expect office.put("/plants/ennis", closed).status() == 200
    for i in 0..11 { expect office.put("/plants/p{i}", closed).status() == 200 }
    expect office.put("/plants/one-more", closed).status() == 409
  })
}
