import server/scenarios { TestClient, day, wait }
import ./calendar { monday, saturday, tuesday, wednesday }
import ./forms { job_at, PlantForm }
import ./replies { outline }
import ./scenes { add_job, book_at, collect, deliver, put_plant, save_today, set_up, with_server }

// Monday ends with 8,000 liters aboard, and Tuesday has one job.
fn leave_a_load(office: TestClient) -> Text {
  for id in book_at(office, monday, ["a", "b"]) { expect collect(office, id, 4000).status() == 200 }
  ids = book_at(office, tuesday, ["c"])
  wait(day)
  ids[0]
}

test "a load left overnight is unloaded before it could overfill the tanker" with scenarios {
  with_server(() => {
    office = set_up()
    id = leave_a_load(office)
    morning = office.get("/days/{tuesday}/volvo")
    expect outline(morning) == "ennis:0 c:4000 ennis:0"

    // A write for today saves the plan that the read showed.
    wait(2h)
    _ = add_job(office, job_at("a", 1))
    expect office.get("/days/{tuesday}/volvo").body == morning.body
    save_today(office, tuesday)
    expect office.get("/days/{tuesday}/volvo").body == morning.body

    expect outline(deliver(office, 8000, "{tuesday}/volvo")) == "c:4000 ennis:0"
    expect collect(office, id, 4000, "{tuesday}/volvo").int_at("aboard_liters") == 4000
  })
}

test "a delivery that's reported the next morning takes the load out of that day" with scenarios {
  with_server(() => {
    office = set_up()

    // With the load aboard, the plant couldn't take Tuesday's job as well.
    _ = put_plant(office, "ennis", PlantForm { daily_liters: 8000 })
    _ = leave_a_load(office)
    expect outline(office.get("/days/{tuesday}/volvo")) == "ennis:0"
    expect deliver(office, 8000).text_at("field") == "at"
    expect deliver(office, 8000, at: "15:00").text_at("status") == "past"
    expect outline(office.get("/days/{tuesday}/volvo")) == "c:4000 ennis:0"
  })
}

test "a load waits out a weekend when the plants are shut" with scenarios {
  with_server(() => {
    office = set_up()
    _ = leave_a_load(office)
    wait(day * 4)
    expect office.get("/days/{saturday}/volvo").text_at("status") == "stuck"
    wait(day * 2)
    expect outline(office.get("/days/2027-03-08/volvo")) == "ennis:0"
  })
}

test "a day that has passed shows the load that its tanker's reports left aboard" with scenarios {
  with_server(() => {
    office = set_up()
    _ = leave_a_load(office)
    save_today(office, tuesday)  // Tuesday is saved with the load, and Wednesday never is.
    wait(day * 2)
    paths = ["/days/{tuesday}/volvo", "/days/{wednesday}/volvo"]
    expect paths.map(path => office.get(path).int_at("aboard_liters")) == [8000, 8000]
    expect deliver(office, 5000, at: "15:00").status() == 200
    expect paths.map(path => office.get(path).int_at("aboard_liters")) == [3000, 3000]
  })
}
