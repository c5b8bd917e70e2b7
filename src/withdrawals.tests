// Withdrawing a report undoes that report, and nothing that the office has done since.
import json
import server/scenarios { Reply, TestClient }
import ./scenes { book_at, collect, deliver, ennis, monday, outline, set_up, with_server }

fn skip(by: TestClient, job: Str) -> Reply {
  by.post("/days/{monday}/volvo/skips", json.object().put("job", job).finish())
}

fn withdraw(by: TestClient, number: Int) -> Reply {
  by.delete("/days/{monday}/volvo/reports/{number}")
}

test "a withdrawal doesn't book a job that the office's change put off" with scenarios {
  with_server(() => {
    office = set_up()
    pat = scenes.add_driver(office, "pat", "volvo")
    ids = book_at(office, monday, ["a", "b"])
    _ = collect(pat, ids[0], 4000)
    expect office.put("/plants/ennis", ennis.replace("30000", "4000")).text_at("put_off.0")
      == ids[1]
    _ = office.put("/plants/ennis", ennis)
    expect outline(withdraw(pat, 1)) == "a:4000 ennis:0"
  })
}

test "a withdrawal doesn't book a job that the office has taken off the day" with scenarios {
  with_server(() => {
    office = set_up()
    pat = scenes.add_driver(office, "pat", "volvo")
    id = book_at(office, monday, ["a"])[0]
    _ = skip(pat, id)
    expect office.delete("/jobs/{id}/booking").status() == 204
    expect outline(withdraw(pat, 1)) == ""
    expect office.get("/jobs/{id}").text_at("status") == "waiting"
  })
}

test "a withdrawal leaves a newer booking in its place in the day" with scenarios {
  with_server(() => {
    office = set_up()
    _ = office.patch("/travel/c", `{"travel_minutes":{"ennis":10}}`)
    _ = collect(office, book_at(office, monday, ["a", "c"])[0], 4000)
    _ = scenes.book(office, scenes.add_job(office, "b", 200), monday)
    expect outline(office.get("/days/{monday}/volvo")) == "b:4200 c:8200 ennis:0"
    expect outline(withdraw(office, 1)) == "a:4000 b:4200 c:8200 ennis:0"
  })
}
