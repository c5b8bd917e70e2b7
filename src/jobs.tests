import server/scenarios
import ./calendar { monday, tuesday }
import ./forms { job_at }
import ./scenes { book, book_at, collect, log_in, set_up, with_server }

test "the office enters a job with its travel times, corrects it and cancels it" with scenarios {
  with_server(() => {
    office = log_in("owner")
    form = job_at("inagh", 4000).with_road("yard", 20)
    id = office.post("/jobs", form.body()).text_at("id")
    expect office.get("/travel").int_at("roads.0.minutes") == 20

    expect office.put("/jobs/{id}", job_at("inagh", 4500).body()).status() == 200
    expect office.get("/jobs/{id}").int_at("details.tank_liters") == 4500
    expect office.put("/jobs/{id}", job_at("inagh", 0).body()).status() == 400

    expect office.delete("/jobs/{id}").status() == 204
    expect office.get("/jobs/{id}").status() == 404
  })
}

test "jobs are listed in pages, oldest first" with scenarios {
  with_server(() => {
    office = log_in("owner")
    ids = List.filled_by(3, _ => scenes.add_job(office, job_at("inagh", 4000)))
    first = office.get("/jobs?limit=2")
    expect first.int_at("jobs.size") == 2 and first.text_at("jobs.0.id") == ids[0]
    expect office.get("/jobs?from={first.text_at("next")}").text_at("jobs.0.id") == ids[2]
  })
}

test "every job can be found by its status, even one that nobody reported" with scenarios {
  with_server(() => {
    office = set_up()
    ids = book_at(office, monday, ["a", "b", "c"]) + book_at(office, tuesday, ["a"])
    waiting = scenes.add_job(office, job_at("a", 4000))
    _ = collect(office, ids[0], 0)
    _ = office.put("/jobs/{ids[1]}", job_at("b", 4000, lane_cm: 200).body())
    scenarios.wait(scenarios.day)

    statuses = ["done", "put_off", "missed", "booked", "waiting"]
    for at, id in ids + [waiting] {
      found = office.get("/jobs?status={statuses[at]}")
      expect found.int_at("jobs.size") == 1 and found.text_at("jobs.0.id") == id
    }

    path = "/days/{monday}/volvo"
    expect office.get(path).text_at("not_visited.0.status") == "put_off"
    expect office.get(path).text_at("not_visited.1.status") == "missed"
    expect book(office, ids[2], tuesday).status() == 200
    expect office.get(path).int_at("not_visited.size") == 1
  })
}
