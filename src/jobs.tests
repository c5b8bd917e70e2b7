import server/scenarios
import ./scenes { and_field, job_form, log_in, with_server }

test "the office enters a job with its travel times, corrects it and cancels it" with scenarios {
  with_server(() => {
    office = log_in("owner")
    form = and_field(job_form("inagh", 4000), `"travel_minutes":{"yard":20}`)
    id = office.post("/jobs", form).text_at("id")
    expect office.get("/travel").int_at("roads.0.minutes") == 20

    expect office.put("/jobs/{id}", job_form("inagh", 4500)).status() == 200
    expect office.get("/jobs/{id}").int_at("details.tank_liters") == 4500
    expect office.put("/jobs/{id}", job_form("inagh", 0)).status() == 400

    expect office.delete("/jobs/{id}").status() == 204
    expect office.get("/jobs/{id}").status() == 404
  })
}

test "jobs are listed in pages, oldest first" with scenarios {
  with_server(() => {
    office = log_in("owner")
    ids = List.filled_by(3, _ => scenes.add_job(office, "inagh", 4000))
    first = office.get("/jobs?limit=2")
    expect first.int_at("jobs.size") == 2 and first.text_at("jobs.0.id") == ids[0]
    expect office.get("/jobs?from={first.text_at("next")}").text_at("jobs.0.id") == ids[2]
  })
}
