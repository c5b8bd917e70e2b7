// Withdrawing a report undoes that report, and nothing that the office has done since.
import json
import random
import server/scenarios { TestClient }
import ./calendar { monday, tuesday }
import ./forms { job_at, JobForm, PlantForm }
import ./replies { ledger, outline }
import ./scenes {
  add_driver, add_job, add_member, book, book_at, collect, log_in, put_plant, put_road, set_up,
  skip, with_server, withdraw,
}

test "a withdrawal doesn't book a job that the office's change put off" with scenarios {
  with_server(() => {
    office = set_up()
    pat = add_driver(office, "pat", "volvo")
    ids = book_at(office, monday, ["a", "b"])
    _ = collect(pat, ids[0], 4000)
    expect put_plant(office, "ennis", PlantForm { daily_liters: 4000 }).text_at("put_off.0")
      == ids[1]
    _ = put_plant(office, "ennis")
    expect outline(withdraw(pat, 1)) == "a:4000 ennis:0"
  })
}

test "a withdrawal doesn't book a job that the office has taken off the day" with scenarios {
  with_server(() => {
    office = set_up()
    pat = add_driver(office, "pat", "volvo")
    id = book_at(office, monday, ["a"])[0]
    _ = skip(pat, id)
    expect office.delete("/jobs/{id}/booking").status() == 204
    expect outline(withdraw(pat, 1)) == ""
    expect office.get("/jobs/{id}").text_at("status") == "waiting"
  })
}

test "a withdrawal leaves a newer booking in its place in the day" with scenarios {
  with_server(() => {
    office = set_up()
    _ = put_road(office, "c", "ennis", 10)
    _ = collect(office, book_at(office, monday, ["a", "c"])[0], 4000)
    _ = book(office, add_job(office, job_at("b", 200)), monday)
    expect outline(office.get("/days/{monday}/volvo")) == "b:4200 c:8200 ennis:0"
    expect outline(withdraw(office, 1)) == "a:4000 b:4200 c:8200 ennis:0"
  })
}

test "a withdrawal doesn't take a day past 30 jobs" with scenarios {
  with_server(() => {
    office = set_up()
    form = JobForm { ..job_at("a", 100), minutes_on_site: 1 }
    ids = List.filled_by(31, _ => add_job(office, form))
    for id in ids[..30] { expect book(office, id, monday).status() == 200 }
    _ = collect(office, ids[0], 10)
    expect book(office, ids[30], monday).status() == 200
    expect withdraw(office, 1).status() == 200
    expect jobs_ahead(office) == ids[1..]
    expect collect(office, ids[0], 100).status() == 200
  })
}

test "a driver can withdraw yesterday's report, but only the office can go further back"
    with scenarios {
  with_server(() => {
    office = set_up()
    pat = add_driver(office, "pat", "volvo")
    for date in [monday, tuesday] {
      expect collect(pat, book_at(office, date, ["b"])[0], 1000, "{date}/volvo").status() == 200
      scenarios.move_clock(24h)
    }

    expect withdraw(pat, 1, "{tuesday}/volvo").status() == 200
    expect withdraw(pat, 1).status() == 403 and ledger(office) == [1000, 0, 1000]
    expect withdraw(office, 1).status() == 200 and ledger(office) == [0, 0, 0]
  })
}

test "a driver's time to withdraw ends at midnight, and a stranger still gets 404" with scenarios {
  with_server(() => {
    office = set_up()
    (pat, sean) = (add_driver(office, "pat", "volvo"), add_driver(office, "sean", "wee"))
    _ = add_member(office, "una", "office")
    for id in book_at(office, monday, ["a", "b", "c"]) { _ = collect(pat, id, 1000) }
    scenarios.move_clock(38h + 59m)
    expect withdraw(pat, 3).status() == 200
    scenarios.move_clock(1m)
    for number in 1..=3 { expect withdraw(pat, number).status() == 403 }
    expect withdraw(sean, 2).status() == 404
    expect withdraw(log_in("una"), 2).status() == 200
  })
}

fn jobs_ahead(office: TestClient) -> List<Text> {
  sheet = json.parse(office.get("/days/{monday}/volvo").body)
  sheet.at("stops").items().filter_map(stop => stop.at("job").opt_text())
}

// Books a job, takes any of `ids` off the day, or has the lane of one put it off for a moment.
// Returns the job that it dealt with.
fn deal_with_a_job(office: TestClient, edit rng: random.Rng, ids: [Text]) -> Text? {
  id = ids[rng.below(ids.size)]
  match rng.below(4) {
    0 => if office.delete("/jobs/{id}/booking").status() == 204 { id } else { none }
    1 => {
      place = office.get("/jobs/{id}").text_at("details.place")
      narrowed = office.put("/jobs/{id}", job_at(place, 500, lane_cm: 200).body())
      _ = office.put("/jobs/{id}", job_at(place, 500).body())
      if narrowed.status() == 200 and narrowed.int_at("put_off.size") == 1 { id } else { none }
    }
    else => if book(office, id, monday).status() == 200 { id } else { none }
  }
}

// All of the jobs fit together, until a report of a full tanker uses up the allowance.
test "a withdrawal gives back just the jobs that its report took, and keeps the rest in order"
    with scenarios {
  var rng = random.new(u64(each(0..12)))
  with_server(() => {
    office = set_up()
    _ = put_plant(office, "ennis", PlantForm { daily_liters: 9000 })
    _ = put_road(office, "c", "ennis", 10)
    ids = List.filled_by(6, at => add_job(office, job_at(["a", "b", "c"][at % 3], 500)))
    var taken_by_report = List<List<Text>>()
    for _ in 0..60 {
      (before, id) = (jobs_ahead(office), ids[rng.below(ids.size)])
      match rng.below(6) {
        0 | 1 => {
          reply = if rng.below(2) == 0 {
            skip(office, id)
          } else {
            collect(office, id, rng.below(2) * 9000)
          }

          after = jobs_ahead(office)
          if reply.status() == 200 {
            taken_by_report.push(before.filter(job => not after.has(job)))
          }
        }
        2 => {
          taken = taken_by_report.pop() else continue
          expect withdraw(office, taken_by_report.size + 1).status() == 200
          after = jobs_ahead(office)
          expect after.filter(job => not taken.has(job)) == before
          expect after.filter(job => taken.has(job)).sorted() == taken.sorted()
        }
        else => {
          handled = deal_with_a_job(office, edit rng, ids)
          for edit taken in taken_by_report { taken.retain(job => handled != job) }
        }
      }
    }
  })
}
