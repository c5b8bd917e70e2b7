// A tank that was emptied can be recorded, whatever the office has done with its booking.
import random
import tasks
import server/scenarios { TestClient }
import ./audit
import ./calendar { monday, tuesday, wednesday }
import ./forms { job_at }
import ./replies { ledger, outline }
import ./scenes {
  add_driver, add_job, book, book_at, collect, deliver, put_tanker, set_allowance, set_up, skip,
  with_server, withdraw,
}

fn status_of(office: TestClient, job: Str) -> Text { office.get("/jobs/{job}").text_at("status") }

test "a driver reports a tank that the office has just moved, and can withdraw that"
    with scenarios {
  with_server(() => {
    office = set_up()
    _ = set_allowance(office, 8000)
    pat = add_driver(office, "pat", "volvo")
    ids = book_at(office, monday, ["b", "b"])
    scenarios.move_clock(10m)
    expect book(office, ids[0], tuesday).status() == 200
    sheet = collect(pat, ids[0], 4000, at: "09:00")
    expect sheet.status() == 200 and status_of(office, ids[0]) == "done"
    expect office.get("/days/{tuesday}/volvo").text_at("status") == "free"
    expect ledger(office) == [4000, 0, 4000]
    expect outline(sheet) == "b:8000 ennis:0" and sheet.text_at("stops.0.job") == ids[1]
    expect sheet.text_at("stops.0.arrive") == "09:00" and sheet.text_at("stops.0.leave") == "09:30"
    expect sheet.text_at("stops.1.begin") == "09:50"

    expect withdraw(pat, 1).text_at("not_visited.0.job") == ids[0]
    expect ledger(office) == [0, 0, 0]
    expect status_of(office, ids[0]) == "put_off" and status_of(office, ids[1]) == "booked"
    expect office.get("/days/{tuesday}/volvo").text_at("status") == "free"
    expect collect(pat, ids[0], 3900).status() == 200
  })
}

test "the office may report any job, and a driver only one that was theirs on the day"
    with scenarios {
  with_server(() => {
    office = set_up()
    _ = set_allowance(office, 8000)
    (pat, day) = (add_driver(office, "pat", "volvo"), "{tuesday}/volvo")
    (unbooked, never_booked) =
      (book_at(office, tuesday, ["b"])[0], add_job(office, job_at("b", 4000)))
    _ = office.delete("/jobs/{unbooked}/booking")
    ids = book_at(office, tuesday, ["b", "b"])
    scenarios.move_clock(24h)
    for id in [unbooked, never_booked] {
      expect collect(pat, id, 4000, day).text_at("error") == "not_on_day"
    }

    expect collect(office, never_booked, 4000, day).status() == 200
    expect collect(office, never_booked, 4000, day).text_at("error") == "done"
    expect office.delete("/jobs/{ids[0]}/booking").status() == 204
    expect skip(pat, ids[0], day).text_at("error") == "not_on_day"
    expect collect(pat, ids[0], 4000, day).status() == 200
  })
}

test "late reports of a job that was moved to today don't put off today's other jobs"
    with scenarios {
  with_server(() => {
    office = set_up()
    _ = set_allowance(office, 8000)
    pat = add_driver(office, "pat", "volvo")
    ids = book_at(office, monday, ["a", "b"]) + book_at(office, tuesday, ["c"])
    scenarios.move_clock(24h)
    expect book(office, ids[1], tuesday).status() == 200
    for id in ids[..2] { expect collect(pat, id, 4000, at: "12:00").status() == 200 }
    expect deliver(pat, 8000, at: "15:00").status() == 200
    expect outline(office.get("/days/{tuesday}/volvo")) == "c:4000 ennis:0"
  })
}

test "a late report of a job that was moved to today frees its allowance for a stuck tanker"
    with scenarios {
  with_server(() => {
    office = set_up()
    _ = put_tanker(office, "wee")
    _ = set_allowance(office, 8000)
    id = book_at(office, monday, ["a"])[0]
    scenarios.move_clock(24h)
    _ = book(office, id, tuesday, "volvo")
    expect collect(office, add_job(office, job_at("a", 1)), 8300, "{tuesday}/wee").text_at("status")
      == "stuck"
    expect collect(office, id, 1000, at: "12:00").status() == 200
    expect outline(office.get("/days/{tuesday}/volvo")) == "ennis:0"
    expect outline(office.get("/days/{tuesday}/wee")) == "ennis:1300"
    var auditor = audit.Auditor()
    expect auditor.check_date(office, tuesday, 9 * 60) == 1
  })
}

test "when both drivers of a job that was moved report it at once, it counts once" with scenarios {
  with_server(() => {
    office = set_up()
    drivers = [add_driver(office, "pat", "volvo"), add_driver(office, "sean", "wee")]
    id = book_at(office, monday, ["a"])[0]
    expect book(office, id, monday, "wee").status() == 200
    statuses = simulate(only: [], () => {
      tasks.map_index(2, i => collect(drivers[i], id, 4000, "{monday}/{tankers[i]}").status())
    })

    expect statuses.sorted() == [200, 409] and count_mentions(office, id) == [0, 1]
  })
}

test "a job that was removed can't be reported, but one that's entered again can" with scenarios {
  with_server(() => {
    office = set_up()
    id = book_at(office, monday, ["a"])[0]
    _ = office.delete("/jobs/{id}")
    expect collect(office, id, 4000).text_at("error") == "not_on_day"
    expect outline(collect(office, add_job(office, job_at("a", 4000)), 4000)) == "ennis:0"
  })
}

// As in volvo_monday.
fn day_of(office: TestClient, job: Str) -> Text? {
  reply = office.get("/jobs/{job}")
  if reply.text_at("status") == "waiting" { return none }
  "{reply.text_at("day.date")}/{reply.text_at("day.tanker")}"
}

const dates = [monday, tuesday, wednesday]
const tankers = ["volvo", "wee"]

// How many times the sheets have the job as a stop, and as a report.
fn count_mentions(office: TestClient, job: Str) -> List<Int> {
  replies = dates.map(date => office.get("/days/{date}"))
  ["stops", "reports"].map(part => {
    replies.sum(reply => [0, 1].sum(at => reply.json_at("days.{at}.{part}").count(job)))
  })
}

test "a collection is recorded once, for the office or a driver who had the job on the day"
    with scenarios {
  set_time_limit(120s)
  var rng = random.new(u64(each(0..16)))
  with_server(() => {
    office = set_up()
    drivers = [add_driver(office, "pat", "volvo"), add_driver(office, "sean", "wee")]
    ids = List.filled_by(6, _ => add_job(office, job_at("a", 500)))

    // Each job, with each day that still had it once that day had begun.
    var had = Set<(Text, Text)>()
    for step in 0..80 {
      if step == 40 { scenarios.move_clock(24h) }
      (today, id, which) = (step / 40, ids[rng.below(ids.size)], rng.below(2))
      if day_of(office, id) is some(own) and own < dates[today + 1] { had.add((id, own)) }
      (tanker, date) = (tankers[which], rng.below(today + 1))
      day = "{dates[date]}/{tanker}"
      match rng.below(8) {
        0..=2 => expect book(office, id, dates[rng.below(3)], tanker).status() is 200 | 409
        3 => expect office.delete("/jobs/{id}/booking").status() is 204 | 409
        4 | 5 => {
          count = office.get("/days/{day}").int_at("reports.size")
          if count > 0 { expect withdraw(office, count, day).status() is 200 | 409 }
        }
        else => {
          todays = office.get("/days/{dates[today]}/{tanker}")
          (is_office, was_done) = (rng.below(4) == 0, status_of(office, id) == "done")
          reply = collect(if is_office { office } else { drivers[which] }, id, 500, day, "09:00")
          if date < today and todays.int_at("reports.size") > 0 {
            expect reply.text_at("error") == "out_of_order"
          } else if not is_office and not had.has((id, day)) {
            expect reply.text_at("error") == "not_on_day"
          } else if was_done {
            expect reply.text_at("error") == "done"
          } else {
            expect reply.status() == 200 and status_of(office, id) == "done"
            expect day_of(office, id) == day and count_mentions(office, id) == [0, 1]
          }
        }
      }
    }

    audit.check_history(office, [monday, tuesday])
  })
}
