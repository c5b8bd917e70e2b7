// A tank that was emptied can be recorded, whatever the office has done with its booking.
import server/scenarios { TestClient }
import ./scenes {
  add_driver, add_job, book, book_at, collect, ledger, monday, outline, set_allowance, set_up, skip,
  tuesday, with_server, withdraw,
}

fn status_of(office: TestClient, job: Str) -> Text { office.get("/jobs/{job}").text_at("status") }

test "a driver reports a tank that the office has just moved, and can withdraw that"
    with scenarios {
  with_server(() => {
    office = set_up()
    _ = set_allowance(office, 8000)
    pat = add_driver(office, "pat", "volvo")
    ids = book_at(office, monday, ["b", "b"])
    scenarios.move_clock(10m)
    expect book(office, ids[0], tuesday).status() == 200
    sheet = collect(pat, ids[0], 4000, at: "09:00")
    expect sheet.status() == 200 and status_of(office, ids[0]) == "done"
    expect office.get("/days/{tuesday}/volvo").text_at("status") == "free"
    expect ledger(office) == [4000, 0, 4000]
    expect outline(sheet) == "b:8000 ennis:0" and sheet.text_at("stops.0.job") == ids[1]
    expect sheet.text_at("stops.0.arrive") == "09:00" and sheet.text_at("stops.0.leave") == "09:30"
    expect sheet.text_at("stops.1.begin") == "09:50"

    expect withdraw(pat, 1).text_at("not_visited.0.job") == ids[0]
    expect ledger(office) == [0, 0, 0]
    expect status_of(office, ids[0]) == "put_off" and status_of(office, ids[1]) == "booked"
    expect office.get("/days/{tuesday}/volvo").text_at("status") == "free"
    expect collect(pat, ids[0], 3900).status() == 200
  })
}

test "the office may report any job, and a driver only one that was theirs on the day"
    with scenarios {
  with_server(() => {
    office = set_up()
    _ = set_allowance(office, 8000)
    (pat, day) = (add_driver(office, "pat", "volvo"), "{tuesday}/volvo")
    (unbooked, never_booked) = (book_at(office, tuesday, ["b"])[0], add_job(office, "b", 4000))
    _ = office.delete("/jobs/{unbooked}/booking")
    ids = book_at(office, tuesday, ["b", "b"])
    scenarios.move_clock(24h)
    for id in [unbooked, never_booked] {
      expect collect(pat, id, 4000, day).text_at("error") == "not_on_day"
    }

    expect collect(office, never_booked, 4000, day).status() == 200
    expect collect(office, never_booked, 4000, day).text_at("error") == "done"
    expect office.delete("/jobs/{ids[0]}/booking").status() == 204
    expect skip(pat, ids[0], day).text_at("error") == "not_on_day"
    expect collect(pat, ids[0], 4000, day).status() == 200
  })
}
