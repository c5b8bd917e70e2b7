import tasks
import server/scenarios
import ./scenes { add_job, ennis, monday, set_up, tuesday, volvo, with_server }

test "a booking says what it adds to the day" with scenarios {
  with_server(() => {
    office = set_up()
    id = add_job(office, "a", 4000)
    first = scenes.book(office, id, tuesday)
    expect first.int_at("added_minutes") == 90 and first.text_at("arrive") == "08:20"
    expect office.get("/jobs/{id}").text_at("day.tanker") == "volvo"

    second = scenes.book(office, add_job(office, "b", 4000), tuesday)
    expect second.int_at("added_minutes") == 50 and second.int_at("unloadings") == 1
    third = scenes.book(office, add_job(office, "c", 4000), tuesday)
    expect third.int_at("added_minutes") == 90 and third.int_at("unloadings") == 2
  })
}

test "nothing is booked in the past, or on a day off" with scenarios {
  with_server(() => {
    office = set_up()
    id = add_job(office, "a", 4000)
    expect scenes.book(office, id, "2027-02-26").text_at("error") == "past"
    expect scenes.book(office, id, "2027-03-06").text_at("error") == "no_fit"
    expect scenes.book(office, id, monday, "unknown").status() == 400
    expect scenes.book(office, id, monday).text_at("arrive") == "09:20"
  })
}

test "a narrow lane gets the small tanker" with scenarios {
  with_server(() => {
    office = set_up()
    id = add_job(office, "a", 4000, lane_cm: 299)
    expect scenes.book(office, id, tuesday).text_at("error") == "no_fit"
    expect office.put("/tankers/wee", volvo.replace(":300", ":299")).status() == 200
    expect scenes.book(office, id, tuesday, "volvo").text_at("error") == "no_fit"
    expect scenes.book(office, id, tuesday).text_at("tanker") == "wee"
  })
}

test "when two tankers want the last of an allowance at once, only one gets it" with scenarios {
  with_server(() => {
    office = set_up()
    expect office.put("/tankers/wee", volvo).status() == 200
    expect office.put("/plants/ennis", ennis.replace("30000", "7999")).status() == 200
    ids = [add_job(office, "a", 4000), add_job(office, "b", 4000)]
    tankers = ["volvo", "wee"]
    statuses = simulate(only: [], () => {
      tasks.map_index(2, i => scenes.book(office, ids[i], tuesday, tankers[i]).status())
    })

    expect statuses.sorted() == [200, 409]
  })
}
