import tasks
import server/scenarios
import ./calendar { monday, saturday, thursday, tuesday }
import ./forms { job_at, PlantForm, TankerForm }
import ./scenes { add_job, book_at, put_plant, put_tanker, set_up, with_server }

test "a booking says what it adds to the day" with scenarios {
  with_server(() => {
    office = set_up()
    id = add_job(office, job_at("a", 4000))
    first = scenes.book(office, id, tuesday)
    expect first.int_at("added_minutes") == 90 and first.text_at("arrive") == "08:20"
    expect office.get("/jobs/{id}").text_at("day.tanker") == "volvo"

    second = scenes.book(office, add_job(office, job_at("b", 4000)), tuesday)
    expect second.int_at("added_minutes") == 50 and second.int_at("unloadings") == 1
    third = scenes.book(office, add_job(office, job_at("c", 4000)), tuesday)
    expect third.int_at("added_minutes") == 90 and third.int_at("unloadings") == 2
  })
}

test "nothing is booked in the past, or on a day off" with scenarios {
  with_server(() => {
    office = set_up()
    id = add_job(office, job_at("a", 4000))
    expect scenes.book(office, id, "2027-02-26").text_at("error") == "past"
    expect scenes.book(office, id, saturday).text_at("error") == "no_fit"
    expect scenes.book(office, id, monday, "unknown").status() == 400
    expect scenes.book(office, id, monday).text_at("arrive") == "09:20"
  })
}

test "a narrow lane gets the small tanker" with scenarios {
  with_server(() => {
    office = set_up()
    id = add_job(office, job_at("a", 4000, lane_cm: 299))
    expect scenes.book(office, id, tuesday).text_at("error") == "no_fit"
    _ = put_tanker(office, "wee", TankerForm { min_lane_cm: 299 })
    expect scenes.book(office, id, tuesday, "volvo").text_at("error") == "no_fit"
    expect scenes.book(office, id, tuesday).text_at("tanker") == "wee"
  })
}

test "when two tankers want the last of an allowance at once, only one gets it" with scenarios {
  with_server(() => {
    office = set_up()
    _ = put_tanker(office, "wee")
    _ = put_plant(office, "ennis", PlantForm { daily_liters: 7999 })
    ids = [add_job(office, job_at("a", 4000)), add_job(office, job_at("b", 4000))]
    tankers = ["volvo", "wee"]
    statuses = simulate(only: [], () => {
      tasks.map_index(2, i => scenes.book(office, ids[i], tuesday, tankers[i]).status())
    })

    expect statuses.sorted() == [200, 409]
  })
}

test "each possible day is offered, cheapest first, at the cost that booking it has"
    with scenarios {
  with_server(() => {
    office = set_up()
    _ = book_at(office, thursday, ["c"])
    id = add_job(office, job_at("b", 4000))
    found = office.get("/jobs/{id}/offers")
    expect found.int_at("offers.size") == 10  // two weeks, less the weekends
    expect found.text_at("offers.0.date") == thursday
    expect found.int_at("offers.0.added_minutes") == 30
    expect found.text_at("offers.1.date") == monday
      and found.int_at("offers.1.added_minutes") == 110
    expect scenes.book(office, id, thursday).body == found.json_at("offers.0")

    // Being booked doesn't change what the job is offered, and looking doesn't unbook it.
    expect office.get("/jobs/{id}/offers").body == found.body
    expect office.get("/jobs/{id}").text_at("status") == "booked"
  })
}

test "offers say why a tanker can't do the job at all" with scenarios {
  with_server(() => {
    office = set_up()
    (id, reason) = match each(0..3) {
      0 => (add_job(office, job_at("a", 4000, lane_cm: 299)), "lane_too_narrow")
      1 => (add_job(office, job_at("a", 9001)), "tank_too_big")
      else => (add_job(office, job_at("inis-oirr", 4000)), "no_travel_time")
    }

    found = office.get("/jobs/{id}/offers")
    expect found.int_at("offers.size") == 0 and found.text_at("unsuitable.volvo") == reason
  })
}

test "offers cover the dates that are asked for, up to 31 of them" with scenarios {
  with_server(() => {
    office = set_up()
    path = "/jobs/{add_job(office, job_at("a", 4000))}/offers"
    expect office.get("{path}?from=2020-01-01&to={tuesday}").int_at("offers.size") == 2
    expect office.get("{path}?to=2027-03-31").int_at("offers.size") == 23
    expect office.get("{path}?from=2020-01-01&to=2020-01-02").int_at("offers.size") == 0
    for bad in ["to=2027-04-01", "from={tuesday}&to={monday}", "from=9999-12-31"] {
      expect office.get("{path}?{bad}").status() == 400
    }
  })
}
