import server/scenarios
import ./scenes { outline, set_up, tuesday, with_server }

test "a sheet has the stops in order, with their times and loads" with scenarios {
  with_server(() => {
    office = set_up()
    expect office.get("/days/{tuesday}/volvo").text_at("status") == "free"
    _ = scenes.book_at(office, tuesday, ["a", "b", "c"])
    day = office.get("/days/{tuesday}/volvo")
    expect outline(day) == "a:4000 ennis:0 b:4000 c:8000 ennis:0"
    expect day.text_at("stops.1.arrive") == "09:00" and day.text_at("finish") == "11:50"
  })
}

test "a driver sees only their own tanker" with scenarios {
  with_server(() => {
    office = set_up()
    (pat, sean) =
      (scenes.add_driver(office, "pat", "volvo"), scenes.add_driver(office, "sean", "wee"))
    _ = scenes.book_at(office, tuesday, ["a"])
    expect pat.get("/days/{tuesday}").contains("Mrs Daly")
    expect not sean.get("/days/{tuesday}").contains("Mrs Daly")
    expect sean.get("/days/{tuesday}/volvo").status() == 404
    expect office.get("/days/{tuesday}").int_at("days.size") == 2
  })
}
