import server/scenarios
import ./calendar { monday, tuesday, wednesday }
import ./replies { outline }
import ./scenes { add_driver, book_at, overload, set_allowance, set_up, with_server }

test "a sheet has the stops in order, with their times and loads" with scenarios {
  with_server(() => {
    office = set_up()
    expect office.get("/days/{tuesday}/volvo").text_at("status") == "free"
    _ = book_at(office, tuesday, ["a", "b", "c"])
    day = office.get("/days/{tuesday}/volvo")
    expect outline(day) == "a:4000 ennis:0 b:4000 c:8000 ennis:0"
    expect day.text_at("stops.1.arrive") == "09:00" and day.text_at("finish") == "11:50"
  })
}

test "a driver sees only their own tanker" with scenarios {
  with_server(() => {
    office = set_up()
    (pat, sean) = (add_driver(office, "pat", "volvo"), add_driver(office, "sean", "wee"))
    _ = book_at(office, tuesday, ["a"])
    expect pat.get("/days/{tuesday}").contains("Mrs Daly")
    expect not sean.get("/days/{tuesday}").contains("Mrs Daly")
    expect sean.get("/days/{tuesday}/volvo").status() == 404
    expect office.get("/days/{tuesday}").int_at("days.size") == 2
  })
}

test "tomorrow's sheet warns of today's stuck load, and keeps its stops" with scenarios {
  with_server(() => {
    office = set_up()
    _ = book_at(office, tuesday, ["b", "b"])
    before = office.get("/days/{tuesday}/volvo")
    _ = overload(office)
    after = office.get("/days/{tuesday}/volvo")
    expect after.json_at("stops") == before.json_at("stops") and after.int_at("aboard_liters") == 0
    expect after.int_at("carried_liters") == 300
    for date in [monday, wednesday] {
      expect office.get("/days/{date}/volvo").int_at("carried_liters") == 0
    }

    _ = set_allowance(office, 8300)
    today = office.get("/days/{monday}/volvo")
    expect today.text_at("status") == "planned" and today.int_at("stops.0.liters") == 8300
    expect office.get("/days/{tuesday}/volvo").int_at("carried_liters") == 0
  })
}
