import server/scenarios
import ./scenes { log_in, with_server }

test "a travel time is the same both ways, and a null removes it" with scenarios {
  with_server(() => {
    office = log_in("owner")
    expect office.patch("/travel/yard", `{"travel_minutes":{"ennis":15,"inagh":20}}`).status()
      == 200
    expect office.patch("/travel/ennis", `{"travel_minutes":{"yard":18}}`).status() == 200
    expect office.patch("/travel/inagh", `{"travel_minutes":{"yard":null}}`).status() == 200
    expect office.get("/travel").json_at("roads") == `[{"from":"ennis","to":"yard","minutes":18}]`

    for bad in [`{"yard":5}`, `{"Ennis":5}`, `{"ennis":-1}`] {
      expect office.patch("/travel/yard", "\{\"travel_minutes\":{bad}}").status() == 400
    }
  })
}
