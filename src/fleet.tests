import server/scenarios { anonymous }
import ./scenes { log_in, with_server }

const volvo = `{"capacity_liters":9000,"min_lane_cm":300,"yard":"yard"}`

test "the office enters a tanker, and a stranger can't" with scenarios {
  with_server(() => {
    office = log_in("owner")
    expect office.put("/tankers/volvo", volvo).int_at("capacity_liters") == 9000
    expect office.put("/tankers/volvo", volvo.replace("9000", "0")).status() == 400
    expect anonymous().put("/tankers/volvo", volvo).status() == 401
  })
}

test "the fleet has a quota" with scenarios {
  with_server(() => {
    office = log_in("owner")
    for i in 0..50 { expect office.put("/tankers/t{i}", volvo).status() == 200 }
    expect office.put("/tankers/one-more", volvo).status() == 409
  })
}
