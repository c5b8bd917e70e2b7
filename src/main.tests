// These tests run the real server on a simulated network, disk and clock. Each starts on Monday
// 2027-03-01, just after 09:00.
import server/scenarios { TestClient, anonymous, as_user }

fn with_server(scene: fn()) {
  scenarios.run(main, settings: ["OWNER_NAME=owner", "OWNER_PASSWORD=owner password"], scene)
}

fn log_in(name: Str) -> TestClient {
  as_user(name)
    .with_login(anonymous().post("/login", "name={name}&password={name}+password", :form))
}

const volvo = `{"capacity_liters":9000,"min_lane_cm":300,"yard":"yard"}`

test "the office enters a tanker, and a stranger can't" with scenarios {
  with_server(() => {
    office = log_in("owner")
    expect office.put("/tankers/volvo", volvo).int_at("capacity_liters") == 9000
    expect office.put("/tankers/volvo", volvo.replace("9000", "0")).status() == 400
    expect anonymous().put("/tankers/volvo", volvo).status() == 401
  })
}

test "the fleet has a quota" with scenarios {
  with_server(() => {
    office = log_in("owner")
    for i in 0..50 { expect office.put("/tankers/t{i}", volvo).status() == 200 }
    expect office.put("/tankers/one-more", volvo).status() == 409
  })
}
