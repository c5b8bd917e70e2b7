// A load that's aboard takes allowance from other tankers' jobs, but no more than it has to.
import json
import server/scenarios { TestClient }
import ./afternoon { book, load, put_off, put_plant, put_road, times }
import ./scenes { with_server }

test "a cut that two loads need room for only puts off the job that doesn't fit" with scenarios {
  with_server(() => {
    office = afternoon.set_up(["daf", "man", "volvo"], 30_000)
    for tanker in ["daf", "man"] { _ = load(office, tanker, 5000) }
    ids = [book(office, "volvo", 6000), book(office, "volvo", 5000)]
    expect put_plant(office, "ennis", 15_000).json_at("put_off") == json.encode(ids[..1])
    expect times(office, "volvo", ids) == "B 14:00, ennis 14:50, home 15:20"
    for tanker in ["daf", "man"] { expect times(office, tanker) == "ennis 13:50, home 14:20" }
  })
}

// A tanker at inagh can get to gort before it closes, and one at kilkee can't.
fn add_gort(office: TestClient, liters: Int) {
  _ = put_plant(office, "gort", liters, closes: "15:10")
  put_road(office, "gort", "inagh", 25)
  put_road(office, "kilkee", "ennis", 60)
}

test "a job isn't put off for a load that's going to another plant" with scenarios {
  first = each("daf", "volvo")
  with_server(() => {
    office = afternoon.set_up([first, "man", "scania"])
    add_gort(office, 5000)
    ids = [book(office, first, 6000), book(office, first, 6000)]
    _ = load(office, "man", 4000)
    _ = book(office, "man", 1000)
    _ = load(office, "scania", 6000, "kilkee")
    expect put_off(office) == ids[1..]
  })
}

test "a job isn't put off for a load that then turns out to be stuck" with scenarios {
  with_server(() => {
    office = afternoon.set_up(["daf", "man", "volvo"], 4000)
    _ = load(office, "daf", 4000)
    _ = put_plant(office, "gort", 3000)
    put_road(office, "gort", "ennis", 15)
    _ = book(office, "volvo", 3000)
    expect load(office, "man", 4000).text_at("status") == "stuck"
    _ = afternoon.deliver(office, "man", 1000, "13:30")
    expect put_off(office).is_empty()
  })
}
