// A load that's aboard takes allowance from other tankers' jobs, but no more than it has to.
import json
import random
import server/scenarios { Reply, TestClient }
import ./afternoon { add_gort_and_kilkee, at_inagh, daily_plant, set_up_afternoon, times }
import ./calendar { today, yesterday }
import ./forms { job_at }
import ./replies { put_off, Sheet, sheets_on }
import ./scenes {
  accepted, add_job, book, book_new, collect, deliver, load, put_plant, put_road, with_server,
}

test "a cut that two loads need room for only puts off the job that doesn't fit" with scenarios {
  with_server(() => {
    office = set_up_afternoon(["daf", "man", "volvo"], 30_000)
    for tanker in ["daf", "man"] { _ = load(office, at_inagh(5000), "{today}/{tanker}") }
    ids = [
      book_new(office, at_inagh(6000), today, "volvo"),
      book_new(office, at_inagh(5000), today, "volvo"),
    ]
    expect put_plant(office, "ennis", daily_plant(15_000)).json_at("put_off")
      == json.encode(ids[..1])
    expect times(office, "volvo", ids) == "B 14:00, ennis 14:50, home 15:20"
    for tanker in ["daf", "man"] { expect times(office, tanker) == "ennis 13:50, home 14:20" }
  })
}

test "a job isn't put off for a load that's going to another plant" with scenarios {
  first = each("daf", "volvo")
  with_server(() => {
    office = set_up_afternoon([first, "man", "scania"])
    add_gort_and_kilkee(office, 5000)
    ids = [
      book_new(office, at_inagh(6000), today, first),
      book_new(office, at_inagh(6000), today, first),
    ]
    _ = load(office, at_inagh(), "{today}/man")
    _ = book_new(office, at_inagh(1000), today, "man")
    _ = load(office, job_at("kilkee", 6000), "{today}/scania")
    expect put_off(office) == ids[1..]
  })
}

test "a job isn't put off for a load that then turns out to be stuck" with scenarios {
  with_server(() => {
    office = set_up_afternoon(["daf", "man", "volvo"], 4000)
    _ = load(office, at_inagh(), "{today}/daf")
    _ = put_plant(office, "gort", daily_plant(3000))
    _ = put_road(office, "gort", "ennis", 15)
    _ = book_new(office, at_inagh(3000), today, "volvo")
    expect load(office, at_inagh(), "{today}/man").text_at("status") == "stuck"
    _ = accepted(deliver(office, 1000, "{today}/man", at: "13:30"))
    expect put_off(office).is_empty()
  })
}

test "of two overnight loads that need the same room, one gets it" with scenarios {
  with_server(() => {
    office = set_up_afternoon(["daf", "man", "volvo"], 9000)
    _ = book_new(office, at_inagh(5000), today, "daf")
    for tanker in ["man", "volvo"] { _ = book_new(office, at_inagh(1000), today, tanker) }

    for tanker in ["man", "volvo"] {
      _ = load(office, at_inagh(7000), "{yesterday}/{tanker}", at: "15:00")
    }

    expect sheets_on(office, today).count(sheet => sheet.status == "stuck") == 1
  })
}

// The `plants` are open long enough for any of these days, and allow `allowance` between them. So a
// job fits if its liters do, beside the deliveries and every other plan that ends empty.
fn expect_none_lost_that_fit(before: [Sheet], after: [Sheet], plants: [Text], allowance: Int) {
  taken = after.map(sheet => {
    if sheet.status == "stuck" { 0 } else { plants.sum(plant => sheet.planned_for(plant)) }
  })

  deliveries = after
    .flat_map(sheet => sheet.reports)
    .filter(report => { report.plant is some(plant) and plants.has(plant) })

  free = allowance - taken.sum() - deliveries.sum(report => report.liters)
  for at, sheet in after {
    var needed = sheet.aboard_liters
    for visit in before[at].visits() {
      if sheet.stops.any(stop => stop.job == visit.job and stop.liters == visit.liters) {
        needed += visit.liters
      } else {
        expect needed + visit.liters > free + taken[at]
      }
    }
  }
}

const tankers = ["daf", "man", "scania", "volvo"]

fn load_some(office: TestClient, edit rng: random.Rng, tanker: Str) -> Reply {
  id = add_job(office, job_at(["inagh", "kilkee"][rng.below(2)], 1))
  collect(office, id, 1000 * (1 + rng.below(6)), "{today}/{tanker}")
}

test "no cut, load or delivery leaves a job put off that fits after the ones before it"
    with scenarios {
  set_time_limit(120s)
  var rng = random.new(u64(each(0..60)))
  with_server(() => {
    var ennis = 30_000
    office = set_up_afternoon(tankers, ennis)
    (gort, is_open_late) = (1000 * rng.below(8), rng.below(2) == 0)
    add_gort_and_kilkee(office, gort)
    if is_open_late { _ = put_plant(office, "gort", daily_plant(gort)) }
    plants: List<Text> = if is_open_late { ["ennis", "gort"] } else { ["ennis"] }
    for _ in 0..16 {
      for _ in 0..3 {
        id = add_job(office, at_inagh(1000 * (1 + rng.below(6))))
        expect book(office, id, today, tankers[rng.below(4)]).status() is 200 | 409
      }

      (before, tanker) = (sheets_on(office, today), tankers[rng.below(4)])
      reply = match rng.below(6) {
        0 | 1 => {
          ennis = 1000 * (8 + rng.below(24))
          put_plant(office, "ennis", daily_plant(ennis))
        }
        2 => deliver(office, 1000 * (1 + rng.below(4)), "{today}/{tanker}")
        else => load_some(office, edit rng, tanker)
      }

      expect reply.status() is 200 | 409
      allowance = ennis + if is_open_late { gort } else { 0 }
      expect_none_lost_that_fit(before, sheets_on(office, today), plants, allowance)
    }
  })
}
