// Random days on which unlike tankers share tight allowances, and keep handing their days over.
// Each handover is judged by the sheets before and after it.
import json { Json }
import random
import server/scenarios { Reply, TestClient }
import ./audit
import ./calendar { monday, tuesday }
import ./forms { job_at, PlantForm, TankerForm }
import ./hours { clock_text }
import ./replies { Sheet, sheets_on, Stop }
import ./scenes {
  add_job, book, collect, deliver, hand_over, promise, put_plant, put_tanker, set_up, with_server,
  withdraw,
}

const tankers = ["daf", "man", "volvo", "wee"]
const places = ["ennis", "b", "c"]

data Outcome is Json { put_off: List<Text>, late: List<Text> }

fn ids(stops: [Stop]) -> List<Text> { stops.filter_map(stop => stop.job) }

fn check_outcome(outcome: Outcome, before: [Sheet], after: [Sheet]) {
  (earlier, stops) = (before.flat_map(sheet => sheet.stops), after.flat_map(sheet => sheet.stops))
  expect (ids(stops) + outcome.put_off).sorted() == ids(earlier).sorted()
  later = stops.filter(stop => {
    earlier.any(
      was => was.job == stop.job and (was.late_minutes else 0) < (stop.late_minutes else 0)
    )
  })

  expect outcome.late == ids(later)
}

fn check_sheets(before: [Sheet], after: [Sheet], from: Size, to: Size) {
  (given, spare) = (before[from].visits(), after[to])
  expect ids(after[from].stops).is_empty() and after[from].not_visited == before[from].not_visited
  expect ids(spare.stops) == ids(given).filter(id => ids(spare.stops).has(id))
  for was in given {
    expect spare.stops.any(stop => stop.job == was.job and stop.window == was.window)
      or spare.not_visited.any(left => left.job == was.job and left.window == was.window)
  }

  for at, sheet in after {
    expect sheet.reports == before[at].reports and sheet.aboard_liters == before[at].aboard_liters
  }
}

// Returns false if it's refused.
fn try_a_handover(office: TestClient, edit rng: random.Rng, date: Str) -> Bool {
  from = rng.below(4)
  to = (from + 1 + rng.below(3)) % 4
  before = sheets_on(office, date)
  reply = hand_over(office, date, tankers[from], tankers[to])
  after = sheets_on(office, date)
  has_jobs = before.map(sheet => not ids(sheet.stops).is_empty())
  if not has_jobs[from] or has_jobs[to] {
    expect reply.text_at("error") == if has_jobs[from] { "not_free" } else { "no_jobs" }
    expect after == before
    return false
  }

  outcome = json.decode<Outcome>(reply.body)
  check_outcome(outcome, before, after)
  check_sheets(before, after, from, to)
  true
}

fn any_tanker(edit rng: random.Rng) -> TankerForm {
  TankerForm {
    capacity_liters: 7000 + rng.below(3) * 1000,
    min_lane_cm: 300 + rng.below(2),
    from: clock_text(8 * 60 + rng.below(120)),
    until: clock_text(12 * 60 + rng.below(300)),
  }
}

fn any_plant(edit rng: random.Rng) -> PlantForm {
  PlantForm {
    daily_liters: 2000 + rng.below(10) * 1000,
    until: clock_text(11 * 60 + rng.below(300)),
  }
}

fn act_between_handovers(office: TestClient, edit rng: random.Rng, date: Str, now: Int) -> Reply {
  (tanker, place) = (tankers[rng.below(4)], places[rng.below(3)])
  day = "{monday}/{tanker}"
  job = add_job(office, job_at(place, 1000 + rng.below(4) * 1000, 300 + rng.below(6)))
  from = now + rng.below(120)
  window = "{clock_text(from)}-{clock_text(from + 20)}"
  match rng.below(10) {
    0 => put_plant(office, place, any_plant(edit rng))
    1 => collect(office, job, rng.below(8) * 1000, day)
    2 => deliver(office, 1000 + rng.below(4) * 1000, day)
    3 => withdraw(office, office.get("/days/{day}").int_at("reports.size"), day)
    4 | 5 => book(office, job, date)
    else => promise(office, job, window, date, tankers[rng.below(2)])
  }
}

test "a handover loses no job or window, and says just which were put off or made later"
    with scenarios {
  set_time_limit(120s)
  var rng = random.new(u64(each(0..32))), handovers = 0, auditor = audit.Auditor()
  with_server(() => {
    office = set_up()
    for name in tankers { _ = put_tanker(office, name, any_tanker(edit rng)) }
    for place in places { _ = put_plant(office, place, any_plant(edit rng)) }
    for step in 0..60 {
      (date, now) = ([monday, tuesday][rng.below(4) / 3], 9 * 60 + step * 4)
      expect act_between_handovers(office, edit rng, date, now).status() is 200 | 404 | 409
      _ = auditor.check_date(office, monday, now)
      if try_a_handover(office, edit rng, date) { handovers += 1 }
      _ = auditor.check_date(office, date, if date == monday { now } else { 0 })
      scenarios.move_clock(4m)
    }
  })

  expect handovers > 0
}
