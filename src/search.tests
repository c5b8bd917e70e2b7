import random
import ./hours { Window }
import ./retracing { same_round }
import ./samples { along_a_road, house, plant, three_houses }
import ./starts { drive_when_ready }

const abc: List<Text> = ["a", "b", "c"]

// As in "a near:4000 b".
fn summary(found: Plan?) -> Text {
  planned = found else return "impossible"
  words: List<Text> = planned.stops.map(stop => match stop.task {
    :collect(job) => job
    :unload(name) => "{name}:{stop.liters}"
  })

  words.join(" ")
}

test "it unloads early when that's quicker than filling up first" {
  expect summary(best_plan(three_houses(), abc)) == "a near:4000 b c near:8000"
}

test "it goes to a further plant when the near one is closed or has had its allowance" {
  var problem = three_houses()
  problem.travel = along_a_road([0, 10, 20, 30, 40, 90])
  problem.outlets["far"] = plant(5, 30_000)
  problem.outlets["near"] = plant(1, 4000)
  expect summary(best_plan(problem, abc)) == "a b far:8000 c near:4000"
  problem.outlets["near"] = plant(1, 30_000, until_hour: 9)
  expect summary(best_plan(problem, ["a"])) == "a far:4000"
}

test "a load that no one plant can take is shared between two" {
  var problem = Problem { ..three_houses(), aboard: 5000, origin: 4 }
  problem.outlets = Map.of_pairs([("near", plant(1, 3000)), ("other", plant(2, 2000))])
  expect summary(best_plan(problem, [])) == "other:2000 near:3000"
  problem.aboard = 5001
  expect summary(best_plan(problem, [])) == "impossible"
}

test "a tanker that starts overfull has no plan" {
  problem = Problem { ..three_houses(), aboard: 9001 }
  expect best_plan(problem, abc) is none and best_plan_with(problem, ["a"], "b") is none
}

test "a job that doesn't fit is left out, and those after it are kept" {
  var problem = three_houses()
  problem.visits["b"].lane_cm = 299
  expect summary(best_plan(problem, abc)) == "a c near:8000"
  problem.visits["b"] = house(3, 9001)
  expect summary(best_plan(problem, abc)) == "a c near:8000"
  expect summary(best_plan(Problem { ..three_houses(), shift_end: 600 }, abc)) == "a near:4000"
}

// The quickest plan gets to b at 09:40 and c at 10:20. The other gets there at 09:00 and 10:40.
fn due_at(b: Int, c: Int) -> Problem {
  var problem = three_houses()
  problem.visits["b"].window = Window { from: 0, until: b }
  problem.visits["c"].window = Window { from: 0, until: c }
  problem
}

test "a longer day is chosen just if it has fewer late minutes in all" {
  expect summary(best_plan(due_at(b: 570, c: 631), abc)) == "a b near:8000 c near:4000"
  expect summary(best_plan(due_at(b: 570, c: 630), abc)) == "a near:4000 b c near:8000"
}

test "a revision is the least late, even if a job that would displace another is left out" {
  var problem = due_at(b: 570, c: 700)
  problem.visits["long"] = Visit { ..house(2, 4000), minutes: 400 }
  jobs = each(abc, [Text("long")] + abc)
  earlier = each(best_plan(three_houses(), abc), best_plan(problem, abc))
  expect summary(best_revision(problem, jobs, earlier)) == "a b near:8000 c near:4000"
}

// A small day in which every limit may bind. Volumes are in thousands of liters, and sites are on a
// grid of streets.
fn random_day(seed: u64) -> Problem {
  var rng = random.new(seed)
  corners = List.filled_by(9, _ => (rng.below(5) * 7, rng.below(5) * 7))
  var problem = Problem {
    ..three_houses(),
    aboard: rng.below(3) * 4000,
    origin: 8,
    shift_end: 600 + rng.below(8) * 60,
    visits: Map(),
    outlets: Map(),
    travel: corners.map(a => corners.map(b => some((a.0 - b.0).abs() + (a.1 - b.1).abs()))),
  }

  for at in 0..rng.below(5) {
    problem.visits["job{at}"] = Visit {
      ..house(1 + at, 1000 + rng.below(7) * 1000),
      lane_cm: 299 + rng.below(12),
    }
  }

  for at in 0..=rng.below(3) {
    var outlet = plant(5 + at, rng.below(20) * 1000, 8 + rng.below(2), 10 + rng.below(3))
    if rng.below(2) == 0 {
      outlet.windows.push(Window { from: 13 * 60, until: 14 * 60 })
    }

    problem.outlets["plant{at}"] = outlet
  }

  problem.shift_start += rng.below(3) * 40 - 40
  problem
}

// The same day, with windows for most of its jobs. They tend to be in the jobs' order.
fn promised_day(seed: u64) -> Problem {
  var problem = random_day(seed), rng = random.new(~seed), from = 8 * 60
  for job in problem.visits.keys() {
    from += rng.below(80) - 10
    if rng.below(4) > 0 {
      problem.visits[job].window = Window { from, until: from + 1 + rng.below(60) }
    }
  }

  problem
}

data Position {
  site: Size,
  time: Int,
  driving: Int,
  aboard: Int,
  room: Map<Text, Int>,
  late: Map<Text, Int> = Map(),  // by job
}

data Outcome { late: Map<Text, Int>, finish: Int, driving: Int }

// The model tries everything that a driver could do next.
fn every_ending(problem: Problem, jobs: [Text], here: Position) -> List<Outcome> {
  var endings = List<Outcome>()
  legs = problem.travel[here.site].map(leg => leg else panic("the streets are joined"))
  if jobs.is_empty() and here.aboard == 0 {
    (finish, driving) = (here.time + legs[problem.yard], here.driving + legs[problem.yard])
    endings.push(Outcome { late: here.late, finish, driving })
  }

  if jobs.first() is some(job) {
    Visit { site, liters, lane_cm, minutes, window } = problem.visits[job]
    if lane_cm >= problem.min_lane_cm and here.aboard + liters <= problem.capacity {
      var begin = here.time + legs[site]
      if window is some(promised) and begin < promised.from { begin = promised.from }
      (time, driving) = (begin + minutes, here.driving + legs[site])
      var next = Position { ..here, site, time, driving, aboard: here.aboard + liters }
      if window?.until is some(until) and begin > until { next.late[job] = begin - until }
      endings.append(every_ending(problem, jobs[1..], next))
    }
  }

  for name, outlet in problem.outlets {
    liters = min(here.aboard, here.room[name])
    for window in outlet.windows {
      time = max(here.time + legs[outlet.site], window.from) + outlet.minutes
      if liters == 0 or time > window.until { continue }
      var next = Position { ..here, site: outlet.site, time, aboard: here.aboard - liters }
      next.driving += legs[outlet.site]
      next.room[name] -= liters
      endings.append(every_ending(problem, jobs, next))
    }
  }

  endings
}

fn setting_out(problem: Problem) -> Position {
  room = Map.of_pairs(problem.outlets.map((name, outlet) => (name, Int(outlet.room))))
  Position { site: problem.origin, time: problem.start, driving: 0, aboard: problem.aboard, room }
}

fn every_day(problem: Problem, jobs: [Text]) -> List<Outcome> {
  var first = setting_out(problem)
  if not jobs.is_empty() and first.time < problem.shift_start { first.time = problem.shift_start }
  every_ending(problem, jobs, first)
    .filter(ending => jobs.is_empty() or (problem.shift_end is some(end) and ending.finish <= end))
}

fn model_best(problem: Problem, jobs: [Text]) -> (Int, Int, Int)? {
  every_day(problem, jobs).map(day => (day.late.values().sum(), day.finish, day.driving)).min()
}

fn cost(problem: Problem, found: Plan) -> (Int, Int, Int) {
  (problem.late_minutes(found), found.finish, found.driving)
}

test "the search agrees with trying everything" (seed: u64) {
  problem = each(random_day(seed), promised_day(seed))
  var fitting = List<Text>()
  for job in problem.visits.keys() {
    if model_best(problem, fitting + [job]) is not none { fitting.push(job) }
  }

  found = best_plan(problem, problem.visits.keys())
  expect found.map(best => cost(problem, best)) == model_best(problem, fitting)
  if found is some(best) { expect best.jobs() == fitting }
}

test "a new job goes at the best of all its positions that make nobody later" (seed: u64) {
  var problem = each(random_day(seed), promised_day(seed))
  var jobs = problem.visits.keys(), rng = random.new(seed)
  new = jobs.pop() else return
  for job in jobs { problem.excused[job] = rng.below(3) * 40 }
  var endings = List<(Int, Int)>()
  for at in 0..=jobs.size {
    for day in every_day(problem, jobs[..at] + [new] + jobs[at..]) {
      if day.late.all((job, minutes) => job != new and minutes <= problem.excused[job]) {
        endings.push((day.finish, day.driving))
      }
    }
  }

  found = best_plan_with(problem, jobs, new)
  expect found.map(best => (best.finish, best.driving)) == endings.min()
  if found is some(best) {
    expect best.jobs().filter(job => job != new) == jobs and best.jobs().size == jobs.size + 1
  }
}

test "a search that has to drop ways still gives a safe plan, and never beats the model" (
  seed: u64,
) {
  problem = each(random_day(seed), promised_day(seed))
  narrow = best_plan(problem, problem.visits.keys(), width: 1) else return
  expect drive_when_ready(problem, narrow.tasks()) == narrow
  expect model_best(problem, narrow.jobs()) is some(best) and best <= cost(problem, narrow)
}

test "even in a narrow search, which jobs stay doesn't depend on when their windows end" (
  seed: u64,
) {
  (problem, width) = (promised_day(seed), each(1, 2))
  var relaxed = copy problem
  jobs = problem.visits.keys()
  for job in jobs {
    if edit relaxed.visits[job].window is some(window) { window.until = 24 * 60 }
  }

  expect best_plan(problem, jobs, width)?.jobs() == best_plan(relaxed, jobs, width)?.jobs()
}

// The model tries every order of every choice of plants, and returns each (liters left, finish,
// driving).
fn every_round(problem: Problem, here: Position) -> List<(Int, Int, Int)> {
  legs = problem.travel[here.site].map(leg => leg else panic("the streets are joined"))
  home = legs[problem.yard]
  var rounds: List<(Int, Int, Int)> = [(here.aboard, here.time + home, here.driving + home)]
  for name, outlet in problem.outlets {
    liters = min(here.aboard, here.room[name])
    for window in outlet.windows {
      time = max(here.time + legs[outlet.site], window.from) + outlet.minutes
      if liters == 0 or time > window.until { continue }
      var next = Position { ..here, site: outlet.site, time, aboard: here.aboard - liters }
      next.driving += legs[outlet.site]
      next.room[name] = 0
      rounds.append(every_round(problem, next))
    }
  }

  rounds
}

test "the round of up to five plants agrees with trying everything" (seed: u64) {
  var rng = random.new(seed)
  var problem = Problem { ..random_day(seed), aboard: 9000, visits: Map(), outlets: Map() }
  for at in 0..=rng.below(5) {
    opens = 8 + rng.below(2)
    problem.outlets["plant{at}"] = plant(1 + at, rng.below(4) * 1000, opens, opens + rng.below(4))
  }

  best = every_round(problem, setting_out(problem)).filter(round => round.0 < 9000).min()
  found = best_round(problem)
  expect found.map(it => (9000 - it.stops.sum(stop => stop.liters), it.finish, it.driving)) == best
  expect same_round(problem, found) == found
}

test "a round takes what its plants now have room for, unless it's held to its earlier shares" {
  var problem = Problem { ..three_houses(), aboard: 6000, origin: 4 }
  problem.outlets = Map.of_pairs([("near", plant(1, 3000)), ("other", plant(2, 2000))])
  earlier = best_round(problem) else panic("the plants have room")
  problem.outlets["near"].room = 3500
  expect summary(same_round(problem, earlier)) == "other:2000 near:3500"
  problem.outlets["other"].room = 0
  expect summary(same_round(problem, earlier, :no_more_than_before)) == "near:3000"
  problem.travel[1][problem.yard] = none
  expect best_round(problem) is none
}
