// Keeps an earlier plan, which a driver may have seen, with its times and liters brought up to
// date.
// There are just two choices to make:
//
// - `same_stops` has to end empty, and `same_round` is for a stuck tanker, which needn't.
// - `Amounts` says how much each stop unloads.
//
// These only work the plan out. `revisions.keep_stops` and `rounds.keep_round` also store it.
import ./plan { breaks_no_limit, keeps_limits, Plan, Problem, Task }
import ./starts

// The second leaves alone any room that has come free, for another tanker to use.
pub type Amounts = most_that_fits | no_more_than_before

// The stops of `earlier` that `jobs` still need. Returns none if they can't be made.
pub fn same_stops(
  problem: Problem,
  jobs: [Text],
  earlier: Plan?,
  amounts: Amounts = :most_that_fits,
) -> Plan? {
  claim if result is some(found) { keeps_limits(problem, found) }

  plan = try earlier
  if amounts is :most_that_fits and retrace(problem, jobs, plan, amounts) is some(found) {
    return found
  }

  // Unloading the most can fail where this doesn't. A plan that made room for a withdrawal may be
  // saving a plant's room for a later stop there.
  retrace(problem, jobs, plan, :no_more_than_before)
}

// A round of the plants that `earlier` went to. Returns none if it can't be made, or they can take
// nothing.
pub fn same_round(problem: Problem, earlier: Plan?, amounts: Amounts = :most_that_fits) -> Plan? {
  claim if result is some(found) { breaks_no_limit(problem, found) }

  round = try earlier
  match amounts {
    :most_that_fits => fill_plants_of(problem, round)
    :no_more_than_before => fill_plants_of(problem.within_shares_of(round), round)
  }
}

fn fill_plants_of(problem: Problem, round: Plan) -> Plan? {
  claim if result is some(found) { breaks_no_limit(problem, found) }

  tasks = round.tasks()
  room =
    problem.outlets.map((name, outlet) => if tasks.has(:unload(name)) { outlet.room } else { 0 })
  same_stops(try problem.unloading_only(min(problem.aboard, room.sum())), [], round)
}

fn retrace(problem: Problem, jobs: [Text], earlier: Plan, amounts: Amounts) -> Plan? {
  claim if result is some(found) { keeps_limits(problem, found) }

  var tasks = List<Task>(), aboard: Int = problem.aboard, room = Map<Text, Int>()
  var caps = Map<Int, Int>()
  for stop in earlier.stops {
    match stop.task {
      :collect(job) => {
        if not jobs.has(job) { continue }
        aboard += problem.visits[job].liters
      }
      :unload(plant) => {
        edit left = room.get_or_insert(plant, try problem.outlets.get(plant)?.room)
        liters = match amounts {
          :most_that_fits => min(aboard, left)
          :no_more_than_before => min(aboard, min(left, stop.liters))
        }

        if liters == 0 { continue }
        caps[tasks.size] = liters
        aboard -= liters
        left -= liters
      }
    }

    tasks.push(stop.task)
  }

  starts.drive_when_ready(Problem { ..problem, caps }, tasks)
}
