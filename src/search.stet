// Decides where to break a sequence of jobs for unloading, and at which plants.
//
// It goes through the jobs in order, and keeps each way of getting that far that no other way
// beats.
// It only proposes the tasks: `plan.drive` has the last word on them.
import ./plan { breaks_no_limit, keeps_limits, Outlet, Plan, Problem, Task, Visit }
import ./retracing
import ./starts
import ./units { max_plants }

// How many ways are kept at each stage. Usually there are only a few, and the answer is exact.
// Sharing out tight allowances is a packing problem, and windows trade time against driving and
// lateness, so the ways can multiply. Then the least late are kept, and of those the earliest. An
// offer's work grows with the square of the day's jobs, so a short day can afford more.
fn usual_width(job_count: Size) -> Size { (20_000 / max(job_count * job_count, 1)).clamp(32, 256) }

// The plan with the fewest late minutes, then the soonest home, then the least driving. A job that
// doesn't fit after the ones before it is left out. Returns none if even a day with no jobs is
// impossible.
pub fn best_plan(problem: Problem, jobs: [Text], width: Size? = none) -> Plan? {
  claim if result is some(found) { keeps_limits(problem, found) }

  // The jobs are settled first, so that punctual ways can't crowd out the only one that fits a job.
  ways_kept = width else usual_width(jobs.size)
  quickest = try quickest_plan(problem, jobs, ways_kept)
  late = problem.late_minutes(quickest)
  if late == 0 { return quickest }

  var search = Search(problem, ways_kept, max_late: late - 1)
  var ways = search.set_out(has_visits: true)
  for job in quickest.jobs() { ways = search.collect(ways, job) }
  best = search.best_ending(ways, deadline: problem.shift_end) else return quickest
  plan_for(problem, search.tasks_for(best))
}

// Like `best_plan`, but it doesn't mind being late.
fn quickest_plan(problem: Problem, jobs: [Text], width: Size) -> Plan? {
  claim if result is some(found) { keeps_limits(problem, found) }

  var search = Search(problem, width)
  unloading = search.set_out(has_visits: false)
  var best = try search.best_ending(unloading, deadline: none)
  if problem.shift_end is some(shift_end) {
    var ways = search.set_out(has_visits: true)
    for job in jobs {
      further = search.collect(ways, job)
      best = search.best_ending(further, deadline: shift_end) else continue
      ways = further
    }
  }

  plan_for(problem, search.tasks_for(best))
}

// Like `best_plan`, for a day that had the plan `earlier`. The search can miss a fit, so what's
// left of that plan stands, unless the search keeps all of its jobs and does at least as well.
pub fn best_revision(problem: Problem, jobs: [Text], earlier: Plan?) -> Plan? {
  claim if result is some(found) { keeps_limits(problem, found) }

  var searched = best_plan(problem, jobs)
  kept = retracing.same_stops(problem, jobs, earlier) else return searched

  // If a job that `earlier` didn't have would displace one that it had, just its jobs stay. Their
  // windows may still call for other unloadings.
  if not has_jobs_of(searched, kept) and kept.jobs().any(job => problem.due(job) is not none) {
    searched = best_plan(problem, kept.jobs())
  }

  fresh = searched else return kept
  if not has_jobs_of(fresh, kept) { return kept }
  [fresh, kept].min_by(each => {
    (-each.jobs().size, problem.late_minutes(each), each.finish, each.driving)
  })
}

fn has_jobs_of(found: Plan?, other: Plan) -> Bool {
  found is some(plan) and Set.of(plan.jobs()).has_all(Set.of(other.jobs()))
}

// The best plan that does `new` at any point among `jobs`, which stay in their order. Returns none
// unless they all fit, and none is late by more than it's excused.
pub fn best_plan_with(problem: Problem, jobs: [Text], new: Str) -> Plan? {
  claim if result is some(found) { keeps_limits(problem, found) }

  shift_end = try problem.shift_end
  var search = Search(problem, usual_width(jobs.size + 1), max_late: 0)
  var before = search.set_out(has_visits: true), endings = List<Ending>()
  for position in 0..=jobs.size {
    var ways = search.collect(before, new)
    for job in jobs[position..] { ways = search.collect(ways, job) }
    if search.best_ending(ways, deadline: shift_end) is some(ending) { endings.push(ending) }
    if jobs.get(position) is some(job) { before = search.collect(before, job) }
  }

  // In a tie the new job goes last, so that the others keep their times.
  best = try endings.reversed().min_by(ending => (ending.finish, ending.driving))
  plan_for(problem, search.tasks_for(best))
}

// For a load that can't all be unloaded: the round of the plants that takes the most of it, and
// then is home soonest and drives least. Returns none if no plant can take any.
pub fn best_round(problem: Problem) -> Plan? {
  claim if result is some(found) { breaks_no_limit(problem, found) }

  var search = Search(problem, usual_width(0))
  ways = search.set_out(has_visits: false)
  endings = ways.kept.filter_map(at => search.ending(at))
  best = try endings.min_by(each => (search.trail[each.way].aboard, each.finish, each.driving))
  part = try problem.unloading_only(problem.aboard - search.trail[best.way].aboard)
  plan_for(part, search.tasks_for(best))
}

fn plan_for(problem: Problem, tasks: [Task]) -> Plan {
  starts.drive_when_ready(problem, tasks) else panic("the search only proposes safe plans")
}

// A position in `Problem.visits` or `Problem.outlets`.
type Move = collect(Size) | unload(Size)

// One way of getting part way through the day.
data Way {
  site: Size,
  late: Int,
  time: Int,
  driving: Int,
  aboard: Int,
  room: [i32; max_plants],  // by outlet
  last: (Size, Move)?,      // the way that this one extends, and how
}

// Whatever can follow `other` can follow this way too, and no later. A plant's room only matters up
// to what's still to be unloaded.
fn Way.beats(self, other: Way, uncollected: Int) -> Bool {
  if @site != other.site or @aboard > other.aboard { return false }
  if @late > other.late or @time > other.time or @driving > other.driving { return false }
  for outlet in 0..max_plants {
    if @room[outlet] < other.room[outlet] and @room[outlet] < @aboard + uncollected { return false }
  }

  true
}

// The ways that are kept at one stage, as positions in `Search.trail`. `uncollected` is the liters
// of the problem's visits that they haven't made.
data Ways { kept: List<Size>, uncollected: Int }

data Ending { way: Size, late: Int, finish: Int, driving: Int }

type Search {
  problem: read Problem,
  width: Size,
  max_late: Int?,  // the most late minutes that a way may have, or none if they aren't counted
  jobs: List<Text>,
  outlets: List<Outlet>,
  trail: List<Way> = [],
  first_ways: (Int, Ways)? = none,  // the last that `set_out` found, and for what time
}

fn Search.new(problem: Problem, width: Size, max_late: Int? = none) -> Search {
  require problem.outlets.size <= max_plants

  Search {
    problem,
    width,
    max_late,
    jobs: problem.visits.keys(),
    outlets: problem.outlets.values(),
  }
}

fn Search.set_out(edit self, has_visits: Bool) -> Ways {
  if @problem.aboard > @problem.capacity { return Ways { kept: [], uncollected: 0 } }
  start = starts.setting_out(@problem, has_visits)
  if @first_ways is some((time, ways)) and time == start { return ways }

  var room: [i32; max_plants] = [0; max_plants]
  for at, outlet in @outlets { room[at] = i32(outlet.room) }
  first = Way {
    site: @problem.origin,
    late: 0,
    time: start,
    driving: 0,
    aboard: @problem.aboard,
    room,
    last: none,
  }

  ways = @with_unloadings([first], @problem.visits.values().sum(visit => visit.liters))
  @first_ways = (start, ways)
  ways
}

fn Search.collect(edit self, ways: Ways, job: Str) -> Ways {
  position = @jobs.find_where(id => id == job) else panic("each job has a visit")
  (visit, due) = (@problem.visits[job], @problem.due(job))
  var visited = List<Way>()
  for from in ways.kept {
    if @after_visit(from, position, visit, due) is some(way) { visited.push(way) }
  }

  @with_unloadings(visited, ways.uncollected - visit.liters)
}

// Keeps these ways, and those that go on to a plant. A plant that can't take the whole load is full
// afterward, so there are at most as many rounds as plants.
fn Search.with_unloadings(edit self, take ways: List<Way>, uncollected: Int) -> Ways {
  var round = @keep_best(ways, uncollected), kept = List<Size>()
  while not round.is_empty() {
    kept.extend(round)
    var unloaded = List<Way>()
    for from in round {
      for outlet in 0..@outlets.size {
        if @after_unloading(from, outlet) is some(way) { unloaded.push(way) }
      }
    }

    round = @keep_best(unloaded, uncollected)
  }

  Ways { kept, uncollected }
}

fn Search.keep_best(edit self, take ways: List<Way>, uncollected: Int) -> List<Size> {
  var order = List.filled_by(ways.size, at => at), kept = List<Size>()
  order.sort_by(at => (ways[at].late, ways[at].time, ways[at].driving, ways[at].aboard))
  for at in order {
    if kept.size == @width { break }
    if kept.any(other => @trail[other].beats(ways[at], uncollected)) { continue }
    kept.push(@trail.size)
    @trail.push(ways[at])
  }

  kept
}

fn Search.after_visit(self, from: Size, position: Size, visit: Visit, due: Int?) -> Way? {
  way = @trail[from]
  if visit.lane_cm < @problem.min_lane_cm { return none }
  if way.aboard + visit.liters > @problem.capacity { return none }
  leg = try @problem.travel[way.site][visit.site]
  begin = visit.first_start(way.time + leg)
  time = begin + visit.minutes
  if time > try @problem.shift_end { return none }
  var late = way.late
  if due is some(latest) and @max_late is some(most) {
    late += max(begin - latest, 0)
    if late > most { return none }
  }

  Way {
    site: visit.site,
    late,
    time,
    driving: way.driving + leg,
    aboard: way.aboard + visit.liters,
    room: way.room,
    last: (from, :collect(position)),
  }
}

fn Search.after_unloading(self, from: Size, position: Size) -> Way? {
  way = @trail[from]
  outlet = @outlets[position]
  liters = min(way.aboard, Int(way.room[position]))
  if liters == 0 { return none }
  leg = try @problem.travel[way.site][outlet.site]
  begin = try outlet.first_start(way.time + leg)
  var room = way.room
  room[position] -= i32(liters)
  Way {
    site: outlet.site,
    late: way.late,
    time: begin + outlet.minutes,
    driving: way.driving + leg,
    aboard: way.aboard - liters,
    room,
    last: (from, :unload(position)),
  }
}

// The best of the ways that can go home empty from here.
fn Search.best_ending(self, ways: Ways, deadline: Int?) -> Ending? {
  endings = ways.kept.filter_map(at => {
    ending = try @ending(at)
    if @trail[at].aboard > 0 or (deadline is some(end) and ending.finish > end) { return none }
    ending
  })

  endings.min_by(ending => (ending.late, ending.finish, ending.driving))
}

fn Search.ending(self, at: Size) -> Ending? {
  way = @trail[at]
  leg = try @problem.travel[way.site][@problem.yard]
  Ending { way: at, late: way.late, finish: way.time + leg, driving: way.driving + leg }
}

fn Search.tasks_for(self, ending: Ending) -> List<Task> {
  var tasks = List<Task>(), at = ending.way
  plants = @problem.outlets.keys()
  while @trail[at].last is some((previous, move)) {
    tasks.push(match move {
      :collect(position) => :collect(@jobs[position])
      :unload(position) => :unload(plants[position])
    })

    at = previous
  }

  tasks.reverse()
  tasks
}
