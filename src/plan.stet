// What makes a tanker's plan a safe one. Every plan comes from `drive`, which follows a proposed
// list of tasks and refuses it if it breaks a rule.
import ./hours { Minute, Window }
import ./units { Allowance, Centimeters, Liters, Minutes, SomeLiters }

pub data Visit {
  site: Size,  // a row or a column of `Problem.travel`
  liters: SomeLiters,
  lane_cm: Centimeters,
  minutes: Minutes,
  window: Window? = none,  // when it was promised to begin
}

// A tanker that's early waits at the job.
pub fn Visit.first_start(self, arrive: Int) -> Int { max(arrive, @window?.from else 0) }

// A plant on one day. `room` is the part of its allowance that's left for this tanker.
pub data Outlet { site: Size, room: Allowance, windows: List<Window>, minutes: Minutes }

// The rest of one tanker's day.
pub data Problem {
  capacity: SomeLiters,
  min_lane_cm: Centimeters,
  aboard: Liters,
  origin: Size,
  yard: Size,
  start: Minute,
  shift_start: Minute,
  shift_end: Minute?,          // none on a day off
  visits: Map<Text, Visit>,    // by the job's id
  outlets: Map<Text, Outlet>,  // by the plant's name
  travel: List<List<Minutes?>>,
  excused: Map<Text, Int> = Map(),  // the late minutes that don't count, by the job's id
  caps: Map<Int, Int> = Map(),      // the most that's to be unloaded at a stop, by its position
}

pub fn Problem.rooms(self) -> Map<Text, Int> {
  Map.of_pairs(@outlets.map((name, outlet) => (name, Int(outlet.room))))
}

// The problem as it would be if the plants had this much room. Any that isn't listed has none.
pub fn Problem.with_rooms(self, rooms: Map<Text, Int>) -> Problem {
  var changed = copy self
  for name, _ in @outlets { changed.outlets[name].room = rooms.get(name) else 0 }
  changed
}

// The time after which the job's visit counts as late.
pub fn Problem.due(self, job: Str) -> Int? {
  window = try @visits[job].window
  window.until + (@excused.get(job) else 0)
}

pub fn Problem.late_minutes(self, plan: Plan) -> Int {
  plan.stops.sum(stop => {
    if stop.task is :collect(job) and @due(job) is some(due) { max(stop.begin - due, 0) } else { 0 }
  })
}

// The problem of unloading just `liters`, while the rest of the load stays aboard. Returns none if
// that's nothing, or if the rest would fill the tanker.
pub fn Problem.unloading_only(self, liters: Int) -> Problem? {
  require liters <= @aboard
  claim if result is some(part) { is_stricter(part, self) }

  capacity = try SomeLiters.of(@capacity - (@aboard - liters))
  Problem { ..self, capacity, aboard: try SomeLiters.of(liters) }
}

// The problem in which no plant takes more than `earlier` sent it.
pub fn Problem.within_shares_of(self, earlier: Plan) -> Problem {
  claim is_stricter(result, self)

  var outlets = Map<Text, Outlet>()
  for name, outlet in @outlets {
    invariant every known, kept in outlets {
      @outlets.get(known) is some(whole)
        and kept.room <= whole.room
        and identical(kept, Outlet { ..whole, room: kept.room })
    }

    share = earlier.stops.sum(stop => stop.liters_for(name))
    outlets[name] = Outlet { ..outlet, room: min(outlet.room, share) }
  }

  Problem { ..self, outlets }
}

pub type Task = collect(job: Text) | unload(plant: Text)

// `begin` is later than `arrive` if the tanker waits for a plant or a visit's window to open.
pub data Stop { task: Task, liters: SomeLiters, arrive: Minute, begin: Minute, leave: Minute }

// `finish` is when the tanker is back in the yard, and `driving` is in minutes.
pub data Plan { start: Minute, stops: List<Stop>, finish: Minute, driving: Int }

pub fn Plan.tasks(self) -> List<Task> { @stops.map(stop => stop.task) }

pub fn Stop.job(self) -> Text? {
  if @task is :collect(job) { job } else { none }
}

pub fn Plan.jobs(self) -> List<Text> {
  claim every stop in @stops {
    if stop.task is :collect(id) { result.has(id) }
  }

  claim every id in result {
    any stop in @stops { stop.task == :collect(id) }
  }

  @stops.filter_map(stop => stop.job())
}

// What the stop does to the load.
pub fn Stop.change(self) -> Int {
  if @task is :collect(_) { @liters } else { -@liters }
}

pub fn Plan.change(self) -> Int { @stops.sum(stop => stop.change()) }

pub fn Stop.liters_for(self, plant: Str) -> Liters {
  if @task is :unload(name) and name == plant { @liters } else { 0 }
}

// The first time from `arrive` on at which the whole unloading fits in the opening hours.
pub fn Outlet.first_start(self, arrive: Int) -> Minute? {
  claim if result is some(start) {
    arrive <= start and any window in @windows { window.from <= start <= window.until - @minutes }
  }

  claim every window in @windows {
    if max(arrive, window.from) + @minutes <= window.until {
      result is some(start) and start <= max(arrive, window.from)
    }
  }

  var first: Minute? = none
  for window in @windows {
    begin = max(arrive, window.from)
    if begin <= window.until - @minutes { first = min(begin, first else begin) }
  }

  first
}

// Each unloading is of as much as the plant will take, up to any cap. A plan that only gets rid of
// the load may be outside the shift, since the load has to go somewhere.
pub fn drive(problem: Problem, tasks: [Task]) -> Plan? {
  claim if result is some(plan) { plan.stops.map(stop => stop.task) == tasks }
  claim if result is some(plan) { keeps_limits(problem, plan) }
  claim if result is some(plan) and tasks.any(task => task is :collect(_)) {
    problem.shift_end is some(end) and plan.finish <= end
  }

  // Each arrival is one trip after the last departure, and so is the return to the yard.
  claim if result is some(plan) {
    plan.start == problem.start and every at, stop in plan.stops {
      spare_minutes(problem, plan.stops[..at], place_of(problem, stop.task), stop.arrive) == 0
    }
  }

  claim if result is some(plan) {
    spare_minutes(problem, plan.stops, problem.yard, plan.finish) == 0
  }

  claim if result is some(plan) {
    plan.driving == plan.finish - plan.start - minutes_stopped(plan.stops)
  }

  // It only refuses tasks that can't be done, and no way of doing them is home sooner.
  claim if result is some(plan) { is_a_way(problem, tasks, plan) }
  claim every other: Plan {
    if is_a_way(problem, tasks, other) { result is some(plan) and plan.finish <= other.finish }
  }

  if problem.aboard > problem.capacity { return none }
  var stops = List<Stop>(), site = problem.origin, now: Minute = problem.start
  var aboard: Int = problem.aboard, driving = 0
  for count, task in tasks {
    invariant aboard == load_after(problem, stops)
    invariant every done in 0..=stops.size {
      0 <= load_after(problem, stops[..done]) <= problem.capacity
    }

    invariant every at, earlier in stops { can_follow(problem, stops[..at], earlier) }

    invariant every name, outlet in problem.outlets { unloaded_at(name, stops) <= outlet.room }
    invariant place_after(problem, stops) == site and time_after(problem, stops) == now
    invariant driving == now - problem.start - minutes_stopped(stops)
    invariant every at, earlier in stops {
      spare_minutes(problem, stops[..at], place_of(problem, earlier.task), earlier.arrive) == 0
    }

    invariant stops.size == count and stops.map(earlier => earlier.task) == tasks[..count]
    invariant every other: Plan {
      if is_a_way(problem, tasks, other) { keeps_up(problem, stops, other.stops[..count]) }
    }

    prove every other: Plan {
      if is_a_way(problem, tasks, other) {
        other.stops[count].task == task and can_follow(problem, stops, other.stops[count])
      }
    }

    next = try problem.site_of(task)
    leg = try problem.travel[site][next]
    prove every other: Plan {
      if is_a_way(problem, tasks, other) { now + leg <= other.stops[count].arrive }
    }

    stop = try problem.stop_for(task, try Minute.of(now + leg), aboard, stops)
    prove every other: Plan {
      if is_a_way(problem, tasks, other) {
        keeps_up(problem, stops + [stop], other.stops[..count + 1])
      }
    } by {
      still_keeps_up(problem, stops, stop, other.stops, count)
    }

    aboard += stop.change()
    site = next
    now = stop.leave
    driving += leg
    stops.push(stop)
  }

  if aboard != 0 { return none }
  way_home = try problem.travel[site][problem.yard]
  finish = try Minute.of(now + way_home)
  if tasks.any(task => task is :collect(_)) {
    if problem.start < problem.shift_start or finish > try problem.shift_end { return none }
  }

  prove every stop in stops { suits_its_site(problem, stop) }
  Plan { start: problem.start, stops, finish, driving: driving + way_home }
}

fn Problem.site_of(self, task: Task) -> Size? {
  match task {
    :collect(job) => @visits.get(job)?.site
    :unload(plant) => @outlets.get(plant)?.site
  }
}

fn Problem.stop_for(self, task: Task, arrive: Minute, aboard: Int, earlier: [Stop]) -> Stop? {
  proved require aboard == load_after(self, earlier)
  claim every other: Stop {
    if other.task == task and arrive <= other.arrive and can_follow(self, earlier, other) {
      result is some(stop) and stop.liters == other.liters and stop.leave <= other.leave
    }
  }

  match task {
    :collect(job) => {
      visit = try @visits.get(job)
      if visit.lane_cm < @min_lane_cm or aboard + visit.liters > @capacity { return none }
      begin = visit.first_start(arrive)
      leave = try Minute.of(begin + visit.minutes)
      Stop { task, liters: visit.liters, arrive, begin, leave }
    }
    :unload(plant) => {
      outlet = try @outlets.get(plant)
      room = outlet.room - earlier.sum(stop => stop.liters_for(plant))
      liters = try SomeLiters.of(min(min(aboard, room), @caps.get(earlier.size) else aboard))
      begin = try outlet.first_start(arrive)
      Stop { task, liters, arrive, begin, leave: begin + outlet.minutes }
    }
  }
}

// The plan breaks no limit, and ends with the tanker empty.
pub spec fn keeps_limits(problem: Problem, plan: Plan) -> Bool {
  breaks_no_limit(problem, plan) and load_after(problem, plan.stops) == 0
}

pub spec fn is_stricter(problem: Problem, than: Problem) -> Bool {
  every plan: Plan {
    if breaks_no_limit(problem, plan) { breaks_no_limit(than, plan) }
  }
}

// The tanker is never overfull, doesn't set out for visits before its shift, and sends no plant
// more than it has room for.
pub spec fn breaks_no_limit(problem: Problem, plan: Plan) -> Bool {
  every done in 0..=plan.stops.size {
    0 <= load_after(problem, plan.stops[..done]) <= problem.capacity
  }
    and every stop in plan.stops { suits_its_site(problem, stop) }
    and every stop in plan.stops { stop.task is :unload(_) or problem.shift_start <= plan.start }
    and every name, outlet in problem.outlets { unloaded_at(name, plan.stops) <= outlet.room }
}

spec fn load_after(problem: Problem, stops: [Stop]) -> Int { problem.aboard + gain(stops) }

pub spec fn gain(stops: [Stop]) -> Int {
  stops.sum(stop => if stop.task is :collect(_) { stop.liters } else { -stop.liters })
}

pub spec fn unloaded_at(plant: Text, stops: [Stop]) -> Int {
  claim result >= 0

  stops.sum(stop => if stop.task is :unload(name) and name == plant { stop.liters } else { 0 })
}

spec fn minutes_stopped(stops: [Stop]) -> Int { stops.sum(stop => stop.leave - stop.arrive) }

spec fn place_of(problem: Problem, task: Task) -> Size? {
  match task {
    :collect(job) => problem.visits.get(job)?.site
    :unload(plant) => problem.outlets.get(plant)?.site
  }
}

spec fn place_after(problem: Problem, stops: [Stop]) -> Size? {
  if stops.last() is some(stop) { place_of(problem, stop.task) } else { problem.origin }
}

spec fn time_after(problem: Problem, stops: [Stop]) -> Int {
  if stops.last() is some(stop) { stop.leave } else { problem.start }
}

// How long before `time` the tanker could be at `place`, if it drove there straight after `stops`.
// It's none if no road leads there.
spec fn spare_minutes(problem: Problem, stops: [Stop], place: Size?, time: Int) -> Int? {
  trips = try problem.travel.get(try place_after(problem, stops))
  trip = try trips.get(try place)
  time - time_after(problem, stops) - try trip
}

// A visit takes the whole tank, by a lane that's wide enough, and waits just until its window. An
// unloading is within opening hours. Each lasts for its time on site.
spec fn suits_its_site(problem: Problem, stop: Stop) -> Bool {
  match stop.task {
    :collect(job) => problem.visits.get(job) is some(visit)
      and visit.lane_cm >= problem.min_lane_cm
      and stop.liters == visit.liters
      and stop.begin == max(stop.arrive, visit.window?.from else 0)
      and stop.leave == stop.begin + visit.minutes
    :unload(plant) => problem.outlets.get(plant) is some(outlet)
      and stop.arrive <= stop.begin
      and stop.leave == stop.begin + outlet.minutes
      and any window in outlet.windows { window.from <= stop.begin and stop.leave <= window.until }
  }
}

// Whether `plan` does `tasks` within every limit. Unlike `drive`, it may dawdle between stops.
spec fn is_a_way(problem: Problem, tasks: [Task], plan: Plan) -> Bool {
  plan.stops.size == tasks.size
    and problem.aboard <= problem.capacity
    and every at, stop in plan.stops {
      stop.task == tasks[at] and can_follow(problem, plan.stops[..at], stop)
    }
    and load_after(problem, plan.stops) == 0
    and spare_minutes(problem, plan.stops, problem.yard, plan.finish) is some(spare)
    and spare >= 0
    and if tasks.any(task => task is :collect(_)) {
      problem.shift_start <= problem.start and problem.shift_end is some(end) and plan.finish <= end
    }
}

spec fn can_follow(problem: Problem, earlier: [Stop], stop: Stop) -> Bool {
  aboard = load_after(problem, earlier)
  suits_its_site(problem, stop)
    and spare_minutes(problem, earlier, place_of(problem, stop.task), stop.arrive) is some(spare)
    and spare >= 0
    and match stop.task {
      :collect(_) => aboard + stop.liters <= problem.capacity
      :unload(plant) => problem.outlets.get(plant) is some(outlet)
        and stop.liters == min(
          min(aboard, outlet.room - unloaded_at(plant, earlier)),
          problem.caps.get(earlier.size) else aboard,
        )
    }
}

// `stops` have done just what `others` have, and no later.
spec fn keeps_up(problem: Problem, stops: [Stop], others: [Stop]) -> Bool {
  stops.size == others.size
    and place_after(problem, stops) == place_after(problem, others)
    and time_after(problem, stops) <= time_after(problem, others)
    and load_after(problem, stops) == load_after(problem, others)
    and every plant: Text { unloaded_at(plant, stops) == unloaded_at(plant, others) }
}

proof fn still_keeps_up(problem: Problem, stops: [Stop], stop: Stop, others: [Stop], at: Int) {
  require 0 <= at < others.size and keeps_up(problem, stops, others[..at])
  require stop.task == others[at].task, stop.liters == others[at].liters
  require stop.leave <= others[at].leave
  claim keeps_up(problem, stops + [stop], others[..at + 1])
}
