// How long after their windows the visits are planned to begin. It's read from the stored plans,
// and isn't stored itself, so it can't go out of date.
import time { Date }
import ./plan { Stop }
import ./state { DayKey, State }

pub fn of_stop(state: State, stop: Stop) -> Int {
  id = stop.job() else return 0
  promise = state.job(id).promise else return 0
  max(stop.begin - promise.window.until.minute, 0)
}

// A day that has passed may still have its plan, but a job that was missed isn't late.
pub fn of_job(state: State, id: Str, today: Date) -> Int {
  :booked(key) = state.job(id).status else return 0
  if key.date < today { return 0 }
  stops_on(state, key).sum(stop => if stop.job() == id { of_stop(state, stop) } else { 0 })
}

// The day's late jobs and their minutes, in order of visit.
pub fn on_day(state: State, key: DayKey) -> Map<Text, Int> {
  var late = Map<Text, Int>()
  for stop in stops_on(state, key) {
    minutes = of_stop(state, stop)
    if minutes > 0 and stop.task is :collect(id) { late[id] = minutes }
  }

  late
}

// The day's jobs that are later than they were `before`, in order of visit.
pub fn grown(before: State, state: State, key: DayKey) -> List<Text> {
  beyond(on_day(before, key), state, key)
}

// The day's jobs that have more late minutes than `was` gives them, in order of visit.
pub fn beyond(was: Map<Text, Int>, state: State, key: DayKey) -> List<Text> {
  var late = on_day(state, key)
  late.retain((id, minutes) => minutes > (was.get(id) else 0))
  late.keys()
}

fn stops_on(state: State, key: DayKey) -> List<Stop> { state.day(key).plan?.stops else [] }
