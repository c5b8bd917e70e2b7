// Shares the plants' room among unloadings whose places are already chosen. A tanker can unload
// less at one stop and more at another, as far as its capacity lets it carry the difference, and
// that can pass room along from one tanker to the next. So it's a maximum flow.
import graph
import ./plan { Plan, Stop }
import ./units { SomeLiters }

// `gained` is what has come aboard since the unloading before, or is aboard at the start.
pub data Unloading { plant: Text, gained: Int, liters: Int }

// One tanker's unloadings, in order. Their liters are all 0 if they have no shares yet.
pub data Route { capacity: Int, unloadings: List<Unloading> }

pub fn Route.of(capacity: Int, aboard: Int, plan: Plan) -> Route {
  var unloadings = List<Unloading>(), gained = aboard
  for stop in plan.stops {
    match stop.task {
      :collect(_) => gained += stop.liters
      :unload(plant) => {
        unloadings.push(Unloading { plant, gained, liters: stop.liters })
        gained = 0
      }
    }
  }

  Route { capacity, unloadings }
}

// A tanker that's still to be given a share for `liters`, at any of the plants.
pub fn Route.for_load(liters: Int, plants: [Text]) -> Route {
  unloadings = List.filled_by(plants.size, at => Unloading {
    plant: plants[at],
    gained: if at == 0 { liters } else { 0 },
    liters: 0,
  })

  Route { capacity: liters, unloadings }
}

pub fn Route.without_shares(self) -> Route {
  Route { ..self, unloadings: @unloadings.map(each => Unloading { ..each, liters: 0 }) }
}

pub fn Route.unloaded(self) -> Int { @unloadings.sum(each => each.liters) }

// The liters for each plant that gets any.
pub fn Route.by_plant(self) -> Map<Text, Int> {
  var liters = Map<Text, Int>()
  for each in @unloadings {
    if each.liters > 0 { liters.get_or_insert(each.plant, 0) += each.liters }
  }

  liters
}

pub fn Route.ends_empty(self) -> Bool { @unloaded() == @unloadings.sum(each => each.gained) }

// The stops of the plan that this route was made from, with this route's liters. Their times are
// left as they were.
pub fn Route.applied_to(self, plan: Plan) -> Plan {
  var stops = List<Stop>(), done = 0
  for stop in plan.stops {
    if stop.task is :collect(_) {
      stops.push(stop)
      continue
    }

    if SomeLiters.of(@unloadings[done].liters) is some(liters) {
      stops.push(Stop { ..stop, liters })
    }

    done += 1
  }

  Plan { ..plan, stops }
}

// Gives the routes that have no shares as much as it can. The others still end empty. `free` is the
// room that no route has, by plant.
pub fn share(routes: [Route], free: Map<Text, Int>) -> List<Route> {
  var pipes = Pipes {}, plants = Map<Text, Size>()
  for name, room in free {
    plants[name] = pipes.add_node()
    _ = pipes.join(plants[name], sink, room)
  }

  // Each unloading has a pipe for unloading more there, and one for unloading less.
  var more_and_less = List<(Size, Size)>()
  for route in routes {
    has_shares = route.unloaded() > 0
    var previous: Size? = none, carried = 0
    for each in route.unloadings {
      node = pipes.add_node()
      if not has_shares { _ = pipes.join(source, node, each.gained) }
      if previous is some(before) {
        _ = pipes.join(before, node, route.capacity - each.gained - carried)
        _ = pipes.join(node, before, carried)
      }

      plant = plants[each.plant]
      more_and_less.push(
        (pipes.join(node, plant, route.capacity), pipes.join(plant, node, each.liters))
      )
      if has_shares { carried += each.gained - each.liters }
      previous = node
    }
  }

  flows = pipes.max_flow()
  var shared = copy routes, done = 0
  for edit route in shared {
    for edit each in route.unloadings {
      (more, less) = more_and_less[done]
      each.liters += Int(flows[more]) - Int(flows[less])
      done += 1
    }
  }

  shared
}

const source = 0
const sink = 1

type Pipes { node_count: Size = 2, ends: List<(Int, Int)> = [], capacities: List<u32> = [] }

fn Pipes.add_node(edit self) -> Size {
  @node_count += 1
  @node_count - 1
}

// Returns the new pipe's number.
fn Pipes.join(edit self, from: Size, to: Size, capacity: Int) -> Size {
  @ends.push((from, to))
  @capacities.push(u32(capacity))
  @ends.size - 1
}

// The liters in each pipe.
fn Pipes.max_flow(self) -> List<u32> {
  network = graph.Network.from_edges(@node_count, @ends) else panic("each pipe joins two nodes")
  network.max_flow(source, sink, @capacities).edge_flows
}
