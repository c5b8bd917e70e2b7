import random

const plants: List<Text> = ["a", "b", "c"]

// Up to three unloadings, in a tanker that holds 4. Its liters are all 0.
fn any_route(edit rng: random.Rng) -> Route {
  unloadings = List.filled_by(1 + rng.below(3), _ => Unloading {
    plant: plants[rng.below(3)],
    gained: rng.below(4),
    liters: 0,
  })

  Route { capacity: 4, unloadings }
}

// Each choice of liters with which the tanker is never overfull, and ends empty.
fn every_way(route: Route, done: Size = 0, carried: Int = 0) -> List<Route> {
  if done == route.unloadings.size {
    return if carried == 0 { [route] } else { [] }
  }

  aboard = carried + route.unloadings[done].gained
  var ways = List<Route>(), next = copy route
  if aboard > route.capacity { return ways }
  for liters in 0..=aboard {
    next.unloadings[done].liters = liters
    ways.append(every_way(next, done + 1, aboard - liters))
  }

  ways
}

fn intake(routes: [Route], plant: Str) -> Int {
  routes
    .flat_map(route => route.unloadings)
    .sum(each => if each.plant == plant { each.liters } else { 0 })
}

test "a route gets its shares just if some choice of everyone's liters has room for it" (
  seed: u64,
) {
  var rng = random.new(seed)
  ways = List.filled_by(3, _ => every_way(any_route(edit rng)))
  placed = ways[..2].map(choices => choices[rng.below(choices.size)])
  free = Map.of(plants, plant => (plant, rng.below(4)))
  fit = ways[0]
    .flat_map(first => ways[1].flat_map(second => ways[2].map(third => [first, second, third])))
    .filter(
      routes => plants.all(plant => intake(routes, plant) <= intake(placed, plant) + free[plant])
    )

  shared = share(placed + [ways[2][0].without_shares()], free)
  expect shared[2].ends_empty() == not fit.is_empty()
  if shared[2].ends_empty() { expect fit.any(routes => routes[..] == shared) }
}
