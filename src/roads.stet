// Travel times between any two places, from the ones that the office has entered. A trip takes the
// quickest chain of those, so a new place only needs times to its neighbors.
import graph
import ./units { Minutes }

// It takes as long in both directions.
pub data Road { from: Text, to: Text, minutes: Minutes }

pub type RoadMap {
  nodes: Map<Text, Size>,
  network: graph.Network,
  costs: List<u32>,
  known: Map<Size, List<u16?>> = Map(),  // the times from each node that has been asked about
}

pub fn RoadMap.new(roads: [Road]) -> RoadMap {
  var nodes = Map<Text, Size>(), edges = List<(Int, Int)>()
  for road in roads {
    for place in [road.from, road.to] {
      if not nodes.has(place) { nodes[place] = nodes.size }
    }

    edges.push((nodes[road.from], nodes[road.to]))
  }

  network = graph.Network.undirected(nodes.size, edges) else panic("each road joins two nodes")
  RoadMap { nodes, network, costs: roads.map(road => u32(road.minutes)) }
}

// Returns none if no roads join the two, or if the trip takes more than a day.
pub fn RoadMap.minutes(edit self, from: Str, to: Str) -> Minutes? {
  if from == to { return 0 }
  start = try @nodes.get(from)
  end = try @nodes.get(to)
  if not @known.has(start) {
    // allow(slow-guard): it loops over the starts, and there is only one.
    paths = @network.shortest_paths([start], @costs)
    @known[start] = List.filled_by(@nodes.size, node => u16.of(try paths.cost(node)))
  }

  Minutes.of(try @known[start][end])
}

test "a trip takes the quickest chain of roads, in either direction" {
  var map = RoadMap([
    Road { from: "a", to: "b", minutes: 10 },
    Road { from: "b", to: "c", minutes: 15 },
    Road { from: "a", to: "c", minutes: 40 },
    Road { from: "c", to: "far", minutes: 1440 },
    Road { from: "island", to: "pier", minutes: 5 },
  ])

  expect map.minutes("a", "c") == 25 and map.minutes("c", "a") == 25
  expect map.minutes("unknown", "unknown") == 0
  expect ["far", "island", "unknown"].all(place => map.minutes("a", place) is none)
}
