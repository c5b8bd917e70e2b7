// Small days for the tests of planning. Their sites lie along one road, and site 0 is the yard.
import ./hours { Window }
import ./plan { Outlet, Problem, Visit }
import ./units { Allowance, Minutes, SomeLiters }

// `posts` has each site's distance along the road, in minutes.
pub fn along_a_road(posts: [Int]) -> List<List<Minutes?>> {
  posts.map(from => posts.map(to => Minutes.of((from - to).abs())))
}

pub fn house(site: Size, liters: SomeLiters) -> Visit {
  Visit { site, liters, lane_cm: 300, minutes: 30 }
}

pub fn plant(site: Size, room: Allowance, from_hour: Int = 8, until_hour: Int = 16) -> Outlet {
  Outlet {
    site,
    room,
    windows: [Window { from: from_hour * 60, until: until_hour * 60 }],
    minutes: 20,
  }
}

// A tanker of 9,000 liters works from 08:00 to 17:00. The plant is 10 minutes out, and the houses
// a, b and c are 20, 30 and 40 minutes out, with 4,000 liters each.
pub fn three_houses() -> Problem {
  Problem {
    capacity: 9000,
    min_lane_cm: 300,
    aboard: 0,
    origin: 0,
    yard: 0,
    start: 8 * 60,
    shift_start: 8 * 60,
    shift_end: 17 * 60,
    visits: Map.of_pairs([("a", house(2, 4000)), ("b", house(3, 4000)), ("c", house(4, 4000))]),
    outlets: Map.of_pairs([("near", plant(1, 30_000))]),
    travel: along_a_road([0, 10, 20, 30, 40]),
  }
}
