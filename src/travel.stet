// The routes by which the office enters travel times.
import error
import json { Json }
import server/http { Request, Response, Staff }
import server/verbs { Verbs }
import ./current
import ./mending
import ./state { database, State }
import ./units { Minutes, Name }

pub fn add_routes(edit router: http.Router<Text>) {
  router.read("GET /travel", list_times)
  router.write("PATCH /travel/:name", change_times)
}

// Minutes from one place to some others. A null removes that time.
pub type TravelTimes = Map<Name, Minutes?>

pub fn set_times(edit state: State, from: Str, times: TravelTimes) {
  for to, minutes in times {
    if to == from {
      fail error.bad_request("a place has no travel time to itself")
    }

    key: (Text, Text) = if from < to { (from, to) } else { (to, from) }
    match minutes {
      some(known) => state.roads.put(key, known)
      none => state.roads.remove(key)
    }
  }
}

data TravelForm is Json { travel_minutes: TravelTimes }

fn change_times(office: Staff<Text>, request: Request, name: Name, form: TravelForm) -> Response {
  current.write(request, office, (state, _, now) => {
    set_times(edit state, name, form.travel_minutes)
    http.json_of(200, mending.mend_upcoming(edit state, now))
  })
}

data RoadView is Json { from: Text, to: Text, minutes: Int }
data RoadList is Json { roads: List<RoadView> }

fn list_times(_: Staff<Text>, request: Request) -> RoadList {
  database.read(request, state => {
    rows = state.roads.all().to_list()
    RoadList { roads: rows.map((((from, to), minutes)) => RoadView { from, to, minutes }) }
  })
}
