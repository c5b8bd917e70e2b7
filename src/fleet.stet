// The routes by which the office describes its tankers.
import json { Json }
import server/http { Request, Response, Staff }
import server/verbs { Verbs }
import ./state { database, Tanker }
import ./units { Centimeters, Name, SomeLiters }

pub fn add_routes(edit router: http.Router<Text>) { router.write("PUT /tankers/:name", put_tanker) }

data TankerForm is Json { capacity_liters: SomeLiters, min_lane_cm: Centimeters, yard: Name }

fn put_tanker(office: Staff<Text>, request: Request, name: Name, form: TankerForm) -> Response {
  database.write(request, office, (state, _) => {
    TankerForm { capacity_liters, min_lane_cm, yard } = form
    state.tankers.put(name, Tanker { capacity_liters, min_lane_cm, yard })
    http.json_of(200, form)
  })
}
