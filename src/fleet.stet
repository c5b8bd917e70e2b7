// The routes by which the office describes its tankers and the plants that they unload at.
import error
import json { Json }
import server/http { Request, Response, Staff }
import server/verbs { Verbs }
import ./current
import ./mending
import ./state { database, Plant, Tanker }
import ./units { Name, max_plants }

pub fn add_routes(edit router: http.Router<Text>) {
  router.read("GET /tankers", list_tankers)

  // allow(mass-assignment): the office sets every field.
  router.write("PUT /tankers/:name", put_tanker)
  router.read("GET /plants", list_plants)

  // allow(mass-assignment): the office sets every field.
  router.write("PUT /plants/:name", put_plant)
  router.write("DELETE /plants/:name", remove_plant)
}

data TankerList is Json { tankers: Map<Text, Tanker> }

fn list_tankers(_: Staff<Text>, request: Request) -> TankerList {
  database.read(request, state => TankerList { tankers: state.tankers.all().to_map() })
}

fn put_tanker(office: Staff<Text>, request: Request, name: Name, tanker: Tanker) -> Response {
  current.write(request, office, (state, tx, now) => {
    if tanker.driver is some(id) {
      _ = error.check_field("driver", tx.members.get(id), "isn't a member's id")
    }

    if state.ledger(name).aboard > tanker.capacity_liters {
      fail error.conflict("the tanker has more than that aboard", code: "impossible_load")
    }

    state.tankers.put(name, tanker)
    http.json_of(200, mending.mend_upcoming(edit state, now))
  })
}

data PlantList is Json { plants: Map<Text, Plant> }

fn list_plants(_: Staff<Text>, request: Request) -> PlantList {
  database.read(request, state => PlantList { plants: state.plants.all().to_map() })
}

fn put_plant(office: Staff<Text>, request: Request, name: Name, plant: Plant) -> Response {
  current.write(request, office, (state, _, now) => {
    state.plants.put(name, plant)

    // The store's rules would refuse this too, but only after a search that has no room for it.
    if state.plants.size() > max_plants { fail error.conflict("there are too many plants") }
    http.json_of(200, mending.mend_upcoming(edit state, now))
  })
}

fn remove_plant(office: Staff<Text>, request: Request, name: Name) -> Response {
  current.write(request, office, (state, _, now) => {
    _ = error.found(state.plants.get(name))
    state.plants.remove(name)
    http.json_of(200, mending.mend_upcoming(edit state, now))
  })
}
