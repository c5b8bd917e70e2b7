// A day as its driver reads it.
import json { Json }
import time { Date }
import server/http { Request, SignedIn }
import server/verbs { Verbs }
import ./access
import ./hours { clock_text }
import ./plan { Stop }
import ./state { database, DayKey, Details, State }
import ./units { Name }

pub fn add_routes(edit router: http.Router<Text>) {
  router.read("GET /days/:date", list_sheets)
  router.read("GET /days/:date/:name", show_sheet)
}

type Action = collect | unload

// A visit has `job` and `details`, and an unloading has `plant`.
data StopView {
  action: Action,
  job: Text? = none,
  plant: Text? = none,
  arrive: Text,
  begin: Text,
  leave: Text,
  liters: Int,
  aboard_after: Int,
  details: Details? = none,
}

type Outlook = free | planned

// `start`, `finish` and `stops` are for what's left of the day.
pub data Sheet is Json {
  date: Date,
  tanker: Text,
  status: Outlook,
  start: Text?,
  finish: Text?,
  stops: List<StopView>,
}

pub fn sheet(state: State, key: DayKey) -> Sheet {
  planned = state.day(key).plan
  Sheet {
    date: key.date,
    tanker: key.tanker,
    status: if planned is none { :free } else { :planned },
    start: planned.map(plan => clock_text(plan.start)),
    finish: planned.map(plan => clock_text(plan.finish)),
    stops: planned.map(plan => stop_views(state, 0, plan.stops)) else [],
  }
}

fn stop_views(state: State, load: Int, stops: [Stop]) -> List<StopView> {
  var aboard = load, views = List<StopView>()
  for stop in stops {
    aboard += stop.change()
    views.push(StopView {
      action: if stop.task is :collect(_) { :collect } else { :unload },
      job: stop.job(),
      plant: if stop.task is :unload(plant) { plant } else { none },
      arrive: clock_text(stop.arrive),
      begin: clock_text(stop.begin),
      leave: clock_text(stop.leave),
      liters: stop.liters,
      aboard_after: aboard,
      details: stop.job().map(id => state.job(id).details),
    })
  }

  views
}

data SheetList is Json { days: List<Sheet> }

// A driver is shown only their own tankers.
fn list_sheets(caller: SignedIn<Text>, request: Request, date: Date) -> SheetList {
  database.read(request, state => {
    tankers = state.tankers.all().to_list().filter(((_, tanker)) => access.may_use(caller, tanker))
    SheetList { days: tankers.map(((tanker, _)) => sheet(state, DayKey { date, tanker })) }
  })
}

fn show_sheet(caller: SignedIn<Text>, request: Request, date: Date, name: Name) -> Sheet {
  database.read(request, state => {
    access.permit(state, caller, name)
    sheet(state, DayKey { date, tanker: name })
  })
}
