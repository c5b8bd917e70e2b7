// The state as it stands today. Routes that show or change a plan go through these, so a
// load that was left aboard overnight is in today's plan before anyone looks at it.
import error
import server/http { Request, Response }
import server/saved_state { Author, Tx }
import ./hours { Now }
import ./revisions
import ./state { database, State }

pub fn read<T: Copy + Owned>(
  request: Request,
  show: pure fn(State, Now) -> T fails error.Error,
) -> T {
  now = Now.at(Clock.now())
  database.read(request, saved => {
    var state = copy saved

    // allow(lost-edit): the next write works this out again, and saves it.
    revisions.carry_over(edit state, now.date)
    show(state, now)
  })
}

pub fn write(
  request: Request,
  by: any Author,
  change: pure fn(edit State, edit Tx, Now) -> Response fails error.Error,
) -> Response {
  database.write(request, by, (state, tx) => {
    now = Now.at(tx.now)
    revisions.carry_over(edit state, now.date)
    change(edit state, edit tx, now)
  })
}
