// Logging in. Nobody can sign up by themselves.
import server/http { Anyone, NoLimit, Request, Response }
import server/members
import server/verbs { Verbs }
import ./state { database }

// The cases are in the order of their rank, which is the number that server/members stores.
pub type Role = driver | office | owner

pub fn add_routes(edit router: http.Router<Text>) {
  // This hashes a password, so it gets a longer time limit.
  router.with(members.slow, group => group.write("POST /login", log_in))
}

// server/members limits the rate of logins itself.
fn log_in(_: Anyone<NoLimit>, request: Request) -> Response {
  members.log_in_by_name(request, database)
}
