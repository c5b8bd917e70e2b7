// Logging in, and the accounts that the office hands out. Nobody can sign up by themselves.
import error
import json { Json }
import server/account
import server/http { Anyone, Created, NoLimit, Reply, Request, Response, SignedIn, Staff }
import server/members
import server/verbs { Verbs }
import ./state { database }

// The cases are in the order of their rank, which is the number that server/members stores.
pub type Role = driver | office | owner

pub fn add_routes(edit router: http.Router<Text>) {
  router.write("POST /logout", log_out)
  router.read("GET /members", list_members)
  router.write("DELETE /members/:id", remove_member)

  // These hash a password, so they get a longer time limit.
  router.with(members.slow, group => {
    group.write("POST /login", log_in)
    group.write("POST /members", add_member)
    group.write("PUT /password", change_password)
  })
}

// server/members limits the rate of logins itself.
fn log_in(_: Anyone<NoLimit>, request: Request) -> Response {
  members.log_in_by_name(request, database)
}

fn log_out(caller: SignedIn<Text>, request: Request) -> Response {
  members.log_out(request, caller, database)
}

data MemberView is Json { id: Text, name: Text, role: Role }
data MemberList is Json { members: List<MemberView> }

fn list_members(_: Staff<Text>) -> MemberList {
  everyone = database.members().list().items
  MemberList {
    members: everyone.map(one => MemberView {
      id: one.id,
      name: one.name,
      role: Role.all[one.role],
    }),
  }
}

data NewMember is Json { name: Text, password: Text, role: Role }

fn add_member(office: Staff<Text>, request: Request, new: NewMember) -> Response {
  if Int(new.role) >= office.role {
    fail error.forbidden("you can only add someone below your own role", code: "outranked")
  }

  password = members.hash_password(new.password, database)
  database.write(request, office, (_, tx) => {
    member = members.add_account(edit tx, new.name, password, database)
    members.set_role(edit tx, member.id, Int(new.role), members.as_staff(office), database)
    Created(MemberView { id: member.id, name: member.name, role: new.role }).respond()
  })
}

fn remove_member(office: Staff<Text>, request: Request, id: Str) -> Response {
  database.write(request, office, (_, tx) => {
    members.remove_account(edit tx, id, members.as_staff(office), database)
    http.empty(204)
  })
}

data NewPassword is Json { old_password: account.Password, password: account.Password }

// This ends all of the caller's sessions, and the library adds a new token to the response.
fn change_password(caller: SignedIn<Text>, request: Request, form: NewPassword) -> Response {
  members.new_password(request, caller, form.old_password, form.password, database, (_, _) => {
    http.json(200, "\{}")
  })
}
