// Who may use a tanker's days. Every other route but the accounts' is for the office alone.
import error
import server/http { SignedIn }
import ./accounts { Role }
import ./state { State, Tanker }

pub fn is_office(caller: SignedIn<Text>) -> Bool { caller.role >= Int(Role.office) }

pub fn may_use(caller: SignedIn<Text>, tanker: Tanker) -> Bool {
  is_office(caller) or tanker.driver == caller.id
}

// Another driver's tanker gets 404, as if it didn't exist.
pub fn permit(state: State, caller: SignedIn<Text>, tanker: Str) {
  claim succeeds == has_use_of(state, caller, tanker)

  if not may_use(caller, error.found(state.tankers.get(tanker))) { fail error.not_found() }
}

pub spec fn has_use_of(state: State, caller: SignedIn<Text>, tanker: Str) -> Bool {
  state.tankers.row(tanker) is some(row)
    and (caller.role > Int(Role.driver) or row.driver == caller.id)
}
