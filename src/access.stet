// Who may do what. Handlers look inside rows only through these functions, and don't test the
// caller themselves.
import error
import server/api_keys
import server/http { SignedIn }
import server/jobs
import server/members { Members }
import server/private_rows { Private, Reader }
import server/saved_state { Tx }
import ./lot { Lot }
import ./state { Role, State }
import ./worker { Ticket }

pub type Action = see_team | manage_team | read_lots | delete_lot

table may(role: Role, action: Action) -> Bool {
  :lead     | _            => true
  :engineer | :manage_team => false
  :engineer | _            => true
}

// The routes that a team's key may call, as well as a session. A key can upload a lot and read its
// summary, to learn whether it was reconciled. The server refuses it on any other route.
pub const keys_too = http.Options { caller_kinds: ["_", "team_key"] }

// Shows that the caller may do what they asked to in one team.
pub check Viewer { reader: Reader }

pub fn admit(state: State, caller: SignedIn<Text>, team: Str, action: Action) -> Viewer {
  claim if succeeds {
    result.reader.owner == team
      and state.seats.row((team, caller.id)) is some(role)
      and may(role, action)
  }

  require_seat(state, caller.id, team, action)
  Viewer { reader: private_rows.read_as(team) }
}

// Like `admit`, for a change to who is in the team. Its rules go by the change's own user.
pub fn admit_change(state: State, tx: Tx, team: Str, action: Action) -> Viewer {
  claim if succeeds {
    result.reader.owner == team
      and state.seats.row((team, tx.user_id)) is some(role)
      and may(role, action)
  }

  require_seat(state, tx.user_id, team, action)
  Viewer { reader: private_rows.read_as(team) }
}

// A stranger gets 404, as if the team didn't exist.
fn require_seat(state: State, user_id: Str, team: Str, action: Action) {
  // This doesn't use `may`, so that a slip there can't let an engineer manage, or lock anyone out.
  claim succeeds == match state.seats.row((team, user_id)) {
    some(:lead) => true
    some(:engineer) => action is not :manage_team
    none => false
  }

  role = error.found(state.seats.get((team, user_id)))
  if not may(role, action) { fail error.forbidden(code: "not_allowed") }
}

// Lets in the team's people and its keys, for the routes under `keys_too`.
pub fn admit_uploader(
  state: State,
  accounts: Members,
  caller: SignedIn<Text>,
  team: Str,
) -> Viewer {
  claim if succeeds {
    result.reader.owner == team
      and (state.seats.row((team, caller.id)) is not none
        or api_keys.team_of(accounts, caller) == team)
  }

  if api_keys.team_of(accounts, caller) == team {
    return Viewer { reader: private_rows.read_as(team) }
  }

  admit(state, caller, team, :see_team)
}

// Anyone may leave a team, but only a lead may remove someone else.
pub fn admit_removal(state: State, tx: Tx, team: Str, member_id: Str) -> Viewer {
  admit_change(state, tx, team, if member_id == tx.user_id { :see_team } else { :manage_team })
}

pub fn Viewer.team(self) -> Str { @reader.owner }

// The key of one of the team's lots.
pub fn Viewer.key(self, name: Str) -> (Text, Text) { (@team(), name) }

// Returns none if the row belongs to another team.
pub fn Viewer.read<Row: Copy + Owned>(self, stored: Private<Row>) -> Row? { stored.read(@reader) }

// Fails with 404 unless there's a row, and it belongs to the viewer's team.
pub fn Viewer.open<Row: Copy + Owned>(self, stored: Private<Row>?) -> Row {
  error.found(stored?.read(@reader))
}

// The team's lot of that name, for claims.
pub spec fn Viewer.stored_lot(self, state: State, name: Str) -> Lot? {
  @read(try state.lots.row(@key(name)))
}

pub fn lot(state: State, caller: SignedIn<Text>, team: Str, name: Str, action: Action) -> Lot {
  viewer = admit(state, caller, team, action)
  viewer.open(state.lots.get(viewer.key(name)))
}

// A job works for the team whose upload added it. Only the queue can make a Job.
pub fn admit_job(job: jobs.Job<Ticket>) -> Viewer {
  claim result.reader.owner == job.value.team

  Viewer { reader: private_rows.read_as(job.value.team) }
}
