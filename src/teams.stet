// The routes for product teams and the people in them.
import error
import json { Json }
import server/http { Created, Reply, Request, Response, SignedIn }
import server/private_rows { Private }
import server/verbs { Verbs }
import ./access { Viewer }
import ./state { database, Role, State, Team, TeamName }

// Someone who is in this many teams can't create another.
const max_teams = 100

pub fn add_routes(edit router: http.Router<Text>) {
  router.write("POST /teams", create)
  router.read("GET /teams", list)
  router.read("GET /teams/:team/members", list_members)
  router.write("POST /teams/:team/members", set_member)
  router.write("DELETE /teams/:team/members/:id", remove_member)
}

data NewTeam is Json { name: TeamName }
data TeamView is Json { id: Text, name: Text, role: Role }
data TeamList is Json { teams: List<TeamView> }

fn create(caller: SignedIn<Text>, request: Request, new: NewTeam) -> Response {
  database.write(request, caller, (state, tx) => {
    if state.seats.count_by(it => it.member, tx.user_id) >= max_teams {
      fail error.conflict("You're in too many teams.", code: "too_many_teams")
    }

    id = tx.new_id()
    state.teams.insert(id, Private(id, Team { name: new.name }))
    state.seats.insert((id, tx.user_id), :lead)
    Created(TeamView { id, name: new.name, role: :lead }).respond()
  })
}

fn list(caller: SignedIn<Text>, request: Request) -> TeamList {
  database.read(request, state => {
    var teams = List<TeamView>()
    for seat in state.seats.all_with_key(it => it.member, caller.id) {
      (id, _) = seat.key()
      team = access.admit(state, caller, id, :see_team).open(state.teams.get(id))
      teams.push(TeamView { id, name: team.name, role: seat.value() })
    }

    TeamList { teams }
  })
}

data NewMember is Json { name: Text, role: Role }
data MemberView is Json { id: Text, name: Text, role: Role }
data MemberList is Json { members: List<MemberView> }

fn list_members(caller: SignedIn<Text>, request: Request, team: Str) -> MemberList {
  seats = database.read(request, state => {
    state.seats.all().under(access.admit(state, caller, team, :see_team).team()).to_list()
  })

  accounts = database.members()
  MemberList {
    members: seats.map((((_, id), role)) => {
      account = accounts.get(id) else panic("accounts are never removed")
      MemberView { id, name: account.name, role }
    }),
  }
}

// Adds someone to the team, or changes their role.
fn set_member(caller: SignedIn<Text>, request: Request, team: Str, new: NewMember) -> Response {
  database.write(request, caller, (state, tx) => {
    viewer = access.admit_change(state, tx, team, :manage_team)
    account = tx.members.by_name(new.name)
      else fail error.new(422, "Nobody has joined under that name.", code: "unknown_name")
    state.seats.put((viewer.team(), account.id), new.role)
    require_a_lead(state, viewer)
    http.json_of(200, MemberView { id: account.id, name: account.name, role: new.role })
  })
}

fn remove_member(caller: SignedIn<Text>, request: Request, team: Str, id: Str) -> Response {
  database.write(request, caller, (state, tx) => {
    viewer = access.admit_removal(state, tx, team, id)
    _ = error.found(state.seats.get((viewer.team(), id)))
    state.seats.remove((viewer.team(), id))
    require_a_lead(state, viewer)
    tx.withhold_stored_responses(id)
    http.empty(204)
  })
}

fn require_a_lead(state: State, viewer: Viewer) {
  if not state.has_lead(viewer.team()) {
    fail error.conflict("A team needs at least one lead.", code: "last_lead")
  }
}
