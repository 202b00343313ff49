// The routes for a team's keys, which the test floor's scripts upload with.
import json { Json }
import server/account
import server/api_keys
import server/http { Request, Response, SignedIn }
import server/members
import server/verbs { Verbs }
import ./access
import ./state { database }

pub fn add_routes(edit router: http.Router<Text>) {
  router.with(members.slow, group => group.write("POST /teams/:team/keys", create))
  router.read("GET /teams/:team/keys", list)
  router.write("DELETE /teams/:team/keys/:id", revoke)
}

data NewKey is Json { label: Text, password: account.Password }

// A key outlasts a session, so this asks for the password, which a stolen session doesn't have.
fn create(caller: SignedIn<Text>, request: Request, team: Str, new: NewKey) -> Response {
  api_keys.create(
    request,
    caller,
    new.password,
    new.label,
    database,
    password_grace: 0s,
    (state, _, key) => {
      _ = access.admit(state, caller, team, :manage_team)
      http.json_of(201, key)
    },
    rights: :team(team),
  )
}

data KeyList is Json { keys: List<api_keys.Key> }

fn list(caller: SignedIn<Text>, team: Str) -> KeyList {
  viewer = access.admit(database.state(), caller, team, :manage_team)
  KeyList { keys: api_keys.list(database.members(), :team(viewer.team())) }
}

fn revoke(caller: SignedIn<Text>, request: Request, team: Str, id: Str) -> Response {
  database.write(request, caller, (state, tx) => {
    viewer = access.admit(state, caller, team, :manage_team)
    api_keys.revoke(edit tx, :team(viewer.team()), id)
    http.empty(204)
  })
}
