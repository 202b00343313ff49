// What the scenes share. They run the real server on a simulated network, disk and clock.
import json
import server/scenarios { Reply, TestClient, anonymous, as_user }
import ./main

pub fn with_server(scene: fn()) { scenarios.run(main.main, scene) }

pub fn sign_up(name: Str) -> TestClient {
  as_user(name).with_login(anonymous().post("/join", "name={name}&password={name}+password", :form))
}

// `path` is where the team's routes begin.
pub data TestTeam { lead: TestClient, path: Text }

pub fn new_team(lead_name: Str) -> TestTeam {
  lead = sign_up(lead_name)
  id = lead.post("/teams", json.object().put("name", "{lead_name}'s team").finish()).text_at("id")
  TestTeam { lead, path: "/teams/{id}" }
}

pub fn TestTeam.set_role(self, name: Str, role: Str) -> Reply {
  @lead.post("{@path}/members", json.object().put("name", name).put("role", role).finish())
}

// Returns the new member, and the path that removes them.
pub fn TestTeam.add(self, name: Str, role: Str) -> (TestClient, Text) {
  member = sign_up(name)
  (member, "{@path}/members/{@set_role(name, role).text_at("id")}")
}
