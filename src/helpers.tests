// What the scenes share. They run the real server on a simulated network, disk and clock.
import json
import server/scenarios { Reply, TestClient, anonymous, as_user, becomes_true }
import ./main

pub fn with_server(scene: fn()) { scenarios.run(main.main, scene) }

pub fn sign_up(name: Str) -> TestClient {
  as_user(name).with_login(anonymous().post("/join", "name={name}&password={name}+password", :form))
}

// `path` is where the team's routes begin.
pub data TestTeam { lead: TestClient, path: Text }

pub fn new_team(lead_name: Str) -> TestTeam {
  lead = sign_up(lead_name)
  id = lead.post("/teams", json.object().put("name", "{lead_name}'s team").finish()).text_at("id")
  TestTeam { lead, path: "/teams/{id}" }
}

pub fn TestTeam.set_role(self, name: Str, role: Str) -> Reply {
  @lead.post("{@path}/members", json.object().put("name", name).put("role", role).finish())
}

// Returns the new member, and the path that removes them.
pub fn TestTeam.add(self, name: Str, role: Str) -> (TestClient, Text) {
  member = sign_up(name)
  (member, "{@path}/members/{@set_role(name, role).text_at("id")}")
}

// Three wafers of four dies. W2 is broken and two other dies are inked, so six go to assembly.
pub const maps = """
  wafer,x,y,bin
  W1,0,0,1
  W1,1,0,1
  W1,0,1,7
  W1,1,1,1
  W2,0,0,7
  W2,1,0,1
  W2,0,1,9
  W2,1,1,1
  W3,0,0,1
  W3,1,0,1
  W3,0,1,1
  W3,1,1,9
  """

pub const traveler = "step,scrapped,broken\nlitho,,\nbackgrind,,W2\n"

// What `put_lot` comes to, with its usual test counts.
pub const usual_counts = `{"started":12,"good":3,"scrapped":4,"inked":2,"failed":2,"unexplained":1}`

// Each part of the form is its name and a file's text.
pub fn put_form(client: TestClient, path: Str, parts: [(Str, Str)]) -> Reply {
  put_files(client, path, parts.map(((part, text)) => TestFile { part, name: "{part}.csv", text }))
}

pub data TestFile { part: Text, name: Text, text: Text }

pub fn put_files(client: TestClient, path: Str, files: [TestFile]) -> Reply {
  var body = ""
  for file in files {
    body.add("--cut\r\nContent-Disposition: form-data; ")
    body.add("name=\"{file.part}\"; filename=\"{file.name}\"\r\n\r\n{file.text}\r\n")
  }

  client.with_header("content-type", "multipart/form-data; boundary=cut")
    .call_with_bytes("PUT", path, body + "--cut--\r\n")
}

pub fn put_lot(client: TestClient, path: Str, good: Int = 3, failed: Int = 2) -> Reply {
  final_test = "good,failed\n{good},{failed}\n"
  put_form(client, path, [("map", maps), ("traveler", traveler), ("final_test", final_test)])
}

pub fn TestTeam.lot(self, name: Str) -> Text { "{@path}/lots/{name}" }

// Waits until the lot is no longer queued, and returns its summary.
pub fn TestTeam.settled(self, name: Str) -> Reply {
  expect becomes_true(20m, () => @lead.get(@lot(name)).text_at("status") != "queued")
  @lead.get(@lot(name))
}

// Returns a script that has a new key of the team's, and the path that revokes the key.
pub fn TestTeam.new_key(self, label: Str) -> (TestClient, Text) {
  body = json.object().put("label", label).put("password", "{@lead.name} password").finish()
  reply = @lead.post("{@path}/keys", body)
  script = as_user(label).with_header("authorization", "Bearer {reply.text_at("key")}")
  (script, "{@path}/keys/{reply.text_at("id")}")
}
