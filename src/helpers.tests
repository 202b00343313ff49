// What the scenes share. They run the real server on a simulated network, disk and clock.
import json
import server/scenarios { Reply, TestClient, anonymous, as_user, becomes_true }
import ./main
import ./test_files { TestFile, totals, usual_map, usual_traveler }

pub fn with_server(scene: fn()) { scenarios.run(main.main, scene) }

pub fn sign_up(name: Str) -> TestClient {
  as_user(name).with_login(anonymous().post("/join", "name={name}&password={name}+password", :form))
}

// `path` is where the team's routes begin.
pub data TestTeam { lead: TestClient, path: Text }

pub fn new_team(lead_name: Str) -> TestTeam {
  lead = sign_up(lead_name)
  id = lead.post("/teams", json.object().put("name", "{lead_name}'s team").finish()).text_at("id")
  TestTeam { lead, path: "/teams/{id}" }
}

pub fn TestTeam.set_role(self, name: Str, role: Str) -> Reply {
  @lead.post("{@path}/members", json.object().put("name", name).put("role", role).finish())
}

// Returns the new member, and the path that removes them.
pub fn TestTeam.add(self, name: Str, role: Str) -> (TestClient, Text) {
  member = sign_up(name)
  (member, "{@path}/members/{@set_role(name, role).text_at("id")}")
}

// Returns a script that has a new key of the team's, and the path that revokes the key.
pub fn TestTeam.new_key(self, label: Str) -> (TestClient, Text) {
  body = json.object().put("label", label).put("password", "{@lead.name} password").finish()
  reply = @lead.post("{@path}/keys", body)
  script = as_user(label).with_header("authorization", "Bearer {reply.text_at("key")}")
  (script, "{@path}/keys/{reply.text_at("id")}")
}

pub fn TestTeam.lot(self, name: Str) -> Text { "{@path}/lots/{name}" }

pub fn put_files(client: TestClient, path: Str, files: [TestFile]) -> Reply {
  var body = List<u8>()
  for file in files {
    body.extend("--cut\r\nContent-Disposition: form-data; name=\"{file.field}\"")
    if file.name is some(name) { body.extend("; filename=\"{name}\"") }
    body.append(concat(["\r\n\r\n", file.content, "\r\n"]))
  }

  body.extend("--cut--\r\n")
  client.with_header("content-type", "multipart/form-data; boundary=cut")
    .call_with_bytes("PUT", path, body)
}

// Uploads the usual lot.
pub fn put_lot(client: TestClient, path: Str, good: Int = 3, failed: Int = 2) -> Reply {
  put_files(client, path, [usual_map, usual_traveler, totals(good, failed)])
}

pub fn TestTeam.upload(self, name: Str, files: [TestFile]) -> Reply {
  put_files(@lead, @lot(name), files)
}

// Waits until the lot is no longer queued, and returns its summary.
pub fn TestTeam.settled(self, name: Str) -> Reply {
  expect becomes_true(20m, () => @lead.get(@lot(name)).text_at("status") != "queued")
  @lead.get(@lot(name))
}

// Uploads the files, which have to be accepted, and returns the summary that they come to.
pub fn TestTeam.settle(self, name: Str, files: [TestFile]) -> Reply {
  expect @upload(name, files).status() == 202
  @settled(name)
}

// The rows of the lot's download, without its header.
pub fn TestTeam.download(self, name: Str) -> List<Text> {
  @lead.get(@lot("{name}/dies.csv")).body.lines()[1..].map(row => copy row)
}

pub const fates: List<Text> = ["good", "scrapped", "inked", "failed", "unexplained"]

// The dies started, and then those of each of `fates`.
pub fn counts_at(summary: Reply, path: Str) -> List<Int> {
  expect summary.text_at("status") == "reconciled"
  (["started"] + fates).map(name => summary.int_at("{path}.{name}"))
}

pub fn problem_of(summary: Reply) -> Text {
  expect summary.text_at("status") == "rejected"
  summary.text_at("problem")
}

// An unmapped die, as a wafer's page shows it.
pub const no_place = `{"fate":"scrapped","basis":"traced"}`
