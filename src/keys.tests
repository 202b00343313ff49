import server/scenarios
import ./helpers { new_team, put_lot, with_server }

with scenarios

test "a script uploads with its team's key, and reads the result, until the key is revoked" {
  with_server(() => {
    team = new_team("ann")
    (script, key_path) = team.new_key("tester 4")
    expect put_lot(script, team.lot("A1")).status() == 202
    key_id = team.lead.get("{team.path}/keys").text_at("keys.0.id")
    expect team.settled("A1").text_at("uploaded_by") == "key:{key_id}"
    expect script.get(team.lot("A1")).text_at("status") == "reconciled"

    expect team.lead.delete(key_path).status() == 204
    expect put_lot(script, team.lot("A2")).status() == 401
  })
}

test "a key can do nothing else" {
  with_server(() => {
    (team, other) = (new_team("ann"), new_team("bo"))
    (script, _) = team.new_key("tester")
    _ = put_lot(script, team.lot("A1"))
    _ = put_lot(other.lead, other.lot("B1"))
    expect put_lot(script, other.lot("B2")).status() == 404
    expect script.get(other.lot("B1")).status() == 404
    expect script.delete(team.lot("A1")).status() == 401
    for path in [
      "lots", "lots/A1/dies.csv", "lots/A1/wafers/W1", "lots/A1/files/1", "keys", "members",
    ] {
      expect script.get("{team.path}/{path}").status() == 401
    }
  })
}

test "only a lead who gives their password can make a key" {
  with_server(() => {
    (team, other) = (new_team("ann"), new_team("cy"))
    (bo, _) = team.add("bo", "engineer")
    keys = "{team.path}/keys"
    expect bo.post(keys, `{"label":"a","password":"bo password"}`).status() == 403
    expect other.lead.post(keys, `{"label":"a","password":"cy password"}`).status() == 404
    expect team.lead.post(keys, `{"label":"a","password":"a wrong guess"}`).status() == 403
    expect team.lead.get(keys).int_at("keys.size") == 0
  })
}
