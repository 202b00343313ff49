// server/two_worlds would find the routes by itself, but it tries every three words of a scene on
// the path of a wafer, which takes minutes. So these routes are listed by hand.
import server/scenarios { TestClient, anonymous }
import ./helpers { TestTeam, new_team, put_lot, with_server }

with scenarios

// All that the client is told by the routes that could give the team's lots away, and by its own
// team's lists.
fn replies_to(client: TestClient, team: TestTeam, own: TestTeam) -> List<Text> {
  var replies = ["/teams", "/healthz"].map(path => client.get(path))
  for each_team in [team, own] {
    for rest in [
      "", "?limit=1", "?from=A1", "/A1", "/A1/wafers/W1", "/A1/dies.csv", "/A1/files/1",
    ] {
      replies.push(client.get("{each_team.path}/lots{rest}"))
    }
  }

  replies.push(put_lot(client, team.lot("A1")))
  replies.push(put_lot(client, team.lot("A1"), good: 7))
  replies.push(client.delete(team.lot("A1")))
  replies.map(reply => "{reply.status()} {reply.body}")
}

test "no outsider can tell that a team has a lot, or what became of it" {
  good = each(3, 7, -1)  // reconciled, flagged and rejected
  with_server(() => {
    (team, other) = (new_team("ann"), new_team("bo"))
    (leaver, seat) = team.add("cy", "engineer")
    (revoked, key_path) = team.new_key("old tester")
    (others_script, _) = other.new_key("tester")
    _ = team.lead.delete(seat)
    _ = team.lead.delete(key_path)
    _ = put_lot(other.lead, other.lot("B1"))
    _ = other.settled("B1")

    outsiders = [other.lead, others_script, leaver, revoked, anonymous()]
    before = outsiders.map(client => replies_to(client, team, other))
    expect put_lot(team.lead, team.lot("A1"), good).status() == 202
    summary = team.settled("A1")
    for at, client in outsiders { expect replies_to(client, team, other) == before[at] }

    // Another team may use the same name, and none of this has touched the lot.
    expect put_lot(other.lead, other.lot("A1"), good).status() == 202
    expect other.lead.delete(other.lot("A1")).status() == 204
    expect team.lead.get(team.lot("A1")).body == summary.body
  })
}
