// These tests find each route by themselves. If they can't make a request work, send one in the
// set-up.
import server/access_test { Customer }
import server/request_search
import server/scenarios
import ./helpers { new_team, with_server }

fn set_up_customer(name: Str) -> Customer {
  team = new_team(name)
  (engineer, _) = team.add("{name}-engineer", "engineer")
  (spare, spare_seat) = team.add("{name}-spare", "lead")
  Customer {
    people: [team.lead, engineer],
    refused: [(engineer, "POST /teams/:team/members")],
    leavers: [(spare, team.lead.new_request("DELETE", spare_seat, ""))],
  }
}

test "each route keeps teams apart" with scenarios {
  set_time_limit(5m)

  // One person may be in several teams, so a lead may name anyone who has joined.
  access_test.run(with_server, set_up_customer, [
    :shared_input("POST /teams/:team/members", "name"),
  ])
}

test "no sequence of requests breaks a rule" (seed: request_search.Seed) with scenarios {
  request_search.run(with_server, seed, set_up_customer)
}
