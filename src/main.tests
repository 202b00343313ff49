// These tests find each route by themselves. If they can't make a request work, send one in the
// set-up.
import server/access_test { Customer }
import server/request_search
import server/scenarios { Reply, TestClient }
import ./helpers { new_team, put_files, with_server }
import ./test_files { raw_file }

// A leak is recognized by the customer's name, so each file has it.
fn put_named_lot(client: TestClient, path: Str, name: Str) -> Reply {
  put_files(client, path, [
    raw_file("map", "wafer,x,y,bin\n{name}-1,0,0,1\n{name}-2,0,0,1\n"),
    raw_file("traveler", "step,scrapped,broken\n{name}-etch,{name}-1,\n"),
    raw_file("final_test", "good,failed,tester\n1,0,{name}\n"),
  ])
}

fn set_up_customer(name: Str) -> Customer {
  team = new_team(name)
  (engineer, _) = team.add("{name}-engineer", "engineer")
  (spare, spare_seat) = team.add("{name}-spare", "lead")
  (script, _) = team.new_key("{name}-tester")
  (spare_script, spare_key) = team.new_key("{name}-spare-tester")
  expect put_named_lot(team.lead, team.lot("{name}-lot"), name).status() == 202
  _ = team.settled("{name}-lot")
  Customer {
    people: [team.lead, engineer, script],
    refused: [
      (engineer, "POST /teams/:team/members"),
      (engineer, "GET POST DELETE /teams/:team/keys/*"),
      (script, "POST DELETE /teams/*"),
    ],
    leavers: [
      (spare, team.lead.new_request("DELETE", spare_seat, "")),
      (spare_script, team.lead.new_request("DELETE", spare_key, "")),
    ],
  }
}

test "each route keeps teams apart" with scenarios {
  set_time_limit(5m)

  // One person may be in several teams, so a lead may name anyone who has joined.
  access_test.run(with_server, set_up_customer, [
    :shared_input("POST /teams/:team/members", "name"),
  ])
}

test "no sequence of requests breaks a rule" (seed: request_search.Seed) with scenarios {
  request_search.run(with_server, seed, set_up_customer)
}
