// These tests run the real server on a simulated network, disk and clock.
import server/access_test { Customer }
import server/request_search
import server/scenarios { TestClient, anonymous, as_user }

fn with_server(scene: fn()) { scenarios.run(main, scene) }

fn sign_up(name: Str) -> TestClient {
  as_user(name).with_login(anonymous().post("/join", "name={name}&password={name}+password", :form))
}

test "a team needs a name and someone who is signed in" with scenarios {
  with_server(() => {
    ann = sign_up("ann")
    expect ann.post("/teams", `{"name":"Power"}`).text_at("name") == "Power"
    expect ann.post("/teams", `{"name":""}`).status() == 400
    expect anonymous().post("/teams", `{"name":"Power"}`).status() == 401
  })
}

// The next tests find each route by themselves. If they can't make a request work, send one here.
fn set_up_customer(name: Str) -> Customer { Customer { people: [sign_up(name)] } }

test "each route keeps teams apart" with scenarios {
  set_time_limit(5m)
  access_test.run(with_server, set_up_customer)
}

test "no sequence of requests breaks a rule" (seed: request_search.Seed) with scenarios {
  request_search.run(with_server, seed, set_up_customer)
}
