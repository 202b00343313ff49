import tasks
import server/scenarios { anonymous }
import ./helpers { new_team, sign_up, with_server }

with scenarios

test "a team needs a name and someone who is signed in" {
  with_server(() => {
    ann = sign_up("ann")
    expect ann.post("/teams", `{"name":"Power"}`).text_at("name") == "Power"
    expect ann.post("/teams", `{"name":""}`).status() == 400
    expect anonymous().post("/teams", `{"name":"Power"}`).status() == 401
  })
}

test "someone can create only so many teams" {
  with_server(() => {
    ann = sign_up("ann")
    for _ in 0..100 {
      expect ann.post("/teams", `{"name":"Power"}`).status() == 201
    }

    expect ann.post("/teams", `{"name":"Power"}`).status() == 409
  })
}

test "a lead adds an engineer, who can leave but not manage the team" {
  with_server(() => {
    team = new_team("ann")
    (bo, bo_seat) = team.add("bo", "engineer")
    (_, cy_seat) = team.add("cy", "engineer")
    expect team.set_role("nobody", "engineer").status() == 422
    expect bo.get("/teams").text_at("teams.0.role") == "engineer"
    expect bo.get("{team.path}/members").int_at("members.size") == 3
    expect bo.post("{team.path}/members", `{"name":"bo","role":"lead"}`).status() == 403
    expect bo.delete(cy_seat).status() == 403

    expect bo.delete(bo_seat).status() == 204
    expect bo.get("/teams").int_at("teams.size") == 0
    expect bo.get("{team.path}/members").status() == 404
  })
}

test "when two leads step down at once, one has to stay" {
  with_server(() => {
    team = new_team("ann")
    (bo, bo_seat) = team.add("bo", "lead")
    (demoted, left) = simulate(only: [], () => {
      tasks.all(() => team.set_role("ann", "engineer").status(), () => bo.delete(bo_seat).status())
    })

    expect (demoted, left) is (200, 409) | (409, 204)
  })
}
