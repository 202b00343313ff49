import server/scenarios { anonymous, as_user }
import ./helpers { sign_up, with_server }

with scenarios

test "logging in takes the password, and logging out ends just that session" {
  with_server(() => {
    first = sign_up("ann")
    login = anonymous().post("/login", `{"name":"ann","password":"ann password"}`)
    expect login.status() == 200

    second = as_user("ann").with_header("authorization", "Bearer {login.text_at("token")}")
    expect second.post("/logout", "").status() == 204
    expect second.get("/teams").status() == 401
    expect first.get("/teams").status() == 200
    expect anonymous().post("/login", `{"name":"ann","password":"a wrong guess"}`).status() == 401
  })
}
