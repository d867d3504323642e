// These tests run the real server on a simulated network, disk and clock.
import server/scenarios { TestClient, anonymous, as_user, day, kill, start, wait }

fn with_server(scene: fn()) {
  scenarios.run(main, settings: ["ADMIN_NAME=root", "ADMIN_PASSWORD=root password"], scene)
}

fn sign_up(name: Str) -> TestClient {
  as_user(name).with_login(anonymous().post("/join", "name={name}&password={name}+password", :form))
}

fn log_in(name: Str) -> TestClient {
  as_user(name)
    .with_login(anonymous().post("/login", "name={name}&password={name}+password", :form))
}

test "an old session needs the password to delete the account" with scenarios {
  with_server(() => {
    ann = sign_up("ann")
    wait(day)
    expect ann.delete("/me").status() == 403
    expect ann.call("DELETE", "/me", `{"password":"ann password"}`).status() == 204
  })
}

test "the administrator names a kind of document, and a resident can't" with scenarios {
  with_server(() => {
    body = `{"name":"Passport"}`
    expect log_in("root").put("/documents/passport", body).text_at("name") == "Passport"
    expect log_in("root").put("/documents/Not_A_Slug", body).status() == 404
    expect sign_up("ann").put("/documents/passport", body).status() == 403
  })
}
