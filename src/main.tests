// These tests run the real server on a simulated network, disk and clock.
import json
import server/scenarios { Reply, TestClient, anonymous, as_user, kill, start }

fn with_server(scene: fn()) {
  scenarios.run(main, settings: ["ADMIN_NAME=admin", "ADMIN_PASSWORD=admin password"], scene)
}

fn try_log_in(name: Str) -> Reply {
  login = json.object().put("name", name).put("password", "{name} password")
  anonymous().post("/login", login.finish())
}

fn log_in(name: Str) -> TestClient { as_user(name).with_login(try_log_in(name)) }

fn add_village(librarian: TestClient, name: Str) -> Text {
  librarian.post("/villages", json.object().put("name", name).finish()).text_at("id")
}

// ## Villages

test "a village's name stays taken after a crash" with scenarios {
  with_server(() => {
    admin = log_in("admin")
    _ = add_village(admin, "Wola")
    expect anonymous().post("/villages", `{"name":"Lipa"}`).status() == 401

    kill()
    start([])
    expect admin.post("/villages", `{"name":" WOLA "}`).text_at("error") == "name_taken"
    expect admin.post("/villages", `{"name":" "}`).status() == 400
  })
}
