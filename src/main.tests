// These tests run the real server on a simulated network, disk and clock.
import json
import server/scenarios { Reply, TestClient, anonymous, as_user, kill, start }

fn with_server(scene: fn()) {
  scenarios.run(main, settings: ["ADMIN_NAME=admin", "ADMIN_PASSWORD=admin password"], scene)
}

fn try_log_in(name: Str) -> Reply {
  login = json.object().put("name", name).put("password", "{name} password")
  anonymous().post("/login", login.finish())
}

fn log_in(name: Str) -> TestClient { as_user(name).with_login(try_log_in(name)) }

// Has the admin add someone, and logs them in.
fn hire(name: Str, role: Str) -> TestClient {
  person = json.object().put("name", name).put("password", "{name} password").put("role", role)
  expect log_in("admin").post("/staff", person.finish()).status() == 201
  log_in(name)
}

fn add_village(librarian: TestClient, name: Str) -> Text {
  librarian.post("/villages", json.object().put("name", name).finish()).text_at("id")
}

// ## Staff

test "only an admin adds staff, and can't add another admin" with scenarios {
  with_server(() => {
    bo = `{"name":"bo","password":"bo password","role":"librarian"}`
    expect anonymous().post("/staff", bo).status() == 401
    expect hire("lee", "librarian").post("/staff", bo).status() == 403

    admin = log_in("admin")
    expect admin.post("/staff", bo.replace("librarian", "admin")).status() == 400
    expect admin.post("/staff", bo).text_at("role") == "librarian"
    expect admin.post("/staff", bo).status() == 409
    expect admin.get("/staff").int_at("items.size") == 3
  })
}

test "a change of role, or leaving, takes effect at once" with scenarios {
  with_server(() => {
    (admin, ann) = (log_in("admin"), hire("ann", "researcher"))
    path = "/staff/{try_log_in("ann").text_at("id")}"
    promotion = `{"role":"librarian","disabled":false}`
    expect ann.post("/villages", `{"name":"Wola"}`).status() == 403
    expect ann.put(path, promotion).status() == 403

    expect admin.put(path, promotion).status() == 200
    expect ann.post("/villages", `{"name":"Wola"}`).status() == 201

    expect admin.put(path, `{"role":"librarian","disabled":true}`).status() == 200
    expect ann.get("/staff").status() == 401
    expect try_log_in("ann").status() == 403

    expect admin.put(path, promotion).status() == 200
    expect try_log_in("ann").status() == 200
    expect admin.put("/staff/nobody", promotion).status() == 404
    expect admin.put("/staff/{try_log_in("admin").text_at("id")}", promotion).status() == 403
  })
}

test "a new password shuts out whoever knew the old one" with scenarios {
  with_server(() => {
    ann = hire("ann", "researcher")
    changed =
      ann.put("/me/password", `{"old_password":"ann password","new_password":"only ann knows"}`)
    expect as_user("ann").with_login(changed).get("/staff").status() == 200
    expect ann.get("/staff").status() == 401
    expect try_log_in("ann").status() == 401
  })
}

// ## Villages

test "a village's name stays taken after a crash" with scenarios {
  with_server(() => {
    admin = log_in("admin")
    _ = add_village(admin, "Wola")
    expect anonymous().post("/villages", `{"name":"Lipa"}`).status() == 401

    kill()
    start([])
    expect admin.post("/villages", `{"name":" WOLA "}`).text_at("error") == "name_taken"
    expect admin.post("/villages", `{"name":" "}`).status() == 400
  })
}
