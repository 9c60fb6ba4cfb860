// Who may sign in, and how somebody who leaves is shut out.
import json
import tasks
import server/scenarios { anonymous, as_user, kill, start }
import ../access { Role }
import ./helpers {
  add_wola, ask_fifties, hire, log_in, read_fifties, stretches, try_log_in, with_server,
}

with scenarios

test "only an admin adds staff, and can't add another admin" {
  with_server(() => {
    bo = `{"name":"bo","password":"bo password","role":"librarian"}`
    expect anonymous().post("/staff", bo).status() == 401
    expect hire("lee", "librarian").post("/staff", bo).status() == 403

    admin = log_in("admin")
    expect admin.post("/staff", bo.replace("librarian", "admin")).status() == 400
    expect admin.post("/staff", bo).text_at("role") == "librarian"
    expect admin.post("/staff", bo).status() == 409
    expect admin.get("/staff").int_at("items.size") == 3
  })
}

test "a change of role, or leaving, takes effect at once" {
  with_server(() => {
    (admin, ann) = (log_in("admin"), hire("ann", "researcher"))
    path = "/staff/{try_log_in("ann").text_at("id")}"
    promotion = `{"role":"librarian","disabled":false}`
    expect ann.post("/villages", `{"name":"Wola"}`).status() == 403
    expect ann.put(path, promotion).status() == 403

    expect admin.put(path, promotion).status() == 200
    expect ann.post("/villages", `{"name":"Wola"}`).status() == 201

    expect admin.put(path, `{"role":"librarian","disabled":true}`).status() == 200
    expect ann.get("/staff").status() == 401
    expect try_log_in("ann").status() == 403

    expect admin.put(path, promotion).status() == 200
    expect try_log_in("ann").status() == 200
    expect admin.put("/staff/nobody", promotion).status() == 404
    expect admin.put("/staff/{try_log_in("admin").text_at("id")}", promotion).status() == 403
  })
}

test "a librarian who's demoted while adding a village is either served or refused" {
  with_server(() => {
    (admin, lee) = (log_in("admin"), hire("lee", "librarian"))
    path = "/staff/{try_log_in("lee").text_at("id")}"
    statuses = simulate(only: [], () => tasks.map_index(2, i => if i == 0 {
      admin.put(path, `{"role":"researcher","disabled":false}`).status()
    } else {
      lee.post("/villages", `{"name":"Wola"}`).status()
    }))

    is_added = admin.get("/villages").contains("Wola")
    expect statuses == [200, if is_added { 201 } else { 403 }]
  })
}

test "a new password shuts out whoever knew the old one" {
  with_server(() => {
    ann = hire("ann", "researcher")
    changed =
      ann.put("/me/password", `{"old_password":"ann password","new_password":"only ann knows"}`)
    expect as_user("ann").with_login(changed).get("/staff").status() == 200
    expect ann.get("/staff").status() == 401
    expect try_log_in("ann").status() == 401
  })
}

test "logging out ends just that session, even after a crash" {
  with_server(() => {
    (first, second) = (log_in("admin"), log_in("admin"))
    expect first.post("/logout", "").status() == 204
    expect first.get("/staff").status() == 401 and second.get("/staff").status() == 200

    kill()
    start([])
    expect first.get("/staff").status() == 401 and second.get("/staff").status() == 200
  })
}

// Restarts the server with a second admin, and with that name in DISABLE_ADMIN.
fn start_without(name: Str) {
  start(["ADMIN_NAME=second", "ADMIN_PASSWORD=second password", "DISABLE_ADMIN={name}"])
}

test "the operator shuts out an admin who leaves, and their searches still count" {
  with_server(() => {
    (admin, id) = (log_in("admin"), try_log_in("admin").text_at("id"))
    (wola, book) = add_wola(admin)
    search = read_fifties(admin, book)

    start_without(each("admin", "ADMIN"))
    second = log_in("second")
    staff = second.get("/staff")
    expect staff.text_at("items.0.id") == id and staff.json_at("items.0.disabled") == "true"
    expect second.get("/searches/{search}").text_at("researcher") == id
    expect stretches(second, ask_fifties(second, wola)) == ["1850-1859 ruled_out (null searched)"]
    expect second.put("/staff/{id}", `{"role":"librarian","disabled":false}`).status() == 403

    restarts: List<List<Text>> = [
      ["ADMIN_NAME=second", "ADMIN_PASSWORD=second password", "DISABLE_ADMIN=admin"],
      ["ADMIN_NAME=admin", "ADMIN_PASSWORD=admin password", "DISABLE_ADMIN="],
    ]
    for settings in restarts {
      expect admin.get("/searches").status() == 401 and try_log_in("admin").status() == 403
      scenarios.power_loss()
      start(settings)
      expect second.get("/staff").body == staff.body
    }

    expect admin.get("/searches").status() == 401 and try_log_in("admin").status() == 403
  })
}

test "the server doesn't start if DISABLE_ADMIN isn't an admin's name" {
  with_server(() => {
    (admin, lee) = (log_in("admin"), hire("lee", "librarian"))
    staff = admin.get("/staff")
    kill()
    since = scenarios.checkpoint()
    start_without(each("nobody", "lee"))
    expect since.exit_codes() == [2] and since.was_logged("DISABLE_ADMIN: isn't an admin's name")

    start(["ADMIN_NAME=admin", "DISABLE_ADMIN="])
    expect lee.get("/staff").body == staff.body
  })
}

// A new role won't compile until this says how its people are shut out.
test "whoever leaves can be shut out of every route, whatever their role" {
  with_server(() => {
    role = each(Role.all)
    name = if role is :admin { "admin" } else { "lee" }
    leaver = if role is :admin { log_in(name) } else { hire(name, role.name) }
    id = try_log_in(name).text_at("id")
    match role {
      :researcher | :librarian => {
        leaving = json.object().put("role", role.name).put("disabled", true).finish()
        expect log_in("admin").put("/staff/{id}", leaving).status() == 200
      }
      :admin => start_without(name)
    }

    expect try_log_in(name).status() == 403
    routes =
      scenarios.served_routes().filter(route => route.1 != "/login" and route.1 != "/healthz")
    expect not routes.is_empty()
    for (method, pattern) in routes {
      expect leaver.call(method, pattern.replace(":id", id), "").status() == 401
    }
  })
}
