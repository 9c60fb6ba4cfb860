// Adding and renaming villages. names.tests has the names that look alike.
import tasks
import server/scenarios { anonymous, kill, start }
import ./helpers { add_village, add_wola, ask_fifties, hire, log_in, read_fifties, with_server }

with scenarios

test "a village's name stays taken after a crash" {
  with_server(() => {
    admin = log_in("admin")
    _ = add_village(admin, "Wola")
    expect anonymous().post("/villages", `{"name":"Lipa"}`).status() == 401

    kill()
    start([])
    expect admin.post("/villages", `{"name":" WOLA "}`).text_at("error") == "name_taken"
    expect admin.post("/villages", `{"name":" "}`).status() == 400
  })
}

test "when two librarians add a village at once, just one of them does" {
  with_server(() => {
    librarians = [log_in("admin"), hire("lee", "librarian")]
    statuses = simulate(
      only: [],
      () => tasks.map_index(2, i => librarians[i].post("/villages", `{"name":"Wola"}`).status()),
    )
    expect statuses.sorted() == [201, 409]
  })
}

test "a renamed village keeps its id, and the list is in order of name" {
  with_server(() => {
    admin = log_in("admin")
    (wola, _) = (add_village(admin, "Wola"), add_village(admin, "Lipa"))
    expect admin.put("/villages/{wola}", `{"name":"lipa"}`).status() == 409
    expect admin.put("/villages/nowhere", `{"name":"Gaj"}`).status() == 404
    expect admin.put("/villages/{wola}", `{"name":"Gaj"}`).status() == 200

    first = admin.get("/villages?limit=1")
    expect first.text_at("items.0.id") == wola
    expect admin.get("/villages?cursor={first.text_at("next")}").text_at("items.0.name") == "Lipa"
  })
}

test "a renamed village keeps its coverage, and frees its old name" {
  with_server(() => {
    admin = log_in("admin")
    (wola, book) = add_wola(admin)
    _ = read_fifties(admin, book)
    path = ask_fifties(admin, wola)
    expect admin.put("/villages/{wola}", `{"name":"Nowa Wola"}`).status() == 200

    report = admin.get("{path}/coverage")
    expect report.text_at("by_village.0.name") == "Nowa Wola"
    expect report.int_at("by_village.0.ruled_out") == 10
    expect admin.post("/villages", `{"name":"Wola"}`).status() == 201
  })
}
