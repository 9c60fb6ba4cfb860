// Posting, listing and withdrawing searches.
import json
import tasks
import server/scenarios { Reply, TestClient }
import ../samples { births, draft, posting, span }
import ../searches { Posting }
import ./helpers {
  add_book, add_search, add_village, add_wola, ask, ask_fifties, effort_rows, found_in_1855, hire,
  log_in, plan_rows, stretches, try_log_in, with_server, withdraw,
}

with scenarios

test "a search is filed under its case, with the ground that it covered" {
  with_server(() => {
    (_, book) = add_wola(log_in("admin"))
    ann = hire("ann", "researcher")
    id = add_search(ann, posting(book, 1890, 1910, ["Nowak", "NOWAK"]))
    _ = add_search(ann, Posting { ..posting(book, 1800, 1810, ["Kowal"]), case: "Kowal" })

    filed = ann.get("/searches/{id}")
    expect filed.json_at("ground.0.years") == `{"from":1890,"to":1899}`
    expect filed.json_at("spellings") == `["nowak"]`
    expect filed.text_at("researcher") == try_log_in("ann").text_at("id")
    expect ann.get("/searches").int_at("items.size") == 2
    expect ann.get("/searches?case=nowak+ESTATE").json_at("items") == "[{filed.body}]"
  })
}

test "a case's searches are listed a page at a time, with those that are withdrawn" {
  with_server(() => {
    admin = log_in("admin")
    (_, book) = add_wola(admin)
    ids = ["Nowak estate", "Kowal estate", "NOWAK ESTATE", "Nowak estate"].map(
      case => add_search(admin, Posting { ..posting(book, 1850, 1859, ["Nowak"]), case })
    )
    expect withdraw(admin, ids[2]).status() == 200

    first = admin.get("/searches?case=nowak+estate&limit=2")
    expect first.int_at("items.size") == 2
    expect first.text_at("items.0.id") == ids[0] and first.text_at("items.1.id") == ids[2]

    last = admin.get("/searches?case=nowak+estate&limit=2&cursor={first.text_at("next")}")
    expect last.int_at("items.size") == 1 and last.text_at("items.0.id") == ids[3]
    expect last.json_at("next") == "null"
    for limit in [0, 201] {
      expect admin.get("/searches?case=nowak+estate&limit={limit}").status() == 400
    }
  })
}

test "a search that can't have happened is refused" {
  with_server(() => {
    admin = log_in("admin")
    (_, book) = add_wola(admin)
    search = json.encode(posting(book, 1890, 1910, ["Nowak"]))
    refusals: List<(Text, Text, Text)> = [
      (book, "no such book", "unknown_book"),
      (":1890", ":1900", "nothing_to_read"),
      ("nothing_found", "found", "finds_contradict_result"),
      (`"hours":2.00`, `"hours":0`, "bad_request"),
      (`["Nowak"]`, `[]`, "bad_request"),
      (`["Nowak"]`, `["\u00a0"]`, "bad_request"),
      (`["Nowak"]`, `["\u200b"]`, "bad_request"),
    ]
    for (good, bad, code) in refusals {
      expect admin.post("/searches", search.replace(good, bad)).text_at("error") == code
    }

    expect admin.get("/searches").int_at("items.size") == 0
  })
}

test "a search is withdrawn once, by its researcher or a librarian, and stays on file" {
  with_server(() => {
    people = [hire("ann", "researcher"), hire("lee", "librarian")]
    (_, book) = add_wola(people[1])
    id = add_search(people[0], posting(book, 1800, 1850, ["Nowak"]))
    expect withdraw(hire("bo", "researcher"), id).status() == 403

    statuses = simulate(only: [], () => tasks.map_index(2, i => withdraw(people[i], id).status()))
    expect statuses.sorted() == [200, 409]
    expect people[0].get("/searches/{id}").text_at("withdrawal.reason") == "I read the wrong book"
  })
}

fn post_with_key(researcher: TestClient, book: Str, i: Int) -> Reply {
  search = json.encode(posting(book, 1800, 1850, ["Nowak"]))
  researcher.with_header("idempotency-key", "key-{i}").post("/searches", search)
}

// This runs many times, each with a different fault: a crash, a power loss, a full disk or a failed
// sync.
test "whatever fails, an acknowledged search is kept and a retry doesn't file it twice" {
  with_server(() => {
    admin = log_in("admin")
    (_, book) = add_wola(admin)
    replies = simulate(() => tasks.map_index(3, i => post_with_key(admin, book, i)))

    saved = admin.get("/searches")
    for reply in replies {
      if reply.end is :status(201) { expect saved.contains(reply.text_at("id")) }
    }

    retries = tasks.map_index(3, i => post_with_key(admin, book, i))
    expect retries.all(reply => reply.status() == 201)
    expect admin.get("/searches").int_at("items.size") == 3
  })
}

// ## Searching some of a book's villages

// Returns the ids of Wola and Lipa, and of a register that covers both.
fn add_wola_and_lipa(librarian: TestClient) -> (Text, Text, Text) {
  (wola, lipa) = (add_village(librarian, "Wola"), add_village(librarian, "Lipa"))
  book = add_book(librarian, births(:register, [span(wola, 1800, 1899), span(lipa, 1800, 1899)]))
  (wola, lipa, book)
}

// `villages` is JSON, so that it can be malformed.
fn post_with_villages(researcher: TestClient, search: Posting, villages: Str) -> Reply {
  researcher.post("/searches", "\{\"villages\":{villages},{json.encode(search)[1..]}")
}

test "a search that names its villages is credited with only those" {
  with_server(() => {
    admin = log_in("admin")
    (wola, lipa, book) = add_wola_and_lipa(admin)
    search = posting(book, 1850, 1859, ["Nowak"])
    filed = post_with_villages(admin, search, json.encode([wola]))
    expect filed.json_at("ground") == json.encode([span(wola, 1850, 1859)])

    (on_wola, on_lipa) = (ask_fifties(admin, wola), ask_fifties(admin, lipa))
    expect stretches(admin, on_wola) == ["1850-1859 ruled_out (null searched)"]
    expect admin.get("{on_wola}/effort").json_at("hours") == "2.00"
    expect stretches(admin, on_lipa) == ["1850-1859 open (null open)"]
    expect plan_rows(admin, on_lipa) == ["{book} (null) closes 10"]
    expect effort_rows(admin, on_lipa) == []

    if each(true, false) {
      _ = add_search(admin, search)
    } else {
      expect post_with_villages(admin, search, "null").status() == 201
    }

    on_both = ask(admin, draft([wola, lipa], 1850, 1859, ["Nowak"]))
    expect admin.get("{on_both}/coverage").int_at("totals.ruled_out") == 20
    expect effort_rows(admin, on_both)[1] == "null: 20 read, 10 closed, 10 repeated"
    expect admin.get("{on_both}/effort").json_at("searches.1.repeated_hours") == "1.00"
  })
}

test "a search names 1 to 500 known villages, and those that its book doesn't hold are left out" {
  with_server(() => {
    admin = log_in("admin")
    (wola, lipa, book) = add_wola_and_lipa(admin)
    dabrowa = add_village(admin, "Dąbrowa")
    search = posting(book, 1850, 1859, ["Nowak"])
    for bad in ["[]", "[null]", json.quote(wola), json.encode(List.filled(501, wola))] {
      expect post_with_villages(admin, search, bad).status() == 400
    }

    refusals: List<(Posting, List<Text>, Text)> = [
      (search, [wola, "nowhere"], "unknown_village"),
      (search, [dabrowa], "nothing_to_read"),
      (found_in_1855(book, lipa), [wola], "find_outside_search"),
    ]
    for (sent, villages, code) in refusals {
      reply = post_with_villages(admin, sent, json.encode(villages))
      expect reply.status() == 422 and reply.text_at("error") == code
    }

    expect admin.get("/searches").int_at("items.size") == 0
    for villages in [json.encode([wola, dabrowa, wola]), json.encode(List.filled(500, wola))] {
      expect post_with_villages(admin, search, villages).json_at("ground")
        == json.encode([span(wola, 1850, 1859)])
    }
  })
}

test "an unknown book is refused before an unknown village" {
  with_server(() => {
    search = posting("no such book", 1850, 1859, ["Nowak"])
    reply = post_with_villages(log_in("admin"), search, `["nowhere"]`)
    expect reply.status() == 422 and reply.text_at("error") == "unknown_book"
  })
}
