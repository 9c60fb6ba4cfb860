// What an edit does to a book, and to the searches of it. effort.tests has what it does to repeats.
import json
import tasks
import server/scenarios { kill, start }
import ../catalogue { Book, RecordType }
import ../samples { births, posting, span }
import ../years { Years }
import ./helpers {
  add_book, add_search, add_village, add_wola, ask, ask_fifties, effort_rows, found_in_1855, hire,
  log_in, read_fifties, register_of, revise_book, stretches, strict_fifties, try_log_in,
  with_server,
}

with scenarios

test "when two librarians revise a book at once, one is told to look again" {
  with_server(() => {
    librarians = [log_in("admin"), hire("lee", "librarian")]
    book = register_of(add_village(librarians[0], "Wola"))
    id = add_book(librarians[0], book)
    statuses = simulate(
      only: [],
      () => tasks.map_index(2, i => revise_book(librarians[i], id, 1, book).status()),
    )
    expect statuses.sorted() == [200, 409]
  })
}

test "a stale edit is refused before its villages are looked at, and a refused one changes nothing" {
  with_server(() => {
    admin = log_in("admin")
    (_, id) = add_wola(admin)
    before = admin.get("/books/{id}")
    for (revision, status, code) in [(1, 422, "unknown_village"), (2, 409, "stale_revision")] {
      reply = revise_book(admin, id, revision, register_of("nowhere"))
      expect reply.status() == status and reply.text_at("error") == code
    }

    expect before.int_at("revision") == 1 and admin.get("/books/{id}").body == before.body
  })
}

// ## What an edit leaves out

test "an edit keeps the series, lost years and notes that it leaves out" {
  with_server(() => {
    admin = log_in("admin")
    (wola, unnamed) = add_wola(admin)
    _ = read_fifties(admin, unnamed)
    jewish = add_book(admin, Book {
      ..register_of(wola, "Jewish"),
      lost: [Years { from: 1850, to: 1854 }],
      notes: "Water damage",
    })

    (path, question) = ("/books/{jewish}", ask_fifties(admin, wola))
    at_first: List<Text> = [
      "1850-1854 partly_lost (null searched, jewish lost)",
      "1855-1859 open (null searched, jewish open)",
    ]
    expect stretches(admin, question) == at_first

    // Each has what's sent besides the required fields, what the book then has, and the coverage.
    edits: List<(Text, Text, List<Text>)> = [
      ("", `"jewish" [{"from":1850,"to":1854}] "Water damage"`, at_first),
      (`,"lost":[]`, `"jewish" [] "Water damage"`, ["1850-1859 open (null searched, jewish open)"]),
      (`,"series":null`, `null [] "Water damage"`, ["1850-1859 ruled_out (null searched)"]),
      (`,"notes":""`, `null [] ""`, ["1850-1859 ruled_out (null searched)"]),
    ]
    required = `"title":"Jewish births","records":"births","kind":"register","covers":`
      + json.encode([span(wola, 1800, 1899)])
    for done, (sent, kept, coverage) in edits {
      expect admin.put(path, "\{\"revision\":{done + 1},{required}{sent}}").status() == 200
      book = admin.get(path)
      expect book.text_at("title") == "Jewish births"
      expect ["series", "lost", "notes"].map(name => book.json_at(name)).join(" ") == kept
      expect stretches(admin, question) == coverage
    }

    for bad in [`"lost":null`, `"notes":null`] {
      expect admin.put(path, "\{\"revision\":5,{required},{bad}}").status() == 400
    }
  })
}

// The fields are read from the reply, so one that's added later is tried too.
test "whichever fields an edit leaves out, it's refused or it keeps them" {
  with_server(() => {
    admin = log_in("admin")
    wola = add_village(admin, "Wola")
    lost: List<Years> = [Years { from: 1850, to: 1854 }]
    book = add_book(admin, Book { ..register_of(wola, "Jewish"), lost, notes: "Water damage" })
    _ = hire("lee", "librarian")
    lee = try_log_in("lee").text_at("id")

    edits: List<(Text, Text, List<Text>)> = [
      ("/books/{book}", admin.get("/books/{book}").body, ["series", "lost", "notes"]),
      ("/villages/{wola}", admin.get("/villages").json_at("items.0"), []),
      ("/staff/{lee}", `{"role":"librarian","disabled":true}`, []),
    ]
    for (path, shown, optional) in edits {
      var fields = json.decode<Map<Text, json.Tree>>(shown)
      fields.retain((name, _) => name != "id")
      for choice in 0..1 << fields.size {
        var sent = copy fields, is_allowed = true
        for at, name in fields.keys() {
          if (choice >> at) % 2 == 0 { continue }
          _ = sent.swap_remove(name)
          is_allowed = is_allowed and optional.has(name)
        }

        reply = admin.put(path, json.encode(sent))
        expect reply.status() == if is_allowed { 200 } else { 400 }
        if not is_allowed { continue }
        for name, edit value in fields {
          if name == "revision" { value = json.decode<json.Tree>(reply.json_at(name)) }
          expect reply.json_at(name) == value.json()
        }
      }
    }
  })
}

// ## What a search still counts for

test "a search doesn't follow its book to another type of record" {
  with_server(() => {
    admin = log_in("admin")
    wola = add_village(admin, "Wola")
    register = register_of(wola)
    book = add_book(admin, Book { ..register, records: :deaths })
    search = posting(book, 1850, 1859, ["Nowak"])
    _ = add_search(admin, search)
    expect revise_book(admin, book, 1, register).status() == 200

    path = ask_fifties(admin, wola)
    expect admin.get("{path}/coverage").int_at("totals.unsearched") == 10
    expect admin.get("{path}/recommendations").int_at("books.0.closes") == 10

    _ = add_search(admin, search)
    expect admin.get("{path}/coverage").int_at("totals.ruled_out") == 10
    expect admin.get("{path}/effort").json_at("repeated_hours") == "0.00"
  })
}

test "a find still counts after its book's type of record is changed" {
  with_server(() => {
    admin = log_in("admin")
    (wola, other_register) = add_wola(admin)
    (was, now) = each((RecordType.births, RecordType.deaths), (:deaths, :births))
    register = register_of(wola)
    book = add_book(admin, Book { ..register, records: was })
    _ = add_search(admin, found_in_1855(book, wola))

    expect revise_book(admin, book, 1, Book { ..register, records: now }).status() == 200
    _ = read_fifties(admin, other_register)

    report = admin.get("{ask_fifties(admin, wola)}/coverage")
    expect report.int_at("totals.ruled_out") == 9 and report.int_at("finds.0.year") == 1855
  })
}

test "a search and its find stay with their village when the book is corrected to another" {
  with_server(() => {
    admin = log_in("admin")
    ((wola, book), lipa) = (add_wola(admin), add_village(admin, "Lipa"))
    found = add_search(admin, found_in_1855(book, wola))
    expect revise_book(admin, book, 1, register_of(lipa)).status() == 200

    (on_wola, on_lipa) = (ask_fifties(admin, wola), ask_fifties(admin, lipa))
    expect stretches(admin, on_wola) == ["1850-1859 not_catalogued ()"]
    expect admin.get("{on_wola}/coverage").text_at("finds.0.search") == found
    expect stretches(admin, on_lipa) == ["1850-1859 open (null open)"]
    expect admin.get("{on_lipa}/coverage").json_at("finds") == "[]"
  })
}

test "a search doesn't count again when its index is completed, or its missing pages turn up" {
  with_server(() => {
    admin = log_in("admin")
    wola = add_village(admin, "Wola")
    whole = births(:complete_index, [span(wola, 1800, 1899)])
    book = add_book(admin, whole)
    _ = read_fifties(admin, book)

    // The librarian learns what the book was really like when it was searched.
    (as_it_was, still_ruled_out) = each(
      (Book { ..whole, kind: :incomplete_index }, 0),
      (Book { ..whole, lost: [Years { from: 1853, to: 1870 }] }, 3),
      (Book { ..whole, covers: [span(wola, 1800, 1855)] }, 6),
    )
    expect revise_book(admin, book, 1, as_it_was).status() == 200
    expect revise_book(admin, book, 2, whole).status() == 200

    path = ask_fifties(admin, wola)
    expect admin.get("{path}/coverage").int_at("totals.ruled_out") == still_ruled_out
    expect admin.get("{path}/recommendations").int_at("books.0.closes") == 10 - still_ruled_out

    _ = read_fifties(admin, book)
    expect admin.get("{path}/coverage").int_at("totals.ruled_out") == 10
  })
}

test "a register that's made an index and put back has to be searched again, for registers_only" {
  with_server(() => {
    admin = log_in("admin")
    (wola, id) = add_wola(admin)
    (strict, ordinary) = (ask(admin, strict_fifties(wola)), ask_fifties(admin, wola))
    register = register_of(wola)
    _ = read_fifties(admin, id)
    expect revise_book(admin, id, 1, Book { ..register, title: "Baptisms" }).status() == 200
    expect stretches(admin, strict) == ["1850-1859 ruled_out (null searched)"]

    expect revise_book(admin, id, 2, Book { ..register, kind: :complete_index }).status() == 200
    for revision in [3, 4] {
      expect revise_book(admin, id, revision, register).status() == 200
      expect stretches(admin, strict) == ["1850-1859 open (null open)"]
      expect stretches(admin, ordinary) == ["1850-1859 ruled_out (null searched)"]
    }

    _ = read_fifties(admin, id)
    kill()
    start([])
    expect stretches(admin, strict) == ["1850-1859 ruled_out (null searched)"]
    expect effort_rows(admin, strict)
      == ["null: 10 read, 0 closed, 0 repeated", "null: 10 read, 10 closed, 0 repeated"]
    expect effort_rows(admin, ordinary)
      == ["null: 10 read, 10 closed, 0 repeated", "null: 10 read, 0 closed, 10 repeated"]
  })
}
