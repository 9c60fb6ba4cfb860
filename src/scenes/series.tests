// Villages that kept several runs of books, such as one for each faith.
import json
import tasks
import server/scenarios { TestClient, kill, start }
import ../catalogue { Book, RecordType }
import ../names
import ../questions { Draft }
import ../samples { births, draft, posting, span }
import ../years { Years }
import ./helpers {
  add_book, add_search, add_village, add_wola, ask, ask_fifties, effort_rows, fifties,
  found_in_1855, hire, log_in, log_in_at, plan_rows, read_fifties, register_of, revise_book,
  stretches, with_server,
}

with scenarios

// ## Naming a series

test "a book's series is shown as a spelling is, and can be given, changed or removed" {
  with_server(() => {
    admin = log_in("admin")
    (wola, id) = add_wola(admin)
    expect admin.get("/books/{id}").json_at("series") == "null"

    named = revise_book(admin, id, 1, register_of(wola, " Greek\u{2013}CATHO\u{ad}LIC"))
    expect named.text_at("series") == "greek-catholic"
    expect admin.get("/books").json_at("items") == "[{named.body}]"

    // As it's shown, this name is twice as long.
    long = revise_book(admin, id, 2, register_of(wola, "\u{958}".repeat(100)))
    expect long.text_at("series") == "\u{915}\u{93c}".repeat(100)

    unnamed = samples.revised(3, births(:register, []))
    expect admin.put("/books/{id}", unnamed).json_at("series") == "null"
  })
}

test "a book whose series is malformed is refused" {
  with_server(() => {
    admin = log_in("admin")
    (wola, id) = add_wola(admin)
    book = register_of(wola, "Jewish")
    for bad in [`""`, `" "`, `"\u200b"`, json.quote("ż".repeat(101)), "7", `["Jewish"]`] {
      expect admin.post("/books", json.encode(book).replace(`"Jewish"`, bad)).status() == 400
      expect admin.put("/books/{id}", samples.revised(1, book).replace(`"Jewish"`, bad)).status()
        == 400
    }

    expect admin.post("/books", json.encode(register_of(wola, "ż".repeat(100)))).status() == 201
  })
}

test "the catalogue has at most 20 series" {
  with_server(() => {
    admin = log_in("admin")
    wola = add_village(admin, "Wola")
    var ids = List<Text>()
    for i in 0..20 { ids.push(add_book(admin, register_of(wola, "Faith {i}"))) }

    _ = add_book(admin, register_of(wola, "FAITH 1"))
    unnamed = add_book(admin, register_of(wola))

    kill()
    start([])
    another = Book { ..register_of(wola, "Faith 20"), records: each(RecordType.births, :wills) }
    before = admin.get("/books")
    for reply in [
      admin.post("/books", json.encode(another)),
      revise_book(admin, ids[1], 1, another),
      revise_book(admin, unnamed, 1, another),
    ] {
      expect reply.status() == 422 and reply.text_at("error") == "too_many_series"
    }

    expect before.int_at("items.size") == 22 and admin.get("/books").body == before.body

    // That's the only book of its series, so its name makes way.
    expect revise_book(admin, ids[0], 1, another).status() == 200
    expect admin.post("/books", json.encode(register_of(wola, "Faith 0"))).status() == 422
  })
}

test "when two librarians each add a 20th series at once, just one of them does" {
  with_server(() => {
    librarians = [log_in("admin"), hire("lee", "librarian")]
    wola = add_village(librarians[0], "Wola")
    for i in 0..19 { _ = add_book(librarians[0], register_of(wola, "Faith {i}")) }

    statuses = simulate(only: [], () => tasks.map_index(2, i => {
      librarians[i].post("/books", json.encode(register_of(wola, "Another {i}"))).status()
    }))

    expect statuses.sorted() == [201, 422]
  })
}

test "a question names 1 to 20 series, each once, or else none" {
  with_server(() => {
    admin = log_in("admin")
    unnamed = fifties(add_village(admin, "Wola"))
    expect admin.get(ask(admin, unnamed)).json_at("series") == "null"

    named = Draft { ..unnamed, series: ["Jewish", "Civil", " jewish"] }
    expect admin.get(ask(admin, named)).json_at("series") == `["jewish","civil"]`

    body = json.encode(Draft { ..unnamed, series: ["Jewish"] })
    expect admin.post("/questions", body.replace(`["Jewish"]`, "null")).json_at("series") == "null"

    most: names.TypedList = List.filled_by(20, i => names.Typed("Faith {i}"))
    expect admin.get(ask(admin, Draft { ..unnamed, series: most })).int_at("series.size") == 20
    for bad in [
      "[]",
      json.encode(List.filled(21, "Jewish")),
      json.encode(["ż".repeat(101)]),
      `[" "]`,
      "[null]",
      `"Jewish"`,
    ] {
      expect admin.post("/questions", body.replace(`["Jewish"]`, bad)).status() == 400
    }
  })
}

// ## The reports

test "a stretch lists the unnamed series and then the rest by code point, and ends where they change" {
  with_server(() => {
    admin = log_in("admin")
    wola = add_village(admin, "Wola")
    for name in ["😀", "ｚ", "Łemko", "Uniate"] { _ = add_book(admin, register_of(wola, name)) }

    unnamed = add_book(admin, births(:register, [span(wola, 1852, 1899)]))
    _ = add_search(admin, posting(unnamed, 1857, 1859, ["Nowak"]))

    named = "uniate open, łemko open, ｚ open, 😀 open"
    expect stretches(admin, ask_fifties(admin, wola), each("coverage", "gaps")) == [
      "1850-1851 open ({named})",
      "1852-1856 open (null open, {named})",
      "1857-1859 open (null searched, {named})",
    ]

    nowhere = ask(admin, draft([wola], 1700, 1709, ["Nowak"]))
    expect stretches(admin, nowhere) == ["1700-1709 not_catalogued ()"]
  })
}

test "each faith's register has to be searched, and neither search is a duplicate" {
  with_server(() => {
    admin = log_in_at("2027-01-09T12:00:00Z")
    wola = add_village(admin, "Wola")
    catholic = add_book(admin, register_of(wola, "Catholic"))
    jewish = add_book(admin, register_of(wola, "Jewish"))
    path = ask_fifties(admin, wola)
    expect plan_rows(admin, path)
      == ["{catholic} (catholic) closes 10", "{jewish} (jewish) closes 10"]

    _ = read_fifties(admin, catholic)
    expect admin.get("{path}/coverage").json_at("totals")
      == `{"combinations":10,"searched":0,"unsearched":10,"no_records":0,"ruled_out":0}`
    for name in ["coverage", "gaps"] {
      expect stretches(admin, path, name) == ["1850-1859 open (catholic searched, jewish open)"]
      expect admin.get("{path}/{name}").json_at("lines.0.stretches.0.series")
        == `[{"name":"catholic","state":"searched"},{"name":"jewish","state":"open"}]`
    }

    expect plan_rows(admin, path) == ["{jewish} (jewish) closes 10"]

    _ = read_fifties(admin, jewish)
    expect stretches(admin, path) == ["1850-1859 ruled_out (catholic searched, jewish searched)"]
    expect effort_rows(admin, path)
      == ["catholic: 10 read, 10 closed, 0 repeated", "jewish: 10 read, 10 closed, 0 repeated"]
  })
}

test "a year is partly lost where one series is searched and the other is lost" {
  with_server(() => {
    admin = log_in("admin")
    wola = add_village(admin, "Wola")
    catholic = add_book(admin, Book {
      ..register_of(wola, "Catholic"),
      lost: [Years { from: 1850, to: 1851 }],
    })

    var register = Book { ..register_of(wola, "Jewish"), lost: [Years { from: 1850, to: 1853 }] }
    jewish = add_book(admin, register)
    _ = read_fifties(admin, catholic)

    path = ask_fifties(admin, wola)
    expect stretches(admin, path) == [
      "1850-1851 lost (catholic lost, jewish lost)",
      "1852-1853 partly_lost (catholic searched, jewish lost)",
      "1854-1859 open (catholic searched, jewish open)",
    ]
    expect admin.get("{path}/coverage").json_at("totals")
      == `{"combinations":10,"searched":0,"unsearched":6,"no_records":4,"ruled_out":0}`
    expect plan_rows(admin, path) == ["{jewish} (jewish) closes 6"]

    register.lost += [Years { from: 1859, to: 1859 }]
    expect revise_book(admin, jewish, 1, register).status() == 200
    expect stretches(admin, path).last() == "1859-1859 partly_lost (catholic searched, jewish lost)"
    expect plan_rows(admin, path) == ["{jewish} (jewish) closes 5"]
  })
}

test "one book is enough within a series, unless it's an incomplete index" {
  with_server(() => {
    admin = log_in("admin")
    wola = add_village(admin, "Wola")
    register = add_book(admin, register_of(wola, "Catholic"))
    index = add_book(admin, Book { ..register_of(wola, " CATHOLIC"), kind: :complete_index })
    cards = add_book(admin, Book { ..register_of(wola, "Jewish"), kind: :incomplete_index })
    first = read_fifties(admin, index)
    for book in [cards, register] { _ = read_fifties(admin, book) }

    path = ask_fifties(admin, wola)
    expect stretches(admin, path)
      == ["1850-1859 incomplete_index_only (catholic searched, jewish incomplete_index_only)"]
    expect plan_rows(admin, path) == []
    expect effort_rows(admin, path) == [
      "catholic: 10 read, 10 closed, 0 repeated",
      "jewish: 10 read, 0 closed, 0 repeated",
      "catholic: 10 read, 0 closed, 10 repeated",
    ]
    expect admin.get("{path}/effort").json_at("searches.2.repeats") == json.encode([first])
  })
}

// Returns the ids of Wola, and of its civil and Catholic registers. Its Jewish one is searched.
fn add_three_series(admin: TestClient) -> (Text, Text, Text) {
  wola = add_village(admin, "Wola")
  civil = add_book(admin, Book { ..register_of(wola, "civil"), covers: [span(wola, 1855, 1899)] })
  _ = read_fifties(admin, add_book(admin, register_of(wola, "Jewish")))
  catholic = add_book(admin, register_of(wola, "Catholic"))
  (wola, civil, catholic)
}

test "the series that count are those that a question names, or else those with a book" {
  with_server(() => {
    admin = log_in("admin")
    (wola, civil, catholic) = add_three_series(admin)
    any_series = ask_fifties(admin, wola)
    expect stretches(admin, any_series) == [
      "1850-1854 open (catholic open, jewish searched)",
      "1855-1859 open (catholic open, civil open, jewish searched)",
    ]
    expect plan_rows(admin, any_series)
      == ["{catholic} (catholic) closes 10", "{civil} (civil) closes 5"]

    jewish = ask_fifties(admin, wola, ["Jewish", "jewish"])
    expect admin.get(jewish).json_at("series") == `["jewish"]`
    expect stretches(admin, jewish) == ["1850-1859 ruled_out (jewish searched)"]
    expect plan_rows(admin, jewish) == []

    two = ask_fifties(admin, wola, ["Jewish", "civil"])
    expect stretches(admin, two) == [
      "1850-1854 not_catalogued (civil not_catalogued, jewish searched)",
      "1855-1859 open (civil open, jewish searched)",
    ]
    gaps = admin.get("{two}/gaps")
    expect gaps.int_at("unsearched") == 5 and gaps.int_at("not_catalogued") == 5
    expect plan_rows(admin, two) == ["{civil} (civil) closes 5"]

    expect stretches(admin, ask_fifties(admin, wola, ["Jewsh"]))
      == ["1850-1859 not_catalogued (jewsh not_catalogued)"]
  })
}

test "a find counts in every series" {
  with_server(() => {
    admin = log_in("admin")
    (wola, _, catholic) = add_three_series(admin)
    found = add_search(admin, found_in_1855(catholic, wola))

    jewish = ask_fifties(admin, wola, ["Jewish"])
    expect stretches(admin, jewish) == [
      "1850-1854 ruled_out (jewish searched)",
      "1855-1855 found (jewish searched)",
      "1856-1859 ruled_out (jewish searched)",
    ]
    expect admin.get("{jewish}/coverage").text_at("finds.0.search") == found
    expect effort_rows(admin, jewish) == ["jewish: 10 read, 10 closed, 0 repeated"]

    any_series = ask_fifties(admin, wola)
    expect stretches(admin, any_series) == [
      "1850-1854 ruled_out (catholic searched, jewish searched)",
      "1855-1859 open (catholic searched, civil open, jewish searched)",
    ]
    expect admin.get("{any_series}/coverage").text_at("finds.0.search") == found
  })
}
