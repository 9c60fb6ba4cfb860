// These tests run the real server on a simulated network, disk and clock.
import json
import tasks
import server/access_test { Customer }
import server/request_search
import server/scenarios { TestClient, kill, start }
import ./catalogue { Book, BookKind, RecordType }
import ./questions { Draft }
import ./samples { births, draft, posting, span }
import ./searches { Posting }
import ./spellings
import ./trial
import ./years { Years }
import ./scenes/helpers {
  add_book, add_search, add_village, add_wola, ask, ask_fifties, effort_rows, fifties,
  found_in_1855, hire, log_in, log_in_at, plan_rows, read_fifties, register_of, revise_book,
  stretches, strict_fifties, try_log_in, with_server, withdraw,
}

// ## Reports

fn run_trial(seed: u64, has_series: Bool, registers_only: Bool = false) {
  with_server(() => {
    admin = log_in("admin")
    villages = ["Wola", "Lipa", "Gaj"].map(name => add_village(admin, name))
    trial.run(villages, seed, has_series, registers_only, moment => log_in_at(moment))
  })
}

test "every report agrees with a plain model" (seed: u64) with scenarios {
  set_time_limit(5m)
  run_trial(seed, has_series: false)
}

test "every report agrees with a plain model, when the books are in several series" (seed: u64)
    with scenarios {
  set_time_limit(5m)
  run_trial(seed, has_series: true)
}

test "every report agrees with a plain model, with registers_only" (seed: u64, has_series: Bool)
    with scenarios {
  set_time_limit(5m)
  run_trial(seed, has_series, registers_only: true)
}

// ## Series

test "a book's series is shown as a spelling is, and can be given, changed or removed"
    with scenarios {
  with_server(() => {
    admin = log_in("admin")
    (wola, id) = add_wola(admin)
    expect admin.get("/books/{id}").json_at("series") == "null"

    named = revise_book(admin, id, 1, register_of(wola, " Greek\u{2013}CATHO\u{ad}LIC"))
    expect named.text_at("series") == "greek-catholic"
    expect admin.get("/books").json_at("items") == "[{named.body}]"

    // As it's shown, this name is twice as long.
    long = revise_book(admin, id, 2, register_of(wola, "\u{958}".repeat(100)))
    expect long.text_at("series") == "\u{915}\u{93c}".repeat(100)

    unnamed = samples.revised(3, births(:register, []))
    expect admin.put("/books/{id}", unnamed).json_at("series") == "null"
  })
}

test "a book whose series is malformed is refused" with scenarios {
  with_server(() => {
    admin = log_in("admin")
    (wola, id) = add_wola(admin)
    book = register_of(wola, "Jewish")
    for bad in [`""`, `" "`, `"\u200b"`, json.quote("ż".repeat(101)), "7", `["Jewish"]`] {
      expect admin.post("/books", json.encode(book).replace(`"Jewish"`, bad)).status() == 400
      expect admin.put("/books/{id}", samples.revised(1, book).replace(`"Jewish"`, bad)).status()
        == 400
    }

    expect admin.post("/books", json.encode(register_of(wola, "ż".repeat(100)))).status() == 201
  })
}

test "the catalogue has at most 20 series" with scenarios {
  with_server(() => {
    admin = log_in("admin")
    wola = add_village(admin, "Wola")
    var ids = List<Text>()
    for i in 0..20 { ids.push(add_book(admin, register_of(wola, "Faith {i}"))) }

    _ = add_book(admin, register_of(wola, "FAITH 1"))
    unnamed = add_book(admin, register_of(wola))

    kill()
    start([])
    another = Book { ..register_of(wola, "Faith 20"), records: each(RecordType.births, :wills) }
    before = admin.get("/books")
    for reply in [
      admin.post("/books", json.encode(another)),
      revise_book(admin, ids[1], 1, another),
      revise_book(admin, unnamed, 1, another),
    ] {
      expect reply.status() == 422 and reply.text_at("error") == "too_many_series"
    }

    expect before.int_at("items.size") == 22 and admin.get("/books").body == before.body

    // That's the only book of its series, so its name makes way.
    expect revise_book(admin, ids[0], 1, another).status() == 200
    expect admin.post("/books", json.encode(register_of(wola, "Faith 0"))).status() == 422
  })
}

test "when two librarians each add a 20th series at once, just one of them does" with scenarios {
  with_server(() => {
    librarians = [log_in("admin"), hire("lee", "librarian")]
    wola = add_village(librarians[0], "Wola")
    for i in 0..19 { _ = add_book(librarians[0], register_of(wola, "Faith {i}")) }

    statuses = simulate(only: [], () => tasks.map_index(2, i => {
      librarians[i].post("/books", json.encode(register_of(wola, "Another {i}"))).status()
    }))

    expect statuses.sorted() == [201, 422]
  })
}

test "a question names 1 to 20 series, each once, or else none" with scenarios {
  with_server(() => {
    admin = log_in("admin")
    unnamed = fifties(add_village(admin, "Wola"))
    expect admin.get(ask(admin, unnamed)).json_at("series") == "null"

    named = Draft { ..unnamed, series: ["Jewish", "Civil", " jewish"] }
    expect admin.get(ask(admin, named)).json_at("series") == `["jewish","civil"]`

    body = json.encode(Draft { ..unnamed, series: ["Jewish"] })
    expect admin.post("/questions", body.replace(`["Jewish"]`, "null")).json_at("series") == "null"

    most: spellings.TypedList = List.filled_by(20, i => spellings.Typed("Faith {i}"))
    expect admin.get(ask(admin, Draft { ..unnamed, series: most })).int_at("series.size") == 20
    for bad in [
      "[]",
      json.encode(List.filled(21, "Jewish")),
      json.encode(["ż".repeat(101)]),
      `[" "]`,
      "[null]",
      `"Jewish"`,
    ] {
      expect admin.post("/questions", body.replace(`["Jewish"]`, bad)).status() == 400
    }
  })
}

test "a stretch lists the unnamed series and then the rest by code point, and ends where they change"
    with scenarios {
  with_server(() => {
    admin = log_in("admin")
    wola = add_village(admin, "Wola")
    for name in ["😀", "ｚ", "Łemko", "Uniate"] { _ = add_book(admin, register_of(wola, name)) }

    unnamed = add_book(admin, births(:register, [span(wola, 1852, 1899)]))
    _ = add_search(admin, posting(unnamed, 1857, 1859, ["Nowak"]))

    named = "uniate open, łemko open, ｚ open, 😀 open"
    expect stretches(admin, ask_fifties(admin, wola), each("coverage", "gaps")) == [
      "1850-1851 open ({named})",
      "1852-1856 open (null open, {named})",
      "1857-1859 open (null searched, {named})",
    ]

    nowhere = ask(admin, draft([wola], 1700, 1709, ["Nowak"]))
    expect stretches(admin, nowhere) == ["1700-1709 not_catalogued ()"]
  })
}

test "each faith's register has to be searched, and neither search is a duplicate" with scenarios {
  with_server(() => {
    admin = log_in_at("2027-01-09T12:00:00Z")
    wola = add_village(admin, "Wola")
    catholic = add_book(admin, register_of(wola, "Catholic"))
    jewish = add_book(admin, register_of(wola, "Jewish"))
    path = ask_fifties(admin, wola)
    expect plan_rows(admin, path)
      == ["{catholic} (catholic) closes 10", "{jewish} (jewish) closes 10"]

    _ = read_fifties(admin, catholic)
    expect admin.get("{path}/coverage").json_at("totals")
      == `{"combinations":10,"searched":0,"unsearched":10,"no_records":0,"ruled_out":0}`
    for name in ["coverage", "gaps"] {
      expect stretches(admin, path, name) == ["1850-1859 open (catholic searched, jewish open)"]
      expect admin.get("{path}/{name}").json_at("lines.0.stretches.0.series")
        == `[{"name":"catholic","state":"searched"},{"name":"jewish","state":"open"}]`
    }

    expect plan_rows(admin, path) == ["{jewish} (jewish) closes 10"]

    _ = read_fifties(admin, jewish)
    expect stretches(admin, path) == ["1850-1859 ruled_out (catholic searched, jewish searched)"]
    expect effort_rows(admin, path)
      == ["catholic: 10 read, 10 closed, 0 repeated", "jewish: 10 read, 10 closed, 0 repeated"]
  })
}

test "a year is partly lost where one series is searched and the other is lost" with scenarios {
  with_server(() => {
    admin = log_in("admin")
    wola = add_village(admin, "Wola")
    catholic = add_book(admin, Book {
      ..register_of(wola, "Catholic"),
      lost: [Years { from: 1850, to: 1851 }],
    })

    var register = Book { ..register_of(wola, "Jewish"), lost: [Years { from: 1850, to: 1853 }] }
    jewish = add_book(admin, register)
    _ = read_fifties(admin, catholic)

    path = ask_fifties(admin, wola)
    expect stretches(admin, path) == [
      "1850-1851 lost (catholic lost, jewish lost)",
      "1852-1853 partly_lost (catholic searched, jewish lost)",
      "1854-1859 open (catholic searched, jewish open)",
    ]
    expect admin.get("{path}/coverage").json_at("totals")
      == `{"combinations":10,"searched":0,"unsearched":6,"no_records":4,"ruled_out":0}`
    expect plan_rows(admin, path) == ["{jewish} (jewish) closes 6"]

    register.lost += [Years { from: 1859, to: 1859 }]
    expect revise_book(admin, jewish, 1, register).status() == 200
    expect stretches(admin, path).last() == "1859-1859 partly_lost (catholic searched, jewish lost)"
    expect plan_rows(admin, path) == ["{jewish} (jewish) closes 5"]
  })
}

test "one book is enough within a series, unless it's an incomplete index" with scenarios {
  with_server(() => {
    admin = log_in("admin")
    wola = add_village(admin, "Wola")
    register = add_book(admin, register_of(wola, "Catholic"))
    index = add_book(admin, Book { ..register_of(wola, " CATHOLIC"), kind: :complete_index })
    cards = add_book(admin, Book { ..register_of(wola, "Jewish"), kind: :incomplete_index })
    first = read_fifties(admin, index)
    for book in [cards, register] { _ = read_fifties(admin, book) }

    path = ask_fifties(admin, wola)
    expect stretches(admin, path)
      == ["1850-1859 incomplete_index_only (catholic searched, jewish incomplete_index_only)"]
    expect plan_rows(admin, path) == []
    expect effort_rows(admin, path) == [
      "catholic: 10 read, 10 closed, 0 repeated",
      "jewish: 10 read, 0 closed, 0 repeated",
      "catholic: 10 read, 0 closed, 10 repeated",
    ]
    expect admin.get("{path}/effort").json_at("searches.2.repeats") == json.encode([first])
  })
}

// Returns the ids of Wola, and of its civil and Catholic registers. Its Jewish one is searched.
fn add_three_series(admin: TestClient) -> (Text, Text, Text) {
  wola = add_village(admin, "Wola")
  civil = add_book(admin, Book { ..register_of(wola, "civil"), covers: [span(wola, 1855, 1899)] })
  _ = read_fifties(admin, add_book(admin, register_of(wola, "Jewish")))
  catholic = add_book(admin, register_of(wola, "Catholic"))
  (wola, civil, catholic)
}

test "the series that count are those that a question names, or else those with a book"
    with scenarios {
  with_server(() => {
    admin = log_in("admin")
    (wola, civil, catholic) = add_three_series(admin)
    any_series = ask_fifties(admin, wola)
    expect stretches(admin, any_series) == [
      "1850-1854 open (catholic open, jewish searched)",
      "1855-1859 open (catholic open, civil open, jewish searched)",
    ]
    expect plan_rows(admin, any_series)
      == ["{catholic} (catholic) closes 10", "{civil} (civil) closes 5"]

    jewish = ask_fifties(admin, wola, ["Jewish", "jewish"])
    expect admin.get(jewish).json_at("series") == `["jewish"]`
    expect stretches(admin, jewish) == ["1850-1859 ruled_out (jewish searched)"]
    expect plan_rows(admin, jewish) == []

    two = ask_fifties(admin, wola, ["Jewish", "civil"])
    expect stretches(admin, two) == [
      "1850-1854 not_catalogued (civil not_catalogued, jewish searched)",
      "1855-1859 open (civil open, jewish searched)",
    ]
    gaps = admin.get("{two}/gaps")
    expect gaps.int_at("unsearched") == 5 and gaps.int_at("not_catalogued") == 5
    expect plan_rows(admin, two) == ["{civil} (civil) closes 5"]

    expect stretches(admin, ask_fifties(admin, wola, ["Jewsh"]))
      == ["1850-1859 not_catalogued (jewsh not_catalogued)"]
  })
}

test "a find counts in every series" with scenarios {
  with_server(() => {
    admin = log_in("admin")
    (wola, _, catholic) = add_three_series(admin)
    found = add_search(admin, found_in_1855(catholic, wola))

    jewish = ask_fifties(admin, wola, ["Jewish"])
    expect stretches(admin, jewish) == [
      "1850-1854 ruled_out (jewish searched)",
      "1855-1855 found (jewish searched)",
      "1856-1859 ruled_out (jewish searched)",
    ]
    expect admin.get("{jewish}/coverage").text_at("finds.0.search") == found
    expect effort_rows(admin, jewish) == ["jewish: 10 read, 10 closed, 0 repeated"]

    any_series = ask_fifties(admin, wola)
    expect stretches(admin, any_series) == [
      "1850-1854 ruled_out (catholic searched, jewish searched)",
      "1855-1859 open (catholic searched, civil open, jewish searched)",
    ]
    expect admin.get("{any_series}/coverage").text_at("finds.0.search") == found
  })
}

// ## Registers only

test "a question's registers_only is true or false, and false if it's left out or null"
    with scenarios {
  with_server(() => {
    admin = log_in("admin")
    body = json.encode(strict_fifties(add_village(admin, "Wola")))
    expect admin.post("/questions", body.replace(`,"registers_only":true`, ""))
        .json_at("registers_only")
      == "false"

    for (sent, shown) in [("true", "true"), ("false", "false"), ("null", "false")] {
      asked = admin.post("/questions", body.replace("true", sent))
      expect asked.json_at("registers_only") == shown
      expect admin.get("/questions/{asked.text_at("id")}").body == asked.body
    }

    for bad in [`"yes"`, `"true"`, `""`, "1", "0", "[true]"] {
      expect admin.post("/questions", body.replace("true", bad)).status() == 400
    }

    expect admin.get("/questions").int_at("items.size") == 4
  })
}

test "with registers_only, the years that survive only in an index are a gap" with scenarios {
  with_server(() => {
    admin = log_in_at("2027-01-09T12:00:00Z")
    wola = add_village(admin, "Wola")
    kind = each(BookKind.complete_index, :incomplete_index)
    register = Book { ..register_of(wola), lost: [Years { from: 1850, to: 1852 }] }

    for book in [register, births(kind, [span(wola, 1851, 1899)])] {
      _ = read_fifties(admin, add_book(admin, book))
    }

    strict = ask(admin, strict_fifties(wola))
    (coverage, gaps) = (admin.get("{strict}/coverage"), admin.get("{strict}/gaps"))
    expect stretches(admin, strict) == [
      "1850-1850 lost (null lost)",
      "1851-1852 index_only (null index_only)",
      "1853-1859 ruled_out (null searched)",
    ]
    expect coverage.json_at("totals")
      == `{"combinations":10,"searched":7,"unsearched":2,"no_records":1,"ruled_out":7}`
    expect gaps.json_at("lines.0.stretches")
      == `[{"years":{"from":1851,"to":1852},"status":"unsearched","reason":"index_only",`
        + `"series":[{"name":null,"state":"index_only"}]}]`
    expect plan_rows(admin, strict) == []

    expect stretches(admin, ask_fifties(admin, wola))
      == if kind is :complete_index {
        ["1850-1850 lost (null lost)", "1851-1859 ruled_out (null searched)"]
      } else {
        [
          "1850-1850 lost (null lost)",
          "1851-1852 incomplete_index_only (null incomplete_index_only)",
          "1853-1859 ruled_out (null searched)",
        ]
      }
  })
}

test "with registers_only, each series needs its own register, unless the question leaves it out"
    with scenarios {
  with_server(() => {
    admin = log_in_at("2027-01-09T12:00:00Z")
    wola = add_village(admin, "Wola")
    catholic = add_book(admin, register_of(wola, "Catholic"))
    index = add_book(admin, Book { ..register_of(wola, "Catholic"), kind: :complete_index })
    for book in [index, add_book(admin, register_of(wola, "Jewish"))] {
      _ = read_fifties(admin, book)
    }

    expect stretches(admin, ask_fifties(admin, wola))
      == ["1850-1859 ruled_out (catholic searched, jewish searched)"]

    strict = ask(admin, strict_fifties(wola))
    expect stretches(admin, strict) == ["1850-1859 open (catholic open, jewish searched)"]
    expect plan_rows(admin, strict) == ["{catholic} (catholic) closes 10"]

    jewish = ask(admin, Draft { ..strict_fifties(wola), series: ["Jewish"] })
    expect stretches(admin, jewish) == ["1850-1859 ruled_out (jewish searched)"]
  })
}

test "with registers_only, a register isn't recommended for a year that isn't over" with scenarios {
  with_server(() => {
    admin = log_in_at("2027-01-09T12:00:00Z")
    wola = add_village(admin, "Wola")
    register = add_book(admin, births(:register, [span(wola, 2000, 2099)]))
    index = add_book(admin, births(:complete_index, [span(wola, 2000, 2099)]))
    _ = add_search(admin, posting(index, 2026, 2027, ["Nowak"]))

    strict = ask(admin, Draft { ..draft([wola], 2026, 2027, ["Nowak"]), registers_only: true })
    expect stretches(admin, strict)
      == ["2026-2026 open (null open)", "2027-2027 year_not_over (null year_not_over)"]
    expect plan_rows(admin, strict) == ["{register} (null) closes 1"]
  })
}

test "with registers_only, the register is still to be read after its index, and is no duplicate"
    with scenarios {
  with_server(() => {
    admin = log_in_at("2027-01-09T12:00:00Z")
    wola = add_village(admin, "Wola")
    index = add_book(admin, births(:complete_index, [span(wola, 1800, 1899)]))
    register = add_book(admin, register_of(wola))
    (strict, ordinary) = (ask(admin, strict_fifties(wola)), ask_fifties(admin, wola))
    expect plan_rows(admin, ordinary) == ["{index} (null) closes 10"]
    expect plan_rows(admin, strict) == ["{register} (null) closes 10"]

    _ = read_fifties(admin, index)
    expect stretches(admin, ordinary) == ["1850-1859 ruled_out (null searched)"]
    expect plan_rows(admin, ordinary) == []
    expect stretches(admin, strict) == ["1850-1859 open (null open)"]
    expect admin.get("{strict}/gaps").int_at("unsearched") == 10
    expect plan_rows(admin, strict) == ["{register} (null) closes 10"]
    expect admin.get("{strict}/effort").body == `{"hours":0.00,"repeated_hours":0.00,"searches":[]}`

    first = read_fifties(admin, register)
    expect stretches(admin, strict) == ["1850-1859 ruled_out (null searched)"]
    expect plan_rows(admin, strict) == []
    expect effort_rows(admin, strict) == ["null: 10 read, 10 closed, 0 repeated"]
    expect effort_rows(admin, ordinary)
      == ["null: 10 read, 10 closed, 0 repeated", "null: 10 read, 0 closed, 10 repeated"]

    _ = read_fifties(admin, register)
    effort = admin.get("{strict}/effort")
    expect effort.json_at("hours") == "4.00" and effort.json_at("repeated_hours") == "2.00"
    expect effort_rows(admin, strict)
      == ["null: 10 read, 10 closed, 0 repeated", "null: 10 read, 0 closed, 10 repeated"]
    expect effort.json_at("searches.1.repeats") == json.encode([first])

    pages = ["", "/coverage", "/gaps", "/effort", "/recommendations"]
    answers = pages.map(page => admin.get("{strict}{page}").body)
    kill()
    start([])
    expect admin.get(strict).json_at("registers_only") == "true"
    expect pages.map(page => admin.get("{strict}{page}").body) == answers
  })
}

// ## Every route

// The next two tests find each route by themselves. This gives them something to work on.
fn set_up_staff(name: Str) -> Customer {
  (admin, librarian, researcher) =
    (log_in("admin"), hire("{name}-lee", "librarian"), hire("{name}-ann", "researcher"))
  spare = hire("{name}-bo", "librarian")
  spare_path = "/staff/{try_log_in("{name}-bo").text_at("id")}"

  village = add_village(librarian, "Wola of {name}")
  book = Book { ..births(:register, [span(village, 1800, 1809)]), title: "Births of {name}" }
  book_id = add_book(librarian, book)
  expect revise_book(librarian, book_id, 1, book).status() == 200
  search = Posting { ..posting(book_id, 1800, 1804, [name]), case: name }
  expect withdraw(researcher, add_search(researcher, search)).status() == 200
  _ = add_search(researcher, search)
  _ = ask(researcher, Draft { ..draft([village], 1800, 1809, [name]), case: name })

  Customer {
    people: [admin, librarian, researcher],
    refused: [
      (researcher, "POST PUT /villages/*"),
      (researcher, "POST PUT /books/*"),
      (researcher, "POST PUT /staff/*"),
      (librarian, "POST PUT /staff/*"),
      (spare, "POST PUT /staff/*"),
    ],
    leavers: [
      (spare, admin.new_request("PUT", spare_path, `{"role":"librarian","disabled":true}`)),
    ],
  }
}

test "outsiders see nothing, and each role keeps to its own routes" with scenarios {
  set_time_limit(5m)
  access_test.run(with_server, set_up_staff, [:shared("/*")])
}

test "no sequence of requests breaks a rule or causes a panic" (seed: request_search.Seed)
    with scenarios {
  set_time_limit(5m)
  request_search.run(with_server, seed, set_up_staff)
}
