// A question's coverage and its gaps.
import server/scenarios { move_clock }
import ../catalogue { Book }
import ../questions { Draft }
import ../samples { births, draft, posting, span }
import ../searches { Find, Posting }
import ../years { Years }
import ./helpers {
  add_book, add_search, add_village, add_wola, ask, effort_rows, expect_seven_years_settled, hire,
  log_in, log_in_at, register_of, stretches, with_server, withdraw,
}

with scenarios

test "coverage combines searches from every case, and lists the gaps" {
  with_server(() => {
    (admin, ann) = (log_in("admin"), hire("ann", "researcher"))
    (wola, book) = add_wola(admin)
    path = ask(ann, draft([wola], 1890, 1909, ["Nowak", "Novak"]))
    _ = add_search(admin, Posting {
      ..posting(book, 1850, 1893, ["NOWAK", "Kowal"]),
      case: "Kowal",
    })

    finds: List<Find> = [
      Find { village: wola, year: 1895, spelling: "Nowak", entry: "Anna, no. 12" },
    ]
    found =
      add_search(ann, Posting { ..posting(book, 1892, 1899, ["Nowak"]), result: :found, finds })

    report = ann.get("{path}/coverage")
    expect report.json_at("totals")
      == `{"combinations":40,"searched":10,"unsearched":10,"no_records":20,"ruled_out":9}`
    expect report.text_at("by_village.0.name") == "Wola"
    expect report.int_at("by_year.5.searched") == 1 and report.int_at("by_year.5.ruled_out") == 0
    expect report.int_at("by_spelling.1.unsearched") == 10
    expect report.json_at("lines.0.stretches.1")
      == `{"years":{"from":1895,"to":1895},"status":"searched","reason":"found",`
        + `"series":[{"name":null,"state":"searched"}]}`
    expect report.text_at("finds.0.search") == found

    gaps = ann.get("{path}/gaps")
    expect gaps.int_at("unsearched") == 10 and gaps.int_at("lines.size") == 1
    expect gaps.text_at("lines.0.spelling") == "novak"
    expect gaps.json_at("lines.0.stretches")
      == `[{"years":{"from":1890,"to":1899},"status":"unsearched","reason":"open",`
        + `"series":[{"name":null,"state":"open"}]}]`

    expect withdraw(ann, found).status() == 200
    expect ann.get("{path}/coverage").int_at("totals.searched") == 4
    expect ann.get("/questions/nothing/coverage").status() == 404
  })
}

test "the gaps say how much of a question nobody has catalogued" {
  with_server(() => {
    admin = log_in("admin")
    wola = add_village(admin, "Wola")
    path = "{ask(admin, draft([wola], 1850, 1859, ["Nowak", "Novak"]))}/gaps"
    expect admin.get(path).body == `{"unsearched":0,"not_catalogued":20,"lines":[]}`

    lost: List<Years> = [Years { from: 1859, to: 1859 }]
    _ = add_book(admin, Book { ..births(:register, [span(wola, 1855, 1899)]), lost })
    gaps = admin.get(path)
    expect gaps.int_at("unsearched") == 8 and gaps.int_at("not_catalogued") == 10

    _ = add_book(admin, births(:incomplete_index, [span(wola, 1850, 1854)]))
    expect admin.get(path).int_at("not_catalogued") == 0
  })
}

test "a register of deaths says nothing about a birth" {
  with_server(() => {
    admin = log_in("admin")
    wola = add_village(admin, "Wola")
    deaths = add_book(admin, Book { ..register_of(wola), records: :deaths })
    _ = add_search(admin, posting(deaths, 1800, 1899, ["Nowak"]))

    about_birth = draft([wola], 1800, 1809, ["Nowak"])
    about_death = Draft { ..about_birth, records: :deaths }
    expect admin.get("{ask(admin, about_birth)}/coverage").int_at("totals.no_records") == 10
    expect admin.get("{ask(admin, about_death)}/coverage").int_at("totals.ruled_out") == 10
  })
}

// ## Years that aren't over

test "a year is settled only by a search that's posted once it has ended" {
  with_server(() => {
    var admin = log_in_at("2027-01-09T12:00:00Z")
    wola = add_village(admin, "Wola")
    book = add_book(admin, births(:register, [span(wola, 2000, 2999)]))
    path = ask(admin, draft([wola], 2020, 2029, ["Nowak"]))
    first = add_search(admin, posting(book, 2020, 2029, ["Nowak"]))
    expect admin.get("/searches/{first}").json_at("ground.0.years") == `{"from":2020,"to":2029}`
    expect_seven_years_settled(admin, path)

    _ = add_search(admin, Posting {
      ..posting(book, 2026, 2027, ["Nowak"]),
      result: :found,
      finds: [Find { village: wola, year: 2027, spelling: "Nowak" }],
    })

    expect stretches(admin, path)
      == ["2020-2026 ruled_out (null searched)", "2027-2029 year_not_over (null year_not_over)"]
    expect admin.get("{path}/coverage").int_at("finds.0.year") == 2027
    expect effort_rows(admin, path)[1] == "null: 2 read, 0 closed, 1 repeated"
    expect admin.get("{path}/effort").json_at("searches.1.repeated_hours") == "1.00"

    admin = log_in_at("2027-12-31T23:59:59Z")
    last_minute = add_search(admin, posting(book, 2027, 2027, ["Nowak"]))
    expect admin.get("/searches/{last_minute}").text_at("posted_at").contains("T23:59:59")
    expect stretches(admin, path, "gaps") == ["2027-2029 year_not_over (null year_not_over)"]

    move_clock(1s)
    expect stretches(admin, path, "gaps")
      == ["2027-2027 open (null open)", "2028-2029 year_not_over (null year_not_over)"]
    advice = admin.get("{path}/recommendations")
    expect advice.text_at("books.0.book") == book and advice.int_at("books.0.closes") == 1
    expect advice.json_at("books.0.ground.0.years") == `[{"from":2027,"to":2027}]`
    expect effort_rows(admin, path)[2] == "null: 1 read, 0 closed, 0 repeated"

    _ = add_search(admin, posting(book, 2027, 2027, ["Nowak"]))
    expect effort_rows(admin, path)[3] == "null: 1 read, 1 closed, 0 repeated"
    expect stretches(admin, path) == [
      "2020-2026 ruled_out (null searched)",
      "2027-2027 found (null searched)",
      "2028-2029 year_not_over (null year_not_over)",
    ]
  })
}

test "no series settles a year that isn't over" {
  with_server(() => {
    admin = log_in_at("2027-01-09T12:00:00Z")
    wola = add_village(admin, "Wola")
    for name in ["Catholic", "Jewish"] {
      book = add_book(admin, Book { ..register_of(wola, name), covers: [span(wola, 2000, 2099)] })
      _ = add_search(admin, posting(book, 2026, 2027, ["Nowak"]))
    }

    expect stretches(admin, ask(admin, draft([wola], 2026, 2027, ["Nowak"]))) == [
      "2026-2026 ruled_out (catholic searched, jewish searched)",
      "2027-2027 year_not_over (catholic year_not_over, jewish year_not_over)",
    ]
  })
}
