// Searches that repeat one another, and what a question is charged for them.
import json
import tasks
import server/scenarios
import ../catalogue { Book, BookKind }
import ../samples { births, draft, posting, span }
import ../searches { Posting }
import ../years { Years }
import ./helpers {
  add_book, add_search, add_village, add_wola, ask, ask_fifties, effort_rows, hire, log_in,
  log_in_at, read_fifties, register_of, revise_book, stretches, with_server, withdraw,
}

with scenarios

test "when two researchers post the same search at once, just one of them is the duplicate" {
  with_server(() => {
    people = [log_in("admin"), hire("ann", "researcher")]
    (wola, book) = add_wola(people[0])
    path = "{ask(people[0], draft([wola], 1800, 1809, ["Nowak"]))}/effort"
    search = posting(book, 1800, 1809, ["Nowak"])
    ids = simulate(only: [], () => tasks.map_index(2, i => add_search(people[i], search))).sorted()

    report = people[1].get(path)
    expect report.json_at("hours") == "4.00" and report.json_at("repeated_hours") == "2.00"
    expect report.text_at("searches.1.search") == ids[1]
    expect report.json_at("searches.1.repeats") == json.encode(ids[..1])

    expect withdraw(people[0], ids[0]).status() == 200
    expect people[1].get(path).json_at("repeated_hours") == "0.00"
  })
}

test "a question's share of the hours is rounded to a hundredth, and a half to the even one" {
  with_server(() => {
    admin = log_in("admin")
    (wola, book) = add_wola(admin)
    search = posting(book, 1840, 1859, ["Nowak"])
    _ = add_search(admin, Posting { ..search, hours: 0.25 })
    _ = add_search(admin, Posting { ..search, hours: 0.75 })

    effort = admin.get("{ask_fifties(admin, wola)}/effort")
    expect [0, 1].map(row => effort.json_at("searches.{row}.hours")) == ["0.12", "0.38"]
    expect effort.json_at("hours") == "0.50" and effort.json_at("repeated_hours") == "0.38"
  })
}

test "looking in an incomplete index again is no duplicate for a year that wasn't over" {
  with_server(() => {
    admin = log_in_at("2027-01-09T12:00:00Z")
    wola = add_village(admin, "Wola")
    index = add_book(admin, births(:incomplete_index, [span(wola, 2020, 2029)]))
    for _ in 0..2 { _ = add_search(admin, posting(index, 2020, 2029, ["Nowak"])) }

    path = ask(admin, draft([wola], 2020, 2029, ["Nowak"]))
    expect stretches(admin, path)
      == ["2020-2029 incomplete_index_only (null incomplete_index_only)"]
    expect effort_rows(admin, path)[1] == "null: 10 read, 0 closed, 7 repeated"
    expect admin.get("{path}/effort").json_at("searches.1.repeated_hours") == "1.40"
  })
}

// ## After an edit

test "a search of the same pages is still a duplicate after its book is edited" {
  with_server(() => {
    admin = log_in("admin")
    (wola, book) = add_wola(admin)
    search = posting(book, 1850, 1859, ["Nowak"])
    fate = each("stands", "inconclusive", "withdrawn")
    first = add_search(admin, Posting {
      ..search,
      result: if fate == "inconclusive" { :inconclusive } else { :nothing_found },
    })

    _ = add_search(admin, search)
    register = register_of(wola)
    (edited, reason) = each(
      (Book { ..register, kind: :incomplete_index }, "incomplete_index_only"),
      (Book { ..register, lost: [Years { from: 1850, to: 1859 }] }, "lost"),
    )
    expect revise_book(admin, book, 1, edited).status() == 200
    if fate == "withdrawn" { expect withdraw(admin, first).status() == 200 }

    path = ask_fifties(admin, wola)
    expect stretches(admin, path) == ["1850-1859 {reason} (null {reason})"]
    effort = admin.get("{path}/effort")
    expect effort.json_at("repeated_hours") == if fate == "stands" { "2.00" } else { "0.00" }
    if fate == "stands" {
      expect effort.json_at("hours") == "4.00"
      expect effort_rows(admin, path)
        == ["null: 10 read, 0 closed, 0 repeated", "null: 10 read, 0 closed, 10 repeated"]
      expect effort.json_at("searches.1.repeats") == json.encode([first])
    }
  })
}

test "a repeat across an edit lasts in an incomplete index, and in a register while it's settled" {
  with_server(() => {
    admin = log_in("admin")
    wola = add_village(admin, "Wola")
    (kind, repeated_at_last) = each((BookKind.register, 0), (:incomplete_index, 10))
    book = Book { ..register_of(wola), kind }
    id = add_book(admin, book)
    first = read_fifties(admin, id)
    expect revise_book(admin, id, 1, Book { ..book, title: "Baptisms" }).status() == 200
    _ = read_fifties(admin, id)

    path = ask_fifties(admin, wola)
    expect effort_rows(admin, path)[1] == "null: 10 read, 0 closed, 10 repeated"
    expect admin.get("{path}/effort").json_at("searches.1.repeats") == json.encode([first])

    index = Book { ..book, title: "Baptisms", kind: :incomplete_index }
    expect revise_book(admin, id, 2, index).status() == 200
    expect effort_rows(admin, path)[1] == "null: 10 read, 0 closed, {repeated_at_last} repeated"
  })
}

test "a search that an edit called for doesn't become a duplicate after another" {
  with_server(() => {
    admin = log_in("admin")
    (wola, book) = add_wola(admin)
    register = register_of(wola)
    index = Book { ..register, kind: :incomplete_index }
    _ = read_fifties(admin, book)
    expect revise_book(admin, book, 1, index).status() == 200
    expect revise_book(admin, book, 2, register).status() == 200
    _ = read_fifties(admin, book)

    path = ask_fifties(admin, wola)
    expect effort_rows(admin, path)
      == ["null: 10 read, 0 closed, 0 repeated", "null: 10 read, 10 closed, 0 repeated"]
    expect revise_book(admin, book, 3, index).status() == 200
    expect effort_rows(admin, path)
      == ["null: 10 read, 0 closed, 0 repeated", "null: 10 read, 0 closed, 0 repeated"]
  })
}

test "a search that made up for a lost volume isn't a duplicate once the volume turns up" {
  with_server(() => {
    admin = log_in("admin")
    (wola, book) = add_wola(admin)
    register = register_of(wola)
    _ = read_fifties(admin, book)
    without_volume = Book { ..register, lost: [Years { from: 1850, to: 1859 }] }
    expect revise_book(admin, book, 1, without_volume).status() == 200

    index = add_book(admin, Book { ..register, kind: :complete_index })
    _ = read_fifties(admin, index)
    expect revise_book(admin, book, 2, register).status() == 200

    effort = admin.get("{ask_fifties(admin, wola)}/effort")
    expect effort.int_at("searches.1.closed") == 10 and effort.int_at("searches.1.repeated") == 0
  })
}
