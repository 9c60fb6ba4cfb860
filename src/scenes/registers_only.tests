// Questions that insist on the registers.
import json
import server/scenarios { kill, start }
import ../catalogue { Book, BookKind }
import ../questions { Draft }
import ../samples { births, draft, posting, span }
import ../years { Years }
import ./helpers {
  add_book, add_search, add_village, ask, ask_fifties, effort_rows, log_in, log_in_at, plan_rows,
  read_fifties, register_of, stretches, strict_fifties, with_server,
}

with scenarios

test "a question's registers_only is true or false, and false if it's left out or null" {
  with_server(() => {
    admin = log_in("admin")
    body = json.encode(strict_fifties(add_village(admin, "Wola")))
    expect admin.post("/questions", body.replace(`,"registers_only":true`, ""))
        .json_at("registers_only")
      == "false"

    for (sent, shown) in [("true", "true"), ("false", "false"), ("null", "false")] {
      asked = admin.post("/questions", body.replace("true", sent))
      expect asked.json_at("registers_only") == shown
      expect admin.get("/questions/{asked.text_at("id")}").body == asked.body
    }

    for bad in [`"yes"`, `"true"`, `""`, "1", "0", "[true]"] {
      expect admin.post("/questions", body.replace("true", bad)).status() == 400
    }

    expect admin.get("/questions").int_at("items.size") == 4
  })
}

test "with registers_only, the register is still to be read after its index, and is no duplicate" {
  with_server(() => {
    admin = log_in_at("2027-01-09T12:00:00Z")
    wola = add_village(admin, "Wola")
    index = add_book(admin, births(:complete_index, [span(wola, 1800, 1899)]))
    register = add_book(admin, register_of(wola))
    (strict, ordinary) = (ask(admin, strict_fifties(wola)), ask_fifties(admin, wola))
    expect plan_rows(admin, ordinary) == ["{index} (null) closes 10"]
    expect plan_rows(admin, strict) == ["{register} (null) closes 10"]

    _ = read_fifties(admin, index)
    expect stretches(admin, ordinary) == ["1850-1859 ruled_out (null searched)"]
    expect plan_rows(admin, ordinary) == []
    expect stretches(admin, strict) == ["1850-1859 open (null open)"]
    expect admin.get("{strict}/gaps").int_at("unsearched") == 10
    expect plan_rows(admin, strict) == ["{register} (null) closes 10"]
    expect admin.get("{strict}/effort").body == `{"hours":0.00,"repeated_hours":0.00,"searches":[]}`

    first = read_fifties(admin, register)
    expect stretches(admin, strict) == ["1850-1859 ruled_out (null searched)"]
    expect plan_rows(admin, strict) == []
    expect effort_rows(admin, strict) == ["null: 10 read, 10 closed, 0 repeated"]
    expect effort_rows(admin, ordinary)
      == ["null: 10 read, 10 closed, 0 repeated", "null: 10 read, 0 closed, 10 repeated"]

    _ = read_fifties(admin, register)
    effort = admin.get("{strict}/effort")
    expect effort.json_at("hours") == "4.00" and effort.json_at("repeated_hours") == "2.00"
    expect effort_rows(admin, strict)
      == ["null: 10 read, 10 closed, 0 repeated", "null: 10 read, 0 closed, 10 repeated"]
    expect effort.json_at("searches.1.repeats") == json.encode([first])

    pages = ["", "/coverage", "/gaps", "/effort", "/recommendations"]
    answers = pages.map(page => admin.get("{strict}{page}").body)
    kill()
    start([])
    expect admin.get(strict).json_at("registers_only") == "true"
    expect pages.map(page => admin.get("{strict}{page}").body) == answers
  })
}

test "with registers_only, the years that survive only in an index are a gap" {
  with_server(() => {
    admin = log_in_at("2027-01-09T12:00:00Z")
    wola = add_village(admin, "Wola")
    kind = each(BookKind.complete_index, :incomplete_index)
    register = Book { ..register_of(wola), lost: [Years { from: 1850, to: 1852 }] }

    for book in [register, births(kind, [span(wola, 1851, 1899)])] {
      _ = read_fifties(admin, add_book(admin, book))
    }

    strict = ask(admin, strict_fifties(wola))
    (coverage, gaps) = (admin.get("{strict}/coverage"), admin.get("{strict}/gaps"))
    expect stretches(admin, strict) == [
      "1850-1850 lost (null lost)",
      "1851-1852 index_only (null index_only)",
      "1853-1859 ruled_out (null searched)",
    ]
    expect coverage.json_at("totals")
      == `{"combinations":10,"searched":7,"unsearched":2,"no_records":1,"ruled_out":7}`
    expect gaps.json_at("lines.0.stretches")
      == `[{"years":{"from":1851,"to":1852},"status":"unsearched","reason":"index_only",`
        + `"series":[{"name":null,"state":"index_only"}]}]`
    expect plan_rows(admin, strict) == []

    expect stretches(admin, ask_fifties(admin, wola))
      == if kind is :complete_index {
        ["1850-1850 lost (null lost)", "1851-1859 ruled_out (null searched)"]
      } else {
        [
          "1850-1850 lost (null lost)",
          "1851-1852 incomplete_index_only (null incomplete_index_only)",
          "1853-1859 ruled_out (null searched)",
        ]
      }
  })
}

test "with registers_only, each series needs its own register, unless the question leaves it out" {
  with_server(() => {
    admin = log_in_at("2027-01-09T12:00:00Z")
    wola = add_village(admin, "Wola")
    catholic = add_book(admin, register_of(wola, "Catholic"))
    index = add_book(admin, Book { ..register_of(wola, "Catholic"), kind: :complete_index })
    for book in [index, add_book(admin, register_of(wola, "Jewish"))] {
      _ = read_fifties(admin, book)
    }

    expect stretches(admin, ask_fifties(admin, wola))
      == ["1850-1859 ruled_out (catholic searched, jewish searched)"]

    strict = ask(admin, strict_fifties(wola))
    expect stretches(admin, strict) == ["1850-1859 open (catholic open, jewish searched)"]
    expect plan_rows(admin, strict) == ["{catholic} (catholic) closes 10"]

    jewish = ask(admin, Draft { ..strict_fifties(wola), series: ["Jewish"] })
    expect stretches(admin, jewish) == ["1850-1859 ruled_out (jewish searched)"]
  })
}

test "with registers_only, a register isn't recommended for a year that isn't over" {
  with_server(() => {
    admin = log_in_at("2027-01-09T12:00:00Z")
    wola = add_village(admin, "Wola")
    register = add_book(admin, births(:register, [span(wola, 2000, 2099)]))
    index = add_book(admin, births(:complete_index, [span(wola, 2000, 2099)]))
    _ = add_search(admin, posting(index, 2026, 2027, ["Nowak"]))

    strict = ask(admin, Draft { ..draft([wola], 2026, 2027, ["Nowak"]), registers_only: true })
    expect stretches(admin, strict)
      == ["2026-2026 open (null open)", "2027-2027 year_not_over (null year_not_over)"]
    expect plan_rows(admin, strict) == ["{register} (null) closes 1"]
  })
}
