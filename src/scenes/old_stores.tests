// Starts today's server on the stores that older releases saved. test/old_stores/README.md lists
// what each has.
import json
import server/scenarios { kill, start }
import ../main
import ../names
import ../questions { Draft }
import ../samples { draft }
import ./helpers {
  add_book, ask, effort_rows, expect_found, expect_seven_years_settled, log_in, log_in_at,
  read_fifties, register_of, revise_book, stretches, strict_fifties,
}

with scenarios

const first_release = embed "../../test/old_stores/first_release/"
const before_plain_marks = embed "../../test/old_stores/before_plain_marks/"
const before_series = embed "../../test/old_stores/before_series/"
const before_registers_only = embed "../../test/old_stores/before_registers_only/"
const before_dotted_i = embed "../../test/old_stores/before_dotted_i/"

// A test can't check a password that was hashed outside it, so this adds an admin named kim.
fn with_store(files: [(Str, [u8])], scene: fn()) {
  scenarios.run(main.main, autostart: false, () => {
    for (name, bytes) in files { scenarios.write_file("data/{name}", bytes) }

    start(["ADMIN_NAME=kim", "ADMIN_PASSWORD=kim password"])
    scene()
  })
}

// ## The first release

test "the first release's rows are read through every later version, and lose only a soft hyphen" {
  with_store(first_release, () => {
    kim = log_in("kim")
    (posted, asked) = (kim.get("/searches"), kim.get("/questions"))
    expect posted.json_at("items.0.spellings") == `["nowak"]`
    expect posted.text_at("items.0.notes") == "folio 3" and not posted.contains("book_records")
    expect asked.json_at("items.0.spellings") == `["nowak"]`

    path = "/questions/{asked.text_at("items.0.id")}"
    expect_found(kim, path, "nowak")
    expect effort_rows(kim, path)
      == ["null: 10 read, 10 closed, 0 repeated", "null: 10 read, 0 closed, 10 repeated"]
  })
}

// ## Before plain apostrophes and hyphens

test "searches and questions that were already on file match whichever apostrophe was typed" {
  with_store(before_plain_marks, () => {
    kim = log_in("kim")
    in_case = "case={"O'Brien estate".percent_encode()}"
    (posted, asked) = (kim.get("/searches?{in_case}"), kim.get("/questions?{in_case}"))
    expect posted.int_at("items.size") == 2 and asked.int_at("items.size") == 3
    expect posted.text_at("items.0.case") == "O’Brien estate"
    expect posted.json_at("items.0.spellings") == `["o'brien"]`

    for i in 0..3 {
      expect asked.json_at("items.{i}.spellings") == `["o'brien"]`
      expect_found(kim, "/questions/{asked.text_at("items.{i}.id")}", "o'brien")
    }
  })
}

test "twin villages that were already on file stay apart, and still work" {
  with_store(before_plain_marks, () => {
    kim = log_in("kim")
    first_page = kim.get("/villages?limit=1")
    pages = [first_page, kim.get("/villages?limit=1&cursor={first_page.text_at("next")}")]
    expect pages.map(page => page.text_at("items.0.name")) == ["St John's", "St John’s"]

    (own, other) = each((0, 1), (1, 0))
    (id, name) = (pages[own].text_at("items.0.id"), pages[own].text_at("items.0.name"))
    books = kim.get("/books?village={id}")
    expect books.int_at("items.size") == 1
    _ = read_fifties(kim, books.text_at("items.0.id"))
    both = ask(kim, draft([id, pages[other].text_at("items.0.id")], 1850, 1859, ["Nowak"]))
    report = kim.get("{both}/coverage")
    expect report.int_at("by_village.0.ruled_out") == 10
    expect report.int_at("by_village.1.unsearched") == 10

    renames: List<(Text, Int)> = [
      (name, 200),
      (name.upper_ascii(), 200),
      (pages[other].text_at("items.0.name"), 409),
      ("St John the Baptist", 200),
      (name, 409),
    ]
    for (new_name, status) in renames {
      expect kim.put("/villages/{id}", json.object().put("name", new_name).finish()).status()
        == status
    }
  })
}

test "a search that was already on file settles only the years that had ended" {
  with_store(before_plain_marks, () => {
    kim = log_in("kim")
    path = "/questions/{kim.get("/questions?case=Nowak+estate").text_at("items.0.id")}"
    expect_seven_years_settled(kim, path)

    years_later = log_in_at("2040-01-01T00:00:00Z", "kim")
    expect stretches(years_later, path, "gaps") == ["2027-2029 open (null open)"]
  })
}

// ## Before series

test "books that were already on file keep their searches as they're given series" {
  with_store(before_series, () => {
    kim = log_in("kim")
    (asked, books) = (kim.get("/questions"), kim.get("/books"))
    expect asked.json_at("items.0.series") == "null" and books.json_at("items.0.series") == "null"

    (path, wola) = ("/questions/{asked.text_at("items.0.id")}", asked.text_at("items.0.villages.0"))
    expect stretches(kim, path) == ["1850-1859 ruled_out (null searched)"]
    expect effort_rows(kim, path)
      == ["null: 10 read, 10 closed, 0 repeated", "null: 10 read, 0 closed, 10 repeated"]

    catholic = register_of(wola, "Catholic")
    expect revise_book(kim, books.text_at("items.0.id"), 1, catholic).status() == 200
    expect stretches(kim, path) == ["1850-1859 ruled_out (null searched, catholic searched)"]
    expect effort_rows(kim, path)
      == ["catholic: 10 read, 10 closed, 0 repeated", "null: 10 read, 10 closed, 0 repeated"]

    third = add_book(kim, register_of(wola, "Jewish"))
    expect stretches(kim, path)
      == ["1850-1859 open (null searched, catholic searched, jewish open)"]
    expect revise_book(kim, third, 1, catholic).status() == 200
    expect stretches(kim, path) == ["1850-1859 ruled_out (null searched, catholic searched)"]

    reports = ["coverage", "gaps", "effort", "recommendations"]
    answers = reports.map(name => kim.get("{path}/{name}").body)
    kill()
    start([])
    expect reports.map(name => kim.get("{path}/{name}").body) == answers
  })
}

// ## Before registers_only

test "a question that was already on file doesn't insist on the registers" {
  with_store(before_registers_only, () => {
    expect log_in("kim").get("/questions").json_at("items.0.registers_only") == "false"
  })
}

test "a search that was already on file counts for registers_only, unless its book became an index" {
  with_store(before_registers_only, () => {
    kim = log_in("kim")
    wola = kim.get("/villages").text_at("items.0.id")
    index = kim.get("/books").text_at("items.1.id")
    expect revise_book(kim, index, 2, register_of(wola)).status() == 200

    (spelling, verdict) =
      each(("Nowak", "ruled_out (null searched)"), ("Kowal", "open (null open)"))
    strict = ask(kim, Draft { ..strict_fifties(wola), spellings: [names.Typed(spelling)] })
    expect stretches(kim, strict) == ["1850-1859 {verdict}"]
  })
}

// ## Before İ and control characters

test "a find that was already on file counts, though it has an İ or a control character" {
  with_store(before_dotted_i, () => {
    kim = log_in("kim")
    spelling = each("çelik", "nowak")
    in_case = "case={spelling.percent_encode()}+estate"
    expect kim.get("/searches?{in_case}").int_at("items.size") == 2

    asked = kim.get("/questions?{in_case}")
    expect asked.json_at("items.0.spellings") == json.encode([spelling])
    expect_found(kim, "/questions/{asked.text_at("items.0.id")}", spelling)
  })
}

test "series that were already on file merge, and one with nothing left of its name stays apart" {
  with_store(before_dotted_i, () => {
    kim = log_in("kim")
    (books, asked) = (kim.get("/books"), kim.get("/questions?case=Kowal+estate"))
    expect [0, 1, 2, 3].map(i => books.json_at("items.{i}.series"))
      == ["null", `"civil"`, `"civil"`, `""`]
    expect asked.json_at("items.0.series") == `["civil"]`
    expect asked.json_at("items.0.registers_only") == "true"
    expect asked.json_at("items.1.spellings") == `["kowal",""]`

    expect [0, 1].flat_map(i => stretches(kim, "/questions/{asked.text_at("items.{i}.id")}"))
      == ["1850-1859 ruled_out (civil searched)", "1850-1859 open ( open, civil searched)"]
  })
}

test "villages on file that become twins stay apart, and each keeps its own name" {
  with_store(before_dotted_i, () => {
    kim = log_in("kim")
    villages = kim.get("/villages")
    expect [0, 1, 2, 3].map(i => villages.text_at("items.{i}.name"))
      == ["İzmit", "İZMİT", "Wola", "Wo\u{1f}la"]

    renames: List<(Int, Text, Int)> = [
      (0, "İzmit", 200),
      (1, "İZMİT", 200),
      (0, "İZMİT", 409),
      (1, "İzmit", 409),
      (0, "izmit", 200),
      (1, "Izmit", 409),
      (3, "WO\u{1f}LA", 200),
      (3, "Wola", 409),
      (2, "Wo\u{1f}la", 409),
      (2, "Wo\u{0}la", 409),
    ]
    for (at, name, status) in renames {
      path = "/villages/{villages.text_at("items.{at}.id")}"
      expect kim.put(path, json.object().put("name", name).finish()).status() == status
    }
  })
}
