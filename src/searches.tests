import ./samples { births, posting, span }

// Lipa joined the parish in 1851, and the volume for the 1860s is lost.
fn parish_book() -> Book {
  Book {
    ..births(:register, [span("wola", 1800, 1899), span("lipa", 1851, 1899)]),
    lost: [Years { from: 1860, to: 1869 }],
  }
}

fn post(outcome: Outcome, finds: Finds) -> Search {
  from_posting(
    Posting { ..posting("b", 1840, 1950, ["Nowak"]), result: outcome, finds },
    parish_book(),
  )
}

test "a search's ground follows the boundary, and leaves out the lost volume" {
  expect post(:nothing_found, []).ground == [
    span("wola", 1840, 1859),
    span("wola", 1870, 1899),
    span("lipa", 1851, 1859),
    span("lipa", 1870, 1899),
  ]
}

test "nobody can search years that the book doesn't hold" {
  (from, to) = each((1860, 1869), (1900, 1910))
  expect from_posting(posting("b", from, to, ["Nowak"]), parish_book()) fails :nothing_to_read
}

test "the finds have to agree with the result" {
  find = Find { village: "wola", year: 1840, spelling: "NOWAK" }
  expect post(each(:found, :inconclusive), [find]).finds[0].spelling == "nowak"
  expect post(:found, []) fails :finds_contradict_result
  expect post(:nothing_found, [find]) fails :finds_contradict_result
}

test "a find has to be inside the search" {
  (village, year, spelling) = each(
    ("lipa", 1850, "Nowak"),
    ("wola", 1839, "Nowak"),
    ("wola", 1860, "Nowak"),
    ("wola", 1840, "Novak"),
  )
  expect post(:found, [Find { village, year, spelling }]) fails :find_outside_search
}

test "a search that's on file loses its spellings' invisible characters, and nothing else" {
  search = post(:found, [Find { village: "wola", year: 1840, spelling: "Nowak", entry: "Anna" }])
  saved = SearchV1 {
    case: search.case,
    book: search.book,
    book_kind: search.book_kind,
    book_records: search.book_records,
    years: search.years,
    ground: search.ground,
    spellings: ["no\u{ad}wak", "nowak\u{200b}"],
    hours: search.hours,
    result: search.result,
    finds: [Find { ..search.finds[0], spelling: "no\u{ad}wak" }],
    notes: search.notes,
  }

  expect saved.upgraded().upgraded().upgraded() == search
}

test "a search that's on file gets plain marks in its spellings, and nothing else" {
  find = Find { village: "wola", year: 1840, spelling: "O'Brien", entry: "Anna O’Brien" }
  sent = Posting {
    ..posting("b", 1840, 1950, ["O'Brien", "Nowak-Kowal"]),
    case: "O’Brien estate",
    result: :found,
    finds: [find],
    notes: "folios 3–9",
  }

  search = from_posting(sent, parish_book())
  saved = SearchV2 {
    case: search.case,
    book: search.book,
    book_kind: search.book_kind,
    book_records: search.book_records,
    years: search.years,
    ground: search.ground,
    spellings: ["o’brien", "nowak–kowal", "o'brien"],
    hours: search.hours,
    result: search.result,
    finds: [Find { ..find, spelling: "o’brien" }],
    notes: search.notes,
  }

  expect saved.upgraded().upgraded() == search
}
