import tasks
import ./catalogue { Book, BookKind, CatalogueEntry, Village }
import ./samples { births, now, posting, question, span }
import ./searches { Find, Posting }
import ./state { Filing }
import ./years { Years }

// A request may use 256 MiB. These tests are smaller, and so is their limit.
const limits = tasks.Limits { memory: 1 << 20 }

fn county_index() -> Book {
  births(:complete_index, List.filled_by(500, i => span("village {i}", 1800, 1899)))
}

// A store in which the same search was posted 200 times.
fn searched_often(book: Book, sent: Posting) -> State {
  var state = State {}
  state.villages.put("village 0", Village { name: "Wola" })
  state.books.put("book", CatalogueEntry { book, revision: 1 })
  search = Frozen.of(searches.from_posting(sent, book))
  filing = Filing { search, researcher: "ann", posted_at: Moment.epoch(), book_revision: 1 }
  for i in 0..200 { state.searches.put(i.zero_pad(3), filing) }

  state
}

test "a small question is answered though a county's index has often been searched" {
  state = searched_often(county_index(), posting("book", 1800, 1899, ["Nowak"]))
  asked = question(["village 0"], 1800, 1809, ["Nowak"])
  expect tasks.isolated(limits, () => coverage_of(state, asked, now).totals.ruled_out) == 10
}

test "no report's memory grows with the part of a search that isn't asked about" {
  var book = births(:register, [span("village 0", 1000, 2999)])
  var sent = posting("book", 1000, 2999, ["Nowak"])
  match each("villages", "lost volumes", "finds", "notes") {
    "villages" => book = county_index()
    "lost volumes" => {
      book.covers += [span("village 1", 1000, 2999), span("village 2", 1000, 2999)]
      book.lost = List.filled_by(50, i => Years { from: 1001 + 2 * i, to: 1001 + 2 * i })
    }
    "finds" => {
      sent.result = :found
      sent.finds = List.filled(500, Find { village: "village 0", year: 1700, spelling: "Nowak" })
    }
    else => sent.notes = "ż".repeat(4_000)
  }

  (state, asked) = (searched_often(book, sent), question(["village 0"], 1800, 1809, ["Nowak"]))
  expect tasks.isolated(limits, () => coverage_of(state, asked, now).totals.ruled_out) == 10
  expect tasks.isolated(limits, () => gaps_of(state, asked, now).unsearched) == 0
  expect tasks.isolated(limits, () => effort_of(state, asked, now).searches.size) == 200
  expect tasks.isolated(limits, () => recommendations_for(state, asked, now, 10).books.size) == 0
}

test "no report's memory grows with how much of the question each of many books covers" {
  villages = List.filled_by(5, i => "village {i}")
  var state = State {}
  for name in villages { state.villages.put(name, Village { name }) }

  // Between them, the books cover all of the question.
  kind = each(BookKind.all)
  (shape, books_needed) = each(("whole", 1), ("one village", 5), ("half", 2), ("lost volume", 2))
  for i in 0..200 {
    var book = births(kind, villages.map(village => span(village, 1600, 1899)))
    half = Years { from: 1600 + i % 2 * 150, to: 1749 + i % 2 * 150 }
    match shape {
      "one village" => book.covers = [span(villages[i % 5], 1600, 1899)]
      "half" => book.covers = villages.map(village => span(village, half.from, half.to))
      "lost volume" => book.lost = [half]
      else => {}
    }

    state.books.put(i.zero_pad(3), CatalogueEntry { book, revision: 1 })
  }

  asked = question(villages, 1600, 1899, ["Nowak", "Novak", "Kowal", "Koval"])
  expect tasks.isolated(limits, () => coverage_of(state, asked, now).totals.unsearched) == 6_000
  expect tasks.isolated(limits, () => gaps_of(state, asked, now).unsearched) == 6_000
  expect tasks.isolated(limits, () => effort_of(state, asked, now).searches.size) == 0

  plan = tasks.isolated(limits, () => recommendations_for(state, asked, now, 100))
  expect (plan.books.size, plan.books.sum(book => book.closes))
    == if kind is :incomplete_index { (0, 0) } else { (books_needed, 6_000) }
}
