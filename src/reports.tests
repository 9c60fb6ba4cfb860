import tasks
import ./catalogue { Book, CatalogueEntry, Village }
import ./samples { births, now, posting, question, span }
import ./searches { Find, Posting }
import ./state { Filing }
import ./years { Years }

// A request may use 256 MiB. These tests are smaller, and so is their limit.
const limits = tasks.Limits { memory: 1 << 20 }

fn county_index() -> Book {
  births(:complete_index, List.filled_by(500, i => span("village {i}", 1800, 1899)))
}

// A store in which the same search was posted 200 times.
fn searched_often(book: Book, sent: Posting) -> State {
  var state = State {}
  state.villages.put("village 0", Village { name: "Wola" })
  state.books.put("book", CatalogueEntry { book, revision: 1 })
  search = Frozen.of(searches.from_posting(sent, book))
  filing = Filing { search, researcher: "ann", posted_at: Moment.epoch(), book_revision: 1 }
  for i in 0..200 { state.searches.put(i.zero_pad(3), filing) }

  state
}

test "a small question is answered though a county's index has often been searched" {
  state = searched_often(county_index(), posting("book", 1800, 1899, ["Nowak"]))
  asked = question(["village 0"], 1800, 1809, ["Nowak"])
  expect tasks.isolated(limits, () => coverage_of(state, asked, now).totals.ruled_out) == 10
}

test "no report's memory grows with the part of a search that isn't asked about" {
  var book = births(:register, [span("village 0", 1000, 2999)])
  var sent = posting("book", 1000, 2999, ["Nowak"])
  match each("villages", "lost volumes", "finds", "notes") {
    "villages" => book = county_index()
    "lost volumes" => {
      book.covers += [span("village 1", 1000, 2999), span("village 2", 1000, 2999)]
      book.lost = List.filled_by(50, i => Years { from: 1001 + 2 * i, to: 1001 + 2 * i })
    }
    "finds" => {
      sent.result = :found
      sent.finds = List.filled(500, Find { village: "village 0", year: 1700, spelling: "Nowak" })
    }
    else => sent.notes = "ż".repeat(4_000)
  }

  (state, asked) = (searched_often(book, sent), question(["village 0"], 1800, 1809, ["Nowak"]))
  expect tasks.isolated(limits, () => coverage_of(state, asked, now).totals.ruled_out) == 10
  expect tasks.isolated(limits, () => gaps_of(state, asked, now).unsearched) == 0
  expect tasks.isolated(limits, () => effort_of(state, asked, now).searches.size) == 200
  expect tasks.isolated(limits, () => recommendations_for(state, asked, now, 10).books.size) == 0
}
