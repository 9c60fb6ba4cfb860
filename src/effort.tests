import ./catalogue { Book }
import ./samples { archive_of, births, posting, question, span }
import ./searches { Posting }

// Each search takes two hours. The question is about Nowak in Wola from 1800 to 1819.
fn effort_of(postings: [Posting]) -> Effort {
  covers = span("wola", 1800, 1899)
  books: List<(Text, Book)> = [
    ("register", births(:register, [covers])),
    ("index", births(:complete_index, [covers])),
    ("cards", births(:incomplete_index, [covers])),
    ("website", births(:incomplete_index, [covers])),
  ]
  measure(question(["wola"], 1800, 1819, ["Nowak"]), archive_of(books, postings))
}

test "the later of two overlapping searches is charged for the overlap" {
  effort = effort_of([
    posting("index", 1800, 1809, ["Nowak"]),
    posting("register", 1805, 1824, ["Nowak", "Kowal"]),
  ])
  (first, second) = (effort.searches[0], effort.searches[1])
  expect (first.read, first.closed, first.repeated) == (10, 10, 0)
  expect (second.read, second.closed, second.repeated) == (15, 10, 5)
  expect second.repeats == ["0"]
  expect effort.hours == 2.75 and effort.repeated_hours == 0.25
}

test "an incomplete index is only duplicated by searching it again" {
  book = each("cards", "website", "register")
  effort =
    effort_of([posting("cards", 1800, 1809, ["Nowak"]), posting(book, 1800, 1809, ["Nowak"])])
  expect effort.searches[0].closed == 0
  expect effort.searches[1].repeated == if book == "cards" { 10 } else { 0 }
}

test "finishing an inconclusive search duplicates nothing" {
  search = posting(each("cards", "register"), 1800, 1809, ["Nowak"])
  expect effort_of([Posting { ..search, result: :inconclusive }, search]).repeated_hours == 0
}

test "a search outside the question isn't listed" {
  effort = effort_of([
    posting("register", 1820, 1829, ["Nowak"]),
    posting("register", 1800, 1809, ["Kowal"]),
  ])
  expect effort.searches == [] and effort.hours == 0
}
