import ./catalogue { Book, BookKind }
import ./samples { archive_of, births, posting, question, revise, span }
import ./searches { Posting }

// Each search takes two hours. The question is about Nowak in Wola from 1800 to 1819.
fn measured(
  postings: [Posting],
  series: questions.Distinct? = none,
  registers_only: Bool = false,
) -> Effort {
  covers = span("wola", 1800, 1899)
  books: List<(Text, Book)> = [
    ("register", births(:register, [covers])),
    ("index", births(:complete_index, [covers])),
    ("cards", births(:incomplete_index, [covers])),
    ("website", births(:incomplete_index, [covers])),
    ("catholic", Book { ..births(:register, [covers]), series: "catholic" }),
    ("jewish", Book { ..births(:register, [covers]), series: "jewish" }),
  ]
  measure(
    Question { ..question(["wola"], 1800, 1819, ["Nowak"]), series, registers_only },
    archive_of(books, postings),
  )
}

test "the later of two overlapping searches is charged for the overlap" {
  effort = measured([
    posting("index", 1800, 1809, ["Nowak"]),
    posting("register", 1805, 1824, ["Nowak", "Kowal"]),
  ])
  (first, second) = (effort.searches[0], effort.searches[1])
  expect (first.read, first.closed, first.repeated) == (10, 10, 0)
  expect (second.read, second.closed, second.repeated) == (15, 10, 5)
  expect second.repeats == ["0"]
  expect effort.hours == 2.75 and effort.repeated_hours == 0.25
}

test "an incomplete index is only duplicated by searching it again" {
  book = each("cards", "website", "register")
  effort = measured([posting("cards", 1800, 1809, ["Nowak"]), posting(book, 1800, 1809, ["Nowak"])])
  expect effort.searches[0].closed == 0
  expect effort.searches[1].repeated == if book == "cards" { 10 } else { 0 }
}

test "finishing an inconclusive search duplicates nothing" {
  search = posting(each("cards", "register"), 1800, 1809, ["Nowak"])
  expect measured([Posting { ..search, result: :inconclusive }, search]).repeated_hours == 0
}

test "a search outside the question isn't listed" {
  effort = measured([
    posting("register", 1820, 1829, ["Nowak"]),
    posting("register", 1800, 1809, ["Kowal"]),
  ])
  expect effort.searches == [] and effort.hours == 0
}

fn read_each(books: [Str]) -> List<Posting> {
  books.map(book => posting(book, 1800, 1809, ["Nowak"]))
}

test "a search is only judged against those of its own series" {
  effort = measured(read_each(["catholic", "jewish", "register", "jewish", "index"]))
  expect effort.searches.map(row => row.series else "-")
    == ["catholic", "jewish", "-", "jewish", "-"]
  expect effort.searches.map(row => row.closed) == [10, 10, 10, 0, 0]
  expect effort.searches.map(row => row.repeats.join(" ")) == ["", "", "", "1", "2"]
  expect effort.repeated_hours == 4
}

test "a question that names series isn't charged for any other" {
  effort = measured(read_each(["catholic", "register", "jewish", "catholic"]), ["jewish"])
  expect effort.searches.map(row => row.search) == ["2"]
  expect effort.hours == 2 and effort.repeated_hours == 0
}

test "with registers_only, a search is only judged against those of registers" {
  postings = read_each(["index", "cards", "register", "cards", "index", "register", "jewish"])
  effort = measured(postings, registers_only: true)
  expect effort.searches.map(row => "{row.search} {row.closed} {row.repeats.join(" ")}")
    == ["2 10 ", "5 0 2", "6 10 "]
  expect effort.hours == 6 and effort.repeated_hours == 2
}

test "with registers_only, a search is listed if its book was a register then and is one now" {
  (was, now) = (each(BookKind.all), each(BookKind.all))
  var archive = archive_of([("b", births(was, [span("wola", 1800, 1899)]))], read_each(["b"]))
  revise(edit archive, "b", births(now, [span("wola", 1800, 1899)]))
  asked = Question { ..question(["wola"], 1800, 1819, ["Nowak"]), registers_only: true }
  expect measure(asked, archive).searches.size
    == if was is :register and now is :register { 1 } else { 0 }
}

test "searches that didn't save their book's revision are only duplicates while one settles" {
  register = births(:register, [span("wola", 1800, 1899)])
  var archive = archive_of([("b", register)], read_each(["b", "b"]))
  revision = each(0, 1)
  for edit evidence in archive.searches { evidence.book_revision = revision }

  asked = question(["wola"], 1800, 1819, ["Nowak"])
  expect measure(asked, archive).repeated_hours == 2

  revise(edit archive, "b", Book { ..register, kind: :incomplete_index })
  expect measure(asked, archive).repeated_hours == if revision == 0 { 0 } else { 2 }
}
