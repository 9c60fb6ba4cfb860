import ./catalogue { Book, BookKind }
import ./names { TypedList }
import ./samples { archive_of, births, post, posting, question, revise, span }
import ./searches { Find, Posting }
import ./years { Years }

table letter(reason: Reason) -> Str {
  :ruled_out             => "x"
  :found                 => "F"
  :open                  => "."
  :year_not_over         => "?"
  :incomplete_index_only => "i"
  :index_only            => "I"
  :partly_lost           => "P"
  :lost                  => "L"
  :not_catalogued        => "-"
}

// Draws the years 1800 to 1809, with a word for each village and spelling.
fn draw(
  archive: Archive,
  villages: List<Text> = ["wola"],
  spellings: TypedList = ["Nowak"],
  series: questions.Distinct? = none,
  registers_only: Bool = false,
) -> Text {
  asked = Question { ..question(villages, 1800, 1809, spellings), series, registers_only }
  lines = survey(asked, archive)
  lines.map(line => line.cells.map(cell => letter(cell.reason)).join("")).join(" ")
}

fn wola_book(kind: BookKind, lost: List<Years> = []) -> Book {
  Book { ..births(kind, [span("wola", 1800, 1809)]), lost }
}

fn read_whole(book: Book) -> Archive {
  archive_of([("b", book)], [posting("b", 1800, 1809, ["Nowak"])])
}

const middle_years: List<Years> = [Years { from: 1803, to: 1805 }]

test "overlapping searches add up, each for its own spellings" {
  archive = archive_of(
    [("b", wola_book(:register))],
    [posting("b", 1790, 1803, ["Nowak"]), posting("b", 1802, 1806, ["nowak", "Novak"])],
  )
  expect draw(archive, spellings: ["Nowak", "Novak", "Nowack"])
    == "xxxxxxx... ..xxxxx... .........."
}

test "a search follows a boundary change" {
  archive = archive_of(
    [
      ("old parish", births(:register, [span("wola", 1800, 1809), span("lipa", 1800, 1804)])),
      ("new parish", births(:register, [span("lipa", 1805, 1808)])),
    ],
    [posting("old parish", 1800, 1809, ["Nowak"])],
  )
  expect draw(archive, ["wola", "lipa"]) == "xxxxxxxxxx xxxxx....-"
}

test "an incomplete index rules nothing out, even where its register is lost" {
  archive = archive_of(
    [("register", wola_book(:register, middle_years)), ("index", wola_book(:incomplete_index))],
    [posting("index", 1800, 1809, ["Nowak"])],
  )
  expect draw(archive) == "...iii...."
}

test "an index has to be complete both when it's searched and now" {
  (was, now) = (
    each(BookKind.complete_index, :incomplete_index),
    each(BookKind.complete_index, :incomplete_index),
  )
  var archive = read_whole(wola_book(was))
  revise(edit archive, "b", wola_book(now))
  expect draw(archive).contains("x") == (was is :complete_index and now is :complete_index)
}

test "a volume that turns up still has to be searched" {
  var archive = read_whole(wola_book(:register, middle_years))
  expect draw(archive) == "xxxLLLxxxx"
  revise(edit archive, "b", wola_book(:register))
  expect draw(archive) == "xxx...xxxx"
}

test "a search loses the years that its book turns out not to hold" {
  var archive = read_whole(wola_book(:register))
  revise(edit archive, "b", Book {
    ..births(:register, [span("wola", 1800, 1807)]),
    lost: middle_years,
  })

  expect draw(archive) == "xxxLLLxx--"
}

test "an inconclusive search settles nothing, but its find keeps a year from being ruled out" {
  broken_off = Posting {
    ..posting("b", 1800, 1809, ["Nowak"]),
    result: :inconclusive,
    finds: [Find { village: "wola", year: 1802, spelling: "Nowak" }],
  }

  var archive = archive_of([("b", wola_book(:register))], [broken_off])
  expect draw(archive) == ".........."
  post(edit archive, posting("b", 1800, 1804, ["Nowak"]))
  expect draw(archive) == "xxFxx....."
}

fn two_faiths(jewish: Book) -> Archive {
  archive_of(
    [
      ("catholic", Book { ..wola_book(:register, middle_years), series: "catholic" }),
      ("jewish", Book { ..jewish, series: "jewish" }),
    ],
    [posting("catholic", 1800, 1807, ["Nowak"])],
  )
}

test "nothing is ruled out until every series that covers it is searched" {
  var archive = two_faiths(births(:register, [span("wola", 1802, 1808)]))
  expect draw(archive) == "xx........"
  post(edit archive, posting("jewish", 1800, 1809, ["Nowak"]))
  expect draw(archive) == "xxxPPPxx.."
}

test "a series that's lost, or only in an incomplete index, keeps a year from being ruled out" {
  expect draw(two_faiths(wola_book(:register, [Years { from: 1800, to: 1809 }]))) == "PPPLLLPP.."
  expect draw(two_faiths(wola_book(:incomplete_index))) == "iiiiiiii.."
}

test "just the series that a question names count, even where they have no book" {
  archive = two_faiths(births(:register, [span("wola", 1802, 1804)]))
  expect draw(archive, series: ["catholic"]) == "xxxLLLxx.."
  expect draw(archive, series: ["jewish"]) == "--...-----"
  expect draw(archive, series: ["jewish", "catholic"]) == "--...---.."
}

test "with registers_only, ground stays open until its register is searched" {
  var archive = archive_of(
    [("index", wola_book(:complete_index)), ("register", wola_book(:register))],
    [posting("index", 1800, 1809, ["Nowak"]), posting("index", 1800, 1809, ["Nowak"])],
  )
  expect draw(archive, registers_only: true) == ".........."
  post(edit archive, posting("register", 1802, 1804, ["Nowak"]))
  expect draw(archive, registers_only: true) == "..xxx....."
  expect draw(archive) == "xxxxxxxxxx"
}

test "with registers_only, a book has to be a register both when it's searched and now" {
  (was, now) = (each(BookKind.all), each(BookKind.all))
  var archive = read_whole(wola_book(was))
  revise(edit archive, "b", wola_book(now))
  expect draw(archive, registers_only: true).contains("x")
    == (was is :register and now is :register)
}

test "with registers_only, a find in an index still keeps a year from being ruled out" {
  in_index = Posting {
    ..posting("index", 1800, 1809, ["Nowak"]),
    result: :found,
    finds: [Find { village: "wola", year: 1802, spelling: "Nowak" }],
  }

  index = wola_book(each(BookKind.complete_index, :incomplete_index))
  var archive = archive_of([("index", index), ("register", wola_book(:register))], [in_index])
  expect draw(archive, registers_only: true) == ".........."
  post(edit archive, posting("register", 1800, 1809, ["Nowak"]))
  expect draw(archive, registers_only: true) == "xxFxxxxxxx"
}

test "with registers_only, a series that's only in an index comes after an open one" {
  var archive = two_faiths(wola_book(each(BookKind.complete_index, :incomplete_index)))
  post(edit archive, posting("jewish", 1800, 1809, ["Nowak"]))
  expect draw(archive, registers_only: true) == "IIIIIIII.."
  expect draw(archive, series: ["jewish", "civil"], registers_only: true) == "IIIIIIIIII"
  expect draw(archive, series: ["catholic"], registers_only: true) == "xxxLLLxx.."
}
