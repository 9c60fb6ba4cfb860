// Takes random steps on both the server and the model, and compares their reports after each. The
// world is small, so that books and searches often overlap. Its last years end as the trial goes
// on.
import json { Json }
import random
import server/scenarios { TestClient }
import ./advice_report { Recommendations }
import ./catalogue { Book, BookKind, Span }
import ./coverage_report { Coverage, Gaps, LineReport }
import ./effort
import ./model { Combination, Model }
import ./names { Typed }
import ./samples { births, draft, posting, span }
import ./searches { Find, Hours, Posting, ReadVillages }
import ./tally
import ./years { Years }

const spellings: List<Text> = ["o'brien", "nowak-kowal", "kowal"]

// The unnamed series is "".
const all_series: List<Text> = ["", "jewish", "greek-catholic"]
const first_year = 2022
const last_year = 2029

type Trial {
  client: TestClient,
  rng: random.Rng,
  villages: List<Text>,
  series: List<Text>,  // those that its books may have
  question: Text,
  asked: List<Combination>,
  model: Model,
  sent_books: Map<Text, Book> = Map(),
}

// The question leaves out a village, a spelling and a year at each end. Without `has_series`,
// neither it nor any book names a series.
pub fn run(
  villages: List<Text>,
  seed: u64,
  has_series: Bool,
  registers_only: Bool,
  log_in_at: fn(Str) -> TestClient,
) {
  librarian = log_in_at("2027-06-01T12:00:00Z")
  var rng = random.new(seed)
  (one, another) = (typed(edit rng, "O'Brien"), typed(edit rng, "Nowak-Kowal"))
  var asked_about = draft([villages[0], villages[1]], first_year + 1, last_year - 1, [one, another])
  asked_about.registers_only = registers_only
  series = copy all_series[..if has_series { 2 + rng.below(2) } else { 1 }]
  named = copy all_series[1..if has_series and rng.below(2) == 0 { 2 + rng.below(2) } else { 1 }]
  if not named.is_empty() {
    asked_about.series = named.map(name => Typed(typed(edit rng, name)))
  }

  id = librarian.post("/questions", json.encode(asked_about)).text_at("id")
  asked = combinations(villages[..2], spellings[..2], asked_about.years)
  var trial = Trial {
    client: librarian,
    rng,
    villages,
    series,
    question: "/questions/{id}",
    asked,
    model: Model { this_year: 2027, named, registers_only },
  }

  for _ in 0..3 { trial.add_book() }
  for _ in 0..22 {
    match trial.rng.below(if has_series { 15 } else { 13 }) {
      0 => trial.add_book()
      1 | 2 => trial.revise_book()
      3 => trial.change_record_type()
      4 => trial.withdraw()
      5 => trial.revise_and_put_back()
      6 => {
        trial.model.this_year += 1
        trial.client = log_in_at("{trial.model.this_year}-01-01T00:00:00Z")
      }
      13 => trial.change_series()
      14 => trial.mark_lost()
      else => trial.search()
    }

    if registers_only and trial.rng.below(4) == 0 { trial.change_kind() }

    trial.compare_coverage()
    trial.compare_advice()
    trial.compare_effort()
  }
}

fn combinations(villages: [Text], names: [Text], range: Years) -> List<Combination> {
  var all = List<Combination>()
  for village in villages {
    for spelling in names {
      for year in range.from..=range.to { all.push(Combination { village, year, spelling }) }
    }
  }

  all
}

// The spelling, with any of the marks that a word processor might put in it, and any capital I.
fn typed(edit rng: random.Rng, spelling: Str) -> Text {
  (apostrophes, hyphens) = (samples.apostrophes.char_list(), samples.hyphens.char_list())
  spelling
    .replace("I", ["I", "İ", "I\u{307}", "\u{1f}I"][rng.below(4)])
    .replace("'", "{apostrophes[rng.below(apostrophes.size)]}")
    .replace("-", "{hyphens[rng.below(hyphens.size)]}")
}

// ## Steps

fn Trial.some_years(edit self) -> Years {
  (a, b) = (@rng.below(last_year - first_year + 1), @rng.below(last_year - first_year + 1))
  Years { from: first_year + min(a, b), to: first_year + max(a, b) }
}

// Returns it as it's typed, and as the model has it.
fn Trial.some_series(edit self) -> (Text?, Text) {
  name = copy @series[@rng.below(@series.size)]
  (if name == "" { none } else { typed(edit @rng, name.upper_ascii()) }, name)
}

fn Trial.some_book(edit self) -> (Book, model.Book) {
  var book = births(BookKind.all[@rng.below(3)], [])
  var plain = model.Book {
    is_births: @rng.below(6) > 0,
    is_complete: book.kind is not :incomplete_index,
    is_register: book.kind is :register,
    series: "",
    covered: [],
    lost: [],
  }

  (book.series, plain.series) = @some_series()
  if not plain.is_births { book.records = :deaths }
  for _ in 0..5 {
    (at, Years { from, to }) = (@rng.below(@villages.size), @some_years())
    village = copy @villages[at]
    if plain.covered.any(each => each.0 == village and from <= each.1 <= to) { continue }
    book.covers += [span(village, from, to)]
    for year in from..=to { plain.covered.push((village, year)) }
  }

  while @rng.below(3) == 0 {
    lost = @some_years()
    book.lost += [lost]
    for year in lost.from..=lost.to { plain.lost.push(year) }
  }

  (book, plain)
}

fn Trial.some_book_id(edit self) -> Text { @model.books.keys()[@rng.below(@model.books.size)] }

fn Trial.add_book(edit self) {
  (book, plain) = @some_book()
  id = @client.post("/books", json.encode(book)).text_at("id")
  @sent_books[id] = book
  @model.books[id] = plain
}

fn Trial.revise_book(edit self) {
  (id, (book, plain)) = (@some_book_id(), @some_book())
  @replace_book(id, book, plain)
}

fn Trial.revise_and_put_back(edit self) {
  (id, (book, plain)) = (@some_book_id(), @some_book())
  (original, original_plain) = (copy @sent_books[id], @model.book(id))
  @replace_book(id, book, plain)
  @replace_book(id, original, original_plain)
}

// This leaves the ground as it is, so the type alone decides what the book's searches count for.
fn Trial.change_record_type(edit self) {
  id = @some_book_id()
  (book, plain) = (copy @sent_books[id], @model.book(id))
  @replace_book(
    id,
    Book { ..book, records: if plain.is_births { :deaths } else { :births } },
    model.Book { ..plain, is_births: not plain.is_births },
  )
}

// This turns an index into a register, or a register into a complete index, and may turn it back.
fn Trial.change_kind(edit self) {
  id = @some_book_id()
  for _ in 0..1 + @rng.below(2) {
    (book, plain) = (copy @sent_books[id], @model.book(id))
    @replace_book(
      id,
      Book { ..book, kind: if plain.is_register { :complete_index } else { :register } },
      model.Book { ..plain, is_complete: true, is_register: not plain.is_register },
    )
  }
}

fn Trial.change_series(edit self) {
  id = @some_book_id()
  var book = copy @sent_books[id], plain = @model.book(id)
  (book.series, plain.series) = @some_series()
  @replace_book(id, book, plain)
}

fn Trial.mark_lost(edit self) {
  (id, lost) = (@some_book_id(), @some_years())
  var book = copy @sent_books[id], plain = @model.book(id)
  book.lost += [lost]
  for year in lost.from..=lost.to { plain.lost.push(year) }
  @replace_book(id, book, plain)
}

fn Trial.replace_book(edit self, id: Str, book: Book, plain: model.Book) {
  revision = @client.get("/books/{id}").int_at("revision")
  (searched, efforts) = (@searched(), @report<effort.Effort>("effort").searches)
  expect @client.put("/books/{id}", samples.revised(revision, book)).status() == 200

  // Whatever the model says, an edit reads nothing, and turns nobody's work into a duplicate. It
  // can only change which series count, or which one a search is in.
  earlier = @model.book(id)
  keeps_series = plain.series == earlier.series
  keeps_ground = plain.is_births == earlier.is_births and plain.covered == earlier.covered
  if keeps_series and (keeps_ground or @series.size == 1 or not @model.named.is_empty()) {
    expect @searched().all(at => searched.has(at))
  }

  for now in @report<effort.Effort>("effort").searches {
    expect not keeps_series
      or efforts.all(was => was.search != now.search or now.repeated <= was.repeated)
  }

  @sent_books[id] = book
  @model.revise(id, plain)
}

fn Trial.withdraw(edit self) {
  if @model.searches.is_empty() { return }
  search = @model.searches.remove(@rng.below(@model.searches.size))
  expect @client.post("/searches/{search.id}/withdrawal", `{"reason":"oops"}`).status() == 200
}

// Half of the searches name no villages. The rest may name one twice, or one that isn't in the
// book.
fn Trial.some_villages(edit self) -> List<Text> {
  var named = List<Text>()
  if @rng.below(2) == 0 { return named }
  for _ in 0..1 + @rng.below(3) { named.push(@villages[@rng.below(@villages.size)]) }

  named
}

// A book is often searched more than once before anybody edits it.
fn Trial.search(edit self) {
  book_id = @some_book_id()
  for _ in 0..1 + @rng.below(3) { @search_in(book_id) }
}

fn Trial.search_in(edit self, book_id: Str) {
  range = @some_years()
  book = @model.book(book_id)
  (one, another) = (spellings[@rng.below(3)], spellings[@rng.below(3)])
  names: List<Text> = if one == another { [one] } else { [one, another] }
  named = @some_villages()
  read = combinations(@villages, names, range)
    .filter(at => book.holds(at.village, at.year) and (named.is_empty() or named.has(at.village)))
  hundredths = 1 + @rng.below(800)
  finds = read.filter(_ => @rng.below(12) == 0)
  is_finished = @rng.below(5) > 0
  as_typed = (typed(edit @rng, one.upper_ascii()), typed(edit @rng, another))
  sent = Posting {
    ..posting(book_id, range.from, range.to, [as_typed.0, as_typed.1]),
    villages: ReadVillages.of(named),
    hours: hours_of(hundredths),
    result: if not is_finished {
      :inconclusive
    } else if finds.is_empty() {
      :nothing_found
    } else {
      :found
    },
    finds: finds.map(at => {
      Find { village: at.village, year: at.year, spelling: typed(edit @rng, at.spelling) }
    }),
  }

  reply = @client.post("/searches", json.encode(sent))
  expect reply.status() == if read.is_empty() { 422 } else { 201 }
  if read.is_empty() { return }
  @model.searches.push(model.Search {
    id: reply.text_at("id"),
    book: book_id,
    read,
    finds,
    is_finished,
    was_complete: book.is_complete,
    was_register: book.is_register,
    was_births: book.is_births,
    hundredths,
    posted_in: @model.this_year,
    edits_before: @model.edited.count(id => id == book_id),
  })
}

fn hours_of(hundredths: Int) -> Hours {
  json.decode<Hours>("{hundredths / 100}.{(hundredths % 100).zero_pad(2)}")
}

// ## Comparisons

fn Trial.report<T: Json + Owned>(self, name: Str) -> T {
  json.decode<T>(@client.get("{@question}/{name}").body)
}

fn verdicts(lines: [LineReport]) -> List<(Combination, Text)> {
  lines.flat_map(line => line.stretches.flat_map(stretch => {
    combinations([line.village], [line.spelling], stretch.years)
      .map(at => (at, "{stretch.status} {stretch.reason}"))
  }))
}

// Each stretch has the model's series in all of its years, and is as long as it can be.
fn Trial.compare_series(self, line: LineReport) {
  for position, stretch in line.stretches {
    listed = stretch.series.map(entry => ("{entry.name else ""}", "{entry.state}"))
    for at in combinations([line.village], [line.spelling], stretch.years) {
      expect listed == @model.states(at)
    }

    next = line.stretches.get(position + 1) else continue
    expect next.years.from > stretch.years.to + 1
      or next.reason != stretch.reason
      or next.series != stretch.series
  }
}

fn Trial.searched(self) -> List<Combination> {
  verdicts(@report<Coverage>("coverage").lines)
    .filter(each => each.1.starts_with("searched"))
    .map(each => each.0)
}

fn Trial.tally(self, keep: fn(Combination) -> Bool) -> tally.Tally {
  kept = @asked.filter(keep).map(at => @model.verdict(at))
  tally.Tally {
    combinations: kept.size,
    searched: kept.count(verdict => verdict.starts_with("searched")),
    unsearched: kept.count(verdict => verdict.starts_with("unsearched")),
    no_records: kept.count(verdict => verdict.starts_with("no_records")),
    ruled_out: kept.count(verdict => verdict.ends_with("ruled_out")),
  }
}

fn Trial.compare_coverage(self) {
  (coverage, gaps) = (@report<Coverage>("coverage"), @report<Gaps>("gaps"))
  expected = @asked.map(at => (at, @model.verdict(at)))
  expect verdicts(coverage.lines) == expected
  expect verdicts(gaps.lines) == expected.filter(each => each.1.starts_with("unsearched"))
  expect gaps.not_catalogued == expected.count(each => each.1.ends_with("not_catalogued"))
  for line in coverage.lines + gaps.lines { @compare_series(line) }

  finds = coverage.finds.map(each => {
    Find { village, year, spelling, .. } = each.find.value
    (copy each.search, Combination { village, year, spelling })
  })

  expect finds == @model.finds(@asked)

  expect coverage.totals == @tally(_ => true) and gaps.unsearched == coverage.totals.unsearched
  expect (coverage.by_village.size, coverage.by_year.size, coverage.by_spelling.size) == (2, 6, 2)
  for part in coverage.by_village {
    expect part.tally.value == @tally(at => at.village == part.village)
  }

  for part in coverage.by_year {
    expect part.tally.value == @tally(at => at.year == part.year)
  }

  for part in coverage.by_spelling {
    expect part.tally.value == @tally(at => at.spelling == part.spelling)
  }
}

fn Trial.compare_advice(self) {
  advice = @report<Recommendations>("recommendations?limit=100").books.map(book => {
    closed = book.ground.flat_map(ground => {
      ground.years.flat_map(range => combinations([ground.village], [ground.spelling], range))
    })

    expect book.closes == closed.size and (book.series else "") == @model.book(book.book).series
    (book.book, closed)
  })

  expect advice == @model.advice(@asked)

  first = @report<Recommendations>("recommendations?limit=1").books.map(book => book.book)
  expect first == advice.first_items(1).map(each => each.0)
}

fn Trial.compare_effort(self) {
  (report, expected) = (@report<effort.Effort>("effort"), @model.effort(@asked))
  expect report.searches.map(each => each.search) == expected.map(each => each.search)
  for at, plain in expected {
    own = report.searches[at]
    expect (own.read, own.closed, own.repeated) == (plain.read, plain.closed, plain.repeated)
    expect own.book == plain.book and own.repeats == plain.repeats
    expect (own.series else "") == plain.series
    expect own.hours == hours_of(plain.hundredths)
    expect own.repeated_hours == hours_of(plain.repeated_hundredths)
  }

  expect report.hours == hours_of(expected.sum(each => each.hundredths))
  expect report.repeated_hours == hours_of(expected.sum(each => each.repeated_hundredths))
}
