// These tests break each rule in `State.rules` on purpose. The routes never do, so nothing else
// would notice if a rule were weakened or removed.
import ./gathering
import ./samples { births, posting, question, span }

fn entry(title: Name) -> CatalogueEntry {
  CatalogueEntry {
    book: Book { title, records: :births, kind: :register, covers: [] },
    revision: 1,
  }
}

fn filing(researcher: Str) -> Filing {
  book = births(:register, [span("wola", 1800, 1899)])
  search = Frozen.of(searches.from_posting(posting("baptisms", 1800, 1850, ["Nowak"]), book))
  Filing { search, researcher, posted_at: Moment.epoch(), book_revision: 1 }
}

fn withdrawn(researcher: Str, by: Str) -> Filing {
  Filing {
    ..filing(researcher),
    withdrawal: Withdrawal { by, at: Moment.epoch(), reason: "wrong book" },
  }
}

fn stocked() -> State {
  var state = State {}
  state.villages.put("wola", Village { name: "Wola" })
  state.books.put("baptisms", entry("Baptisms"))
  state.questions.put("asked", question(["wola"], 1800, 1809, ["Nowak"]))
  state.searches.put("standing", filing("ann"))
  state.searches.put("withdrawn", withdrawn("ann", by: "ann"))
  state
}

fn is_allowed(user_id: Str, rank: Int, make_edit: fn(edit State)) -> Bool {
  before = stocked()
  var after = copy before, tx = saved_state.fake_tx(user_id, Moment.epoch(), rank)
  make_edit(edit after)
  saved_state.run_rules(before, after, edit tx)
  tx.broken_rule is none
}

test "only a librarian changes the catalogue" {
  rank = each(0, 1, 2)
  id = each("wola", "baptisms")
  renamed = entry("Baptisms").revised(entry("Births").book)
  expect is_allowed("ann", rank, state => state.books.put(id, renamed)) == (rank > 0)
  expect is_allowed("ann", rank, state => state.villages.put(id, Village { name: "Lipa" }))
    == (rank > 0)
}

test "nothing is removed from the catalogue" {
  expect not is_allowed("ann", 2, state => state.villages.remove("wola"))
  expect not is_allowed("ann", 2, state => state.books.remove("baptisms"))
}

test "a book's first type of record is remembered" {
  deaths = Book { ..entry("Baptisms").book, records: :deaths }
  revised = entry("Baptisms").revised(deaths)
  expect is_allowed("lee", 1, state => state.books.put("baptisms", revised))

  forgetful = CatalogueEntry { book: deaths, revision: 2 }
  expect not is_allowed("lee", 1, state => state.books.put("baptisms", forgetful))
}

test "an edit to a book records what it added" {
  revised = entry("Baptisms").revised(births(:register, [span("wola", 1800, 1899)]))
  expect is_allowed("lee", 1, state => state.books.put("baptisms", revised))

  forgetful =
    each(CatalogueEntry { ..revised, additions: [] }, CatalogueEntry { ..revised, revision: 1 })
  expect not is_allowed("lee", 1, state => state.books.put("baptisms", forgetful))
}

test "a question is never edited or removed" {
  another = question(["wola"], 1800, 1804, ["Nowak"])
  expect is_allowed("ann", 0, state => state.questions.put("new", another))
  expect not is_allowed("ann", 2, state => state.questions.put("asked", another))
  expect not is_allowed("ann", 2, state => state.questions.remove("asked"))
}

fn may_file(user_id: Str, rank: Int, id: Str, row: Filing) -> Bool {
  is_allowed(user_id, rank, state => state.searches.put(id, row))
}

test "a search is filed under the name of whoever posts it" {
  expect may_file("ann", 0, "new", filing("ann"))
  expect not may_file("bo", 2, "new", filing("ann"))
}

test "a search saves its book's kind, type and revision as they were" {
  search = filing("ann").search.value
  untrue = each(
    Search { ..search, book: "no such book" },
    Search { ..search, book_kind: :complete_index },
    Search { ..search, book_records: :deaths },
    Search { ..search, book_records: none },
  )
  expect not may_file("ann", 2, "new", Filing { ..filing("ann"), search: Frozen.of(untrue) })
  expect not may_file("ann", 2, "new", Filing { ..filing("ann"), book_revision: each(0, 2) })
}

test "a search can only be withdrawn, once, by its researcher or a librarian" {
  expect may_file("ann", 0, "standing", withdrawn("ann", by: "ann"))
  expect may_file("lee", 1, "standing", withdrawn("ann", by: "lee"))
  expect not may_file("bo", 0, "standing", withdrawn("ann", by: "bo"))
  expect not may_file("lee", 1, "standing", withdrawn("ann", by: "ann"))
  expect not may_file("lee", 1, "withdrawn", withdrawn("ann", by: "lee"))
  expect not may_file("ann", 2, "withdrawn", filing("ann"))
  expect not is_allowed("ann", 2, state => state.searches.remove("standing"))

  var padded = withdrawn("ann", by: "ann")
  padded.search.edit_value(search => search.hours = 9)
  expect not may_file("ann", 2, "standing", padded)
}

test "a search that didn't save its book's type of record keeps the type that the book had" {
  var state = State {}, old_filing = filing("ann")
  old_filing.search.edit_value(search => search.book_records = none)
  old_filing.book_revision = 0
  state.searches.put("old", old_filing)

  register = births(:register, [span("wola", 1800, 1899)])
  var listed = CatalogueEntry { book: register, revision: 3 }
  for edits, records in [RecordType.births, :deaths, :deaths, :births] {
    listed = listed.revised(Book { ..register, records })
    state.books.put("baptisms", listed)
    asked = Question { ..question(["wola"], 1800, 1809, ["Nowak"]), records }
    archive = gathering.archive_for(state, asked, samples.now)

    expect archive.searches[0].searched_as is :births
    expect archive.shelf(none).years_settled(asked, "wola", "nowak").is_empty() == (edits > 0)
  }
}
