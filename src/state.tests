// These tests break each rule in `State.rules` on purpose. The routes never do, so nothing else
// would notice if a rule were weakened or removed.
import ./catalogue { Name }

fn entry(title: Name) -> CatalogueEntry {
  CatalogueEntry {
    book: Book { title, records: :births, kind: :register, covers: [] },
    revision: 1,
  }
}

fn stocked() -> State {
  var state = State {}
  state.villages.put("wola", Village { name: "Wola" })
  state.books.put("baptisms", entry("Baptisms"))
  state
}

fn is_allowed(user_id: Str, rank: Int, make_edit: fn(edit State)) -> Bool {
  before = stocked()
  var after = copy before, tx = saved_state.fake_tx(user_id, Moment.epoch(), rank)
  make_edit(edit after)
  saved_state.run_rules(before, after, edit tx)
  tx.broken_rule is none
}

test "only a librarian changes the catalogue" {
  rank = each(0, 1, 2)
  id = each("wola", "baptisms")
  expect is_allowed("ann", rank, state => state.books.put(id, entry("Births"))) == (rank > 0)
  expect is_allowed("ann", rank, state => state.villages.put(id, Village { name: "Lipa" }))
    == (rank > 0)
}

test "nothing is removed from the catalogue" {
  expect not is_allowed("ann", 2, state => state.villages.remove("wola"))
  expect not is_allowed("ann", 2, state => state.books.remove("baptisms"))
}
