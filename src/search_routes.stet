// The routes for posting, reading and withdrawing searches.
import error
import format { Flat }
import json { Json }
import server/http { Created, Reply, Request, Response }
import server/verbs { Verbs }
import ./access { Researcher }
import ./catalogue { Name }
import ./names
import ./paging
import ./searches { Posting, Refusal, Search, SearchId }
import ./state { database, Filing, Withdrawal }

pub fn add_routes(edit router: http.Router<Text>) {
  router.read("GET /searches", list)
  router.read("GET /searches/:id", show)
  router.write("POST /searches", post)
  router.write("POST /searches/:id/withdrawal", withdraw)
}

data SearchView {
  id: SearchId,
  search: Flat<Search>,
  researcher: Text,
  posted_at: Moment,
  withdrawal: Withdrawal?,
}

SearchView is Json { writes_null = true }

fn view(id: Str, filing: Filing) -> SearchView {
  Filing { search, researcher, posted_at, withdrawal, .. } = filing
  SearchView { id, search: Flat(search.value), researcher, posted_at, withdrawal }
}

fn list(_: Researcher, request: Request, wanted: paging.WantedInCase) -> paging.Page<SearchView> {
  database.read(request, state => {
    paging.reply(
      if wanted.case is some(case) {
        in_case = state.searches.all_with_key(it => it.case, names.key(case))
        in_case.page(wanted.cursor, wanted.limit, view)
      } else {
        state.searches.all().page(wanted.cursor, wanted.limit, view)
      }
    )
  })
}

fn show(_: Researcher, id: Str) -> SearchView {
  view(id, error.found(database.state().searches.get(id)))
}

fn post(caller: Researcher, request: Request, posting: Posting) -> Response {
  database.write(request, caller, (state, tx) => {
    entry = state.books.get(posting.book)
      else fail error.new(422, "that book isn't in the catalogue", code: "unknown_book")
    if posting.villages is some(named) { state.check_villages(named) }
    search = searches.from_posting(posting, entry.book) catch refusal { fail explain(refusal) }

    id = tx.new_id()
    filing = Filing {
      search: Frozen.of(search),
      researcher: tx.user_id,
      posted_at: tx.now,
      book_revision: entry.revision,
    }

    state.searches.insert(id, filing)
    Created(view(id, filing)).respond()
  })
}

fn explain(refusal: Refusal) -> error.Error {
  reason: error.Sentence = match refusal {
    :nothing_to_read => "the book has no surviving pages for those villages and years"
    :finds_contradict_result => "a result of found needs finds, and nothing_found can't have any"
    :find_outside_search => "a find's village, year or spelling isn't one that was searched"
  }

  error.new(422, reason, code: "{refusal}")
}

data WithdrawalForm is Json { reason: Name }

fn withdraw(caller: Researcher, request: Request, id: Str, form: WithdrawalForm) -> Response {
  database.write(request, caller, (state, tx) => {
    var filing = error.found(state.searches.get(id))
    if not access.may_withdraw(tx, filing.researcher) {
      fail error.forbidden("only its researcher or a librarian can withdraw a search")
    }

    if filing.withdrawal is not none {
      fail error.conflict("that search is already withdrawn", code: "already_withdrawn")
    }

    filing.withdrawal = Withdrawal { by: tx.user_id, at: tx.now, reason: form.reason }
    state.searches.put(id, filing)
    http.json_of(200, view(id, filing))
  })
}
