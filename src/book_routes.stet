// The routes for the catalogue's books.
import error
import format { Flat }
import json { Json }
import server/http { Created, Reply, Request, Response }
import server/verbs { Verbs }
import ./access { Librarian, Researcher }
import ./catalogue { Book, BookDraft, BookEdit, BookId, CatalogueEntry }
import ./paging
import ./state { database, State }

pub fn add_routes(edit router: http.Router<Text>) {
  router.read("GET /books", list)
  router.read("GET /books/:id", show)
  router.write("POST /books", add)
  router.write("PUT /books/:id", revise)
}

data BookView is Json { id: BookId, revision: Int, book: Flat<Book> }

fn view(id: Str, entry: CatalogueEntry) -> BookView {
  BookView { id, revision: entry.revision, book: Flat(entry.book) }
}

data Wanted is http.Query { village: Text?, cursor: Text = "", limit: paging.PageSize = 50 }

fn list(_: Researcher, request: Request, wanted: Wanted) -> paging.Page<BookView> {
  database.read(request, state => {
    paging.reply(
      if wanted.village is some(village) {
        state.books.all_with_key(it => it.village, village).page(wanted.cursor, wanted.limit, view)
      } else {
        state.books.all().page(wanted.cursor, wanted.limit, view)
      }
    )
  })
}

fn show(_: Researcher, id: Str) -> BookView {
  view(id, error.found(database.state().books.get(id)))
}

fn add(librarian: Librarian, request: Request, draft: BookDraft) -> Response {
  book = catalogue.from_draft(draft)
  database.write(request, librarian.caller, (state, tx) => {
    access.check_librarian(tx)
    state.check_villages(book.covers.map(span => span.village))
    id = tx.new_id()
    entry = CatalogueEntry { book, revision: 1 }
    state.books.insert(id, entry)
    state.check_series()
    Created(view(id, entry)).respond()
  })
}

// `revision` is the one that the librarian read, so that two of them can't undo each other's work.
data Revised is Json { revision: Int, book: Flat<BookEdit> }

fn revise(librarian: Librarian, request: Request, id: Str, revised: Revised) -> Response {
  database.write(request, librarian.caller, (state, tx) => {
    access.check_librarian(tx)
    current = error.found(state.books.get(id))
    if revised.revision != current.revision {
      fail error.conflict("the book is now at revision {current.revision}", code: "stale_revision")
    }

    book = current.book.edited(revised.book.value)
    state.check_villages(book.covers.map(span => span.village))
    entry = current.revised(book)
    state.books.put(id, entry)
    state.check_series()
    http.json_of(200, view(id, entry))
  })
}
