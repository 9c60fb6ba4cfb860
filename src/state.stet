// The stored data, and the rules that every change to it has to follow.
import error
import json { Json }
import server/saved_state { Tx }
import server/store
import ./access
import ./catalogue { Book, BookId, CatalogueEntry, Name, RecordType, Village, VillageId }
import ./names { Spelling }
import ./questions { Question }
import ./searches { Search, SearchId }
import ./series { SeriesName }

pub data VillageIndexes { name: store.Index<Text> }

// The index isn't unique, so that the server still starts if older rows have names that look alike.
pub VillageIndexes is store.Indexes<VillageId, Village> {
  fn add_keys(edit self, _id: VillageId, village: Village) { @name.add(names.key(village.name)) }
}

pub data BookIndexes { village: store.Index<VillageId>, series: store.Index<SeriesName> }

pub BookIndexes is store.Indexes<BookId, CatalogueEntry> {
  fn add_keys(edit self, _id: BookId, entry: CatalogueEntry) {
    claim every village: VillageId {
      @village.has(village)
        == ((old @village).has(village)
          or any span in entry.book.covers { span.village == village })
    }

    for span in entry.book.covers { @village.add(span.village) }
    if entry.book.series is some(name) { @series.add(name) }
  }
}

// A search on file. A mistaken one is withdrawn, and then no longer counts.
pub data Filing {
  search: Frozen<Search>,  // A report holds thousands of these, so it mustn't have to copy them.
  researcher: Text,
  posted_at: Moment,
  book_revision: Int = 0,  // The oldest searches have `archive.unknown_revision`.
  withdrawal: Withdrawal? = none,
}

pub data Withdrawal is Json { by: Text, at: Moment, reason: Name }

// `spelling` has only the searches that still stand.
pub data SearchIndexes { case: store.Index<Text>, spelling: store.Index<Spelling> }

pub SearchIndexes is store.Indexes<SearchId, Filing> {
  fn add_keys(edit self, _id: SearchId, filing: Filing) {
    claim every spelling: Spelling {
      @spelling.has(spelling)
        == ((old @spelling).has(spelling)
          or (filing.withdrawal is none
            and (filing.search.spellings.has(spelling)
              or any find in filing.search.finds { find.spelling == spelling })))
    }

    @case.add(names.key(filing.search.case))
    if filing.withdrawal is none {
      for spelling in filing.search.spellings { @spelling.add(spelling) }
      for find in filing.search.finds { @spelling.add(find.spelling) }
    }
  }
}

pub data QuestionIndexes { case: store.Index<Text> }

pub QuestionIndexes is store.Indexes<Text, Question> {
  fn add_keys(edit self, _id: Text, question: Question) { @case.add(names.key(question.case)) }
}

pub type State {
  pub villages: store.Table<VillageId, Village, store.InMemory, VillageIndexes> = store.Table(),
  pub books: store.Table<BookId, CatalogueEntry, store.InMemory, BookIndexes> = store.Table(),
  pub searches: store.Table<SearchId, Filing, store.InMemory, SearchIndexes> = store.Table(),
  pub questions: store.Table<Text, Question, store.InMemory, QuestionIndexes> = store.Table(),
}

pub State is store.Tables

pub const database = saved_state.Database<State>.new()

// Refuses a request that names a village which isn't in the catalogue.
pub fn State.check_villages(self, ids: [VillageId]) {
  if not ids.all(id => @villages.has(id)) {
    fail error.new(422, "a village isn't in the catalogue", code: "unknown_village")
  }
}

// Refuses to give a village, which may be new, a name that's taken.
pub fn State.check_village_name(self, id: Str, wanted: Str) {
  namesakes = @villages
    .all_with_key(it => it.name, names.key(wanted))
    .to_list()
    .filter_map(((other, village)) => if other == id { none } else { village })
  if not catalogue.may_have_name(@villages.get(id), wanted, namesakes) {
    fail error.conflict("another village has that name", code: "name_taken")
  }
}

// Refuses a change that has left the catalogue with too many series. This skips from each name to
// the next, so it takes no longer as the catalogue grows.
pub fn State.check_series(self) {
  var last: SeriesName? = none
  for _ in 0..=series.max_names {
    next = @books.all_by(it => it.series).after(last).limit(1).values()
    last = (next.first() else return).book.series
  }

  fail error.new(422, "the catalogue can't have more than 20 series", code: "too_many_series")
}

pub fn State.village_name(self, id: Str) -> Text {
  @villages.get(id)?.name else panic("a village is never removed")
}

pub State is saved_state.Stored {
  keeps_members = true

  fn rules(before: State, after: State, edit tx: Tx) {
    // A new table won't compile until it's listed here.
    State { villages, books, searches: filings, questions: asked } = after

    is_librarian = tx.role >= access.librarian_rank
    only_librarians = villages.all_changes(before.villages, (_, _, _) => is_librarian)
      and books.all_changes(before.books, (_, _, _) => is_librarian)
    kept_only_librarians = tx.keeps_rule("only a librarian changes the catalogue", only_librarians)
    proved require kept_only_librarians

    none_removed = villages.all_changes(before.villages, (_, _, village) => village is not none)
      and books.all_changes(before.books, (_, _, entry) => entry is not none)
    kept_none_removed = tx.keeps_rule("nothing is removed from the catalogue", none_removed)
    proved require kept_none_removed

    keeps_first_type = books.all_changes(before.books, (_, earlier, later) => {
      earlier is none or later?.first_records() == earlier?.first_records()
    })

    kept_first_type = tx.keeps_rule("a book's first type of record is remembered", keeps_first_type)
    proved require kept_first_type

    only_revised = books.all_changes(before.books, (_, earlier, later) => {
      was = earlier else return true
      now = later else return false
      now == was.revised(now.book)
    })

    kept_only_revised = tx.keeps_rule("an edit to a book records what it added", only_revised)
    proved require kept_only_revised

    matches_book = filings.all_changes(before.searches, (_, earlier, later) => {
      if earlier is not none { return true }
      filing = later else return true
      entry = before.books.get(filing.search.book) else return false
      filing.search.book_kind == entry.book.kind
        and filing.search.book_records == entry.book.records
        and filing.book_revision == entry.revision
    })

    kept_matches_book =
      tx.keeps_rule("a search saves its book's kind, type and revision as they were", matches_book)
    proved require kept_matches_book

    is_signed = filings.all_changes(before.searches, (_, earlier, filing) => {
      earlier is not none or filing?.researcher == tx.user_id
    })

    kept_is_signed =
      tx.keeps_rule("a search is filed under the name of whoever posts it", is_signed)
    proved require kept_is_signed

    only_withdrawn = filings.all_changes(before.searches, (_, earlier, later) => {
      was = earlier else return true
      now = later else return false
      was.withdrawal is none
        and now == Filing { ..was, withdrawal: now.withdrawal }
        and now.withdrawal?.by == tx.user_id
        and (tx.user_id == was.researcher or is_librarian)
    })

    kept_only_withdrawn = tx.keeps_rule(
      "a search can only be withdrawn, once, by its researcher or a librarian",
      only_withdrawn,
    )
    proved require kept_only_withdrawn

    stays_as_asked = asked.all_old_rows(before.questions, _ => false)
    kept_as_asked = tx.keeps_rule("a question is never edited or removed", stays_as_asked)
    proved require kept_as_asked
  }
}
