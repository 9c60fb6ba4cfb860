// Gathers the books and searches that may bear on a question, from every case.
import ./archive { Archive, Evidence, ListedBook }
import ./catalogue { BookId, CatalogueEntry, VillageId }
import ./lists { is_ascending }
import ./meaning
import ./names { Spelling }
import ./on_file
import ./questions { Question }
import ./searches { Search, SearchId }
import ./series { Series }
import ./state { State }
import ./years { Year }

pub fn archive_for(state: State, question: Question, now: Moment) -> Archive {
  claim has_the_books(result.books, state, question)
  claim has_the_searches(result.searches, state, question)
  claim result.now == now

  Archive { books: books_for(state, question), searches: searches_for(state, question), now }
}

// Only books of the question's type, oldest first, and every one that lists one of its villages.
pub spec fn has_the_books(books: [ListedBook], state: State, question: Question) -> Bool {
  every listed in books {
    state.books.row(listed.id) is some(entry)
      and entry.book == listed.book
      and entry.book.records == question.records
  }
    and every id: BookId {
      if state.books.row(id) is some(entry)
          and entry.book.records == question.records
          and any span in entry.book.covers { question.villages.has(span.village) } {
        any listed in books { listed.id == id }
      }
    }
    and is_ascending(books, (one, other) => one.id < other.id)
}

// Only searches that are evidence for the question's type, oldest first, and every one that read or
// found something that's asked.
pub spec fn has_the_searches(found: [Evidence], state: State, question: Question) -> Bool {
  every evidence in found {
    on_file.has(state, evidence) and on_file.is_evidence_for(state, evidence.id, question.records)
  }
    and every id: SearchId {
      if is_needed(state, id, question) {
        any evidence in found { evidence.id == id }
      }
    }
    and is_ascending(found, (one, other) => one.id < other.id)
}

spec fn is_needed(state: State, id: SearchId, question: Question) -> Bool {
  on_file.is_evidence_for(state, id, question.records)
    and state.searches.row(id) is some(filing)
    and bears_on(filing.search, question)
}

spec fn bears_on(search: Search, question: Question) -> Bool {
  (any spelling in search.spellings { question.spellings.has(spelling) }
      and any span in search.ground {
        question.villages.has(span.village)
          and span.years.from <= question.years.to
          and question.years.from <= span.years.to
      })
    or any find in search.finds {
      meaning.is_asked(question, find.village, find.year, find.spelling)
    }
}

fn books_for(state: State, question: Question) -> List<ListedBook> {
  claim has_the_books(result, state, question)

  ids = book_ids(state, question.villages)
  var books = List<ListedBook>()
  for done, id in ids {
    invariant every listed in books { ids[..done].has(listed.id) }
    invariant every at in 0..done {
      if state.books.row(ids[at])?.book.records == question.records {
        any listed in books { listed.id == ids[at] }
      }
    }

    book = entry(state, id).book
    if book.records == question.records { books.push(ListedBook { id, book: Frozen.of(book) }) }
  }

  books
}

fn book_ids(state: State, villages: [VillageId]) -> List<BookId> {
  claim is_ascending(result, (one, other) => one < other)
  claim every id: BookId {
    if state.books.row(id) is some(entry)
        and any span in entry.book.covers { villages.has(span.village) } {
      result.has(id)
    }
  }

  oldest_first(villages.flat_map(id => state.books.all_with_key(it => it.village, id).keys()))
}

fn searches_for(state: State, question: Question) -> List<Evidence> {
  claim has_the_searches(result, state, question)

  ids = standing_search_ids(state, question.spellings)
  var found = List<Evidence>(), loaded = Map<BookId, Frozen<CatalogueEntry>>()
  for done, id in ids {
    invariant every book_id, listed in loaded {
      state.books.row(book_id) is some(stored) and stored == listed
    }

    invariant every evidence in found { ids[..done].has(evidence.id) }

    invariant every at in 0..done {
      if is_needed(state, ids[at], question) {
        any evidence in found { evidence.id == ids[at] }
      }
    }

    filing = state.searches.get(id) else panic("the index has just listed it")
    search = filing.search
    if not may_bear_on(search, question) { continue }

    listed = loaded.get_or_insert_by(search.book, () => Frozen.of(entry(state, search.book)))
    searched_as = search.book_records else listed.first_records()
    if searched_as == question.records or listed.book.records == question.records {
      found.push(Evidence {
        id,
        search,
        posted_at: filing.posted_at,
        searched_as,
        book_revision: filing.book_revision,
        entry: listed,
      })
    }
  }

  found
}

// Searches are found by spelling and not by book, so that a find still counts after its book's
// villages are corrected.
fn standing_search_ids(state: State, spellings: [Spelling]) -> List<SearchId> {
  claim is_ascending(result, (one, other) => one < other)
  claim every id in result {
    state.searches.row(id) is some(filing) and filing.withdrawal is none
  }

  claim every id: SearchId {
    if state.searches.row(id) is some(filing)
        and filing.withdrawal is none
        and (any spelling in filing.search.spellings { spellings.has(spelling) }
          or any find in filing.search.finds { spellings.has(find.spelling) }) {
      result.has(id)
    }
  }

  oldest_first(
    spellings.flat_map(spelling => state.searches.all_with_key(it => it.spelling, spelling).keys())
  )
}

// A search is refused unless its finds are inside it. The finds are looked at anyway, here and in
// the index, so that keeping them doesn't depend on how a stored search was made.
fn may_bear_on(search: Search, question: Question) -> Bool {
  claim if bears_on(search, question) { result }

  search.ground.any(span => question.touches(span))
    or search.finds.any(find => question.asks_about(find.village, find.year, find.spelling))
}

fn entry(state: State, id: Str) -> CatalogueEntry {
  state.books.get(id) else panic("a book is never removed")
}

// Ids sort in the order that they were made. This drops any that come twice.
fn oldest_first(ids: [Text]) -> List<Text> {
  claim every id: Text { result.has(id) == ids.has(id) }
  claim is_ascending(result, (one, other) => one < other)

  Set.of(ids).keys().sorted()
}

// **Gathering changes nothing.** Each combination has the reason and the series that all of the
// stored books and searches give it.
pub proof fn keeps_reasons(state: State, question: Question, archive: Archive) {
  require has_the_books(archive.books, state, question)
  require has_the_searches(archive.searches, state, question)
  claim every village in question.villages {
    every spelling in question.spellings {
      every year in question.years.from..=question.years.to {
        is_kept(state, question, archive, village, year, spelling)
      }
    }
  } by {
    keeps_reason(state, question, archive, village, year, spelling)
  }
}

pub spec fn is_kept(
  state: State,
  question: Question,
  archive: Archive,
  village: Str,
  year: Int,
  spelling: Str,
) -> Bool {
  meaning.reason(question, archive, village, year, spelling)
      == on_file.reason(state, question, village, year, spelling, archive.now)
    and every series: Series {
      is_series_kept(state, question, archive, series, village, year, spelling)
    }
}

spec fn is_series_kept(
  state: State,
  question: Question,
  archive: Archive,
  series: Series,
  village: Str,
  year: Int,
  spelling: Str,
) -> Bool {
  meaning.counts(question, archive, series, village, year)
      == on_file.counts(state, question, series, village, year)
    and meaning.state_of(question, archive, series, village, year, spelling)
      == on_file.state_of(state, question, series, village, year, spelling, archive.now)
}

proof fn keeps_reason(
  state: State,
  question: Question,
  archive: Archive,
  village: VillageId,
  year: Year,
  spelling: Spelling,
) {
  require has_the_books(archive.books, state, question)
  require has_the_searches(archive.searches, state, question)
  require meaning.is_asked(question, village, year, spelling)
  claim is_kept(state, question, archive, village, year, spelling)

  prove every series: Series {
    is_series_kept(state, question, archive, series, village, year, spelling)
  }

  prove meaning.was_found(archive, village, year, spelling)
    == on_file.was_found(state, question.records, village, year, spelling)
}
