// The terms of meaning.stet again, but about all that's stored, and not what was gathered for a
// question. So they also say which books and searches count.
import ./archive { Evidence }
import ./catalogue { Book, BookId, CatalogueEntry, RecordType }
import ./coverage { Reason }
import ./meaning
import ./questions { Question }
import ./searches { Search, SearchId }
import ./series { CountedSeries, Series, SeriesState }
import ./state { Filing, State }
import ./years { Year }

pub spec fn searched_as(search: Search, entry: CatalogueEntry) -> RecordType {
  search.book_records else entry.earliest_records else entry.book.records
}

// Whether this search stands, and its book has this type of record or had it when it was searched.
pub spec fn is_evidence_for(state: State, id: SearchId, records: RecordType) -> Bool {
  state.searches.row(id) is some(filing)
    and filing.withdrawal is none
    and state.books.row(filing.search.book) is some(entry)
    and (entry.book.records == records or searched_as(filing.search, entry) == records)
}

// Whether the evidence is a true copy of a search and its book.
pub spec fn has(state: State, evidence: Evidence) -> Bool {
  state.searches.row(evidence.id) is some(filing)
    and filing.search == evidence.search
    and filing.posted_at == evidence.posted_at
    and filing.book_revision == evidence.book_revision
    and state.books.row(filing.search.book) is some(entry)
    and entry == evidence.entry
    and searched_as(filing.search, entry) == evidence.searched_as
}

// Whether somebody finished this search once the year was over, in a complete book that the
// question accepts, and that had the type of record and held the ground, then and ever since, and
// nobody has withdrawn it. The book is in that series today.
pub spec fn settles(
  state: State,
  id: SearchId,
  question: Question,
  series: Series,
  village: Str,
  year: Int,
  spelling: Str,
) -> Bool {
  state.searches.row(id) is some(filing)
    and state.books.row(filing.search.book) is some(entry)
    and entry.book.series == series
    and settles_in(filing, entry, question, village, year, spelling)
}

spec fn settles_in(
  filing: Filing,
  entry: CatalogueEntry,
  question: Question,
  village: Str,
  year: Int,
  spelling: Str,
) -> Bool {
  filing.withdrawal is none
    and filing.search.result is not :inconclusive
    and filing.search.book_kind is not :incomplete_index
    and meaning.read_for(filing.search, village, year, spelling)
    and meaning.has_ended(year, filing.posted_at)
    and meaning.accepts(question, filing.search.book_kind)
    and meaning.accepts_ever_since(question, entry, filing.book_revision)
    and searched_as(filing.search, entry) == question.records
    and entry.book.records == question.records
    and meaning.can_close(entry.book, village, year)
    and not meaning.was_added(entry, filing.book_revision, village, year)
}

// **Only reading rules anything out.** No edit to a book makes an earlier search of it settle more.
// And it takes away only what the edited book can't close for the question.
pub proof fn an_edit_settles_nothing(
  filing: Filing,
  entry: CatalogueEntry,
  book: Book,
  question: Question,
  village: Str,
  year: Year,
  spelling: Str,
) {
  require filing.book_revision <= entry.revision  // The search was posted before the edit.
  claim settles_in(filing, entry.revised(book), question, village, year, spelling)
    == (settles_in(filing, entry, question, village, year, spelling)
      and book.records == question.records
      and meaning.accepts(question, book.kind)
      and meaning.can_close(book, village, year))
}

pub spec fn is_searched(
  state: State,
  question: Question,
  series: Series,
  village: Str,
  year: Int,
  spelling: Str,
) -> Bool {
  any id: SearchId {
    settles(state, id, question, series, village, year, spelling)
  }
}

pub spec fn was_found(
  state: State,
  records: RecordType,
  village: Str,
  year: Int,
  spelling: Str,
) -> Bool {
  any id: SearchId {
    is_evidence_for(state, id, records)
      and state.searches.row(id) is some(filing)
      and meaning.has_find(filing.search, village, year, spelling)
  }
}

pub spec fn survives(
  state: State,
  records: RecordType,
  series: Series,
  village: Str,
  year: Int,
) -> Bool {
  any id: BookId {
    state.books.row(id) is some(entry)
      and entry.book.records == records
      and entry.book.series == series
      and meaning.holds(entry.book, village, year)
  }
}

pub spec fn can_be_closed(
  state: State,
  question: Question,
  series: Series,
  village: Str,
  year: Int,
) -> Bool {
  any id: BookId {
    state.books.row(id) is some(entry)
      and entry.book.records == question.records
      and entry.book.series == series
      and meaning.accepts(question, entry.book.kind)
      and meaning.can_close(entry.book, village, year)
  }
}

pub spec fn is_catalogued(
  state: State,
  records: RecordType,
  series: Series,
  village: Str,
  year: Int,
) -> Bool {
  any id: BookId {
    state.books.row(id) is some(entry)
      and entry.book.records == records
      and entry.book.series == series
      and meaning.lists(entry.book.covers, village, year)
  }
}

pub spec fn counts(
  state: State,
  question: Question,
  series: Series,
  village: Str,
  year: Int,
) -> Bool {
  if question.series is none {
    is_catalogued(state, question.records, series, village, year)
  } else {
    meaning.is_named(question, series)
  }
}

pub spec fn state_of(
  state: State,
  question: Question,
  series: Series,
  village: Str,
  year: Int,
  spelling: Str,
  now: Moment,
) -> SeriesState {
  if is_searched(state, question, series, village, year, spelling) {
    :searched
  } else if survives(state, question.records, series, village, year) {
    if not can_be_closed(state, question, series, village, year) {
      return if question.registers_only { :index_only } else { :incomplete_index_only }
    }

    if meaning.has_ended(year, now) { :open } else { :year_not_over }
  } else {
    if is_catalogued(state, question.records, series, village, year) {
      :lost
    } else {
      :not_catalogued
    }
  }
}

pub spec fn counts_as(
  state: State,
  question: Question,
  series: Series,
  village: Str,
  year: Int,
  spelling: Str,
  now: Moment,
  wanted: SeriesState,
) -> Bool {
  counts(state, question, series, village, year)
    and state_of(state, question, series, village, year, spelling, now) == wanted
}

pub spec fn are_the_series(
  listed: [CountedSeries],
  state: State,
  question: Question,
  village: Str,
  year: Int,
  spelling: Str,
  now: Moment,
) -> Bool {
  every entry in listed {
    counts_as(state, question, entry.name, village, year, spelling, now, entry.state)
  }
    and every series: Series {
      if counts(state, question, series, village, year) {
        any entry in listed { entry.name == series }
      }
    }
    and meaning.are_in_order(listed)
}

pub spec fn reason(
  state: State,
  question: Question,
  village: Str,
  year: Int,
  spelling: Str,
  now: Moment,
) -> Reason {
  meaning.first_reason(
    wanted => any series: Series {
      counts_as(state, question, series, village, year, spelling, now, wanted)
    },
    was_found(state, question.records, village, year, spelling),
  )
}

// A combination is searched exactly when some series counts, and each one that does is searched.
pub proof fn searched_means_every_series(
  state: State,
  question: Question,
  village: Str,
  year: Int,
  spelling: Str,
  now: Moment,
) {
  claim (reason(state, question, village, year, spelling, now).status is :searched)
    == (any series: Series { counts(state, question, series, village, year) }
      and every series: Series {
        if counts(state, question, series, village, year) {
          is_searched(state, question, series, village, year, spelling)
        }
      })
}

// **Losing a volume rules nothing out.** Nor does any other edit that leaves a book's series,
// covers and type of record as they were.
pub proof fn a_loss_makes_nothing_searched(
  before: State,
  after: State,
  edited: BookId,
  entry: CatalogueEntry,
  book: Book,
  question: Question,
  village: Str,
  year: Year,
  spelling: Str,
  now: Moment,
) {
  require before.books.row(edited) == entry and after.books.row(edited) == entry.revised(book)
  require every id: BookId { id == edited or after.books.row(id) == before.books.row(id) }
  require every id: SearchId { after.searches.row(id) == before.searches.row(id) }
  require book.series == entry.book.series
    and book.covers == entry.book.covers
    and book.records == entry.book.records

  // The book's searches were posted before the edit.
  require every id: SearchId {
    if before.searches.row(id) is some(filing) and filing.search.book == edited {
      filing.book_revision <= entry.revision
    }
  }

  claim if reason(after, question, village, year, spelling, now).status is :searched {
    reason(before, question, village, year, spelling, now).status is :searched
  }

  searched_means_every_series(before, question, village, year, spelling, now)

  // A series counts whether or not its books are lost, so the same ones have to be searched.
  prove every series: Series {
    counts(after, question, series, village, year)
      == counts(before, question, series, village, year)
  }

  prove every series: Series {
    if is_searched(after, question, series, village, year, spelling) {
      is_searched(before, question, series, village, year, spelling)
    }
  }
}

// **Series are optional.** If neither the question nor any book names one, a combination's reason
// is just the state of the unnamed series.
pub proof fn without_names_one_book_is_enough(
  state: State,
  question: Question,
  village: Str,
  year: Int,
  spelling: Str,
  now: Moment,
) {
  require question.series is none
  require every id: BookId {
    if state.books.row(id) is some(entry) { entry.book.series is none }
  }

  claim reason(state, question, village, year, spelling, now)
    == match state_of(state, question, none, village, year, spelling, now) {
      :searched => if was_found(state, question.records, village, year, spelling) {
        Reason.found
      } else {
        Reason.ruled_out
      }
      :open => Reason.open
      :year_not_over => Reason.year_not_over
      :incomplete_index_only => Reason.incomplete_index_only
      :index_only => Reason.index_only
      :not_catalogued => Reason.not_catalogued
      :lost => Reason.lost
    }
}
