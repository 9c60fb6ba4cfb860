// The books and searches that a question's reports are worked out from.
import ./catalogue { Book, BookId, CatalogueEntry, RecordType }
import ./meaning
import ./questions { Question }
import ./searches { Search, SearchId }
import ./series { Series }
import ./years { Year, Years }

pub data ListedBook { id: BookId, book: Frozen<Book> }

// The `book_revision` of a search from before revisions were saved with them. A book's first is 1,
// so every edit that was recorded counts as later than such a search.
pub const unknown_revision = 0

// A search that still stands, with its book as it's catalogued today. `searched_as` and
// `book_revision` are the book's type of record and revision when the search was posted.
pub data Evidence {
  id: SearchId,
  search: Frozen<Search>,
  posted_at: Moment,
  searched_as: RecordType,
  book_revision: Int,  // or `unknown_revision`
  entry: Frozen<CatalogueEntry>,
}

// The books have the question's type of record. So has each search's book, either today or when it
// was searched. `searches` is in the order of posting. `now` is when the report was asked for.
pub data Archive { books: List<ListedBook>, searches: List<Evidence>, now: Moment }

// A search is in the series that its book has now.
pub fn Evidence.series(self) -> Series { @entry.book.series }

// A search is of a register only if its book was one when it was posted, and still is.
pub fn Evidence.is_accepted_by(self, question: Question) -> Bool {
  question.accepts(@search.book_kind) and question.accepts(@entry.book.kind)
}

pub fn Evidence.is_conclusive(self, question: Question) -> Bool {
  @search.result is not :inconclusive
    and @is_accepted_by(question)
    and not (question.registers_only and @entry.register_since > @book_revision)
    and @search.book_kind.is_complete()
    and @entry.book.kind.is_complete()
    and @searched_as == @entry.book.records
}

// The years that this search read for a village and a spelling, whatever came of it.
pub fn Evidence.years_read(self, village: Str, spelling: Str) -> List<Years> {
  claim every year: Year {
    years.include(result, year) == meaning.read_for(@search, village, year, spelling)
  }

  if not @search.spellings.has(spelling) { return [] }
  catalogue.years_listed(@search.ground, village)
}

// The years that nobody needs to search again for this question. A correction to the catalogue can
// take years away from a search, but can't add any.
pub fn Evidence.years_settled(
  self,
  question: Question,
  village: Str,
  spelling: Str,
) -> List<Years> {
  claim every year: Year {
    years.include(result, year) == meaning.settles(question, self, village, year, spelling)
  }

  if not @is_conclusive(question) { return [] }
  @years_read(village, spelling)
    .filter_map(stretch => stretch.ended_at(@posted_at))
    .flat_map(stretch => @entry.years_kept(@book_revision, village, stretch))
}

// One series' own part of an archive.
pub data Shelf { series: Series, books: List<ListedBook>, searches: List<Evidence> }

pub spec fn Shelf.is_of(self, archive: Archive) -> Bool {
  @books == archive.books.filter(listed => listed.book.series == @series)
    and @searches == archive.searches.filter(evidence => evidence.entry.book.series == @series)
}

pub fn Archive.shelf(self, series: Series) -> Shelf {
  claim result.series == series and result.is_of(self)

  Shelf {
    series,
    books: @books.filter(listed => listed.book.series == series),
    searches: @searches.filter(evidence => evidence.series() == series),
  }
}

pub fn Shelf.years_settled(self, question: Question, village: Str, spelling: Str) -> List<Years> {
  claim every year: Year {
    years.include(result, year)
      == any evidence in @searches { meaning.settles(question, evidence, village, year, spelling) }
  }

  @searches.flat_map(evidence => evidence.years_settled(question, village, spelling))
}

// A find counts whichever book or series it's from, even one that the question doesn't accept, and
// even if its search was inconclusive.
pub fn Archive.years_found(self, village: Str, spelling: Str) -> List<Year> {
  claim every year: Year {
    result.has(year) == meaning.was_found(self, village, year, spelling)
  }

  @searches.flat_map(evidence => {
    evidence.search.finds
      .filter(find => find.village == village and find.spelling == spelling)
      .map(find => find.year)
  })
}
