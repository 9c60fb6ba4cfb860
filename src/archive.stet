// The books and searches that a question's reports are worked out from.
import ./catalogue { Book, BookId, RecordType }
import ./meaning
import ./searches { Search, SearchId }
import ./years { Year, Years }

pub data ListedBook { id: BookId, book: Frozen<Book> }

// A search that still stands, with its book as it's catalogued today. `searched_as` is the type
// of record that the book had when the search was posted.
pub data Evidence { id: SearchId, search: Search, searched_as: RecordType, book: Frozen<Book> }

// The books have the question's type of record. So has each search's book, either today or when it
// was searched. `searches` is in the order of posting.
pub data Archive { books: List<ListedBook>, searches: List<Evidence> }

pub fn Evidence.is_conclusive(self) -> Bool {
  @search.result is not :inconclusive
    and @search.book_kind.is_complete()
    and @book.kind.is_complete()
    and @searched_as == @book.records
}

// The years that this search read for a village and a spelling, whatever came of it.
pub fn Evidence.years_read(self, village: Str, spelling: Str) -> List<Years> {
  claim every year: Year {
    years.include(result, year) == meaning.read_for(@search, village, year, spelling)
  }

  if not @search.spellings.has(spelling) { return [] }
  @search.ground.filter(span => span.village == village).map(span => span.years)
}

// The years that nobody needs to search again. A correction to the catalogue can take years away
// from a search, but can't add any.
pub fn Evidence.years_settled(self, village: Str, spelling: Str) -> List<Years> {
  claim every year: Year {
    years.include(result, year) == meaning.settles(self, village, year, spelling)
  }

  if not @is_conclusive() { return [] }
  @years_read(village, spelling).flat_map(stretch => @book.years_held(village, stretch))
}

pub fn Archive.years_settled(self, village: Str, spelling: Str) -> List<Years> {
  claim every year: Year {
    years.include(result, year) == meaning.is_searched(self, village, year, spelling)
  }

  @searches.flat_map(evidence => evidence.years_settled(village, spelling))
}

// A find counts whichever book it's from, and even if its search was inconclusive.
pub fn Archive.years_found(self, village: Str, spelling: Str) -> List<Year> {
  claim every year: Year {
    result.has(year) == meaning.was_found(self, village, year, spelling)
  }

  @searches.flat_map(evidence => {
    evidence.search.finds
      .filter(find => find.village == village and find.spelling == spelling)
      .map(find => find.year)
  })
}
