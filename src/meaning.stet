// What the words in the reports mean. The claims are written in these terms, which call none of the
// code that they judge.
import time
import ./archive { Archive, Evidence }
import ./catalogue { Book, CatalogueEntry, Span }
import ./coverage { Reason }
import ./questions { Question }
import ./searches { Search }
import ./series { Series }

pub spec fn is_asked(question: Question, village: Str, year: Int, spelling: Str) -> Bool {
  question.villages.has(village)
    and question.years.from <= year <= question.years.to
    and question.spellings.has(spelling)
}

pub spec fn is_named(question: Question, series: Series) -> Bool {
  question.series is some(names) and series is some(name) and names.has(name)
}

// Whether the question names other series, and not this one.
pub spec fn is_left_out(question: Question, series: Series) -> Bool {
  question.series is not none and not is_named(question, series)
}

// Whether the year was over at that moment, in UTC.
pub spec fn has_ended(year: Int, at: Moment) -> Bool { year < time.date_of(at).year }

pub spec fn lists(spans: [Span], village: Str, year: Int) -> Bool {
  any span in spans {
    span.village == village and span.years.from <= year <= span.years.to
  }
}

pub spec fn holds(book: Book, village: Str, year: Int) -> Bool {
  lists(book.covers, village, year)
    and every lost in book.lost { year < lost.from or year > lost.to }
}

// Whether a finished search of this book would settle the village and year.
pub spec fn can_close(book: Book, village: Str, year: Int) -> Bool {
  book.kind is not :incomplete_index and holds(book, village, year)
}

// Whether an edit after that revision gave the book this ground.
pub spec fn was_added(entry: CatalogueEntry, since: Int, village: Str, year: Int) -> Bool {
  any addition in entry.additions {
    addition.revision > since and lists(addition.ground, village, year)
  }
}

pub spec fn read_for(search: Search, village: Str, year: Int, spelling: Str) -> Bool {
  search.spellings.has(spelling) and lists(search.ground, village, year)
}

pub spec fn has_find(search: Search, village: Str, year: Int, spelling: Str) -> Bool {
  any find in search.finds {
    find.village == village and find.year == year and find.spelling == spelling
  }
}

pub spec fn settles(evidence: Evidence, village: Str, year: Int, spelling: Str) -> Bool {
  read_for(evidence.search, village, year, spelling)
    and has_ended(year, evidence.posted_at)
    and evidence.search.result is not :inconclusive
    and evidence.search.book_kind is not :incomplete_index
    and evidence.searched_as == evidence.entry.book.records
    and can_close(evidence.entry.book, village, year)
    and not was_added(evidence.entry, evidence.book_revision, village, year)
}

pub spec fn is_searched(archive: Archive, village: Str, year: Int, spelling: Str) -> Bool {
  any evidence in archive.searches { settles(evidence, village, year, spelling) }
}

pub spec fn was_found(archive: Archive, village: Str, year: Int, spelling: Str) -> Bool {
  any evidence in archive.searches { has_find(evidence.search, village, year, spelling) }
}

pub spec fn survives(archive: Archive, village: Str, year: Int) -> Bool {
  any listed in archive.books { holds(listed.book, village, year) }
}

pub spec fn can_be_closed(archive: Archive, village: Str, year: Int) -> Bool {
  any listed in archive.books { can_close(listed.book, village, year) }
}

pub spec fn is_catalogued(archive: Archive, village: Str, year: Int) -> Bool {
  any listed in archive.books { lists(listed.book.covers, village, year) }
}

// The table of reasons in README.md.
pub spec fn reason(archive: Archive, village: Str, year: Int, spelling: Str) -> Reason {
  if is_searched(archive, village, year, spelling) {
    if was_found(archive, village, year, spelling) { :found } else { :ruled_out }
  } else if survives(archive, village, year) {
    if not can_be_closed(archive, village, year) { return :incomplete_index_only }
    if has_ended(year, archive.now) { :open } else { :year_not_over }
  } else {
    if is_catalogued(archive, village, year) { :lost } else { :not_catalogued }
  }
}
