// What the words in the reports mean. The claims are written in these terms, which call none of the
// code that they judge.
import time
import ./archive { Archive, Evidence }
import ./catalogue { Book, BookKind, CatalogueEntry, Span }
import ./coverage { Reason }
import ./lists { is_ascending }
import ./questions { Question }
import ./searches { Search }
import ./series { CountedSeries, Series, SeriesState }

pub spec fn is_asked(question: Question, village: Str, year: Int, spelling: Str) -> Bool {
  question.villages.has(village)
    and question.years.from <= year <= question.years.to
    and question.spellings.has(spelling)
}

pub spec fn is_named(question: Question, series: Series) -> Bool {
  question.series is some(names) and series is some(name) and names.has(name)
}

// Whether the question names other series, and not this one.
pub spec fn is_left_out(question: Question, series: Series) -> Bool {
  question.series is not none and not is_named(question, series)
}

// Whether the question lets a book of this kind count at all.
pub spec fn accepts(question: Question, kind: BookKind) -> Bool {
  kind is :register or not question.registers_only
}

// Whether it accepts the search's book, both as it was when it was searched and as it is now.
pub spec fn accepts_search(question: Question, evidence: Evidence) -> Bool {
  accepts(question, evidence.search.book_kind) and accepts(question, evidence.entry.book.kind)
}

// Whether the book has been of a kind that the question accepts, from that revision until now.
pub spec fn accepts_ever_since(question: Question, entry: CatalogueEntry, since: Int) -> Bool {
  not question.registers_only or (entry.book.kind is :register and entry.register_since <= since)
}

// Whether the year was over at that moment, in UTC.
pub spec fn has_ended(year: Int, at: Moment) -> Bool { year < time.date_of(at).year }

pub spec fn lists(spans: [Span], village: Str, year: Int) -> Bool {
  any span in spans {
    span.village == village and span.years.from <= year <= span.years.to
  }
}

pub spec fn holds(book: Book, village: Str, year: Int) -> Bool {
  lists(book.covers, village, year)
    and every lost in book.lost { year < lost.from or year > lost.to }
}

// Whether a finished search of this book would settle the village and year.
pub spec fn can_close(book: Book, village: Str, year: Int) -> Bool {
  book.kind is not :incomplete_index and holds(book, village, year)
}

// Whether an edit after that revision gave the book this ground.
pub spec fn was_added(entry: CatalogueEntry, since: Int, village: Str, year: Int) -> Bool {
  any addition in entry.additions {
    addition.revision > since and lists(addition.ground, village, year)
  }
}

pub spec fn read_for(search: Search, village: Str, year: Int, spelling: Str) -> Bool {
  search.spellings.has(spelling) and lists(search.ground, village, year)
}

pub spec fn has_find(search: Search, village: Str, year: Int, spelling: Str) -> Bool {
  any find in search.finds {
    find.village == village and find.year == year and find.spelling == spelling
  }
}

pub spec fn settles(
  question: Question,
  evidence: Evidence,
  village: Str,
  year: Int,
  spelling: Str,
) -> Bool {
  read_for(evidence.search, village, year, spelling)
    and has_ended(year, evidence.posted_at)
    and evidence.search.result is not :inconclusive
    and evidence.search.book_kind is not :incomplete_index
    and accepts(question, evidence.search.book_kind)
    and accepts_ever_since(question, evidence.entry, evidence.book_revision)
    and evidence.searched_as == evidence.entry.book.records
    and can_close(evidence.entry.book, village, year)
    and not was_added(evidence.entry, evidence.book_revision, village, year)
}

pub spec fn is_searched(
  question: Question,
  archive: Archive,
  series: Series,
  village: Str,
  year: Int,
  spelling: Str,
) -> Bool {
  any evidence in archive.searches {
    evidence.entry.book.series == series and settles(question, evidence, village, year, spelling)
  }
}

pub spec fn was_found(archive: Archive, village: Str, year: Int, spelling: Str) -> Bool {
  any evidence in archive.searches { has_find(evidence.search, village, year, spelling) }
}

pub spec fn survives(archive: Archive, series: Series, village: Str, year: Int) -> Bool {
  any listed in archive.books {
    listed.book.series == series and holds(listed.book, village, year)
  }
}

pub spec fn can_be_closed(
  question: Question,
  archive: Archive,
  series: Series,
  village: Str,
  year: Int,
) -> Bool {
  any listed in archive.books {
    listed.book.series == series
      and accepts(question, listed.book.kind)
      and can_close(listed.book, village, year)
  }
}

pub spec fn is_catalogued(archive: Archive, series: Series, village: Str, year: Int) -> Bool {
  any listed in archive.books {
    listed.book.series == series and lists(listed.book.covers, village, year)
  }
}

// Whether the series has a say in this village and year.
pub spec fn counts(
  question: Question,
  archive: Archive,
  series: Series,
  village: Str,
  year: Int,
) -> Bool {
  if question.series is none {
    is_catalogued(archive, series, village, year)
  } else {
    is_named(question, series)
  }
}

// The table of states in README.md.
pub spec fn state_of(
  question: Question,
  archive: Archive,
  series: Series,
  village: Str,
  year: Int,
  spelling: Str,
) -> SeriesState {
  if is_searched(question, archive, series, village, year, spelling) { return :searched }
  state_if_unsearched(question, archive, series, village, year)
}

pub spec fn state_if_unsearched(
  question: Question,
  archive: Archive,
  series: Series,
  village: Str,
  year: Int,
) -> SeriesState {
  if survives(archive, series, village, year) {
    if not can_be_closed(question, archive, series, village, year) {
      return if question.registers_only { :index_only } else { :incomplete_index_only }
    }

    if has_ended(year, archive.now) { :open } else { :year_not_over }
  } else {
    if is_catalogued(archive, series, village, year) { :lost } else { :not_catalogued }
  }
}

// Whether the series counts for this combination, and is in that state.
pub spec fn counts_as(
  question: Question,
  archive: Archive,
  series: Series,
  village: Str,
  year: Int,
  spelling: Str,
  state: SeriesState,
) -> Bool {
  counts(question, archive, series, village, year)
    and state_of(question, archive, series, village, year, spelling) == state
}

pub spec fn reason(
  question: Question,
  archive: Archive,
  village: Str,
  year: Int,
  spelling: Str,
) -> Reason {
  first_reason(
    state => any series: Series {
      counts_as(question, archive, series, village, year, spelling, state)
    },
    was_found(archive, village, year, spelling),
  )
}

// The table of reasons in README.md. `some_are` says whether any series that counts is in a state.
pub spec fn first_reason(some_are: fn(SeriesState) -> Bool, is_found: Bool) -> Reason {
  some_are_unsettled = some_are(:open)
    or some_are(:year_not_over)
    or some_are(:incomplete_index_only)
    or some_are(:index_only)
    or some_are(:not_catalogued)
    or some_are(:lost)
  if not some_are_unsettled and not some_are(:searched) { return :not_catalogued }
  if not some_are_unsettled {
    return if is_found { :found } else { :ruled_out }
  }

  if some_are(:open) { return :open }
  if some_are(:year_not_over) { return :year_not_over }
  if some_are(:incomplete_index_only) { return :incomplete_index_only }
  if some_are(:index_only) { return :index_only }
  if some_are(:not_catalogued) { return :not_catalogued }
  if some_are(:searched) { :partly_lost } else { :lost }
}

// Whether the list has each series that counts, and no other, in order and with its state.
pub spec fn are_the_series(
  listed: [CountedSeries],
  question: Question,
  archive: Archive,
  village: Str,
  year: Int,
  spelling: Str,
) -> Bool {
  every entry in listed {
    counts_as(question, archive, entry.name, village, year, spelling, entry.state)
  }
    and every series: Series {
      if counts(question, archive, series, village, year) {
        any entry in listed { entry.name == series }
      }
    }
    and are_in_order(listed)
}

pub spec fn are_in_order(listed: [CountedSeries]) -> Bool {
  is_ascending(listed, (one, other) => comes_before(one.name, other.name))
}

// The unnamed series is listed first. UTF-8 puts the rest in the order of their code points.
pub spec fn comes_before(one: Series, other: Series) -> Bool {
  later = other else return false
  earlier = one else return true
  earlier < later
}
