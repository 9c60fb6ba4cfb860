// The terms that the claims about effort are written in. `at` is a search's position in the
// archive.
part of effort

spec fn series_of(evidence: Evidence) -> Series { evidence.entry.book.series }

// Whether searches of the same book have the same copy of it, as those that are gathered do.
pub spec fn agree_on_books(searches: [Evidence]) -> Bool {
  every one in searches {
    every other in searches {
      one.search.book != other.search.book or one.entry == other.entry
    }
  }
}

// Whether the search settles this combination, and no search before it in its series does.
pub spec fn is_first_to_settle(
  question: Question,
  searches: [Evidence],
  at: Int,
  village: Str,
  year: Int,
  spelling: Str,
) -> Bool {
  0 <= at < searches.size
    and meaning.settles(question, searches[at], village, year, spelling)
    and every earlier in searches[..at] {
      series_of(earlier) != series_of(searches[at])
        or not meaning.settles(question, earlier, village, year, spelling)
    }
}

// Whether the search read this combination after another in its series had made that needless.
pub spec fn is_repeat(
  question: Question,
  searches: [Evidence],
  at: Int,
  village: Str,
  year: Int,
  spelling: Str,
) -> Bool {
  is_read(searches, at, village, year, spelling) and any earlier in searches[..at] {
    series_of(earlier) == series_of(searches[at])
      and makes_needless(question, earlier, searches[at], village, year, spelling)
  }
}

pub spec fn is_read(searches: [Evidence], at: Int, village: Str, year: Int, spelling: Str) -> Bool {
  0 <= at < searches.size and meaning.read_for(searches[at].search, village, year, spelling)
}

spec fn makes_needless(
  question: Question,
  earlier: Evidence,
  later: Evidence,
  village: Str,
  year: Int,
  spelling: Str,
) -> Bool {
  meaning.settles(question, earlier, village, year, spelling)
    or (later.search.book_kind is :incomplete_index
      and looked_up(earlier, later.search.book, later.searched_as, village, year, spelling))
    or (is_unedited_between(earlier, later) and finished(earlier, village, year, spelling))
}

// Whether both searches are known to be of one book, as it was at one revision. A revision of 0 is
// unknown. None of this can change once they're posted.
spec fn is_unedited_between(earlier: Evidence, later: Evidence) -> Bool {
  earlier.search.book == later.search.book
    and earlier.book_revision == later.book_revision
    and earlier.book_revision != 0
    and earlier.search.book_kind == later.search.book_kind
    and earlier.searched_as == later.searched_as
}

// Whether the search finished reading this combination, once its year had ended.
spec fn finished(evidence: Evidence, village: Str, year: Int, spelling: Str) -> Bool {
  evidence.search.result is not :inconclusive
    and meaning.read_for(evidence.search, village, year, spelling)
    and meaning.has_ended(year, evidence.posted_at)
}

// Whether the search finished looking for this combination in that incomplete index.
spec fn looked_up(
  evidence: Evidence,
  index: Str,
  records: RecordType,
  village: Str,
  year: Int,
  spelling: Str,
) -> Bool {
  evidence.search.book == index
    and evidence.searched_as == records
    and evidence.search.book_kind is :incomplete_index
    and finished(evidence, village, year, spelling)
}

type Measure = read | closed | repeated

spec fn is_counted(
  measure: Measure,
  question: Question,
  searches: [Evidence],
  at: Int,
  village: Str,
  year: Int,
  spelling: Str,
) -> Bool {
  match measure {
    :read => is_read(searches, at, village, year, spelling)
    :closed => is_first_to_settle(question, searches, at, village, year, spelling)
    :repeated => is_repeat(question, searches, at, village, year, spelling)
  }
}

// How many of the question's combinations the search read, closed or repeated.
spec fn total(measure: Measure, question: Question, searches: [Evidence], at: Int) -> Int {
  question.villages.sum(village => in_village(measure, question, searches, at, village))
}

spec fn in_village(
  measure: Measure,
  question: Question,
  searches: [Evidence],
  at: Int,
  village: Str,
) -> Int {
  question.spellings.sum(spelling => in_line(measure, question, searches, at, village, spelling))
}

spec fn in_line(
  measure: Measure,
  question: Question,
  searches: [Evidence],
  at: Int,
  village: Str,
  spelling: Str,
) -> Int {
  range_list(question.years.from, question.years.to + 1)
    .count(year => is_counted(measure, question, searches, at, village, year, spelling))
}

// **Rule 5.** A combination that a search is the first to settle isn't one that it repeats.
pub proof fn new_ground_is_no_repeat(
  question: Question,
  searches: [Evidence],
  at: Int,
  village: Str,
  year: Int,
  spelling: Str,
) {
  require agree_on_books(searches)
  claim if is_first_to_settle(question, searches, at, village, year, spelling) {
    is_read(searches, at, village, year, spelling)
      and not is_repeat(question, searches, at, village, year, spelling)
  }
}

// **Series stay apart.** The first search of its series to read a combination doesn't repeat it,
// whatever has been read in the others.
pub proof fn another_series_is_no_repeat(
  question: Question,
  searches: [Evidence],
  at: Size,
  village: Str,
  year: Int,
  spelling: Str,
) {
  claim if at < searches.size and every earlier in searches[..at] {
    earlier.entry.book.series != searches[at].entry.book.series
      or not meaning.read_for(earlier.search, village, year, spelling)
  } {
    not is_repeat(question, searches, at, village, year, spelling)
  }
}

// **Reading the register after its index is no duplicate,** if the question insists on the
// registers.
pub proof fn an_index_is_not_repeated(
  question: Question,
  searches: [Evidence],
  at: Size,
  village: Str,
  year: Int,
  spelling: Str,
) {
  require question.registers_only and at < searches.size and agree_on_books(searches)
  claim if meaning.accepts_search(question, searches[at]) and every earlier in searches[..at] {
    earlier.search.book_kind is not :register
      or earlier.entry.book.kind is not :register
      or not meaning.read_for(earlier.search, village, year, spelling)
  } {
    not is_repeat(question, searches, at, village, year, spelling)
  }
}

// ## For the proof of `measure`

proof fn new_ground_is_not_counted(question: Question, searches: [Evidence], at: Int) {
  require agree_on_books(searches)
  claim total(:closed, question, searches, at) + total(:repeated, question, searches, at)
    <= total(:read, question, searches, at)

  prove every village in question.villages {
    in_village(:closed, question, searches, at, village)
        + in_village(:repeated, question, searches, at, village)
      <= in_village(:read, question, searches, at, village)
  } by {
    prove every spelling in question.spellings {
      in_line(:closed, question, searches, at, village, spelling)
          + in_line(:repeated, question, searches, at, village, spelling)
        <= in_line(:read, question, searches, at, village, spelling)
    }
  }
}

spec fn Counts.of(self, measure: Measure) -> Int {
  match measure {
    :read => @read
    :closed => @closed
    :repeated => @repeated
  }
}

spec fn reflects_each_series(
  by_series: Map<Series, Done>,
  searches: [Evidence],
  question: Question,
  village: Str,
  spelling: Str,
) -> Bool {
  every series: Series {
    reflects_series(
      by_series.get(series) else Done {},
      searches,
      series,
      question,
      village,
      spelling,
    )
  }
}

// Whether `done` has just what these searches of the series did, in the years that are asked about.
spec fn reflects_series(
  done: Done,
  searches: [Evidence],
  series: Series,
  question: Question,
  village: Str,
  spelling: Str,
) -> Bool {
  every year: Year {
    if question.years.from <= year <= question.years.to {
      done.settled_by.has(year) == any evidence in searches {
        series_of(evidence) == series
          and meaning.settles(question, evidence, village, year, spelling)
      }
    }
  }
    and every edition: Edition {
      every year: Year {
        if question.years.from <= year <= question.years.to and not done.settled_by.has(year) {
          done.has_finished(edition, year) == any evidence in searches {
            series_of(evidence) == series
              and edition_of(evidence) == edition
              and finished(evidence, village, year, spelling)
          }
        }
      }
    }
}

spec fn Done.has_finished(self, edition: Edition, year: Year) -> Bool {
  @finished_by.get(edition) is some(by_year) and by_year.has(year)
}

// Whether the list has each of the asked years that passes the test, once and in order.
spec fn are_those(list: [Year], asked: Years, passes: fn(Int) -> Bool) -> Bool {
  list == range_list(asked.from, asked.to + 1).filter(passes) and every year: Year {
    list.has(year) == (asked.from <= year <= asked.to and passes(year))
  }
}

proof fn unread_line_adds_nothing(
  by_series: Map<Series, Done>,
  searches: [Evidence],
  at: Size,
  question: Question,
  village: Str,
  spelling: Str,
) {
  require at < searches.size
    and reflects_each_series(by_series, searches[..at], question, village, spelling)
  require not searches[at].search.spellings.has(spelling)
    or every span in searches[at].search.ground { span.village != village }
  claim reflects_each_series(by_series, searches[..at + 1], question, village, spelling)
  claim every measure: Measure {
    in_line(measure, question, searches, at, village, spelling) == 0
  }
}

proof fn counts_follow_from(
  done: Done,
  searches: [Evidence],
  at: Size,
  question: Question,
  village: Str,
  spelling: Str,
  read: [Year],
  settled: [Year],
) {
  require at < searches.size
    and reflects_series(done, searches[..at], series_of(searches[at]), question, village, spelling)
  require are_those(
    read,
    question.years,
    year => meaning.read_for(searches[at].search, village, year, spelling),
  )
  require are_those(
    settled,
    question.years,
    year => meaning.settles(question, searches[at], village, year, spelling),
  )
  claim in_line(:read, question, searches, at, village, spelling) == read.size
  claim in_line(:closed, question, searches, at, village, spelling)
    == settled.count(year => not done.settled_by.has(year))
  claim in_line(:repeated, question, searches, at, village, spelling)
    == read.count(year => done.original(edition_of(searches[at]), year) is not none)

  spec evidence = searches[at]
  count_among(
    settled,
    question.years,
    year => meaning.settles(question, evidence, village, year, spelling),
    year => not done.settled_by.has(year),
    year => is_counted(:closed, question, searches, at, village, year, spelling),
  )

  count_among(
    read,
    question.years,
    year => meaning.read_for(evidence.search, village, year, spelling),
    year => done.original(edition_of(evidence), year) is not none,
    year => is_counted(:repeated, question, searches, at, village, year, spelling),
  )
}

// Counting among the years that pass one test is counting the asked years that pass both.
proof fn count_among(
  list: [Year],
  asked: Years,
  first: fn(Int) -> Bool,
  second: fn(Year) -> Bool,
  both: fn(Int) -> Bool,
) {
  require are_those(list, asked, first)
  require every year in asked.from..=asked.to { both(year) == (first(year) and second(year)) }
  claim list.count(second) == range_list(asked.from, asked.to + 1).count(both)

  prove list.count(second) == list.count(year => both(year))

  lists.count_of_filter(range_list(asked.from, asked.to + 1), first, both)
}
