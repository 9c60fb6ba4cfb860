// What each search added to a question, and how much of it had been done before in its series.
part effort_terms

import json { Json }
import ./archive { Archive, Evidence, unknown_revision }
import ./catalogue { BookId, BookKind, RecordType }
import ./lists
import ./meaning
import ./questions { Question }
import ./searches { Hours, Outcome, Search, SearchId }
import ./series { Series }
import ./years { Year, Years }

// The counts are of the question's combinations.
pub data SearchEffort {
  search: SearchId,
  case: Text,
  book: BookId,
  series: Series,
  result: Outcome,
  read: Int,
  closed: Int,  // those that it was the first in its series to settle
  repeated: Int,
  repeats: List<SearchId>,  // the searches that had already done those
  hours: Hours,
  repeated_hours: Hours,
}

pub data Effort { hours: Hours, repeated_hours: Hours, searches: List<SearchEffort> }

pub SearchEffort is Json { writes_null = true }
pub Effort is Json

// `repeats` has positions in the archive's searches.
data Counts { read: Int = 0, closed: Int = 0, repeated: Int = 0, repeats: Set<Int> = Set() }

pub fn measure(question: Question, archive: Archive) -> Effort {
  proved require agree_on_books(archive.searches)

  // **The right counts,** of searches that the question accepts.
  claim every effort in result.searches {
    any at, evidence in archive.searches {
      effort.search == evidence.id
        and meaning.accepts_search(question, evidence)
        and effort.series == evidence.entry.book.series
        and effort.read == total(:read, question, archive.searches, at)
        and effort.closed == total(:closed, question, archive.searches, at)
        and effort.repeated == total(:repeated, question, archive.searches, at)
    }
  }

  // **No search is left out,** if it read anything that's asked about.
  claim every at, evidence in archive.searches {
    if total(:read, question, archive.searches, at) > 0
        and meaning.accepts_search(question, evidence)
        and not meaning.is_left_out(question, evidence.entry.book.series) {
      any effort in result.searches { effort.search == evidence.id }
    }
  }

  // **No question is charged for a series that it leaves out.**
  claim every effort in result.searches { not meaning.is_left_out(question, effort.series) }

  // **New ground is never called duplicated effort.**
  claim every effort in result.searches { effort.repeated <= effort.read - effort.closed }

  counts = count_all(question, archive)
  prove every at, own in counts { own.repeated <= own.read - own.closed } by {
    new_ground_is_not_counted(question, archive.searches, at)
  }

  var efforts = List<SearchEffort>()
  for at, own in counts {
    evidence = archive.searches[at]
    if own.read > 0 and question.allows(evidence.series()) and evidence.is_accepted_by(question) {
      efforts.push(describe(evidence, own, archive))
    }
  }

  Effort {
    hours: efforts.sum(effort => effort.hours),
    repeated_hours: efforts.sum(effort => effort.repeated_hours),
    searches: efforts,
  }
}

fn count_all(question: Question, archive: Archive) -> List<Counts> {
  claim result.size == archive.searches.size
  claim every at, own in result {
    every measure: Measure {
      own.of(measure) == total(measure, question, archive.searches, at)
    }
  }

  var counts = List.filled(archive.searches.size, Counts {})
  for done, village in question.villages {
    invariant counts.size == archive.searches.size and every at, own in counts {
      every measure: Measure {
        own.of(measure) == question.villages[..done].sum(
          each => in_village(measure, question, archive.searches, at, each)
        )
      }
    }

    count_village(edit counts, question, archive, village)
  }

  counts
}

fn count_village(edit counts: List<Counts>, question: Question, archive: Archive, village: Str) {
  require counts.size == archive.searches.size
  claim counts.size == old counts.size and every at, own in counts {
    every measure: Measure {
      own.of(measure)
        == (old counts)[at].of(measure)
          + in_village(measure, question, archive.searches, at, village)
    }
  }

  has_village =
    archive.searches.map(each => each.search.ground.any(span => span.village == village))
  for done, spelling in question.spellings {
    invariant counts.size == old counts.size and every at, own in counts {
      every measure: Measure {
        own.of(measure)
          == (old counts)[at].of(measure) + question.spellings[..done].sum(
            each => in_line(measure, question, archive.searches, at, village, each)
          )
      }
    }

    count_line(edit counts, question, archive.searches, has_village, village, spelling)
  }
}

// `has_village` says which searches read the village at all, so that the rest are quick to skip.
fn count_line(
  edit counts: List<Counts>,
  question: Question,
  searches: [Evidence],
  has_village: [Bool],
  village: Str,
  spelling: Str,
) {
  require counts.size == searches.size and has_village.size == searches.size
  proved require every at, evidence in searches {
    has_village[at] or every span in evidence.search.ground { span.village != village }
  }

  claim counts.size == old counts.size and every at, own in counts {
    every measure: Measure {
      own.of(measure)
        == (old counts)[at].of(measure)
          + in_line(measure, question, searches, at, village, spelling)
    }
  }

  var by_series = Map<Series, Done>()
  for at, evidence in searches {
    // A search is only judged against those of its series that were posted before it.
    invariant reflects_each_series(by_series, searches[..at], question, village, spelling)

    if has_village[at] and evidence.search.spellings.has(spelling) {
      edit done = by_series.get_or_insert(evidence.series(), Done {})
      count_search(edit counts[at], edit done, searches, at, question, village, spelling)
    } else {
      proof unread_line_adds_nothing(by_series, searches, at, question, village, spelling)
    }
  }
}

fn count_search(
  edit own: Counts,
  edit done: Done,
  searches: [Evidence],
  at: Size,
  question: Question,
  village: Str,
  spelling: Str,
) {
  require at < searches.size
  proved require reflects_series(
    done,
    searches[..at],
    series_of(searches[at]),
    question,
    village,
    spelling,
  )
  claim reflects_series(
    done,
    searches[..at + 1],
    series_of(searches[at]),
    question,
    village,
    spelling,
  )
  claim every measure: Measure {
    own.of(measure)
      == (old own).of(measure) + in_line(measure, question, searches, at, village, spelling)
  }

  evidence = searches[at]
  (read, settled) = read_and_settled(evidence, question, village, spelling)
  edition = edition_of(evidence)
  originals = read.filter_map(year => done.original(edition, year))
  proof counts_follow_from(done, searches, at, question, village, spelling, read, settled)
  prove originals.size == read.count(year => done.original(edition, year) is not none)

  own.read += read.size
  own.closed += settled.count(year => not done.settled_by.has(year))
  own.repeated += originals.size
  own.repeats.extend(originals)
  done.add(at, evidence, read, settled)
}

fn read_and_settled(
  evidence: Evidence,
  question: Question,
  village: Str,
  spelling: Str,
) -> (List<Year>, List<Year>) {
  claim are_those(
    result.0,
    question.years,
    year => meaning.read_for(evidence.search, village, year, spelling),
  )
  claim are_those(
    result.1,
    question.years,
    year => meaning.settles(question, evidence, village, year, spelling),
  )

  (
    years.list_among(evidence.years_read(village, spelling), question.years),
    years.list_among(evidence.years_settled(question, village, spelling), question.years),
  )
}

// A book as a search found it. Two searches of one edition had the same pages before them, so the
// later one is a repeat even where the earlier one settles nothing.
type Edition =
  // An incomplete index stays one edition, however it's edited, while it has one type of record.
  | incomplete_index(book: BookId, records: RecordType)
  // Any other book is one only from each edit to the next.
  | unedited(book: BookId, records: RecordType, kind: BookKind, revision: Int)

// Returns none if that depends on a revision which the search didn't save.
fn edition_of(evidence: Evidence) -> Edition? {
  (book, records, kind) = (evidence.search.book, evidence.searched_as, evidence.search.book_kind)
  if kind is :incomplete_index { return Edition.incomplete_index(book, records) }
  if evidence.book_revision == unknown_revision { return none }
  Edition.unedited(book, records, kind, evidence.book_revision)
}

// The first search to settle each year of one series, village and spelling, and until one does, the
// first to finish reading it in each edition. Nobody can finish a year before it ends.
data Done { settled_by: Map<Year, Int> = Map(), finished_by: Map<Edition, Map<Year, Int>> = Map() }

// A search repeats a combination if an earlier one settled it, or finished reading it in the same
// edition. Going on from an incomplete index to the register repeats nothing.
fn Done.original(self, edition: Edition?, year: Year) -> Int? {
  if @settled_by.get(year) is some(at) { return at }
  by_year = try @finished_by.get(try edition)
  by_year.get(year)
}

fn Done.add(edit self, at: Int, evidence: Evidence, read: [Year], settled: [Year]) {
  claim every year: Year {
    @settled_by.has(year) == ((old @settled_by).has(year) or settled.has(year))
  }

  claim every edition: Edition {
    every year: Year {
      @has_finished(edition, year)
        == ((old self).has_finished(edition, year)
          or (edition_of(evidence) == edition
            and evidence.search.result is not :inconclusive
            and read.has(year)
            and meaning.has_ended(year, evidence.posted_at)
            and not @settled_by.has(year)))
    }
  }

  for year in settled { _ = @settled_by.get_or_insert(year, at) }

  // `finished_by` is only for years that aren't settled. Most searches leave none, and skipping
  // those saves making a map for each one's edition.
  if settled == read { return }

  if evidence.search.result is :inconclusive { return }
  edition = edition_of(evidence) else return
  posted_in = years.current_at(evidence.posted_at)
  edit by_year = @finished_by.get_or_insert(edition, Map())
  for year in read {
    if year < posted_in and not @settled_by.has(year) { _ = by_year.get_or_insert(year, at) }
  }
}

fn describe(evidence: Evidence, counts: Counts, archive: Archive) -> SearchEffort {
  search = evidence.search
  SearchEffort {
    search: evidence.id,
    case: search.case,
    book: search.book,
    series: evidence.series(),
    result: search.result,
    read: counts.read,
    closed: counts.closed,
    repeated: counts.repeated,
    repeats: counts.repeats.keys().sorted().map(at => archive.searches[at].id),
    hours: hours_for(search, counts.read),
    repeated_hours: hours_for(search, counts.repeated),
  }
}

// A search's hours are spread evenly over all that it read, in this question or outside it.
fn hours_for(search: Search, combinations: Int) -> Hours {
  whole = search.ground.sum(span => span.years.size()) * search.spellings.size
  Hours(search.hours).mul_div(combinations, whole, :half_even)
    else panic("a search reads something")
}
