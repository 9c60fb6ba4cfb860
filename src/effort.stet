// What each search added to a question, and how much of it had been done before.
import json { Json }
import ./archive { Archive, Evidence }
import ./catalogue { BookId, RecordType }
import ./questions { Question }
import ./searches { Hours, Outcome, Search, SearchId }
import ./years { Year }

// The counts are of the question's combinations.
pub data SearchEffort {
  search: SearchId,
  case: Text,
  book: BookId,
  result: Outcome,
  read: Int,
  closed: Int,  // those that it was the first to settle
  repeated: Int,
  repeats: List<SearchId>,  // the searches that had already done those
  hours: Hours,
  repeated_hours: Hours,
}

pub data Effort is Json { hours: Hours, repeated_hours: Hours, searches: List<SearchEffort> }

// `repeats` has positions in the archive's searches.
data Counts { read: Int = 0, closed: Int = 0, repeated: Int = 0, repeats: Set<Int> = Set() }

pub fn measure(question: Question, archive: Archive) -> Effort {
  var counts = List.filled(archive.searches.size, Counts {})
  for village in question.villages {
    for spelling in question.spellings {
      count_line(edit counts, question, archive, village, spelling)
    }
  }

  var efforts = List<SearchEffort>()
  for at, own in counts {
    if own.read > 0 { efforts.push(describe(archive.searches[at], own, archive)) }
  }

  Effort {
    hours: efforts.sum(effort => effort.hours),
    repeated_hours: efforts.sum(effort => effort.repeated_hours),
    searches: efforts,
  }
}

// A search repeats a combination if an earlier one settled it, or finished looking for it in the
// same incomplete index. Going on from such an index to the register repeats nothing.
fn count_line(
  edit counts: List<Counts>,
  question: Question,
  archive: Archive,
  village: Str,
  spelling: Str,
) {
  var settled_by = Map<Year, Int>(), looked_up_by = Map<(BookId, RecordType, Year), Int>()
  for at, evidence in archive.searches {
    read = evidence.years_read(village, spelling)
    if read.is_empty() { continue }

    edit own = counts[at]
    search = evidence.search
    settled = evidence.years_settled(village, spelling)
    for year in read.flat_map(stretch => stretch.list_within(question.years)) {
      var earlier = settled_by.get(year)
      if earlier is none and not search.book_kind.is_complete() {
        earlier = looked_up_by.get((search.book, evidence.searched_as, year))
        if earlier is none and search.result is not :inconclusive {
          looked_up_by[(search.book, evidence.searched_as, year)] = at
        }
      }

      own.read += 1
      if earlier is some(position) {
        own.repeated += 1
        own.repeats.add(position)
      } else if years.include(settled, year) {
        own.closed += 1
        settled_by[year] = at
      }
    }
  }
}

fn describe(evidence: Evidence, counts: Counts, archive: Archive) -> SearchEffort {
  search = evidence.search
  SearchEffort {
    search: evidence.id,
    case: search.case,
    book: search.book,
    result: search.result,
    read: counts.read,
    closed: counts.closed,
    repeated: counts.repeated,
    repeats: counts.repeats.keys().sorted().map(at => archive.searches[at].id),
    hours: hours_for(search, counts.read),
    repeated_hours: hours_for(search, counts.repeated),
  }
}

// A search's hours are spread evenly over all that it read, in this question or outside it.
fn hours_for(search: Search, combinations: Int) -> Hours {
  whole = search.ground.sum(span => span.years.size()) * search.spellings.size
  Hours(search.hours).mul_div(combinations, whole, :half_even)
    else panic("a search reads something")
}
