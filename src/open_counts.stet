// Says how much of some open ground a book would close, without listing it. A plan asks that of
// every book at first, and after each choice, of every book in that choice's series. Any number of
// them may cover all of a question.
import ./advice { Gap }
import ./catalogue { Book, Span, VillageId }
import ./meaning
import ./questions { Question }
import ./years { Years }

pub spec fn closable(book: Book, gaps: [Gap]) -> Int {
  gaps.sum(gap => gap.years.count(year => meaning.can_close(book, gap.village, year)))
}

pub spec fn are_asked(gaps: [Gap], question: Question) -> Bool {
  every gap in gaps {
    question.villages.has(gap.village)
      and every year in gap.years { question.years.from <= year <= question.years.to }
  }
}

pub type OpenCounts {
  asked: Years,
  by_village: Map<VillageId, List<Int>>,
  pub readonly gaps: ProofOnly<List<Gap>>,
}
  claim every village, counts in @by_village { are_the_counts(counts, @gaps, village, @asked) }
  claim every gap in @gaps {
    @by_village.has(gap.village) and every year in gap.years { @asked.from <= year <= @asked.to }
  }

pub fn OpenCounts.new(gaps: [Gap], question: Question) -> OpenCounts {
  proved require are_asked(gaps, question)
  claim result.gaps == gaps

  asked = question.years
  by_village = Map.of(question.villages, village => (village, count_by_year(gaps, village, asked)))
  OpenCounts { asked, by_village, gaps: proof_only(gaps) }
}

// How many of the village's spellings are open in each of the asked years.
fn count_by_year(gaps: [Gap], village: Str, asked: Years) -> List<Int> {
  claim are_the_counts(result, gaps, village, asked)

  var counts = List.filled(asked.size(), 0)
  for done, gap in gaps {
    invariant are_the_counts(counts, gaps[..done], village, asked)

    if gap.village != village { continue }
    for counted, year in gap.years {
      invariant counts.size == asked.size() and every at, count in counts {
        count
          == open_in(gaps[..done], village, asked.from + at)
            + gap.years[..counted].count(each => each == asked.from + at)
      }

      counts[year - asked.from] += 1
    }
  }

  counts
}

pub fn OpenCounts.closed_by(self, book: Book) -> Int {
  claim result == closable(book, @gaps)

  if not book.kind.is_complete() { return 0 }
  is_lost = List.filled_by(@asked.size(), at => years.include(book.lost, @asked.from + at))

  // A book lists a village only once for each year, so nothing is counted twice.
  var total = 0
  for done, span in book.covers {
    invariant total == surviving_in(book.covers[..done], book, @gaps)

    total += @open_in_span(span, is_lost, proof_only(book))
    proof one_more_span(book, done, @gaps)
  }

  total
}

fn OpenCounts.open_in_span(self, span: Span, is_lost: [Bool], book: ProofOnly<Book>) -> Int {
  proved require is_lost.size == @asked.size()
    and every at, lost in is_lost { lost != is_not_lost(book, @asked.from + at) }
  claim result == surviving_between(span.village, span.years.from, span.years.to + 1, book, @gaps)

  counts = @by_village.get(span.village) else return 0
  var total = 0
  for year in max(span.years.from, @asked.from)..min(span.years.to, @asked.to) + 1 {
    invariant total == surviving_between(span.village, span.years.from, year, book, @gaps)

    if not is_lost[year - @asked.from] { total += counts[year - @asked.from] }
    proof one_more_year(span.village, span.years.from, year, book, @gaps)
  }

  total
}

// ## For the proof of `OpenCounts.closed_by`

spec fn open_in(gaps: [Gap], village: Str, year: Int) -> Int {
  gaps.sum(gap => gap.years.count(each => gap.village == village and each == year))
}

spec fn are_the_counts(counts: [Int], gaps: [Gap], village: Str, asked: Years) -> Bool {
  counts.size == asked.to - asked.from + 1
    and every at, count in counts { count == open_in(gaps, village, asked.from + at) }
}

spec fn is_not_lost(book: Book, year: Int) -> Bool {
  every lost in book.lost { year < lost.from or year > lost.to }
}

spec fn surviving_between(village: Str, from: Int, until: Int, book: Book, gaps: [Gap]) -> Int {
  gaps.sum(
    gap => gap.years.count(
      year => gap.village == village and from <= year < until and is_not_lost(book, year)
    )
  )
}

spec fn surviving_in(spans: [Span], book: Book, gaps: [Gap]) -> Int {
  gaps.sum(
    gap => gap.years.count(
      year => meaning.lists(spans, gap.village, year) and is_not_lost(book, year)
    )
  )
}

proof fn one_more_year(village: Str, from: Int, year: Int, book: Book, gaps: [Gap]) {
  require from <= year
  claim surviving_between(village, from, year + 1, book, gaps)
    == surviving_between(village, from, year, book, gaps)
      + if is_not_lost(book, year) { open_in(gaps, village, year) } else { 0 }
}

proof fn one_more_span(book: Book, at: Size, gaps: [Gap]) {
  require at < book.covers.size

  spec span = book.covers[at]
  claim surviving_in(book.covers[..at + 1], book, gaps)
    == surviving_in(book.covers[..at], book, gaps)
      + surviving_between(span.village, span.years.from, span.years.to + 1, book, gaps)
}
