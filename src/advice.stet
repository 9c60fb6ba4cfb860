// Chooses the books that would close the most of a question's gaps.
part advice_terms

import ./archive { Archive, ListedBook }
import ./catalogue { Book, VillageId }
import ./coverage { Line }
import ./lists
import ./meaning
import ./names { Spelling }
import ./open_counts { OpenCounts, closable }
import ./questions { Question }
import ./series { Series }
import ./strands
import ./years { Year, Years }

pub data Gap { village: VillageId, spelling: Spelling, years: List<Year> }

// A book, and what a search of it would close.
pub data Choice { listed: ListedBook, gaps: List<Gap> }

pub fn Choice.size(self) -> Int {
  claim result == size_of(self)

  @gaps.sum(gap => gap.years.size)
}

// Takes the book that closes the most, then the one that closes the most of what's left, and so on.
// Of two that close as much, it takes the one that was catalogued first. A book closes only
// what's open in its own series, and only if the question accepts its kind.
pub fn choose(question: Question, archive: Archive, limit: Int) -> List<Choice> {
  // **Never for ground that's settled in its series.** Nor for ground that the book can't close, or
  // for nothing.
  claim every choice in result { is_useful(choice, question, archive) and size_of(choice) > 0 }

  // **Following the advice duplicates no effort.**
  claim every at, choice in result {
    every earlier in result[..at] { avoids(choice, earlier.listed.book) }
  }

  // **No open ground is missed,** unless the plan has reached its limit.
  claim result.size <= max(limit, 0)
  claim result.size >= limit or misses_nothing(result, question, archive)

  // **The books that close the most.**
  claim every at, choice in result {
    is_best(
      choice,
      accepted_books(question, archive),
      coverage.survey(question, archive),
      result[..at],
    )
  }

  lines = coverage.survey(question, archive)
  prove is_survey(lines, question, archive)
  books = archive.books.filter(listed => question.accepts(listed.book.kind))
  var open = open_ground(books, lines)

  // How much each book would close. A choice changes that only for the books of its own series.
  var closed = List.filled(books.size, 0), stale = open.keys()
  var chosen = List<Choice>()
  while chosen.size < limit {
    invariant is_what_is_left(open, books, lines, chosen)
    invariant every series in stale { open.has(series) }
    invariant are_counted(closed, stale, books, lines, chosen)
    invariant every choice in chosen {
      is_useful(choice, question, archive) and size_of(choice) > 0
    }

    invariant every at, choice in chosen {
      every earlier in chosen[..at] { avoids(choice, earlier.listed.book) }
    }

    invariant offers_what_it_holds(chosen, lines)
    invariant every at, choice in chosen { is_best(choice, books, lines, chosen[..at]) }

    for done, series in stale {
      invariant are_counted(closed, stale[done..], books, lines, chosen)

      proof what_is_left_is_open(open[series], lines, series, chosen, question, archive)
      prove every listed in books {
        if listed.book.series == series {
          closable(listed.book, open[series]) == would_close(listed.book, lines, chosen)
        }
      } by {
        closes_what_is_left(listed.book, open[series], lines, chosen)
      }

      recount(edit closed, books, series, open[series], question)
    }

    prove every at, listed in books { closed[at] == would_close(listed.book, lines, chosen) }

    best = closing_most(closed) else {
      proof nothing_is_missed(lines, chosen, question, archive)
      break
    }

    listed = books[best]
    series = listed.book.series
    proof what_is_left_is_open(open[series], lines, series, chosen, question, archive)
    proof closes_what_is_left(listed.book, open[series], lines, chosen)
    prove listed.book.kind is not :incomplete_index

    (choice, rest) = take_ground(listed, open[series], question.years)
    prove is_best(choice, books, lines, chosen)
    proof what_is_taken_is_useful(choice, open[series], question, archive)
    proof what_is_taken_is_new(choice, open[series], lines, chosen)
    proof leaves_the_rest(choice, open[series], rest, lines, chosen)
    proof leaves_other_series(choice, open, books, lines, chosen)
    proof offers_what_it_takes(choice, open[series], lines, chosen)
    chosen.push(choice)
    open[series] = rest
    stale = [series]
  }

  chosen
}

// What's open in each of the books' series.
fn open_ground(books: [ListedBook], lines: [Line]) -> Map<Series, List<Gap>> {
  claim is_what_is_left(result, books, lines, [])

  var open = Map<Series, List<Gap>>()
  for listed in books {
    series = listed.book.series
    if not open.has(series) { open[series] = lines.map(line => open_years(line, series)) }
  }

  open
}

fn open_years(line: Line, series: Series) -> Gap {
  claim is_left_of(result, line, series, [])

  own = line.strands.filter(strand => strand.series == series)
  Gap {
    village: line.village,
    spelling: line.spelling,
    years: line.cells
      .filter(cell => own.any(strand => strand.state_in(cell.year) == :open))
      .map(cell => cell.year),
  }
}

// Works out again how much of its open ground each book of this series would close.
fn recount(
  edit closed: List<Int>,
  books: [ListedBook],
  series: Series,
  open: [Gap],
  question: Question,
) {
  require closed.size == books.size
  proved require open_counts.are_asked(open, question)
  claim closed.size == books.size and every at, listed in books {
    closed[at]
      == if listed.book.series == series { closable(listed.book, open) } else { (old closed)[at] }
  }

  counts = OpenCounts(open, question)
  for at, listed in books {
    if listed.book.series == series { closed[at] = counts.closed_by(listed.book) }
  }
}

// The position of the first book that closes the most, if any closes anything.
fn closing_most(closed: [Int]) -> Int? {
  claim if result is some(best) {
    0 <= best < closed.size
      and closed[best] > 0
      and every count in closed { count <= closed[best] }
      and every older in closed[..best] { older < closed[best] }
  }

  claim if result is none {
    every count in closed { count <= 0 }
  }

  best = try closed.find_max_by(count => count)
  if closed[best] > 0 { best } else { none }
}

// Splits the open ground into what this book holds, and the rest.
fn take_ground(listed: ListedBook, open: [Gap], asked: Years) -> (Choice, List<Gap>) {
  proved require every gap in open {
    every year in gap.years { asked.from <= year <= asked.to }
  }

  claim result.0.listed == listed
  claim if listed.book.kind is not :incomplete_index {
    size_of(result.0) == closable(listed.book, open)
  }

  claim is_taken_from(result.0, open)
  claim are_without(result.1, open, listed.book)

  var taken = List<Gap>(), rest = List<Gap>()
  for done, gap in open {
    invariant if listed.book.kind is not :incomplete_index {
      taken.sum(each => each.years.size) == closable(listed.book, open[..done])
    }

    invariant is_taken_from(Choice { listed, gaps: taken }, open[..done])
    invariant are_without(rest, open[..done], listed.book)

    held = listed.book.years_held(gap.village, asked)
    closed = gap.years.filter(year => years.include(held, year))
    if not closed.is_empty() { taken.push(Gap { ..gap, years: closed }) }
    rest.push(Gap { ..gap, years: gap.years.filter(year => not years.include(held, year)) })
  }

  (Choice { listed, gaps: taken }, rest)
}
