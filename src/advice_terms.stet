// The terms that the claims about a plan are written in.
part of advice

pub spec fn size_of(choice: Choice) -> Int { choice.gaps.sum(gap => gap.years.size) }

pub spec fn accepted_books(question: Question, archive: Archive) -> [ListedBook] {
  archive.books.filter(listed => meaning.accepts(question, listed.book.kind))
}

pub spec fn is_useful(choice: Choice, question: Question, archive: Archive) -> Bool {
  every gap in choice.gaps {
    every year in gap.years {
      meaning.is_asked(question, gap.village, year, gap.spelling)
        and not meaning.is_searched(
          question, archive, choice.listed.book.series, gap.village, year, gap.spelling,
        )
        and meaning.counts_as(
          question, archive, choice.listed.book.series, gap.village, year, gap.spelling, :open,
        )
        and meaning.accepts(question, choice.listed.book.kind)
        and meaning.can_close(choice.listed.book, gap.village, year)
        and meaning.has_ended(year, archive.now)
    }
  }
}

spec fn avoids(choice: Choice, book: Book) -> Bool {
  book.series != choice.listed.book.series or every gap in choice.gaps {
    every year in gap.years { not meaning.holds(book, gap.village, year) }
  }
}

pub spec fn offers(choice: Choice, village: Str, year: Int, spelling: Str) -> Bool {
  any gap in choice.gaps {
    gap.village == village and gap.spelling == spelling and gap.years.has(year)
  }
}

// Whether each series that counts is offered wherever it's open.
pub spec fn misses_nothing(plan: [Choice], question: Question, archive: Archive) -> Bool {
  every village in question.villages {
    every spelling in question.spellings {
      every year in question.years.from..=question.years.to {
        every series: Series {
          if meaning.counts_as(question, archive, series, village, year, spelling, :open) {
            any choice in plan {
              choice.listed.book.series == series and offers(choice, village, year, spelling)
            }
          }
        }
      }
    }
  }
}

// Whether none of the plan's books in this series holds the village and year.
pub spec fn is_left(plan: [Choice], series: Series, village: Str, year: Int) -> Bool {
  every choice in plan {
    choice.listed.book.series != series or not meaning.holds(choice.listed.book, village, year)
  }
}

pub spec fn is_open(line: Line, series: Series, year: Year) -> Bool {
  any strand in line.strands { strand.series == series and strand.state_in(year) == :open }
}

// How many combinations a search of this book would close in its series, once `earlier` is
// searched.
pub spec fn would_close(book: Book, lines: [Line], earlier: [Choice]) -> Int {
  lines.sum(line => line.cells.count(cell => {
    is_open(line, book.series, cell.year)
      and meaning.can_close(book, line.village, cell.year)
      and is_left(earlier, book.series, line.village, cell.year)
  }))
}

// Whether no book would close more than the choice does, and none that's older would close as much.
pub spec fn is_best(choice: Choice, books: [ListedBook], lines: [Line], earlier: [Choice]) -> Bool {
  size_of(choice) == would_close(choice.listed.book, lines, earlier)
    and every listed in books { would_close(listed.book, lines, earlier) <= size_of(choice) }
    and any at, listed in books {
      listed == choice.listed
        and every older in books[..at] { would_close(older.book, lines, earlier) < size_of(choice) }
    }
}

// ## For the proof of `choose`

// The line's years that are open in the series, and that none of its books in the plan holds.
spec fn years_left(line: Line, series: Series, plan: [Choice]) -> [Year] {
  line.cells
    .filter(cell => is_open(line, series, cell.year))
    .map(cell => cell.year)
    .filter(year => is_left(plan, series, line.village, year))
}

spec fn is_left_of(gap: Gap, line: Line, series: Series, plan: [Choice]) -> Bool {
  gap.village == line.village
    and gap.spelling == line.spelling
    and gap.years == years_left(line, series, plan)
}

spec fn are_left(gaps: [Gap], lines: [Line], series: Series, plan: [Choice]) -> Bool {
  opaque
  gaps.size == lines.size and every at, gap in gaps { is_left_of(gap, lines[at], series, plan) }
}

spec fn is_what_is_left(
  open: Map<Series, List<Gap>>,
  books: [ListedBook],
  lines: [Line],
  plan: [Choice],
) -> Bool {
  every listed in books { open.has(listed.book.series) }
    and every series, gaps in open { are_left(gaps, lines, series, plan) }
}

// Whether `closed` says how much each book would close, unless its series is stale.
spec fn are_counted(
  closed: [Int],
  stale: [Series],
  books: [ListedBook],
  lines: [Line],
  plan: [Choice],
) -> Bool {
  closed.size == books.size and every at, listed in books {
    stale.has(listed.book.series) or closed[at] == would_close(listed.book, lines, plan)
  }
}

spec fn offers_what_it_holds(plan: [Choice], lines: [Line]) -> Bool {
  every series: Series {
    every line in lines {
      every cell in line.cells {
        if is_open(line, series, cell.year) and not is_left(plan, series, line.village, cell.year) {
          any choice in plan {
            choice.listed.book.series == series
              and offers(choice, line.village, cell.year, line.spelling)
          }
        }
      }
    }
  }
}

proof fn closes_what_is_left(book: Book, gaps: [Gap], lines: [Line], plan: [Choice]) {
  require are_left(gaps, lines, book.series, plan)
  claim closable(book, gaps) == would_close(book, lines, plan)
  claim book.kind is not :incomplete_index or closable(book, gaps) == 0
}

// Whether the choice has just the years of these gaps that its book holds.
spec fn is_taken_from(choice: Choice, gaps: [Gap]) -> Bool {
  every taken in choice.gaps {
    every year in taken.years {
      meaning.holds(choice.listed.book, taken.village, year) and any gap in gaps {
        gap.village == taken.village and gap.spelling == taken.spelling and gap.years.has(year)
      }
    }
  }
    and every gap in gaps {
      every year in gap.years {
        if meaning.holds(choice.listed.book, gap.village, year) {
          offers(choice, gap.village, year, gap.spelling)
        }
      }
    }
}

// Whether `rest` has just the other years.
spec fn are_without(rest: [Gap], gaps: [Gap], book: Book) -> Bool {
  rest.size == gaps.size and every at, gap in gaps {
    rest[at].village == gap.village
      and rest[at].spelling == gap.spelling
      and rest[at].years == gap.years.filter(year => not meaning.holds(book, gap.village, year))
  }
}

proof fn lists_what_is_left(gaps: [Gap], lines: [Line], series: Series, plan: [Choice]) {
  require are_left(gaps, lines, series, plan)
  claim every gap in gaps {
    every year in gap.years {
      is_left(plan, series, gap.village, year) and any line in lines {
        line.village == gap.village
          and line.spelling == gap.spelling
          and any cell in line.cells { cell.year == year and is_open(line, series, cell.year) }
      }
    }
  }

  claim every gap in gaps {
    any line in lines { line.village == gap.village }
  }

  claim every line in lines {
    every cell in line.cells {
      if is_open(line, series, cell.year) and is_left(plan, series, line.village, cell.year) {
        any gap in gaps {
          gap.village == line.village and gap.spelling == line.spelling and gap.years.has(cell.year)
        }
      }
    }
  }
}

proof fn leaves_the_rest(choice: Choice, gaps: [Gap], rest: [Gap], lines: [Line], plan: [Choice]) {
  spec series = choice.listed.book.series

  require are_left(gaps, lines, series, plan) and are_without(rest, gaps, choice.listed.book)

  claim are_left(rest, lines, series, plan + [choice])

  prove every at, gap in rest { is_left_of(gap, lines[at], series, plan + [choice]) } by {
    lists.filter_twice(
      lines[at].cells.filter(cell => is_open(lines[at], series, cell.year)).map(cell => cell.year),
      year => is_left(plan, series, gap.village, year),
      year => not meaning.holds(choice.listed.book, gap.village, year),
      year => is_left(plan + [choice], series, gap.village, year),
    )
  }
}

proof fn leaves_other_series(
  choice: Choice,
  open: Map<Series, List<Gap>>,
  books: [ListedBook],
  lines: [Line],
  plan: [Choice],
) {
  require is_what_is_left(open, books, lines, plan)

  spec own = choice.listed.book.series
  claim every series, gaps in open {
    if series != own { are_left(gaps, lines, series, plan + [choice]) }
  } by {
    leaves_another_series(choice, gaps, lines, series, plan)
  }

  claim every listed in books {
    if listed.book.series != own {
      would_close(listed.book, lines, plan + [choice]) == would_close(listed.book, lines, plan)
    }
  }
}

proof fn leaves_another_series(
  choice: Choice,
  gaps: [Gap],
  lines: [Line],
  series: Series,
  plan: [Choice],
) {
  require series != choice.listed.book.series and are_left(gaps, lines, series, plan)
  claim are_left(gaps, lines, series, plan + [choice])

  prove every at, gap in gaps { is_left_of(gap, lines[at], series, plan + [choice]) } by {
    filter_same(
      lines[at].cells.filter(cell => is_open(lines[at], series, cell.year)).map(cell => cell.year),
      year => is_left(plan, series, gap.village, year),
      year => is_left(plan + [choice], series, gap.village, year),
    )
  }
}

proof fn offers_what_it_takes(choice: Choice, gaps: [Gap], lines: [Line], plan: [Choice]) {
  require are_left(gaps, lines, choice.listed.book.series, plan) and is_taken_from(choice, gaps)
  require offers_what_it_holds(plan, lines)
  claim offers_what_it_holds(plan + [choice], lines)
}

spec fn are_open(gaps: [Gap], series: Series, question: Question, archive: Archive) -> Bool {
  every gap in gaps {
    every year in gap.years {
      meaning.is_asked(question, gap.village, year, gap.spelling)
        and meaning.counts_as(question, archive, series, gap.village, year, gap.spelling, :open)
    }
  }
}

spec fn is_survey(lines: [Line], question: Question, archive: Archive) -> Bool {
  opaque
  coverage.has_all(lines, question, archive) and every line in lines {
    question.villages.has(line.village)
      and question.spellings.has(line.spelling)
      and every cell in line.cells { question.years.from <= cell.year <= question.years.to }
      and strands.are_right(line.strands, question, archive, line.village, line.spelling)
  }
}

proof fn open_is_open(lines: [Line], question: Question, archive: Archive) {
  require is_survey(lines, question, archive)
  claim every line in lines {
    every cell in line.cells {
      every series: Series {
        is_open(line, series, cell.year) == meaning.counts_as(
          question, archive, series, line.village, cell.year, line.spelling, :open,
        )
      }
    }
  }
}

proof fn what_is_left_is_open(
  gaps: [Gap],
  lines: [Line],
  series: Series,
  plan: [Choice],
  question: Question,
  archive: Archive,
) {
  require is_survey(lines, question, archive) and are_left(gaps, lines, series, plan)
  claim open_counts.are_asked(gaps, question) and are_open(gaps, series, question, archive)

  lists_what_is_left(gaps, lines, series, plan)
}

proof fn nothing_is_missed(lines: [Line], plan: [Choice], question: Question, archive: Archive) {
  require is_survey(lines, question, archive) and offers_what_it_holds(plan, lines)
  require every listed in accepted_books(question, archive) {
    would_close(listed.book, lines, plan) <= 0
  }

  claim misses_nothing(plan, question, archive)

  open_is_open(lines, question, archive)

  prove every line in lines {
    every cell in line.cells {
      every series: Series {
        if is_open(line, series, cell.year) { not is_left(plan, series, line.village, cell.year) }
      }
    }
  }
}

proof fn what_is_taken_is_new(choice: Choice, gaps: [Gap], lines: [Line], plan: [Choice]) {
  require are_left(gaps, lines, choice.listed.book.series, plan) and is_taken_from(choice, gaps)
  claim every earlier in plan { avoids(choice, earlier.listed.book) }
}

proof fn what_is_taken_is_useful(
  choice: Choice,
  gaps: [Gap],
  question: Question,
  archive: Archive,
) {
  require are_open(gaps, choice.listed.book.series, question, archive)
    and is_taken_from(choice, gaps)
  require choice.listed.book.kind is not :incomplete_index
    and meaning.accepts(question, choice.listed.book.kind)
  claim is_useful(choice, question, archive)
}
