// The terms that the claims about a plan are written in.
part of advice

pub spec fn size_of(choice: Choice) -> Int { choice.gaps.sum(gap => gap.years.size) }

pub spec fn is_useful(choice: Choice, question: Question, archive: Archive) -> Bool {
  every gap in choice.gaps {
    every year in gap.years {
      meaning.is_asked(question, gap.village, year, gap.spelling)
        and not meaning.is_searched(
          archive, choice.listed.book.series, gap.village, year, gap.spelling,
        )
        and meaning.can_close(choice.listed.book, gap.village, year)
        and meaning.has_ended(year, archive.now)
    }
  }
}

spec fn avoids(choice: Choice, book: Book) -> Bool {
  every gap in choice.gaps {
    every year in gap.years { not meaning.holds(book, gap.village, year) }
  }
}

pub spec fn offers(choice: Choice, village: Str, year: Int, spelling: Str) -> Bool {
  any gap in choice.gaps {
    gap.village == village and gap.spelling == spelling and gap.years.has(year)
  }
}

// Whether none of these books holds the village and year.
pub spec fn is_left(plan: [Choice], village: Str, year: Int) -> Bool {
  every choice in plan { not meaning.holds(choice.listed.book, village, year) }
}

// How many open combinations a search of this book would close, once `earlier` is searched.
pub spec fn would_close(book: Book, lines: [Line], earlier: [Choice]) -> Int {
  lines.sum(line => line.cells.count(cell => {
    cell.reason is :open
      and meaning.can_close(book, line.village, cell.year)
      and is_left(earlier, line.village, cell.year)
  }))
}

// Whether no book would close more than the choice does, and none that's older would close as much.
pub spec fn is_best(choice: Choice, books: [ListedBook], lines: [Line], earlier: [Choice]) -> Bool {
  size_of(choice) == would_close(choice.listed.book, lines, earlier)
    and every listed in books { would_close(listed.book, lines, earlier) <= size_of(choice) }
    and any at, listed in books {
      listed == choice.listed
        and every older in books[..at] { would_close(older.book, lines, earlier) < size_of(choice) }
    }
}

// ## For the proof of `choose`

// The line's open years that no book in the plan holds.
spec fn years_left(line: Line, plan: [Choice]) -> [Year] {
  line.cells
    .filter(cell => cell.reason is :open)
    .map(cell => cell.year)
    .filter(year => is_left(plan, line.village, year))
}

spec fn is_left_of(gap: Gap, line: Line, plan: [Choice]) -> Bool {
  gap.village == line.village
    and gap.spelling == line.spelling
    and gap.years == years_left(line, plan)
}

spec fn are_left(gaps: [Gap], lines: [Line], plan: [Choice]) -> Bool {
  gaps.size == lines.size and every at, gap in gaps { is_left_of(gap, lines[at], plan) }
}

spec fn offers_what_it_holds(plan: [Choice], lines: [Line]) -> Bool {
  every line in lines {
    every cell in line.cells {
      if cell.reason is :open and not is_left(plan, line.village, cell.year) {
        any choice in plan { offers(choice, line.village, cell.year, line.spelling) }
      }
    }
  }
}

proof fn closes_what_is_left(book: Book, gaps: [Gap], lines: [Line], plan: [Choice]) {
  require are_left(gaps, lines, plan)
  claim closable(book, gaps) == would_close(book, lines, plan)
}

// Whether the choice has just the years of these gaps that its book holds.
spec fn is_taken_from(choice: Choice, gaps: [Gap]) -> Bool {
  every taken in choice.gaps {
    every year in taken.years {
      meaning.holds(choice.listed.book, taken.village, year) and any gap in gaps {
        gap.village == taken.village and gap.spelling == taken.spelling and gap.years.has(year)
      }
    }
  }
    and every gap in gaps {
      every year in gap.years {
        if meaning.holds(choice.listed.book, gap.village, year) {
          offers(choice, gap.village, year, gap.spelling)
        }
      }
    }
}

// Whether `rest` has just the other years.
spec fn are_without(rest: [Gap], gaps: [Gap], book: Book) -> Bool {
  rest.size == gaps.size and every at, gap in gaps {
    rest[at].village == gap.village
      and rest[at].spelling == gap.spelling
      and rest[at].years == gap.years.filter(year => not meaning.holds(book, gap.village, year))
  }
}

proof fn lists_what_is_left(gaps: [Gap], lines: [Line], plan: [Choice]) {
  require are_left(gaps, lines, plan)
  claim every gap in gaps {
    every year in gap.years {
      is_left(plan, gap.village, year) and any line in lines {
        line.village == gap.village
          and line.spelling == gap.spelling
          and any cell in line.cells { cell.year == year and cell.reason is :open }
      }
    }
  }

  claim every gap in gaps {
    any line in lines { line.village == gap.village }
  }

  claim every line in lines {
    every cell in line.cells {
      if cell.reason is :open and is_left(plan, line.village, cell.year) {
        any gap in gaps {
          gap.village == line.village and gap.spelling == line.spelling and gap.years.has(cell.year)
        }
      }
    }
  }
}

proof fn leaves_the_rest(choice: Choice, gaps: [Gap], rest: [Gap], lines: [Line], plan: [Choice]) {
  require are_left(gaps, lines, plan) and are_without(rest, gaps, choice.listed.book)
  claim are_left(rest, lines, plan + [choice])

  prove every at, gap in rest { is_left_of(gap, lines[at], plan + [choice]) } by {
    filter_twice(
      lines[at].cells.filter(cell => cell.reason is :open).map(cell => cell.year),
      year => is_left(plan, gap.village, year),
      year => not meaning.holds(choice.listed.book, gap.village, year),
      year => is_left(plan + [choice], gap.village, year),
    )
  }
}

proof fn filter_twice(
  all: [Year],
  first: fn(Year) -> Bool,
  second: fn(Year) -> Bool,
  both: fn(Year) -> Bool,
) {
  require every year in all { both(year) == (first(year) and second(year)) }
  claim all.filter(both) == all.filter(first).filter(second)
}

proof fn offers_what_it_takes(choice: Choice, gaps: [Gap], lines: [Line], plan: [Choice]) {
  require are_left(gaps, lines, plan) and is_taken_from(choice, gaps)
  require offers_what_it_holds(plan, lines)
  claim offers_what_it_holds(plan + [choice], lines)
}

spec fn are_open(gaps: [Gap], question: Question, archive: Archive) -> Bool {
  every gap in gaps {
    every year in gap.years {
      meaning.is_asked(question, gap.village, year, gap.spelling)
        and meaning.reason(question, archive, gap.village, year, gap.spelling) is :open
    }
  }
}

proof fn what_is_taken_is_useful(
  choice: Choice,
  gaps: [Gap],
  question: Question,
  archive: Archive,
) {
  require are_open(gaps, question, archive) and is_taken_from(choice, gaps)
  require choice.listed.book.kind is not :incomplete_index
  claim is_useful(choice, question, archive)
}
