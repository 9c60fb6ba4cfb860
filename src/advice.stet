// Chooses the books that would close the most of a question's gaps.
part advice_terms

import ./archive { Archive, ListedBook }
import ./catalogue { Book, VillageId }
import ./coverage { Line }
import ./meaning
import ./questions { Question }
import ./spellings { Spelling }
import ./years { Year, Years }

pub data Gap { village: VillageId, spelling: Spelling, years: List<Year> }

// A book, and what a search of it would close.
pub data Choice { listed: ListedBook, gaps: List<Gap> }

pub fn Choice.size(self) -> Int {
  claim result == size_of(self)

  @gaps.sum(gap => gap.years.size)
}

// Takes the book that closes the most, then the one that closes the most of what's left, and so on.
// Of two that close as much, it takes the one that was catalogued first.
pub fn choose(question: Question, archive: Archive, limit: Int) -> List<Choice> {
  // **Never for covered ground.** Nor for ground that the book can't close, or for nothing.
  claim every choice in result { is_useful(choice, question, archive) and size_of(choice) > 0 }

  // **Following the advice duplicates no effort.**
  claim every at, choice in result {
    every earlier in result[..at] { avoids(choice, earlier.listed.book) }
  }

  // **No open ground is missed,** unless the plan has reached its limit.
  claim result.size <= max(limit, 0)
  claim result.size >= limit or every village in question.villages {
    every spelling in question.spellings {
      every year in question.years.from..=question.years.to {
        if meaning.reason(archive, village, year, spelling) is :open {
          any choice in result { offers(choice, village, year, spelling) }
        }
      }
    }
  }

  // **The books that close the most.**
  claim every at, choice in result {
    is_best(choice, archive.books, coverage.survey(question, archive), result[..at])
  }

  lines = coverage.survey(question, archive)
  var candidates = archive.books.map(listed => consider(listed, lines, question))
  var chosen = List<Choice>()
  while chosen.size < limit {
    invariant every choice in candidates { is_useful(choice, question, archive) }
    invariant every choice in candidates {
      every earlier in chosen { avoids(choice, earlier.listed.book) }
    }

    invariant candidates.size == archive.books.size
      and every at, choice in candidates { choice.listed == archive.books[at] }
    invariant every choice in candidates { is_up_to_date(choice, lines, chosen) }
    invariant offers_what_it_holds(chosen, lines)
    invariant every at, choice in chosen { is_best(choice, archive.books, lines, chosen[..at]) }

    prove every choice in candidates {
      size_of(choice) == would_close(choice.listed.book, lines, chosen)
    } by {
      nothing_is_taken(choice, chosen)
    }

    best = candidates.min_by(choice => -choice.size()) else break
    prove every choice in candidates { size_of(choice) <= size_of(best) }
    if best.size() == 0 {
      prove every choice in candidates {
        every gap in choice.gaps { gap.years.size == 0 }
      }

      prove every line in lines {
        every cell in line.cells {
          cell.reason is not :open or not is_left(chosen, line.village, cell.year)
        }
      }

      break
    }

    prove is_best(best, archive.books, lines, chosen)
    prove best.listed.book.kind is not :incomplete_index
    prove every line in lines {
      every cell in line.cells {
        if cell.reason is :open
            and is_left(chosen, line.village, cell.year)
            and meaning.holds(best.listed.book, line.village, cell.year) {
          offers(best, line.village, cell.year, line.spelling)
        }
      }
    }

    chosen.push(best)
    candidates = candidates.map(choice => choice.after(best.listed.book))
  }

  chosen
}

// What this book would close if it were searched next.
fn consider(listed: ListedBook, lines: [Line], question: Question) -> Choice {
  claim result.listed == listed
  claim every gap in result.gaps {
    every year in gap.years {
      meaning.can_close(listed.book, gap.village, year) and any line in lines {
        line.village == gap.village
          and line.spelling == gap.spelling
          and any cell in line.cells { cell.year == year and cell.reason is :open }
      }
    }
  }

  spec is_within = every line in lines {
    every cell in line.cells { question.years.from <= cell.year <= question.years.to }
  }

  claim if is_within { offers_all(result, lines, []) }
  claim if is_within {
    every plan: List<Choice> {
      size_after(result.gaps, plan) == would_close(listed.book, lines, plan)
    }
  }

  if not listed.book.kind.is_complete() { return Choice { listed, gaps: [] } }
  var gaps = List<Gap>()
  for done, line in lines {
    invariant if is_within {
      every plan: List<Choice> {
        size_after(gaps, plan) == would_close(listed.book, lines[..done], plan)
      }
    }

    closed = years_closed(listed.book, line, question.years)
    if gap_of(line.village, line.spelling, closed) is some(gap) { gaps.push(gap) }
  }

  Choice { listed, gaps }
}

fn years_closed(book: Book, line: Line, asked: Years) -> List<Year> {
  claim result
    == line.cells
      .filter(
        cell => cell.reason is :open
          and asked.from <= cell.year <= asked.to
          and meaning.holds(book, line.village, cell.year)
      )
      .map(cell => cell.year)

  held = book.years_held(line.village, asked)
  if held.is_empty() { return [] }
  line.cells
    .filter(cell => cell.reason is :open and years.include(held, cell.year))
    .map(cell => cell.year)
}

// What's left for this book to close once another has been searched.
fn Choice.after(self, searched: Book) -> Choice {
  claim result.listed == @listed and avoids(result, searched)
  claim every gap in result.gaps {
    any earlier in @gaps {
      earlier.village == gap.village
        and earlier.spelling == gap.spelling
        and every year in gap.years { earlier.years.has(year) }
    }
  }

  claim every gap in @gaps {
    every year in gap.years {
      meaning.holds(searched, gap.village, year) or offers(result, gap.village, year, gap.spelling)
    }
  }

  claim every plan: List<Choice> {
    if any choice in plan { choice.listed.book == searched } {
      size_after(result.gaps, plan) == size_after(@gaps, plan)
    }
  }

  gaps = @gaps.filter_map(gap => {
    gap_of(
      gap.village,
      gap.spelling,
      gap.years.filter(year => not searched.holds(gap.village, year)),
    )
  })

  Choice { listed: @listed, gaps }
}

fn gap_of(village: Str, spelling: Str, take open_years: List<Year>) -> Gap? {
  if open_years.is_empty() { none } else { Gap { village, spelling, years: open_years } }
}
