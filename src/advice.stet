// Chooses the books that would close the most of a question's gaps.
import ./archive { Archive, ListedBook }
import ./catalogue { Book, VillageId }
import ./coverage { Line }
import ./meaning
import ./questions { Question }
import ./spellings { Spelling }
import ./years { Year }

pub data Gap { village: VillageId, spelling: Spelling, years: List<Year> }

// A book, and what a search of it would close.
pub data Choice { listed: ListedBook, gaps: List<Gap> }

pub fn Choice.size(self) -> Int { @gaps.sum(gap => gap.years.size) }

spec fn is_useful(choice: Choice, archive: Archive) -> Bool {
  every gap in choice.gaps {
    every year in gap.years {
      not meaning.is_searched(archive, gap.village, year, gap.spelling)
        and meaning.can_close(choice.listed.book, gap.village, year)
    }
  }
}

spec fn avoids(choice: Choice, book: Book) -> Bool {
  every gap in choice.gaps {
    every year in gap.years { not meaning.holds(book, gap.village, year) }
  }
}

// Takes the book that closes the most, then the one that closes the most of what's left, and so on.
// Of two that close as much, it takes the one that was catalogued first.
pub fn choose(question: Question, archive: Archive, limit: Int) -> List<Choice> {
  // **Never for covered ground.** Nor for ground that the book can't close, or for nothing.
  claim every choice in result { is_useful(choice, archive) and choice.size() > 0 }

  // **Following the advice duplicates no effort.**
  claim every at, choice in result {
    every earlier in result[..at] { avoids(choice, earlier.listed.book) }
  }

  lines = coverage.survey(question, archive)
  var candidates = archive.books.map(listed => consider(listed, lines, question))
  var chosen = List<Choice>()
  while chosen.size < limit {
    invariant every choice in candidates { is_useful(choice, archive) }
    invariant every choice in candidates {
      every earlier in chosen { avoids(choice, earlier.listed.book) }
    }

    best = candidates.min_by(choice => -choice.size()) else break
    if best.size() == 0 { break }
    chosen.push(best)
    candidates = candidates.map(choice => choice.after(best.listed.book))
  }

  chosen
}

// What this book would close if it were searched next.
fn consider(listed: ListedBook, lines: [Line], question: Question) -> Choice {
  claim result.listed == listed
  claim every gap in result.gaps {
    every year in gap.years {
      meaning.can_close(listed.book, gap.village, year) and any line in lines {
        line.village == gap.village
          and line.spelling == gap.spelling
          and any cell in line.cells { cell.year == year and cell.reason is :open }
      }
    }
  }

  if not listed.book.kind.is_complete() { return Choice { listed, gaps: [] } }
  gaps = lines.filter_map(line => {
    held = listed.book.years_held(line.village, question.years)
    if held.is_empty() { return none }
    closed = line.cells.filter(cell => cell.reason is :open and years.include(held, cell.year))
    gap_of(line.village, line.spelling, closed.map(cell => cell.year))
  })

  Choice { listed, gaps }
}

// What's left for this book to close once another has been searched.
fn Choice.after(self, searched: Book) -> Choice {
  claim result.listed == @listed and avoids(result, searched)
  claim every gap in result.gaps {
    any earlier in @gaps {
      earlier.village == gap.village
        and earlier.spelling == gap.spelling
        and every year in gap.years { earlier.years.has(year) }
    }
  }

  gaps = @gaps.filter_map(gap => {
    gap_of(
      gap.village,
      gap.spelling,
      gap.years.filter(year => not searched.holds(gap.village, year)),
    )
  })

  Choice { listed: @listed, gaps }
}

fn gap_of(village: Str, spelling: Str, take open_years: List<Year>) -> Gap? {
  if open_years.is_empty() { none } else { Gap { village, spelling, years: open_years } }
}
