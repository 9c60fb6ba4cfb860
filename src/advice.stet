// Chooses the books that would close the most of a question's gaps.
part advice_terms

import ./archive { Archive, ListedBook }
import ./catalogue { Book, VillageId }
import ./coverage { Line }
import ./meaning
import ./open_counts { OpenCounts, closable }
import ./questions { Question }
import ./spellings { Spelling }
import ./years { Year, Years }

pub data Gap { village: VillageId, spelling: Spelling, years: List<Year> }

// A book, and what a search of it would close.
pub data Choice { listed: ListedBook, gaps: List<Gap> }

pub fn Choice.size(self) -> Int {
  claim result == size_of(self)

  @gaps.sum(gap => gap.years.size)
}

// Takes the book that closes the most, then the one that closes the most of what's left, and so on.
// Of two that close as much, it takes the one that was catalogued first.
pub fn choose(question: Question, archive: Archive, limit: Int) -> List<Choice> {
  // **Never for covered ground.** Nor for ground that the book can't close, or for nothing.
  claim every choice in result { is_useful(choice, question, archive) and size_of(choice) > 0 }

  // **Following the advice duplicates no effort.**
  claim every at, choice in result {
    every earlier in result[..at] { avoids(choice, earlier.listed.book) }
  }

  // **No open ground is missed,** unless the plan has reached its limit.
  claim result.size <= max(limit, 0)
  claim result.size >= limit or every village in question.villages {
    every spelling in question.spellings {
      every year in question.years.from..=question.years.to {
        if meaning.reason(question, archive, village, year, spelling) is :open {
          any choice in result { offers(choice, village, year, spelling) }
        }
      }
    }
  }

  // **The books that close the most.**
  claim every at, choice in result {
    is_best(choice, archive.books, coverage.survey(question, archive), result[..at])
  }

  lines = coverage.survey(question, archive)
  var open = lines.map(open_years)
  var chosen = List<Choice>()
  while chosen.size < limit {
    invariant are_left(open, lines, chosen)
    invariant every choice in chosen {
      is_useful(choice, question, archive) and size_of(choice) > 0
    }

    invariant every at, choice in chosen {
      every earlier in chosen[..at] { avoids(choice, earlier.listed.book) }
    }

    invariant offers_what_it_holds(chosen, lines)
    invariant every at, choice in chosen { is_best(choice, archive.books, lines, chosen[..at]) }

    proof lists_what_is_left(open, lines, chosen)
    prove are_open(open, question, archive)
    prove every listed in archive.books {
      closable(listed.book, open) == would_close(listed.book, lines, chosen)
    } by {
      closes_what_is_left(listed.book, open, lines, chosen)
    }

    best = closing_most(archive.books, open, question) else {
      prove every line in lines {
        every cell in line.cells {
          cell.reason is not :open or not is_left(chosen, line.village, cell.year)
        }
      }

      break
    }

    (choice, rest) = take_ground(archive.books[best], open, question.years)
    prove is_best(choice, archive.books, lines, chosen)
    proof what_is_taken_is_useful(choice, open, question, archive)
    prove every earlier in chosen { avoids(choice, earlier.listed.book) }
    proof leaves_the_rest(choice, open, rest, lines, chosen)
    proof offers_what_it_takes(choice, open, lines, chosen)
    chosen.push(choice)
    open = rest
  }

  prove chosen.size >= limit or every line in lines {
    every cell in line.cells {
      if cell.reason is :open {
        any choice in chosen { offers(choice, line.village, cell.year, line.spelling) }
      }
    }
  }

  chosen
}

fn open_years(line: Line) -> Gap {
  claim is_left_of(result, line, [])

  Gap {
    village: line.village,
    spelling: line.spelling,
    years: line.cells.filter(cell => cell.reason is :open).map(cell => cell.year),
  }
}

// The position of the first book that closes the most, if any closes anything.
fn closing_most(books: [ListedBook], open: [Gap], question: Question) -> Int? {
  proved require open_counts.are_asked(open, question)
  claim if result is some(best) {
    0 <= best < books.size
      and books[best].book.kind is not :incomplete_index
      and closable(books[best].book, open) > 0
      and every listed in books {
        closable(listed.book, open) <= closable(books[best].book, open)
      }
      and every older in books[..best] {
        closable(older.book, open) < closable(books[best].book, open)
      }
  }

  claim if result is none {
    every listed in books {
      every gap in open {
        every year in gap.years { not meaning.can_close(listed.book, gap.village, year) }
      }
    }
  }

  counts = OpenCounts(open, question)
  closed = books.map(listed => counts.closed_by(listed.book))
  best = try closed.find_max_by(count => count)
  if closed[best] > 0 { best } else { none }
}

// Splits the open ground into what this book holds, and the rest.
fn take_ground(listed: ListedBook, open: [Gap], asked: Years) -> (Choice, List<Gap>) {
  proved require every gap in open {
    every year in gap.years { asked.from <= year <= asked.to }
  }

  claim result.0.listed == listed
  claim if listed.book.kind is not :incomplete_index {
    size_of(result.0) == closable(listed.book, open)
  }

  claim is_taken_from(result.0, open)
  claim are_without(result.1, open, listed.book)

  var taken = List<Gap>(), rest = List<Gap>()
  for done, gap in open {
    invariant if listed.book.kind is not :incomplete_index {
      taken.sum(each => each.years.size) == closable(listed.book, open[..done])
    }

    invariant is_taken_from(Choice { listed, gaps: taken }, open[..done])
    invariant are_without(rest, open[..done], listed.book)

    held = listed.book.years_held(gap.village, asked)
    closed = gap.years.filter(year => years.include(held, year))
    if not closed.is_empty() { taken.push(Gap { ..gap, years: closed }) }
    rest.push(Gap { ..gap, years: gap.years.filter(year => not years.include(held, year)) })
  }

  (Choice { listed, gaps: taken }, rest)
}
