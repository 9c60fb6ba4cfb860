// The terms that the claims about a plan are written in.
part of advice

pub spec fn size_of(choice: Choice) -> Int { choice.gaps.sum(gap => gap.years.size) }

pub spec fn is_useful(choice: Choice, question: Question, archive: Archive) -> Bool {
  every gap in choice.gaps {
    every year in gap.years {
      meaning.is_asked(question, gap.village, year, gap.spelling)
        and not meaning.is_searched(archive, gap.village, year, gap.spelling)
        and meaning.can_close(choice.listed.book, gap.village, year)
        and meaning.has_ended(year, archive.now)
    }
  }
}

spec fn avoids(choice: Choice, book: Book) -> Bool {
  every gap in choice.gaps {
    every year in gap.years { not meaning.holds(book, gap.village, year) }
  }
}

pub spec fn offers(choice: Choice, village: Str, year: Int, spelling: Str) -> Bool {
  any gap in choice.gaps {
    gap.village == village and gap.spelling == spelling and gap.years.has(year)
  }
}

// Whether none of these books holds the village and year.
pub spec fn is_left(plan: [Choice], village: Str, year: Int) -> Bool {
  every choice in plan { not meaning.holds(choice.listed.book, village, year) }
}

// Whether the choice lists all the open ground that its book can close, once `earlier` is searched.
spec fn offers_all(choice: Choice, lines: [Line], earlier: [Choice]) -> Bool {
  every line in lines {
    every cell in line.cells {
      if cell.reason is :open
          and meaning.can_close(choice.listed.book, line.village, cell.year)
          and is_left(earlier, line.village, cell.year) {
        offers(choice, line.village, cell.year, line.spelling)
      }
    }
  }
}

// How many open combinations a search of this book would close, once `earlier` is searched.
pub spec fn would_close(book: Book, lines: [Line], earlier: [Choice]) -> Int {
  lines.sum(line => line.cells.count(cell => {
    cell.reason is :open
      and meaning.can_close(book, line.village, cell.year)
      and is_left(earlier, line.village, cell.year)
  }))
}

// Whether no book would close more than the choice does, and none that's older would close as much.
pub spec fn is_best(choice: Choice, books: [ListedBook], lines: [Line], earlier: [Choice]) -> Bool {
  size_of(choice) == would_close(choice.listed.book, lines, earlier)
    and every listed in books { would_close(listed.book, lines, earlier) <= size_of(choice) }
    and any at, listed in books {
      listed == choice.listed
        and every older in books[..at] { would_close(older.book, lines, earlier) < size_of(choice) }
    }
}

// ## For the proof of `choose`

// Whether a candidate has just what's left for its book to close. That's said of every longer plan
// too, so that it stays true as books are chosen.
spec fn is_up_to_date(choice: Choice, lines: [Line], chosen: [Choice]) -> Bool {
  offers_all(choice, lines, chosen) and every plan: List<Choice> {
    if includes(plan, chosen) {
      size_after(choice.gaps, plan) == would_close(choice.listed.book, lines, plan)
    }
  }
}

spec fn offers_what_it_holds(plan: [Choice], lines: [Line]) -> Bool {
  every line in lines {
    every cell in line.cells {
      if cell.reason is :open and not is_left(plan, line.village, cell.year) {
        any choice in plan { offers(choice, line.village, cell.year, line.spelling) }
      }
    }
  }
}

spec fn size_after(gaps: [Gap], plan: [Choice]) -> Int {
  gaps.sum(gap => gap.years.count(year => is_left(plan, gap.village, year)))
}

spec fn includes(plan: [Choice], part: [Choice]) -> Bool {
  every earlier in part {
    any choice in plan { choice.listed.book == earlier.listed.book }
  }
}

proof fn nothing_is_taken(choice: Choice, plan: [Choice]) {
  require every earlier in plan { avoids(choice, earlier.listed.book) }
  claim size_after(choice.gaps, plan) == size_of(choice)
}
