// Gives each combination of village, year and spelling in a question its one status.
import ./archive { Archive, ListedBook }
import ./catalogue { VillageId, spans_include }
import ./meaning
import ./questions { Question }
import ./spellings { Spelling }
import ./years { Year }

pub type Status = searched | unsearched | no_records

// Why a combination has its status.
pub table Reason        | status: Status {
  ruled_out             | :searched
  found                 | :searched
  open                  | :unsearched
  year_not_over         | :unsearched
  incomplete_index_only | :unsearched
  lost                  | :no_records
  not_catalogued        | :no_records
}

pub data Cell { year: Year, reason: Reason }

// One village and one spelling, with a cell for each of the question's years.
pub data Line { village: VillageId, spelling: Spelling, cells: List<Cell> }

pub spec fn is_right(cell: Cell, archive: Archive, village: Str, spelling: Str) -> Bool {
  is_searched = meaning.is_searched(archive, village, cell.year, spelling)
  survives = meaning.survives(archive, village, cell.year)
  was_found = meaning.was_found(archive, village, cell.year, spelling)
  (cell.reason.status is :searched) == is_searched
    and (cell.reason.status is :unsearched) == (not is_searched and survives)
    and (cell.reason.status is :no_records) == (not is_searched and not survives)
    and (cell.reason is :ruled_out) == (is_searched and not was_found)
    and cell.reason == meaning.reason(archive, village, cell.year, spelling)
}

spec fn has_line(lines: [Line], village: Str, spelling: Str) -> Bool {
  any line in lines { line.village == village and line.spelling == spelling }
}

spec fn are_distinct(lines: [Line]) -> Bool {
  every at, line in lines { not has_line(lines[..at], line.village, line.spelling) }
}

pub fn survey(question: Question, archive: Archive) -> List<Line> {
  // **Exactly once.** There's one line for each village and spelling, and each has every year once.
  claim result.size == question.villages.size * question.spellings.size
  claim every village in question.villages {
    every spelling in question.spellings { has_line(result, village, spelling) }
  }

  claim are_distinct(result)
  claim every line in result {
    question.villages.has(line.village) and question.spellings.has(line.spelling)
  }

  claim every line in result {
    line.cells.size == question.years.to - question.years.from + 1
      and every at, cell in line.cells { cell.year == question.years.from + at }
  }

  // **The right status,** and the right reason for it.
  claim every line in result {
    every cell in line.cells { is_right(cell, archive, line.village, line.spelling) }
  }

  claim has_all(result, question, archive)

  // **An incomplete index rules nothing out,** however often it's searched.
  claim every line in result {
    every cell in line.cells {
      if cell.reason.status is :searched {
        any evidence in archive.searches {
          evidence.search.book_kind is not :incomplete_index
            and evidence.entry.book.kind is not :incomplete_index
            and meaning.read_for(evidence.search, line.village, cell.year, line.spelling)
        }
      }
    }
  }

  var lines = List<Line>()
  for done, village in question.villages {
    invariant every line in lines { question.villages[..done].has(line.village) }

    lines.append(survey_village(question, archive, village))
  }

  prove every line in lines {
    every year in question.years.from..=question.years.to {
      line.cells[year - question.years.from].year == year
    }
  }

  lines
}

// Whether each combination in the question is there, with its reason.
pub spec fn has_all(lines: [Line], question: Question, archive: Archive) -> Bool {
  every village in question.villages {
    every spelling in question.spellings {
      every year in question.years.from..=question.years.to {
        any line in lines {
          line.village == village and line.spelling == spelling and any cell in line.cells {
            cell.year == year and cell.reason == meaning.reason(archive, village, year, spelling)
          }
        }
      }
    }
  }
}

fn survey_village(question: Question, archive: Archive, village: Str) -> List<Line> {
  claim result.size == question.spellings.size
  claim every at, line in result {
    line.village == village and line.spelling == question.spellings[at]
  }

  claim every line in result {
    line.cells.size == question.years.to - question.years.from + 1
      and every at, cell in line.cells { cell.year == question.years.from + at }
  }

  claim every line in result {
    every cell in line.cells { is_right(cell, archive, village, line.spelling) }
  }

  books = archive.books.filter(listed => listed.book.covers.any(span => span.village == village))
  before_searching = question.years.list().map(year => {
    Cell { year, reason: what_survives(books, village, year, archive.now) }
  })

  question.spellings.map(spelling => {
    Line { village, spelling, cells: apply_searches(before_searching, archive, village, spelling) }
  })
}

// The reason to give if no search settles this village and year.
fn what_survives(books: [ListedBook], village: Str, year: Year, now: Moment) -> Reason {
  claim result.status is not :searched
  claim (result.status is :unsearched)
    == any listed in books { meaning.holds(listed.book, village, year) }
  claim (result is :open | :year_not_over)
    == any listed in books { meaning.can_close(listed.book, village, year) }
  claim if result is :open | :year_not_over { (result is :open) == meaning.has_ended(year, now) }
  claim (result is :not_catalogued)
    == every listed in books { not meaning.lists(listed.book.covers, village, year) }

  if books.any(listed => listed.book.kind.is_complete() and listed.book.holds(village, year)) {
    if year < years.current_at(now) { :open } else { :year_not_over }
  } else if books.any(listed => listed.book.holds(village, year)) {
    :incomplete_index_only
  } else if books.any(listed => spans_include(listed.book.covers, village, year)) {
    :lost
  } else {
    :not_catalogued
  }
}

fn apply_searches(cells: [Cell], archive: Archive, village: Str, spelling: Str) -> List<Cell> {
  claim result.size == cells.size
  claim every at, cell in result {
    cell.year == cells[at].year
      and cell.reason
        == if not meaning.is_searched(archive, village, cell.year, spelling) {
          cells[at].reason
        } else if meaning.was_found(archive, village, cell.year, spelling) {
          :found
        } else {
          :ruled_out
        }
  }

  settled = archive.years_settled(village, spelling)
  found = archive.years_found(village, spelling)
  cells.map(cell => {
    if not years.include(settled, cell.year) { return cell }
    Cell { year: cell.year, reason: if found.has(cell.year) { :found } else { :ruled_out } }
  })
}
