// Counts combinations by their status.
import json { Json }
import ./archive { Archive }
import ./coverage { Cell, Line, survey }
import ./questions { Question }

// `ruled_out` is the part of `searched` in which nobody found an entry.
pub data Tally {
  combinations: Int,
  searched: Int,
  unsearched: Int,
  no_records: Int,
  ruled_out: Int,
}

pub Tally is Json

pub fn of_cells(cells: [Cell]) -> Tally {
  claim result.searched + result.unsearched + result.no_records == cells.size
  claim result.ruled_out <= result.searched

  Tally {
    combinations: cells.size,
    searched: cells.count(cell => cell.reason.status is :searched),
    unsearched: cells.count(cell => cell.reason.status is :unsearched),
    no_records: cells.count(cell => cell.reason.status is :no_records),
    ruled_out: cells.count(cell => cell.reason is :ruled_out),
  }
}

// Whether the tally is that of all the cells in these lines.
pub spec fn is_tally_of(tally: Tally, lines: [Line]) -> Bool {
  tally.combinations == lines.sum(line => line.cells.size)
    and tally.searched
      == lines.sum(line => line.cells.count(cell => cell.reason.status is :searched))
    and tally.unsearched
      == lines.sum(line => line.cells.count(cell => cell.reason.status is :unsearched))
    and tally.no_records
      == lines.sum(line => line.cells.count(cell => cell.reason.status is :no_records))
    and tally.ruled_out == lines.sum(line => line.cells.count(cell => cell.reason is :ruled_out))
}

pub fn of_lines(lines: [Line]) -> Tally {
  claim result.combinations == lines.sum(line => line.cells.size)
  claim result.searched
    == lines.sum(line => line.cells.count(cell => cell.reason.status is :searched))
  claim result.unsearched
    == lines.sum(line => line.cells.count(cell => cell.reason.status is :unsearched))
  claim result.no_records
    == lines.sum(line => line.cells.count(cell => cell.reason.status is :no_records))
  claim result.ruled_out == lines.sum(line => line.cells.count(cell => cell.reason is :ruled_out))

  of_cells(lines.flat_map(line => line.cells))
}

// Whether the tally is that of the cell at this position in each line.
pub spec fn is_tally_of_column(tally: Tally, lines: [Line], at: Int) -> Bool {
  tally.combinations == lines.size
    and tally.searched
      == lines.count(line => line.cells.get(at) is some(cell) and cell.reason.status is :searched)
    and tally.unsearched
      == lines.count(line => line.cells.get(at) is some(cell) and cell.reason.status is :unsearched)
    and tally.no_records
      == lines.count(line => line.cells.get(at) is some(cell) and cell.reason.status is :no_records)
    and tally.ruled_out
      == lines.count(line => line.cells.get(at) is some(cell) and cell.reason is :ruled_out)
}

pub fn of_column(lines: [Line], at: Int) -> Tally {
  claim is_tally_of_column(result, lines, at)

  of_cells(lines.map(line => line.cells[at]))
}

// **Nothing is left out or counted twice.**
pub proof fn totals_add_up(question: Question, archive: Archive) {
  spec totals = of_lines(survey(question, archive))
  spec year_count = question.years.to - question.years.from + 1
  claim totals.combinations == question.villages.size * question.spellings.size * year_count
  claim totals.searched + totals.unsearched + totals.no_records == totals.combinations

  sum_bounds(survey(question, archive), line => line.cells.size, year_count, year_count)
}
