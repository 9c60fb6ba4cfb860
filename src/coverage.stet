// Gives each combination of village, year and spelling in a question its one status.
import ./archive { Archive, Shelf }
import ./catalogue { VillageId }
import ./meaning
import ./names { Spelling }
import ./questions { Question }
import ./series { CountedSeries, SeriesState }
import ./strands { Strand }
import ./years { Year, Years }

pub type Status = searched | unsearched | no_records

// Why a combination has its status.
pub table Reason        | status: Status {
  ruled_out             | :searched
  found                 | :searched
  open                  | :unsearched
  year_not_over         | :unsearched
  incomplete_index_only | :unsearched
  index_only            | :unsearched
  partly_lost           | :no_records
  lost                  | :no_records
  not_catalogued        | :no_records
}

pub data Cell { year: Year, reason: Reason }

// Whether there's a cell for each of these years, in order.
pub spec fn has_each_year(cells: [Cell], asked: Years) -> Bool {
  cells.size == asked.to - asked.from + 1
    and every at, cell in cells { cell.year == asked.from + at }
}

// One village and one spelling, with a cell for each of the question's years, and the strands
// that their reasons come from.
pub data Line { village: VillageId, spelling: Spelling, cells: List<Cell>, strands: List<Strand> }

pub fn Line.series_in(self, year: Year) -> List<CountedSeries> {
  claim @has_series(result, year)

  @strands.filter_map(strand => {
    strand.state_in(year).map(state => CountedSeries { name: strand.series, state })
  })
}

// Whether the list has just the strands that have a state in that year, in their order.
pub spec fn Line.has_series(self, listed: [CountedSeries], year: Year) -> Bool {
  every entry in listed {
    any strand in @strands {
      strand.series == entry.name and strand.state_in(year) == entry.state
    }
  }
    and every strand in @strands {
      strand.state_in(year) is none or any entry in listed { entry.name == strand.series }
    }
    and (not strands.are_in_order(@strands) or meaning.are_in_order(listed))
}

pub fn Line.has_same_series(self, one: Year, other: Year) -> Bool {
  @strands.all(strand => strand.state_in(one) == strand.state_in(other))
}

pub spec fn is_right(line: Line, question: Question, archive: Archive) -> Bool {
  strands.are_right(line.strands, question, archive, line.village, line.spelling)
    and every cell in line.cells {
      cell.reason == meaning.reason(question, archive, line.village, cell.year, line.spelling)
    }
}

spec fn has_line(lines: [Line], village: Str, spelling: Str) -> Bool {
  any line in lines { line.village == village and line.spelling == spelling }
}

spec fn are_distinct(lines: [Line]) -> Bool {
  every at, line in lines { not has_line(lines[..at], line.village, line.spelling) }
}

pub fn survey(question: Question, archive: Archive) -> List<Line> {
  // **Exactly once.** There's one line for each village and spelling, and each has every year once.
  claim result.size == question.villages.size * question.spellings.size
  claim every village in question.villages {
    every spelling in question.spellings { has_line(result, village, spelling) }
  }

  claim are_distinct(result)
  claim every line in result {
    question.villages.has(line.village) and question.spellings.has(line.spelling)
  }

  claim every line in result { has_each_year(line.cells, question.years) }

  // **The right reason,** and the right state for each series.
  claim every line in result { is_right(line, question, archive) }

  claim has_all(result, question, archive)

  // **An incomplete index rules nothing out,** however often it's searched.
  claim every line in result {
    every cell in line.cells {
      if cell.reason.status is :searched {
        any evidence in archive.searches {
          evidence.search.book_kind is not :incomplete_index
            and evidence.entry.book.kind is not :incomplete_index
            and meaning.read_for(evidence.search, line.village, cell.year, line.spelling)
        }
      }
    }
  }

  shelves = strands.shelves_for(question, archive)
  var lines = List<Line>()
  for done, village in question.villages {
    invariant every line in lines { question.villages[..done].has(line.village) }

    lines.append(survey_village(question, archive, shelves, village))
  }

  prove every line in lines {
    every year in question.years.from..=question.years.to {
      line.cells[year - question.years.from].year == year
    }
  }

  lines
}

// Whether each combination in the question is there, with its reason.
pub spec fn has_all(lines: [Line], question: Question, archive: Archive) -> Bool {
  every village in question.villages {
    every spelling in question.spellings {
      every year in question.years.from..=question.years.to {
        any line in lines {
          line.village == village and line.spelling == spelling and any cell in line.cells {
            cell.year == year
              and cell.reason == meaning.reason(question, archive, village, year, spelling)
          }
        }
      }
    }
  }
}

fn survey_village(
  question: Question,
  archive: Archive,
  shelves: [Shelf],
  village: Str,
) -> List<Line> {
  proved require strands.are_the_shelves(shelves, question, archive)
  claim result.size == question.spellings.size
  claim every at, line in result {
    line.village == village and line.spelling == question.spellings[at]
  }

  claim every line in result { has_each_year(line.cells, question.years) }

  claim every line in result { is_right(line, question, archive) }

  var lines = List<Line>()
  for at, own in take strands.of_village(question, archive, shelves, village) {
    spelling = question.spellings[at]
    cells = cells_from(own, question, archive, village, spelling)
    lines.push(Line { village, spelling, cells, strands: own })
  }

  lines
}

fn cells_from(
  own: [Strand],
  question: Question,
  archive: Archive,
  village: Str,
  spelling: Str,
) -> List<Cell> {
  proved require strands.are_right(own, question, archive, village, spelling)
  claim has_each_year(result, question.years)
  claim every cell in result {
    cell.reason == meaning.reason(question, archive, village, cell.year, spelling)
  } by {
    strands.tell_the_states(own, question, archive, village, cell.year, spelling)
  }

  found = archive.years_found(village, spelling)
  question.years.list().map(year => Cell { year, reason: reason_in(own, year, found) })
}

// A combination is searched only if every series that counts is.
fn reason_in(own: [Strand], year: Year, found: [Year]) -> Reason {
  claim result == meaning.first_reason(
    state => any strand in own { strand.state_in(year) == state },
    found.has(year),
  )

  if any_is(own, year, :open) { return :open }
  if any_is(own, year, :year_not_over) { return :year_not_over }
  if any_is(own, year, :incomplete_index_only) { return :incomplete_index_only }
  if any_is(own, year, :index_only) { return :index_only }
  if any_is(own, year, :not_catalogued) { return :not_catalogued }
  match (any_is(own, year, :searched), any_is(own, year, :lost)) {
    (true, false) => if found.has(year) { :found } else { :ruled_out }
    (true, true) => :partly_lost
    (false, true) => :lost
    (false, false) => :not_catalogued
  }
}

fn any_is(own: [Strand], year: Year, state: SeriesState) -> Bool {
  own.any(strand => strand.state_in(year) == state)
}
