// A question's coverage and its gaps, in the form that they're sent.
import format { Flat }
import json { Json }
import ./archive { Archive }
import ./catalogue { VillageId }
import ./coverage { Cell, Line, Reason, Status, has_each_year }
import ./meaning
import ./names { Spelling }
import ./questions { Question }
import ./searches { Find, SearchId }
import ./series { CountedSeries }
import ./strands
import ./tally { Tally }
import ./years { Year, Years }

pub data Stretch { years: Years, status: Status, reason: Reason, series: List<CountedSeries> }
pub data LineReport { village: VillageId, spelling: Spelling, stretches: List<Stretch> }

// Whether the stretches follow one another from `from` to `to`, so that each year is in just one.
pub spec fn are_end_to_end(stretches: [Stretch], from: Int, to: Int) -> Bool {
  stretches.size > 0
    and stretches[0].years.from == from
    and stretches[stretches.size - 1].years.to == to
    and every at in 1..stretches.size { stretches[at].years.from == stretches[at - 1].years.to + 1 }
}

// Whether each year of each stretch is asked about, and is given its own status, reason and series.
pub spec fn is_true(report: LineReport, question: Question, archive: Archive) -> Bool {
  every stretch in report.stretches {
    stretch.status == stretch.reason.status
      and every year in stretch.years.from..=stretch.years.to {
        meaning.is_asked(question, report.village, year, report.spelling)
          and stretch.reason
            == meaning.reason(question, archive, report.village, year, report.spelling)
          and meaning.are_the_series(
            stretch.series, question, archive, report.village, year, report.spelling,
          )
      }
  }
}

pub spec fn has_year(report: LineReport, year: Int) -> Bool {
  any stretch in report.stretches { stretch.years.from <= year <= stretch.years.to }
}

// Whether the stretch says just what the line's cells and strands do.
spec fn is_from(stretch: Stretch, line: Line) -> Bool {
  stretch.status == stretch.reason.status and every year in stretch.years.from..=stretch.years.to {
    line.has_series(stretch.series, year)
      and any cell in line.cells { cell.year == year and cell.reason == stretch.reason }
  }
}

spec fn is_report_of(report: LineReport, line: Line) -> Bool {
  report.village == line.village
    and report.spelling == line.spelling
    and every stretch in report.stretches { is_from(stretch, line) }
}

proof fn is_true_if_from(report: LineReport, line: Line, question: Question, archive: Archive) {
  require question.villages.has(line.village) and question.spellings.has(line.spelling)
  require has_each_year(line.cells, question.years) and coverage.is_right(line, question, archive)
  require is_report_of(report, line)
  claim is_true(report, question, archive)
}

// Joins each run of years that have the same reason and series into one stretch.
fn describe(line: Line) -> LineReport {
  claim result.village == line.village and result.spelling == line.spelling
  claim every asked: Years {
    if has_each_year(line.cells, asked) { are_end_to_end(result.stretches, asked.from, asked.to) }
  }

  claim every stretch in result.stretches { is_from(stretch, line) }
  claim every cell in line.cells {
    any stretch in result.stretches {
      stretch.years.from <= cell.year <= stretch.years.to and stretch.reason == cell.reason
    }
  }

  var stretches = List<Stretch>()
  for done, Cell { year, reason } in line.cells {
    invariant every asked: Years {
      if done > 0 and has_each_year(line.cells, asked) {
        are_end_to_end(stretches, asked.from, asked.from + done - 1)
      }
    }

    if stretches.last() is some(last)
        and last.reason == reason
        and last.years.to + 1 == year
        and line.has_same_series(last.years.to, year) {
      stretches[stretches.size - 1].years = Years { from: last.years.from, to: year }
    } else {
      stretches.push(Stretch {
        years: Years { from: year, to: year },
        status: reason.status,
        reason,
        series: line.series_in(year),
      })
    }
  }

  LineReport { village: line.village, spelling: line.spelling, stretches }
}

pub data VillageTally { village: VillageId, name: Text, tally: Flat<Tally> }
pub data YearTally { year: Year, tally: Flat<Tally> }
pub data SpellingTally { spelling: Spelling, tally: Flat<Tally> }
pub data FindReport { search: SearchId, find: Flat<Find> }

pub data Coverage {
  totals: Tally,
  by_village: List<VillageTally>,
  by_year: List<YearTally>,
  by_spelling: List<SpellingTally>,
  lines: List<LineReport>,
  finds: List<FindReport>,
}

pub Coverage is Json

pub fn full(question: Question, archive: Archive, village_names: [Text]) -> Coverage {
  require village_names.size == question.villages.size

  // **Exactly once, and right.** There's one line for each village and spelling, and each of the
  // question's years is in one of its stretches.
  claim result.lines.size == question.villages.size * question.spellings.size
  claim every village in question.villages {
    every spelling in question.spellings {
      any line in result.lines { line.village == village and line.spelling == spelling }
    }
  }

  claim every line in result.lines {
    question.villages.has(line.village)
      and question.spellings.has(line.spelling)
      and are_end_to_end(line.stretches, question.years.from, question.years.to)
      and is_true(line, question, archive)
  }

  // **The totals and the breakdowns count those same combinations.**
  spec surveyed = coverage.survey(question, archive)
  claim tally.is_tally_of(result.totals, surveyed)
  claim result.by_village.size == question.villages.size and every at, part in result.by_village {
    part.village == question.villages[at]
      and tally.is_tally_of(part.tally.value, surveyed.filter(line => line.village == part.village))
  }

  claim result.by_spelling.size == question.spellings.size
    and every at, part in result.by_spelling {
      part.spelling == question.spellings[at]
        and tally.is_tally_of(
          part.tally.value,
          surveyed.filter(line => line.spelling == part.spelling),
        )
    }

  claim result.by_year.size == question.years.to - question.years.from + 1
    and every at, part in result.by_year {
      part.year == question.years.from + at
        and tally.is_tally_of_column(part.tally.value, surveyed, at)
    }

  // **Every find is shown,** and none is made up.
  claim are_the_finds(result.finds, question, archive)

  lines = coverage.survey(question, archive)
  by_village = List.filled_by(question.villages.size, at => {
    village = question.villages[at]
    own_lines = lines.filter(line => line.village == village)
    VillageTally { village, name: village_names[at], tally: Flat(tally.of_lines(own_lines)) }
  })

  by_year = question.years.list().map(year => {
    YearTally { year, tally: Flat(tally.of_column(lines, year - question.years.from)) }
  })

  by_spelling = question.spellings.map(spelling => {
    own_lines = lines.filter(line => line.spelling == spelling)
    SpellingTally { spelling, tally: Flat(tally.of_lines(own_lines)) }
  })

  described = lines.map(describe)
  prove every at, report in described { is_true(report, question, archive) } by {
    is_true_if_from(report, lines[at], question, archive)
  }

  Coverage {
    totals: tally.of_lines(lines),
    by_village,
    by_year,
    by_spelling,
    lines: described,
    finds: finds(question, archive),
  }
}

spec fn are_the_finds(reports: [FindReport], question: Question, archive: Archive) -> Bool {
  every evidence in archive.searches {
    every find in evidence.search.finds {
      if meaning.is_asked(question, find.village, find.year, find.spelling) {
        any report in reports { report.search == evidence.id and report.find.value == find }
      }
    }
  }
    and every report in reports {
      find = report.find.value
      meaning.is_asked(question, find.village, find.year, find.spelling)
        and any evidence in archive.searches {
          evidence.id == report.search and evidence.search.finds.has(find)
        }
    }
}

fn finds(question: Question, archive: Archive) -> List<FindReport> {
  claim are_the_finds(result, question, archive)

  archive.searches.flat_map(evidence => {
    evidence.search.finds
      .filter(find => question.asks_about(find.village, find.year, find.spelling))
      .map(find => FindReport { search: evidence.id, find: Flat(find) })
  })
}

// Without `not_catalogued`, a village that has no books would read like one that's fully searched.
pub data Gaps is Json { unsearched: Int, not_catalogued: Int, lines: List<LineReport> }

pub fn gaps(question: Question, archive: Archive) -> Gaps {
  // **The gaps are just the unsearched combinations.**
  claim every line in result.lines {
    is_true(line, question, archive)
      and every stretch in line.stretches { stretch.status is :unsearched }
  }

  claim every line in coverage.survey(question, archive) {
    every cell in line.cells {
      if cell.reason.status is :unsearched {
        any report in result.lines {
          report.village == line.village
            and report.spelling == line.spelling
            and has_year(report, cell.year)
        }
      }
    }
  }

  claim every village in question.villages {
    every spelling in question.spellings {
      every year in question.years.from..=question.years.to {
        if meaning.reason(question, archive, village, year, spelling).status is :unsearched {
          any line in result.lines {
            line.village == village and line.spelling == spelling and has_year(line, year)
          }
        }
      }
    }
  }

  claim result.unsearched == coverage.survey(question, archive)
    .sum(line => line.cells.count(cell => cell.reason.status is :unsearched))
  claim result.not_catalogued == coverage.survey(question, archive)
    .sum(line => line.cells.count(cell => cell.reason is :not_catalogued))

  lines = coverage.survey(question, archive)
  with_gaps = lines.filter_map(gaps_in)
  prove every report in with_gaps {
    every line in lines {
      if is_report_of(report, line) { is_true(report, question, archive) }
    }
  } by {
    is_true_if_from(report, line, question, archive)
  }

  not_catalogued = lines.sum(line => line.cells.count(cell => cell.reason is :not_catalogued))
  Gaps { unsearched: tally.of_lines(lines).unsearched, not_catalogued, lines: with_gaps }
}

fn gaps_in(line: Line) -> LineReport? {
  claim if result is some(report) {
    report.village == line.village
      and report.spelling == line.spelling
      and every stretch in report.stretches {
        stretch.status is :unsearched and is_from(stretch, line)
      }
  }

  claim every cell in line.cells {
    if cell.reason.status is :unsearched { result is some(report) and has_year(report, cell.year) }
  }

  var report = describe(line)
  report.stretches.retain(stretch => stretch.status is :unsearched)
  if report.stretches.is_empty() { none } else { report }
}
