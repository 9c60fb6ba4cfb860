// A question's coverage and its gaps, in the form that they're sent.
import format { Flat }
import json { Json }
import ./archive { Archive }
import ./catalogue { VillageId }
import ./coverage { Line, Reason, Status }
import ./questions { Question }
import ./searches { Find, SearchId }
import ./spellings { Spelling }
import ./tally { Tally }
import ./years { Year, Years }

pub data Stretch { years: Years, status: Status, reason: Reason }
pub data LineReport { village: VillageId, spelling: Spelling, stretches: List<Stretch> }

fn describe(line: Line) -> LineReport {
  stretches = line.cells.chunks_by(cell => cell.reason).map(run => {
    (first, last) = (run[0], run[run.size - 1])
    Stretch {
      years: Years { from: first.year, to: last.year },
      status: first.reason.status,
      reason: first.reason,
    }
  })

  LineReport { village: line.village, spelling: line.spelling, stretches }
}

pub data VillageTally { village: VillageId, name: Text, tally: Flat<Tally> }
pub data YearTally { year: Year, tally: Flat<Tally> }
pub data SpellingTally { spelling: Spelling, tally: Flat<Tally> }
pub data FindReport { search: SearchId, find: Flat<Find> }

pub data Coverage {
  totals: Tally,
  by_village: List<VillageTally>,
  by_year: List<YearTally>,
  by_spelling: List<SpellingTally>,
  lines: List<LineReport>,
  finds: List<FindReport>,
}

pub Coverage is Json

pub fn full(question: Question, archive: Archive, village_name: fn(Str) -> Text) -> Coverage {
  lines = coverage.survey(question, archive)
  by_village = question.villages.map(village => {
    own_lines = lines.filter(line => line.village == village)
    VillageTally { village, name: village_name(village), tally: Flat(tally.of_lines(own_lines)) }
  })

  by_year = question.years.list().map(year => {
    cells = lines.map(line => line.cells[year - question.years.from])
    YearTally { year, tally: Flat(tally.of_cells(cells)) }
  })

  by_spelling = question.spellings.map(spelling => {
    own_lines = lines.filter(line => line.spelling == spelling)
    SpellingTally { spelling, tally: Flat(tally.of_lines(own_lines)) }
  })

  Coverage {
    totals: tally.of_lines(lines),
    by_village,
    by_year,
    by_spelling,
    lines: lines.map(describe),
    finds: finds(question, archive),
  }
}

fn finds(question: Question, archive: Archive) -> List<FindReport> {
  archive.searches.flat_map(evidence => {
    evidence.search.finds
      .filter(find => question.asks_about(find.village, find.year, find.spelling))
      .map(find => FindReport { search: evidence.id, find: Flat(find) })
  })
}

pub data Gaps is Json { unsearched: Int, lines: List<LineReport> }

pub fn gaps(question: Question, archive: Archive) -> Gaps {
  lines = coverage.survey(question, archive)
  with_gaps = lines.filter_map(line => {
    var report = describe(line)
    report.stretches.retain(stretch => stretch.status is :unsearched)
    if report.stretches.is_empty() { none } else { report }
  })

  Gaps { unsearched: tally.of_lines(lines).unsearched, lines: with_gaps }
}
