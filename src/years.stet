// Years, and stretches of them.
import json { Json }
import time

// The range is narrow enough to catch a missing or an extra digit.
pub type Year = Int where 1_000 <= it <= 2_999

// Both ends are included.
pub data Years { from: Year, to: Year } where from <= to, "can't end before they begin"
pub Years is Json

pub fn Years.has(self, year: Int) -> Bool { @from <= year <= @to }
pub fn Years.overlaps(self, other: Years) -> Bool { @from <= other.to and other.from <= @to }

pub fn Years.size(self) -> Size { @to - @from + 1 }

pub fn Years.list(self) -> List<Year> {
  claim result.size == @to - @from + 1
  claim every at, year in result { year == @from + at }
  claim every year: Year { result.has(year) == (@from <= year <= @to) }

  List.filled_by(@size(), at => Year(@from + at))
}

// The years that are also in `other`.
pub fn Years.list_within(self, other: Years) -> List<Year> {
  claim every year: Year { result.has(year) == (@has(year) and other.has(year)) }

  if not @overlaps(other) { return [] }
  Years { from: max(@from, other.from), to: min(@to, other.to) }.list()
}

// The year in UTC. Only those before it have ended.
pub fn current_at(moment: Moment) -> Int { time.date(moment).year }

// The years that had ended at that moment.
pub fn Years.ended_at(self, moment: Moment) -> Years? {
  to = min(@to, current_at(moment) - 1)
  if to < @from { none } else { Years { from: @from, to } }
}

pub fn include(stretches: [Years], year: Int) -> Bool { stretches.any(years => years.has(year)) }

// The wanted years that any of the stretches has, each once.
pub fn list_among(stretches: [Years], wanted: Years) -> List<Year> {
  claim result == range_list(wanted.from, wanted.to + 1).filter(year => include(stretches, year))
  claim every year: Year {
    result.has(year) == (wanted.has(year) and include(stretches, year))
  }

  from = max(wanted.from, stretches.min_by(years => years.from)?.from else return [])
  to = min(wanted.to, stretches.max_by(years => years.to)?.to else return [])
  if from > to { return [] }

  var found = List<Year>()
  for year in from..to + 1 {
    invariant found == range_list(wanted.from, year).filter(each => include(stretches, each))

    if include(stretches, year) { found.push(year) }
  }

  prove range_list(wanted.from, wanted.to + 1)
    == range_list(wanted.from, to + 1) + range_list(to + 1, wanted.to + 1)
  prove range_list(to + 1, wanted.to + 1).filter(year => include(stretches, year)).size == 0
  found
}

// Joins each run of consecutive years into one stretch.
pub fn stretches_of(years: [Year]) -> List<Years> {
  claim every year: Year { include(result, year) == years.has(year) }

  var stretches = List<Years>()
  for year in years {
    if stretches.last() is some(last) and last.to + 1 == year {
      stretches[stretches.size - 1] = Years { from: last.from, to: year }
    } else {
      stretches.push(Years { from: year, to: year })
    }
  }

  stretches
}
