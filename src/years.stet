// Years, and stretches of them.
import json { Json }

// The range is narrow enough to catch a missing or an extra digit.
pub type Year = Int where 1_000 <= it <= 2_999

// Both ends are included.
pub data Years { from: Year, to: Year } where from <= to, "can't end before they begin"
pub Years is Json

pub fn Years.has(self, year: Int) -> Bool { @from <= year <= @to }
pub fn Years.overlaps(self, other: Years) -> Bool { @from <= other.to and other.from <= @to }

pub fn Years.size(self) -> Size { @to - @from + 1 }

pub fn Years.list(self) -> List<Year> {
  claim result.size == @to - @from + 1
  claim every at, year in result { year == @from + at }
  claim every year: Year { result.has(year) == (@from <= year <= @to) }

  List.filled_by(@size(), at => Year(@from + at))
}

// The years that are also in `other`.
pub fn Years.list_within(self, other: Years) -> List<Year> {
  claim every year: Year { result.has(year) == (@has(year) and other.has(year)) }

  if not @overlaps(other) { return [] }
  Years { from: max(@from, other.from), to: min(@to, other.to) }.list()
}

pub fn include(stretches: [Years], year: Int) -> Bool { stretches.any(years => years.has(year)) }

// Joins each run of consecutive years into one stretch.
pub fn stretches_of(years: [Year]) -> List<Years> {
  claim every year: Year { include(result, year) == years.has(year) }

  var stretches = List<Years>()
  for year in years {
    if stretches.last() is some(last) and last.to + 1 == year {
      stretches[stretches.size - 1] = Years { from: last.from, to: year }
    } else {
      stretches.push(Years { from: year, to: year })
    }
  }

  stretches
}
