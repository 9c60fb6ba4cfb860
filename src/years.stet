// Years, and stretches of them.
import json { Json }

// The range is narrow enough to catch a missing or an extra digit.
pub type Year = Int where 1_000 <= it <= 2_999

// Both ends are included.
pub data Years { from: Year, to: Year } where from <= to, "can't end before they begin"
pub Years is Json

pub fn Years.has(self, year: Int) -> Bool { @from <= year <= @to }
pub fn Years.overlaps(self, other: Years) -> Bool { @from <= other.to and other.from <= @to }
