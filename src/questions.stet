// A question asks whether there's a record of a surname in some villages and years.
import json { Json }
import server/store
import ./catalogue { BookKind, Name, RecordType, Span, VillageId }
import ./names { TypedList, normalize, normalize_all }
import ./series { Series }
import ./years { Years }
import ./old_layouts

// With 20 spellings, these allow 300,000 combinations.
pub type AskedVillages = List<VillageId> where 1 <= it.size <= 50, "must have 1 to 50 entries"
pub type AskedYears = Years where it.size() <= 300, "must be at most 300 years"

// What a researcher sends.
pub data Draft {
  case: Name,
  subject: Name,
  records: RecordType,
  villages: AskedVillages,
  years: AskedYears,
  spellings: TypedList,
  series: TypedList? = none,
  registers_only: Bool? = none,
}

pub Draft is Json

// A village, a spelling or a series that came twice would be counted twice.
pub type Distinct = List<Text> where every at, item in it { not it[..at].has(item) }

pub data Question {
  case: Name,
  subject: Name,
  records: RecordType,
  villages: Distinct,
  years: Years,
  spellings: Distinct,
  series: Distinct? = none,      // If it names none, every series counts where it has a book.
  registers_only: Bool = false,  // Whether it refuses even a complete index as proof.
}

pub Question is Json { writes_null = true }

pub Question is store.Row {
  version = 4
  fn upgrade(take old: old_layouts.QuestionV3) -> Question { old.upgraded() }
}

pub fn from_draft(draft: Draft) -> Question {
  // **Just what was asked.** No village, year, spelling or series is added or dropped.
  claim result.records == draft.records and result.years == draft.years
  claim every village: VillageId { result.villages.has(village) == draft.villages.has(village) }
  claim every typed in draft.spellings { result.spellings.has(normalize(typed)) }
  claim every spelling in result.spellings {
    any typed in draft.spellings { normalize(typed) == spelling }
  }

  claim result.registers_only == (draft.registers_only is some(true))
  claim (result.series is none) == (draft.series is none)
  claim if draft.series is some(sent) and result.series is some(kept) {
    every typed in sent { kept.has(normalize(typed)) } and every name in kept {
      any typed in sent { normalize(typed) == name }
    }
  }

  Question {
    case: draft.case,
    subject: draft.subject,
    records: draft.records,
    villages: Set.of(draft.villages).keys(),
    years: draft.years,
    spellings: normalize_all(draft.spellings),
    series: if draft.series is some(names) { normalize_all(names) } else { none },
    registers_only: draft.registers_only else false,
  }
}

pub fn Question.asks_about(self, village: Str, year: Int, spelling: Str) -> Bool {
  @villages.has(village) and @years.has(year) and @spellings.has(spelling)
}

// Whether the question names this series, or else names none.
pub fn Question.allows(self, series: Series) -> Bool {
  names = @series else return true
  series is some(name) and names.has(name)
}

pub fn Question.accepts(self, kind: BookKind) -> Bool { not @registers_only or kind is :register }

pub fn Question.touches(self, span: Span) -> Bool {
  @years.overlaps(span.years) and @villages.has(span.village)
}
