// The layouts that older releases saved, and how their rows become today's. Only a change to what's
// saved needs this file.
//
// Spellings and series are saved as `normalize` returns them, so each change to that has needed new
// versions of the rows that hold them:
//
//   Search, Question   Book   What a spelling or a series still had
//   V1                        invisible characters
//   V2                        a word processor's apostrophes and hyphens
//   V3                 V1     control characters, and the dot of an İ
//
// The store reads an old row by upgrading it one version at a time, and each version needs a type
// of its own. So none of these can be merged or removed, alike as they are. Only the last step,
// `upgraded`, changes anything. The `upgrade`s before it just pass the fields on.
import unicode
import server/store
import ./catalogue { Book, BookId, BookKind, LostYears, Name, Notes, RecordType, Span, Spans }
import ./names { Spelling, normalize, normalize_all }
import ./questions { Distinct, Question }
import ./searches { Find, HoursSpent, Outcome, Search }
import ./series { Series }
import ./years { Years }

// ## Spellings and series

// An older release took a control character for the end of a word when it turned Σ into σ or ς, so
// sigmas that it may have chosen are chosen again.
fn upgrade_spelling(saved: Str) -> Spelling {
  with_capitals = saved.replace("ς", "Σ").replace("σ", "Σ")
  normalize(if unicode.lower(with_capitals) == saved { with_capitals } else { saved })
}

fn upgrade_spellings(saved: [Text]) -> List<Spelling> { normalize_all(saved.map(upgrade_spelling)) }

// ## Books

pub data BookV1 {
  title: Name,
  records: RecordType,
  kind: BookKind,
  covers: Spans,
  lost: LostYears = [],
  notes: Notes = "",
  series: Series = none,
}

pub BookV1 is store.Row

pub fn BookV1.upgraded(take self) -> Book {
  BookV1 { title, records, kind, covers, lost, notes, series: saved } = take self
  Book {
    title,
    records,
    kind,
    covers,
    lost,
    notes,
    series: saved.map(name => upgrade_spelling(name)),
  }
}

// ## Searches

data SearchV1 {
  case: Name,
  book: BookId,
  book_kind: BookKind,
  book_records: RecordType? = none,
  years: Years,
  ground: List<Span>,
  spellings: List<Spelling>,
  hours: HoursSpent,
  result: Outcome,
  finds: List<Find>,
  notes: Notes,
}

pub SearchV1 is store.Row

data SearchV2 {
  case: Name,
  book: BookId,
  book_kind: BookKind,
  book_records: RecordType? = none,
  years: Years,
  ground: List<Span>,
  spellings: List<Spelling>,
  hours: HoursSpent,
  result: Outcome,
  finds: List<Find>,
  notes: Notes,
}

pub SearchV2 is store.Row {
  version = 2
  fn upgrade(take old: SearchV1) -> SearchV2 {
    SearchV2 {
      case: old.case,
      book: old.book,
      book_kind: old.book_kind,
      book_records: old.book_records,
      years: old.years,
      ground: old.ground,
      spellings: old.spellings,
      hours: old.hours,
      result: old.result,
      finds: old.finds,
      notes: old.notes,
    }
  }
}

pub data SearchV3 {
  case: Name,
  book: BookId,
  book_kind: BookKind,
  book_records: RecordType? = none,
  years: Years,
  ground: List<Span>,
  spellings: List<Spelling>,
  hours: HoursSpent,
  result: Outcome,
  finds: List<Find>,
  notes: Notes,
}

pub SearchV3 is store.Row {
  version = 3
  fn upgrade(take old: SearchV2) -> SearchV3 {
    SearchV3 {
      case: old.case,
      book: old.book,
      book_kind: old.book_kind,
      book_records: old.book_records,
      years: old.years,
      ground: old.ground,
      spellings: old.spellings,
      hours: old.hours,
      result: old.result,
      finds: old.finds,
      notes: old.notes,
    }
  }
}

pub fn SearchV3.upgraded(self) -> Search {
  Search {
    case: @case,
    book: @book,
    book_kind: @book_kind,
    book_records: @book_records,
    years: @years,
    ground: @ground,
    spellings: upgrade_spellings(@spellings),
    hours: @hours,
    result: @result,
    finds: @finds.map(find => Find { ..find, spelling: upgrade_spelling(find.spelling) }),
    notes: @notes,
  }
}

// ## Questions

data QuestionV1 {
  case: Name,
  subject: Name,
  records: RecordType,
  villages: Distinct,
  years: Years,
  spellings: Distinct,
}

pub QuestionV1 is store.Row

data QuestionV2 {
  case: Name,
  subject: Name,
  records: RecordType,
  villages: Distinct,
  years: Years,
  spellings: Distinct,
}

pub QuestionV2 is store.Row {
  version = 2
  fn upgrade(take old: QuestionV1) -> QuestionV2 {
    QuestionV2 {
      case: old.case,
      subject: old.subject,
      records: old.records,
      villages: old.villages,
      years: old.years,
      spellings: old.spellings,
    }
  }
}

pub data QuestionV3 {
  case: Name,
  subject: Name,
  records: RecordType,
  villages: Distinct,
  years: Years,
  spellings: Distinct,
  series: Distinct? = none,
  registers_only: Bool = false,
}

pub QuestionV3 is store.Row {
  version = 3
  fn upgrade(take old: QuestionV2) -> QuestionV3 {
    QuestionV3 {
      case: old.case,
      subject: old.subject,
      records: old.records,
      villages: old.villages,
      years: old.years,
      spellings: old.spellings,
    }
  }
}

pub fn QuestionV3.upgraded(self) -> Question {
  Question {
    case: @case,
    subject: @subject,
    records: @records,
    villages: @villages,
    years: @years,
    spellings: upgrade_spellings(@spellings),
    series: if @series is some(names) { upgrade_spellings(names) } else { none },
    registers_only: @registers_only,
  }
}
