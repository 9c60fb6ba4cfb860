// What the librarian knows: the villages, and the books that cover them.
import json { Json }
import ./years { Years }

pub type Name = Text
  where not it.is_blank() and it.char_count() <= 200, "must have 1 to 200 characters"

pub type Notes = Text where it.char_count() <= 4_000, "must have at most 4,000 characters"

pub type VillageId = Text
pub type BookId = Text

pub data Village { name: Name }

pub type RecordType = births | marriages | deaths | wills | censuses
pub type BookKind = register | complete_index | incomplete_index

// One village, in a stretch of years.
pub data Span is Json { village: VillageId, years: Years }

// A boundary change is a span that ends in one book, and one that begins in another.
pub type Spans = List<Span>
  where it.size <= 500 and are_apart(it),
    "must have at most 500 entries, and list a village only once for each year"

fn are_apart(spans: [Span]) -> Bool {
  for at, span in spans {
    if spans[..at].any(
      other => other.village == span.village and other.years.overlaps(span.years)
    ) {
      return false
    }
  }

  true
}

pub type LostYears = List<Years> where it.size <= 50, "must have at most 50 entries"

pub data Book {
  title: Name,
  records: RecordType,
  kind: BookKind,
  covers: Spans,
  lost: LostYears = [],  // the years whose volumes or pages don't survive
  notes: Notes = "",
}

pub Book is Json
