// What the librarian knows: the villages, and the books that cover them.
import json { Json }
import ./meaning
import ./years { Year, Years }

pub type Name = Text
  where not it.is_blank() and it.char_count() <= 200, "must have 1 to 200 characters"

pub type Notes = Text where it.char_count() <= 4_000, "must have at most 4,000 characters"

pub type VillageId = Text
pub type BookId = Text

pub data Village { name: Name }

pub type RecordType = births | marriages | deaths | wills | censuses
pub type BookKind = register | complete_index | incomplete_index

pub table BookKind.is_complete(self) -> Bool {
  :register or :complete_index => true
  :incomplete_index            => false
}

// One village, in a stretch of years.
pub data Span is Json { village: VillageId, years: Years }

// A boundary change is a span that ends in one book, and one that begins in another.
pub type Spans = List<Span>
  where it.size <= 500 and are_apart(it),
    "must have at most 500 entries, and list a village only once for each year"

fn are_apart(spans: [Span]) -> Bool {
  for at, span in spans {
    if spans[..at].any(
      other => other.village == span.village and other.years.overlaps(span.years)
    ) {
      return false
    }
  }

  true
}

pub type LostYears = List<Years> where it.size <= 50, "must have at most 50 entries"

pub data Book {
  title: Name,
  records: RecordType,
  kind: BookKind,
  covers: Spans,
  lost: LostYears = [],  // the years whose volumes or pages don't survive
  notes: Notes = "",
}

pub Book is Json

pub fn spans_include(spans: [Span], village: Str, year: Int) -> Bool {
  spans.any(span => span.years.has(year) and span.village == village)
}

// Whether someone who opens the book today can read this village's entries for this year.
pub fn Book.holds(self, village: Str, year: Int) -> Bool {
  spans_include(@covers, village, year) and not years.include(@lost, year)
}

// Which of the wanted years the book holds for a village.
pub fn Book.years_held(self, village: Str, wanted: Years) -> List<Years> {
  claim every year: Year {
    years.include(result, year) == (wanted.has(year) and meaning.holds(self, village, year))
  }

  @covers.flat_map(span => if span.village == village {
    @surviving(span.years, wanted)
  } else {
    []
  })
}

// The same, for all of its villages.
pub fn Book.ground_in(self, wanted: Years) -> List<Span> {
  claim every village: VillageId {
    every year: Year {
      meaning.lists(result, village, year)
        == (wanted.has(year) and meaning.holds(self, village, year))
    }
  }

  @covers.flat_map(span => {
    @surviving(span.years, wanted).map(stretch => Span { village: span.village, years: stretch })
  })
}

fn Book.surviving(self, covered: Years, wanted: Years) -> List<Years> {
  claim every year: Year {
    years.include(result, year)
      == (covered.has(year) and wanted.has(year) and not years.include(@lost, year))
  }

  years.stretches_of(covered.list_within(wanted).filter(year => not years.include(@lost, year)))
}
