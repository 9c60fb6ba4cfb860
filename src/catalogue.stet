// What the librarian knows: the villages, and the books that cover them.
import json { Json }
import server/store
import ./meaning
import ./names { normalize }
import ./series { Series }
import ./years { Year, Years }
import ./old_layouts

pub type Name = Text
  where not it.is_blank() and it.char_count() <= 200, "must have 1 to 200 characters"

pub type Notes = Text where it.char_count() <= 4_000, "must have at most 4,000 characters"

pub type VillageId = Text
pub type BookId = Text

pub data Village { name: Name }

// Two entries for one village would split its coverage between them, so a village can't take
// another's name. `own` is the village as it's on file, if it is, and `namesakes` are the others
// whose names have the same key as `wanted`.
pub fn may_have_name(own: Village?, wanted: Str, namesakes: [Village]) -> Bool {
  if namesakes.is_empty() { return true }

  // Older releases let some twins in. Each may keep its own name, but not take its twin's.
  twin = own else return false
  names.without_case(twin.name) == names.without_case(wanted)
    and namesakes.all(other => names.twin_key(other.name) != names.twin_key(wanted))
}

pub type RecordType = births | marriages | deaths | wills | censuses
pub type BookKind = register | complete_index | incomplete_index

pub table BookKind.is_complete(self) -> Bool {
  :register or :complete_index => true
  :incomplete_index            => false
}

// One village, in a stretch of years.
pub data Span is Json { village: VillageId, years: Years }

// A boundary change is a span that ends in one book, and one that begins in another.
pub type Spans = List<Span>
  where it.size <= 500 and are_apart(it),
    "must have at most 500 entries, and list a village only once for each year"

fn are_apart(spans: [Span]) -> Bool {
  for at, span in spans {
    if spans[..at].any(
      other => other.village == span.village and other.years.overlaps(span.years)
    ) {
      return false
    }
  }

  true
}

pub type LostYears = List<Years> where it.size <= 50, "must have at most 50 entries"

// What a librarian sends to add a book.
pub data BookDraft {
  title: Name,
  records: RecordType,
  kind: BookKind,
  covers: Spans,
  lost: LostYears = [],
  notes: Notes = "",
  series: names.Typed? = none,
}

pub BookDraft is Json

// What a librarian sends to edit one. A field that's none was left out, and a `series` of
// `some(none)` is the null that removes it.
pub data BookEdit {
  title: Name,
  records: RecordType,
  kind: BookKind,
  covers: Spans,
  lost: LostYears?,
  notes: Notes?,
  series: names.Typed??,
}

pub BookEdit is Json { null_is_none = false }

pub data Book {
  title: Name,
  records: RecordType,
  kind: BookKind,
  covers: Spans,
  lost: LostYears = [],  // the years whose volumes or pages don't survive
  notes: Notes = "",
  series: Series = none,
}

pub Book is Json { writes_null = true }

pub Book is store.Row {
  version = 2
  fn upgrade(take old: old_layouts.BookV1) -> Book { old.upgraded() }
}

pub fn from_draft(draft: BookDraft) -> Book {
  BookDraft { title, records, kind, covers, lost, notes, series: typed } = draft
  Book { title, records, kind, covers, lost, notes, series: typed.map(name => normalize(name)) }
}

// The book keeps whatever the edit leaves out.
pub fn Book.edited(self, sent: BookEdit) -> Book {
  BookEdit { title, records, kind, covers, lost, notes, series: typed } = sent
  var book = Book { ..self, title, records, kind, covers }
  if lost is some(stretches) { book.lost = stretches }
  if notes is some(text) { book.notes = text }
  if typed is some(given) { book.series = given.map(name => normalize(name)) }
  book
}

pub fn spans_include(spans: [Span], village: Str, year: Int) -> Bool {
  spans.any(span => span.years.has(year) and span.village == village)
}

pub fn years_listed(spans: [Span], village: Str) -> List<Years> {
  claim every year: Year {
    years.include(result, year) == meaning.lists(spans, village, year)
  }

  spans.filter(span => span.village == village).map(span => span.years)
}

// Whether someone who opens the book today can read this village's entries for this year.
pub fn Book.holds(self, village: Str, year: Int) -> Bool {
  spans_include(@covers, village, year) and not years.include(@lost, year)
}

// Which of the wanted years the book holds for a village.
pub fn Book.years_held(self, village: Str, wanted: Years) -> List<Years> {
  claim every year: Year {
    years.include(result, year) == (wanted.has(year) and meaning.holds(self, village, year))
  }

  @covers.flat_map(span => if span.village == village {
    @surviving(span.years, wanted)
  } else {
    []
  })
}

// The same, for all of its villages.
pub fn Book.ground_in(self, wanted: Years) -> List<Span> {
  claim every village: VillageId {
    every year: Year {
      meaning.lists(result, village, year)
        == (wanted.has(year) and meaning.holds(self, village, year))
    }
  }

  @covers.flat_map(span => {
    @surviving(span.years, wanted).map(stretch => Span { village: span.village, years: stretch })
  })
}

fn Book.surviving(self, covered: Years, wanted: Years) -> List<Years> {
  claim every year: Year {
    years.include(result, year)
      == (covered.has(year) and wanted.has(year) and not years.include(@lost, year))
  }

  years.stretches_of(covered.list_within(wanted).filter(year => not years.include(@lost, year)))
}

// What a search of this book can settle, and one of its earlier version couldn't.
fn Book.ground_added_to(self, earlier: Book) -> List<Span> {
  claim every village: VillageId {
    every year: Year {
      meaning.lists(result, village, year)
        == (meaning.can_close(self, village, year)
          and not (earlier.records == @records and meaning.can_close(earlier, village, year)))
    }
  }

  if not @kind.is_complete() { return [] }
  is_comparable = earlier.records == @records and earlier.kind.is_complete()
  @covers.flat_map(span => {
    had = if is_comparable { earlier.years_held(span.village, span.years) } else { [] }
    added = span.years.list()
      .filter(year => not years.include(@lost, year) and not years.include(had, year))
    years.stretches_of(added).map(stretch => Span { village: span.village, years: stretch })
  })
}

// Ground that a book gained at one revision, as when a volume turned up or an index was completed.
// No search from before that revision can have read it, even if an older one listed it too.
pub data Addition { revision: Int, ground: List<Span> }

pub data CatalogueEntry {
  book: Book,
  revision: Int,                         // This goes up with each edit.
  earliest_records: RecordType? = none,  // An edit sets this, before it replaces `book`.
  additions: List<Addition> = [],
  register_since: Int = 0,  // the last revision that turned an index into a register, if any did
}

// The first type of record that the book is known to have had. The oldest searches didn't save
// their book's type, so they're taken to have had this one.
pub fn CatalogueEntry.first_records(self) -> RecordType { @earliest_records else @book.records }

pub fn CatalogueEntry.revised(self, book: Book) -> CatalogueEntry {
  revision = @revision + 1
  ground = book.ground_added_to(@book)
  var additions = copy @additions
  if not ground.is_empty() { additions.push(Addition { revision, ground }) }
  becomes_register = book.kind is :register and @book.kind is not :register
  register_since = if becomes_register { revision } else { @register_since }
  CatalogueEntry { book, revision, earliest_records: @first_records(), additions, register_since }
}

// Which of the wanted years the book has held for a village ever since that revision.
pub fn CatalogueEntry.years_kept(self, since: Int, village: Str, wanted: Years) -> List<Years> {
  claim every year: Year {
    years.include(result, year)
      == (wanted.has(year)
        and meaning.holds(@book, village, year)
        and not meaning.was_added(self, since, village, year))
  }

  held = @book.years_held(village, wanted)
  added = @years_added(since, village)
  if added.is_empty() { return held }
  years.stretches_of(years.list_among(held, wanted).filter(year => not years.include(added, year)))
}

fn CatalogueEntry.years_added(self, since: Int, village: Str) -> List<Years> {
  claim every year: Year {
    years.include(result, year) == meaning.was_added(self, since, village, year)
  }

  @additions.flat_map(addition => {
    if addition.revision > since { years_listed(addition.ground, village) } else { [] }
  })
}
