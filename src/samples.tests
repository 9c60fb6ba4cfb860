// Short ways for tests to write the domain's values.
import json
import unicode
import ./archive { Archive, Evidence, ListedBook }
import ./catalogue { Book, BookKind, CatalogueEntry, Span }
import ./names { TypedList }
import ./questions { AskedVillages, Draft, Question }
import ./searches { Posting }
import ./years { Year, Years }

// The marks that the firm treats as one, with the plain one first.
pub const apostrophes = "'\u{2018}\u{2019}\u{2bc}"
pub const hyphens = "-\u{1e}\u{2010}\u{2011}\u{2012}\u{2013}\u{2014}"

// Every character in Unicode's first plane.
pub fn first_plane() -> List<Char> {
  List.filled_by(0x1_0000, code => u32(code)).filter_map(Char.of)
}

// Whether a name should be the same without this character.
pub fn is_unseen(c: Char) -> Bool {
  is_control = Int(c) < 0x20 or 0x7f <= Int(c) <= 0x9f
  unicode.is_default_ignorable(c) or (is_control and not c.is_space() and c != '\u{1e}')
}

pub fn span(village: Str, from: Year, to: Year) -> Span {
  Span { village, years: Years { from, to } }
}

pub fn births(kind: BookKind, covers: List<Span>) -> Book {
  Book { title: "Births", records: :births, kind, covers }
}

// Lipa joined the parish in 1851, and the volume for the 1860s is lost.
pub fn parish_book() -> Book {
  Book {
    ..births(:register, [span("wola", 1800, 1899), span("lipa", 1851, 1899)]),
    lost: [Years { from: 1860, to: 1869 }],
  }
}

// The body of a request that revises a book.
pub fn revised(revision: Int, book: Book) -> Text {
  "\{\"revision\":{revision},{json.encode(book)[1..]}"
}

// A search of two hours that found nothing.
pub fn posting(book: Str, from: Year, to: Year, spellings: TypedList) -> Posting {
  Posting {
    case: "Nowak estate",
    book,
    years: Years { from, to },
    spellings,
    hours: 2,
    result: :nothing_found,
  }
}

// A question about a birth.
pub fn draft(villages: AskedVillages, from: Year, to: Year, spellings: TypedList) -> Draft {
  Draft {
    case: "Nowak estate",
    subject: "Jan's siblings",
    records: :births,
    villages,
    years: Years { from, to },
    spellings,
  }
}

pub fn question(villages: AskedVillages, from: Year, to: Year, spellings: TypedList) -> Question {
  questions.from_draft(draft(villages, from, to, spellings))
}

// The start of 2027.
pub const now = Moment.from_seconds(1_798_761_600)

// Catalogues the books under their ids, and then posts the searches, whose ids count from "0".
pub fn archive_of(books: [(Text, Book)], postings: [Posting]) -> Archive {
  var archive = Archive { books: [], searches: [], now }
  for (id, book) in books { archive.books.push(ListedBook { id, book: Frozen.of(book) }) }
  for search in postings { post(edit archive, search) }

  archive
}

pub fn post(edit archive: Archive, search: Posting) {
  book =
    archive.books.first_where(listed => listed.id == search.book)?.book else panic("no such book")
  archive.searches.push(Evidence {
    id: "{archive.searches.size}",
    search: Frozen.of(searches.from_posting(search, book)),
    posted_at: archive.now,
    searched_as: book.records,
    book_revision: 1,
    entry: Frozen.of(CatalogueEntry { book, revision: 1 }),
  })
}

pub fn revise(edit archive: Archive, id: Str, book: Book) {
  for edit listed in archive.books {
    if listed.id == id { listed.book = Frozen.of(book) }
  }

  for edit evidence in archive.searches {
    if evidence.search.book == id { evidence.entry = Frozen.of(evidence.entry.revised(book)) }
  }
}
