// A researcher's search of one book.
import json { Json }
import server/store
import ./catalogue {
  Book, BookId, BookKind, Name, Notes, RecordType, Span, VillageId, spans_include,
}
import ./meaning
import ./names { Spelling, normalize }
import ./years { Year, Years }
import ./old_layouts

pub type SearchId = Text

pub type Hours = Decimal(2)
pub type HoursSpent = Hours where 0 < it <= 10_000

// The first two say that every year was read for every spelling. A search is inconclusive if it was
// broken off, or the pages couldn't be read.
pub type Outcome = nothing_found | found | inconclusive

// An entry that the researcher found.
pub data Find is Json { village: VillageId, year: Year, spelling: Spelling, entry: Notes = "" }
pub type Finds = List<Find> where it.size <= 500, "must have at most 500 entries"

pub type ReadVillages = List<VillageId> where 1 <= it.size <= 500, "must have 1 to 500 entries"

// What a researcher sends.
pub data Posting {
  case: Name,
  book: BookId,
  villages: ReadVillages? = none,  // If it names none, all of the book's were read.
  years: Years,
  spellings: names.TypedList,
  hours: HoursSpent,
  result: Outcome,
  finds: Finds = [],
  notes: Notes = "",
}

pub Posting is Json

// `book_kind`, `book_records` and `ground` record the book as it was when the search was posted. So
// if a lost volume turns up, or an index is completed, an older search gets no credit for it.
pub data Search {
  case: Name,
  book: BookId,
  book_kind: BookKind,
  book_records: RecordType? = none,  // none if it was posted before this field was added
  years: Years,
  ground: List<Span>,
  spellings: List<Spelling>,
  hours: HoursSpent,
  result: Outcome,
  finds: List<Find>,
  notes: Notes,
}

pub Search is Json

pub Search is store.Row {
  version = 4
  fn upgrade(take old: old_layouts.SearchV3) -> Search { old.upgraded() }
}

pub type Refusal = nothing_to_read | finds_contradict_result | find_outside_search

// Whether the researcher says that they read this village and year, and the book holds it.
spec fn was_read(posting: Posting, book: Book, village: Str, year: Int) -> Bool {
  (posting.villages is none or (posting.villages is some(named) and named.has(village)))
    and posting.years.from <= year <= posting.years.to
    and meaning.holds(book, village, year)
}

spec fn has_pages_to_read(posting: Posting, book: Book) -> Bool {
  any village: VillageId {
    any year: Year { was_read(posting, book, village, year) }
  }
}

pub fn from_posting(posting: Posting, book: Book) -> Search {
  // **Only what was there to read.** A search is credited with just the villages and years that the
  // researcher named, as far as the book then held them.
  claim if succeeds {
    every village: VillageId {
      every year: Year {
        meaning.lists(result.ground, village, year) == was_read(posting, book, village, year)
      }
    }
  }

  // **A village that's left out is never ruled out,** since a search only settles its ground.
  claim if succeeds and posting.villages is some(named) {
    every span in result.ground { named.has(span.village) }
  }

  claim if succeeds {
    result.book == posting.book
      and result.book_kind == book.kind
      and result.book_records == book.records
  }

  // **Just what was posted.** No spelling or find is added, dropped or changed.
  claim if succeeds {
    result.case == posting.case
      and result.years == posting.years
      and result.hours == posting.hours
      and result.result == posting.result
      and result.notes == posting.notes
  }

  claim if succeeds {
    every typed in posting.spellings { result.spellings.has(normalize(typed)) }
      and every spelling in result.spellings {
        any typed in posting.spellings { normalize(typed) == spelling }
      }
  }

  claim if succeeds {
    result.finds.size == posting.finds.size and every at, posted in posting.finds {
      kept = result.finds[at]
      kept.village == posted.village
        and kept.year == posted.year
        and kept.spelling == normalize(posted.spelling)
        and kept.entry == posted.entry
    }
  }

  // **A search is accepted exactly when it could have happened.**
  claim succeeds
    == (has_pages_to_read(posting, book)
      and (posting.result is not :nothing_found or posting.finds.size == 0)
      and (posting.result is not :found or posting.finds.size > 0)
      and every find in posting.finds {
        was_read(posting, book, find.village, find.year)
          and any typed in posting.spellings { normalize(typed) == normalize(find.spelling) }
      })

  search = Search {
    case: posting.case,
    book: posting.book,
    book_kind: book.kind,
    book_records: book.records,
    years: posting.years,
    ground: posting.ground_in(book),
    spellings: names.normalize_all(posting.spellings),
    hours: posting.hours,
    result: posting.result,
    finds: posting.finds.map(find => Find { ..find, spelling: normalize(find.spelling) }),
    notes: posting.notes,
  }

  spec ground = search.ground
  prove if ground.size > 0 {
    meaning.lists(ground, ground[0].village, ground[0].years.from)
  }

  if search.refusal() is some(reason) { fail reason }
  search
}

fn Posting.ground_in(self, book: Book) -> List<Span> {
  ground = book.ground_in(@years)
  named = Set.of(@villages else return ground)
  ground.filter(span => named.has(span.village))
}

fn Search.refusal(self) -> Refusal? {
  claim (result is none)
    == (@ground.size > 0
      and (@result is not :nothing_found or @finds.size == 0)
      and (@result is not :found or @finds.size > 0)
      and every find in @finds {
        meaning.read_for(self, find.village, find.year, find.spelling)
      })

  if @ground.is_empty() { return :nothing_to_read }
  if not is_consistent(@result, has_finds: not @finds.is_empty()) {
    return :finds_contradict_result
  }

  are_finds_inside = @finds.all(find => {
    @spellings.has(find.spelling) and spans_include(@ground, find.village, find.year)
  })

  if are_finds_inside { none } else { :find_outside_search }
}

table is_consistent(outcome: Outcome, has_finds: Bool) -> Bool {
  :nothing_found | true  => false
  :found         | false => false
  _              | _     => true
}
