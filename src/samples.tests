// Short ways for tests to write the domain's values.
import ./catalogue { Book, BookKind, Span }
import ./questions { AskedVillages, Draft }
import ./searches { Posting }
import ./spellings { TypedList }
import ./years { Year, Years }

pub fn span(village: Str, from: Year, to: Year) -> Span {
  Span { village, years: Years { from, to } }
}

pub fn births(kind: BookKind, covers: List<Span>) -> Book {
  Book { title: "Births", records: :births, kind, covers }
}

// A search of two hours that found nothing.
pub fn posting(book: Str, from: Year, to: Year, spellings: TypedList) -> Posting {
  Posting {
    case: "Nowak estate",
    book,
    years: Years { from, to },
    spellings,
    hours: 2,
    result: :nothing_found,
  }
}

// A question about a birth.
pub fn draft(villages: AskedVillages, from: Year, to: Year, spellings: TypedList) -> Draft {
  Draft {
    case: "Nowak estate",
    subject: "Jan's siblings",
    records: :births,
    villages,
    years: Years { from, to },
    spellings,
  }
}
