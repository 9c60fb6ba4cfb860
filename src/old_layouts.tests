// scenes/old_stores.tests starts the server on whole stores that have these layouts.
import ./names
import ./samples { apostrophes, hyphens, parish_book, posting, question }
import ./searches { Posting }

test "a spelling that was saved with its own marks still matches what was typed" (
  before: Text,
  after: Text,
) {
  for mark in "{apostrophes}{hyphens}".chars {
    typed = "{before}{mark}{after}"
    expect normalize(unicode.nfc(unicode.lower(names.visible(typed)))) == normalize(typed)
  }
}

test "a spelling that was saved with its İ and its control characters still matches what was typed" {
  pieces = ["", "İ", "I", "\u{307}", "\u{323}", "\u{1f}", "\u{0}", "\u{1e}", " ", "Α", "Σ"]
  for a in pieces {
    for b in pieces {
      for c in pieces {
        typed = "Α{a}{b}{c}"
        saved = unicode.nfc(unicode.lower(unicode.words(typed).join(" ")))
        expect upgrade_spelling(saved) == normalize(typed)
          and normalize(normalize(typed)) == normalize(typed)
      }
    }
  }
}

// Sigmas that were typed as small letters are kept.
expect upgrade_spellings(["βασ\u{1f}σος", "νικοσ\u{0}"]) == ["βασσος", "νικοσ"]

fn filed(sent: Posting) -> Search { searches.from_posting(sent, parish_book()) }

test "a search that's on file loses its spellings' invisible characters, and nothing else" {
  find = Find { village: "wola", year: 1840, spelling: "Nowak", entry: "Anna" }
  search = filed(Posting { ..posting("b", 1840, 1950, ["Nowak"]), result: :found, finds: [find] })
  saved = SearchV1 {
    case: search.case,
    book: search.book,
    book_kind: search.book_kind,
    book_records: search.book_records,
    years: search.years,
    ground: search.ground,
    spellings: ["no\u{ad}wak", "nowak\u{200b}"],
    hours: search.hours,
    result: search.result,
    finds: [Find { ..find, spelling: "no\u{ad}wak" }],
    notes: search.notes,
  }

  expect SearchV3.upgrade(SearchV2.upgrade(saved)).upgraded() == search
}

test "a search that's on file gets plain marks in its spellings, and nothing else" {
  find = Find { village: "wola", year: 1840, spelling: "O'Brien", entry: "Anna O’Brien" }
  sent = Posting {
    ..posting("b", 1840, 1950, ["O'Brien", "Nowak-Kowal"]),
    case: "O’Brien estate",
    result: :found,
    finds: [find],
    notes: "folios 3–9",
  }

  search = filed(sent)
  saved = SearchV2 {
    case: search.case,
    book: search.book,
    book_kind: search.book_kind,
    book_records: search.book_records,
    years: search.years,
    ground: search.ground,
    spellings: ["o’brien", "nowak–kowal", "o'brien"],
    hours: search.hours,
    result: search.result,
    finds: [Find { ..find, spelling: "o’brien" }],
    notes: search.notes,
  }

  expect SearchV3.upgrade(saved).upgraded() == search
}

test "a question that's on file loses its spellings' invisible characters, and nothing else" {
  asked = question(["wola"], 1800, 1809, ["Nowak", "Novak"])
  saved = QuestionV1 {
    case: asked.case,
    subject: asked.subject,
    records: asked.records,
    villages: asked.villages,
    years: asked.years,
    spellings: ["no\u{ad}wak", "novak", "nowak"],
  }

  expect QuestionV3.upgrade(QuestionV2.upgrade(saved)).upgraded() == asked
}

test "a question that's on file gets plain marks in its spellings, and nothing else" {
  asked = Question {
    ..question(["wola"], 1800, 1809, ["O'Brien", "Nowak-Kowal"]),
    case: "O’Brien estate",
  }

  saved = QuestionV2 {
    case: asked.case,
    subject: asked.subject,
    records: asked.records,
    villages: asked.villages,
    years: asked.years,
    spellings: ["o’brien", "nowak–kowal", "o'brien"],
  }

  expect QuestionV3.upgrade(saved).upgraded() == asked
}
