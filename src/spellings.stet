// When two spellings of a surname are the same one.
import unicode
import ./names

// A spelling as someone typed it.
pub type Typed = Text
  where not names.visible(it).is_empty() and it.char_count() <= 100, "must have 1 to 100 characters"

pub type TypedList = List<Typed> where 1 <= it.size <= 20, "must have 1 to 20 entries"

// A spelling as `normalize` returns it.
pub type Spelling = Text

// Case, what can't be seen and the way that an accent, an apostrophe or a hyphen was typed make no
// difference. Any other does. Spellings are saved in this form, so a change here needs new versions
// of Book, Search and Question.
//
// This doesn't use `names.key`, under which a search for Gross would rule out Groß.
pub fn normalize(typed: Str) -> Spelling {
  names.with_plain_i(unicode.lower(names.with_plain_marks(names.visible(typed))))
}

pub fn normalize_all(typed: [Text]) -> List<Spelling> {
  claim every spelling in typed { result.has(normalize(spelling)) }
  claim every spelling in result {
    any original in typed { normalize(original) == spelling }
  }

  var spellings = List<Spelling>()
  for spelling in typed { spellings.push_unique(normalize(spelling)) }

  spellings
}

expect normalize_all(["Müller", " MÜLLER ", "Mu\u{308}ller", "Muller"]) == ["müller", "muller"]
expect normalize_all(["Groß", "Gross", "GROSS"]) == ["groß", "gross"]
expect normalize_all(["van Dyk", "Van \u{a0}Dyk", "Vandyk"]) == ["van dyk", "vandyk"]
