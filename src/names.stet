// When two names that people typed are the same one. That depends on what they name:
//
//   Comparison      What it's for                        Groß and   O’Hara and   İzmit and
//                                                        GROSS      O'Hara       İZMİT
//   `normalize`     spellings and series                 differ     same         same
//   `key`           villages and cases                   same       same         same
//   `without_case`  a twin village keeping its own name  same       differ       same
//   `twin_key`      telling twin villages apart          same       differ       differ
//
// The first two ignore what can't be seen, and how an apostrophe or a hyphen was typed. They differ
// because a search for Gross mustn't rule out Groß, while one village mustn't be added twice.
//
// The last two are only for twins, which are villages with one `key` that an older release let in
// (`catalogue.may_have_name`). They have to see the differences that `key` ignores.
import unicode

// A spelling or a series, as someone typed it.
pub type Typed = Text
  where not visible(it).is_empty() and it.char_count() <= 100, "must have 1 to 100 characters"

pub type TypedList = List<Typed> where 1 <= it.size <= 20, "must have 1 to 20 entries"

// A spelling of a surname, as `normalize` returns it.
pub type Spelling = Text

// ## The comparisons

// Spellings and series are saved and shown in this form, so a change here needs new versions of
// Book, Search and Question (old_layouts.stet).
pub fn normalize(typed: Str) -> Text {
  with_plain_i(unicode.lower(with_plain_marks(visible(typed))))
}

pub fn normalize_all(typed: [Text]) -> List<Text> {
  claim every name in typed { result.has(normalize(name)) }
  claim every name in result {
    any original in typed { normalize(original) == name }
  }

  var normalized = List<Text>()
  for name in typed { normalized.push_unique(normalize(name)) }

  normalized
}

// Villages and cases are saved and shown as they were typed, and only indexed by this. The marks
// come last, since folding the case can add one.
pub fn key(name: Str) -> Text { with_plain_marks(without_case(visible(name))) }

// This ignores only case, spaces at either end, and how an accent was typed.
pub fn without_case(name: Str) -> Text { with_plain_i(unicode.name_key(name)) }

// The same, but İ isn't a capital of i. So it tells apart even twins that differ only in case.
pub fn twin_key(name: Str) -> Text { unicode.name_key(name) }

// ## Their steps

// Soft hyphens, zero-width spaces, direction marks and control characters come with pasted text.
// U+001E is Word's fixed hyphen, which shows.
fn is_invisible(c: Char) -> Bool {
  unicode.is_default_ignorable(c)
    or (unicode.category(c) is :control and not c.is_space() and c != '\u{1e}')
}

// Leaves out what a reader can't see, including extra spaces.
pub fn visible(typed: Str) -> Text {
  var shown = ""
  for c in typed.chars {
    if not is_invisible(c) { shown.push_char(c) }
  }

  unicode.words(shown).join(" ")
}

// Word processors swap these marks for the plain ones unasked.
table plain_mark(c: Char) -> Char {
  '\u{2018}' or '\u{2019}' or '\u{2bc}' => '\''
  '\u{1e}' or '\u{2010}'..='\u{2014}'   => '-'
  else                                  => c
}

fn with_plain_marks(name: Str) -> Text {
  var plain = ""
  for c in name.chars { plain.push_char(plain_mark(c)) }

  plain
}

const dot_above = '\u{307}'

// Unicode's lower case for İ is an i with a second dot. This takes that off, and returns NFC.
fn with_plain_i(lower_case: Str) -> Text {
  var plain = "", is_on_i = false
  for c in unicode.nfd(lower_case).chars {
    if is_on_i and c == dot_above { continue }
    is_on_i = c == 'i' or (is_on_i and sorts_before_dot(c))
    plain.push_char(c)
  }

  unicode.nfc(plain)
}

// NFD puts some accents, such as those below a letter, between it and its dot.
fn sorts_before_dot(c: Char) -> Bool { unicode.nfd("{dot_above}{c}") == "{c}{dot_above}" }
