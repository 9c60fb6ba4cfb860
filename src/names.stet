// When two names that people typed are the same one.
import unicode

// Soft hyphens, zero-width spaces, direction marks and control characters come with pasted text.
// U+001E is Word's fixed hyphen, which shows.
fn is_invisible(c: Char) -> Bool {
  unicode.is_default_ignorable(c)
    or (unicode.category(c) is :control and not c.is_space() and c != '\u{1e}')
}

// Leaves out what a reader can't see, including extra spaces.
pub fn visible(typed: Str) -> Text {
  var shown = ""
  for c in typed.chars {
    if not is_invisible(c) { shown.push_char(c) }
  }

  unicode.words(shown).join(" ")
}

// Word processors swap these marks for the plain ones unasked.
table plain_mark(c: Char) -> Char {
  '\u{2018}' or '\u{2019}' or '\u{2bc}' => '\''
  '\u{1e}' or '\u{2010}'..='\u{2014}'   => '-'
  else                                  => c
}

pub fn with_plain_marks(name: Str) -> Text {
  var plain = ""
  for c in name.chars { plain.push_char(plain_mark(c)) }

  plain
}

const dot_above = '\u{307}'

// Unicode's lower case for İ is an i with a second dot. This takes that off, and returns NFC.
pub fn with_plain_i(lower_case: Str) -> Text {
  var plain = "", is_on_i = false
  for c in unicode.nfd(lower_case).chars {
    if is_on_i and c == dot_above { continue }
    is_on_i = c == 'i' or (is_on_i and sorts_before_dot(c))
    plain.push_char(c)
  }

  unicode.nfc(plain)
}

// NFD puts some accents, such as those below a letter, between it and its dot.
fn sorts_before_dot(c: Char) -> Bool { unicode.nfd("{dot_above}{c}") == "{c}{dot_above}" }

// This is the same for two names that differ only in case, or in how an accent was typed.
pub fn without_case(name: Str) -> Text { with_plain_i(unicode.name_key(name)) }

// Two villages, or two cases, are the same if their names have the same key. The marks come last,
// since folding the case can add one.
pub fn key(name: Str) -> Text { with_plain_marks(without_case(visible(name))) }

expect visible("\u{feff} No\u{ad}wa \u{a0}Wola\u{200b}") == "Nowa Wola"
expect key("Nowa Wola") != key("Nowawola") and key("Łąka") != key("Laka")
