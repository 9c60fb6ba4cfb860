// When two names that people typed are the same one.
import unicode

// Leaves out what a reader can't see: extra spaces, and the soft hyphens, zero-width spaces and
// direction marks that come with pasted text.
pub fn visible(typed: Str) -> Text {
  var shown = ""
  for c in typed.chars {
    if not unicode.is_default_ignorable(c) { shown.push_char(c) }
  }

  unicode.words(shown).join(" ")
}

// Word processors swap these marks for the plain ones unasked.
table plain_mark(c: Char) -> Char {
  '\u{2018}' or '\u{2019}' or '\u{2bc}' => '\''
  '\u{2010}'..='\u{2014}'               => '-'
  else                                  => c
}

pub fn with_plain_marks(name: Str) -> Text {
  var plain = ""
  for c in name.chars { plain.push_char(plain_mark(c)) }

  plain
}

// Two villages, or two cases, are the same if their names have the same key. The marks come last,
// since folding the case can add one.
pub fn key(name: Str) -> Text { with_plain_marks(unicode.name_key(visible(name))) }

expect visible("\u{feff} No\u{ad}wa \u{a0}Wola\u{200b}") == "Nowa Wola"
expect key("Nowa Wola") != key("Nowawola") and key("Łąka") != key("Laka")
