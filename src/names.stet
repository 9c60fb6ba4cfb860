// When two names that people typed are the same one.
import unicode

// Leaves out what a reader can't see: extra spaces, and the soft hyphens, zero-width spaces and
// direction marks that come with pasted text.
pub fn visible(typed: Str) -> Text {
  var shown = ""
  for c in typed.chars {
    if not unicode.is_default_ignorable(c) { shown.push_char(c) }
  }

  unicode.words(shown).join(" ")
}

// Two villages, or two cases, are the same if their names have the same key.
pub fn key(name: Str) -> Text { unicode.name_key(visible(name)) }

expect visible("\u{feff} No\u{ad}wa \u{a0}Wola\u{200b}") == "Nowa Wola"
expect key("Nowa Wola") != key("Nowawola") and key("Łąka") != key("Laka")
