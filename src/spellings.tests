import ./samples { apostrophes, hyphens }

// Whether the two are one spelling, and whether they're one village or case.
fn are_same(a: Str, b: Str) -> (Bool, Bool) {
  (normalize(a) == normalize(b), names.key(a) == names.key(b))
}

test "of all the characters in Unicode's first plane, just the firm's marks stand for one another" {
  marks = each(apostrophes, hyphens).char_list()
  for code in 0..0x1_0000 {
    c = Char.of(u32(code)) else continue
    expect are_same("O{c}Brien", "O{marks[0]}Brien") == (marks.has(c), marks.has(c))
  }
}

test "a mark is the plain one wherever it stands in a name" (before: Text, after: Text) {
  for marks in [apostrophes.char_list(), hyphens.char_list()] {
    for mark in marks {
      expect are_same("{before}{mark}{after}", "{before}{marks[0]}{after}") == (true, true)
    }
  }
}

test "a spelling that was saved with its own marks still matches what was typed" (
  before: Text,
  after: Text,
) {
  for mark in "{apostrophes}{hyphens}".chars {
    typed = "{before}{mark}{after}"
    expect normalize(unicode.nfc(unicode.lower(names.visible(typed)))) == normalize(typed)
  }
}

// The capital of ŉ is ʼN, with U+02BC.
expect names.key("\u{149}") == names.key("\u{2bc}N")
expect are_same("ΟΣ\u{2bc}Α", "ΟΣ'Α") == (true, true)
expect are_same("YILDIZ", "Yıldız") == (false, false)
