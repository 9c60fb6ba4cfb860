import ./samples { apostrophes, hyphens }

// Whether the two are one spelling, and whether they're one village or case.
fn are_same(a: Str, b: Str) -> (Bool, Bool) {
  (normalize(a) == normalize(b), names.key(a) == names.key(b))
}

test "of all the characters in Unicode's first plane, just the firm's marks stand for one another" {
  marks = each(apostrophes, hyphens).char_list()
  for code in 0..0x1_0000 {
    c = Char.of(u32(code)) else continue
    expect are_same("O{c}Brien", "O{marks[0]}Brien") == (marks.has(c), marks.has(c))
  }
}

test "a mark is the plain one wherever it stands in a name" (before: Text, after: Text) {
  for marks in [apostrophes.char_list(), hyphens.char_list()] {
    for mark in marks {
      expect are_same("{before}{mark}{after}", "{before}{marks[0]}{after}") == (true, true)
    }
  }
}

fn first_plane() -> List<Char> {
  List.filled_by(0x1_0000, code => u32(code)).filter_map(Char.of)
}

fn is_control(c: Char) -> Bool { Int(c) < 0x20 or 0x7f <= Int(c) <= 0x9f }

test "of all the characters in Unicode's first plane, just those that can't be seen are left out" {
  for c in first_plane() {
    is_unseen =
      unicode.is_default_ignorable(c) or (is_control(c) and not c.is_space() and c != '\u{1e}')
    expect are_same("No{c}wak", "Nowak") == (is_unseen, is_unseen)
    expect are_same("van{c}Dyk", "van Dyk") == (c.is_space(), c.is_space())
    expect (Typed.of("{c}") is none) == (is_unseen or c.is_space())
  }
}

test "every capital in Unicode's first plane is its small letter, however its accents were typed" {
  for c in first_plane() {
    for typed in ["{c}", unicode.nfd("{c}")] {
      expect are_same("A{typed}a", "a{unicode.lower_char(c)}a") == (true, true)
    }
  }
}

test "İ is i, whatever other accent it has" {
  for c in first_plane() {
    for typed in [unicode.nfc("İ{c}"), unicode.nfd("İ{c}")] {
      expect are_same(typed, "i{c}") == (true, true)
    }
  }
}

// The capital of ŉ is ʼN, with U+02BC.
expect names.key("\u{149}") == names.key("\u{2bc}N")
expect are_same("ΟΣ\u{2bc}Α", "ΟΣ'Α") == (true, true)
expect are_same("YILDIZ", "Yıldız") == (false, false)

// Only the dot of an İ goes.
expect [
  ("ż", "z"),
  ("ı\u{307}", "i"),
  ("í\u{307}", "í"),
  ("ia\u{307}", "ia"),
  ("j\u{307}", "j"),
].all(((dotted, plain)) => are_same(dotted, plain) == (false, false))
