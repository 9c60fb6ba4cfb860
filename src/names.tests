import ./samples { apostrophes, first_plane, hyphens, is_unseen }

// Whether the two are one spelling, and whether they're one village or case.
fn are_same(a: Str, b: Str) -> (Bool, Bool) { (normalize(a) == normalize(b), key(a) == key(b)) }

fn comparisons(a: Str, b: Str) -> List<Bool> {
  [
    normalize(a) == normalize(b),
    key(a) == key(b),
    without_case(a) == without_case(b),
    twin_key(a) == twin_key(b),
  ]
}

test "the four comparisons differ as the table in names.stet says" {
  expect comparisons("Groß", "GROSS") == [false, true, true, true]
  expect comparisons("O’Hara", "O'Hara") == [true, true, false, false]
  expect comparisons("İzmit", "İZMİT") == [true, true, true, false]
}

expect normalize_all(["Müller", " MÜLLER ", "Mu\u{308}ller", "Muller"]) == ["müller", "muller"]
expect normalize_all(["Groß", "Gross", "GROSS"]) == ["groß", "gross"]
expect normalize_all(["van Dyk", "Van \u{a0}Dyk", "Vandyk"]) == ["van dyk", "vandyk"]
expect visible("\u{feff} No\u{ad}wa \u{a0}Wola\u{200b}") == "Nowa Wola"
expect key("Nowa Wola") != key("Nowawola") and key("Łąka") != key("Laka")

test "of all the characters in Unicode's first plane, just the firm's marks stand for one another" {
  marks = each(apostrophes, hyphens).char_list()
  for c in first_plane() {
    expect are_same("O{c}Brien", "O{marks[0]}Brien") == (marks.has(c), marks.has(c))
  }
}

test "a mark is the plain one wherever it stands in a name" (before: Text, after: Text) {
  for marks in [apostrophes.char_list(), hyphens.char_list()] {
    for mark in marks {
      expect are_same("{before}{mark}{after}", "{before}{marks[0]}{after}") == (true, true)
    }
  }
}

test "of all the characters in Unicode's first plane, just those that can't be seen are left out" {
  for c in first_plane() {
    expect are_same("No{c}wak", "Nowak") == (is_unseen(c), is_unseen(c))
    expect are_same("van{c}Dyk", "van Dyk") == (c.is_space(), c.is_space())
    expect (Typed.of("{c}") is none) == (is_unseen(c) or c.is_space())
  }
}

test "every capital in Unicode's first plane is its small letter, however its accents were typed" {
  for c in first_plane() {
    for typed in ["{c}", unicode.nfd("{c}")] {
      expect are_same("A{typed}a", "a{unicode.lower_char(c)}a") == (true, true)
    }
  }
}

test "İ is i, whatever other accent it has" {
  for c in first_plane() {
    for typed in [unicode.nfc("İ{c}"), unicode.nfd("İ{c}")] {
      expect are_same(typed, "i{c}") == (true, true)
    }
  }
}

// The capital of ŉ is ʼN, with U+02BC.
expect key("\u{149}") == key("\u{2bc}N")
expect are_same("ΟΣ\u{2bc}Α", "ΟΣ'Α") == (true, true)
expect are_same("YILDIZ", "Yıldız") == (false, false)

// Only the dot of an İ goes.
expect [
  ("ż", "z"),
  ("ı\u{307}", "i"),
  ("í\u{307}", "í"),
  ("ia\u{307}", "ia"),
  ("j\u{307}", "j"),
].all(((dotted, plain)) => are_same(dotted, plain) == (false, false))
