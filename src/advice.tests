import ./samples { archive_of, births, post, posting, question, span }

fn shelf() -> Archive {
  archive_of(
    [
      ("early", births(:register, [span("wola", 1800, 1829)])),
      ("long", births(:register, [span("wola", 1810, 1849)])),
      ("index of long", births(:complete_index, [span("wola", 1810, 1849)])),
      ("late", births(:register, [span("wola", 1850, 1864)])),
      ("card file", births(:incomplete_index, [span("wola", 1800, 1899)])),
    ],
    [],
  )
}

fn plan(
  archive: Archive,
  limit: Int = 10,
  series: questions.Distinct? = none,
  registers_only: Bool = false,
) -> Text {
  asked = Question { ..question(["wola"], 1800, 1899, ["Nowak", "Novak"]), series, registers_only }
  choices = choose(asked, archive, limit)
  choices.map(choice => "{choice.listed.id} {choice.size()}").join(", ")
}

test "each book is ranked by what the ones before it leave" {
  expect plan(shelf()) == "long 80, late 30, early 20"
  expect plan(shelf(), limit: 1) == "long 80"
}

test "a book is recommended only for the spellings and years that are still open" {
  var archive = shelf()
  post(edit archive, posting("index of long", 1810, 1849, ["Nowak"]))
  post(edit archive, posting("card file", 1800, 1899, ["Nowak", "Novak"]))
  expect plan(archive) == "early 40, late 30, long 20"

  for book in ["early", "long", "late"] {
    post(edit archive, posting(book, 1800, 1899, ["Nowak", "Novak"]))
  }

  expect plan(archive) == ""
}

test "a book closes what's open in its own series, whatever the others do" {
  var archive = archive_of(
    [
      ("unnamed", births(:register, [span("wola", 1800, 1819)])),
      ("church", Book { ..births(:register, [span("wola", 1800, 1839)]), series: "catholic" }),
      ("copy", Book { ..births(:register, [span("wola", 1800, 1844)]), series: "catholic" }),
      ("synagogue", Book { ..births(:register, [span("wola", 1800, 1819)]), series: "jewish" }),
    ],
    [],
  )
  expect plan(archive) == "copy 90, unnamed 40, synagogue 40"
  expect plan(archive, limit: 2) == "copy 90, unnamed 40"
  expect plan(archive, series: ["jewish", "civil"]) == "synagogue 40"

  post(edit archive, posting("church", 1800, 1899, ["Nowak", "Novak"]))
  expect plan(archive) == "unnamed 40, synagogue 40, copy 10"
}

test "with registers_only, the plan has only registers, even where an index has been searched" {
  var archive = archive_of(
    [
      ("index", births(:complete_index, [span("wola", 1800, 1899)])),
      ("early", births(:register, [span("wola", 1800, 1809)])),
      ("late", births(:register, [span("wola", 1805, 1839)])),
    ],
    [],
  )
  expect plan(archive) == "index 200"
  expect plan(archive, registers_only: true) == "late 70, early 10"

  post(edit archive, posting("index", 1800, 1899, ["Nowak", "Novak"]))
  expect plan(archive) == ""
  expect plan(archive, registers_only: true) == "late 70, early 10"
}
