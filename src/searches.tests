import ./samples { parish_book, posting, span }

fn post(outcome: Outcome, finds: Finds) -> Search {
  from_posting(
    Posting { ..posting("b", 1840, 1950, ["Nowak"]), result: outcome, finds },
    parish_book(),
  )
}

test "a search's ground follows the boundary, and leaves out the lost volume" {
  expect post(:nothing_found, []).ground == [
    span("wola", 1840, 1859),
    span("wola", 1870, 1899),
    span("lipa", 1851, 1859),
    span("lipa", 1870, 1899),
  ]
}

test "nobody can search years that the book doesn't hold" {
  (from, to) = each((1860, 1869), (1900, 1910))
  expect from_posting(posting("b", from, to, ["Nowak"]), parish_book()) fails :nothing_to_read
}

test "the finds have to agree with the result" {
  find = Find { village: "wola", year: 1840, spelling: "NOWAK" }
  expect post(each(:found, :inconclusive), [find]).finds[0].spelling == "nowak"
  expect post(:found, []) fails :finds_contradict_result
  expect post(:nothing_found, [find]) fails :finds_contradict_result
}

test "a find has to be inside the search" {
  (village, year, spelling) = each(
    ("lipa", 1850, "Nowak"),
    ("wola", 1839, "Nowak"),
    ("wola", 1860, "Nowak"),
    ("wola", 1840, "Novak"),
  )
  expect post(:found, [Find { village, year, spelling }]) fails :find_outside_search
}
