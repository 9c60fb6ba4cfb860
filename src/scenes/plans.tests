// The books to search next.
import server/scenarios
import ../samples { births, draft, posting, span }
import ./helpers {
  add_book, add_search, add_village, add_wola, ask, log_in, plan_rows, with_server,
}

with scenarios

test "a book is recommended until its ground is covered" {
  with_server(() => {
    admin = log_in("admin")
    (wola, book) = add_wola(admin)
    path = "{ask(admin, draft([wola], 1890, 1909, ["Nowak"]))}/recommendations"
    _ = add_search(admin, posting(book, 1892, 1897, ["Nowak"]))

    advice = admin.get(path)
    expect advice.text_at("books.0.book") == book and advice.int_at("books.0.closes") == 4
    expect advice.json_at("books.0.series") == "null"
    expect advice.json_at("books.0.ground.0.years")
      == `[{"from":1890,"to":1891},{"from":1898,"to":1899}]`

    _ = add_search(admin, posting(book, 1890, 1899, ["Nowak"]))
    expect admin.get(path).json_at("books") == "[]"
  })
}

test "a plan has ten books unless it's given a limit, and the older book wins a tie" {
  with_server(() => {
    admin = log_in("admin")
    wola = add_village(admin, "Wola")
    var rows = List<Text>()
    for year in reverse 1850..1862 {
      rows.push("{add_book(admin, births(:register, [span(wola, year, year)]))} (null) closes 1")
    }

    path = ask(admin, draft([wola], 1850, 1861, ["Nowak"]))
    expect plan_rows(admin, path) == rows[..10]
    expect plan_rows(admin, path, "?limit=100") == rows
    for limit in [0, 101] {
      expect admin.get("{path}/recommendations?limit={limit}").status() == 400
    }
  })
}
