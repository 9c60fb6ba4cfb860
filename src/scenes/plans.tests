// The books to search next.
import server/scenarios
import ../samples { draft, posting }
import ./helpers { add_search, add_wola, ask, log_in, with_server }

with scenarios

test "a book is recommended until its ground is covered" {
  with_server(() => {
    admin = log_in("admin")
    (wola, book) = add_wola(admin)
    path = "{ask(admin, draft([wola], 1890, 1909, ["Nowak"]))}/recommendations"
    _ = add_search(admin, posting(book, 1892, 1897, ["Nowak"]))

    advice = admin.get(path)
    expect advice.text_at("books.0.book") == book and advice.int_at("books.0.closes") == 4
    expect advice.json_at("books.0.series") == "null"
    expect advice.json_at("books.0.ground.0.years")
      == `[{"from":1890,"to":1891},{"from":1898,"to":1899}]`

    _ = add_search(admin, posting(book, 1890, 1899, ["Nowak"]))
    expect admin.get(path).json_at("books") == "[]"
  })
}
