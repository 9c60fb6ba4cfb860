// Cataloguing books. edits.tests has what an edit does, and series.tests has their series.
import json
import server/scenarios
import ../samples { births, span }
import ../years { Years }
import ./helpers { add_book, add_village, hire, log_in, register_of, revise_book, with_server }

with scenarios

test "a librarian records a boundary change and a lost volume" {
  with_server(() => {
    (lee, ann) = (hire("lee", "librarian"), hire("ann", "researcher"))
    (wola, lipa) = (add_village(lee, "Wola"), add_village(lee, "Lipa"))
    var book = register_of(wola)
    id = add_book(lee, book)
    expect ann.post("/books", json.encode(book)).status() == 403
    expect ann.get("/books?village={lipa}").int_at("items.size") == 0

    book.covers += [span(lipa, 1800, 1820), span(lipa, 1851, 1899)]
    book.lost = [Years { from: 1860, to: 1869 }]
    expect revise_book(ann, id, 1, book).status() == 403
    expect revise_book(lee, id, 1, book).int_at("revision") == 2
    expect ann.get("/books?village={lipa}").int_at("items.size") == 1
    expect ann.get("/books/{id}").int_at("lost.0.to") == 1869
  })
}

test "a book that makes no sense is refused" {
  with_server(() => {
    admin = log_in("admin")
    wola = add_village(admin, "Wola")
    book = json.encode(births(:register, [span(wola, 1800, 1850), span(wola, 1851, 1899)]))
    for (good, bad) in [
      ("1851", "1850"),
      ("1899", "1849"),
      ("1800", "180"),
      ("register", "index"),
    ] {
      expect admin.post("/books", book.replace(good, bad)).status() == 400
    }

    expect admin.post("/books", book.replace(`"kind":"register",`, "")).status() == 400
    expect admin.post("/books", book.replace(wola, "nowhere")).text_at("error") == "unknown_village"
    expect admin.post("/books", book).status() == 201
  })
}
