// Names that are typed in more than one way. old_stores.tests has those that were already on file.
import json
import unicode
import server/scenarios
import ../questions { Draft }
import ../samples { draft, first_plane, is_unseen, posting }
import ../searches { Posting }
import ./helpers {
  add_book, add_search, add_village, add_wola, ask, ask_fifties, expect_found, found_in_1855,
  log_in, read_fifties, register_of, revise_book, stretches, with_server,
}

with scenarios

// Ways to type "Nowa Wola" that look the same, with each space and each invisible character in
// Unicode's first plane.
fn look_alikes() -> List<Text> {
  var names = List<Text>()
  for c in first_plane() {
    if c.is_space() { names += ["Nowa{c}Wola", "{c}NOWA {c}WOLA{c}"] }
    if is_unseen(c) { names += ["No{c}wa Wola", "{c} NOWA {c} WOLA{c}"] }
  }

  names
}

test "wherever names are matched, those that look the same are the same" {
  with_server(() => {
    admin = log_in("admin")
    (wola, book) = add_wola(admin)
    _ = add_village(admin, "Nowa Wola")
    _ = add_search(admin, Posting { ..posting(book, 1800, 1809, ["Nowak"]), case: "Nowa Wola" })
    _ = ask(admin, Draft { ..draft([wola], 1800, 1809, ["Nowak"]), case: "Nowa Wola" })

    for name in look_alikes() {
      expect admin.post("/villages", json.object().put("name", name).finish()).status() == 409
      for list in ["searches", "questions"] {
        expect admin.get("/{list}?case={name.percent_encode()}").int_at("items.size") == 1
      }

      asked = admin.post("/questions", json.encode(draft([wola], 1800, 1809, [name, "Nowa Wola"])))
      expect asked.json_at("spellings") == `["nowa wola"]`
    }
  })
}

// ## Spellings

test "a find counts though its spelling was pasted with a character that doesn't show" {
  with_server(() => {
    admin = log_in("admin")
    (wola, book) = add_wola(admin)
    pasted: Text = each("Nowak\u{200b}", "No\u{ad}wak", "\u{200e}Nowak", "\u{feff} Nowak")
    _ = read_fifties(admin, book)
    _ = add_search(admin, found_in_1855(book, wola, pasted))

    report = admin.get("{ask_fifties(admin, wola)}/coverage")
    expect report.int_at("totals.ruled_out") == 9 and report.int_at("finds.0.year") == 1855

    both = ask(admin, draft([wola], 1850, 1859, ["Nowak", pasted]))
    expect admin.get("{both}/coverage").int_at("totals.combinations") == 10
  })
}

test "a find counts whichever apostrophe was typed, but not without one" {
  with_server(() => {
    admin = log_in("admin")
    (wola, book) = add_wola(admin)
    _ = add_search(admin, found_in_1855(book, wola, "O’Brien"))

    _ = read_fifties(admin, book, "O'Brien")
    expect_found(admin, ask(admin, draft([wola], 1850, 1859, ["O'Brien"])), "o'brien")
    expect_found(admin, ask(admin, draft([wola], 1850, 1859, ["O’Brien"])), "o'brien")
    expect_found(admin, ask(admin, draft([wola], 1850, 1859, ["O’Brien", "O'Brien"])), "o'brien")

    another = ask(admin, draft([wola], 1850, 1859, [each("OBrien", "O Brien")]))
    expect stretches(admin, another) == ["1850-1859 open (null open)"]
  })
}

test "a find counts however its İ was typed, and whatever control characters came with it" {
  with_server(() => {
    admin = log_in("admin")
    (wola, book) = add_wola(admin)
    (odd, plain): (Text, Text) = each(
      ("ÇELİK", "Çelik"),
      ("I\u{307}nan", "inan"),
      ("No\u{1f}wak", "Nowak"),
      ("No\u{0}wak", "Nowak"),
      ("Nowak\u{1e}Kos", "Nowak-Kos"),
      ("van\tDyk", "van Dyk"),
    )
    _ = add_search(admin, found_in_1855(book, wola, odd))

    _ = read_fifties(admin, book, plain)
    expect_found(admin, ask(admin, draft([wola], 1850, 1859, [plain])), unicode.lower(plain))
    expect_found(admin, ask(admin, draft([wola], 1850, 1859, [odd, plain])), unicode.lower(plain))
  })
}

test "YILDIZ isn't Yıldız, and a control character alone is no spelling" {
  with_server(() => {
    admin = log_in("admin")
    question = draft([add_village(admin, "Wola")], 1850, 1859, ["YILDIZ", "Yıldız"])
    expect admin.get(ask(admin, question)).json_at("spellings") == `["yildiz","yıldız"]`
    expect admin.post("/questions", json.encode(question).replace("YILDIZ", `\u001f`)).status()
      == 400
  })
}

test "a series of many İ can be sent back as it's shown" {
  with_server(() => {
    admin = log_in("admin")
    wola = add_village(admin, "Wola")
    id = add_book(admin, register_of(wola, "İ".repeat(51)))
    shown = admin.get("/books/{id}").text_at("series")
    expect revise_book(admin, id, 1, register_of(wola, shown)).status() == 200
    expect shown == "i".repeat(51)
  })
}

// ## Villages and cases

test "a village can't be added again under a name that looks the same" {
  with_server(() => {
    admin = log_in("admin")
    (wola, lipa) = (add_village(admin, "Nowa Wola"), add_village(admin, "Lipa"))
    name = each("Nowa  Wola", "Nowa\u{a0}Wola", "Nowa Wola\u{200b}")
    form = json.object().put("name", name).finish()
    expect admin.post("/villages", form).status() == 409
    expect admin.put("/villages/{lipa}", form).status() == 409
    expect admin.put("/villages/{wola}", form).status() == 200
  })
}

test "a village or a case is the same with another apostrophe or hyphen" {
  with_server(() => {
    admin = log_in("admin")
    (plain, typeset) = each(("St John's", "St John’s"), ("Bielsko-Biała", "Bielsko–Biała"))
    book = add_book(admin, register_of(add_village(admin, plain)))
    twin = admin.post("/villages", json.object().put("name", typeset).finish())
    expect twin.status() == 409 and twin.text_at("error") == "name_taken"

    _ = add_search(admin, Posting {
      ..posting(book, 1850, 1859, ["Nowak"]),
      case: "O’Brien estate",
    })

    listed = admin.get("/searches?case={"O'Brien estate".percent_encode()}")
    expect listed.text_at("items.0.case") == "O’Brien estate"
  })
}

test "a village can't be added again with an İ or a control character" {
  with_server(() => {
    admin = log_in("admin")
    (name, twin) = each(("İzmit", "İZMİT"), ("Wola", "Wo\u{1f}la"))
    _ = add_village(admin, name)
    expect admin.post("/villages", json.object().put("name", twin).finish()).status() == 409
  })
}
