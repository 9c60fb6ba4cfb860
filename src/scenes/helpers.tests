// The steps that scenes share. A scene runs the real server on a simulated network, disk and clock.
import json { Json }
import time
import server/scenarios { Reply, TestClient, anonymous, as_user, move_clock }
import ../catalogue { Book }
import ../main
import ../names
import ../questions { Draft }
import ../samples { births, draft, posting, span }
import ../searches { Find, Posting }

// ## Starting and logging in

pub fn with_server(scene: fn()) {
  scenarios.run(main.main, settings: ["ADMIN_NAME=admin", "ADMIN_PASSWORD=admin password"], scene)
}

pub fn try_log_in(name: Str) -> Reply {
  login = json.object().put("name", name).put("password", "{name} password")
  anonymous().post("/login", login.finish())
}

pub fn log_in(name: Str) -> TestClient { as_user(name).with_login(try_log_in(name)) }

// Sets the server's clock first. A token from before that may have expired.
pub fn log_in_at(moment: Str, name: Str = "admin") -> TestClient {
  move_clock((time.parse(moment) else panic("that isn't a time")) - Clock.now())
  log_in(name)
}

// Has the admin add someone, and logs them in.
pub fn hire(name: Str, role: Str) -> TestClient {
  person = json.object().put("name", name).put("password", "{name} password").put("role", role)
  expect log_in("admin").post("/staff", person.finish()).status() == 201
  log_in(name)
}

// ## The catalogue

pub fn add_village(librarian: TestClient, name: Str) -> Text {
  librarian.post("/villages", json.object().put("name", name).finish()).text_at("id")
}

// A register of births for 1800 to 1899.
pub fn register_of(village: Str, series: Text? = none) -> Book {
  Book { ..births(:register, [span(village, 1800, 1899)]), series }
}

pub fn add_book(librarian: TestClient, book: Book) -> Text {
  librarian.post("/books", json.encode(book)).text_at("id")
}

pub fn revise_book(librarian: TestClient, id: Str, revision: Int, book: Book) -> Reply {
  librarian.put("/books/{id}", samples.revised(revision, book))
}

// Returns the ids of Wola and of its register.
pub fn add_wola(librarian: TestClient) -> (Text, Text) {
  wola = add_village(librarian, "Wola")
  (wola, add_book(librarian, register_of(wola)))
}

// ## Searches and questions

pub fn add_search(researcher: TestClient, search: Posting) -> Text {
  researcher.post("/searches", json.encode(search)).text_at("id")
}

pub fn withdraw(client: TestClient, id: Str) -> Reply {
  client.post("/searches/{id}/withdrawal", `{"reason":"I read the wrong book"}`)
}

// Returns the question's path.
pub fn ask(researcher: TestClient, question: Draft) -> Text {
  "/questions/{researcher.post("/questions", json.encode(question)).text_at("id")}"
}

// ## The fifties
// Most scenes are about Nowak, from 1850 to 1859.

pub fn read_fifties(researcher: TestClient, book: Str, spelling: names.Typed = "Nowak") -> Text {
  add_search(researcher, posting(book, 1850, 1859, [spelling]))
}

// A search of the fifties that finds an entry.
pub fn found_in_1855(book: Str, village: Str, spelling: names.Typed = "Nowak") -> Posting {
  Posting {
    ..posting(book, 1850, 1859, [spelling]),
    result: :found,
    finds: [Find { village, year: 1855, spelling }],
  }
}

pub fn fifties(village: Str) -> Draft { draft([village], 1850, 1859, ["Nowak"]) }

pub fn strict_fifties(village: Str) -> Draft { Draft { ..fifties(village), registers_only: true } }

pub fn ask_fifties(researcher: TestClient, village: Str, series: names.TypedList? = none) -> Text {
  ask(researcher, Draft { ..fifties(village), series })
}

// ## Reading the reports

// Describes each item of a list in a reply. `describe` is given the item's path.
fn describe_each(reply: Reply, list: Str, describe: fn(Str) -> Text) -> List<Text> {
  List.filled_by(Size(reply.int_at("{list}.size")), i => describe("{list}.{i}"))
}

fn series_at(reply: Reply, path: Str) -> Text {
  if reply.json_at(path) == "null" { "null" } else { reply.text_at(path) }
}

// The first line of the coverage or the gaps, as in "1850-1859 open (null lost, civil open)".
pub fn stretches(client: TestClient, question: Str, report: Str = "coverage") -> List<Text> {
  reply = client.get("{question}/{report}")
  describe_each(reply, "lines.0.stretches", at => {
    (from, to) = (reply.int_at("{at}.years.from"), reply.int_at("{at}.years.to"))
    states = describe_each(reply, "{at}.series", entry => {
      "{series_at(reply, "{entry}.name")} {reply.text_at("{entry}.state")}"
    })

    "{from}-{to} {reply.text_at("{at}.reason")} ({states.join(", ")})"
  })
}

// The recommended books, as in "ID (civil) closes 10".
pub fn plan_rows(client: TestClient, question: Str, query: Str = "") -> List<Text> {
  reply = client.get("{question}/recommendations{query}")
  describe_each(reply, "books", at => {
    (book, series) = (reply.text_at("{at}.book"), series_at(reply, "{at}.series"))
    "{book} ({series}) closes {reply.int_at("{at}.closes")}"
  })
}

// The rows of the effort report, as in "civil: 10 read, 7 closed, 3 repeated".
pub fn effort_rows(client: TestClient, question: Str) -> List<Text> {
  reply = client.get("{question}/effort")
  describe_each(reply, "searches", at => {
    counts = ["read", "closed", "repeated"].map(name => "{reply.int_at("{at}.{name}")} {name}")
    "{series_at(reply, "{at}.series")}: {counts.join(", ")}"
  })
}

// Wola's register was searched for 1850 to 1859 with the spelling typed in two ways, and one of
// those was found.
pub fn expect_found(client: TestClient, question: Str, spelling: Str) {
  report = client.get("{question}/coverage")
  expect stretches(client, question) == [
    "1850-1854 ruled_out (null searched)",
    "1855-1855 found (null searched)",
    "1856-1859 ruled_out (null searched)",
  ]
  expect report.int_at("totals.combinations") == 10 and report.int_at("totals.ruled_out") == 9
  expect report.text_at("lines.0.spelling") == spelling
  expect report.int_at("finds.0.year") == 1855 and report.text_at("finds.0.spelling") == spelling
}

// The question and its one search are both about 2020 to 2029, and it's 2027.
pub fn expect_seven_years_settled(client: TestClient, question: Str) {
  (coverage, gaps) = (client.get("{question}/coverage"), client.get("{question}/gaps"))
  expect stretches(client, question)
    == ["2020-2026 ruled_out (null searched)", "2027-2029 year_not_over (null year_not_over)"]
  expect coverage.int_at("totals.searched") == 7 and coverage.int_at("totals.unsearched") == 3
  expect stretches(client, question, "gaps") == ["2027-2029 year_not_over (null year_not_over)"]
  expect gaps.int_at("unsearched") == 3
  expect client.get("{question}/recommendations").json_at("books") == "[]"

  expect effort_rows(client, question) == ["null: 10 read, 7 closed, 0 repeated"]
  expect client.get("{question}/effort").json_at("searches.0.hours") == "2.00"
}
