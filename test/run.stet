// Runs the built server, for what a simulation can't show: real sockets and files, and the
// largest question over a busy archive.
//
// This starts in an empty folder, with the program's path in PROGRAM, a free port in PORT, and its
// address in URL.
import exec
import format { Flat }
import json { Json }
import settings
import web
import /src/years { Year, Years }

data Login is Json { name: Text, password: Text }
data Session is Json { token: Text }
data Saved is Json { id: Text }

data Span is Json { village: Text, years: Years }

data Book is Json {
  title: Text = "Births",
  records: Text = "births",
  kind: Text,
  covers: List<Span>,
  series: Text? = none,
}

data Revised is Json { revision: Int, book: Flat<Book> }

data Posting is Json {
  case: Text = "Nowak",
  book: Text,
  villages: List<Text>? = none,
  years: Years,
  spellings: List<Text>,
  hours: Int = 1,
  result: Text = "nothing_found",
}

data Draft is Json {
  case: Text = "Nowak",
  subject: Text = "Anyone",
  records: Text = "births",
  villages: List<Text>,
  years: Years,
  spellings: List<Text>,
  registers_only: Bool = false,
}

const admin = Login { name: "admin", password: "a long password" }

// Starts the server, and waits until it says that it's ready.
fn start() -> exec.Child {
  program = settings.program("PROGRAM") else panic("PROGRAM isn't set")
  options = exec.Start {
    output: :pipe,
    error: :inherit,
    env: [
      exec.Variable { name: "ADMIN_NAME", value: admin.name },
      exec.Variable { name: "ADMIN_PASSWORD", value: admin.password },
    ],
    overrides: exec.any_environment(),
  }

  :started(server) = exec.start(program, options) else panic("the server didn't start")
  if Exec.stream(server, :output)?.next() is none { panic("the server didn't start") }
  server
}

const all_years = Years { from: 1600, to: 1899 }

fn add_book(api: web.Client, kind: Str, covers: List<Span>) -> Text {
  book = Book { kind, covers }
  api.post_json<Saved>("/books", json.encode(book)).id
}

fn search(api: web.Client, book: Str, spellings: [Text]) {
  posting = Posting { book, years: all_years, spellings: copy spellings }
  _ = api.post_json<Saved>("/searches", json.encode(posting))
}

// Ten parishes of five villages have a volume for each two years. Every other volume is searched,
// twice, for half of the spellings.
fn add_parishes(api: web.Client, villages: [Text], spellings: [Text]) {
  for parish in villages.chunks(5) {
    for from in 1600..1900 by 2 {
      covers = parish.map(village => Span { village, years: Years { from, to: from + 1 } })
      book = add_book(api, "register", covers)
      if from % 4 == 0 {
        for _ in 0..2 { search(api, book, spellings[..10]) }
      }
    }
  }
}

// The largest book has 500 spans, and is searched for everything. It settles nothing.
fn add_largest_index(api: web.Client, villages: [Text], spellings: [Text]) {
  covers = villages.flat_map(village => {
    List.filled_by(10, i => Span {
      village,
      years: Years { from: 1600 + 30 * i, to: 1629 + 30 * i },
    })
  })

  search(api, add_book(api, "incomplete_index", covers), spellings)
}

fn report(api: web.Client, question: Str, name: Str) -> json.Doc {
  began = Clock.monotonic()
  reply = api.request("/questions/{question}/{name}?limit=100", web.Request { max_body: 1 << 30 })
  Console.print("{name} took {Clock.monotonic() - began}")
  json.parse(reply.body)
}

fn confirm(what: Literal, actual: Int, expected: Int) {
  if actual != expected { panic("{what} is {actual}, and should be {expected}") }
}

// A complete index of the whole question is searched. With `registers_only`, that changes nothing.
fn insist_on_the_registers(api: web.Client, draft: Draft) {
  covers = draft.villages.map(village => Span { village, years: all_years })
  search(api, add_book(api, "complete_index", covers), draft.spellings)
  strict = json.encode(Draft { ..draft, registers_only: true })
  question = api.post_json<Saved>("/questions", strict).id

  coverage = report(api, question, "coverage")
  confirm("ruled_out", coverage.at("totals").at("ruled_out").int(), 75_000)
  confirm("unsearched", report(api, question, "gaps").at("unsearched").int(), 225_000)
  confirm(
    "the effort's rows",
    report(api, question, "effort").at("searches").items().count(),
    1_500,
  )
  advice = report(api, question, "recommendations")
  confirm("what the last book closes", advice.at("books").item(99).at("closes").int(), 200)
}

// Each register covers all of the question, so the first one is the whole plan. These are of
// deaths, so that none of the searches bears on them.
fn plan_among_many_registers(api: web.Client, villages: List<Text>, spellings: List<Text>) {
  years = Years { from: 1650, to: 1949 }
  draft = Draft { records: "deaths", villages, years, spellings }
  question = api.post_json<Saved>("/questions", json.encode(draft)).id
  covers = villages.map(village => Span { village, years })
  register = json.encode(Book { records: "deaths", kind: "register", covers })

  var ids = List<Text>()
  for count in [150, 1_000] {
    while ids.size < count { ids.push(api.post_json<Saved>("/books", register).id) }

    advice = report(api, question, "recommendations")
    confirm("the plan's length", advice.at("books").items().count(), 1)
    confirm("what it closes", advice.at("books").item(0).at("closes").int(), 300_000)
    if advice.at("books").item(0).at("book").text() != ids[0] { panic("it isn't the first book") }
  }
}

// Fifty registers in each of 20 series each cover all of the question. These are of marriages.
fn report_on_many_series(api: web.Client, villages: List<Text>, spellings: List<Text>) {
  years = Years { from: 1650, to: 1949 }
  draft = Draft { records: "marriages", villages, years, spellings }
  question = api.post_json<Saved>("/questions", json.encode(draft)).id
  covers = villages.map(village => Span { village, years })
  var register = Book { records: "marriages", kind: "register", covers }

  var ids = List<Text>()
  for i in 0..1_000 {
    register.series = "Faith {20 - i / 50}"
    ids.push(api.post_json<Saved>("/books", json.encode(register)).id)
  }

  coverage = report(api, question, "coverage")
  confirm("combinations", coverage.at("totals").at("combinations").int(), 300_000)
  for line in coverage.at("lines").items() {
    confirm("a line's stretches", line.at("stretches").items().count(), 1)
    if line.at("stretches").item(0).at("reason").text() != "open" { panic("it isn't open") }
  }

  plan = report(api, question, "recommendations")
  confirm("the plan's length", plan.at("books").items().count(), 20)
  for i in 0..20 {
    sent = plan.at("books").item(i)
    confirm("what a book closes", sent.at("closes").int(), 300_000)
    if sent.at("book").text() != ids[50 * i] { panic("it isn't the first book of its series") }
  }

  // An unnamed series is searched in every other year, so each combination is a stretch of its own.
  register.series = none
  unnamed = api.post_json<Saved>("/books", json.encode(register)).id
  for year in 1650..1950 by 2 {
    posting = Posting {
      book: unnamed,
      years: Years { from: year, to: year },
      spellings: copy spellings,
    }

    _ = api.post_json<Saved>("/searches", json.encode(posting))
  }

  for name in ["coverage", "gaps"] {
    longest = report(api, question, name)
    last = longest.at("lines").item(999).at("stretches").item(299)
    confirm("the last stretch's series", last.at("series").items().count(), 21)
  }
}

fn add_village(api: web.Client, i: Int) -> Text {
  api.post_json<Saved>("/villages", json.object().put("name", "Village {i}").finish()).id
}

// A register of 500 villages is searched in all of them, then in those that are asked about, and is
// then made an incomplete index. It's of wills.
fn repeat_the_largest_search(api: web.Client, asked: List<Text>, spellings: List<Text>) {
  var county = copy asked
  while county.size < 500 { county.push(add_village(api, county.size)) }

  covers = county.map(village => Span { village, years: all_years })
  register = Book { records: "wills", kind: "register", covers }
  book = api.post_json<Saved>("/books", json.encode(register)).id
  for villages in [county, copy asked] {
    posting = Posting { book, villages, years: all_years, spellings: copy spellings }
    _ = api.post_json<Saved>("/searches", json.encode(posting))
  }

  index = Revised { revision: 1, book: Flat(Book { ..register, kind: "incomplete_index" }) }
  body = json.encode(index).into_bytes()
  _ = api.request("/books/{book}", web.Request {
    method: "PUT",
    body: :bytes("application/json", body),
  })

  draft = Draft { records: "wills", villages: asked, years: all_years, spellings }
  effort = report(api, api.post_json<Saved>("/questions", json.encode(draft)).id, "effort")
  confirm("what's repeated", effort.at("searches").item(1).at("repeated").int(), 300_000)
  confirm("the repeated hours", effort.at("repeated_hours").decimal(0, 100, 2), 100)
}

fn main() {
  url = settings.url("URL") else panic("URL isn't set")
  var api = web.Client { site: web.site(url) }, server = start()
  token = api.post_json<Session>("/login", json.encode(admin)).token
  api.auth = web.bearer_from_secret(copy token, url)

  var villages = List<Text>()
  for i in 0..50 { villages.push(add_village(api, i)) }

  spellings = List.filled_by(20, i => "Nowak {i}")
  add_parishes(api, villages, spellings)
  add_largest_index(api, villages, spellings)
  draft = Draft { villages, years: all_years, spellings }
  question = api.post_json<Saved>("/questions", json.encode(draft)).id

  // All of that is really on the disk.
  _ = exec.stop(server, :kill, 0s)
  server = start()

  coverage = report(api, question, "coverage")
  confirm("combinations", coverage.at("totals").at("combinations").int(), 300_000)
  confirm("ruled_out", coverage.at("totals").at("ruled_out").int(), 75_000)
  confirm("unsearched", report(api, question, "gaps").at("unsearched").int(), 225_000)
  effort = report(api, question, "effort")
  confirm("the second search's repeats", effort.at("searches").item(1).at("repeated").int(), 100)
  advice = report(api, question, "recommendations")
  confirm("what the last book closes", advice.at("books").item(99).at("closes").int(), 200)

  insist_on_the_registers(api, draft)
  plan_among_many_registers(api, villages, spellings)
  report_on_many_series(api, villages, spellings)
  repeat_the_largest_search(api, villages, spellings)

  if exec.stop(server, :term, 10s) is not :exited(0) { panic("the server didn't stop cleanly") }
}
