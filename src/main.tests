// Tests of the whole server. Those on one subject are in scenes/.
import server/access_test { Customer }
import server/request_search
import server/scenarios
import ./catalogue { Book }
import ./questions { Draft }
import ./samples { births, draft, posting, span }
import ./searches { Posting }
import ./trial
import ./scenes/helpers {
  add_book, add_search, add_village, ask, hire, log_in, log_in_at, revise_book, try_log_in,
  with_server, withdraw,
}

with scenarios

// ## Every report

fn run_trial(seed: u64, has_series: Bool, registers_only: Bool = false) {
  with_server(() => {
    admin = log_in("admin")
    villages = ["Wola", "Lipa", "Gaj"].map(name => add_village(admin, name))
    trial.run(villages, seed, has_series, registers_only, moment => log_in_at(moment))
  })
}

test "every report agrees with a plain model" (seed: u64) {
  set_time_limit(5m)
  run_trial(seed, has_series: false)
}

test "every report agrees with a plain model, when the books are in several series" (seed: u64) {
  set_time_limit(5m)
  run_trial(seed, has_series: true)
}

test "every report agrees with a plain model, with registers_only" (seed: u64, has_series: Bool) {
  set_time_limit(5m)
  run_trial(seed, has_series, registers_only: true)
}

// ## Every route

// The next two tests find each route by themselves. This gives them something to work on.
fn set_up_staff(name: Str) -> Customer {
  (admin, librarian, researcher) =
    (log_in("admin"), hire("{name}-lee", "librarian"), hire("{name}-ann", "researcher"))
  spare = hire("{name}-bo", "librarian")
  spare_path = "/staff/{try_log_in("{name}-bo").text_at("id")}"

  village = add_village(librarian, "Wola of {name}")
  book = Book { ..births(:register, [span(village, 1800, 1809)]), title: "Births of {name}" }
  book_id = add_book(librarian, book)
  expect revise_book(librarian, book_id, 1, book).status() == 200
  search = Posting { ..posting(book_id, 1800, 1804, [name]), case: name }
  expect withdraw(researcher, add_search(researcher, search)).status() == 200
  _ = add_search(researcher, search)
  _ = ask(researcher, Draft { ..draft([village], 1800, 1809, [name]), case: name })

  Customer {
    people: [admin, librarian, researcher],
    refused: [
      (researcher, "POST PUT /villages/*"),
      (researcher, "POST PUT /books/*"),
      (researcher, "POST PUT /staff/*"),
      (librarian, "POST PUT /staff/*"),
      (spare, "POST PUT /staff/*"),
    ],
    leavers: [
      (spare, admin.new_request("PUT", spare_path, `{"role":"librarian","disabled":true}`)),
    ],
  }
}

test "outsiders see nothing, and each role keeps to its own routes" {
  set_time_limit(5m)
  access_test.run(with_server, set_up_staff, [:shared("/*")])
}

test "no sequence of requests breaks a rule or causes a panic" (seed: request_search.Seed) {
  set_time_limit(5m)
  request_search.run(with_server, seed, set_up_staff)
}
