// The routes that report on a question. Each works from the catalogue and the searches as they are
// at that moment, so nothing can go stale.
import error
import server/http { Request, Response }
import server/verbs { Verbs }
import ./access { Researcher }
import ./effort { Effort }
import ./reports
import ./state { database }

pub fn add_routes(edit router: http.Router<Text>) {
  router.read("GET /questions/:id/effort", show_effort)

  // These may list 300,000 stretches for each of 21 series, which is hundreds of megabytes. Each
  // writes its JSON inside `database.read`, where other requests still get their turns. `cpu`
  // allows for copying so long a text, which can't be interrupted.
  router.with(http.Options { memory: 2 << 30, cpu: 2s }, large => {
    large.read("GET /questions/:id/coverage", show_coverage)
    large.read("GET /questions/:id/gaps", show_gaps)
    large.read("GET /questions/:id/recommendations", recommend)
  })
}

fn show_coverage(_: Researcher, request: Request, id: Str) -> Response {
  now = Clock.now()
  database.read(request, state => {
    question = error.found(state.questions.get(id))
    http.json_of(200, reports.coverage_of(state, question, now))
  })
}

fn show_gaps(_: Researcher, request: Request, id: Str) -> Response {
  now = Clock.now()
  database.read(request, state => {
    question = error.found(state.questions.get(id))
    http.json_of(200, reports.gaps_of(state, question, now))
  })
}

fn show_effort(_: Researcher, request: Request, id: Str) -> Effort {
  now = Clock.now()
  database.read(request, state => {
    question = error.found(state.questions.get(id))
    reports.effort_of(state, question, now)
  })
}

type BookCount = Int where 1 <= it <= 100
data Wanted is http.Query { limit: BookCount = 10 }

fn recommend(_: Researcher, request: Request, id: Str, wanted: Wanted) -> Response {
  now = Clock.now()
  database.read(request, state => {
    question = error.found(state.questions.get(id))
    http.json_of(200, reports.recommendations_for(state, question, now, wanted.limit))
  })
}
