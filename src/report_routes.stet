// The routes that report on a question. Each works from the catalogue and the searches as they are
// at that moment, so nothing can go stale.
import error
import server/http { Request }
import server/verbs { Verbs }
import ./access { Researcher }
import ./advice_report { Recommendations }
import ./coverage_report { Coverage, Gaps }
import ./effort { Effort }
import ./reports
import ./state { database }

pub fn add_routes(edit router: http.Router<Text>) {
  router.read("GET /questions/:id/coverage", show_coverage)
  router.read("GET /questions/:id/gaps", show_gaps)
  router.read("GET /questions/:id/effort", show_effort)
  router.read("GET /questions/:id/recommendations", recommend)
}

fn show_coverage(_: Researcher, request: Request, id: Str) -> Coverage {
  now = Clock.now()
  database.read(request, state => {
    question = error.found(state.questions.get(id))
    reports.coverage_of(state, question, now)
  })
}

fn show_gaps(_: Researcher, request: Request, id: Str) -> Gaps {
  now = Clock.now()
  database.read(request, state => {
    question = error.found(state.questions.get(id))
    reports.gaps_of(state, question, now)
  })
}

fn show_effort(_: Researcher, request: Request, id: Str) -> Effort {
  now = Clock.now()
  database.read(request, state => {
    question = error.found(state.questions.get(id))
    reports.effort_of(state, question, now)
  })
}

type BookCount = Int where 1 <= it <= 100
data Wanted is http.Query { limit: BookCount = 10 }

fn recommend(_: Researcher, request: Request, id: Str, wanted: Wanted) -> Recommendations {
  now = Clock.now()
  database.read(request, state => {
    question = error.found(state.questions.get(id))
    reports.recommendations_for(state, question, now, wanted.limit)
  })
}
