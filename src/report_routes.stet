// The routes that report on a question. Each works from the catalogue and the searches as they are
// at that moment, so nothing can go stale.
import error
import server/http { Request }
import server/verbs { Verbs }
import ./access { Researcher }
import ./coverage_report { Coverage, Gaps }
import ./state { database }

pub fn add_routes(edit router: http.Router<Text>) {
  router.read("GET /questions/:id/coverage", show_coverage)
  router.read("GET /questions/:id/gaps", show_gaps)
}

fn show_coverage(_: Researcher, request: Request, id: Str) -> Coverage {
  database.read(request, state => {
    question = error.found(state.questions.get(id))
    coverage_report.full(
      question,
      state.archive_for(question),
      village => state.village_name(village),
    )
  })
}

fn show_gaps(_: Researcher, request: Request, id: Str) -> Gaps {
  database.read(request, state => {
    question = error.found(state.questions.get(id))
    coverage_report.gaps(question, state.archive_for(question))
  })
}
