// The routes for asking and reading questions.
import error
import format { Flat }
import json { Json }
import server/http { Created, Reply, Request, Response }
import server/verbs { Verbs }
import ./access { Researcher }
import ./names
import ./paging
import ./questions { Draft, Question }
import ./state { database }

pub fn add_routes(edit router: http.Router<Text>) {
  router.read("GET /questions", list)
  router.read("GET /questions/:id", show)
  router.write("POST /questions", ask)
}

data QuestionView is Json { id: Text, question: Flat<Question> }

fn view(id: Str, question: Question) -> QuestionView {
  QuestionView { id, question: Flat(question) }
}

fn list(_: Researcher, request: Request, wanted: paging.WantedInCase) -> paging.Page<QuestionView> {
  database.read(request, state => {
    paging.reply(
      if wanted.case is some(case) {
        in_case = state.questions.all_with_key(it => it.case, names.key(case))
        in_case.page(wanted.cursor, wanted.limit, view)
      } else {
        state.questions.all().page(wanted.cursor, wanted.limit, view)
      }
    )
  })
}

fn show(_: Researcher, id: Str) -> QuestionView {
  view(id, error.found(database.state().questions.get(id)))
}

fn ask(caller: Researcher, request: Request, draft: Draft) -> Response {
  question = questions.from_draft(draft)
  database.write(request, caller, (state, tx) => {
    state.check_villages(question.villages)
    id = tx.new_id()
    state.questions.insert(id, question)
    Created(view(id, question)).respond()
  })
}
