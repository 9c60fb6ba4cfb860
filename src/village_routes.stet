// The routes for the catalogue's villages.
import error
import json { Json }
import server/http { Created, Reply, Request, Response }
import server/verbs { Verbs }
import ./access { Librarian, Researcher }
import ./catalogue { Name, Village, VillageId }
import ./paging
import ./state { database, State }

pub fn add_routes(edit router: http.Router<Text>) {
  router.read("GET /villages", list)
  router.write("POST /villages", add)
  router.write("PUT /villages/:id", rename)
}

data VillageForm is Json { name: Name }
data VillageView is Json { id: VillageId, name: Text }

fn list(_: Researcher, request: Request, wanted: paging.Wanted) -> paging.Page<VillageView> {
  database.read(request, state => {
    by_name = state.villages.all_by(it => it.name)
    paging.reply(by_name.page(wanted.cursor, wanted.limit, (id, village) => {
      VillageView { id, name: village.name }
    }))
  })
}

fn add(librarian: Librarian, request: Request, form: VillageForm) -> Response {
  database.write(request, librarian.caller, (state, tx) => {
    access.check_librarian(tx)
    Created(save(edit state, tx.new_id(), form)).respond()
  })
}

fn rename(librarian: Librarian, request: Request, id: Str, form: VillageForm) -> Response {
  database.write(request, librarian.caller, (state, tx) => {
    access.check_librarian(tx)
    if not state.villages.has(id) { fail error.not_found() }
    http.json_of(200, save(edit state, id, form))
  })
}

fn save(edit state: State, id: Str, form: VillageForm) -> VillageView {
  state.check_village_name(id, form.name)
  state.villages.put(id, Village { name: form.name })
  VillageView { id, name: form.name }
}
