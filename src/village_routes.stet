// The routes for the catalogue's villages.
import error
import json { Json }
import server/http { Created, Reply, Request, Response }
import server/verbs { Verbs }
import ./access { Librarian }
import ./catalogue { Name, Village, VillageId }
import ./state { database }

pub fn add_routes(edit router: http.Router<Text>) { router.write("POST /villages", add) }

data VillageForm is Json { name: Name }
data VillageView is Json { id: VillageId, name: Text }

fn add(librarian: Librarian, request: Request, form: VillageForm) -> Response {
  database.write(request, librarian.caller, (state, tx) => {
    id = tx.new_id()
    village = Village { name: form.name }
    if state.villages.has_conflict(id, village) {
      fail error.conflict("another village has that name", code: "name_taken")
    }

    state.villages.insert(id, village)
    Created(VillageView { id, name: form.name }).respond()
  })
}
