// Asking questions.
import json
import server/scenarios
import ../samples { draft }
import ./helpers { add_village, ask, hire, log_in, with_server }

with scenarios

test "a question keeps each village and spelling once" {
  with_server(() => {
    wola = add_village(log_in("admin"), "Wola")
    ann = hire("ann", "researcher")
    asked = ann.get(ask(ann, draft([wola, wola], 1800, 1809, ["Nowak", "Novak", " nowak"])))
    expect asked.int_at("villages.size") == 1
    expect asked.json_at("spellings") == `["nowak","novak"]`
    expect ann.get("/questions?case=NOWAK+estate").json_at("items") == "[{asked.body}]"
    expect ann.get("/questions?case=Kowal").int_at("items.size") == 0
  })
}

test "a question needs known villages, and at most 300 years" {
  with_server(() => {
    admin = log_in("admin")
    wola = add_village(admin, "Wola")
    question = json.encode(draft([wola], 1600, 1899, ["Nowak"]))
    expect admin.post("/questions", question.replace(wola, "nowhere")).status() == 422
    expect admin.post("/questions", question.replace(":1899", ":1900")).status() == 400
    expect admin.post("/questions", question).status() == 201
  })
}
