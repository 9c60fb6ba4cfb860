import ./samples { question }

test "a question that's on file loses its spellings' invisible characters, and nothing else" {
  asked = question(["wola"], 1800, 1809, ["Nowak", "Novak"])
  saved = QuestionV1 {
    case: asked.case,
    subject: asked.subject,
    records: asked.records,
    villages: asked.villages,
    years: asked.years,
    spellings: ["no\u{ad}wak", "novak", "nowak"],
  }

  expect saved.upgraded() == asked
}
