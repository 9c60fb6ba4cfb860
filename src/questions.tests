import ./samples { question }

test "a question that's on file loses its spellings' invisible characters, and nothing else" {
  asked = question(["wola"], 1800, 1809, ["Nowak", "Novak"])
  saved = QuestionV1 {
    case: asked.case,
    subject: asked.subject,
    records: asked.records,
    villages: asked.villages,
    years: asked.years,
    spellings: ["no\u{ad}wak", "novak", "nowak"],
  }

  expect saved.upgraded().upgraded().upgraded() == asked
}

test "a question that's on file gets plain marks in its spellings, and nothing else" {
  asked = Question {
    ..question(["wola"], 1800, 1809, ["O'Brien", "Nowak-Kowal"]),
    case: "O’Brien estate",
  }

  saved = QuestionV2 {
    case: asked.case,
    subject: asked.subject,
    records: asked.records,
    villages: asked.villages,
    years: asked.years,
    spellings: ["o’brien", "nowak–kowal", "o'brien"],
  }

  expect saved.upgraded().upgraded() == asked
}
