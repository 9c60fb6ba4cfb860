// The terms that the claims about the replies are written in.
part of reports

spec fn is_true(line: LineReport, state: State, question: Question, now: Moment) -> Bool {
  every stretch in line.stretches {
    stretch.status == stretch.reason.status
      and every year in stretch.years.from..=stretch.years.to {
        stretch.reason == on_file.reason(state, question, line.village, year, line.spelling, now)
          and on_file.are_the_series(
            stretch.series, state, question, line.village, year, line.spelling, now,
          )
      }
  }
}

// Whether somebody posted a search of this year once it had ended.
spec fn was_read_afterward(state: State, village: Str, year: Int, spelling: Str) -> Bool {
  any id: SearchId {
    state.searches.row(id) is some(filing)
      and meaning.read_for(filing.search, village, year, spelling)
      and meaning.has_ended(year, filing.posted_at)
  }
}

// Somebody who stands by their search finished reading it, in a book that was complete and of the
// right type. And nobody who stands by theirs found an entry in a book that was or is of that type.
spec fn is_safe_to_rule_out(
  state: State,
  question: Question,
  village: Str,
  year: Int,
  spelling: Str,
) -> Bool {
  any id: SearchId {
    state.searches.row(id) is some(filing)
      and filing.withdrawal is none
      and filing.search.result is :nothing_found | :found
      and filing.search.book_kind is :register | :complete_index
      and (filing.search.book_records is none or filing.search.book_records == question.records)
      and meaning.read_for(filing.search, village, year, spelling)
  }
    and every id: SearchId {
      if state.searches.row(id) is some(filing)
          and filing.withdrawal is none
          and state.books.row(filing.search.book) is some(entry)
          and (filing.search.book_records == question.records
            or entry.book.records == question.records) {
        not meaning.has_find(filing.search, village, year, spelling)
      }
    }
}

// Each series that the question names has been read. So has that of each book that covers the
// ground, even a lost one or an incomplete index, unless the question leaves it out.
spec fn was_read_in_every_series(
  state: State,
  question: Question,
  village: Str,
  year: Int,
  spelling: Str,
) -> Bool {
  every series: Series {
    if meaning.is_named(question, series) {
      was_read_in(series, state, question, village, year, spelling)
    }
  }
    and every id: BookId {
      if state.books.row(id) is some(entry)
          and entry.book.records == question.records
          and meaning.lists(entry.book.covers, village, year)
          and not meaning.is_left_out(question, entry.book.series) {
        was_read_in(entry.book.series, state, question, village, year, spelling)
      }
    }
}

// Somebody who stands by their search finished reading it, in a complete book of that series whose
// pages survive.
spec fn was_read_in(
  series: Series,
  state: State,
  question: Question,
  village: Str,
  year: Int,
  spelling: Str,
) -> Bool {
  any id: SearchId {
    state.searches.row(id) is some(filing)
      and filing.withdrawal is none
      and filing.search.result is :nothing_found | :found
      and filing.search.book_kind is :register | :complete_index
      and meaning.read_for(filing.search, village, year, spelling)
      and state.books.row(filing.search.book) is some(entry)
      and entry.book.series == series
      and entry.book.records == question.records
      and meaning.can_close(entry.book, village, year)
  }
}

// The search's book was a register when it was posted, and still is.
spec fn is_of_a_register(state: State, id: SearchId) -> Bool {
  state.searches.row(id) is some(filing)
    and filing.search.book_kind is :register
    and state.books.row(filing.search.book) is some(entry)
    and entry.book.kind is :register
}

// Whatever the stretch calls searched was read in a register. If it's searched itself, that's each
// of its series, and it has at least one.
spec fn rests_on_registers(
  stretch: Stretch,
  state: State,
  village: Str,
  year: Int,
  spelling: Str,
) -> Bool {
  (stretch.status is not :searched or stretch.series.size > 0) and every listed in stretch.series {
    if stretch.status is :searched or listed.state is :searched {
      was_read_in_a_register(listed.name, state, village, year, spelling)
    }
  }
}

// Somebody who stands by their search finished reading it, in a register of that series.
spec fn was_read_in_a_register(
  series: Series,
  state: State,
  village: Str,
  year: Int,
  spelling: Str,
) -> Bool {
  any id: SearchId {
    is_of_a_register(state, id)
      and state.searches.row(id) is some(filing)
      and filing.withdrawal is none
      and filing.search.result is :nothing_found | :found
      and meaning.read_for(filing.search, village, year, spelling)
      and state.books.row(filing.search.book) is some(entry)
      and entry.book.series == series
  }
}

// ## For the proofs of `coverage_of` and `gaps_of`

proof fn searched_was_read_in_every_series(
  state: State,
  question: Question,
  village: Str,
  year: Int,
  spelling: Str,
  now: Moment,
) {
  claim if on_file.reason(state, question, village, year, spelling, now).status is :searched {
    was_read_in_every_series(state, question, village, year, spelling)
  }
}

proof fn searched_was_read_in_registers(
  stretch: Stretch,
  state: State,
  question: Question,
  village: Str,
  year: Int,
  spelling: Str,
  now: Moment,
) {
  require question.registers_only
  require stretch.status == on_file.reason(state, question, village, year, spelling, now).status
  require on_file.are_the_series(stretch.series, state, question, village, year, spelling, now)
  claim rests_on_registers(stretch, state, village, year, spelling)
}

proof fn ruled_out_is_safe(
  state: State,
  question: Question,
  village: Str,
  year: Int,
  spelling: Str,
  now: Moment,
) {
  claim if on_file.reason(state, question, village, year, spelling, now) is :ruled_out {
    is_safe_to_rule_out(state, question, village, year, spelling)
  }
}

proof fn searched_was_read_afterward(
  state: State,
  question: Question,
  village: Str,
  year: Int,
  spelling: Str,
  now: Moment,
) {
  claim if on_file.reason(state, question, village, year, spelling, now).status is :searched {
    was_read_afterward(state, village, year, spelling)
  }
}

proof fn stays_true(line: LineReport, state: State, question: Question, archive: Archive) {
  require gathering.has_the_books(archive.books, state, question)
  require gathering.has_the_searches(archive.searches, state, question)
  require coverage_report.is_true(line, question, archive)
  claim is_true(line, state, question, archive.now)

  // The archive gives each of the line's years the reason that the whole store does.
  gathering.keeps_reasons(state, question, archive)
}
