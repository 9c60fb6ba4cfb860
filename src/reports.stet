// A question's reports, from the stored rows to the replies. These claims join up those of the
// steps between, so they say what a reader of a reply can rely on.
part reports_terms

import ./advice_report { Recommendations, sends_to }
import ./archive { Archive }
import ./catalogue { BookId, VillageId }
import ./coverage_report { Coverage, Gaps, LineReport, Stretch }
import ./effort { Effort }
import ./gathering
import ./meaning
import ./names { Spelling }
import ./on_file
import ./questions { Question }
import ./searches { SearchId }
import ./series { Series }
import ./state { State }
import ./years { Year }

pub fn coverage_of(state: State, question: Question, now: Moment) -> Coverage {
  // **Nothing is dropped or changed on the way out,** so the claims of `full` hold of the reply.
  claim result == coverage_report.full(
    question,
    gathering.archive_for(state, question, now),
    village_names(state, question),
  )

  // **Each stretch has the reason and the series that the stored books and searches give it.**
  claim every line in result.lines { is_true(line, state, question, now) }

  // **No heir is missed by a wrong "ruled out".**
  claim every line in result.lines {
    every stretch in line.stretches {
      every year in stretch.years.from..=stretch.years.to {
        if stretch.reason is :ruled_out {
          is_safe_to_rule_out(state, question, line.village, year, line.spelling)
        }
      }
    }
  } by {
    ruled_out_is_safe(state, question, line.village, year, line.spelling, now)
  }

  // **No heir is missed in another faith's register.**
  claim every line in result.lines {
    every stretch in line.stretches {
      every year in stretch.years.from..=stretch.years.to {
        if stretch.status is :searched {
          was_read_in_every_series(state, question, line.village, year, line.spelling)
        }
      }
    }
  } by {
    searched_was_read_in_every_series(state, question, line.village, year, line.spelling, now)
  }

  // **No court that insists on the registers is shown an index.**
  claim every line in result.lines {
    every stretch in line.stretches {
      every year in stretch.years.from..=stretch.years.to {
        if question.registers_only {
          rests_on_registers(stretch, state, line.village, year, line.spelling)
        }
      }
    }
  } by {
    searched_was_read_in_registers(stretch, state, question, line.village, year, line.spelling, now)
  }

  // **Nobody reads the future.** Waiting doesn't turn an early search into a finished one.
  claim every line in result.lines {
    every stretch in line.stretches {
      every year in stretch.years.from..=stretch.years.to {
        if stretch.status is :searched {
          was_read_afterward(state, line.village, year, line.spelling)
        }
      }
    }
  } by {
    searched_was_read_afterward(state, question, line.village, year, line.spelling, now)
  }

  archive = gathering.archive_for(state, question, now)
  report = coverage_report.full(question, archive, village_names(state, question))
  prove every line in report.lines { is_true(line, state, question, now) } by {
    stays_true(line, state, question, archive)
  }

  report
}

fn village_names(state: State, question: Question) -> List<Text> {
  question.villages.map(village => state.village_name(village))
}

pub fn gaps_of(state: State, question: Question, now: Moment) -> Gaps {
  claim result == coverage_report.gaps(question, gathering.archive_for(state, question, now))

  // **No gap is made up, and none is missed.**
  claim every line in result.lines {
    is_true(line, state, question, now)
      and every stretch in line.stretches { stretch.status is :unsearched }
  }

  claim every village in question.villages {
    every spelling in question.spellings {
      every year in question.years.from..=question.years.to {
        if on_file.reason(state, question, village, year, spelling, now).status is :unsearched {
          any line in result.lines {
            line.village == village
              and line.spelling == spelling
              and coverage_report.has_year(line, year)
          }
        }
      }
    }
  }

  archive = gathering.archive_for(state, question, now)
  proof gathering.keeps_reasons(state, question, archive)
  report = coverage_report.gaps(question, archive)
  prove every line in report.lines { is_true(line, state, question, now) } by {
    stays_true(line, state, question, archive)
  }

  report
}

pub fn effort_of(state: State, question: Question, now: Moment) -> Effort {
  claim result == effort.measure(question, gathering.archive_for(state, question, now))

  // **A withdrawn search is never charged.**
  claim every effort in result.searches {
    on_file.is_evidence_for(state, effort.search, question.records)
  }

  // **A question that insists on the registers is never charged for an index.**
  claim not question.registers_only
    or every effort in result.searches { is_of_a_register(state, effort.search) }

  // **A search is in the series that its book has now.**
  claim every effort in result.searches {
    state.searches.row(effort.search) is some(filing)
      and state.books.row(filing.search.book) is some(entry)
      and effort.series == entry.book.series
  }

  effort.measure(question, gathering.archive_for(state, question, now))
}

pub fn recommendations_for(
  state: State,
  question: Question,
  now: Moment,
  limit: Int,
) -> Recommendations {
  claim result
    == advice_report.recommend(question, gathering.archive_for(state, question, now), limit)

  // **Never for ground that a stored search has settled in the book's series,** or that the
  // stored book can't close today, or in a series that the question leaves out.
  claim every sent in result.books {
    every village: VillageId {
      every spelling: Spelling {
        every year: Year {
          if sends_to(sent, village, year, spelling) {
            state.books.row(sent.book) is some(entry)
              and not on_file.is_searched(
                state, question, entry.book.series, village, year, spelling,
              )
              and entry.book.series == sent.series
              and not meaning.is_left_out(question, sent.series)
              and entry.book.records == question.records
              and meaning.can_close(entry.book, village, year)
              and meaning.has_ended(year, now)
          }
        }
      }
    }
  }

  // **A question that insists on the registers sends nobody to an index.**
  claim not question.registers_only or every sent in result.books {
    state.books.row(sent.book) is some(entry) and entry.book.kind is :register
  }

  // **No open ground is missed in any series,** unless the plan has reached its limit.
  claim result.books.size >= limit or every village in question.villages {
    every spelling in question.spellings {
      every year in question.years.from..=question.years.to {
        every series: Series {
          if on_file.counts_as(state, question, series, village, year, spelling, now, :open) {
            any sent in result.books {
              sent.series == series and sends_to(sent, village, year, spelling)
            }
          }
        }
      }
    }
  }

  archive = gathering.archive_for(state, question, now)
  proof gathering.keeps_reasons(state, question, archive)
  prove every village in question.villages {
    every spelling in question.spellings {
      every year in question.years.from..=question.years.to {
        every series: Series {
          meaning.is_searched(question, archive, series, village, year, spelling)
            == on_file.is_searched(state, question, series, village, year, spelling)
        }
      }
    }
  }

  advice_report.recommend(question, archive, limit)
}
