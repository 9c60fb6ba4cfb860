// Gives each series its own state, year by year, from its own books and searches alone.
import ./archive { Archive, ListedBook, Shelf }
import ./catalogue { spans_include }
import ./lists { is_ascending }
import ./meaning
import ./questions { Question }
import ./series { Series, SeriesName, SeriesState }
import ./years { Year }

// One series, for one village and one spelling. It has no state in a year where it doesn't count.
pub data Strand { series: Series, from: Year, states: List<SeriesState?> }

pub fn Strand.state_in(self, year: Year) -> SeriesState? { try @states.get(year - @from) }

// Whether these are the strands of every series that counts, in order, and each with its own
// states.
pub spec fn are_right(
  strands: [Strand],
  question: Question,
  archive: Archive,
  village: Str,
  spelling: Str,
) -> Bool {
  every strand in strands { is_right(strand, question, archive, village, spelling) }
    and every series: Series {
      if may_count(question, archive, series) {
        any strand in strands { strand.series == series }
      }
    }
    and are_in_order(strands)
}

pub spec fn are_in_order(strands: [Strand]) -> Bool {
  is_ascending(strands, (one, other) => meaning.comes_before(one.series, other.series))
}

spec fn is_right(
  strand: Strand,
  question: Question,
  archive: Archive,
  village: Str,
  spelling: Str,
) -> Bool {
  every year: Year {
    if question.years.from <= year <= question.years.to {
      if meaning.counts(question, archive, strand.series, village, year) {
        strand.state_in(year)
          == meaning.state_of(question, archive, strand.series, village, year, spelling)
      } else {
        strand.state_in(year) is none
      }
    }
  }
}

spec fn may_count(question: Question, archive: Archive, series: Series) -> Bool {
  if question.series is none {
    any listed in archive.books { listed.book.series == series }
  } else {
    meaning.is_named(question, series)
  }
}

// The series that may count somewhere in the question, with the unnamed one first.
fn series_for(question: Question, archive: Archive) -> List<Series> {
  claim every series: Series { result.has(series) == may_count(question, archive, series) }
  claim is_ascending(result, meaning.comes_before)

  if question.series is some(names) { return in_order(names, has_unnamed: false) }
  in_order(
    archive.books.filter_map(listed => listed.book.series),
    has_unnamed: archive.books.any(listed => listed.book.series is none),
  )
}

fn in_order(names: [SeriesName], has_unnamed: Bool) -> List<Series> {
  claim every series: Series {
    result.has(series) == if series is some(name) { names.has(name) } else { has_unnamed }
  }

  claim is_ascending(result, meaning.comes_before)

  sorted = Set.of(names).keys().sorted()
  prove is_ascending(sorted, (one, other) => one < other)

  named: List<Series> = sorted.map(name => some(name))
  prove every name: SeriesName { named.has(name) == names.has(name) }
  if has_unnamed { [none] + named } else { named }
}

pub spec fn are_the_shelves(shelves: [Shelf], question: Question, archive: Archive) -> Bool {
  every shelf in shelves {
    shelf.is_of(archive) and may_count(question, archive, shelf.series)
  }
    and every series: Series {
      if may_count(question, archive, series) {
        any shelf in shelves { shelf.series == series }
      }
    }
    and is_ascending(shelves, (one, other) => meaning.comes_before(one.series, other.series))
}

pub fn shelves_for(question: Question, archive: Archive) -> List<Shelf> {
  claim are_the_shelves(result, question, archive)

  series_for(question, archive).map(series => archive.shelf(series))
}

// The village's strands for each of the question's spellings.
pub fn of_village(
  question: Question,
  archive: Archive,
  shelves: [Shelf],
  village: Str,
) -> List<List<Strand>> {
  proved require are_the_shelves(shelves, question, archive)
  claim result.size == question.spellings.size and every at, strands in result {
    are_right(strands, question, archive, village, question.spellings[at])
  }

  unsearched = shelves.map(shelf => before_searching(shelf, question, archive, village))
  question.spellings.map(spelling => List.filled_by(shelves.size, at => {
    apply_searches(unsearched[at], shelves[at], question, village, spelling)
  }))
}

fn before_searching(shelf: Shelf, question: Question, archive: Archive, village: Str) -> Strand {
  proved require shelf.is_of(archive) and may_count(question, archive, shelf.series)
  claim result.series == shelf.series and every year: Year {
    if question.years.from <= year <= question.years.to {
      if meaning.counts(question, archive, shelf.series, village, year) {
        result.state_in(year)
          == meaning.state_if_unsearched(question, archive, shelf.series, village, year)
      } else {
        result.state_in(year) is none
      }
    }
  }

  books = shelf.books.filter(listed => listed.book.covers.any(span => span.village == village))
  states = question.years.list().map(year => {
    state = what_survives(books, question, village, year, archive.now)
    if state is :not_catalogued and question.series is none { none } else { some(state) }
  })

  Strand { series: shelf.series, from: question.years.from, states }
}

// The state to give if no search settles this village and year.
fn what_survives(
  books: [ListedBook],
  question: Question,
  village: Str,
  year: Year,
  now: Moment,
) -> SeriesState {
  claim result is not :searched
  claim (result is :open | :year_not_over | :incomplete_index_only | :index_only)
    == any listed in books { meaning.holds(listed.book, village, year) }
  claim (result is :open | :year_not_over) == any listed in books {
    meaning.accepts(question, listed.book.kind) and meaning.can_close(listed.book, village, year)
  }

  claim if result is :incomplete_index_only | :index_only {
    (result is :index_only) == question.registers_only
  }

  claim if result is :open | :year_not_over { (result is :open) == meaning.has_ended(year, now) }
  claim (result is :not_catalogued)
    == every listed in books { not meaning.lists(listed.book.covers, village, year) }

  can_be_closed = books.any(listed => {
    kind = listed.book.kind
    kind.is_complete() and question.accepts(kind) and listed.book.holds(village, year)
  })

  if can_be_closed {
    if year < years.current_at(now) { :open } else { :year_not_over }
  } else if books.any(listed => listed.book.holds(village, year)) {
    if question.registers_only { :index_only } else { :incomplete_index_only }
  } else if books.any(listed => spans_include(listed.book.covers, village, year)) {
    :lost
  } else {
    :not_catalogued
  }
}

fn apply_searches(
  strand: Strand,
  shelf: Shelf,
  question: Question,
  village: Str,
  spelling: Str,
) -> Strand {
  claim result.series == strand.series and every year: Year {
    if strand.state_in(year) is not none and any evidence in shelf.searches {
      meaning.settles(question, evidence, village, year, spelling)
    } {
      result.state_in(year) == :searched
    } else {
      result.state_in(year) == strand.state_in(year)
    }
  }

  settled = shelf.years_settled(question, village, spelling)
  states = List.filled_by(strand.states.size, at => {
    state = strand.states[at] else return none
    if years.include(settled, strand.from + at) { SeriesState.searched } else { state }
  })

  Strand { series: strand.series, from: strand.from, states }
}

// The right strands have a state for just the series that count.
pub proof fn tell_the_states(
  strands: [Strand],
  question: Question,
  archive: Archive,
  village: Str,
  year: Year,
  spelling: Str,
) {
  require are_right(strands, question, archive, village, spelling)
  require question.years.from <= year <= question.years.to
  claim every strand in strands {
    if strand.state_in(year) is some(state) {
      meaning.counts_as(question, archive, strand.series, village, year, spelling, state)
    }
  }

  claim every series: Series {
    if meaning.counts(question, archive, series, village, year) {
      any strand in strands {
        strand.series == series
          and strand.state_in(year)
            == meaning.state_of(question, archive, series, village, year, spelling)
      }
    }
  }

  claim every state: SeriesState {
    (any strand in strands { strand.state_in(year) == state }) == any series: Series {
      meaning.counts_as(question, archive, series, village, year, spelling, state)
    }
  }
}
