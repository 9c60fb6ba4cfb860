// A slow, plain version of the reports, written from SPEC.md, README.md and NOTES.md. It works on
// one combination at a time, and calls none of the server's code.

pub data Combination { village: Text, year: Int, spelling: Text }

// The unnamed series is "".
pub data Book {
  is_births: Bool,
  is_complete: Bool,
  is_register: Bool,
  series: Text,
  covered: List<(Text, Int)>,
  lost: List<Int>,
}

pub fn Book.holds(self, village: Str, year: Int) -> Bool {
  @covered.any(each => each.0 == village and each.1 == year) and not @lost.has(year)
}

pub data Search {
  id: Text,
  book: Text,
  read: List<Combination>,
  doubted: List<Combination> = [],  // what an edit to its book has taken away
  finds: List<Combination>,
  is_finished: Bool,
  was_complete: Bool,
  was_register: Bool,
  was_births: Bool,
  hundredths: Int,  // of an hour
  posted_in: Int,
  edits_before: Int,  // how often its book had been edited
}

// A withdrawn search is just removed. `named` has the series that the question names, if any.
pub data Model {
  this_year: Int,
  named: List<Text>,
  registers_only: Bool,
  books: Map<Text, Book> = Map(),
  searches: List<Search> = [],
  edited: List<Text> = [],  // the book of each edit
}

pub fn Model.book(self, id: Str) -> Book { @books.get(id) else panic("no such book") }

fn Model.can_close(self, book: Book, at: Combination) -> Bool {
  is_proof = if @registers_only { book.is_register } else { book.is_complete }
  book.is_births and is_proof and book.holds(at.village, at.year)
}

fn Search.read_in_full(self, at: Combination) -> Bool {
  @read.has(at) and @is_finished and at.year < @posted_in
}

fn Model.settles(self, search: Search, at: Combination) -> Bool {
  was_proof = if @registers_only { search.was_register } else { search.was_complete }
  search.read_in_full(at) and was_proof and search.was_births and not search.doubted.has(at)
}

pub fn Model.revise(edit self, id: Str, book: Book) {
  @books[id] = book
  @edited.push(id)
  for i in 0..@searches.size {
    if @searches[i].book == id {
      taken_away = @searches[i].read.filter(at => not @can_close(book, at))
      @searches[i].doubted += taken_away
    }
  }
}

fn Model.birth_searches(self) -> List<Search> {
  @searches.filter(search => search.was_births or @book(search.book).is_births)
}

fn Model.series_of(self, search: Search) -> Text { @book(search.book).series }

fn Model.state(self, series: Str, at: Combination) -> Str {
  if @searches.any(search => @series_of(search) == series and @settles(search, at)) {
    return "searched"
  }

  books = @books.values().filter(book => book.is_births and book.series == series)
  if books.any(book => @can_close(book, at)) {
    return if at.year < @this_year { "open" } else { "year_not_over" }
  }

  if books.any(book => book.holds(at.village, at.year)) {
    return if @registers_only { "index_only" } else { "incomplete_index_only" }
  }

  if books.any(book => book.covered.has((at.village, at.year))) { return "lost" }
  "not_catalogued"
}

// Returns each series that counts, with its state.
pub fn Model.states(self, at: Combination) -> List<(Text, Text)> {
  var counted = copy @named
  for _, book in @books {
    if @named.is_empty() and book.is_births and book.covered.has((at.village, at.year)) {
      counted.push_unique(book.series)
    }
  }

  counted.sorted().map(series => (copy series, "{@state(series, at)}"))
}

// Returns the status and the reason.
pub fn Model.verdict(self, at: Combination) -> Text {
  states = @states(at).map(each => each.1)
  if states.is_empty() { return "no_records not_catalogued" }
  if states.all(state => state == "searched") {
    is_found = @birth_searches().any(search => search.finds.has(at))
    return if is_found { "searched found" } else { "searched ruled_out" }
  }

  for state in ["open", "year_not_over", "incomplete_index_only", "index_only"] {
    if states.has(state) { return "unsearched {state}" }
  }

  if states.has("not_catalogued") { return "no_records not_catalogued" }
  if states.has("searched") { "no_records partly_lost" } else { "no_records lost" }
}

// Returns each book to search, with what it closes.
pub fn Model.advice(self, asked: [Combination]) -> List<(Text, List<Combination>)> {
  var open = asked.flat_map(
    at => @states(at).filter(each => each.1 == "open").map(each => (copy each.0, at))
  )
  var advice = List<(Text, List<Combination>)>()
  while not open.is_empty() {
    var best = "", most = List<(Text, Combination)>()
    for id, book in @books {
      closed = open.filter(((series, at)) => series == book.series and @can_close(book, at))
      if closed.size > most.size { (best, most) = (id, closed) }
    }

    open.retain(each => not most.has(each))
    advice.push((best, most.map(each => each.1)))
  }

  advice
}

// Returns each find, with the id of its search.
pub fn Model.finds(self, asked: [Combination]) -> List<(Text, Combination)> {
  @birth_searches().flat_map(search => {
    search.finds.filter(at => asked.has(at)).map(at => (copy search.id, at))
  })
}

pub data Effort {
  search: Text,
  book: Text,
  series: Text,
  read: Int,
  closed: Int,
  repeated: Int,
  repeats: List<Text>,
  hundredths: Int,
  repeated_hundredths: Int,
}

pub fn Model.effort(self, asked: [Combination]) -> List<Effort> {
  searches = @birth_searches().filter(search => {
    not @registers_only or (search.was_register and @book(search.book).is_register)
  })

  var efforts = List<Effort>()
  for position, search in searches {
    read = asked.filter(at => search.read.has(at))
    series = @series_of(search)
    if read.is_empty() or not (@named.is_empty() or @named.has(series)) { continue }

    earlier = searches[..position].filter(other => @series_of(other) == series)
    closed =
      read.count(at => @settles(search, at) and not earlier.any(other => @settles(other, at)))
    originals = read.filter_map(at => @original(search, at, earlier))
    efforts.push(Effort {
      search: search.id,
      book: search.book,
      series,
      read: read.size,
      closed,
      repeated: originals.size,
      repeats: earlier.map(other => other.id).filter(id => originals.has(id)),
      hundredths: search.share(read.size),
      repeated_hundredths: search.share(originals.size),
    })
  }

  efforts
}

// The id of the earlier search that this one duplicates, if there is one.
fn Model.original(self, search: Search, at: Combination, earlier: [Search]) -> Text? {
  if earlier.first_where(other => @settles(other, at)) is some(other) { return other.id }
  earlier.first_where(other => {
    is_same_index = other.book == search.book
      and other.was_births == search.was_births
      and not other.was_complete
      and not search.was_complete
    is_unedited = other.book == search.book and other.edits_before == search.edits_before
    (is_same_index or is_unedited) and other.read_in_full(at)
  })?.id
}

// Rounds to the nearest hundredth of an hour, and a half to the even one.
fn Search.share(self, combinations: Int) -> Int {
  spent = @hundredths * combinations
  (whole, twice_rest) = (spent / @read.size, spent % @read.size * 2)
  if twice_rest > @read.size or (twice_rest == @read.size and whole % 2 == 1) {
    whole + 1
  } else {
    whole
  }
}
