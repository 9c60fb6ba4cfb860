// A slow, plain version of the reports, written from SPEC.md and NOTES.md. It works on one
// combination at a time, and calls none of the server's code.

pub data Combination { village: Text, year: Int, spelling: Text }

pub data Book { is_births: Bool, is_complete: Bool, covered: List<(Text, Int)>, lost: List<Int> }

pub fn Book.holds(self, village: Str, year: Int) -> Bool {
  @covered.any(each => each.0 == village and each.1 == year) and not @lost.has(year)
}

pub data Search {
  id: Text,
  book: Text,
  read: List<Combination>,
  doubted: List<Combination> = [],  // what an edit to its book has taken away
  finds: List<Combination>,
  is_finished: Bool,
  was_complete: Bool,
  was_births: Bool,
  hundredths: Int,  // of an hour
  posted_in: Int,
}

// A withdrawn search is just removed.
pub data Model { this_year: Int, books: Map<Text, Book> = Map(), searches: List<Search> = [] }

pub fn Model.book(self, id: Str) -> Book { @books.get(id) else panic("no such book") }

fn Book.can_close(self, at: Combination) -> Bool {
  @is_births and @is_complete and @holds(at.village, at.year)
}

fn Search.read_in_full(self, at: Combination) -> Bool {
  @read.has(at) and @is_finished and at.year < @posted_in
}

fn Search.settles(self, at: Combination) -> Bool {
  @read_in_full(at) and @was_complete and @was_births and not @doubted.has(at)
}

pub fn Model.revise(edit self, id: Str, book: Book) {
  @books[id] = book
  for edit search in @searches {
    if search.book == id {
      search.doubted += search.read.filter(at => not book.can_close(at))
    }
  }
}

fn Model.birth_searches(self) -> List<Search> {
  @searches.filter(search => search.was_births or @book(search.book).is_births)
}

// Returns the status and the reason.
pub fn Model.verdict(self, at: Combination) -> Str {
  if @searches.any(search => search.settles(at)) {
    is_found = @birth_searches().any(search => search.finds.has(at))
    return if is_found { "searched found" } else { "searched ruled_out" }
  }

  books = @books.values().filter(book => book.is_births)
  if books.any(book => book.can_close(at)) {
    return if at.year < @this_year { "unsearched open" } else { "unsearched year_not_over" }
  }

  if books.any(book => book.holds(at.village, at.year)) {
    return "unsearched incomplete_index_only"
  }

  if books.any(book => book.covered.has((at.village, at.year))) { return "no_records lost" }
  "no_records not_catalogued"
}

// Returns each book to search, with what it closes.
pub fn Model.advice(self, asked: [Combination]) -> List<(Text, List<Combination>)> {
  var open = asked.filter(at => @verdict(at) == "unsearched open")
  var advice = List<(Text, List<Combination>)>()
  while not open.is_empty() {
    var best = "", most = List<Combination>()
    for id, book in @books {
      closed = open.filter(at => book.can_close(at))
      if closed.size > most.size { (best, most) = (id, closed) }
    }

    open.retain(at => not most.has(at))
    advice.push((best, most))
  }

  advice
}

// Returns each find, with the id of its search.
pub fn Model.finds(self, asked: [Combination]) -> List<(Text, Combination)> {
  @birth_searches().flat_map(search => {
    search.finds.filter(at => asked.has(at)).map(at => (copy search.id, at))
  })
}

pub data Effort {
  search: Text,
  book: Text,
  read: Int,
  closed: Int,
  repeated: Int,
  repeats: List<Text>,
  hundredths: Int,
  repeated_hundredths: Int,
}

pub fn Model.effort(self, asked: [Combination]) -> List<Effort> {
  searches = @birth_searches()
  var efforts = List<Effort>()
  for position, search in searches {
    read = asked.filter(at => search.read.has(at))
    if read.is_empty() { continue }

    earlier = searches[..position]
    closed = read.count(at => search.settles(at) and not earlier.any(other => other.settles(at)))
    originals = read.filter_map(at => search.original(at, earlier))
    efforts.push(Effort {
      search: search.id,
      book: search.book,
      read: read.size,
      closed,
      repeated: originals.size,
      repeats: earlier.map(other => other.id).filter(id => originals.has(id)),
      hundredths: search.share(read.size),
      repeated_hundredths: search.share(originals.size),
    })
  }

  efforts
}

// The id of the earlier search that this one duplicates, if there is one.
fn Search.original(self, at: Combination, earlier: [Search]) -> Text? {
  if earlier.first_where(other => other.settles(at)) is some(other) { return other.id }
  earlier.first_where(other => {
    is_same_index = other.book == @book
      and other.was_births == @was_births
      and not other.was_complete
      and not @was_complete
    is_same_index and other.read_in_full(at)
  })?.id
}

// Rounds to the nearest hundredth of an hour, and a half to the even one.
fn Search.share(self, combinations: Int) -> Int {
  spent = @hundredths * combinations
  (whole, twice_rest) = (spent / @read.size, spent % @read.size * 2)
  if twice_rest > @read.size or (twice_rest == @read.size and whole % 2 == 1) {
    whole + 1
  } else {
    whole
  }
}
