# Searched and Not Found

An HTTP service that adds up heir researchers' archive searches into coverage by village, year and
surname spelling, showing what has really been ruled out.

A librarian catalogues which books cover which villages in which years. Researchers post their
searches, and ask questions. Each question is answered from the searches of every case, with its
coverage, its gaps, the effort that was duplicated and the books to search next. One server belongs
to one firm.

## Running it

    stet build
    ADMIN_NAME=admin ADMIN_PASSWORD='a long password' tmp/main

It listens on `HOST` and `PORT` (127.0.0.1:8080), and keeps its data in the folder `DATA` (data/).
The two `ADMIN_` settings add an admin, on the first start with that name. In another shell:

```sh
token=$(curl -s 127.0.0.1:8080/login --json '{"name":"admin","password":"a long password"}' |
  sed 's/.*"token":"\([^"]*\)".*/\1/')
api() { path=$1; shift; curl -s -H "Authorization: Bearer $token" "127.0.0.1:8080$path" "$@"; echo; }
add() { api "$1" --json "$2" | cut -d '"' -f 4; }  # prints the new id

wola=$(add /villages '{"name":"Wola"}')
book=$(add /books '{"title":"St Anne, baptisms","records":"births","kind":"register",
  "covers":[{"village":"'$wola'","years":{"from":1800,"to":1899}}],"lost":[{"from":1860,"to":1864}]}')
add /searches '{"case":"Kowal estate","book":"'$book'","years":{"from":1840,"to":1859},
  "spellings":["Nowak"],"hours":3.5,"result":"nothing_found"}'
question=$(add /questions '{"case":"Nowak estate","subject":"Siblings of Jan","records":"births",
  "villages":["'$wola'"],"years":{"from":1850,"to":1869},"spellings":["Nowak","Novak"]}')

api /questions/$question/coverage         # 40 combinations: 10 searched, 20 unsearched, 10 no_records
api /questions/$question/recommendations  # the register closes 20
```

A village that kept a register for each faith has each in its own `series`:

```sh
lipa=$(add /villages '{"name":"Lipa"}')
register() { add /books '{"title":"Lipa, births","series":"'$1'","records":"births","kind":"register",
  "covers":[{"village":"'$lipa'","years":{"from":1800,"to":1899}}]}'; }
catholic=$(register Catholic)
jewish=$(register Jewish)
add /searches '{"case":"Nowak estate","book":"'$catholic'","years":{"from":1850,"to":1859},
  "spellings":["Nowak"],"hours":2,"result":"nothing_found"}'
question=$(add /questions '{"case":"Nowak estate","subject":"Cousins of Jan","records":"births",
  "villages":["'$lipa'"],"years":{"from":1850,"to":1859},"spellings":["Nowak"]}')

api /questions/$question/coverage         # all 10 are open: catholic is searched, and jewish is open
api /questions/$question/recommendations  # the Jewish register closes 10
```

With `"series":["Catholic"]` in the question, all 10 would be ruled out.

### When an admin leaves
Admins can't disable or enable each other, so the operator restarts the server with `DISABLE_ADMIN` set
to their name. The same start can add a successor:

    DISABLE_ADMIN=admin ADMIN_NAME=second ADMIN_PASSWORD='another long password' tmp/main

Their tokens and password stop working before any request is served, and they stay disabled without the
setting. Their searches still count, in their name. If the name isn't an admin's, the server says so and
doesn't start.

## The API
Everything but `POST /login` and `GET /healthz` needs a token. A librarian may do all that a
researcher may, and an admin all that a librarian may.

| Route | Who | Body or query |
|-|-|-|
| `POST /login`, `POST /logout` | anyone | `name` and `password` to log in |
| `PUT /me/password` | researcher | `old_password`, `new_password` |
| `POST /staff` | admin | `name`, `password`, `role` (`researcher` or `librarian`) |
| `PUT /staff/:id` | admin | `role`, `disabled` |
| `POST /villages`, `PUT /villages/:id` | librarian | `name` |
| `POST /books` | librarian | `title`, `records`, `kind`, `covers`, and optionally `series`, `lost` and `notes` |
| `PUT /books/:id` | librarian | the same, with the `revision` that was read |
| `POST /searches` | researcher | `case`, `book`, `years`, `spellings`, `hours`, `result`, and optionally `villages`, `finds` and `notes` |
| `POST /searches/:id/withdrawal` | its researcher, or a librarian | `reason` |
| `POST /questions` | researcher | `case`, `subject`, `records`, `villages`, `years`, `spellings`, and optionally `series` and `registers_only` |
| `GET /staff`, `/villages`, `/books`, `/searches`, `/questions` | researcher | `cursor` and `limit`. Books also take `village`, and the last two take `case` |
| `GET /books/:id`, `/searches/:id`, `/questions/:id` | researcher | |
| `GET /questions/:id/coverage`, `/gaps`, `/effort`, `/recommendations` | researcher | `limit` for recommendations: 10, or up to 100 |

- `records` is `births`, `marriages`, `deaths`, `wills` or `censuses`.
- `kind` is `register`, `complete_index` or `incomplete_index`.
- `years` include both ends. For a boundary change, end the village's years in one book's `covers`
  and begin them in another's. For a lost volume, or lost pages, list the years in `lost`.
- A book's `series` is a name of 1 to 100 characters. Books with none form one unnamed series, shown
  as `null`. A book keeps its searches when its series changes. A save that would leave the catalogue
  with more than 20 names gets 422 `too_many_series`.
- A `PUT` that leaves out `series`, `lost` or `notes` keeps what the book has. To remove them, send
  `null` for `series`, `[]` for `lost` or `""` for `notes`.
- A question's `series` is a list of 1 to 20 names, or `null`.
- A question's `registers_only` is `true` or `false`. Left out or `null`, it's `false`.
- **Name a search's `villages` whenever you didn't read all of the book's,** as when a plan sends you to
  just one of them. It's a list of 1 to 500 ids. The search is credited with only those, its finds have
  to be in them, and its hours are spread over just that ground. Left out or `null`, it says that every
  village in the book was read, and can rule them all out, for every case. An id that isn't in the
  catalogue gets 422 `unknown_village`.
- `result` is `nothing_found`, `found` or `inconclusive`. The first two say that every year was read
  for every spelling. `found` needs `finds`, each with a `village`, a `year`, a `spelling` and
  optionally the `entry`.
- A search is shown with its book's `book_kind`, `book_records` and `ground` as they were when it was
  posted. The oldest searches have no `book_records`.
- A list is `{"items":[…],"next":CURSOR}`, and an error is `{"error":CODE,"message":…}`. To retry a
  write safely, send an `Idempotency-Key` header.

### The reports
**Coverage** has totals, the same by village, year and spelling, the finds, and stretches of years
for each village and spelling. **Gaps** has just the unsearched stretches, and counts their
combinations in `unsearched`. Its `not_catalogued` counts the combinations with that reason, which
aren't gaps, though they may never have been searched.

If a question names series, exactly those count, even where they have no book. Otherwise a series
counts for a village and year if one of its books of the question's type covers them, lost or not.
Each stretch lists those that count in `series`, as `{"name":…,"state":…}`, with the unnamed one first
and the rest by code point. A series' state comes from its own books and their searches alone:

| State | Meaning |
|-|-|
| `searched` | Somebody finished searching a register or a complete index after the year had ended. One book is enough, even if others in the series cover it (see below) |
| `open` | A surviving book could settle it |
| `year_not_over` | The same, but not until the year has ended, in UTC. No book is recommended for it yet |
| `incomplete_index_only` | Only an incomplete index survives |
| `index_only` | In its place with `registers_only`: only an index survives, complete or not |
| `not_catalogued` | No book is known to cover it |
| `lost` | Every book that covered it is lost |

A combination has the first of these reasons that applies:

| Status | Reason | The series that count |
|-|-|-|
| `no_records` | `not_catalogued` | There are none |
| `searched` | `found` | All are `searched`, and somebody found an entry, in any series at all |
| `searched` | `ruled_out` | All are `searched` |
| `unsearched` | `open` | One is `open` |
| `unsearched` | `year_not_over` | One is `year_not_over` |
| `unsearched` | `incomplete_index_only` | One is `incomplete_index_only` |
| `unsearched` | `index_only` | One is `index_only` |
| `no_records` | `not_catalogued` | One is `not_catalogued` |
| `no_records` | `partly_lost` | One is `searched`, and the rest are `lost` |
| `no_records` | `lost` | All are `lost` |

**`ruled_out` can rest on one book of each series.** One searched book settles ground that several in
its series cover. So if a village changed parish partway through a year, or its faiths' registers
haven't been given their series, a search of one rules out an entry that may be in another, and the
other isn't recommended.

**Effort** lists each search that touches the question, with its book's `series`, how many
combinations it `read`, was the first to settle (`closed`) and `repeated`, which searches it `repeats`,
and its share of hours. A search is judged only against those of its own series. If the question names
series, searches of any other are left out. Reading ground again in the same book, with no edit to it in
between, stays a repeat even if the book is later made an incomplete index or those years are lost.

**Recommendations** is a plan: the book that closes the most, then the one that closes the most of
what's left, and so on, each with its `series` and the villages, spellings and years to read. A book
closes what's `open` in its own series, even where another series is lost or still to be read.

### Insisting on the registers
Even a complete index can misspell a name or skip a line, so some courts accept only the register. For
a question with `"registers_only":true`, with or without `series`, only a search of a register settles
anything:
- **Coverage and gaps.** Ground that a surviving register holds stays `open`, or `year_not_over`, until
  a register of that series is searched, however often its indexes were. Where only an index survives,
  it's `index_only`.
- **Recommendations.** The plan has only registers, even where their indexes have been searched.
- **Effort.** Searches of indexes are left out, with their hours. A search of a register is judged only
  against other searches of registers in its series.
- **A find in an index still counts.** It's listed, and its combination is never `ruled_out`.
- **The book has to have been a register ever since it was searched.** If a librarian makes it an index,
  even for a moment, it has to be searched again.

The same searches go on counting for every other question as they always did.

## What's proved, and what's tested
These are proved for any stored books and searches, from the rows to the record that a route replies
with. src/reports.stet has the main claims, and src/meaning.stet and src/on_file.stet define the terms.

**They're about what was posted, not what was read in the archive.** A search that names no `villages` is
taken to have read every village in its book, as the book was catalogued when the search was posted. And
an incomplete index counts as a complete one if it's marked complete between the reading and the posting.

**Coverage and gaps**
- Each combination in a question is in exactly one stretch, with the status and the reason in the
  table above. That stretch lists just the series that count, in order, each with its state. The totals
  add up to villages × years × spellings, and they and the breakdowns count those same combinations.
- A series is searched for a combination exactly when some search read it, and all of these hold:
  - The search was finished, isn't withdrawn, and was posted after the year had ended.
  - Its book is in that series now.
  - Ever since the search was posted, the book has held that village and year, had the question's type
    of record, and been a register or a complete index. With `registers_only`, it has been a register.
- So an incomplete index never rules a record out, and with `registers_only` no index does.
- A combination is searched exactly when some series counts, and all that count are searched. So nothing
  is ruled out while one of them is unread, lost, uncatalogued or only in an incomplete index.
- If neither the question nor any book names a series, the reason follows from the unnamed one alone.
- No edit to a book makes an earlier search settle more of that book. The search loses only the ground
  that a new search of the edited book couldn't settle.
- An edit that keeps a book's series, covers and type of record, such as marking years lost or making
  an index a register, makes nothing searched. An edit to one of those three can rule ground out.
- Nothing is ruled out where a search that isn't withdrawn found an entry under the same spelling. That
  goes for any series and any kind of book, if the book had the question's type of record then or has
  it now. The report lists those finds, and no others.
- The gaps have every unsearched combination, and no other. Their `unsearched` and `not_catalogued`
  are exact.

**Recommendations**
- A book is never recommended for ground that's searched in its series, that it can't close, whose year
  isn't over, or that an earlier book of its series in the plan closes. Nor is one whose series the
  question leaves out, or an index if the question has `registers_only`.
- Each book closes the most of what's left, among those that the question accepts, and `closes` says how
  much. The lower id wins a tie.
- A plan that's shorter than its `limit` covers all that's open in each series that counts.

**Effort**
- Every search that read part of the question is listed, with its book's series, if the book had the
  question's type of record then or has it now. The exceptions are never listed: a withdrawn search,
  one in a series that the question leaves out, and, with `registers_only`, one whose book was an index
  when it was posted or is one now.
- `read`, `closed` and `repeated` are exact, taking each series' searches in the order of their ids.
  Ground that a search was the first in its series to settle, or to read, is never counted as repeated.
  With `registers_only`, nor is ground that had only been read in indexes.
- Ground is always counted as repeated if an earlier search that isn't withdrawn finished reading it after
  the year had ended, and both saved the same revision of the same book, whatever the book is now.

These are proved of the functions that turn a request into a row:
- A search is accepted exactly when its book holds some of its villages and years, its finds agree with
  its result and each find is inside it. It keeps just the spellings, finds, hours and result that were
  posted, and is credited with just the villages and years that were named, as far as its book holds
  them. So it never rules out a village that it leaves out. Refusing an unknown village is only tested.
- A question keeps just the villages, years, spellings, series, type of record and `registers_only` that
  were sent.

These are proved for every route, and are checked on every change too:
- No search is altered, removed or filed in another's name, and only its researcher or a librarian
  withdraws one. A new search saves its book's kind, type of record and revision as they are.
- Only a librarian changes the catalogue, and nothing is removed from it. A book's first known type
  of record is remembered, and so are the ground that each edit adds and the last edit that turned an
  index into a register.
- No question is edited or removed.

It's also proved that every route but `POST /login` and `GET /healthz` asks for a token.

**Where the proofs stop.** They take the store's word for its rows and indexes, and say nothing of a
request that panics or runs out of time or memory. "Ever since" covers only the edits that the server
recorded, and older releases recorded fewer. So a register that was made a complete index and put back,
before there was `registers_only`, is taken to have been a register throughout. A search with no
`book_records` is taken to be of its book's first known type. NOTES.md says what to do about both.

These are only tested, mostly by comparing the running server with a plain model:
- which typed spellings, series, villages and cases count as the same one, and that no village is
  added twice. Some that a reader would call the same are kept apart, such as GROSS and Groß (see
  REVIEWS.md), and a find under one doesn't keep the other from being ruled out
- that a book keeps the series that was sent, and that the catalogue has at most 20
- that an edit keeps whatever it leaves out
- that a question that was already on file doesn't have `registers_only`
- that a stretch is as long as it can be
- that an upgrade changes nothing in a saved book, search or question, but to show its spellings and
  series as they would be if they were typed today
- which searches an effort row `repeats`, its hours, and that it's listed once
- that a year ends at midnight in UTC, and that the routes take the time from the clock
- that ids sort in the order that books and searches were added
- that a route saves the row that it made and reports on the question that was named, and the JSON
  and the names in a reply
- that a valid request gets through its route, signing in, who may manage the staff, and that
  anybody who leaves can be shut out
- that an acknowledged search survives a crash

On four cores, each report on the largest question (300,000 combinations) took about a second or less,
with 3,000 small books and 20,000 searches that all bear on it. If each book covers 500 villages, it
takes about 15 s. Its recommendations took half a second among 20,000 registers that each cover all
of it. A plan of 100 books took 3 to 4 s among 1,000 that each have 500 entries in `covers` and 50 in
`lost`, and that time grows with the number of such books.

Among 1,000 registers in 20 series that each cover all of that question, each report took 0.3 s or
less. Coverage and gaps list every series in every stretch, so they can be large. With 300,000
stretches and 21 series, one was 240 MB and took 1 to 3 s, and the server grew to 700 MB. With names of
100 letters it was 800 MB, and the server grew to 2.6 GB. These two reports and the plan may each hold
2 GiB at once, and get 507 past that, which names of more than about 100 bytes could reach. With the
1,000 fragmented books above in 20 series, each of the three took about 8 s.
