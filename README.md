# Searched and Not Found

An HTTP service that adds up heir researchers' archive searches into coverage by village, year and
surname spelling, showing what has really been ruled out.

A librarian catalogues which books cover which villages in which years. Researchers post their
searches, and ask questions. Each question is answered from the searches of every case, with its
coverage, its gaps, the effort that was duplicated and the books to search next. One server belongs
to one firm.

## Running it

    stet build
    ADMIN_NAME=admin ADMIN_PASSWORD='a long password' tmp/main

It listens on `HOST` and `PORT` (127.0.0.1:8080), and keeps its data in the folder `DATA` (data/).
The two `ADMIN_` settings add an admin on the first start. In another shell:

```sh
token=$(curl -s 127.0.0.1:8080/login --json '{"name":"admin","password":"a long password"}' |
  sed 's/.*"token":"\([^"]*\)".*/\1/')
api() { path=$1; shift; curl -s -H "Authorization: Bearer $token" "127.0.0.1:8080$path" "$@"; echo; }
add() { api "$1" --json "$2" | cut -d '"' -f 4; }  # prints the new id

wola=$(add /villages '{"name":"Wola"}')
book=$(add /books '{"title":"St Anne, baptisms","records":"births","kind":"register",
  "covers":[{"village":"'$wola'","years":{"from":1800,"to":1899}}],"lost":[{"from":1860,"to":1864}]}')
add /searches '{"case":"Kowal estate","book":"'$book'","years":{"from":1840,"to":1859},
  "spellings":["Nowak"],"hours":3.5,"result":"nothing_found"}'
question=$(add /questions '{"case":"Nowak estate","subject":"Siblings of Jan","records":"births",
  "villages":["'$wola'"],"years":{"from":1850,"to":1869},"spellings":["Nowak","Novak"]}')

api /questions/$question/coverage         # 40 combinations: 10 searched, 20 unsearched, 10 no_records
api /questions/$question/recommendations  # the register closes 20
```

## The API
Everything but `POST /login` and `GET /healthz` needs a token. A librarian may do all that a
researcher may, and an admin all that a librarian may.

| Route | Who | Body or query |
|-|-|-|
| `POST /login`, `POST /logout` | anyone | `name` and `password` to log in |
| `PUT /me/password` | researcher | `old_password`, `new_password` |
| `POST /staff` | admin | `name`, `password`, `role` (`researcher` or `librarian`) |
| `PUT /staff/:id` | admin | `role`, `disabled` |
| `POST /villages`, `PUT /villages/:id` | librarian | `name` |
| `POST /books` | librarian | `title`, `records`, `kind`, `covers`, and optionally `lost` and `notes` |
| `PUT /books/:id` | librarian | the whole book again, with the `revision` that was read |
| `POST /searches` | researcher | `case`, `book`, `years`, `spellings`, `hours`, `result`, and optionally `finds` and `notes` |
| `POST /searches/:id/withdrawal` | its researcher, or a librarian | `reason` |
| `POST /questions` | researcher | `case`, `subject`, `records`, `villages`, `years`, `spellings` |
| `GET /staff`, `/villages`, `/books`, `/searches`, `/questions` | researcher | `cursor` and `limit`. Books also take `village`, and the last two take `case` |
| `GET /books/:id`, `/searches/:id`, `/questions/:id` | researcher | |
| `GET /questions/:id/coverage`, `/gaps`, `/effort`, `/recommendations` | researcher | `limit` for recommendations: 10, or up to 100 |

- `records` is `births`, `marriages`, `deaths`, `wills` or `censuses`.
- `kind` is `register`, `complete_index` or `incomplete_index`.
- `years` include both ends. For a boundary change, end the village's years in one book's `covers`
  and begin them in another's. For a lost volume, or lost pages, list the years in `lost`.
- `result` is `nothing_found`, `found` or `inconclusive`. The first two say that every year was read
  for every spelling. `found` needs `finds`, each with a `village`, a `year`, a `spelling` and
  optionally the `entry`.
- A list is `{"items":[…],"next":CURSOR}`, and an error is `{"error":CODE,"message":…}`. To retry a
  write safely, send an `Idempotency-Key` header.

### The reports
**Coverage** has totals, the same by village, year and spelling, the finds, and stretches of years
for each village and spelling. **Gaps** has just the unsearched stretches.

| Status | Reason | Meaning |
|-|-|-|
| `searched` | `ruled_out` | Somebody finished searching a register or a complete index, and nobody found an entry |
| `searched` | `found` | The same, but somebody found an entry |
| `unsearched` | `open` | A surviving book could settle it |
| `unsearched` | `incomplete_index_only` | Only an incomplete index survives |
| `no_records` | `lost` | Every book that covered it is lost |
| `no_records` | `not_catalogued` | No book is known to cover it |

**Effort** lists each search that touches the question, with how many combinations it `read`, was
the first to settle (`closed`) and `repeated`, which searches it `repeats`, and its share of hours.

**Recommendations** is a plan: the book that closes the most, then the one that closes the most of
what's left, and so on, each with the villages, spellings and years to read.

## What's proved, and what's tested
These are proved, for any books and searches that a report is given. src/meaning.stet defines the terms.
- Each combination in a question gets exactly one status, and the three totals add up to villages ×
  years × spellings.
- A combination is searched exactly when a finished search read it in a register or a complete
  index that still holds it. So an incomplete index never rules a record out. Otherwise it's
  unsearched if any book holds it, and without records if none does. It's ruled out exactly when
  it's searched and nobody found an entry there.
- A book is never recommended for ground that's searched, that it can't close, or that an earlier
  book in the plan closes.
- A new search is credited with just the years that were named, in the villages that its book holds.

It's also proved that no route alters or removes a search, files one in another's name, or withdraws
one for anyone but its researcher or a librarian.

These are only tested, mostly by comparing the running server's reports with a plain model:
- gathering a question's books and searches, which leaves out withdrawn searches and other types of record
- matching spellings, and which reason unsearched ground or ground without records is given
- that the recommended books close the most, and that none is missed
- duplicated effort and its hours
- turning the results into replies: the stretches, the gaps and the breakdowns
- who may use each route, and that an acknowledged search survives a crash

That only a librarian changes the catalogue is checked on every change.

On four cores, each report on the largest question (300,000 combinations) took 1 to 2 seconds, with
3,000 books and 20,000 searches that all bear on it.
