# Searched and Not Found

A probate firm has to show that it looked properly for a dead person's relatives. This HTTP service adds
up the firm's archive searches, and shows what has really been ruled out.

A librarian catalogues which record books cover which villages in which years. Researchers post their
searches, and ask questions, such as whether a Nowak was born in Wola between 1850 and 1869. The service
answers from the searches of every case. It says whether each *combination* of village, year and surname
spelling is searched, unsearched or without surviving records. It also reports the effort that was
duplicated, and plans which books to search next.

A village may have kept several *series* of books, such as one for each faith, and each series has to be
searched. For a court that doesn't accept indexes, a question can ask for `registers_only`.

## Running it
Build the server, and start it with a first admin. One server belongs to one firm.

    stet build
    ADMIN_NAME=admin ADMIN_PASSWORD='a long password' tmp/main

In another shell, catalogue a book, post a search of it, ask a question, and read the answers.

```sh
token=$(curl -s 127.0.0.1:8080/login --json '{"name":"admin","password":"a long password"}' |
  sed 's/.*"token":"\([^"]*\)".*/\1/')
api() { route=$1; shift; curl -s -H "Authorization: Bearer $token" "127.0.0.1:8080$route" "$@"; echo; }
add() { api "$1" --json "$2" | cut -d '"' -f 4; }  # prints the new id

wola=$(add /villages '{"name":"Wola"}')
book=$(add /books '{"title":"St Anne, baptisms","records":"births","kind":"register",
  "covers":[{"village":"'$wola'","years":{"from":1800,"to":1899}}],"lost":[{"from":1860,"to":1864}]}')
add /searches '{"case":"Kowal estate","book":"'$book'","years":{"from":1840,"to":1859},
  "spellings":["Nowak"],"hours":3.5,"result":"nothing_found"}'
question=$(add /questions '{"case":"Nowak estate","subject":"Siblings of Jan","records":"births",
  "villages":["'$wola'"],"years":{"from":1850,"to":1869},"spellings":["Nowak","Novak"]}')

api /questions/$question/coverage
api /questions/$question/recommendations
```

The coverage has 40 combinations. The search for the Kowal estate rules out 10, the lost volume leaves 10
without records, and 20 are unsearched. The plan recommends the register, which closes those 20.

## What's proved, and what's only tested
These rules are proved. Those about a report hold for any stored books and searches, from the rows to the
record that a route replies with. src/reports.stet has the main claims, and the [reference](#reference)
explains the words.

**Coverage and gaps**
- Each combination in a question is counted exactly once, with the status, reason and series that the
  reference gives it. The totals and breakdowns count those same combinations, and the gaps are exactly
  the unsearched ones.
- A combination is searched exactly when some series counts for it, and every one that counts is searched.
- A series is searched exactly when a finished search that isn't withdrawn read the combination, in a book
  that's now in that series, and was posted after the year had ended. Ever since, that book has to have
  held the village and year, had the question's type of record, and been a register or a complete index.
  So an incomplete index never rules a record out. With `registers_only`, no index does.
- Nothing is ruled out where a search that isn't withdrawn found an entry under the same spelling, in any
  book that had the question's type of record then or has it now. Just those finds are listed.
- No edit makes an earlier search settle more of its book. An edit that keeps the book's series, covers
  and type of record, such as marking years lost, makes nothing searched.

**The plan**
- A book is never recommended for ground that's searched in its series, that it can't close, whose year
  isn't over, or that an earlier book of its series in the plan closes. Nor is one whose series the question
  leaves out, or an index if it has `registers_only`.
- Of the books that it may have, each closes the most of what's left, and `closes` says how much. The lower
  id wins a tie.
- A plan that's shorter than its `limit` covers all that's open in each series that counts.

**Effort**
- Every search that read part of the question is listed, apart from those that the reference leaves out,
  which never are. Its `read`, `closed` and `repeated` are exact, in the order of the searches' ids.
- Ground that a search was the first in its series to settle, or to read, is never counted as repeated.
  With `registers_only`, nor is ground that had only been read in indexes.
- Ground is always counted as repeated if an earlier search that isn't withdrawn finished reading it after
  the year had ended, and both saved the same revision of the same book, whatever the book is now.

**What's filed**
- A search is accepted exactly when its book holds some of its villages and years, and its finds agree
  with its result and lie inside it. It keeps what was posted, and is credited with just the villages and
  years that it names, as far as its book holds them.
- A question keeps just the villages, years, spellings, series, `records` and `registers_only` that were sent.
- No route alters a search, removes it or files it in another's name, and only its researcher or a
  librarian withdraws it. It saves its book's kind, type of record and revision as they are.
- Only a librarian changes the catalogue, nothing is removed from it, and each edit records what it added.
  No question is edited or removed.
- Every route but `POST /login` and `GET /healthz` asks for a token.

The proofs are about what was posted, and not what was read in the archive. They take the store's word for
its rows and indexes, and say nothing of a request that panics or runs out of time or memory.

**The rest is only tested,** mostly on the running server, whose reports are also compared with a plain
model. In particular, only tests show:
- which typed names count as the same one, and that no village is added twice
- that a book keeps the series that was sent, that there are at most 20, that an edit keeps what it leaves
  out, and that an unknown village is refused
- that a stretch is as long as it can be, and that an effort row is listed once, with the right hours and
  `repeats`
- that a year ends at midnight in UTC by the server's clock, and that ids sort in the order they were made
- that a route lets a valid request through, saves the row that it made, reports on the question that was
  named, and writes the right JSON
- that signing in works, that only an admin manages the staff, and that anybody can be shut out
- that an acknowledged search survives a crash
- that an older release's rows are read unchanged, but for bringing their spellings and series up to date

## Limits
A firm that shows its coverage to a court needs to know these. **The first eight can give a false
`ruled_out`.**

1. **A search is credited with its book as it's catalogued at the time of posting.** If an incomplete index
   is read, then marked complete, and the search is posted afterward, it rules its years out.
2. **One searched book settles ground that several in its series cover,** and the others aren't recommended
   for it. With volumes for 1800–1855 and 1855–1899, a search of the first rules out 1855. The same goes for
   a village that changed parish during a year, and for faiths' registers that have no series yet.
3. **A hole in a series' catalogue doesn't show** unless the question names that series. If no Jewish
   register is catalogued for the 1850s, a search of the Catholic one rules them out.
4. **A find under a look-alike spelling doesn't count.** GROSS isn't Groß, YILDIZ isn't Yıldız, O´Brien and
   O\`Brien aren't O'Brien, Ștefan isn't Ştefan, and a pasted ligature, such as U+FB01, isn't its letters.
5. **Nor does a find under other punctuation.** `Nowak - Kos` isn't `Nowak-Kos`, and `Nowak, Novak` is taken
   as one spelling.
6. **A find stays in the village that it was posted for.** If its book is corrected to cover another
   village, the find doesn't follow, and nothing warns of that.
7. **A find can't be entered once its year is marked lost.** So if its search is withdrawn, even to correct
   the hours, the find can't be posted again.
8. **Older releases recorded fewer edits.** A book that was changed under one of them may keep searches that
   it shouldn't. So a register that was an index for a while may still satisfy `registers_only`. Nothing shows
   which books those are, and NOTES.md says which searches to withdraw.
9. **Undoing a mistaken edit brings no search back.** Saving a register as `deaths`, and then as `births`
   again, reopens all that was searched in it.
10. **Repeating a search of a large index can show as 0 hours,** when the question's share rounds to nothing.
11. **Reading the register to confirm a find in a complete index is charged as duplicated effort,** unless
    the question has `registers_only`.
12. **The effort report can get 507** on the largest question, if about a thousand searches each repeat
    thousands of others.
13. **All four reports can run out of their 30 s and get 504** on the largest question, once a book of 500
    villages that has a hundred full searches is marked incomplete and then complete again.

## Reference

### Operating the server
It listens on `HOST` and `PORT` (127.0.0.1:8080), and keeps its data in the folder `DATA` (data/).
`ADMIN_NAME` and `ADMIN_PASSWORD` add an admin, on the first start with that name.

Admins can't disable or enable each other. When one leaves, restart with `DISABLE_ADMIN` set to their name.
The same start can add a successor:

    DISABLE_ADMIN=admin ADMIN_NAME=second ADMIN_PASSWORD='another long password' tmp/main

Their tokens and password stop working before any request is served, and they stay disabled without the
setting. Their searches still count, in their name. If the name isn't an admin's, the server doesn't start.

On four cores, a report on the largest question (300,000 combinations) takes about a second among 3,000
small books and 20,000 searches, and about 15 s if each book covers 500 villages. At worst, with 21 series,
its coverage is 240 MB and the server grows to 700 MB, or to 2.6 GB if their names have 100 letters. The
coverage, the gaps and the plan each get 507 if they need more than 2 GiB.

### Routes
A librarian may do all that a researcher may, and an admin all that a librarian may.

| Route | Who | Body or query |
|-|-|-|
| `POST /login` | anyone | `name`, `password` |
| `GET /healthz` | anyone | |
| `POST /logout` | researcher | |
| `PUT /me/password` | researcher | `old_password`, `new_password` |
| `POST /staff` | admin | `name`, `password`, `role` (`researcher` or `librarian`) |
| `PUT /staff/:id` | admin | `role`, `disabled` |
| `POST /villages`, `PUT /villages/:id` | librarian | `name` |
| `POST /books` | librarian | `title`, `records`, `kind`, `covers`, and optionally `series`, `lost` and `notes` |
| `PUT /books/:id` | librarian | the same, with the `revision` that was read |
| `POST /searches` | researcher | `case`, `book`, `years`, `spellings`, `hours`, `result`, and optionally `villages`, `finds` and `notes` |
| `POST /searches/:id/withdrawal` | its researcher, or a librarian | `reason` |
| `POST /questions` | researcher | `case`, `subject`, `records`, `villages`, `years`, `spellings`, and optionally `series` and `registers_only` |
| `GET /staff`, `/villages`, `/books`, `/searches`, `/questions` | researcher | `cursor`, and `limit` (50, or up to 200). Books also take `village`, and the last two take `case` |
| `GET /books/:id`, `/searches/:id`, `/questions/:id` | researcher | |
| `GET /questions/:id/coverage`, `/gaps`, `/effort`, `/recommendations` | researcher | `limit` for recommendations (10, or up to 100) |

A list is `{"items":[…],"next":CURSOR}`, and an error is `{"error":CODE,"message":…}`. To retry a write
safely, send an `Idempotency-Key` header. `years` include both ends. A village that isn't in the catalogue
gets 422 `unknown_village`.

**Books**
- `records` is `births`, `marriages`, `deaths`, `wills` or `censuses`, and `kind` is `register`,
  `complete_index` or `incomplete_index`.
- For a boundary change, end the village's years in one book's `covers` and begin them in another's. For a
  lost volume, or lost pages, list the years in `lost`.
- `series` is a name of 1 to 100 characters. Books with none form one unnamed series, shown as `null`. A save
  that would leave the catalogue with more than 20 names gets 422 `too_many_series`.
- A `PUT` that leaves out `series`, `lost` or `notes` keeps what the book has. To remove them, send `null`
  for `series`, `[]` for `lost` or `""` for `notes`.

**Searches**
- **Name the `villages` whenever you didn't read all of the book's,** as when a plan sends you to just one.
  It's a list of 1 to 500 ids. Left out or `null`, it says that every village in the book was read, and can
  rule them all out, for every case.
- `result` is `nothing_found`, `found` or `inconclusive`. The first two say that the search was finished,
  with every year read for every spelling. `found` needs `finds`, each with a `village`, a `year`, a
  `spelling` and optionally the `entry`.
- A search is shown with its book's `book_kind` and `book_records`, and the `ground` that it read, as they
  were when it was posted.

**Questions**
- Only books of the question's type of `records` can settle it.
- `series` is a list of 1 to 20 names, or `null`. If the question names series, exactly those count, even
  where they have no book. Otherwise a series counts for a village and year if one of its books of that type
  covers them, lost or not.
- `registers_only` is `false` if it's left out or `null`. If it's `true`, ground that a surviving register
  holds stays unsearched, however often its indexes were read.

### Reports
**Coverage** has totals, the same by village, year and spelling, the finds, and stretches of years for each
village and spelling. Each stretch lists the `series` that count, as `{"name":…,"state":…}`, with the
unnamed one first and the rest by code point. A series' state comes from its own books and searches alone:

| State | Meaning |
|-|-|
| `searched` | A search has settled it |
| `open` | A surviving book could settle it |
| `year_not_over` | The same, but not until the year has ended, in UTC |
| `incomplete_index_only` | Only an incomplete index survives |
| `index_only` | In its place with `registers_only`: only an index survives, complete or not |
| `not_catalogued` | No book is known to cover it |
| `lost` | Every book that covered it is lost |

A combination has the first of these reasons that applies:

| Status | Reason | The series that count |
|-|-|-|
| `no_records` | `not_catalogued` | There are none |
| `searched` | `found` | All are `searched`, and somebody found an entry, in any series at all |
| `searched` | `ruled_out` | All are `searched` |
| `unsearched` | `open` | One is `open` |
| `unsearched` | `year_not_over` | One is `year_not_over` |
| `unsearched` | `incomplete_index_only` | One is `incomplete_index_only` |
| `unsearched` | `index_only` | One is `index_only` |
| `no_records` | `not_catalogued` | One is `not_catalogued` |
| `no_records` | `partly_lost` | One is `searched`, and the rest are `lost` |
| `no_records` | `lost` | All are `lost` |

**Gaps** has just the unsearched stretches, and counts their combinations in `unsearched`. Its
`not_catalogued` counts the combinations with that reason, which aren't gaps, though they may never have
been searched.

**Effort** has a row for each search, with its book's `series`, how many combinations it `read`, was the
first in that series to settle (`closed`) and `repeated`, which searches it `repeats`, and its share of
hours. It leaves out a search that's withdrawn, one in a series that the question leaves out, and one whose
book had another type of record both then and now. With `registers_only`, it also leaves out one whose book
was an index then or is one now.

**Recommendations** is the plan. It lists books in order, each with its `series` and the villages,
spellings and years to read. A book closes what's `open` in its own series, even where another series is
lost or still to be read.

NOTES.md has the finer rules, and the sizes that a request may have.
