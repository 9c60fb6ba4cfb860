# Notes

## Open questions
None.

## Rules that must always hold
1. Every combination of village, year and spelling in a question is counted exactly once, as
   searched, unsearched or without surviving records, however many series cover it.
2. Searching an incomplete index never rules a record out. For a question with `registers_only`,
   nothing is ruled out on the strength of any index.
3. Nothing is ruled out unless somebody finished reading that year for that spelling, in a book that
   held that village and that type of record then. Nothing is ruled out where somebody found an entry,
   in any series, in whichever of the ways below they typed the spelling. Nothing is ruled out while
   a series that counts is unread, lost, uncatalogued or only in an incomplete index. No year is
   settled by a search that was posted before it ended, in UTC, however much later we ask. A search
   never rules out a village that it leaves out.

   No edit to the catalogue makes anything searched, with one exception: correcting a book's series,
   covers or type of record can, by changing which series count or which one a search belongs to.
   No edit lets a search settle more of its own book, and marking years lost never makes anything
   searched.
4. A book is never recommended for ground that's settled in its series, or that searching it today
   couldn't close. For a question with `registers_only`, only a register settles or closes ground.
5. A search that closed new ground in its series is never reported as duplicated effort for that
   ground, and no search is a duplicate of one in another series. For a question with
   `registers_only`, none is a duplicate of a search of an index.
6. A posted search is never lost, altered or put in somebody else's name. It can only be withdrawn,
   and then stays on file.
7. Only the firm's staff see anything, and only a librarian changes the catalogue.
8. An edit never removes what it doesn't mention.
9. Anybody who leaves can be shut out.

## Other rules
- One finished search of a register or a complete index settles a village and year for its series,
  however many other books of that series cover it. Those are then not recommended for it. With
  `registers_only`, it has to be a search of a register.
- With `registers_only`, a search is of a register if its book was one when it was posted, and is one
  now. Any other is left out of the effort report. If the book was an index in between, the search is
  listed there, but settles nothing. So making an index a register always needs a new search.
- With `registers_only`, a find in an index is still listed, and still keeps its combination from being
  ruled out (rule 3). That's `found` once the registers have been searched, even if they showed nothing.
- A search is in the series that its book has now. So putting two books in one series can make the
  later of their searches a duplicate, and parting them undoes that.
- Series' names are matched and shown as spellings are, and their 100 characters are counted as they're
  sent. The catalogue may have 20, across all types of record, besides the unnamed one. A question
  can't name the unnamed one.
- A question may name a series that no book has. It keeps its names in the order that they were sent,
  and the limit of 20 is on the list as it's sent, before repeats merge.
- Types of record stay apart. Each book and each question names one, and only a book of the question's
  type can settle it. So a burial register doesn't rule out a birth.
- Ground where only an incomplete index of a series survives stays unsearched, however often that's
  searched.
- Ground that no book is catalogued for has no surviving records, so it isn't among the gaps. Nor is
  ground where a series that the question names has no book, once no other is left to search. The gaps
  report says how many of the question's combinations those are, in `not_catalogued`.
- A search counts only as far as its book has allowed ever since it was posted. A volume that turns
  up, an index that's completed, a village that's added to a book or a change to its type of record
  needs a new search, even if that puts the book back as it once was. So undoing an edit brings no
  search back.
- A search stops counting for years that are marked lost, and can't be entered late for them. It stays
  on file, and in the effort report.
- A search with no `book_records` is taken to be of its book's first known type. If the type was
  changed before searches saved it, a librarian should withdraw that book's earlier searches.
- An edit from before edits were recorded is unknown. If a book was corrected and put back then, its
  earlier searches still count in full, and a librarian should withdraw them. For a question with
  `registers_only`, the same goes for a register that was made a complete index and put back before
  there were such questions.
- If a book's type of record has changed since a search, that search settles nothing. Its finds count
  for both types, and it's in the effort report for both.
- A search covers the villages that it names, or else all of its book's. Villages and years that the
  book doesn't hold are left out of its `ground`, and a search with nothing left is refused. The limit
  of 500 villages is on the list as it's sent, before repeats merge.
- A find has to be inside its search. It keeps its combination from being ruled out even if it came
  from an incomplete index or an inconclusive search, until that search is withdrawn.
- Spellings are the same if they differ only in case, extra spaces, invisible characters or how an
  accent was typed, and are shown in lower case. Müller isn't Muller, Groß isn't Gross, van Dyk
  isn't Vandyk, and YILDIZ isn't Yıldız.
- In spellings, series, village names and cases:
  - U+2018, U+2019 and U+02BC are the same as `'`, and U+001E and U+2010 to U+2014 are the same as `-`.
    OBrien and O Brien are other spellings than O'Brien.
  - İ is a capital of plain `i`, however its dot was typed. So `i` with a second dot, U+0307, is `i` too.
  - Other control characters are invisible, except that U+0009 to U+000D and U+0085 are spaces.
  - Spellings and series are shown in the plain form, and villages and cases as they were typed.
- A spelling or a series on file that was only control characters is shown as `""`, which can't be sent.
  Such a series stays apart from the unnamed one, and an edit keeps it by leaving `series` out. So does an
  edit whose series has grown past 100 characters, since a few letters, such as U+0958, are shown as two.
- A search is a duplicate where one in its series that was posted earlier settled the ground. It's
  also one where that search finished looking in the same book, if the book was catalogued both times
  as an incomplete index of the same type of record, or if there was no edit to the book between the
  two. Later edits don't undo that. Any `PUT` counts as an edit, and a search from before books'
  revisions were saved with them is too old to tell. Neither a withdrawn search, nor reading a year
  before it ended, makes a later search a duplicate.
- A second search that finds what the first one missed is still a duplicate, though its find counts.
- Books, searches and questions may name years that aren't over. A search's `ground`, its finds, its
  `read` and the spreading of its hours include them.
- A search's hours are spread evenly over all that it read, and a question is charged its share, to
  the nearest hundredth. A half goes to the even one.
- Of two books that close as much, the one that was catalogued first is recommended.
- A volume with several types of record, or several series, is catalogued once for each. A book lists
  a village only once for each year.
- A village can't take another's name, whatever its case, extra spaces or invisible characters. A
  case is just a label, matched the same way. Twin villages that are already on file stay apart. Each
  can be saved under its own name, in any case, but can't take its twin's. Of twins that differ only
  in case, such as İzmit and İZMİT, the name with the dots where the twin has them is the twin's.
- Villages, books and questions are never removed, and a question is never edited. Staff who leave are
  disabled. An admin chooses each person's first password, and can't reset it.
- `DISABLE_ADMIN` names one admin, in any case, who was added before that start. It may be the only one.
  Nothing enables them again, so an admin who comes back needs a new name. An empty value is the same as
  none, and a start that it refuses adds no admin.
- Years are from 1000 to 2999. A question has at most 50 villages, 300 years and 20 spellings. A
  search has at most 20 spellings, 500 finds and 10,000 hours. A book has at most 500 entries in
  `covers` and 50 in `lost`. A request's body is at most 256 KiB.
