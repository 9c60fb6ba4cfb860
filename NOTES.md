# Notes

## Open questions
None.

## Rules that must always hold
1. Every combination of village, year and spelling in a question is counted exactly once, as searched,
   unsearched or without surviving records, however many series cover it.
2. Searching an incomplete index never rules a record out.
3. Nothing is ruled out unless somebody finished reading that village and year for that spelling, in a book
   that then held them and had that type of record. They have to have posted it after the year had ended, in
   UTC, however much later we ask. Nothing is ruled out where somebody found an entry, in any series, in
   whichever of the ways below they typed the spelling. Nothing is ruled out while a series that counts is
   unread, lost, uncatalogued or only in an incomplete index.
4. A book is never recommended for ground that's settled in its series, or that searching it today couldn't
   close.
5. A search that closed new ground in its series is never reported as duplicated effort for that ground, and
   no search is a duplicate of one in another series.
6. A posted search is never lost, altered or put in somebody else's name. It can only be withdrawn, and then
   stays on file.
7. Only the firm's staff see anything, and only a librarian changes the catalogue.
8. An edit never removes what it doesn't mention.
9. Anybody who leaves can be shut out.
10. No edit lets a search settle more of its own book. Nor does an edit make anything searched, even by
    marking years lost, unless it corrects a book's series, covers or type of record. Those can change which
    series count, or which one a search is in.
11. For a question with `registers_only`, only a register settles or closes ground, and no search is a
    duplicate of a search of an index. A find in an index still counts, under rule 3.

## Other rules

### The catalogue
- A volume with several types of record, or several series, is catalogued once for each. A book lists a
  village only once for each year.
- The catalogue's 20 series are counted across all types of record, and besides the unnamed one. A question
  can't name the unnamed one, and keeps its names in the order that they were sent.
- A village can't take another's name. Twin villages that are already on file stay apart. Each can be saved
  under its own name, in any case, but can't take its twin's. Of twins that differ only in case, such as
  İzmit and İZMİT, the name with the dots where the twin has them is the twin's.

### Searches
- After an edit, a search counts only as far as its book has allowed ever since it was posted. It loses just
  the ground that a new search of the edited book couldn't settle, such as years that are marked lost, and
  all of it if the type of record changes. Whatever the book gains needs a new search, whether that's a
  volume that turns up, a village, a completed index or, for `registers_only`, becoming a register. The search
  stays on file and in the effort report, and it moves with its book to another series.
- Villages and years that the book doesn't hold, such as lost ones, are left out of a search's `ground`.
- A find counts until its search is withdrawn, even if that was inconclusive or of an incomplete index.
- Books, searches and questions may name years that aren't over. A search's `ground`, its finds, its `read`
  and the spreading of its hours include them.

### Effort
- A search is a duplicate where an earlier one in its series settles the ground, even if it finds what that
  one missed. So putting two books in one series can make the later of their searches a duplicate, and
  parting them undoes that.
- It's also one where an earlier search finished reading the ground in the same book, if that book wasn't
  edited between the two, or was an incomplete index of the same type of record both times. Any `PUT` counts
  as an edit, and later edits don't undo the duplicate. Neither a withdrawn search, nor reading a year before
  it ended, makes a later search a duplicate.
- A search's hours are spread evenly over all that it read, and a question is charged its share, to the
  nearest hundredth. A half goes to the even one.

### Names
- Two spellings, series, villages or cases are the same if they differ only in these ways:
  - In case, in extra spaces, or in how an accent was typed. İ is a capital of plain `i`, however its dot was
    typed, so `i` with a second dot, U+0307, is `i` too.
  - In apostrophes and hyphens. U+2018, U+2019 and U+02BC are `'`, and U+001E and U+2010 to U+2014 are `-`.
  - In invisible characters. The other control characters are invisible, except that U+0009 to U+000D and
    U+0085 are spaces.
- So Müller isn't Muller, van Dyk isn't Vandyk, and neither OBrien nor O Brien is O'Brien. Groß and Gross are
  two spellings or series, but one village or case.
- Spellings and series are shown in their plain form, in lower case. Villages and cases are shown as they
  were typed. A case is just a label.
- A series can be shown in a form that can't be sent back, and an edit keeps it by leaving `series` out. That
  happens if it grows past 100 characters, since a few letters, such as U+0958, are shown as two. It also
  happens to `""` (below).

### Staff
- An admin chooses each person's first password, and can't reset it. Staff who leave are disabled, and never
  removed.
- `DISABLE_ADMIN` names one admin, in any case, who was added before that start. It may be the only one.
  Nothing enables them again, so an admin who comes back needs a new name. An empty value is the same as
  none, and a start that it refuses adds no admin.

### Data from older releases
- Older releases recorded less. A search with no `book_records` is taken to be of its book's first known type.
  One that didn't save its book's revision is too old to tell that the book wasn't edited before the next
  search. Some edits left no trace, so a librarian should withdraw a book's earlier searches in these cases:
  - Its type of record was changed before searches saved that.
  - It was corrected and put back before edits were recorded.
  - It was made a complete index and put back before there was `registers_only`, if a question needs that.
- A spelling or a series that was only control characters is shown as `""`. Such a series stays apart from
  the unnamed one.

### Sizes
- Years are from 1000 to 2999. A question has at most 50 villages, 300 years and 20 spellings. A search has at
  most 20 spellings, 500 finds and 10,000 hours. A book has at most 500 entries in `covers` and 50 in `lost`.
  A request's body is at most 256 KiB.
- A list or a name is measured as it's sent, before repeats merge or its form changes.
