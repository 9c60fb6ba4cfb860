# Notes

## Open questions
The spec is silent on these. Each has an answer for now. The first can rule out too much.

- **Does one book settle a village and year that several books cover?** For now, yes: one finished
  search of a register or a complete index is enough. That says too much if a village kept a
  register for each faith, or changed parish partway through a year that both books list. The other
  book is then never recommended. The alternative is to ask for a search of every register, which
  needs the catalogue to say which books are copies or indexes of which.
- **Should undoing a mistaken edit bring a book's searches back?** For now, no, since that looks just
  like a volume turning up. They have to be posted again. The alternative is for the librarian to say
  which it is.
- **Is a second search wasted if it finds what the first one missed?** For now, it's reported as a
  duplicate, though its find counts. The alternative is to excuse the combinations that it found.
- **Does a burial register rule out a birth?** For now, no. Each book and each question names one
  type of record, and only a book of the question's type can settle it.
- **What if only an incomplete index survives?** For now, that ground stays unsearched for good, with
  its own reason. Something survives, and it can't rule anything out.
- **What if no book is catalogued at all?** For now, that counts as having no surviving records, with
  a reason that tells it apart from a lost volume. So it isn't among the gaps, and a question can have
  none though nobody has searched. The alternative is to count it as unsearched.
- **Does a search still count if its volume is lost afterward?** For now, no, and it can't be entered
  late either. The catalogue doesn't say when a volume was lost, so the pages may have been missing
  already. The search stays on file, and in the effort report.
- **Was any book's type of record changed before searches saved it?** For now, a search with no
  `book_records` is taken to be of the type that its book had when the server was upgraded. Nothing
  on file says otherwise, and doubting them all would reopen every book that was ever revised. If a
  type was changed before then, a librarian should withdraw that book's earlier searches.
- **Was any book corrected, and then put back, before edits were recorded?** Nothing on file says. If
  so, its earlier searches still count in full, and a librarian should withdraw them.

## Rules that must always hold
1. Every combination of village, year and spelling in a question is counted exactly once, as
   searched, unsearched or without surviving records.
2. Searching an incomplete index never rules a record out.
3. Nothing is ruled out unless somebody finished reading that year for that spelling, in a book that
   held that village and that type of record then. Nothing is ruled out where somebody found an entry,
   whichever of the apostrophes or hyphens below they typed. No edit to the catalogue makes anything
   searched. No year is settled by a search that was posted before it ended, in UTC, however much
   later we ask.
4. A book is never recommended for ground that has already been fully covered, or that searching it
   today couldn't close.
5. A search that closed new ground is never reported as duplicated effort for that ground.
6. A posted search is never lost, altered or put in somebody else's name. It can only be withdrawn,
   and then stays on file.
7. Only the firm's staff see anything, and only a librarian changes the catalogue.

## Other rules
- A search counts only as far as its book has allowed ever since it was posted. A volume that turns
  up, an index that's completed, a village that's added to a book or a change to its type of record
  needs a new search, even if that puts the book back as it once was.
- If a book's type of record has changed since a search, that search settles nothing. Its finds count
  for both types, and it's in the effort report for both.
- A search covers all of its book's villages. Years that the book doesn't hold are left out of its
  `ground`, and a search with nothing left is refused.
- A find has to be inside its search. It keeps its combination from being ruled out even if it came
  from an incomplete index or an inconclusive search, until that search is withdrawn.
- Spellings are the same if they differ only in case, extra spaces, invisible characters or how an
  accent was typed, and are shown in lower case. Müller isn't Muller, Groß isn't Gross, van Dyk
  isn't Vandyk, and YILDIZ isn't Yıldız.
- In spellings, village names and cases, U+2018, U+2019 and U+02BC are the same as `'`, and U+2010 to
  U+2014 are the same as `-`. Spellings are shown with the plain mark, and villages and cases as they
  were typed. OBrien and O Brien are other spellings than O'Brien.
- A search is a duplicate where one that was posted earlier settled the ground. It's also one where
  that search finished looking in the same book, if the book was catalogued both times as an
  incomplete index of the same type of record. Reading a year before it ended never makes a later
  search a duplicate for that year.
- Books, searches and questions may name years that aren't over. A search's `ground`, its finds, its
  `read` and the spreading of its hours include them.
- A search's hours are spread evenly over all that it read, and a question is charged its share, to
  the nearest hundredth. A half goes to the even one.
- Of two books that close as much, the one that was catalogued first is recommended.
- A volume with several types of record is catalogued once for each. A book lists a village only once
  for each year.
- A village can't take another's name, whatever its case, extra spaces or invisible characters. A
  case is just a label, matched the same way. Twin villages that are already on file stay apart. Each
  can be saved under its own name, in any case, but can't take its twin's.
- Villages, books and questions are never removed, and a question is never edited. Staff who leave are
  disabled. An admin chooses each person's first password, and can't reset it.
- Years are from 1000 to 2999. A question has at most 50 villages, 300 years and 20 spellings. A
  search has at most 20 spellings, 500 finds and 10,000 hours. A book has at most 500 entries in
  `covers` and 50 in `lost`. A request's body is at most 256 KiB.
