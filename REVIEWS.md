# Reviews

## 9 January 2027, at b3c5630
One small bug, in matching spellings. I found none in `registers_only`.

### What I tried, on the built server
- 500 random histories of books, edits, searches and withdrawals, against a model of my own. All four
  reports agreed on 2,000 questions, with and without `series` and `registers_only`.
- Malformed fields, odd text, paging, strangers, each role, repeats, and several writers at once.
- A kill during writes lost no acknowledged search. A store that's cut short, or in use, is refused.
  A store from the last release gave the same reports after the upgrade.
- The largest question and the largest books. Only the last point below failed.

### Bug: a capital İ hides a find
- **Input.** A register of births covers Wola in 1800–1899. One search of 1850–1859 for `ÇELİK` finds
  an entry in 1855. Another, for `Çelik`, finds nothing. Ask about `Çelik` in those years.
- **Right answer.** 1855 is `found`, and the find is listed. NOTES.md says that spellings are the same
  if they differ only in case, and that nothing is ruled out where somebody found an entry. Its
  exception for YILDIZ is about the dotless ı. The small letter of İ can only be i.
- **What it did.** All ten years are `ruled_out`, and `finds` is empty. A question that lists both
  spellings has 20 combinations, not 10. `İnan` and `inan` do the same, and the villages `İzmit` and
  `İZMİT` can both be added.

### For the owner to decide
I saw each of these. They follow README.md and NOTES.md, but 1 to 7 can give a false `ruled_out`.
Unless it says otherwise, searches and questions are on Nowak in 1850–1859.

1. **Following the plan rules out villages that nobody read.** A register covers Wola and Lipa. The plan
   for a question on Wola says to read just Wola. A search can't name villages, so once it's posted,
   Lipa is `ruled_out` too, for every case. Should a search be able to name them?
2. **A search is credited with the book as it is when it's posted, not when it was read.** Somebody reads
   an incomplete index, a librarian then marks it complete, and the search is posted afterward. All
   ten years are `ruled_out`. Should a search be able to give the book's `revision`?
3. **A `PUT` that leaves out `series` removes it.** A register with no series is searched, and a Jewish
   one isn't. Correcting the Jewish one's title, without sending `series`, turns ten `open` years into
   `ruled_out` and empties the plan. Should removing a series need an explicit `null`?
4. **One book settles a year that two share.** With volumes for 1800–1855 and 1855–1899, a search of the
   first rules out 1855, even with `registers_only`. The second is recommended only from 1856.
5. **A hole in a series' catalogue doesn't show.** Jewish registers cover 1800–1849 and 1860–1899. A
   search of the Catholic one rules out 1850–1859, for a question that names no series.
6. **Other look-alikes hide a find,** as in the bug above: `GROSS` and `Groß`, `YILDIZ` and `Yıldız`,
   `O´Brien` or ``O`Brien`` and `O'Brien`, `Ștefan` and `Ştefan`, and `Griffin` pasted with the ligature
   U+FB01. Should a find under a near spelling at least be listed?
7. **A register that the last release made a complete index and put back** keeps its earlier search for
   `registers_only`, and nothing shows which books those are.
8. **Undoing a mistaken edit brings no search back.** Saving a register as `deaths` and then as `births`
   again reopens all that was searched in it.
9. **The effort report can get 507.** On the largest question, 3,000 small searches were each repeated by
   every search of a county's index. With 400 of those it took 4 s and was 43 MB, and with 1,000 it
   failed. I don't count that as a bug, since no firm would repeat one search so often.
