# Reviews

## 9 January 2027, at b3c5630
One small bug, in matching spellings. I found none in `registers_only`.

### What I tried, on the built server
- 500 random histories of books, edits, searches and withdrawals, against a model of my own. All four
  reports agreed on 2,000 questions, with and without `series` and `registers_only`.
- Malformed fields, odd text, paging, strangers, each role, repeats, and several writers at once.
- A kill during writes lost no acknowledged search. A store that's cut short, or in use, is refused.
  A store from the last release gave the same reports after the upgrade.
- The largest question and the largest books. Only the last point below failed.

### Bug: a capital İ hides a find
- **Input.** A register of births covers Wola in 1800–1899. One search of 1850–1859 for `ÇELİK` finds
  an entry in 1855. Another, for `Çelik`, finds nothing. Ask about `Çelik` in those years.
- **Right answer.** 1855 is `found`, and the find is listed. NOTES.md says that spellings are the same
  if they differ only in case, and that nothing is ruled out where somebody found an entry. Its
  exception for YILDIZ is about the dotless ı. The small letter of İ can only be i.
- **What it did.** All ten years are `ruled_out`, and `finds` is empty. A question that lists both
  spellings has 20 combinations, not 10. `İnan` and `inan` do the same, and the villages `İzmit` and
  `İZMİT` can both be added.

### For the owner to decide
I saw each of these. They follow README.md and NOTES.md, but 1 to 7 can give a false `ruled_out`.
Unless it says otherwise, searches and questions are on Nowak in 1850–1859.

1. **Following the plan rules out villages that nobody read.** A register covers Wola and Lipa. The plan
   for a question on Wola says to read just Wola. A search can't name villages, so once it's posted,
   Lipa is `ruled_out` too, for every case. Should a search be able to name them?
2. **A search is credited with the book as it is when it's posted, not when it was read.** Somebody reads
   an incomplete index, a librarian then marks it complete, and the search is posted afterward. All
   ten years are `ruled_out`. Should a search be able to give the book's `revision`?
3. **A `PUT` that leaves out `series` removes it.** A register with no series is searched, and a Jewish
   one isn't. Correcting the Jewish one's title, without sending `series`, turns ten `open` years into
   `ruled_out` and empties the plan. Should removing a series need an explicit `null`?
4. **One book settles a year that two share.** With volumes for 1800–1855 and 1855–1899, a search of the
   first rules out 1855, even with `registers_only`. The second is recommended only from 1856.
5. **A hole in a series' catalogue doesn't show.** Jewish registers cover 1800–1849 and 1860–1899. A
   search of the Catholic one rules out 1850–1859, for a question that names no series.
6. **Other look-alikes hide a find,** as in the bug above: `GROSS` and `Groß`, `YILDIZ` and `Yıldız`,
   `O´Brien` or ``O`Brien`` and `O'Brien`, `Ștefan` and `Ştefan`, and `Griffin` pasted with the ligature
   U+FB01. Should a find under a near spelling at least be listed?
7. **A register that the last release made a complete index and put back** keeps its earlier search for
   `registers_only`, and nothing shows which books those are.
8. **Undoing a mistaken edit brings no search back.** Saving a register as `deaths` and then as `births`
   again reopens all that was searched in it.
9. **The effort report can get 507.** On the largest question, 3,000 small searches were each repeated by
   every search of a county's index. With 400 of those it took 4 s and was 43 MB, and with 1,000 it
   failed. I don't count that as a bug, since no firm would repeat one search so often.

## 9 January 2027, again, at 566d1dd
Two more bugs: an admin can't be shut out, and a control character hides a find.

### What I tried, on the built server
I looked where the review above didn't. All of this held, but for what's listed further down.
- **Staff who leave.** Demoting or disabling somebody in the middle of a request, old tokens after a new
  password, and `ADMIN_` settings that name an account that's already there.
- **Retries.** One `Idempotency-Key` across a kill, a new session, a new password and two people.
- **The store.** Writes refused for lack of room, a flipped bit, a linked folder, and a folder that's
  replaced while in use. Nothing that was acknowledged was lost, and the damaged store was refused.
- **An upgrade from the first release** (885dc30), with seven starts that were killed early. Its books,
  searches and 240 reports were the same afterward, apart from the fields that are new.
- **Input.** Misspelled and doubled fields, odd hours, the longest names, and the limit of 20 series.
- **Size.** Editing and searching the largest books, paging through searches of 2 MB each, and writes
  during eight long reports. With 96,000 searches, each report took about a second or less.

I didn't try the turn of a year on a real clock, or restoring a backup.

### Bug 1: an admin who leaves can't be shut out
- **Input.** The firm's admin, `admin`, leaves. The operator restarts with `ADMIN_NAME=second` to add
  another, who sends `{"role":"researcher","disabled":true}` to `PUT /staff/:id` for the first.
- **Right answer.** That, or something that the operator can do, ends the first admin's access. NOTES.md
  says that staff who leave are disabled, and that only the firm's staff see anything (rule 7). Neither it
  nor README.md makes an exception for admins. An owner might not want admins to disable each other, but
  wouldn't want one whom nobody can disable.
- **What it did.** 403 `outranked`, which the first admin also gets for their own account. Restarting with
  a new `ADMIN_PASSWORD` changes nothing, and the program has no other command or setting for it. The first
  admin's old token still listed the searches. They logged in again and withdrew a researcher's find, which
  turned 1855 from `found` to `ruled_out`.

### Bug 2: a control character hides a find
- **Input.** A register of births covers Wola in 1800–1899. One search of 1850–1859 for `"No\u001fwak"`
  finds an entry in 1855. Another, for `Nowak`, finds nothing. Ask about `Nowak` in those years. U+001F is
  the optional hyphen in text that's taken from a Word document.
- **Right answer.** 1855 is `found`, and the find is listed, as happens with the soft hyphen U+00AD.
  NOTES.md says that spellings are the same if they differ only in invisible characters. Refusing the
  spelling would be safe too.
- **What it did.** The search was accepted, all ten years are `ruled_out`, and `finds` is empty. U+0000,
  U+0002, U+0007 and U+007F do the same. The village `"Wo\u001fla"` can also be added beside `Wola`.

### For the owner to decide
I saw each of these, and they go on from the nine above. 10 to 13 can give a false `ruled_out`.

10. **A find stays in the wrong village when its book is corrected.** Lipa's register is catalogued under
    Wola by mistake, so a find in 1855 has to be posted for Wola. The librarian corrects the book. Lipa's
    complete index has been searched and missed the entry, so Lipa's 1855 is `ruled_out`, and its coverage
    lists no find. Should an edit warn of the finds that it leaves behind?
11. **A find can't be entered once its year is marked lost.** A search found an entry in 1855, which an
    index had missed, and that year of the register is then lost. Withdrawing the search to correct its
    hours drops the find, and posting it again gets 422. 1855 goes from `found` to `ruled_out`. Should a
    find be accepted for a lost year?
12. **A `PUT` that leaves out `lost` removes it,** as with `series` in 3. README.md warns only of `series`.
    After such a `PUT` to a register that had 1850–1854 lost, a search of 1850–1859 ruled out all ten years.
13. **`Nowak - Kos` isn't `Nowak-Kos`, and `Nowak, Novak` is taken as one spelling.** A find under the first
    of each doesn't keep `Nowak-Kos` or `Nowak` from being ruled out. Should spaces beside a hyphen count?
    Should a comma be refused?
14. **Repeating a search of a large index can cost 0 hours.** Five searches of 8 hours each read all of an
    index of 500 villages and 100 years. A question on one village and ten years lists four as repeats,
    with `repeated_hours` 0, since each share rounds to nothing. Should a row give its search's own hours?
15. **Reading the register to confirm a find in a complete index is charged as duplicated effort,** unless
    the question has `registers_only`.
16. **An edit to one large book can make all four reports get 504.** An index covers 500 villages in
    1600–1899, with 20 separate years lost, and has 100 searches of all of it for 20 spellings. The largest
    question's reports took 6 to 9 s. Once the index was marked incomplete and then complete again, each
    ran out of its 30 s. With 20 searches, the gaps took 7 s, and a question on 5 villages and 4 spellings
    took under a second with all 100. As with 9, I don't count it as a bug, since it takes so many repeats.
