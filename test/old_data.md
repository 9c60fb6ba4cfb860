# Data that an older release saved
src/scenes/old_stores.tests starts the server on the store in old_data/. It was written on 9 January 2027, by the
release whose layout is saved/0004, so don't write it again with a newer one. All of its books are
registers of births, and each search took two hours.

- Wola has a register for 2000–2999. The case "Nowak estate" has a search of it for Nowak in 2020–2029,
  which found nothing, and a question on the same.
- Wola has a register for 1800–1899, with two searches of 1850–1859. One for O’Brien (U+2019), in the
  case "O’Brien estate", found an entry in 1855. One for O'Brien, in "O'Brien estate", found nothing.
- "O’Brien estate" has three questions on those years: one for each spelling, and one for both.
- St John's and St John’s are two villages, and each has a register for 1800–1899.

The store in before_series/ was written on the same day, by the release whose layout is saved/0005.
Wola has two registers of births for 1800–1899. Each was searched for Nowak in 1850–1859, in two hours
and with nothing found, and there's one question on the same.

The store in before_registers_only/ was written on the same day, by the release whose layout is
saved/0007. Its log is cut at the end of its last change, which drops the room that was set aside. Wola
has two registers of births for 1800–1899. The first was searched for Nowak in 1850–1859, and there's
one question on the same. The second was searched for Kowal in those years, and then made a complete
index. Neither search found anything.

The store in before_dotted_i/ was written on the same day, by the release whose layout is saved/0009, and
its log is cut in the same way. Below, `^` stands for U+001F. Each book is a register of births for
1800–1899, and each search and question is on 1850–1859.

- The villages are Wola, İzmit, İZMİT and Wo^la.
- Wola has one register. A search for ÇELİK, in the case "ÇELİK estate", found an entry in 1855. One for
  Çelik, in "Çelik estate", found nothing. "ÇELİK estate" has a question that lists both, which had 20
  combinations. Then there's the same for No^wak and Nowak.
- İzmit has three registers, whose series are CİVİL, Ci^vil and just ^. The first was searched for Kowal.
- "Kowal estate" has two questions on İzmit. One is about Kowal, with `registers_only` and the series CİVİL
  and Civil. The other is about Kowal and just ^.
