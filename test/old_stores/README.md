# Stores that older releases saved
src/scenes/old_stores.tests starts the server on each of these. Each was written on 9 January 2027, by the
release whose layout its heading names, so don't write one again with a newer release. Each log ends with
its last change, without the room that was set aside after it.

Unless it says otherwise, a book is a register of births for 1800–1899, a search or a question is on Nowak
in 1850–1859, and a search took two hours and found nothing.

## first_release (saved/0001)
Wola has one register, with two searches. The first has a soft hyphen (U+00AD) in Nowak, found an entry in
1855, and has the notes "folio 3". There's one question, which lists the spelling both ways.

## before_plain_marks (saved/0004)
- Wola has a register for 2000–2999. The case "Nowak estate" has a search of it in 2020–2029, and a
  question on the same.
- Wola has a second register, with two searches. One for O’Brien (U+2019), in the case "O’Brien estate",
  found an entry in 1855. The other is for O'Brien, in "O'Brien estate".
- "O’Brien estate" has three questions: one for each spelling, and one for both.
- St John's and St John’s are two villages, and each has a register.

## before_series (saved/0005)
Wola has two registers. Each was searched, and there's one question.

## before_registers_only (saved/0007)
Wola has two registers. The first was searched, and there's one question. The second was searched for
Kowal, and then made a complete index.

## before_dotted_i (saved/0009)
Below, `^` stands for U+001F.

- The villages are Wola, İzmit, İZMİT and Wo^la.
- Wola has one register. A search for ÇELİK, in the case "ÇELİK estate", found an entry in 1855. Another is
  for Çelik, in "Çelik estate". "ÇELİK estate" has a question that lists both, which had 20 combinations.
  Then there's the same for No^wak and Nowak.
- İzmit has three registers, whose series are CİVİL, Ci^vil and just ^. The first was searched for Kowal.
- "Kowal estate" has two questions on İzmit. One is about Kowal, with `registers_only` and the series CİVİL
  and Civil. The other is about Kowal and just ^.
