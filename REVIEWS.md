# Reviews

## 2027-01-08, after "Let me call birds by their names"
**Tried,** on the built program:
- 1,200 random lofts, by ring and by name, with shuffled rows and columns and each separator. Fans,
  plans and rankings were the same both ways, and their fractions agreed with a separate model.
- Names in several scripts, names that look like rings, unknowns or markup, shared names, and bare
  quotes. Empty, doubled and cut-short files, and a byte-order mark with CR LF.
- `-o` aimed at the records through a symbolic link, a hard link and standard output. They stayed whole.
- Lofts of 8,000 and 30,000 birds, `-g 100`, and a plan for 1,000 birds that all tie. None crashed.

### Bugs, worst first
**1. One bird's name is taken for another's, if they differ in a vowel sign or a numeral.** राजा
(Raja) and राजू (Raju) are different names. Run `loft.csv K1 H1` on:

    ring,name,sex,father,mother
    A2,राजू,cock,,
    K1,,cock,राजा,
    H1,,hen,राजू,

- Right: exit 1 for line 3, as no bird is named राजा. Only case, spaces and punctuation don't
  matter, and NOTES.md says that accents count. `Zoe` for Zoë is refused in just that way.
- Seen: exit 0 and no warning. K1 gets Raju as his father, and the coefficient is 12.5%, in a plan
  too. `loft.csv राजा` draws Raju's fan.
- Add the row `A1,राजा,cock,,` and the answer should be 0%, as it is with rings. But the whole file
  is refused, with "several birds are named राजा".
- Both happen too with काला and काली, Thai ขาว and ข้าว, `Rambo` and `Rambo Ⅱ` (U+2161), `Sprint` and
  `Sprint²`, and 一一 and 一〇一.

**2. A bare ditto quote and a later inch mark drop the rows between them, so that a shared name is
taken for one bird.** Run `loft.csv K1 H1` on:

    ring,name,sex,father,mother,notes
    A1,Pied,cock,,,"
    A2,Pied,cock,,,
    B3,,hen,,,wing 9"
    K1,,cock,Pied,,
    H1,,hen,A1,,

- Right: exit 1. NOTES.md says that two bare `"` marks, in any columns, refuse the file if they'd
  join rows, and two birds are named Pied (rule 13). It is refused without the two marks, and also
  with `"` in place of `wing 9"`.
- Seen: exit 0, 12.5% and no warning. A2 and B3 are gone, and Pied is taken for A1.

**3. Case matters in a Turkish name.** With the row `A1,Kırmızı,cock,,`, run `loft.csv KIRMIZI`.
- Right: A1's fan, as that's the same name in capitals. So too `ışık` for Işık.
- Seen: exit 1, "no bird on record has the ring". If a second bird is named KIRMIZI, `Kırmızı` draws
  the first, and isn't refused as shared.

### For the owner to decide
- **A parent named `Unknown Soldier` is dropped with no warning.** This is NOTES.md's open question.
  Two of his chicks are planned as a pair at 0% under `--max 0`, though they're half-siblings at
  12.5%. So it goes against rule 12, even with his row in the file. `The Great Unknown`, `Max XXX`
  and `Na` do the same. Should such a parent at least get a warning, if a bird has that name?
- **Some punctuation does matter in a name,** though the ticket and README.md say that none does.
  `Bingo` doesn't find `Bingo!!`. Beside a bird named `Blue Boy**`, `Blue Boy` isn't refused as
  shared, and nor is `Why Not` beside `Why Not?`. NOTES.md gives these rules. Are they wanted?
- **A description in the `name` column becomes a name.** If one bird is named `Stray` or `Blue Cock`,
  each parent written as `stray` or `blue cock` is that bird, with no warning. Two strangers then
  come out at 12.5%. The ticket's rule gives this, where such rows used to be refused.
- **8,000 birds can take 2 seconds,** where the ticket asks for about one at most. That's a pair's
  fan in a closed loft of 200 birds a year, bred from the three years before. Rings take as long as
  names. At 500 a year for 60 years it took 30 seconds and 2 GB, against README.md's 15 and 1.5.
