# Reviews

## 2027-01-08, after "Let me call birds by their names"
**Tried,** on the built program:
- 1,200 random lofts, by ring and by name, with shuffled rows and columns and each separator. Fans,
  plans and rankings were the same both ways, and their fractions agreed with a separate model.
- Names in several scripts, names that look like rings, unknowns or markup, shared names, and bare
  quotes. Empty, doubled and cut-short files, and a byte-order mark with CR LF.
- `-o` aimed at the records through a symbolic link, a hard link and standard output. They stayed whole.
- Lofts of 8,000 and 30,000 birds, `-g 100`, and a plan for 1,000 birds that all tie. None crashed.

### Bugs, worst first
**1. One bird's name is taken for another's, if they differ in a vowel sign or a numeral.** राजा
(Raja) and राजू (Raju) are different names. Run `loft.csv K1 H1` on:

    ring,name,sex,father,mother
    A2,राजू,cock,,
    K1,,cock,राजा,
    H1,,hen,राजू,

- Right: exit 1 for line 3, as no bird is named राजा. Only case, spaces and punctuation don't
  matter, and NOTES.md says that accents count. `Zoe` for Zoë is refused in just that way.
- Seen: exit 0 and no warning. K1 gets Raju as his father, and the coefficient is 12.5%, in a plan
  too. `loft.csv राजा` draws Raju's fan.
- Add the row `A1,राजा,cock,,` and the answer should be 0%, as it is with rings. But the whole file
  is refused, with "several birds are named राजा".
- Both happen too with काला and काली, Thai ขาว and ข้าว, `Rambo` and `Rambo Ⅱ` (U+2161), `Sprint` and
  `Sprint²`, and 一一 and 一〇一.

**2. A bare ditto quote and a later inch mark drop the rows between them, so that a shared name is
taken for one bird.** Run `loft.csv K1 H1` on:

    ring,name,sex,father,mother,notes
    A1,Pied,cock,,,"
    A2,Pied,cock,,,
    B3,,hen,,,wing 9"
    K1,,cock,Pied,,
    H1,,hen,A1,,

- Right: exit 1. NOTES.md says that two bare `"` marks, in any columns, refuse the file if they'd
  join rows, and two birds are named Pied (rule 13). It is refused without the two marks, and also
  with `"` in place of `wing 9"`.
- Seen: exit 0, 12.5% and no warning. A2 and B3 are gone, and Pied is taken for A1.

**3. Case matters in a Turkish name.** With the row `A1,Kırmızı,cock,,`, run `loft.csv KIRMIZI`.
- Right: A1's fan, as that's the same name in capitals. So too `ışık` for Işık.
- Seen: exit 1, "no bird on record has the ring". If a second bird is named KIRMIZI, `Kırmızı` draws
  the first, and isn't refused as shared.

### For the owner to decide
- **A parent named `Unknown Soldier` is dropped with no warning.** This is NOTES.md's open question.
  Two of his chicks are planned as a pair at 0% under `--max 0`, though they're half-siblings at
  12.5%. So it goes against rule 12, even with his row in the file. `The Great Unknown`, `Max XXX`
  and `Na` do the same. Should such a parent at least get a warning, if a bird has that name?
- **Some punctuation does matter in a name,** though the ticket and README.md say that none does.
  `Bingo` doesn't find `Bingo!!`. Beside a bird named `Blue Boy**`, `Blue Boy` isn't refused as
  shared, and nor is `Why Not` beside `Why Not?`. NOTES.md gives these rules. Are they wanted?
- **A description in the `name` column becomes a name.** If one bird is named `Stray` or `Blue Cock`,
  each parent written as `stray` or `blue cock` is that bird, with no warning. Two strangers then
  come out at 12.5%. The ticket's rule gives this, where such rows used to be refused.
- **8,000 birds can take 2 seconds,** where the ticket asks for about one at most. That's a pair's
  fan in a closed loft of 200 birds a year, bred from the three years before. Rings take as long as
  names. At 500 a year for 60 years it took 30 seconds and 2 GB, against README.md's 15 and 1.5.

## 2027-01-08, a second look
The program is the same as above, so those three bugs are still open, and the numbers go on from them.

**Tried,** on the built program:
- 3,000 random stock lists, with kept pairs, unsexed birds, parents with no row, doubts and `--max`.
  Plans, rankings, ties, warnings and each refusal's line agreed with a model that tries every plan.
- 4,000 true record files with short rows and awkward notes, which found bug 7, and 12,000 with two
  bare ditto quotes in random cells. Ditto in the `name` column, and odd headings.
- Five fans in a browser, with `-g 1`, line breeding, and long and Arabic names. Control characters
  in a name left the SVG well formed.
- Odd values of `--max` and `-g`, options in other orders, and a plan piped back in as stock. `-o`
  aimed at the stock list through links and standard input left it whole.
- Fifty cocks and fifty hens among 8,000 birds took under 2 seconds, a ranking of all 8,000 under 3,
  and a fan of 1,200 generations under 1.

### Bugs, worst first
**4. A parent written as `ditto` becomes a stranger, if one bird's name is `ditto` too.** Run
`loft.csv K1 H1` on:

    ring,name,sex,father,mother
    A1,Blue,cock,,
    A2,ditto,cock,,
    K1,,cock,A1,
    H1,,hen,ditto,

- Right: exit 1 for line 5, as it is when A2's name is blank. K1 and H1 are half-siblings at 12.5%,
  and ditto never lowers a coefficient untold (rule 8). NOTES.md says that a name that reads as ditto
  stands for no bird, and the ticket on ditto marks counts on the word being refused.
- Seen: exit 0, 0% and no warning. A plan pairs them under `--max 0`. `do.` and `idem` do the same.

**5. Two bare ditto quotes can still lose a parent or a row, with no warning.** Unlike bug 2, this
needs no inch mark. Run `loft.csv K1 H1` on:

    year,ring,father,mother,colour,notes
    2018,A1
    2018,B2
    2021,K1,A1,B2
    2021,H1,A1,"
    ",H2,A1

- Right: exit 1 for line 5. NOTES.md says that two bare `"` marks, in any columns, refuse the file if
  they'd join rows, and that a row may leave off its last cells. Written in full, the pair is 25%.
- Seen: exit 0, 12.5% and no warning. `loft.csv H2` says that H2 isn't on record.
- A stock list loses a bird in the same way. Under `loft,ring,mate,notes`, the rows `A,K2,"` and
  `",H2` give a plan in which H2 is neither paired nor spare.
- It also happens within a row that ends in a spare tab. With → for a tab, the rows
  `ring→father→mother`, `A1`, `B2`, `K1→A1→B2` and `H1→"→"→` give these nestmates 0% and no warning.
  Without the last tab, the file is refused.

**6. An invisible character in the heading `mate` splits up the kept pairs.** Take a cock K1, his
sister H1 and an unrelated hen H2. Plan the stock list `ring,mate`, `K1,H1` and `H2,`, with a
zero-width space (U+200B) or a direction mark (U+200E) after `mate`, as pasted text may have.
- Right: `kept K1 x H1`, with H2 spare, or else a refusal. The heading looks just like `mate`, kept
  pairs always stay, and such characters are ignored in a ring.
- Seen: exit 0 and no warning. The plan is `K1 x H2`, and H1 isn't in it at all.

**7. True records are refused for their headings, if a row is just a ring and notes hold another
separator.** Run `loft.csv K1 H1` on:

    ring,father,mother,notes
    A1
    B2,,,1st; 2nd; 4th; 5th; 9th
    K1,A1,B2,1st; 3rd
    H1,A1,B2,2nd; 6th

- Right: 25%, as it is with `A1,,`. A row may leave off its last cells, and other columns are ignored.
- Seen: exit 1, "line 1: the first row needs the headings ring, father and mother", which it has.
  Files with semicolons, tabs or bars can fail too.

**More on bug 2:** a ditto and an inch mark in one row lose that bird's parents. Under
`ring,colour,father,mother,notes`, the row `H1,",A1,B2,wing 9"` gives her and her full brother 0%,
with no warning.

### For the owner to decide
- **A dittoed name doesn't count as shared.** If A1 is `Pied` and A2, in the next row, is `〃`, a
  father written as `Pied` is A1. His chick and A2's come out at 0% with no warning. NOTES.md allows
  it, but to the writer both birds are Pied (rule 13). Should the name be refused?
- **A note beside a known parent can drop it with no warning.** A father written as
  `A1 (dam unknown)`, or `A1....`, is unknown even though A1 has a row, so full siblings get 12.5%.
  NOTES.md gives these rules. Should it get a warning, as `A1?` does?
- **A stock list headed `ring,mates` or `ring,partner` loses its kept pairs,** just as in bug 6,
  since other columns are ignored. Should it say which columns it ignored?
- **An Arabic name turns a ring of digits round in the caption and the legend.** In Chromium, the ring
  19-12345 of صقر shows there as 12345-19, though it's right on the wedge.
- **A plan for 1,000 cocks and 1,000 hens took 109 seconds and 1.5 GB,** against 8 seconds for 500 of
  each. That's far beyond the ticket's fifty, but giving the records as their own stock list does it.
