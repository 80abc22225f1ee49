# Pigeon Ancestry Fan

This program tells a pigeon fancier how inbred a bird is, or how inbred a pair's chicks would be. It
reads your breeding records, and draws the ancestors as a fan that shows where the inbreeding comes
from. Given a list of your breeding birds, it can also plan the season's pairs to keep it low.

Its measure is the **inbreeding coefficient**. A chick gets one copy of each gene from its father
and one from its mother, and the coefficient is the chance that both descend from the very same copy
in an ancestor. It's 0% if the parents are unrelated, 6.25% if they're first cousins, and 25% if
they're brother and sister. The program works it out as an exact fraction, from all your records.

## Getting started
Run this in the project's folder. It makes the program `tmp/main`, and the examples below then run
as they're shown.

    stet build

Your records are a CSV file in UTF-8, with a row for each bird, in any order. The file needs the
columns `ring`, `father` and `mother`, and may have `name` and `sex` (cock or hen). Other columns
are ignored. Here are the headings and two rows of examples/loft.csv:

    ring,name,sex,father,mother
    GB09N10233,Old Smoky,cock,,GB07N41120
    GB07N41120,Mealy Queen,hen,,

Leave an unknown parent blank, or write `?` or `unknown`. Write any other parent in full, and never
as ditto. A bird's name can stand for its ring as a parent, on the command line and in a stock list.

## Drawing a fan
Give the records and then two birds, in either order, to draw the fan of a proposed pair. These two
commands save the same picture:

    tmp/main examples/loft.csv GB21N35801 GB22N46123 -o pair.svg
    tmp/main examples/loft.csv "North Star" "Morning Glory" -o pair.svg

Open pair.svg in a browser. The fan has a ring for each generation, and going clockwise each father
comes before his mate. A repeated ancestor is expanded only at its closest appearance, and curves
join its other wedges to that one. Below the fan is the coefficient, which here is 11.52%, or
exactly 59/512. A legend then says what each ancestor contributes to it, starting with Blue Boy's
17/512. Each wedge and each contribution has a tooltip.

Give one bird to draw its own fan. A fan has up to six generations unless you set `-g`, but the
coefficient always counts the whole pedigree. Without `-o`, the picture is printed.

    tmp/main examples/loft.csv "GB 24 N 60017" -g 4 > bird.svg

## Planning the pairs
List your breeding birds in a second CSV file, the stock list, which is read as the records are. It
needs the column `ring`, and may have `mate`. A mate that isn't blank makes a kept pair, which stays
together whatever its coefficient. This plans the other cocks and hens, with no pair above 6.25%:

    tmp/main examples/loft.csv --stock examples/stock.csv --max 6.25

It prints each pair with its coefficient, and then the birds that are left over:

    GB21N35801 (North Star) x DV16-0482-311 (Lotte): 1.76%, 35 of 62 known, exactly 9/512
    GB17N91544 (Red Admiral) x GB18N02219 (Snowdrop): 6.05%, 44 of 62 known, exactly 31/512
    kept GB16N80102 (Lerwick) x GB19N13370 (Skylark): 6.05%, 44 of 62 known, exactly 31/512
    spare hen: GB22N46123 (Morning Glory)
    spare unsexed: GB24N60017 (Young Hope)
    average: 4.62%

The plan has as many pairs as `--max` allows, and among such plans it has the lowest total of their
coefficients. A tie gives the earliest hen in your list to the first cock, and so on. A bird whose
sex the records don't settle is spare, unless it's kept.

Missing records make a pair look unrelated, so "known" says how many of the 62 places in the chick's
five generations hold a known bird.

## Ranking one bird's mates
Give one bird with the stock list to see its possible mates:

    tmp/main examples/loft.csv GB21N35801 --stock examples/stock.csv --max 12.5

This lists each stock bird of the other sex that isn't above `--max`, kept or not, with the lowest
coefficient first:

    GB21N35801 (North Star) x DV16-0482-311 (Lotte): 1.76%, 35 of 62 known, exactly 9/512
    GB21N35801 (North Star) x GB22N46123 (Morning Glory): 11.52%, 56 of 62 known, exactly 59/512
    GB21N35801 (North Star) x GB18N02219 (Snowdrop): 11.62%, 50 of 62 known, exactly 119/1024

In a plan or a ranking, you can leave out `--max` to allow any pair. `-o` saves the text, and `-g`
changes nothing in it.

## Warnings and refusals
A parent that's lost from the pedigree can make the coefficient too low. So the program looks at the
birds that you name, every stock bird and all their ancestors, and warns you of these:
- A parent has no row of its own. That's allowed, but its ring may be mistyped.
- A parent is doubted, as in `GB19N12345?`, and so counts as unknown.
- A parent is written as a bird's name that reads as unknown, such as `Unknown Soldier`, and so
  counts as unknown. The warning gives the ring to write in its place.

It refuses records that can't be true, such as a bird that's its own ancestor, and gives the line.
It exits with 1 if it refuses the records, the stock list or the birds, and with 2 for a wrong
command line or a file that it can't read or write.

## Limits
### Parents
- A parent that isn't written as a whole ring, such as `Old Red`, `GB 19 XXX` or `stray 2019`, has
  to be the ring or the name in a row, to say that it's one bird. Otherwise the file is refused.
- The records can't show whether a ring is made up. So `stray 1`, `GB19N99999`, or `unk cock` with a
  row of its own, counts as one bird wherever it's written.
- A parent written `A1 (dam unknown)` or `A1....` is unknown, with no warning.

### Names
- A name is matched whole. Case, spaces and most punctuation don't matter, so `st malo` is St. Malo,
  but `Malo` isn't. Every letter, vowel sign, tone mark and numeral counts, in any script, so राजा
  isn't राजू, and `Sprint` isn't `Sprint²`.
- A repeated symbol or a `?` does matter in a name, so `Bingo` isn't `Bingo!!`.
- Turkish `ı` doesn't match `I`, so `KIRMIZI` isn't Kırmızı.
- If a name is spelled like a ring, a ring that has a row comes first, then the name, and then a
  ring that has no row.
- Birds may share a name, but using it is refused, with each of their rings.
- A description under `name`, such as `Stray`, is a name, so each parent written `stray` is that
  bird. A dittoed name isn't a shared one, as ditto under `name` stands for no bird.
- A name that reads as unknown or doubted, such as `Unknown Soldier`, `Max XXX` or `Why Not?`,
  stands for no bird. On the command line or in the stock list it's refused, with the ring of each
  bird that has it.
- No ring is given, in a warning or a refusal, if such a name has no letter, or is only `unknown`,
  `not known`, `unk`, `none`, `null`, `N/A` or `NN`. So always write the ring of a bird named `Na`,
  since as a parent that name is unknown, with no warning.

### Ditto and quotes
- A parent that's a ditto mark, such as `"`, `,,` or `^`, refuses the whole file. Dashes or dots
  mean unknown, and never ditto.
- The words `ditto`, `dito`, `do`, `idem`, `same` and `as above` count as ditto marks, and can't be
  a bird's own ring. They're matched whole, whatever their case, spaces and punctuation, so `-Do.-`
  is ditto, but `Same Again` isn't. No other word is ditto, so `ibid` is read as a ring or a name.
- A bare `"` opens a quoted cell, which swallows all up to the next `"`. So a quoted cell whose text
  begins, apart from spaces, with the file's separator or a line break refuses the file. That goes
  for any column of either file, even for a true note such as `", and twice second"`.
- Other quoted cells are read as CSV. So `""` and `" "` are blank and never ditto, and `" but paler`
  or `"?` swallows the rows up to a later inch mark, with no warning.

### The stock list and the picture
- A stock column headed `mates` or `partner` is ignored, so its pairs aren't kept.
- Beside an Arabic name, the ring 19-12345 shows as 12345-19 in the caption and the legend.

### Size and speed
- There's no limit on the records' size. A fan in a closed loft of 8,000 birds over 40 years takes
  a second or two, by ring or by name. With 30,000 birds over 60 years, it takes 15 to 30 seconds
  and 1.5 to 2 GB of memory.
- Among 8,000 birds, a plan for fifty cocks and fifty hens takes about a second, and one for 500 of
  each takes up to 15 seconds. A plan for 1,000 cocks and 1,000 hens takes a minute or two.

## What is proved and what is only tested
The program is written in Stet, whose compiler can prove that a rule holds for every input. A test
only tries some inputs. These two commands run all the proofs and all the tests:

    stet prove --thorough
    stet test --thorough --scripts

The proofs run from the cells of each row to the numbers and wedges that the picture is drawn from.
They're about a run that finishes, and don't rule out a crash. They all rest on two jobs that are
only tested, where a slip can give a wrong coefficient with no warning:
- **Splitting the file into rows and cells.** If a row is lost between two stray quotes, the proofs
  never see that bird or its name.
- **Reading what a cell says:** which spellings are the same ring or name, and which mean unknown,
  ditto or doubt. Two names that are read alike count as one, and so does a made-up ring that two
  birds share. A name that reads as unknown, doubted or ditto is no bird's name below, except where
  `Unknown Soldier` is mentioned.

**Proved of the records,** if they're accepted:
- Given the headings and a row's cells, its ring, father, mother, name and sex are each taken from
  under their own heading.
- Each row is one bird, whose father and mother are the birds with the rings or names in that row.
  An unknown parent stays unknown, and is never a bird, whatever the birds are named. A blank cell
  is unknown, and so is one with a `?`. A parent with no row is given no parents.
- No parent is given by a name that several birds share.
- No ring has two rows, no bird is its own ancestor, and none is both a cock and a hen.
- No parent is a ditto mark or a word for ditto. Each doubted parent is noted with its line, and so
  is each that's written as a bird's name like `Unknown Soldier`. Warning you is only tested.
- A bird has a sex only if its row gives it, or it's named as a father or a mother.

**Proved of looking up a name:**
- A ring that has a row stays that ring. Otherwise a name that one bird has gives that bird's ring,
  and anything that's no bird's name stays as it's written.
- A name that several birds share is refused. So is a bird's name like `Unknown Soldier`, except as
  a parent, and no other is.

**Proved of the birds that you name for a fan:**
- The fan and the coefficient are those of that bird's father and mother, or of that pair, whether
  you give rings or names. No fan is drawn for a shared name.
- A recorded cock is never taken for the pair's hen, or a hen for its cock.
- Any bird on record can be chosen by its ring, and so can any two that aren't known to be of one
  sex.

**Proved of the numbers:**
- The coefficient is exactly the chance that two copies of a gene, traced back by coin tosses, are
  the same copy. It doesn't depend on what the fan collapses or leaves out.
- That chance is above 0 if the parents have a recorded ancestor in common, or one descends from the
  other. Otherwise it's 0, however many ancestors are unknown.
- An ancestor's contribution is exactly the part of that chance in which it's the first bird that
  both copies are traced back to. Only a bird in both parents' lines has one.
- Each amount that's worked out for the legend is its bird's contribution, and no contributor in the
  fan is left out. With the row for the other ancestors, they add up to exactly the coefficient.
- Rounding to a hundredth of a percent picks the nearest. Writing that out is only tested.

**Proved of the fan:**
- Every line of descent can be followed as far as the outer ring, by crossing from a repeat to its
  bird's first wedge. Each wedge beyond the first ring is a recorded parent of its chick, or stands
  for an unknown one.
- Each bird has only one wedge that isn't collapsed, so none is expanded twice, and no line reaches
  that bird in fewer generations. An unknown parent is never a repeat.
- Two parents exactly fill their chick's share of the fan's width, with the father first.
- A repeat keeps no room for its ancestors: its share is no more than that of a bird in its ring
  whose parents are unknown.

**Proved of a plan or a ranking,** from the stock list and the limit as they were read:
- Each pair's coefficient is exactly the chance above, so it's the same as its fan's.
- The spare birds are just the stock birds that are in no pair.
- A ranking has the stock birds of the other sex that aren't above the limit, compared exactly, and
  no others.

**Checked on every plan.** The search's answer is put to a check, and one that failed would crash
the program before any plan was printed. That it never fails is only tested. It's proved of any plan
that passes that:
- It has every kept pair. Each other pair is a cock and a hen from stock, neither of them kept, that
  aren't above the limit.
- No bird is in two pairs.
- No plan that respects your kept pairs and your limit has more pairs, or as many with a lower
  total.

**Proved of files:** the only one that it changes is `-o`'s, and only after checks have said that it
isn't the records' file or the stock list.

**Only tested:**
- Tests cover the two jobs at the top of this section, the words for headings and sexes, and which
  parents need a row. They try every letter, mark and numeral in Unicode, and files with bare quotes
  in any cell.
- Names are looked up for a stock list and a ranking, and a name gives the very same output,
  warnings and refusals as its ring. A test compares the two in generated lofts.
- True records are accepted, and a refusal gives the right reason and the right line.
- The warnings about missing rows, doubted parents and names that read as unknown are for the right
  birds, give the right rings and come in the right order.
- The legend is in order, and the right ancestors beyond the fan get a row of their own.
- The SVG has the right angles, curves and labels, and each number is written in its place. Tests
  compare the percentages in the caption, the wedges and the legend with ones worked out by hand,
  and a script reads them back from the built program's fans. Both also check how many times the
  legend says that a bird is drawn.
- A wedge has the number of its bird's row, a curve with room is thicker the more its bird
  contributes, and the bars are in proportion. Tests read these back from generated pedigrees.
- The stock list and `--max` are read correctly, and are handed on to the plan or the ranking.
- Ties, the order of the lines, "known", the average and the written text are right. A script
  compares the whole output with a model that tries every plan, for 400 small lofts.
- The whole picture or text is what's printed or saved, and a failed save leaves the old one.

The two definitions by coin tosses are tested too: the coefficient against passing genes down in
every possible way, and the contributions against Wright's path formula.
