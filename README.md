# Pigeon Ancestry Fan

Draws the ancestors of a pigeon, or of a proposed pair, as an SVG fan with a ring for each
generation. Going clockwise, each father comes before his mate. A repeated ancestor is expanded only
at its closest appearance, and curves join its other wedges to that one. Below the fan are the
inbreeding coefficient, as an exact fraction, and what each ancestor contributes to it. Given
your breeding birds, it also plans the season's pairs, or ranks one bird's mates.

## Running it
    stet build
    tmp/main examples/loft.csv GB21N35801 GB22N46123 -o pair.svg    # a proposed pair, in either order
    tmp/main examples/loft.csv "GB 24 N 60017" -g 4 > bird.svg      # one bird, and four generations
    tmp/main examples/loft.csv "North Star" Lotte -o pair.svg       # a pair, by their names

The fan has up to six generations unless you set `-g`. The coefficient always counts the whole
pedigree. Open the file in a browser, where each wedge and each contribution has a tooltip.

It exits with 1 if it refuses the records, the stock list or the birds, and with 2 for a wrong
command line or a file that it can't read or write.

## The records
They're a CSV file in UTF-8, with a row for each bird, in any order. It needs the columns `ring`,
`father` and `mother`, and may have `name` and `sex` (cock or hen). Other columns are ignored.

    ring,name,sex,father,mother
    GB09N10233,Old Smoky,cock,,GB07N41120
    GB07N41120,Mealy Queen,hen,,

Leave an unknown parent blank, or write `?` or `unknown`. A parent needs no row of its own, but
you'll get a warning, since a mistyped ring would hide a relationship. One that isn't written as a
whole ring, such as `Old Red`, `GB 19 XXX` or `stray 2019`, has to be the ring or the name in a row,
to say that it's one bird. Write each parent in full, since a ditto mark such as `"`, `,,` or `^`
refuses the whole file.

The words `ditto`, `dito`, `do`, `idem`, `same` and `as above` count as ditto marks, and no others
do. They're matched whole, whatever their case, spaces and punctuation, so `-Do.-` is ditto, but
`Same Again` isn't. As a name they stand for no bird, and they can't be a bird's own ring. Any other
word, such as `ibid`, means the bird that has it as its ring or its name, and is refused if none has.

A bare `"` opens a quoted cell, which swallows all up to the next `"`. So a quoted cell whose text
begins, apart from spaces, with the file's separator or a line break refuses the file. That goes for
any column of the records or the stock list, even for a true note such as `", and twice second"`.
Other quoted cells are read as CSV, so `""` and `" "` are blank and never ditto, and a note such as
`" but paler` still swallows the rows up to a later inch mark.

A doubted parent, such as `GB19N12345?`, counts as unknown. You'll get a warning with its line, if
it's in the row of a bird that you name or of any of its ancestors.

The records can't show whether a ring is made up. So `stray 1`, `GB19N99999`, or `unk cock` with a
row of its own, counts as one bird wherever it's written. Dashes or dots mean unknown, never ditto.

## Calling birds by name
A bird's `name` can stand for its ring on the command line, under `father` and `mother` in the
records, and under `ring` and `mate` in the stock list. It's matched whole, and case, spaces and
punctuation don't matter, so `st malo` is St. Malo, but `Malo` isn't. Every letter, vowel sign, tone
mark and numeral counts, in any script, so राजा isn't राजू, and `Sprint` isn't `Sprint²`. A ring that
has a row comes first, then a name, and then a ring that has no row.

Birds may share a name, but using it is refused, with each of their rings.

A name that reads as unknown or doubted, such as `Unknown Soldier`, `Max XXX` or `Why Not?`, stands
for no bird. On the command line or in the stock list it's refused, with the ring of each bird that
has it. As a parent it counts as unknown, and if a bird has it you're warned, for the same rows and
in the same order as doubted parents. A doubted parent gets only its own warning.

    pigeon-fan: line 4: Unknown Soldier counts as unknown. For the bird of that name, write its ring: A1

There's no such warning, and no ring is given, for a name that has no letter, or is only `unknown`,
`not known`, `unk`, `none`, `null`, `N/A` or `NN`. So always write the ring of a bird named `Na`.

## Planning the pairs
    tmp/main examples/loft.csv --stock examples/stock.csv --max 6.25    # plan the pairs
    tmp/main examples/loft.csv GB21N35801 --stock examples/stock.csv    # rank one bird's mates

The stock list is a CSV file of your breeding birds, read as the records are. It needs the column
`ring`, and may have `mate`. A mate that isn't blank makes a kept pair, which stays whatever its
coefficient.

The plan pairs the other cocks and hens. It makes as many pairs as it can with none above `--max`,
and then the lowest total of their coefficients. A tie gives the earliest hen in your list to the
first cock, and so on. A bird whose sex the records don't settle is spare, unless it's kept.

    GB21N35801 (North Star) x DV16-0482-311 (Lotte): 1.76%, 35 of 62 known, exactly 9/512
    GB17N91544 (Red Admiral) x GB18N02219 (Snowdrop): 6.05%, 44 of 62 known, exactly 31/512
    kept GB16N80102 (Lerwick) x GB19N13370 (Skylark): 6.05%, 44 of 62 known, exactly 31/512
    spare hen: GB22N46123 (Morning Glory)
    spare unsexed: GB24N60017 (Young Hope)
    average: 4.62%

Missing records make a pair look unrelated, so "known" says how many of the 62 places in the chick's
five generations hold a known bird. Every stock bird counts as named for the warnings.

With a ring, it lists each stock bird of the other sex that isn't above `--max`, kept or not, with
the lowest coefficient first. `-o` saves either text, and `-g` changes nothing in it.

## How sure it is
The proofs run from the cells of each row to the numbers and wedges that the picture is drawn from.
They're about a run that finishes, and don't rule out a crash. They all rest on two jobs that are
only tested, where a slip can give a wrong coefficient with no warning:
- **Splitting the file into rows and cells.** If a row is lost between two stray quotes, the proofs
  never see that bird or its name.
- **Reading what a cell says:** which spellings are the same ring or name, and which mean unknown,
  ditto or doubt. Two names that are read alike count as one, and so does a made-up ring that two
  birds share. A name that reads as unknown, doubted or ditto is no bird's name below, except where
  `Unknown Soldier` is mentioned.

**Proved of the records,** if they're accepted:
- Given the headings and a row's cells, its ring, father, mother, name and sex are each taken from
  under their own heading.
- Each row is one bird, whose father and mother are the birds with the rings or names in that row.
  An unknown parent stays unknown, and is never a bird, whatever the birds are named. A blank cell
  is unknown, and so is one with a `?`. A parent with no row is given no parents.
- No parent is given by a name that several birds share.
- No ring has two rows, no bird is its own ancestor, and none is both a cock and a hen.
- No parent is a ditto mark or a word for ditto. Each doubted parent is noted with its line, and so
  is each that's written as a bird's name like `Unknown Soldier`. Warning you is only tested.
- A bird has a sex only if its row gives it, or it's named as a father or a mother.

**Proved of looking up a name:**
- A ring that has a row stays that ring. Otherwise a name that one bird has gives that bird's ring,
  and anything that's no bird's name stays as it's written.
- A name that several birds share is refused. So is a bird's name like `Unknown Soldier`, except as
  a parent, and no other is.

**Proved of the birds that you name for a fan:**
- The fan and the coefficient are those of that bird's father and mother, or of that pair, whether
  you give rings or names. No fan is drawn for a shared name.
- A recorded cock is never taken for the pair's hen, or a hen for its cock.
- Any bird on record can be chosen by its ring, and so can any two that aren't known to be of one
  sex.

**Proved of the numbers:**
- The coefficient is exactly the chance that two copies of a gene, traced back by coin tosses, are
  the same copy. It doesn't depend on what the fan collapses or leaves out.
- That chance is above 0 if the parents have a recorded ancestor in common, or one descends from the
  other. Otherwise it's 0, however many ancestors are unknown.
- An ancestor's contribution is exactly the part of that chance in which it's the first bird that
  both copies are traced back to. Only a bird in both parents' lines has one.
- Each amount that's worked out for the legend is its bird's contribution, and no contributor in the
  fan is left out. With the row for the other ancestors, they add up to exactly the coefficient.
- Rounding to a hundredth of a percent picks the nearest. Writing that out is only tested.

**Proved of the fan:**
- Every line of descent can be followed as far as the outer ring, by crossing from a repeat to its
  bird's first wedge. Each wedge beyond the first ring is a recorded parent of its chick, or stands
  for an unknown one.
- Each bird has only one wedge that isn't collapsed, so none is expanded twice, and no line reaches
  that bird in fewer generations. An unknown parent is never a repeat.
- Two parents exactly fill their chick's share of the fan's width, with the father first.
- A repeat keeps no room for its ancestors: its share is no more than that of a bird in its ring
  whose parents are unknown.

**Proved of a plan or a ranking,** from the stock list and the limit as they were read:
- Each pair's coefficient is exactly the chance above, so it's the same as its fan's.
- The spare birds are just the stock birds that are in no pair.
- A ranking has the stock birds of the other sex that aren't above the limit, compared exactly, and
  no others.

**Checked on every plan.** The search's answer is put to a check, and one that failed would crash
the program before any plan was printed. That it never fails is only tested. It's proved of any plan
that passes that:
- It has every kept pair. Each other pair is a cock and a hen from stock, neither of them kept, that
  aren't above the limit.
- No bird is in two pairs.
- No plan that respects your kept pairs and your limit has more pairs, or as many with a lower
  total.

**Proved of files:** the only one that it changes is `-o`'s, and only after checks have said that it
isn't the records' file or the stock list.

**Only tested:**
- The two jobs at the top of this section, the words for headings and sexes, and which parents need
  a row. Tests try every letter, mark and numeral in Unicode, and files with bare quotes in any cell.
- That names are looked up for a stock list and a ranking, and that a name gives the very same
  output, warnings and refusals as its ring. A test compares the two in generated lofts.
- That true records are accepted, and what a refusal says.
- The warnings about missing rows, doubted parents and names that read as unknown: whose lines are
  looked at, which rings are given, and what's printed in what order.
- The legend's order, and which ancestors beyond the fan get a row of their own.
- Turning all of this into SVG, with its angles, curves and labels, and writing each number in its
  place. Tests compare the percentages in the caption, the wedges and the legend with ones worked
  out by hand, and a script reads them back from the built program's fans.
- That a wedge has the number of its bird's row, that a curve with room is thicker the more its bird
  contributes, and that the bars are in proportion. Tests read these back from generated pedigrees.
- Reading the stock list and `--max`, handing them on, and the line that a refusal gives.
- How ties are broken, the order of the lines, "known", the average, and writing the text. A script
  compares the whole output with a model that tries every plan, for 400 small lofts.
- That the whole picture or text is what's printed or saved, and that a failed save leaves the old
  one.

The two definitions by coin tosses are tested too: the coefficient against passing genes down in
every possible way, and the contributions against Wright's path formula.

There's no limit on the records' size. A closed loft of 8,000 birds over 40 years takes about a
second, by ring or by name, and one of 30,000 over 60 years about 15 seconds and 1.5 GB. Among 8,000
birds, a plan for fifty cocks and fifty hens takes about a second, and one for 500 of each 10 to 15
seconds.
