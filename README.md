# Pigeon Ancestry Fan

Draws the ancestors of a pigeon, or of a proposed pair, as an SVG fan with a ring for each
generation. Going clockwise, each father comes before his mate. A repeated ancestor is expanded only
at its closest appearance, and curves join its other wedges to that one. Below the fan are the
inbreeding coefficient, as an exact fraction, and what each ancestor contributes to it.

## Running it
    stet build
    tmp/main examples/loft.csv GB21N35801 GB22N46123 -o pair.svg    # a proposed pair, in either order
    tmp/main examples/loft.csv "GB 24 N 60017" -g 4 > bird.svg      # one bird, and four generations

The fan has up to six generations unless you set `-g`. The coefficient always counts the whole
pedigree. Open the file in a browser, where each wedge and each contribution has a tooltip.

It exits with 1 if it refuses the records or the birds, and with 2 for a wrong command line or a
file that it can't read or write.

## The records
They're a CSV file in UTF-8, with a row for each bird, in any order. It needs the columns `ring`,
`father` and `mother`, and may have `name` and `sex` (cock or hen). Other columns are ignored.

    ring,name,sex,father,mother
    GB09N10233,Old Smoky,cock,,GB07N41120
    GB07N41120,Mealy Queen,hen,,

Leave an unknown parent blank, or write `?` or `unknown`. A parent needs no row of its own, but
you'll get a warning, since a mistyped ring would hide a relationship.

## How sure it is
**Proved,** for the pedigree as it was read and the parents that were picked from it:
- The coefficient is exactly the chance that two copies of a gene, traced back by coin tosses, are
  the same copy. It doesn't depend on what the fan collapses or leaves out.
- That chance is 0 if the parents have no recorded ancestor in common, however many ancestors are
  unknown. It's above 0 if they have one.
- Every line of descent can be followed as far as the outer ring, by crossing from a repeat to its
  bird's first wedge. Each bird has only one wedge that isn't collapsed, and no line reaches that
  bird in fewer generations. An unknown parent is never a repeat.
- Two parents exactly fill their chick's share of the fan's width, with the father first.
- A pair is never put in an order that goes against a recorded sex.
- `-o` saves only after a check has said that it isn't the records' file.

**Checked on every run:** the contributions add up to the coefficient.

**Only tested:** reading the records, which includes what counts as the same ring or as unknown,
and what's refused; picking the parents from the rings that you name; each ancestor's contribution,
against Wright's path formula; and turning all of this into SVG, with its angles, curves, labels and
numbers. The coefficient is also tested against passing genes down in every possible way.

There's no limit on the records' size. A closed loft of 8,000 birds over 40 years takes under a
second, and one of 30,000 over 60 years about 15 seconds and 1.5 GB.
