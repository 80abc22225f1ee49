# Notes

## Rules that must always hold
1. The coefficient is the exact chance that both copies of a gene descend from the same ancestral
   copy. It's never rounded, and neither collapsing nor the number of rings drawn changes it.
2. Unknown parents are never treated as the same bird, whatever my birds are named, and even if
   they're doubted in the same words.
3. The father is always on the same side of his chick's wedge, and the mother on the other.
4. A repeated ancestor is expanded once, at its closest appearance, and each other appearance is
   joined to that one.
5. The ancestors' contributions add up to exactly the coefficient.
6. Records that can't be true are refused, and never drawn as if they were.
7. Neither my records nor my stock list is ever overwritten.
8. A ditto mark or a doubted ring never lowers a coefficient without my being told. Nor does a ditto
   mark, or a word for ditto, lose a row or change a parent. The limit is a quote that can't be told
   from true CSV, which is read as CSV. So `" but paler` or `"?` swallows all up to a later inch
   mark, and a parent written `""` or `" "` is blank, with no warning.
9. The numbers, curves and bars in the picture agree with the contributions.
10. No bird is in two pairs, and no plan that respects my kept pairs and my limit has more pairs, or
    as many with a lower total.
11. Each pair's coefficient, in a plan or a ranking, is exactly its fan's.
12. Calling a bird by its name gives the same answer as calling it by its ring.
13. A name that several birds share is never taken for one of them.
14. Names that differ in a letter, a vowel sign, a tone mark or a numeral are never taken for each
    other.

## Other rules
### Reading the files
- Cells may be separated by commas, semicolons, tabs or bars, and a row may leave off its last ones.
  The separator is the one that gives the first row its needed headings, whatever later rows hold.
- The headings may also be `ring number` or `band`, `sire` and `dam`. Case and invisible characters
  don't matter in any heading of either file.
- A sex may also be `c`, `h`, `male`, `female`, `m` or `f`, and is otherwise taken from being a
  father or a mother.
- The check for a bare `"` covers the headings too, and passes over any white space or invisible
  characters after the quote. The line is its row's, and the records give it before any trouble with
  their birds.
- The records are refused whole, with a line number, if any row has more cells than headings, a sex
  that can't be read, a shared name as a parent, or an own ring that's unknown or symbols alone. So
  they are for a ring that has two rows, or a bird that's its own ancestor or of both sexes.

### What a cell says
- Rings and names are compared in one way, even a name that reads as unknown. Beyond what README.md
  says of names, invisible characters are ignored, and `İ` is a capital of `i`, as `I` is. Accents
  count, and `2`, `²`, `Ⅱ` and `02` all differ, as do `A` and `Ⓐ`. A break between two digits
  counts, so `NL19-1234567` isn't `NL191234567`. So does a gap, which is `…`, `---` or any other
  symbol twice in a row. One `*` is no gap, so `GB19N123*` is the bird GB19N123 if that has a row.
- A parent with `?` or `？` is doubted if it also has a letter, a numeral or a ditto mark (a quote,
  an apostrophe, `〃`, `,` or `^`), as `^?` and `ditto?` do. Otherwise it's unknown.
- Any other parent with no letter or numeral is unknown if it holds nothing but spaces, dashes (or
  minus signs), `.`, `…`, `*`, `_` and `#`, and is otherwise ditto. A word for ditto is one even
  with a gap or a mask, as in `ditto…` or `----do----`.
- A parent is also unknown if it has no letters and its digits are all 0, is `unk`, `none`, `null`,
  `N/A` or `NN`, or has `unknown`, `not known` or a mask in it: four of `x`, `*`, `.`, `_`, `-` or
  `#` in a row.
- A parent doesn't look like a whole ring if it has no digit from 1 to 9, a number that's three or
  more zeros, or only letters and a year ("GB 19", "stray 2019", and so "Blue 46" too). Nor does it
  if it has a gap, `xx`, `〇` or a symbol such as `*` that isn't ordinary punctuation, or ends in a
  dash, `.`, `_`, `#`, `/` or a digit and `x`.
- A shared name isn't refused if it's also a ring with a row, since it then means that ring.

### Warnings and refusals
- Each parent that's doubted, or is a bird's name that reads as unknown, gets one warning with its
  line, even beyond the outer ring. One that's both gets only the doubt's. These come after the
  warnings about missing rows, in the file's order, with the father first.
- A refusal of a bird that was called by its name gives its ring. For a name that's shared or reads
  as unknown, the rings are in the records' order, with commas between them. The warning and the
  refusal for a name that reads as unknown use the same words.
- Two cocks, two hens, or a bird and itself are refused as a pair. If neither bird's sex is known,
  the first is the cock.

### The fan
- An ancestor's contribution is Wright's: the part of the coefficient in which the father's and the
  mother's lines first meet in that ancestor, raised by its own inbreeding. So a bird that's
  repeated on one side only, or only behind another common ancestor, contributes 0.
- Of two appearances that are equally close, the one nearer the father's end is expanded.
- If both of an ancestor's parents are unknown, no wedges are drawn for them.
- A wedge cuts a name to 18 columns, and shows only the ring if it's crowded.
- The legend lists each bird in the fan that contributes or is repeated, and each one beyond the fan
  that accounts for 1% of the coefficient or more. The other contributors are summed in one row.
- Percentages are rounded to two places, but never to 0% or 100%. A contribution's exact fraction is
  left to its tooltip if it has more than 40 characters.

### Plans and rankings
- Stock order is the order in which the stock list first names its birds, ring before mate. A kept
  mate needs no row, but may have one, blank or naming its partner. If neither bird of a kept pair
  has a known sex, the cock is the `ring` of the first row that pairs them.
- A stock list is refused, at the first line with any trouble, if it's malformed, has a row with no
  ring, names a bird that isn't on record, uses a shared name, gives a bird two rows or two mates,
  or keeps an impossible pair. Bad records are reported before that, and a bad RING after it.
- A `mate` that isn't blank has to be a bird on record, so `-`, `?` and `none` are refused.
- Only the records settle a bird's sex for a ranking. An unsexed bird is refused as RING and is
  never listed as a mate, even if it's kept.
- In breaking a tie between plans, birds go by stock order, and having no hen comes last.
- A plan lists its pairs in their cocks' stock order, then its spare birds in stock order, and then
  the average of all pairs, if there are any. So a stock list with no birds gives no lines.
- A ranking has the cock first in each line, even if RING is the hen. Ties are in stock order.
- "Known" counts a repeated ancestor in each of its places, and counts a parent that has no row.
- PERCENT is digits with at most one point, and perhaps `%`. It's from 0 to 100, and is compared
  exactly, however many places it has.
