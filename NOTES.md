# Notes

## Open questions about the spec
- **Is a ditto mark with a question mark, such as `"?` or `^ (?)`, in doubt?** It has no letter or
  digit, but saying nothing would break rule 8. So we warn if a quote, an apostrophe, `〃`, `,` or
  `^` is beside the question mark. The alternatives are to refuse it, or to treat it as `(?)`.

## Rules that must always hold
1. The coefficient is the exact chance that both copies of a gene descend from the same ancestral
   copy. It's never rounded, and neither collapsing nor the number of rings drawn changes it.
2. Unknown parents are never treated as the same bird, even if they're doubted in the same words.
3. The father is always on the same side of his chick's wedge, and the mother on the other.
4. A repeated ancestor is expanded once, at its closest appearance, and each other appearance is
   joined to that one.
5. The ancestors' contributions add up to exactly the coefficient.
6. Records that can't be true are refused, and never drawn as if they were.
7. Drawing a fan never overwrites my records.
8. A ditto mark or a doubted ring never lowers a coefficient without my being told.
9. The numbers, curves and bars in the picture agree with the contributions.

## Other rules
- An ancestor's contribution is Wright's: the part of the coefficient in which the father's and the
  mother's lines first meet in that ancestor, raised by its own inbreeding. So a bird that's
  repeated on one side only, or only behind another common ancestor, contributes 0.
- Of two appearances that are equally close, the one nearer the father's end is expanded.
- Case, spaces and punctuation don't matter in a ring, except that a break between two digits does.
  So does a gap, which is `…`, `---` or any other symbol twice in a row. Invisible characters are
  ignored. "NL19-1234567" and "NL191234567" are two rings, and so are "0482" and "482".
- One `*` is no mask, so "GB19N123*" is the bird GB19N123 if that has a row.
- A parent with no letter, digit or question mark is unknown if it holds nothing but spaces, dashes
  (or minus signs), `.`, `…`, `*`, `_` and `#`. Any other may be ditto, and refuses the whole file.
- A parent is also unknown if it has no letters and its digits are all 0, is `unk`, `none`, `null`,
  `N/A` or `NN`, or has `?`, `？`, `unknown`, `not known` or a mask in it: four of `x`, `*`, `.`,
  `_`, `-` or `#` in a row. A bird's own ring can't be unknown, or symbols alone.
- A parent is doubted if it has `?` or `？` and also a letter or a digit. Each such cell gets one
  warning, if it's in the row of a named bird or of any of its ancestors, drawn or not. These come
  after the warnings about missing rows, in the file's order, with the father first.
- A parent with no row is refused unless its ring looks whole, as it may stand for unknown. It
  doesn't if it has no digit from 1 to 9, a number that's three or more zeros, or only letters and a
  year ("GB 19", "stray 2019", and so "Blue 46" too). Nor does it if it has a gap, `xx` or a symbol
  such as `*` that isn't ordinary punctuation, or ends in a dash, `.`, `_`, `#`, `/` or a digit
  and `x`.
- The whole file is refused, with a line number, for a ring that has two rows, a bird that's its own
  ancestor or of both sexes, a sex that can't be read, or a row with more cells than headings.
- Cells may be separated by commas, semicolons, tabs or bars, and a row may leave off its last ones.
- Two bare `"` marks, in any columns, refuse the file if they'd join rows or move a ring out of its
  column, since CSV reads all that's between them as one cell.
- The headings may also be `ring number` or `band`, `sire` and `dam`, in any case. A sex may also be
  `c`, `h`, `male`, `female`, `m` or `f`, and is otherwise taken from being a father or a mother.
- Two cocks, two hens, or a bird and itself are refused as a pair. If neither bird's sex is known,
  the first is the cock.
- If both of an ancestor's parents are unknown, no wedges are drawn for them.
- A wedge cuts a name to 18 columns, and shows only the ring if it's crowded.
- The legend lists each bird in the fan that contributes or is repeated, and each one beyond the fan
  that accounts for 1% of the coefficient or more. The other contributors are summed in one row.
- Percentages are rounded to two places, but never to 0% or 100%. A contribution's exact fraction is
  left to its tooltip if it has more than 40 characters.
