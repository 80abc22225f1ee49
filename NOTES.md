# Notes

## Open questions about the spec
- **What is an ancestor's contribution?** We use Wright's: the part of the coefficient in which the
  father's and the mother's lines first meet in that ancestor, raised by its own inbreeding. So a
  bird that's repeated on one side only, or only behind another common ancestor, contributes 0. The
  other usual reading credits the founders alone, which would hide the bird that was bred back to.
- **Which appearance is expanded when two are equally close?** The one nearer the father's end.
- **How are the records kept?** The spec doesn't say. We read a CSV file, as README.md describes.

## Rules that must always hold
1. The coefficient is the exact chance that both copies of a gene descend from the same ancestral
   copy. It's never rounded, and neither collapsing nor the number of rings drawn changes it.
2. Unknown parents are never treated as the same bird, however I wrote "unknown".
3. The father is always on the same side of his chick's wedge, and the mother on the other.
4. A repeated ancestor is expanded once, at its closest appearance, and each other appearance is
   joined to that one.
5. The ancestors' contributions add up to exactly the coefficient.
6. Records that can't be true are refused, and never drawn as if they were.
7. Drawing a fan never overwrites my records.
