# Notes

## Open questions
The spec is a brief, so these were decided without the owner.

- **What if two edges that are sewn together are given different lengths?** The design is refused, since either length could be the mistake. "Equal lengths" means equal numbers of rows, even if one edge slopes more than the other.
- **Is knitting in the round wanted?** The spec speaks of pieces and seams, so every piece is knitted flat, from the bottom up, and shaped alike at both edges.
- **May a motif change the stitch count from row to row?** No. Lace that does so on purpose is refused, because it can't be told from a typing mistake.
- **Does each motif have its own gauge?** No, one gauge covers the garment.

## Rules that must always hold
1. Each row uses exactly the stitches that the row before left on my needle.
2. The motif stays lined up, column above column, however the edges move.
3. Part of a motif never gains or loses me a stitch.
4. Edges that I sew together row for row have the same number of rows.
5. The shaping is spread evenly, and ends on exactly the count that it should.
6. Following the repeats gives me the same stitches as if every row were written out.
7. The counts suit my motif, are as near to my measurements as they can be, and the finished measurements are those of what I'll really knit.
