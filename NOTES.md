# Notes

## Open questions
None.

## Rules that must always hold
1. Each row uses exactly the stitches that the row before left on my needle.
2. The motif stays lined up, column above column, however the edges move.
3. Part of a motif never gains or loses me a stitch.
4. Edges that I sew together row for row have the same number of rows. Evening them never moves a section beyond the limit that README.md gives.
5. The shaping is spread evenly, and ends on exactly the count that it should.
6. Following the repeats gives me the same stitches, in the same colors, as if every row were written out.
7. The counts suit my motif, and the finished measurements are those of what I'll really knit.
8. Every width that I give for a section's bottom is met to within half a repeat or one stitch, unless one repeat is already too wide.
9. An edge's increase never shares its strand with the motif's: it never stands right beside the motif's m1 or m1p.
10. A panel stays in the middle, column above column, and each of its charts keeps its rhythm however the edges, neck or ground change.
11. With a panel, every width that I give for a section's bottom is met to within one stitch.
12. Working "to panel" gives the same stitches as the row written out.
13. Stripes keep their rhythm through sections, shaping, panels and a neck.
14. Colors never change a stitch, a count or a measurement.
15. A neck is never more than two rows shallower than its nearest number of rows.
16. If I obey every "Change to" line that the repeats lead me to, every row gets its right color.

## Other rules
- Sizes are separated by spaces or commas, so a size's name has no comma in it.
- Every row has a stockinette stitch at each edge, including the neck's edges. The two outer ones come on top of the width.
- Where a motif or a new width starts without a panel, the count is the nearest that's whole repeats (at least one) plus the motif's extra stitches. A tie rounds up.
- A section that gives no width keeps the stitches below it, if they suit any new motif. So does one that gives the width that the section below was asked to end on, but only if they're at most half a repeat of its own motif from that width, or one stitch if that's more. Otherwise it's a new width like any other, so it can be refused as too large a change, or because a neck would reach below it.
- If a new motif, panel or width changes the count, the section begins with a knit row that increases or decreases evenly, and a purl row. They count toward its length, and the motif then starts afresh. A change that more than doubles or halves the count is refused.
- The top of a shaped section is the nearest count that moves both edges alike, whatever the motif. If rounding would make a narrowing section widen, or the reverse, it stays straight.
- Every section has an even number of rows, and at least two. `whole repeats` counts from the section's own first row of motif.
- Shaping is on right-side rows if there are enough, and otherwise on any rows. If it's steeper than a stitch per row, it's bound off at the start of rows, or cast on at their end. A step of a single stitch is worked as a decrease.
- A cable, or a yarn over with its decrease and what lies between, is worked whole or not at all. At an edge its columns are knitted, or purled where the chart has purls. It's worked plain like that too in a row where its m1 or m1p would stand right beside an edge's increase, though not for a yarn over.
- Cables, sk2p and s2kp are refused in a motif's row that would come up on the wrong side.
- To even out a seam, plain sections give way before those with whole repeats, even of one or two rows, and taller repeats keep their count before shorter ones. Among like repeats the longest section gives way first, and of two like sections the later in the file. That holds however the seams overlap. Besides README.md's limit, none moves from its nearest count by more than the tallest repeat in the seams that it's linked to, plus the two rows of a change of count. A repeat with an odd number of rows counts double.
- A neck has to lie within the piece's last motif, panel and width, and leave each shoulder two stitches. If it was asked to fit there, and only rounding or a seam prevents that, it's made shallower, up to README.md's limit. A seam is evened without regard to any neck.
- Rows are numbered through a whole piece, but a repeat only refers to rows of its own section. It starts on the right side, and stands for at least four rows.

### Panels
- Naming the same motifs again, in the same order, doesn't start a new panel, and `no panel` does nothing where there's none. An unknown motif, an empty list, or two such parts in one section is refused.
- With a panel, a width is fitted to the nearest count that leaves equal sides, whatever the ground's repeat. A tie rounds up. If that's fewer stitches than the panel has, not counting the edge stitches, it's refused.
- The stitches below suit a new panel if it fits with equal sides. They always suit a new ground under the same panel, even once shaping has cut into it. With a panel, a width that's given again keeps them only if they're within one stitch of it. Where a panel ends, the ground counts as a new motif.
- The ground is counted outward from the panel. In right-side order, it ends with a whole repeat and its extra stitches just before the panel, and starts at its first stitch just after.
- Each chart cycles through its own rows. All start at their first row where a panel starts, or after the two plain rows that change a count. Where only the ground is new, it starts at its first row and the panel runs on.
- Edges, shaping and necks cut through a panel as through any motif. A group that's cut off, there or where two charts meet, is worked plain.
- Whole repeats and seams go by the section's tallest chart, ground included.
- Wherever a panel starts at its first row, a note under the heading says where it lies before that row is worked. It comes before any note about the neck.
- A row, or a shoulder's share of it, is worded in three parts, and no run or repeat reaches from one into the next. So `p3, p1` or `m1, m1` can stand where they meet. The panel has exact counts, and each side, with its edge stitch and shaping, is worded like a whole row. It's worded as one for `--every-row`, for the first shoulder of the row that opens a neck, and wherever edge stitches and shaping leave none of the panel to work.

### Colors
- Two colors are the same only if they're spelled the same, so `Navy` isn't `navy`. Only 0 to 9 count as digits.
- A stripe's rows are written in digits alone. `10,000` is refused, since a comma between digits is a decimal comma, and so are `4.0`, `+4` and `4/6`.
- A piece that's `like` another has its colors, and they carry on into any sections that it adds.
- The first colored row above rows with no color gets a "Change to" line. It comes after the heading and any notes.
- A repeat is all in one color, and any "Change to" line stands above it. It may refer to rows that were worked in another color, but never to rows with a "Change to" line between them. Nor does it lead to a row with another color's line just above it, however many repeats lie between. Where no other repeat will do, the rows are written out.

### Decided by the owner
- A yarn over keeps two increases apart, so a sleeve that widens in `yo m1 k3tog` is told `k1, m1, yo, m1`.
- `m1 twice` is printed where charts ask for it, also where two meet, and where a piece widens from nothing.
- Two edges that are sewn together but given different lengths are refused, since either length could be the mistake. "Equal lengths" means equal numbers of rows, even if one edge slopes more than the other. Bound-off edges, such as shoulders, aren't matched.
- Whole repeats that a change of count keeps from matching are refused too, as when both edges are in one four-row motif and only one starts with the two rows that change the count.
- Where two sewn edges share some of their sections, but not all, the search may refuse a design that has an answer, but only a tangle that's too large to search. It gives up after 20,000 dead ends, which include those met in making sure that the right sections give way.
- A seam that names the same edge twice means that piece's own two edges, as on a sleeve, even with `make 2`. A front and a back have to be two pieces.
- Every piece is knitted flat, from the bottom up, and shaped alike at both edges. So there's no knitting in the round, and a cardigan's front can't be described.
- A motif keeps its count from row to row. Lace that changes it on purpose is refused, because it can't be told from a typing mistake.
- One gauge covers the garment, whatever its motifs.
- Each section's length is rounded by itself, so equal sections stay equal. Twenty 1 cm sections at 3 rows per cm come to 26.7 cm.
- A shoulder keeps two stitches, so it can't slope all the way to the neck. The top has to be at least a stitch wider than the neck on each side.
- Where fewer than six stitches are worked, a decrease may take an edge stitch's place.
- A measurement is at most 1,000 cm, a gauge at most 10 per cm, and a motif's row at most 10,000 stitches. These catch a slip that would fill the memory, and a gauge that was counted over 10 cm, except in the very thickest yarn: `--stitches 8 --rows 10` is taken as per cm.
