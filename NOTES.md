# Notes

## Open questions
None.

## Rules that must always hold
1. Each row uses exactly the stitches that the row before left on my needle. Part of a motif never gains or loses me a stitch.
2. The motif stays lined up, column above column, however the edges move. So does a panel, which stays in the middle, and each of its charts keeps its rhythm however the edges, neck or ground change.
3. Edges that I sew together row for row have the same number of rows. Evening them never moves a section beyond the limit that README.md gives.
4. The shaping is spread evenly, and ends on exactly the count that it should.
5. The compact pattern gives me the same stitches, in the same colors, as if every row were written out. That holds when I follow its repeats, work "to panel", and obey every "Change to" line that the repeats lead me to.
6. The counts suit my motif, and the finished measurements are those of what I'll really knit.
7. Every width that I give for a section's bottom is met. With a panel, it's within one stitch. Without one, it's within half a repeat or one stitch, unless one repeat is already too wide.
8. An edge's increase never shares its strand with the motif's: it never stands right beside the motif's m1 or m1p.
9. Stripes keep their rhythm through sections, shaping, panels and a neck, and colors never change a stitch, a count or a measurement.
10. A neck is never more than two rows shallower than its nearest number of rows.

## Other rules

### Reading a design
- A measurement is at most 1,000 cm, a gauge at most 10 per cm, and a motif's row at most 10,000 stitches. These catch a slip that would fill the memory, and a gauge that was counted over 10 cm, except in the very thickest yarn: `--stitches 8 --rows 10` is taken as per cm.
- A motif keeps its count from row to row. Lace that changes it on purpose is refused, because it can't be told from a typing mistake.
- Cables, sk2p and s2kp are refused in a motif's row that would come up on the wrong side.
- An unknown motif in a panel, an empty panel, or two parts about the panel in one section is refused.
- Two colors are the same only if they're spelled the same, so `Navy` isn't `navy`.
- Only 0 to 9 count as digits, and a stripe's rows are written in digits alone. `10,000` is refused, since a comma between digits is a decimal comma, and so are `4.0`, `+4` and `4/6`.
- A piece that's `like` another has its colors, and they carry on into any sections that it adds.

### Widths
- Where a motif or a new width starts without a panel, the count is the nearest that's whole repeats (at least one) plus the motif's extra stitches. With a panel, it's the nearest that leaves equal sides, and is refused if that's fewer stitches than the panel has, not counting the edge stitches. A tie rounds up.
- A section that gives no width keeps the stitches below it, if they suit any new motif or panel. They suit a new panel if it fits with equal sides, and they always suit a new ground under the same panel, even once shaping has cut into it. Where a panel ends, the ground counts as a new motif.
- So does a section that gives the width that the one below was asked to end on, but only if the stitches are within one stitch of that width, or, with no panel, within half a repeat of its own motif. Otherwise it's a new width like any other, so it can be refused as too large a change, or because a neck would reach below it.
- If a new motif, panel or width changes the count, the section begins with a knit row that increases or decreases evenly, and a purl row. They count toward its length, and every chart then starts afresh. A change that more than doubles or halves the count is refused.

### Shaping and necks
- The top of a shaped section is the nearest count that moves both edges alike, whatever the motif. If rounding would make a narrowing section widen, or the reverse, it stays straight.
- Shaping is on right-side rows if there are enough, and otherwise on any rows. If it's steeper than a stitch per row, it's bound off at the start of rows, or cast on at their end. A step of a single stitch is worked as a decrease.
- Where fewer than six stitches are worked, a decrease may take an edge stitch's place.
- A group is a cable, or a yarn over with its decrease and what lies between. It's worked whole or not at all, in a panel too. Where an edge, shaping, a neck or another chart cuts it off, or it would break rule 8, its columns are knitted, or purled where the chart has purls.
- A neck's edges have a stockinette stitch too, which doesn't come on top of the width. A neck leaves each shoulder two stitches, so a shoulder can't slope all the way to it. The piece's top has to be at least a stitch wider than the neck on each side.
- If a neck was asked to fit within the last motif, panel and width, and only rounding or a seam prevents that, it's made shallower, as far as rule 10 allows.

### Lengths and seams
- Each section's length is rounded by itself, to at least two rows, so equal sections stay equal. Twenty 1 cm sections at 3 rows per cm come to 26.7 cm.
- `whole repeats` counts from the section's own first row of motif. It goes by the section's tallest chart, ground included, and so do seams.
- Two edges that are sewn together but given different lengths are refused, since either length could be the mistake. "Equal lengths" means equal numbers of rows, even if one edge slopes more than the other. Bound-off edges, such as shoulders, aren't matched.
- A seam that names the same edge twice means that piece's own two edges, as on a sleeve, even with `make 2`. A front and a back have to be two pieces.
- To even out a seam, plain sections give way before those with whole repeats, even of one or two rows, and taller repeats keep their count before shorter ones. Among like repeats the longest section gives way first, and of two like sections the later in the file. That holds however the seams overlap.
- No section moves from its nearest count by more than the tallest repeat in the seams that it's linked to, plus the two rows of a change of count. Here and in that order, a repeat with an odd number of rows counts double.
- Whole repeats that a change of count keeps from matching are refused, as when both edges are in one four-row motif and only one starts with the two rows that change the count.
- The search for even seams gives up after 20,000 dead ends, which include those met in making sure that the right sections give way.

### Panels
- Naming the same motifs again, in the same order, doesn't start a new panel, and `no panel` does nothing where there's none.
- In right-side order, the ground ends with a whole repeat and its extra stitches just before the panel, and starts at its first stitch just after.
- Each chart cycles through its own rows, and all start at their first row where a panel starts. Where only the ground is new, it starts at its first row and the panel runs on.

### The printed pattern
- Rows are numbered through a whole piece, but a repeat only refers to rows of its own section. It starts on the right side, and stands for at least four rows.
- A repeat may refer to rows that were worked in another color, so long as it keeps to what README.md says of repeats. Any "Change to" line stands above it. Where no repeat will do, the rows are written out.
- Wherever a panel starts at its first row, a note under the heading says where it lies before that row is worked. Then comes any note about the neck, and then any "Change to" line. The first colored row above rows with no color gets such a line too.
- A row with a panel, or a shoulder's share of it, is worded in three parts, and no run or repeat reaches from one into the next. So `p3, p1` can stand where they meet. The panel has exact counts, and each side, with its edge stitch and shaping, is worded like a whole row. It's worded as one for `--every-row`, for the first shoulder of the row that opens a neck, and wherever edge stitches and shaping leave none of the panel to work.
