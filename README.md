# sweater

Turns a garment's measurements and stitch motifs into row-by-row knitting instructions, for whatever yarn you have. It rounds to counts that suit the motifs, spreads the shaping evenly, and folds repeated rows back up.

Knit a swatch, count its stitches and rows per centimeter, and run:

    stet build -o sweater
    ./sweater examples/raglan.knit --size 4y --stitches 2.2 --rows 3
    ./sweater examples/cabled-vest.knit --stitches 1.8 --rows 2.4 --every-row

It prints the finished measurements beside those you asked for, the rows of each piece with their stitch counts, the seams and a key. Rows look like this, and `--every-row` writes them all out with exact counts:

    Row 17 (RS): *k3, yo, s2kp, yo; rep from * to last 3 sts, k3. [75]
    Row 18 (WS): purl to end. [75]
    Rows 19-74: repeat rows 15-18 14 times. [75]

It exits with 1 for a mistake in the design, naming its line, with 2 for a wrong command line or a file that can't be read, and with 3 if the output couldn't be written.

## Writing a design
This is a whole design, for a drop-shoulder sweater in two sizes:

```
title Play sweater
sizes 4y 6y

motif rib, plus 2        # a multiple of 4 stitches, plus 2
  k2 p2

motif eyelets, plus 1
  k1 yo ssk k3
  k6

piece back
  hem:  4 cm long, 31/33 cm wide, in rib
  body: 21/24 cm long, 34/36 cm wide, in eyelets
  yoke: 14/15 cm long

piece front, like back
  neck: 16 cm wide, 5 cm deep

piece sleeve, make 2
  cuff: 4 cm long, 14 cm wide, in rib
  arm:  24/28 cm long, 17 cm wide, to 28/30 cm wide, in stockinette

sew back hem..body to front hem..body
sew sleeve cuff..arm to sleeve cuff..arm
```

Names are single words. A measurement is one number, or one for each size with `/` between. Both `1.5` and `1,5` work, so `4,5` always means four and a half, and never two sizes. In a design with two or more sizes, a measurement with no `/` is refused if it has a comma followed by two or more digits: for `31,33`, write `31/33` or `31.33`.

**A comment** starts at a `#` that's the first thing on its line, indented or not, or that has white space before it, and white space or the line's end after it. Any other `#` is part of a word. So `color drops#7` names a color, while `color drops #7` and `k2 p2 #rib` are refused.

**A motif** is a chart of one repeat, with its first row at the top. Write every row, even a wrong-side one, as it's seen from the right side, in the order that a right-side row is knitted. So `stockinette`, which is built in, is `k`, and garter stitch is `k` and then `p`. The stitches are k, p, ktbl, ptbl, slb, slf, yo, m1, m1p, k2tog, p2tog, ssk, ssp, k3tog, p3tog, sk2p, s2kp, and the cables c2f, c2b, c4f, c4b, c6f, c6b, t3f and t3b. Repeat them as in `k3`, `k2tog x3` or `(yo k1) x6`.

Two lifted increases side by side share one strand. So a group is worked plain where its m1 or m1p would stand right beside an edge's increase, but a yarn over keeps two increases apart, as in `k1, m1, yo, m1`. `m1 twice` is printed where charts ask for it, also where two meet, and where a piece widens from nothing. At either end of a panel, the compact wording has it as `m1, m1`.

**A piece** lists its sections from the bottom up. `like back` starts it as a copy of an earlier piece. A section has a name and these parts:

| Part | Meaning |
|-|-|
| `4 cm long` | Its length. |
| `30 cm wide` | Its width at the bottom, between the seams. Only the first section needs one. Later, a new width is made by increasing or decreasing across one row. Give the same width again to get back to it after a wide motif has rounded it off. |
| `to 20 cm wide` | Its width at the top, reached by shaping both edges. |
| `in rib` | Its motif, which carries on upward until another is named. |
| `panel rope diamond rope` | Motifs that stand side by side in the middle. They carry on upward until others are named, or `no panel`. |
| `color navy` | Its color. That's any one word that doesn't begin with a digit, and needn't be declared. |
| `stripes navy 4 white 2` | In place of `color`: two or more colors, each with its number of rows, worked in that order over and over. A number is whole, from 1 to 10000, odd or even, and the same in every size. |
| `whole repeats` | Rounds its length to whole repeats of the motif's rows, or of the tallest chart's if there's a panel. |
| `bind off 2 cm` | In place of all the others: two rows that bind off that much at each edge, as at an underarm. |

**A panel** puts its motifs in the middle, in right-side order, each as one repeat and then its extra stitches. The section's own motif is the ground on both sides, and is counted outward from the panel. The ground needn't be whole repeats, so a width is met to within one stitch in any yarn, or refused if the panel is too wide for it. This is a sleeve with a cable up the middle, and examples/aran.knit is a whole sweater:

```
motif rope, plus 2
  p2 k4
  p2 k4
  p2 c4f
  p2 k4
  p2 k4
  p2 k4

piece sleeve, make 2
  arm: 24 cm long, 16 cm wide, to 28 cm wide, in stockinette, panel rope
```

With 2 stitches and 3 rows per cm, it begins like this. The 13 on each side include the edge stitch.

    arm: 72 rows in stockinette, with panel rope
      From row 1, the panel is the middle 8 sts, with 13 on each side.
      Row 1 (RS): knit to panel, p2, k4, p2, knit to end. [34]
      Row 2 (WS): purl to panel, k2, p4, k2, purl to end. [34]
      Row 3 (RS): k1, m1, knit to panel, p2, c4f, p2, knit to last st, m1, k1.

**A color, or stripes,** start at their section's first row, even if the same were given below, and carry on up the piece until others are given. Every row counts, including those that bind off or change the count, and both shoulders of a row have the same color. Rows below a piece's first color have none.

```
piece scarf
  end:    2 cm long, 10 cm wide, color navy
  middle: 90 cm long, stripes navy 6 white 4
```

With 2 stitches and 3 rows per cm, it begins like this. Work all of a repeat's rows in the color that you have in hand: it never leads you to another color's "Change to" line. A repeat stops at each change of color, so thin stripes, of under four rows, are written out row by row.

    Cast on 22 sts in navy.

    end: 6 rows in stockinette
      Row 1 (RS): knit to end. [22]
      Row 2 (WS): purl to end. [22]
      Rows 3-6: repeat rows 1-2 twice. [22]

    middle: 270 rows in stockinette
      Row 7 (RS): knit to end. [22]
      Row 8 (WS): purl to end. [22]
      Rows 9-12: repeat rows 7-8 twice. [22]
      Change to white.
      Rows 13-16: repeat rows 7-8 twice. [22]
      Change to navy.
      Rows 17-22: repeat rows 7-8 3 times. [22]

**A neck** is a line of a piece, such as `neck: 14 cm wide, 5 cm deep, 7 cm flat`. It's cut into the top, and the flat part is its bottom. That's half the width unless you say otherwise, and `0 cm flat` makes a V. It has to lie within the piece's last motif, panel and width. Rounding and seams together may take at most two rows from its nearest number of rows. Beyond that it's refused, and you're told the depth that would fit.

**A seam** names two edges that are sewn row for row, each as one section or a run such as `hem..body`. You give them equal lengths, and they get equal numbers of rows. To get there, a section may be given a count that's within two rows of its nearest count, or within a quarter of the length that you asked for, in rows and unrounded. Exactly a quarter is allowed, and the limit covers whole repeats too. A section also moves no further than about the tallest repeat in the seams that it's linked to. If no such counts are found, the design is refused.

## What's proved, and what's tested
The proofs cover the rows that are worked out, whenever a pattern comes out. Reading your design before that, and printing the pattern afterward, are only tested.

These are proved:
- **Counts.** Each row uses exactly the stitches that the cast-on or the row before left, on both shoulders together. Any part of a motif's row, wherever it's cut off, makes as many stitches as it uses.
- **The motif stays aligned.** Between the edge stitches and their shaping, each row is the chart's next row, with every stitch in its own column. That holds on either side of the work, and on both shoulders. The motif only starts afresh where it's new, a panel starts or ends, or the count is changed across a row.
- **Cables and lace groups** are only worked plain where an edge or its shaping cuts through them, where two charts meet, or to keep two increases apart.
- **Increases.** An edge's increase is never right beside the motif's own m1 or m1p.
- **Panels.** A panel starts with as many stitches on each side. Both edges have moved alike after each pair of rows, so it stays in the middle. The ground is counted outward from it. Each of its charts is worked in its own columns, row after row, and only starts afresh where the panel is new or the count is changed across a row.
- **Seams.** Edges that are sewn together have equal numbers of rows.
- **Lengths.** Every section has an even number of rows. If you asked for whole repeats, it has whole repeats of its tallest chart, plus the two rows of any change of count. It's within two rows of the nearest such number, or within a quarter of the length that you asked for.
- **Widths.** Each section is knitted from and to exactly its planned counts, taking a neck's opening as part of the width. They're planned like this:
  - With a panel, every width that you give for a section's bottom is met to within one stitch. A new width gets the nearest count that leaves equal sides.
  - Without one, a motif starts on whole repeats plus its extra stitches. A new width is met to within half a repeat, and one that's given again to within half a repeat or one stitch. The exception is where one repeat is already too wide.
  - A section keeps the stitches below it if it gives no width, or gives the same again and they're already that near. But if they don't suit its new motif or panel, it's fitted to the width that the section below was asked to end on.
  - The top of a shaped section is within a stitch of its width. If rounding has already put the bottom beyond that, the section may stay straight.
- **Even shaping.** After each pair of rows, a section's outer edges are within half a stitch of the straight line from its bottom to its top. In between, they're at most a row ahead or behind. A slope never turns back, and only binds off at a row's start or casts on at its end. A row that changes the count is divided into equal shares, and each increase or decrease is within half a stitch of the middle of its share.
- **Necks.** A neck is never more than two rows shallower than its nearest number of rows.
- **Stripes keep their rhythm.** A row's color goes by how many rows have been worked since a color or stripes were last given, whatever sections, shaping, panels or neck lie between. A change of color is noted at just those rows whose color differs from the row before.
- **Rounding.** Of the counts that are tried for a measurement, the nearest is picked, and a tie rounds up. A count is turned back into centimeters to the nearest millimeter.
- **Repeats of rows** stand for rows with just the same words. No change of color falls inside a repeat, or between the rows that it names. Nor does it lead to a row that starts another color, however many repeats lie between.
- **Repeats within a row.** Repeating until just the last few stitches are left gives the same stitches as the row written out. So it does on each side of a panel, and the row is parted just where the panel begins and ends.

These are only tested:
- Reading a design.
- Everything that's printed. That includes the words and numbers in each row and repeat, the measurements, the note that says where a panel lies, and that each "Change to" line names the right color and stands above the right row.
- The tables of stitches, which the proofs trust: the loops that each uses and makes, what it becomes on the wrong side, its plain stand-in and its words in the key. The tests check every entry.
- That colors never change a stitch, a count or a measurement. They're worked out last, and the proofs above hold with any colors.
- Which section gives way in a seam, however the seams overlap, that it moves no further than the tallest repeat, and that a section in no seam gets exactly its nearest number of rows.
- A neck's width, place and slope, and that it gets exactly its nearest number of rows where there's room.
- That a change of count is made by a knit row and a purl row, at the start of its section.
- That a sound design is accepted. The search for even seams gives up on a tangle that's too large, and refuses it even if it has an answer. That takes sewn edges that share some of their sections, but not all.
- That the program never stops with an internal error.

A simulated knitter follows the printed patterns of generated garments, and checks each count, each seam, the measurements and every stitch of the motif. It checks the counts and measurements of tiny, pointed and steep pieces too. In pieces with panels, it finds the panel from the printed note, and checks the counts and every stitch as grounds, panels, widths and necks change. It knits the garments and the pieces with panels in stripes too, checks each row's color and every "Change to" line that the repeats lead it to, and compares the stitches and measurements with those of the same design without colors.
