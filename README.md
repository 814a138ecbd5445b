# sweater

This command turns a garment's measurements and stitch motifs into row-by-row knitting instructions. You describe the garment once, in centimeters, and can then knit it in whatever yarn you have. It rounds to counts that suit the motifs, spreads the shaping evenly, and folds repeated rows back up.

## A first pattern
This small design is in examples/sleeve.knit. It describes a ribbed cuff, and above it an arm that widens.

```knit
title Baby sleeve

motif rib, plus 2
  k2 p2

piece sleeve, make 2
  cuff: 2 cm long, 13 cm wide, in rib
  arm:  12 cm long, to 17 cm wide, in stockinette

sew sleeve cuff..arm to sleeve cuff..arm
```

Knit a swatch in your yarn, and count its stitches and rows per centimeter. If it has 20 stitches and 30 rows in 10 cm, build the program and run it like this:

```sh
stet build -o sweater
./sweater examples/sleeve.knit --stitches 2 --rows 3
```

It prints this pattern:

```text
Baby sleeve
===========
Gauge: 2 stitches and 3 rows per cm.
Every piece is knitted flat, from the bottom up. The number in square brackets
is the stitch count after that line.

Finished measurements
=====================
In cm, without the stitch at each edge that goes into a seam.

                length  (asked)         width  (asked)
sleeve  cuff       2.0  (2)              13.0  (13)
        arm       12.0  (12)     13.0 to 17.0  (13 to 17)
        in all    14.0

sleeve (make 2)
===============
Cast on 28 sts.

cuff: 6 rows in rib
  Row 1 (RS): k1, *k2, p2; rep from * to last 3 sts, k3. [28]
  Row 2 (WS): p1, *p2, k2; rep from * to last 3 sts, p3. [28]
  Rows 3-6: repeat rows 1-2 twice. [28]

arm: 36 rows in stockinette
  Row 7 (RS): knit to end. [28]
  Row 8 (WS): purl to end. [28]
  Row 9 (RS): knit to end. [28]
  Row 10 (WS): purl to end. [28]
  Row 11 (RS): k1, m1, knit to last st, m1, k1. [30]
  Row 12 (WS): purl to end. [30]
  Rows 13-18: repeat rows 7-8 3 times. [30]
  Rows 19-26: repeat rows 11-18 once. [32]
  Rows 27-36: repeat rows 9-18 once. [34]
  Row 37 (RS): k1, m1, knit to last st, m1, k1. [36]
  Row 38 (WS): purl to end. [36]
  Rows 39-42: repeat rows 7-8 twice. [36]

Bind off all 36 sts.

Making up
=========
Sew the two edges of sleeve rows 1-42 together, 42 rows each.

Key
===
RS, WS: right side, wrong side
k: knit
p: purl
m1: lift the strand between two stitches, and knit it twisted
```

The folder examples/ also has a raglan sweater in four sizes, a cabled vest and an Aran sweater.

## Running it
Give it a design's file, or `-` to read standard input, and these options:

| Option | Meaning |
|-|-|
| `--stitches 2.2` | Your swatch has this many stitches per cm. It's always needed. |
| `--rows 3` | Your swatch has this many rows per cm. It's always needed too. |
| `--size 4y` | This is the size to knit. Give it if the design lists sizes, and only then. |
| `--every-row` | Every row is written out, with exact counts. |

It exits with 0 when it has printed a pattern, and with 1 for a mistake in the design, whose line it names. It exits with 2 for a wrong command line or a file that can't be read, and with 3 if the output couldn't be written.

## Writing a design
A design is a text file of motifs, pieces and seams. Headings start at the margin, and a motif's rows and a piece's sections are indented below them. This is a whole drop-shoulder sweater in two sizes:

```knit
title Play sweater
sizes 4y 6y

motif rib, plus 2        # a multiple of 4 stitches, plus 2
  k2 p2

motif eyelets, plus 1
  k1 yo ssk k3
  k6

piece back
  hem:  4 cm long, 31/33 cm wide, in rib
  body: 21/24 cm long, 34/36 cm wide, in eyelets
  yoke: 14/15 cm long

piece front, like back
  neck: 16 cm wide, 5 cm deep

piece sleeve, make 2
  cuff: 4 cm long, 14 cm wide, in rib
  arm:  24/28 cm long, 17 cm wide, to 28/30 cm wide, in stockinette

sew back hem..body to front hem..body
sew sleeve cuff..arm to sleeve cuff..arm
```

Names are single words. A measurement is one number, or one for each size with `/` between. A `#` with a space on each side starts a comment.

### Motifs
A motif is a chart of one repeat, with its first row at the top. Write every row, even a wrong-side one, as it's seen from the right side, in the order that a right-side row is knitted. So `stockinette`, which is built in, is `k`, and garter stitch is `k` and then `p`. A heading with `plus 2` asks for two extra stitches after the last repeat, so that the edges match.

The stitches are k, p, ktbl, ptbl, slb, slf, yo, m1, m1p, k2tog, p2tog, ssk, ssp, k3tog, p3tog, sk2p, s2kp, and the cables c2f, c2b, c4f, c4b, c6f, c6b, t3f and t3b. Repeat them as in `k3`, `k2tog x3` or `(yo k1) x6`.

### Pieces and sections
A piece lists its sections from the bottom up. In its heading, `make 2` asks for two of it, and `like back` starts it as a copy of an earlier piece. A section has a name and these parts, with commas between them:

| Part | Meaning |
|-|-|
| `4 cm long` | This is its length. |
| `30 cm wide` | This is its width at the bottom, between the seams. Only the first section needs one. Later, a new width is made by increasing or decreasing across one row. |
| `to 20 cm wide` | This is its width at the top, which is reached by shaping both edges. |
| `in rib` | This is its motif, which carries on upward until another is named. |
| `whole repeats` | Its length is rounded to whole repeats of the motif's rows, or of the tallest chart's if there's a panel. |
| `panel rope diamond rope` | These motifs stand side by side in the middle. They carry on upward until others are named, or a section says `no panel`. |
| `color navy` | It's knitted in this color. |
| `stripes navy 4 white 2` | It's knitted in two or more colors, each for its number of rows, in that order over and over. This takes the place of `color`. |
| `bind off 2 cm` | It's two rows that bind off that much at each edge, as at an underarm. This takes the place of all the other parts. |

Every row has a stockinette stitch at each edge, which goes into the seam and comes on top of the width.

### Necks
A neck is a line of a piece, such as `neck: 14 cm wide, 5 cm deep, 7 cm flat`. It's cut into the top, and the flat part is its bottom. That's half the width unless you say otherwise, and `0 cm flat` makes a V. It has to lie within the piece's last motif, panel and width.

### Seams
A line that starts with `sew` names two edges that are sewn row for row, each as one section or a run such as `hem..body`. You give them equal lengths, and they get equal numbers of rows, even where rounding would have left them a little apart.

### Panels
A panel puts its motifs in the middle, in right-side order, each as one repeat and then its extra stitches. The section's own motif is the ground on both sides, and is counted outward from the panel. The ground needn't be whole repeats, so a width is met to within one stitch in any yarn, or refused if the panel is too wide for it. This is a sleeve with a cable up the middle, and examples/aran.knit is a whole sweater:

```knit
motif rope, plus 2
  p2 k4
  p2 k4
  p2 c4f
  p2 k4
  p2 k4
  p2 k4

piece sleeve, make 2
  arm: 24 cm long, 16 cm wide, to 28 cm wide, in stockinette, panel rope
```

With 2 stitches and 3 rows per cm, it begins like this. The 13 on each side include the edge stitch.

```text
arm: 72 rows in stockinette, with panel rope
  From row 1, the panel is the middle 8 sts, with 13 on each side.
  Row 1 (RS): knit to panel, p2, k4, p2, knit to end. [34]
  Row 2 (WS): purl to panel, k2, p4, k2, purl to end. [34]
  Row 3 (RS): k1, m1, knit to panel, p2, c4f, p2, knit to last st, m1, k1.
```

### Colors and stripes
A color, or stripes, start at their section's first row, and carry on up the piece until others are given. Rows below a piece's first color have none.

```knit
piece scarf
  end:    2 cm long, 10 cm wide, color navy
  middle: 90 cm long, stripes navy 6 white 4
```

With 2 stitches and 3 rows per cm, it begins like this. Work all of a repeat's rows in the color that you have in hand. A repeat never leads you to another color's "Change to" line.

```text
Cast on 22 sts in navy.

end: 6 rows in stockinette
  Row 1 (RS): knit to end. [22]
  Row 2 (WS): purl to end. [22]
  Rows 3-6: repeat rows 1-2 twice. [22]

middle: 270 rows in stockinette
  Row 7 (RS): knit to end. [22]
  Row 8 (WS): purl to end. [22]
  Rows 9-12: repeat rows 7-8 twice. [22]
  Change to white.
  Rows 13-16: repeat rows 7-8 twice. [22]
  Change to navy.
  Rows 17-22: repeat rows 7-8 3 times. [22]
```

## Fine points
**Commas.** Both `1.5` and `1,5` work, so `4,5` always means four and a half, and never two sizes. In a design with two or more sizes, a measurement with no `/` is refused if it has a comma followed by two or more digits. For `31,33`, write `31/33` or `31.33`. In the list of sizes itself, commas and spaces both separate the names, so a size's name has no comma in it.

**Comments.** A comment starts at a `#` that's the first thing on its line, indented or not, or that has white space before it, and white space or the line's end after it. Any other `#` is part of a word. So `color drops#7` names a color, while `color drops #7` and `k2 p2 #rib` are refused.

**Increases side by side.** Two lifted increases side by side share one strand. So a group is worked plain where its m1 or m1p would stand right beside an edge's increase, but a yarn over keeps two increases apart, as in `k1, m1, yo, m1`. `m1 twice` is printed where charts ask for it, also where two meet, and where a piece widens from nothing. At either end of a panel, the compact wording has it as `m1, m1`.

**Giving a width again.** A wide motif can round a width off by a lot. Give the same width again in a later section to get back to it.

**Colors.** A color is any one word that doesn't begin with a digit, and it needn't be declared. A stripe's number of rows is whole, from 1 to 10000, odd or even, and the same in every size. Stripes start afresh wherever they're given, even if the same were given below. Every row counts, including those that bind off or change the count, and both shoulders of a row have the same color.

**A neck's depth.** Rounding and seams together may take at most two rows from a neck's nearest number of rows. Beyond that it's refused, and you're told the depth that would fit.

**Evening a seam.** To make two edges equal, a section may be given a count that's within two rows of its nearest count, or within a quarter of the length that you asked for, in rows and unrounded. Exactly a quarter is allowed, and the limit covers whole repeats too. A section also moves no further than about the tallest repeat in the seams that it's linked to. If no such counts are found, the design is refused.

NOTES.md has the remaining rules, such as which section gives way in a seam.

## Limits
- Every piece is knitted flat, from the bottom up, and shaped alike at both edges. So there's no knitting in the round, and a cardigan's front can't be described.
- One gauge covers the garment, whatever its motifs.
- A seam evens only its totals, so a change of color can miss its partner across it. Sewing the sections one by one, with a `sew` line for each pair, lines them up.
- A seam is evened without regard to a neck, which may then be refused.
- A large tangle of seams may be refused too, even if it has an answer, because the search gives up. That takes sewn edges that share some of their sections, but not all.
- A wrong or missing `--size` exits with 1, like a mistake in the design, and not with 2.
- A panel that shaping has cut into gets no new note when the piece widens again, so you have to keep track of where it begins.
- Thin stripes, of under four rows, are written out row by row, because a repeat stops at each change of color.
- A chart of a thousand stitches with no repeat in it is slow.

## What's proved, and what's tested
The proofs cover the rows that are worked out, whenever a pattern comes out. Reading your design before that, and printing the pattern afterward, are only tested.

### Proved
- **Counts.** Each row uses exactly the stitches that the cast-on or the row before left, on both shoulders together. Any part of a motif's row, wherever it's cut off, makes as many stitches as it uses.
- **The motif stays aligned.** Between the edge stitches and their shaping, each row is the chart's next row, with every stitch in its own column. That holds on either side of the work, and on both shoulders. The motif only starts afresh where it's new, a panel starts or ends, or the count is changed across a row.
- **Cables and lace groups** are only worked plain where an edge or its shaping cuts through them, where two charts meet, or to keep two increases apart.
- **Increases.** An edge's increase is never right beside the motif's own m1 or m1p.
- **Panels.** A panel starts with as many stitches on each side. Both edges have moved alike after each pair of rows, so it stays in the middle. The ground is counted outward from it. Each of its charts is worked in its own columns, row after row, and only starts afresh where the panel is new or the count is changed across a row.
- **Seams.** Edges that are sewn together have equal numbers of rows.
- **Lengths.** Every section has an even number of rows. If you asked for whole repeats, it has whole repeats of its tallest chart, plus the two rows of any change of count. It's within two rows of the nearest such number, or within a quarter of the length that you asked for.
- **Widths.** Each section is knitted from and to exactly its planned counts, taking a neck's opening as part of the width. They're planned like this:
  - With a panel, every width that you give for a section's bottom is met to within one stitch. A new width gets the nearest count that leaves equal sides.
  - Without one, a motif starts on whole repeats plus its extra stitches. A new width is met to within half a repeat, and one that's given again to within half a repeat or one stitch. The exception is where one repeat is already too wide.
  - A section keeps the stitches below it if it gives no width, or gives the same again and they're already that near. But if they don't suit its new motif or panel, it's fitted to the width that the section below was asked to end on.
  - The top of a shaped section is within a stitch of its width. If rounding has already put the bottom beyond that, the section may stay straight.
- **Even shaping.** After each pair of rows, a section's outer edges are within half a stitch of the straight line from its bottom to its top. In between, they're at most a row ahead or behind. A slope never turns back, and only binds off at a row's start or casts on at its end. A row that changes the count is divided into equal shares, and each increase or decrease is within half a stitch of the middle of its share.
- **Necks.** A neck is never more than two rows shallower than its nearest number of rows.
- **Stripes keep their rhythm.** A row's color goes by how many rows have been worked since a color or stripes were last given, whatever sections, shaping, panels or neck lie between. A change of color is noted at just those rows whose color differs from the row before.
- **Rounding.** Of the counts that are tried for a measurement, the nearest is picked, and a tie rounds up. A count is turned back into centimeters to the nearest millimeter.
- **Repeats of rows** stand for rows with just the same words. No change of color falls inside a repeat, or between the rows that it names. Nor does it lead to a row that starts another color, however many repeats lie between.
- **Repeats within a row.** Repeating until just the last few stitches are left gives the same stitches as the row written out. So it does on each side of a panel, and the row is parted just where the panel begins and ends.

### Only tested
- A design is read as this page describes.
- Everything is printed correctly. That includes the words and numbers in each row and repeat, the measurements, the note that says where a panel lies, and that each "Change to" line names the right color and stands above the right row.
- The tables of stitches are right. The proofs trust them for the loops that each stitch uses and makes, what it becomes on the wrong side, and its plain stand-in. The tests check every entry, and its words in the key.
- Colors never change a stitch, a count or a measurement. They're worked out last, and the proofs above hold with any colors.
- The right section gives way in a seam, however the seams overlap, and it moves no further than the tallest repeat. A section in no seam gets exactly its nearest number of rows.
- A neck has the right width, place and slope, and gets exactly its nearest number of rows where there's room.
- A change of count is made by a knit row and a purl row, at the start of its section.
- A sound design is accepted, within the limits above.
- The program never stops with an internal error.

A simulated knitter follows the printed patterns of generated garments, and checks each count, each seam, the measurements and every stitch of the motif. It checks the counts and measurements of tiny, pointed and steep pieces too. In pieces with panels, it finds the panel from the printed note, and checks the counts and every stitch as grounds, panels, widths and necks change. It knits the garments and the pieces with panels in stripes too, checks each row's color and every "Change to" line that the repeats lead it to, and compares the stitches and measurements with those of the same design without colors.

To check the proofs, run `stet prove --thorough`. To run the tests, which include the examples on this page, run `stet test --thorough --scripts`.
