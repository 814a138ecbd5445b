# Reviews

## 2027-01-09, after colors and stripes (b87bf65)
No bug found.

### What I tried
- About 13,500 generated pieces, mixing lace, cables, panels, steep shaping, underarms, necks and stripes. A knitter written for this review followed each printed pattern. The compact rows matched `--every-row`, and the counts, colors and measurements were right. Without its colors, each design printed the same rows.
- About 14,500 small designs with seams. The accepted ones had even seams within README.md's limits, and trying every count found no answer for any that was refused. Also 1,600 large tangles of seams, none of which took a second.
- Odd colors, stripes, numbers, gauges and Unicode spaces, Windows line ends, an empty file, a folder, a link, a piece given twice, and the program piped into itself. Nothing panicked.
- A blanket with a chart of 600 by 800, a year of stripes, 365 sewn sections, and a striped, shaped piece at the largest limits. Each took a second or less.
- All the cases in examples.jsonl and ticket.jsonl, which match.

### For the owner to decide
README.md or NOTES.md allows each of these, but they could hurt a knitter. All are at `--stitches 2 --rows 3`.

1. **A `#` in a color's name drops the rest of the line, with no warning.** Yarn shades are often written that way, and README.md says that a color is "any one word". Only NOTES.md says that `#` starts a comment even there. This design is cast on "in drops", never changes color, and stays 10 cm wide:

       piece a
         hem:  2 cm long, 10 cm wide, color drops#12
         body: 4 cm long, color drops#7, to 20 cm wide

2. **A repeat can lead back to another color's "Change to" line, by way of a second repeat.** NOTES.md forbids this only for the rows that a repeat names itself. With `hem: 2 cm long, 10 cm wide, color red` and `body: 8 cm long, stripes navy 6 white 4`, the white stripe sends the knitter to rows 9-12, and from there to rows 7-8, just under "Change to navy". It comes out right if the knitter keeps the color in hand. README.md says to do that, but the printed pattern doesn't.

       Change to navy.
       Row 7 (RS): knit to end. [22]
       Row 8 (WS): purl to end. [22]
       Rows 9-12: repeat rows 7-8 twice. [22]
       Change to white.
       Rows 13-16: repeat rows 9-12 once. [22]

3. **Whole repeats can make a neck much shallower than asked.** Take a body, then `yoke: 11.5 cm long, in tall, whole repeats` in a motif of 24 rows, and `neck: 14 cm wide, 11 cm deep`. The yoke rounds to 8 cm, and the neck is cut to 8 cm with it, which may not go over a head. Only the table of measurements shows it.
4. **Two sizes with a comma between them are read as one decimal.** With `sizes 4y 6y`, `31,33 cm wide` makes both sizes 31.33 cm, though the sizes themselves may be listed as `4y,6y`. Only the table shows it.
5. **Thin stripes don't fold,** which is the open question in NOTES.md. A plain 36 cm back in `stripes navy 2 white 2` takes 161 lines for its 108 rows.

The seam search's known gap is real, but I only met it far from any sweater. Four of the large tangles, each with over 60 sections and 14 or more seams, were refused, and then accepted with their pieces and seams in another order.

## 2027-01-09, a second look (dfa7687)
One small bug found. The seams still come out even, and within README.md's limits.

### The bug
**Where one seam lies inside another, the wrong section can give way.** At `--stitches 2 --rows 4`:

    motif four
      k
      k
      p
      p
    motif three
      k
      k
      p
    piece back
      hem:  10 cm long, 20 cm wide, in four, whole repeats
      band: 3 cm long
      body: 19 cm long, whole repeats
    piece front
      hem:  10 cm long, 20 cm wide, in four, whole repeats
      band: 3 cm long
      body: 19 cm long, in three, whole repeats
    sew back hem..body to front hem..body
    sew back band to front band

- **The right answer** is 40, 12 and 72 rows for both pieces. The back's hem and body are in the same motif, and NOTES.md says that "among like repeats the longest section gives way first". The body can: 72 rows is one repeat from its nearest count of 76, and well within a quarter. The notes allow such seams to be refused, but make no exception to this order.
- **The program** gives the front 40, 12 and 72 rows, but the back 36, 12 and 76. So the back's hem is 9 cm and the front's is 10 cm, and the bands miss each other by four rows. It exits with 0, and prints:

      Sew back rows 1-124 to front rows 1-124, 124 rows each.
      Sew back rows 37-48 to front rows 41-52, 12 rows each.

It's rare. Of about 115,000 generated designs that were accepted, 36 broke the order.

### What I tried
I looked where the first review didn't. Apart from the bug, all of these were right.
- 142,000 small designs with seams and whole repeats. I tried every count in the order that NOTES.md gives, and compared the rows, the refusals and the row numbers under "Making up".
- 8,000 necks on straight, sloped and bound-off pieces, for their depth, width, flat part, slope, equal shoulders, note and line in the table, and for the key. Each accepted piece printed the same when built by `like`, and as one of three sizes.
- 40,000 copies of the examples with mangled words, numbers and lines, at gauges from 0.001 to 4.6. None panicked or took five seconds, and every refusal named a line.
- A full disk and a closed output, which exit with 3, and wrong or repeated options.
- 1,000 pieces sewn in a chain, and two pieces with 1,000 seams inside a long one. Each took under a second.

### For the owner to decide
1. **A seam evens only its totals, so colors may not meet across it.** Take a back and a front that each have an 11 cm navy body and a 15 cm white yoke, sewn `body..yoke`, with the front's body in whole repeats of six rows. At `--stitches 2 --rows 3`, the back changes to white in row 35 and the front in row 37. Sewing `yoke` to `yoke` as well lines them up, but README.md doesn't say so.
2. **A wrong or missing `--size` exits with 1,** as a mistake in the design, though README.md gives 2 for a wrong command line. The message is clear.
3. **A panel that shaping has cut into gets no new note when the piece widens again.** The rows go back to "knit to panel", but the stitches that marked its ends were bound off, so the knitter has to work out where it begins.
4. **A very wide chart with no repeat in it is slow.** A random chart of four rows took 0.6 s at 400 stitches by 1,000 rows, 7 s at 1,000 by 2,000, and 35 s at 10,000 by 100. I stopped 10,000 by 10,000 after 100 s. That's within the limits, but far beyond a garment, so I don't count it as a bug.
