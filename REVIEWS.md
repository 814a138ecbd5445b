# Reviews

## 2027-01-09, after colors and stripes (b87bf65)
No bug found.

### What I tried
- About 13,500 generated pieces, mixing lace, cables, panels, steep shaping, underarms, necks and stripes. A knitter written for this review followed each printed pattern. The compact rows matched `--every-row`, and the counts, colors and measurements were right. Without its colors, each design printed the same rows.
- About 14,500 small designs with seams. The accepted ones had even seams within README.md's limits, and trying every count found no answer for any that was refused. Also 1,600 large tangles of seams, none of which took a second.
- Odd colors, stripes, numbers, gauges and Unicode spaces, Windows line ends, an empty file, a folder, a link, a piece given twice, and the program piped into itself. Nothing panicked.
- A blanket with a chart of 600 by 800, a year of stripes, 365 sewn sections, and a striped, shaped piece at the largest limits. Each took a second or less.
- All the cases in examples.jsonl and ticket.jsonl, which match.

### For the owner to decide
README.md or NOTES.md allows each of these, but they could hurt a knitter. All are at `--stitches 2 --rows 3`.

1. **A `#` in a color's name drops the rest of the line, with no warning.** Yarn shades are often written that way, and README.md says that a color is "any one word". Only NOTES.md says that `#` starts a comment even there. This design is cast on "in drops", never changes color, and stays 10 cm wide:

       piece a
         hem:  2 cm long, 10 cm wide, color drops#12
         body: 4 cm long, color drops#7, to 20 cm wide

2. **A repeat can lead back to another color's "Change to" line, by way of a second repeat.** NOTES.md forbids this only for the rows that a repeat names itself. With `hem: 2 cm long, 10 cm wide, color red` and `body: 8 cm long, stripes navy 6 white 4`, the white stripe sends the knitter to rows 9-12, and from there to rows 7-8, just under "Change to navy". It comes out right if the knitter keeps the color in hand. README.md says to do that, but the printed pattern doesn't.

       Change to navy.
       Row 7 (RS): knit to end. [22]
       Row 8 (WS): purl to end. [22]
       Rows 9-12: repeat rows 7-8 twice. [22]
       Change to white.
       Rows 13-16: repeat rows 9-12 once. [22]

3. **Whole repeats can make a neck much shallower than asked.** Take a body, then `yoke: 11.5 cm long, in tall, whole repeats` in a motif of 24 rows, and `neck: 14 cm wide, 11 cm deep`. The yoke rounds to 8 cm, and the neck is cut to 8 cm with it, which may not go over a head. Only the table of measurements shows it.
4. **Two sizes with a comma between them are read as one decimal.** With `sizes 4y 6y`, `31,33 cm wide` makes both sizes 31.33 cm, though the sizes themselves may be listed as `4y,6y`. Only the table shows it.
5. **Thin stripes don't fold,** which is the open question in NOTES.md. A plain 36 cm back in `stripes navy 2 white 2` takes 161 lines for its 108 rows.

The seam search's known gap is real, but I only met it far from any sweater. Four of the large tangles, each with over 60 sections and 14 or more seams, were refused, and then accepted with their pieces and seams in another order.
