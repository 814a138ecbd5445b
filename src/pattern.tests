// Prints the patterns of generated garments, has the knitter knit them, and looks at the fabric.
import ./compile { compile }
import ./read_design { read_design }
import ./testing/aran { Aran, Tier }
import ./testing/charts { Chart, Laid, is_row_aligned }
import ./testing/dye { Dye, Yarn, modeled_colors }
import ./testing/garment { Garment }
import ./testing/helpers { shape_refusals, swatch_gauge }
import ./testing/knitter { Note, count_after, knit, number }
import ./testing/oddity { Oddity }
import ./testing/ranges { Small }

// The row counts of all the sections, from headings such as "hem: 12 rows in rib".
fn section_rows(pattern: Str) -> List<Int> {
  pattern.lines().filter_map(line => if line.words().list() is [_, count, "rows", "in", _, ..] {
    number(count)
  } else {
    none
  })
}

test "the compact pattern knits the same as the one with every row" (garment: Garment) {
  compact = knit(garment.printed(:compact))
  expect compact.size == 3
  expect compact.map(piece => piece.rows)
    == knit(garment.printed(:every_row)).map(piece => piece.rows)
}

test "sewn edges have the same number of rows, and are near their length" (garment: Garment) {
  pattern = garment.printed(:compact)
  [back, front, strip] = knit(pattern) else panic("there are three pieces")
  side = section_rows(pattern)[..2].sum()
  expect strip.rows.size == side and front.rows.size == back.rows.size
  expect pattern.contains("Sew back rows 1-{side} to strip rows 1-{side}, {side} rows each.")
  expect pattern.contains("Sew back rows 1-{side} to front rows 1-{side}, {side} rows each.")
  expect (side * 100 - (garment.body_length * 10 + 25) * garment.rows).abs() <= 600
}

// What `count` stitches or rows measure, if a swatch of `swatch_cm` has `in_swatch` of them.
fn centimeters(count: Int, in_swatch: Int, swatch_cm: Int = 10) -> Text {
  millimeters = (count * swatch_cm * 20 + in_swatch) / (2 * in_swatch)
  "{millimeters / 10}.{millimeters % 10}"
}

test "the finished measurements are those of the fabric" (garment: Garment) {
  pattern = garment.printed(:compact)
  [back, front, _] = knit(pattern) else panic("there are three pieces")
  table_rows = pattern.lines().map(line => line.words().list())
  all_rows = back.rows.size
  top_rows = section_rows(pattern)[3]
  top = table_rows.first_where(words => words.first() == "top") else panic("there's a top")
  expect top[1] == centimeters(top_rows, garment.rows)
  expect top[3] == centimeters(count_after(back, all_rows - top_rows) - 2, garment.stitches)
  expect top[if top[4] == "to" { 5 } else { 3 }]
    == centimeters(back.needle[0] - 2, garment.stitches)
  expect table_rows.has(["in", "all", centimeters(all_rows, garment.rows)])

  neck = table_rows.first_where(words => words.first() == "neck") else panic("there's a neck")
  expect neck[1] == centimeters(front.rows.count(row => row.size == 2), garment.rows)
  expect neck[3] == centimeters(back.needle[0] - front.needle.sum(), garment.stitches)
  expect front.needle[0] == front.needle[1]
}

test "the motif stays in its columns, however the edges and the neck move" (garment: Garment) {
  pattern = garment.printed(:compact)
  [back, front, _] = knit(pattern) else panic("there are three pieces")
  start = garment.body_stitches()
  first_row = section_rows(pattern)[0] + if back.cast_on == start + 2 { 0 } else { 2 }
  expect count_after(back, first_row) == start + 2

  charts = garment.chart_rows()
  for piece in [back, front] {
    for row in first_row..piece.rows.size {
      laid = Laid { chart: charts[(row - first_row) % charts.size] }
      expect is_row_aligned(piece, back, row, start, [laid])
    }
  }
}

test "an odd piece is refused for a reason, or can be knitted as it's measured" (odd: Oddity) {
  design = read_design(odd.source())
  gauge = swatch_gauge(cm: 20, stitches: odd.stitches, rows: odd.rows)
  pieces = compile(design, gauge) catch problem {
    expect shape_refusals.any(reason => problem.message.contains(reason))
    return
  }

  pattern = pattern_text(design, gauge, pieces, :compact)
  piece = knit(pattern)[0]
  expect piece.rows == knit(pattern_text(design, gauge, pieces, :every_row))[0].rows

  // Each line of the table ends like this: `band1  2.0  (2)  5.0 to 3.0  (5 to 3)`.
  table_rows = pattern.lines().map(line => line.trim_prefix("odd").words().list())
  var done = 0
  for at, rows in section_rows(pattern) {
    name = design.pieces[0].sections[at].name
    line = table_rows.first_where(words => words.first() == name) else panic("it's in the table")
    numbers = line.filter(word => word[0].is_digit() and not word.ends_with(")"))
    done += rows
    expect numbers[0] == centimeters(rows, odd.rows, swatch_cm: 20)
    if piece.rows[done - 1].size == 1 {
      expect numbers[numbers.size - 1]
        == centimeters(count_after(piece, done) - 2, odd.stitches, swatch_cm: 20)
    }
  }

  expect done == piece.rows.size
}

test "working to the panel knits the same as the rows written out" (aran: Aran) {
  expect aran.printed(:compact).map(pattern => knit(pattern).map(piece => piece.rows))
    == aran.printed(:every_row).map(pattern => knit(pattern).map(piece => piece.rows))
}

// Checks the counts, the notes and every stitch against the rules in NOTES.md.
fn check_fabric(aran: Aran) {
  sections = aran.sections()
  pattern = aran.printed(:compact) else {
    expect aran.width * aran.stitches < (sections[0].panel_width() - 1) * 10
    return
  }

  pieces = knit(pattern)
  back = pieces[0]
  row_counts = section_rows(pattern)
  var done = 0, ground_start = 0, panel_start = 0, middle = 0, notes = List<Note>()
  for at, rows in row_counts[..row_counts.size / pieces.size] {
    section = sections[at]
    below = sections[max(at - 1, 0)]
    live = count_after(back, done) - 2
    count = section.count(below, live, aran.stitches)
    first_row = done + if count == live { 0 } else { 2 }
    expect count_after(back, first_row) == count + 2
    if section.is_given and not section.panel.is_empty() {
      expect (count * 10 - section.cm * aran.stitches).abs() <= 10
    }

    all_start = at == 0 or count != live or section.panel != below.panel
    if all_start or section.ground != below.ground {
      ground_start = first_row
      middle = if section.panel.is_empty() { count } else { section.panel_width() }
    }

    if all_start and not section.panel.is_empty() {
      panel_start = first_row
      notes.push(Note { row: first_row + 1, width: middle, side: (count + 2 - middle) / 2 })
    }

    done += rows
    for row in first_row..done {
      charts = section.laid(row - ground_start, row - panel_start)
      for piece in pieces { expect is_row_aligned(piece, back, row, middle, charts) }
    }
  }

  expect pieces.all(piece => piece.notes == notes)
}

test "a panel stays in the middle, each chart keeps its rhythm, and widths are met" (aran: Aran) {
  check_fabric(aran)
}

test "a panel that's narrowed to nothing comes back in its columns, over any new ground" {
  plain = Tier { length: 3, extra_width: none, end_width: none, ground: none, change: none }
  check_fabric(Aran {
    stitches: 15,
    width: 30,
    ground: :moss,
    panel: (each(Chart.all), :cable),
    taper: 2,
    tiers: [
      Tier { ..plain, length: 5, end_width: 0 },
      Tier { ..plain, length: each(1, 6), end_width: 22, ground: each(Chart.all) },
      plain,
    ],
    neck: (4, 3, 0),
  })
}

fn without_colors(pattern: Str) -> Text {
  var text = Text(pattern)
  for yarn in Yarn.all {
    text = text.replace("  Change to {yarn.name}.\n", "").replace(" sts in {yarn.name}.", " sts.")
  }

  text
}

// Checks a pattern against the `plain` one that has no colors. `dyes` has a list for each piece,
// with an item for each of its sections.
fn check_colors(pattern: Str, plain: Str, style: Style, dyes: [List<Dye>]) {
  pieces = knit(pattern)
  expect pieces.map(piece => piece.rows) == knit(plain).map(piece => piece.rows)
  row_counts = section_rows(pattern)
  var done = 0
  for at, piece in pieces {
    expect piece.colors == modeled_colors(dyes[at], row_counts[done..][..dyes[at].size])
    done += dyes[at].size
  }

  // Only stripes may change how the rows are folded.
  if style == :every_row or dyes.all(piece => piece.all(dye => dye.pairs().size < 2)) {
    expect without_colors(pattern) == plain
  } else {
    expect pattern.cut_text("Cast on").0 == plain.cut_text("Cast on").0
  }
}

test "stripes keep their rhythm in a sewn garment, and change nothing else" (
  garment: Garment,
  dyes: [Dye; 4],
  style: Style,
) {
  back: List<Dye> = [dyes[0], dyes[1], :nothing, dyes[2]]
  check_colors(garment.printed(style, dyes), garment.printed(style), style, [back, back, [dyes[3]]])
}

test "stripes keep their rhythm through panels, and change nothing else" (
  aran: Aran,
  dyes: [Dye; 4],
  style: Style,
) {
  plain = aran.printed(style) else {
    expect aran.printed(style, dyes) is none
    return
  }

  var back = List<Dye>(), unused = dyes.list()
  for section in aran.sections()[..section_rows(plain).size / knit(plain).size] {
    back.push(if section.line.starts_with("bind off") { :nothing } else { unused.remove(0) })
  }

  pattern = aran.printed(style, dyes) else panic("colors are no reason to refuse a design")
  check_colors(pattern, plain, style, [back, back])
}

type Thick = Int where 2 <= it <= 12

// Plain rows fold the most, so here repeats often name other repeats.
test "no repeat in a plain scarf leads to another color" (
  hem: Yarn,
  stripes: [(Yarn, Thick); 3],
  taper: Small,
) {
  listed = stripes.map(((yarn, rows)) => "{yarn.name} {2 * rows}").join(" ")
  design = read_design("""
    piece scarf
      hem: 1 cm long, 10 cm wide, color {hem.name}
      body: 60 cm long, to {10 + 5 * taper} cm wide, stripes {listed}
    """)
  gauge = Gauge { stitches: 1, rows: 2 }
  pieces = compile(design, gauge)
  expect knit(pattern_text(design, gauge, pieces, :compact))[0].colors
    == knit(pattern_text(design, gauge, pieces, :every_row))[0].colors
}
