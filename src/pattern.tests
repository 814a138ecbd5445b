// Prints the patterns of generated garments, has the knitter knit them, and looks at the fabric.
import ./compile { compile }
import ./gauge { Number, PerCm }
import ./knitter { Work, exact, knit, known, loops, made, number, used }
import ./read_design { read_design }
import ./source { Problem }

// Each row of a chart is one repeat, as seen from the right side.
table Chart | plus: Int | rows: Str {
  moss      | 1         | "k1, p1/p1, k1"
  lace      | 1         | "k1, yo, ssk, k1, k2tog, yo/k6/k2, yo, s2kp, yo, k1/k6"
  leaf      | 0         | "yo, k2, p1, k2tog/ssk, k1, p2, yo/p5"
  cable     | 2         | "p2, c4f/p2, k4/t3b, t3f/k2, p2, k2"
  twisted   | 3         | "ktbl, slb, ptbl, slf, yo, ptbl, ssp, m1p, p3tog, yo, m1, k3tog, p2tog, yo, m1"
  braid     | 0         | "c6b, c2f, p1, c4b/p13/c6f, c2b, yo, sk2p, yo, p2/k13"
  twig      | 0         | "m1, k2, k2tog/k1, p1, p2tog, m1p/m1p, k3tog, m1, k1"
}

test "the charts have every stitch between them" {
  stitches = Chart.all.flat_map(chart => exact(chart.rows.replace("/", ", ")))
  expect Stitch.all.all(stitch => stitches.has(stitch.name))
}

type Tenths = Int where 10 <= it <= 40
type Wide = Int where 20 <= it <= 40
type Taper = Int where -8 <= it <= 20
type Long = Int where 2 <= it <= 12
type Small = Int where 0 <= it <= 4

// Widths are in cm, and the gauge is in tenths per cm.
data Garment {
  stitches: Tenths,
  rows: Tenths,
  chart: Chart,
  width: Wide,
  body_taper: Taper,
  top_taper: Taper,
  body_length: Long,
  top_length: Long,
  has_whole_repeats: Bool,
  neck_depth: Long,
  neck_flat: Small,
}

// The back and the front differ only in the neck. The strip is sewn to the back.
fn Garment.source(self) -> Text {
  """
    motif rib, plus 2
      k2 p2
    motif chart, plus {@chart.plus}
      {@chart.rows.replace("/", "\n  ")}
    piece back
      hem: 2.5 cm long, {@width - 2} cm wide, in rib
      body: {@body_length} cm long, {@width} cm wide, to {@width + @body_taper} cm wide, in chart
      underarm: bind off 1 cm
      top: {@top_length} cm long, to {@width + @top_taper} cm wide
    piece front, like back
      neck: 6 cm wide, {min(@neck_depth, @top_length)} cm deep, {@neck_flat} cm flat
    piece strip
      all: {@body_length + 2}.5 cm long, 9 cm wide, in chart{if @has_whole_repeats { ", whole repeats" } else { "" }}
    sew back hem..body to strip all
    sew back hem..body to front hem..body
    sew back top to front top
    """
}

// A strip of under six rows is a single repeat of a four-row chart, and may not grow to two. The
// back can't be that short if its body starts with a change of count.
fn Garment.is_too_short_to_sew(self) -> Bool {
  @has_whole_repeats
    and @chart_rows().size == 4
    and (@body_length * 10 + 25) * @rows < 600
    and @stitches_for(@width - 2, repeat: 4, plus: 2) != @body_stitches()
}

// One that's too short to sew has to be refused, and is then printed without whole repeats.
fn Garment.printed(self, style: Style) -> Text {
  design = read_design(@source())
  gauge = Gauge {
    stitches: PerCm(Number.units(@stitches * 100)),
    rows: PerCm(Number.units(@rows * 100)),
  }

  if @is_too_short_to_sew() {
    expect compile(design, gauge) fails Problem { line: 17, .. }
    return Garment { ..self, has_whole_repeats: false }.printed(style)
  }

  pattern_text(design, gauge, compile(design, gauge), style)
}

fn Garment.chart_rows(self) -> List<List<Text>> { @chart.rows.split('/').map(row => exact(row)) }

// The stitches between the edges where a motif starts, by trying every number of repeats.
fn Garment.stitches_for(self, cm: Int, repeat: Int, plus: Int) -> Int {
  counts = List.filled_by(200, repeats => (repeats + 1) * repeat + plus)
  counts.min_by(count => ((count * 10 - cm * @stitches).abs(), -count)) else panic("there are 200")
}

fn Garment.body_stitches(self) -> Int { @stitches_for(@width, used(@chart_rows()[0]), @chart.plus) }

// The stitches on the needle after `rows` rows.
fn count_after(piece: Work, rows: Int) -> Int {
  if rows == 0 { piece.cast_on } else { piece.rows[rows - 1].sum(ball => made(ball)) }
}

// The row counts of all the sections, from headings such as "hem: 12 rows in rib".
fn section_rows(pattern: Str) -> List<Int> {
  pattern.lines().filter_map(line => if line.words().list() is [_, count, "rows", "in", _] {
    number(count)
  } else {
    none
  })
}

test "the compact pattern knits the same as the one with every row" (garment: Garment) {
  compact = knit(garment.printed(:compact))
  expect compact.size == 3
  expect compact.map(piece => piece.rows)
    == knit(garment.printed(:every_row)).map(piece => piece.rows)
}

test "sewn edges have the same number of rows, and are near their length" (garment: Garment) {
  pattern = garment.printed(:compact)
  [back, front, strip] = knit(pattern) else panic("there are three pieces")
  side = section_rows(pattern)[..2].sum()
  expect strip.rows.size == side and front.rows.size == back.rows.size
  expect pattern.contains("Sew back rows 1-{side} to strip rows 1-{side}, {side} rows each.")
  expect pattern.contains("Sew back rows 1-{side} to front rows 1-{side}, {side} rows each.")
  expect (side * 100 - (garment.body_length * 10 + 25) * garment.rows).abs() <= 600
}

fn centimeters(count: Int, tenths: Int) -> Text {
  millimeters = (count * 200 + tenths) / (2 * tenths)
  "{millimeters / 10}.{millimeters % 10}"
}

test "the finished measurements are those of the fabric" (garment: Garment) {
  pattern = garment.printed(:compact)
  [back, front, _] = knit(pattern) else panic("there are three pieces")
  table_rows = pattern.lines().map(line => line.words().list())
  all_rows = back.rows.size
  top_rows = section_rows(pattern)[3]
  top = table_rows.first_where(words => words.first() == "top") else panic("there's a top")
  expect top[1] == centimeters(top_rows, garment.rows)
  expect top[3] == centimeters(count_after(back, all_rows - top_rows) - 2, garment.stitches)
  expect top[if top[4] == "to" { 5 } else { 3 }]
    == centimeters(back.needle[0] - 2, garment.stitches)
  expect table_rows.has(["in", "all", centimeters(all_rows, garment.rows)])

  neck = table_rows.first_where(words => words.first() == "neck") else panic("there's a neck")
  expect neck[1] == centimeters(front.rows.count(row => row.size == 2), garment.rows)
  expect neck[3] == centimeters(back.needle[0] - front.needle.sum(), garment.stitches)
  expect front.needle[0] == front.needle[1]
}

// What a stitch that's worked on the wrong side looks like from the right side.
fn seen_from_right_side(stitch: Str) -> Text {
  if stitch is "bound" | "cast" | "left on needle" { stitch } else { known(stitch).back }
}

// Lays copies of a chart's row side by side, with one starting at column 0, and cuts out the
// columns from `from` up to `to`. What's left of a group that's cut through is knitted or purled.
// So is one whose m1 or m1p would be on one of the `lifted` strands, each of which lies just before
// the column with its number.
fn cut_from(chart: [Text], from: Int, to: Int, lifted: [Int]) -> List<Text> {
  var stitches = List<Text>(), group = List<Text>(), column = from - from.floor_mod(used(chart))
  while column < to {
    for stitch in chart {
      group.push(stitch)
      if used(group) != made(group) { continue }
      lifts_again = (lifted.has(column) and group[0] is "m1" | "m1p")
        or (lifted.has(column + used(group)) and group[group.size - 1] is "m1" | "m1p")
      if from <= column and column + used(group) <= to and not lifts_again {
        stitches += group
      } else {
        for at, letter in group.map(each => known(each).takes).join("").char_list() {
          if from <= column + at < to { stitches.push("{letter}") }
        }
      }

      column += used(group)
      group.clear()
    }
  }

  stitches
}

// How many of `stitches`, which start at an edge, could belong to that edge and not to the motif.
fn edge_sizes(stitches: [Text], decrease: Str) -> List<Int> {
  steps = stitches.find_where(stitch => stitch is not "bound" | "cast") else stitches.size
  is_narrow = used(stitches) - stitches.count(stitch => stitch == "bound") < 6
  match stitches[steps..] {
    ["left on needle", ..] => [steps + 1]
    ["k", next, ..] if steps == 0 and (next == "m1" or next == decrease) => [1, 2]
    ["k", ..] => [steps + 1]
    [first, ..] if steps == 0 and first == decrease and is_narrow => [1]
    else => []
  }
}

// Whether all that's between the two edges is exactly the chart, in its columns. `from` is the
// first column, and `size` says how many columns a stitch covers.
fn is_aligned(stitches: [Text], from: Int, chart: [Text], size: fn(Str) -> Int) -> Bool {
  edge_sizes(stitches, "ssk").any(first => edge_sizes(stitches.reversed(), "k2tog").any(last => {
    if first + last > stitches.size { return false }
    inner = stitches[first..stitches.size - last]
    column = from + stitches[..first].sum(stitch => size(stitch))
    var lifted = List<Int>()
    if stitches[..first].has("m1") { lifted.push(column) }
    if stitches[stitches.size - last..].has("m1") { lifted.push(column + used(inner)) }
    inner == cut_from(chart, column, column + used(inner), lifted)
  }))
}

test "a plain stitch may only stand in for a group that an edge cuts through" {
  chart = exact("p1, c4f")
  expect is_aligned(exact("k1, k2, p1, c4f, p1, k3, k1"), 2, chart, stitch => loops(stitch).0)
  for wrong in ["k3, p1, k4, p1, k4", "k3, p1, c4f, k5", "k2, p1, c4f, p1, k5", "p1, k2, p1, k1"] {
    expect not is_aligned(exact(wrong), 2, chart, stitch => loops(stitch).0)
  }
}

test "a plain stitch has to stand in for a group whose strand an edge has lifted" {
  chart = exact("m1, k2tog")
  expect is_aligned(exact("k1, m1, k2, m1, k2tog, k1"), -1, chart, stitch => loops(stitch).0)
  for wrong in ["k1, m1, m1, k2tog, m1, k2tog, k1", "k1, m1, k4, k1", "k1, k2, m1, k2tog, k1"] {
    expect not is_aligned(exact(wrong), -1, chart, stitch => loops(stitch).0)
  }
}

test "the motif stays in its columns, however the edges and the neck move" (garment: Garment) {
  pattern = garment.printed(:compact)
  [back, front, _] = knit(pattern) else panic("there are three pieces")
  start = garment.body_stitches()
  first_row = section_rows(pattern)[0] + if back.cast_on == start + 2 { 0 } else { 2 }
  expect count_after(back, first_row) == start + 2

  charts = garment.chart_rows()
  for piece in [back, front] {
    for row in first_row..piece.rows.size {
      // A piece is symmetric between pairs of rows, so that's when its count gives its columns. A
      // right-side row is placed by the loops that it uses, and the next by those that it makes.
      is_right_side = row % 2 == 0
      count = count_after(back, row + row % 2)
      seen = if is_right_side {
        piece.rows[row]
      } else {
        piece.rows[row].reversed()
          .map(ball => ball.reversed().map(stitch => seen_from_right_side(stitch)))
      }

      for at, ball in seen {
        from = if at == 0 {
          (start - count) / 2
        } else {
          (start + count) / 2 - if is_right_side { used(ball) } else { made(ball) }
        }

        expect is_aligned(ball, from, charts[(row - first_row) % charts.size], stitch => {
          if is_right_side { loops(stitch).0 } else { loops(stitch).1 }
        })
      }
    }
  }
}

type Few = Int where 1 <= it <= 9
type Reach = Int where 0 <= it <= 30

data Band { length: Few, extra_width: Small?, end_width: Reach?, chart: Chart?, bind_off: Few? }

// A piece that no designer would draw. It may be a few stitches wide, come to a point, or flare out
// within two rows.
data Oddity { stitches: Tenths, rows: Tenths, width: Few, bands: [Band; 3], neck: (Few, Few)? }

fn Oddity.source(self) -> Text {
  var text = "", width: Int = @width
  for chart in Chart.all {
    text.add("motif {chart.name}, plus {chart.plus}\n  {chart.rows.replace("/", "\n  ")}\n")
  }

  text.add("piece odd\n")
  for at, band in @bands {
    text.add("  band{at}: {band.length} cm long")
    if at == 0 or band.extra_width is not none {
      width = max(width + (band.extra_width else 0), 1)
      text.add(", {width} cm wide")
    }

    if band.end_width is some(end) {
      width = end
      text.add(", to {end} cm wide")
    }

    if band.chart is some(chart) { text.add(", in {chart.name}") }
    text.add("\n")
    if band.bind_off is some(tenths) { text.add("  step{at}: bind off 0.{tenths} cm\n") }
  }

  if @neck is some((across, down)) { text.add("  neck: {across} cm wide, {down} cm deep\n") }
  text
}

// These are all the reasons that NOTES.md gives for refusing such a piece.
const refusals: List<Text> = [
  "at most double or halve",
  "too narrow here",
  "the neck is too wide",
  "can't reach below",
]

test "an odd piece is refused for a reason, or can be knitted as it's measured" (odd: Oddity) {
  design = read_design(odd.source())
  gauge = Gauge {
    stitches: PerCm(Number.units(odd.stitches * 50)),
    rows: PerCm(Number.units(odd.rows * 50)),
  }

  pieces = compile(design, gauge) catch problem {
    expect refusals.any(reason => problem.message.contains(reason))
    return
  }

  pattern = pattern_text(design, gauge, pieces, :compact)
  piece = knit(pattern)[0]
  expect piece.rows == knit(pattern_text(design, gauge, pieces, :every_row))[0].rows

  // Each line of the table ends like this: `band1  2.0  (2)  5.0 to 3.0  (5 to 3)`.
  table_rows = pattern.lines().map(line => line.trim_prefix("odd").words().list())
  var done = 0
  for at, rows in section_rows(pattern) {
    name = design.pieces[0].sections[at].name
    line = table_rows.first_where(words => words.first() == name) else panic("it's in the table")
    numbers = line.filter(word => word[0].is_digit() and not word.ends_with(")"))
    done += rows
    expect numbers[0] == centimeters(2 * rows, odd.rows)
    if piece.rows[done - 1].size == 1 {
      expect numbers[numbers.size - 1]
        == centimeters(2 * (count_after(piece, done) - 2), odd.stitches)
    }
  }

  expect done == piece.rows.size
}
