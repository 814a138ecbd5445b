// Charts for generated designs to use, and a slow model of where each of their stitches belongs.
// It shares no code with the program's motifs and panels.
import ../stitch { Stitch }
import ./knitter { Work, count_after, exact, known, loops, made, used }

// Each row of a chart is one repeat, as seen from the right side.
pub table Chart | plus: Int | rows: Str {
  moss          | 1         | "k1, p1/p1, k1"
  lace          | 1         | "k1, yo, ssk, k1, k2tog, yo/k6/k2, yo, s2kp, yo, k1/k6"
  leaf          | 0         | "yo, k2, p1, k2tog/ssk, k1, p2, yo/p5"
  cable         | 2         | "p2, c4f/p2, k4/t3b, t3f/k2, p2, k2"
  twisted       | 3         | "ktbl, slb, ptbl, slf, yo, ptbl, ssp, m1p, p3tog, yo, m1, k3tog, p2tog, yo, m1"
  braid         | 0         | "c6b, c2f, p1, c4b/p13/c6f, c2b, yo, sk2p, yo, p2/k13"
  twig          | 0         | "m1, k2, k2tog/k1, p1, p2tog, m1p/m1p, k3tog, m1, k1"
}

test "the charts have every stitch between them" {
  stitches = Chart.all.flat_map(chart => exact(chart.rows.replace("/", ", ")))
  expect Stitch.all.all(stitch => stitches.has(stitch.name))
}

pub fn rows_of(chart: Chart) -> List<List<Text>> { chart.rows.split('/').map(row => exact(row)) }

pub fn width_of(chart: Chart) -> Int { used(rows_of(chart)[0]) }

pub fn all_motifs() -> Text {
  Chart.all
    .map(chart => "motif {chart.name}, plus {chart.plus}\n  {chart.rows.replace("/", "\n  ")}\n")
    .join("")
}

// What a stitch that's worked on the wrong side looks like from the right side.
fn seen_from_right_side(stitch: Str) -> Text {
  if stitch is "bound" | "cast" | "left on needle" { stitch } else { known(stitch).back }
}

// Lays copies of a chart's row side by side, with one starting at column 0, and cuts out the
// columns from `from` up to `to`. What's left of a group that's cut through is knitted or purled.
// So is one whose m1 or m1p would be on one of the `lifted` strands, each of which lies just before
// the column with its number.
fn cut_from(chart: [Text], from: Int, to: Int, lifted: [Int]) -> List<Text> {
  var stitches = List<Text>(), group = List<Text>(), column = from - from.floor_mod(used(chart))
  while column < to {
    for stitch in chart {
      group.push(stitch)
      if used(group) != made(group) { continue }
      lifts_again = (lifted.has(column) and group[0] is "m1" | "m1p")
        or (lifted.has(column + used(group)) and group[group.size - 1] is "m1" | "m1p")
      if from <= column and column + used(group) <= to and not lifts_again {
        stitches += group
      } else {
        for at, letter in group.map(each => known(each).takes).join("").char_list() {
          if from <= column + at < to { stitches.push("{letter}") }
        }
      }

      column += used(group)
      group.clear()
    }
  }

  stitches
}

// How many of `stitches`, which start at an edge, could belong to that edge and not to the motif.
fn edge_sizes(stitches: [Text], decrease: Str) -> List<Int> {
  steps = stitches.find_where(stitch => stitch is not "bound" | "cast") else stitches.size
  is_narrow = used(stitches) - stitches.count(stitch => stitch == "bound") < 6
  match stitches[steps..] {
    ["left on needle", ..] => [steps + 1]
    ["k", next, ..] if steps == 0 and (next == "m1" or next == decrease) => [1, 2]
    ["k", ..] => [steps + 1]
    [first, ..] if steps == 0 and first == decrease and is_narrow => [1]
    else => []
  }
}

// A row of a chart that has the columns from `from` up to `to`, with a repeat starting at `origin`.
pub data Laid { chart: List<Text>, origin: Int = 0, from: Int = -9999, to: Int = 9999 }

// Whether all that's between the two edges is exactly the charts, in their columns. `from` is the
// first column, and `size` says how many columns a stitch covers.
fn is_aligned(stitches: [Text], from: Int, charts: [Laid], size: fn(Str) -> Int) -> Bool {
  edge_sizes(stitches, "ssk").any(first => edge_sizes(stitches.reversed(), "k2tog").any(last => {
    if first + last > stitches.size { return false }
    inner = stitches[first..stitches.size - last]
    column = from + stitches[..first].sum(stitch => size(stitch))
    var lifted = List<Int>()
    if stitches[..first].has("m1") { lifted.push(column) }
    if stitches[stitches.size - last..].has("m1") { lifted.push(column + used(inner)) }
    inner == charts.flat_map(
      laid => cut_from(
        laid.chart,
        max(column, laid.from) - laid.origin,
        min(column + used(inner), laid.to) - laid.origin,
        lifted.map(strand => strand - laid.origin),
      )
    )
  }))
}

test "a plain stitch may only stand in for a group that an edge cuts through" {
  chart = [Laid { chart: exact("p1, c4f") }]
  expect is_aligned(exact("k1, k2, p1, c4f, p1, k3, k1"), 2, chart, stitch => loops(stitch).0)
  for wrong in ["k3, p1, k4, p1, k4", "k3, p1, c4f, k5", "k2, p1, c4f, p1, k5", "p1, k2, p1, k1"] {
    expect not is_aligned(exact(wrong), 2, chart, stitch => loops(stitch).0)
  }
}

test "a plain stitch has to stand in for a group whose strand an edge has lifted" {
  chart = [Laid { chart: exact("m1, k2tog") }]
  expect is_aligned(exact("k1, m1, k2, m1, k2tog, k1"), -1, chart, stitch => loops(stitch).0)
  for wrong in ["k1, m1, m1, k2tog, m1, k2tog, k1", "k1, m1, k4, k1", "k1, k2, m1, k2tog, k1"] {
    expect not is_aligned(exact(wrong), -1, chart, stitch => loops(stitch).0)
  }
}

// Whether a row of `piece` works the charts. `back` has the same outline and no neck, and the
// columns from 0 up to `middle` lie in its middle.
pub fn is_row_aligned(piece: Work, back: Work, row: Int, middle: Int, charts: [Laid]) -> Bool {
  // A piece is symmetric between pairs of rows, so that's when its count gives its columns. A
  // right-side row is placed by the loops that it uses, and the next by those that it makes.
  is_right_side = row % 2 == 0
  count = count_after(back, row + row % 2)
  seen = if is_right_side {
    piece.rows[row]
  } else {
    piece.rows[row].reversed()
      .map(ball => ball.reversed().map(stitch => seen_from_right_side(stitch)))
  }

  for at, ball in seen {
    from = if at == 0 {
      (middle - count) / 2
    } else {
      (middle + count) / 2 - if is_right_side { used(ball) } else { made(ball) }
    }

    is_right = is_aligned(ball, from, charts, stitch => {
      if is_right_side { loops(stitch).0 } else { loops(stitch).1 }
    })

    if not is_right { return false }
  }

  (count - middle) % 2 == 0
}
