import ./compile { compile }
import ./read_design { read_design }
import ./source { Problem }
import ./testing/helpers { pieces_of, swatch_gauge, verdict }

// The stitches on each shoulder, in the order they're worked, after each row of the neck.
fn shoulders(neck: Str) -> List<(Int, Int)> {
  piece = pieces_of("piece a\n body: 5 cm long, 20 cm wide\n neck: {neck}")[0]
  piece.fabric.rows.filter_map(row => row.second.map(second => (row.share.made(), second.made())))
}

test "a neck is bound off in the middle, and then widens evenly" {
  expect shoulders("8 cm wide, 3 cm deep") == [(9, 9), (9, 9), (8, 8), (8, 8), (7, 7), (7, 7)]
  expect shoulders("8 cm wide, 1 cm deep") == [(7, 7), (7, 7)]
  expect shoulders("8 cm wide, 2 cm deep, 6 cm flat") == [(8, 8), (8, 8), (7, 7), (7, 7)]
}

test "a shallow V is bound off in steps, where each shoulder's row starts at the neck" {
  expect shoulders("8 cm wide, 2 cm deep, 0 cm flat") == [(11, 11), (11, 11), (11, 7), (7, 7)]
}

test "a neck has to leave shoulders, and lie within the last motif" {
  expect shoulders("18 cm wide, 5 cm deep").last() == (2, 2)
  expect shoulders("20 cm wide, 3 cm deep") fails Problem { line: 3, .. }
  expect shoulders("8 cm wide, 6 cm deep") fails Problem { line: 3, .. }
  expect shoulders("8 cm wide, 3 cm deep\n yoke: 2 cm long, 22 cm wide") fails Problem {
    line: 3,
    ..,
  }
}

test "a neck has to lie within the last ground and panel" {
  body = "motif purls\n p\npiece a\n body: 5 cm long, 20 cm wide, panel purls purls"
  neck = "neck: 8 cm wide, 3 cm deep"
  expect pieces_of("{body}\n yoke: 2 cm long, panel purls purls\n {neck}")[0].neck?.rows == 6
  yoke = "yoke: 2 cm long, {each("in purls", "no panel", "panel purls stockinette")}"
  expect pieces_of("{body}\n {yoke}\n {neck}") fails Problem { line: 6, .. }
}

test "a neck as deep as the last motif starts after the rows that change the count" {
  expect shoulders("8 cm wide, 3 cm deep\n yoke: 3 cm long, 22 cm wide").size == 4
}

test "a neck that's too deep is told what begins or ends below it" {
  body = "motif purls\n p\npiece a\n body: 5 cm long, 20 cm wide, panel purls purls"
  for (parts, reason) in [
    ("panel purls", "panel begins"),
    ("no panel", "panel ends"),
    ("no panel, 20 cm wide", "panel ends"),
    ("in purls", "motif or width begins"),
    ("22 cm wide", "motif or width begins"),
    ("no panel, in purls", "motif or width begins and its last panel ends"),
    ("panel purls, 22 cm wide", "motif or width begins and its last panel begins"),
  ] {
    expect verdict(
      () => pieces_of("{body}\n yoke: 2 cm long, {parts}\n neck: 8 cm wide, 3 cm deep")
    ) == "6: the neck of a can't reach below yoke, where its last {reason}"
  }

  expect verdict(() => pieces_of("{body}\n neck: 8 cm wide, 6 cm deep"))
    == "5: the neck of a can't reach below body, where its last motif or width begins"
}

// The back is 20 rows of whole repeats. It's sewn to the front, which would have 24.
fn sewn_neck(depth: Str) -> Text {
  "motif ten\n{" k\n".repeat(10)}piece back\n body: 12 cm long, 20 cm wide, in ten, whole repeats\n"
    + "piece front\n body: 12 cm long, 20 cm wide\n neck: 8 cm wide, {depth} cm deep\n"
    + "sew back body to front body"
}

test "a seam may take two rows from a neck, and no more" {
  expect pieces_of(sewn_neck(each("10", "10.5", "11.499")))[1].neck?.rows == 20
  expect pieces_of(sewn_neck(each("11.5", "12"))) fails Problem { line: 16, .. }
}

type Height = Int where 1 <= it <= 30
type Depth = Int where 1 <= it <= 20
type RowsPer10Cm = Int where 5 <= it <= 100

test "a neck that was asked to fit is refused only for losing over two rows, and told what fits" (
  height: Height,
  depth: Depth,
  rows_per_10_cm: RowsPer10Cm,
  is_respaced: Bool,
) {
  gauge = swatch_gauge(cm: 10, stitches: 10, rows: rows_per_10_cm)
  front = "motif tall\n{" k\n".repeat(height)}piece a\n body: 5 cm long, 20 cm wide\n"
    + " yoke: {depth} cm long, {if is_respaced { 22 } else { 20 }} cm wide, in tall, whole repeats\n"
  room = compile(read_design(front), gauge)[0].row_counts[1] - if is_respaced { 2 } else { 0 }
  nearest = max((depth * rows_per_10_cm + 10) / 20 * 2, 2)
  pieces = compile(read_design("{front} neck: 8 cm wide, {depth} cm deep"), gauge) catch problem {
    expect nearest > room + 2
    (_, some(advice)) = problem.message.cut_text(", so ") else panic("a depth is named")
    mended = "{front} neck: 8 cm wide, {advice.trim_suffix(" would fit")}"
    expect compile(read_design(mended), gauge)[0].neck?.rows == room
    return
  }

  expect pieces[0].fabric.rows.count(row => row.second is not none) == min(nearest, room)
  expect nearest <= room + 2
}
