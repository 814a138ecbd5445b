import ./read_design { read_design }
import ./testing/helpers { swatch_gauge, verdict }

// Compiles at 1 stitch and 2 rows per cm.
fn pieces_of(source: Str) -> List<Knitted> {
  compile(read_design(source), Gauge { stitches: 1, rows: 2 })
}

fn counts(piece: Knitted) -> List<Int> { piece.fabric.rows.map(row => row.share.made()) }

test "a piece is cast on, respaced, bound off at the edges and tapered" {
  piece = pieces_of("""
    piece a
      hem: 1 cm long, 10 cm wide
      body: 2 cm long, 14 cm wide
      underarm: bind off 2 cm
      top: 4 cm long, to 6 cm wide
    """)[0]
  expect piece.fabric.cast_on == 12
  expect piece.row_counts == [2, 4, 2, 8]
  expect counts(piece) == [12, 12, 16, 16, 16, 16, 14, 12, 10, 10, 10, 10, 8, 8, 8, 8]
}

test "a motif carries on through the next section, in its rows and its columns" {
  piece = pieces_of("""
    motif steps
      p k2
      k3
      k p k
      k3
    piece a
      lower: 1 cm long, 3 cm wide, to 5 cm wide, in steps
      upper: 2 cm long
    """)[0]
  expect piece.fabric.rows[0].share.stitches == [:k, :m1, :p, :k, :k, :m1, :k]
  expect piece.fabric.rows[2].share.stitches == [:k, :k, :k, :p, :k, :k, :k]
  expect piece.fabric.rows[4].share.stitches == [:k, :k, :p, :k, :k, :p, :k]
}

test "a panel keeps its rhythm over a new ground, and all start again with a new count or panel" {
  piece = pieces_of("""
    motif three
      ktbl
      slb
      slf
    motif purls
      p
      p
      k
    piece a
      start: 1 cm long, 3 cm wide, panel three
      new_ground: 1 cm long, in purls
      new_count: 2 cm long, 5 cm wide
      new_panel: 1 cm long, panel three three three
      no_panel: 1 cm long, no panel
    """)[0]
  right_sides = piece.fabric.rows.chunks(2).map(pair => pair[0].share.stitches)
  expect right_sides == [
    [:k, :k, :ktbl, :k, :k],
    [:k, :p, :slf, :p, :k],
    [:k, :k, :m1, :k, :m1, :k, :k],
    [:k, :p, :p, :ktbl, :p, :p, :k],
    [:k, :p, :ktbl, :ktbl, :ktbl, :p, :k],
    [:k, :p, :p, :p, :p, :p, :k],
  ]
}

test "whole repeats are counted after the rows that change the count" {
  piece = pieces_of("""
    motif three
      k
      k
      p
    piece a
      lower: 5 cm long, 3 cm wide, in three, whole repeats
      upper: 5 cm long, 5 cm wide, whole repeats
    """)[0]
  expect piece.row_counts == [12, 8]
}

test "whole repeats go by the tallest chart, in the panel or the ground" {
  motifs =
    "motif four\n{" k\n".repeat(4)}motif five\n{" k\n".repeat(5)}motif six\n{" k\n".repeat(6)}"
  for (charts, rows) in [
    ("in four, panel stockinette", 16),
    ("in six, panel four five", 18),
    ("in four, panel five six four", 18),
    ("in four, panel five", 20),
  ] {
    piece = pieces_of("{motifs}piece a\n body: 8 cm long, 9 cm wide, {charts}, whole repeats")[0]
    expect piece.row_counts == [rows]
  }
}

test "a length rounds to the nearest pair of rows, and a tie rounds up" {
  piece = pieces_of("piece a\n lower: 4.499 cm long, 3 cm wide\n upper: 4.5 cm long")[0]
  expect piece.row_counts == [8, 10]
}

// The stitches on each shoulder, in the order they're worked, after each row of the neck.
fn shoulders(neck: Str) -> List<(Int, Int)> {
  piece = pieces_of("piece a\n body: 5 cm long, 20 cm wide\n neck: {neck}")[0]
  piece.fabric.rows.filter_map(row => row.second.map(second => (row.share.made(), second.made())))
}

test "a neck is bound off in the middle, and then widens evenly" {
  expect shoulders("8 cm wide, 3 cm deep") == [(9, 9), (9, 9), (8, 8), (8, 8), (7, 7), (7, 7)]
  expect shoulders("8 cm wide, 1 cm deep") == [(7, 7), (7, 7)]
  expect shoulders("8 cm wide, 2 cm deep, 6 cm flat") == [(8, 8), (8, 8), (7, 7), (7, 7)]
}

test "a shallow V is bound off in steps, where each shoulder's row starts at the neck" {
  expect shoulders("8 cm wide, 2 cm deep, 0 cm flat") == [(11, 11), (11, 11), (11, 7), (7, 7)]
}

test "a neck has to leave shoulders, and lie within the last motif" {
  expect shoulders("18 cm wide, 5 cm deep").last() == (2, 2)
  expect shoulders("20 cm wide, 3 cm deep") fails Problem { line: 3, .. }
  expect shoulders("8 cm wide, 6 cm deep") fails Problem { line: 3, .. }
  expect shoulders("8 cm wide, 3 cm deep\n yoke: 2 cm long, 22 cm wide") fails Problem {
    line: 3,
    ..,
  }
}

test "a neck has to lie within the last ground and panel" {
  body = "motif purls\n p\npiece a\n body: 5 cm long, 20 cm wide, panel purls purls"
  neck = "neck: 8 cm wide, 3 cm deep"
  expect pieces_of("{body}\n yoke: 2 cm long, panel purls purls\n {neck}")[0].neck?.rows == 6
  yoke = "yoke: 2 cm long, {each("in purls", "no panel", "panel purls stockinette")}"
  expect pieces_of("{body}\n {yoke}\n {neck}") fails Problem { line: 6, .. }
}

test "a neck as deep as the last motif starts after the rows that change the count" {
  expect shoulders("8 cm wide, 3 cm deep\n yoke: 3 cm long, 22 cm wide").size == 4
}

test "a neck that's too deep is told what begins or ends below it" {
  body = "motif purls\n p\npiece a\n body: 5 cm long, 20 cm wide, panel purls purls"
  for (parts, reason) in [
    ("panel purls", "panel begins"),
    ("no panel", "panel ends"),
    ("no panel, 20 cm wide", "panel ends"),
    ("in purls", "motif or width begins"),
    ("22 cm wide", "motif or width begins"),
    ("no panel, in purls", "motif or width begins and its last panel ends"),
    ("panel purls, 22 cm wide", "motif or width begins and its last panel begins"),
  ] {
    expect verdict(
      () => pieces_of("{body}\n yoke: 2 cm long, {parts}\n neck: 8 cm wide, 3 cm deep")
    ) == "6: the neck of a can't reach below yoke, where its last {reason}"
  }

  expect verdict(() => pieces_of("{body}\n neck: 8 cm wide, 6 cm deep"))
    == "5: the neck of a can't reach below body, where its last motif or width begins"
}

// The back is 20 rows of whole repeats. It's sewn to the front, which would have 24.
fn sewn_neck(depth: Str) -> Text {
  "motif ten\n{" k\n".repeat(10)}piece back\n body: 12 cm long, 20 cm wide, in ten, whole repeats\n"
    + "piece front\n body: 12 cm long, 20 cm wide\n neck: 8 cm wide, {depth} cm deep\n"
    + "sew back body to front body"
}

test "a seam may take two rows from a neck, and no more" {
  expect pieces_of(sewn_neck(each("10", "10.5", "11.499")))[1].neck?.rows == 20
  expect pieces_of(sewn_neck(each("11.5", "12"))) fails Problem { line: 16, .. }
}

type Height = Int where 1 <= it <= 30
type Depth = Int where 1 <= it <= 20
type RowsPer10Cm = Int where 5 <= it <= 100

test "a neck that was asked to fit is refused only for losing over two rows, and told what fits" (
  height: Height,
  depth: Depth,
  rows_per_10_cm: RowsPer10Cm,
  is_respaced: Bool,
) {
  gauge = swatch_gauge(cm: 10, stitches: 10, rows: rows_per_10_cm)
  front = "motif tall\n{" k\n".repeat(height)}piece a\n body: 5 cm long, 20 cm wide\n"
    + " yoke: {depth} cm long, {if is_respaced { 22 } else { 20 }} cm wide, in tall, whole repeats\n"
  room = compile(read_design(front), gauge)[0].row_counts[1] - if is_respaced { 2 } else { 0 }
  nearest = max((depth * rows_per_10_cm + 10) / 20 * 2, 2)
  pieces = compile(read_design("{front} neck: 8 cm wide, {depth} cm deep"), gauge) catch problem {
    expect nearest > room + 2
    (_, some(advice)) = problem.message.cut_text(", so ") else panic("a depth is named")
    mended = "{front} neck: 8 cm wide, {advice.trim_suffix(" would fit")}"
    expect compile(read_design(mended), gauge)[0].neck?.rows == room
    return
  }

  expect pieces[0].fabric.rows.count(row => row.second is not none) == min(nearest, room)
  expect nearest <= room + 2
}

// A strip of 20 cm squares, each in whole repeats of its motif.
fn strip(name: Str, motifs: Str) -> Text {
  var text = "piece {name}\n"
  for at, motif in motifs.words().list() {
    text.add(" square{at + 1}: 20 cm long, 20 cm wide, in {motif}, whole repeats\n")
  }

  text
}

// The nearest counts make 386 rows and 390. Moving four squares by one repeat makes both 386.
test "two strips of a patchwork blanket get equal rows" {
  design = read_design(
    "motif eight\n{" k\n".repeat(8)}motif ten\n{" p\n".repeat(10)}"
      + strip("left", "eight eight eight eight eight ten eight eight")
      + strip("right", "ten ten eight eight eight ten eight eight")
      + "sew left square1..square8 to right square1..square8"
  )

  pieces = compile(design, Gauge { stitches: 2, rows: 2.4 })
  expect pieces.map(piece => piece.fabric.rows.size) == [386, 386]
}

// A 4 cm hem, and a body in whole repeats of a motif that's `height` rows tall.
fn hemmed(name: Str, body_cm: Int, height: Size) -> Text {
  "motif of_{name}\n{" k\n".repeat(height - 2)} p\n p\n"
    + "piece {name}\n hem: 4 cm long, 30 cm wide\n"
    + " body: {body_cm} cm long, in of_{name}, whole repeats\n"
}

// The rows of each section of a back and a front that are sewn together, at 3 rows per cm.
fn sewn_rows(pieces: Str) -> List<List<Size>> {
  design = read_design("{pieces}sew back hem..body to front hem..body")
  compile(design, Gauge { stitches: 2, rows: 3 }).map(piece => piece.row_counts)
}

test "a hem stays near its length beside whole repeats, whichever piece is first" {
  back = hemmed("back", 20, 24)
  front = hemmed("front", 20, 10)
  expect sewn_rows(back + front) == [[12, 72], [14, 70]]
  expect sewn_rows(front + back) == [[12, 70], [10, 72]]
}

test "a seam that only a ruined hem could even out is refused" {
  expect sewn_rows(hemmed("back", 22, 24) + hemmed("front", 22, 16)) fails Problem { line: 49, .. }
}

test "a section may give way by exactly a quarter of its length, and no more" {
  left = "motif ten\n{" k\n".repeat(8)} p\n p\npiece left\n strip: 8 cm long, 5 cm wide, in ten"
  right = "piece right\n strip: 8 cm long, 5 cm wide\nsew left strip to right strip"
  design = read_design("{left}, whole repeats\n{right}")
  expect compile(design, Gauge { stitches: 2, rows: 2 }).map(piece => piece.row_counts[0])
    == [20, 20]
  expect compile(design, Gauge { stitches: 2, rows: 1.999 }) fails Problem { line: 16, .. }
}

test "a seam goes by a panel's chart as it does by a motif" {
  back = hemmed("back", 20, 24).replace("in of_back", "panel of_back stockinette")
  front = hemmed("front", 20, 10).replace("in of_front", "panel stockinette of_front")
  expect sewn_rows(back + front) == [[12, 72], [14, 70]]
}

test "the longest section gives way, though another seam lies inside its own" {
  design = read_design(
    "motif four\n k\n k\n p\n p\nmotif three\n k\n k\n p\n" + """
      piece back
        hem: 10 cm long, 20 cm wide, in four, whole repeats
        band: 3 cm long
        body: 19 cm long, whole repeats
      piece front
        hem: 10 cm long, 20 cm wide, in four, whole repeats
        band: 3 cm long
        body: 19 cm long, in three, whole repeats
      sew back hem..body to front hem..body
      sew back band to front band
      """
  )
  expect compile(design, Gauge { stitches: 2, rows: 4 }).map(piece => piece.row_counts)
    == [[40, 12, 72], [40, 12, 72]]
}

test "a plain section gives way before whole repeats, even of a motif of two rows" {
  design = read_design(
    "motif garter\n k\n p\n" + """
      piece back
        hem: 3.7 cm long, 30 cm wide
        body: 17.1 cm long, in garter, whole repeats
      piece front
        all: 20.8 cm long, 30 cm wide, in garter, whole repeats
      sew back hem..body to front all
      """
  )
  expect compile(design, Gauge { stitches: 2, rows: 3 }).map(piece => piece.row_counts)
    == [[10, 52], [62]]
}
