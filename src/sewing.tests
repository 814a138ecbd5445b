// The rows that whole designs get where their edges are sewn. seams.tests has the search by itself.
import ./compile { compile }
import ./gauge { Gauge }
import ./read_design { read_design }
import ./source { Problem }

// A strip of 20 cm squares, each in whole repeats of its motif.
fn strip(name: Str, motifs: Str) -> Text {
  var text = "piece {name}\n"
  for at, motif in motifs.words().list() {
    text.add(" square{at + 1}: 20 cm long, 20 cm wide, in {motif}, whole repeats\n")
  }

  text
}

// The nearest counts make 386 rows and 390. Moving four squares by one repeat makes both 386.
test "two strips of a patchwork blanket get equal rows" {
  design = read_design(
    "motif eight\n{" k\n".repeat(8)}motif ten\n{" p\n".repeat(10)}"
      + strip("left", "eight eight eight eight eight ten eight eight")
      + strip("right", "ten ten eight eight eight ten eight eight")
      + "sew left square1..square8 to right square1..square8"
  )

  pieces = compile(design, Gauge { stitches: 2, rows: 2.4 })
  expect pieces.map(piece => piece.fabric.rows.size) == [386, 386]
}

// A 4 cm hem, and a body in whole repeats of a motif that's `height` rows tall.
fn hemmed(name: Str, body_cm: Int, height: Size) -> Text {
  "motif of_{name}\n{" k\n".repeat(height - 2)} p\n p\n"
    + "piece {name}\n hem: 4 cm long, 30 cm wide\n"
    + " body: {body_cm} cm long, in of_{name}, whole repeats\n"
}

// The rows of each section of a back and a front that are sewn together, at 3 rows per cm.
fn sewn_rows(pieces: Str) -> List<List<Size>> {
  design = read_design("{pieces}sew back hem..body to front hem..body")
  compile(design, Gauge { stitches: 2, rows: 3 }).map(piece => piece.row_counts)
}

test "a hem stays near its length beside whole repeats, whichever piece is first" {
  back = hemmed("back", 20, 24)
  front = hemmed("front", 20, 10)
  expect sewn_rows(back + front) == [[12, 72], [14, 70]]
  expect sewn_rows(front + back) == [[12, 70], [10, 72]]
}

test "a seam that only a ruined hem could even out is refused" {
  expect sewn_rows(hemmed("back", 22, 24) + hemmed("front", 22, 16)) fails Problem { line: 49, .. }
}

test "a section may give way by exactly a quarter of its length, and no more" {
  left = "motif ten\n{" k\n".repeat(8)} p\n p\npiece left\n strip: 8 cm long, 5 cm wide, in ten"
  right = "piece right\n strip: 8 cm long, 5 cm wide\nsew left strip to right strip"
  design = read_design("{left}, whole repeats\n{right}")
  expect compile(design, Gauge { stitches: 2, rows: 2 }).map(piece => piece.row_counts[0])
    == [20, 20]
  expect compile(design, Gauge { stitches: 2, rows: 1.999 }) fails Problem { line: 16, .. }
}

test "a seam goes by a panel's chart as it does by a motif" {
  back = hemmed("back", 20, 24).replace("in of_back", "panel of_back stockinette")
  front = hemmed("front", 20, 10).replace("in of_front", "panel stockinette of_front")
  expect sewn_rows(back + front) == [[12, 72], [14, 70]]
}

test "the longest section gives way, though another seam lies inside its own" {
  design = read_design(
    "motif four\n k\n k\n p\n p\nmotif three\n k\n k\n p\n" + """
      piece back
        hem: 10 cm long, 20 cm wide, in four, whole repeats
        band: 3 cm long
        body: 19 cm long, whole repeats
      piece front
        hem: 10 cm long, 20 cm wide, in four, whole repeats
        band: 3 cm long
        body: 19 cm long, in three, whole repeats
      sew back hem..body to front hem..body
      sew back band to front band
      """
  )
  expect compile(design, Gauge { stitches: 2, rows: 4 }).map(piece => piece.row_counts)
    == [[40, 12, 72], [40, 12, 72]]
}

test "a plain section gives way before whole repeats, even of a motif of two rows" {
  design = read_design(
    "motif garter\n k\n p\n" + """
      piece back
        hem: 3.7 cm long, 30 cm wide
        body: 17.1 cm long, in garter, whole repeats
      piece front
        all: 20.8 cm long, 30 cm wide, in garter, whole repeats
      sew back hem..body to front all
      """
  )
  expect compile(design, Gauge { stitches: 2, rows: 3 }).map(piece => piece.row_counts)
    == [[10, 52], [62]]
}
