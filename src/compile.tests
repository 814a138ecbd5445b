import ./read_design { read_design }

// Compiles at 1 stitch and 2 rows per cm.
fn pieces_of(source: Str) -> List<Knitted> {
  compile(read_design(source), Gauge { stitches: 1, rows: 2 })
}

fn counts(piece: Knitted) -> List<Int> { piece.fabric.rows.map(row => row.made()) }

test "a piece is cast on, respaced, bound off at the edges and tapered" {
  piece = pieces_of("""
    piece a
      hem: 1 cm long, 10 cm wide
      body: 2 cm long, 14 cm wide
      underarm: bind off 2 cm
      top: 4 cm long, to 6 cm wide
    """)[0]
  expect piece.fabric.cast_on == 12
  expect piece.row_counts == [2, 4, 2, 8]
  expect counts(piece) == [12, 12, 16, 16, 16, 16, 14, 12, 10, 10, 10, 10, 8, 8, 8, 8]
}

test "a motif carries on through the next section, in its rows and its columns" {
  piece = pieces_of("""
    motif steps
      p k2
      k3
      k p k
      k3
    piece a
      lower: 1 cm long, 3 cm wide, to 5 cm wide, in steps
      upper: 2 cm long
    """)[0]
  expect piece.fabric.rows[0].panel.stitches == [:k, :m1, :p, :k, :k, :m1, :k]
  expect piece.fabric.rows[2].panel.stitches == [:k, :k, :k, :p, :k, :k, :k]
  expect piece.fabric.rows[4].panel.stitches == [:k, :k, :p, :k, :k, :p, :k]
}

test "whole repeats are counted after the rows that change the count" {
  piece = pieces_of("""
    motif three
      k
      k
      p
    piece a
      lower: 5 cm long, 3 cm wide, in three, whole repeats
      upper: 5 cm long, 5 cm wide, whole repeats
    """)[0]
  expect piece.row_counts == [12, 8]
}
