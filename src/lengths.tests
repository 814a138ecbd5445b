import ./testing/helpers { pieces_of }

test "whole repeats are counted after the rows that change the count" {
  piece = pieces_of("""
    motif three
      k
      k
      p
    piece a
      lower: 5 cm long, 3 cm wide, in three, whole repeats
      upper: 5 cm long, 5 cm wide, whole repeats
    """)[0]
  expect piece.row_counts == [12, 8]
}

test "whole repeats go by the tallest chart, in the panel or the ground" {
  motifs =
    "motif four\n{" k\n".repeat(4)}motif five\n{" k\n".repeat(5)}motif six\n{" k\n".repeat(6)}"
  for (charts, rows) in [
    ("in four, panel stockinette", 16),
    ("in six, panel four five", 18),
    ("in four, panel five six four", 18),
    ("in four, panel five", 20),
  ] {
    piece = pieces_of("{motifs}piece a\n body: 8 cm long, 9 cm wide, {charts}, whole repeats")[0]
    expect piece.row_counts == [rows]
  }
}

test "a length rounds to the nearest pair of rows, and a tie rounds up" {
  piece = pieces_of("piece a\n lower: 4.499 cm long, 3 cm wide\n upper: 4.5 cm long")[0]
  expect piece.row_counts == [8, 10]
}
