// How far the edge moves on each row.
fn moves(slope: Slope, edge: Edge) -> List<Int> {
  List.filled_by(2 * slope.pairs, row => slope.offset(edge, row + 1) - slope.offset(edge, row))
}

test "gentle shaping falls on right-side rows, at both edges together" {
  slope = Slope.gentlest(2, 6)
  expect moves(slope, each(Edge.all)) == [0, 0, 1, 0, 0, 0, 0, 0, 1, 0, 0, 0]
}

test "faster shaping uses wrong-side rows too" {
  expect moves(Slope.gentlest(-4, 3), each(Edge.all)) == [-1, 0, -1, -1, 0, -1]
}

test "steep shaping binds off where a row starts, and casts on where it ends" {
  expect moves(Slope.gentlest(-10, 3), :first) == [-3, 0, -4, 0, -3, 0]
  expect moves(Slope.gentlest(-10, 3), :last) == [0, -3, 0, -4, 0, -3]
  expect moves(Slope.gentlest(7, 2), :first) == [0, 4, 0, 3]
  expect moves(Slope.gentlest(7, 2), :last) == [4, 0, 3, 0]
}

test "the gaps between single stitches of shaping differ by one shaping row at most" {
  for pairs in 1..=40 {
    for distance in 2..=2 * pairs {
      row_moves = moves(Slope.gentlest(distance, pairs), :first)
      expect row_moves.all(move => move == 0 or move == 1)
      rows = List.filled_by(row_moves.size, row => row).filter(row => row_moves[row] == 1)
      gaps = List.filled_by(rows.size - 1, at => rows[at + 1] - rows[at]).sorted()
      expect gaps[gaps.size - 1] - gaps[0] <= if distance <= pairs { 2 } else { 1 }
    }
  }
}
