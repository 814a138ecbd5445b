import ./testing/helpers { pieces_of }

fn counts(piece: Knitted) -> List<Int> { piece.fabric.rows.map(row => row.share.made()) }

test "a piece is cast on, respaced, bound off at the edges and tapered" {
  piece = pieces_of("""
    piece a
      hem: 1 cm long, 10 cm wide
      body: 2 cm long, 14 cm wide
      underarm: bind off 2 cm
      top: 4 cm long, to 6 cm wide
    """)[0]
  expect piece.fabric.cast_on == 12
  expect piece.row_counts == [2, 4, 2, 8]
  expect counts(piece) == [12, 12, 16, 16, 16, 16, 14, 12, 10, 10, 10, 10, 8, 8, 8, 8]
}

test "a motif carries on through the next section, in its rows and its columns" {
  piece = pieces_of("""
    motif steps
      p k2
      k3
      k p k
      k3
    piece a
      lower: 1 cm long, 3 cm wide, to 5 cm wide, in steps
      upper: 2 cm long
    """)[0]
  expect piece.fabric.rows[0].share.stitches == [:k, :m1, :p, :k, :k, :m1, :k]
  expect piece.fabric.rows[2].share.stitches == [:k, :k, :k, :p, :k, :k, :k]
  expect piece.fabric.rows[4].share.stitches == [:k, :k, :p, :k, :k, :p, :k]
}

test "a panel keeps its rhythm over a new ground, and all start again with a new count or panel" {
  piece = pieces_of("""
    motif three
      ktbl
      slb
      slf
    motif purls
      p
      p
      k
    piece a
      start: 1 cm long, 3 cm wide, panel three
      new_ground: 1 cm long, in purls
      new_count: 2 cm long, 5 cm wide
      new_panel: 1 cm long, panel three three three
      no_panel: 1 cm long, no panel
    """)[0]
  right_sides = piece.fabric.rows.chunks(2).map(pair => pair[0].share.stitches)
  expect right_sides == [
    [:k, :k, :ktbl, :k, :k],
    [:k, :p, :slf, :p, :k],
    [:k, :k, :m1, :k, :m1, :k, :k],
    [:k, :p, :p, :ktbl, :p, :p, :k],
    [:k, :p, :ktbl, :ktbl, :ktbl, :p, :k],
    [:k, :p, :p, :p, :p, :p, :k],
  ]
}
