import ./read_design { read_design }
import ./testing/helpers { design_verdict }

test "mistakes in a section are named" {
  expect design_verdict("piece a\n 4 cm long")
    .starts_with("2: expected a name of one word and a colon")
  expect design_verdict("piece a\n b: 4 in long").starts_with(`2: can't read "4 in long"`)
  expect design_verdict("piece a\n b: 4 cm wide").starts_with("2: this section needs a length")
  expect design_verdict("piece a\n b: 4 cm long, 5 cm long") == "2: the length is given twice"
  expect design_verdict("piece a\n b: 4 cm long, in lace") == "2: there's no motif named lace"
  expect design_verdict("piece a\n b: 0 cm long") == "2: 0 cm is too little to knit"
  expect design_verdict("piece a\n b: {each("-1", "1001", "1.2345", "x")} cm long")
    .starts_with("2: expected 0 to 1000 cm")
  expect design_verdict("piece a\n b: 1 cm long\n b: 1 cm long")
    == "3: a already has a section named b"
}

test "a panel carries on upward, until another is named or it's ended" {
  pieces = read_design("""
    piece back
      hem: 4 cm long, no panel
      body: 9 cm long, panel rope stockinette rope
      underarm: bind off 2 cm
    piece front, like back
      chest: 2 cm long, in rope
      yoke: 2 cm long, panel rope
      band: 2 cm long, no panel
      top: 2 cm long
    motif rope
      k4
    """).pieces
  names = pieces[1].sections.map(
    section => section.panel.map(panel => panel.motifs.map(motif => motif.name).join(" "))
  )
  three = "rope stockinette rope"
  expect names == [none, three, three, three, "rope", none, none]
}

test "mistakes in a panel are named" {
  section = "piece a\n b: 4 cm long"
  expect design_verdict("{section}, panel stockinette rope") == "2: there's no motif named rope"
  expect design_verdict("{section}, panel").starts_with("2: a panel needs its motifs")
  parts = ["panel stockinette", "no panel"]
  expect design_verdict("{section}, {each(parts)}, {each(parts)}") == "2: the panel is given twice"
}

test "a piece can start as a copy of another" {
  pieces = read_design("""
    piece back
      hem: 4 cm long
      body: 20 cm long
      underarm: bind off 2 cm
    piece front
      body: 24 cm long
    piece long, like back
      top: 1 cm long
    """).pieces
  expect pieces[2].sections.map(section => section.name) == ["hem", "body", "underarm", "top"]
  expect design_verdict("piece a, like a") == "1: there's no piece named a above this one"
}

test "a neck is copied with its piece, unless the copy has its own" {
  pieces = read_design("""
    piece a
      neck: 14 cm wide, 2 cm deep
      body: 9 cm long
    piece b, like a
    piece c, like a
      neck: 14 cm wide, 5 cm deep, 0 cm flat
    """).pieces
  expect pieces.map(piece => piece.neck?.line) == [2, 2, 6]
  expect pieces[2].neck == Neck { line: 6, width: 14, depth: 5, flat: 0 }
}

test "mistakes in a neck are named" {
  expect design_verdict("piece a\n neck: 4 cm wide") == "2: a neck needs a width and a depth"
  expect design_verdict("piece a\n neck: 4 cm wide, 2 cm deep, 5 cm flat")
    == "2: the flat part is wider than the neck"
  expect design_verdict("piece a" + "\n neck: 4 cm wide, 2 cm deep".repeat(2))
    == "3: the neck is given twice"
}
