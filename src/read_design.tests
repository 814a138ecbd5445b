import ./design { Stretch }
import ./testing/helpers { design_verdict }

test "a piece is read section by section, and a motif carries on upward" {
  design = read_design("""
    title Blå tröja
    piece ärm, make 2
      cuff: 4,5 cm long, 14 cm wide, in rib, whole repeats
      arm: 20 cm long, to 24.5 cm wide
      underarm: bind off 1.5 cm
    motif rib
      k2 p2
    """)
  expect design.title == "Blå tröja"
  [piece] = design.pieces else panic("there's one piece")
  expect (piece.name, piece.copies) == ("ärm", 2)
  expect piece.sections.map(section => section.motif.name) == ["rib", "rib", "rib"]
  expect piece.sections.map(section => section.width) == [14, none, none]
  expect piece.sections.map(section => section.work) == [
    :knit(Stretch { length: 4.5, has_whole_repeats: true }),
    :knit(Stretch { length: 20, end_width: 24.5 }),
    :bind_off(1.5),
  ]
}

test "mistakes in the headings are named" {
  expect design_verdict("") == "1: the design has no pieces"
  expect design_verdict("hem: 4 cm long").starts_with("1: expected title, ")
  expect design_verdict("title A\ntitle B") == "2: there's already a title"
  expect design_verdict("title") == `1: expected more after "title"`
  expect design_verdict("title A\n B").starts_with("2: only the rows of a motif")
  expect design_verdict("motif a\n k\nmotif a\n p") == "3: there's already a motif named a"
  expect design_verdict("piece a") == "1: this piece needs sections, indented below it"
  expect design_verdict("piece a b") == `1: expected "piece" and a name of one word`
  expect design_verdict("piece a, make 0").starts_with(`1: can't read "make 0"`)
  expect design_verdict("piece a\n b: 1 cm long\npiece a\n b: 1 cm long")
    == "3: there's already a piece named a"
}
