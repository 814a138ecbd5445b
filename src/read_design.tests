import ./design { Seam, SewnEdge }
import ./testing/helpers { design_verdict }

test "a piece is read section by section, and a motif carries on upward" {
  design = read_design("""
    title Blå tröja
    piece ärm, make 2
      cuff: 4,5 cm long, 14 cm wide, in rib, whole repeats
      arm: 20 cm long, to 24.5 cm wide
      underarm: bind off 1.5 cm
    motif rib
      k2 p2
    """)
  expect design.title == "Blå tröja"
  [piece] = design.pieces else panic("there's one piece")
  expect (piece.name, piece.copies) == ("ärm", 2)
  expect piece.sections.map(section => section.motif.name) == ["rib", "rib", "rib"]
  expect piece.sections.map(section => section.width) == [14, none, none]
  expect piece.sections.map(section => section.work) == [
    :knit(Stretch { length: 4.5, has_whole_repeats: true }),
    :knit(Stretch { length: 20, end_width: 24.5 }),
    :bind_off(1.5),
  ]
}

test "mistakes in the headings are named" {
  expect design_verdict("") == "1: the design has no pieces"
  expect design_verdict("hem: 4 cm long").starts_with("1: expected title, ")
  expect design_verdict("title A\ntitle B") == "2: there's already a title"
  expect design_verdict("title") == `1: expected more after "title"`
  expect design_verdict("title A\n B").starts_with("2: only the rows of a motif")
  expect design_verdict("motif a\n k\nmotif a\n p") == "3: there's already a motif named a"
  expect design_verdict("piece a") == "1: this piece needs sections, indented below it"
  expect design_verdict("piece a b") == `1: expected "piece" and a name of one word`
  expect design_verdict("piece a, make 0").starts_with(`1: can't read "make 0"`)
  expect design_verdict("piece a\n b: 1 cm long\npiece a\n b: 1 cm long")
    == "3: there's already a piece named a"
}

test "mistakes in a section are named" {
  expect design_verdict("piece a\n 4 cm long")
    .starts_with("2: expected a name of one word and a colon")
  expect design_verdict("piece a\n b: 4 in long").starts_with(`2: can't read "4 in long"`)
  expect design_verdict("piece a\n b: 4 cm wide").starts_with("2: this section needs a length")
  expect design_verdict("piece a\n b: 4 cm long, 5 cm long") == "2: the length is given twice"
  expect design_verdict("piece a\n b: 4 cm long, in lace") == "2: there's no motif named lace"
  expect design_verdict("piece a\n b: 0 cm long") == "2: 0 cm is too little to knit"
  expect design_verdict("piece a\n b: {each("-1", "1001", "1.2345", "x")} cm long")
    .starts_with("2: expected 0 to 1000 cm")
  expect design_verdict("piece a\n b: 1 cm long\n b: 1 cm long")
    == "3: a already has a section named b"
}

test "a panel carries on upward, until another is named or it's ended" {
  pieces = read_design("""
    piece back
      hem: 4 cm long, no panel
      body: 9 cm long, panel rope stockinette rope
      underarm: bind off 2 cm
    piece front, like back
      chest: 2 cm long, in rope
      yoke: 2 cm long, panel rope
      band: 2 cm long, no panel
      top: 2 cm long
    motif rope
      k4
    """).pieces
  names = pieces[1].sections.map(
    section => section.panel.map(panel => panel.motifs.map(motif => motif.name).join(" "))
  )
  three = "rope stockinette rope"
  expect names == [none, three, three, three, "rope", none, none]
}

test "mistakes in a panel are named" {
  section = "piece a\n b: 4 cm long"
  expect design_verdict("{section}, panel stockinette rope") == "2: there's no motif named rope"
  expect design_verdict("{section}, panel").starts_with("2: a panel needs its motifs")
  parts = ["panel stockinette", "no panel"]
  expect design_verdict("{section}, {each(parts)}, {each(parts)}") == "2: the panel is given twice"
}

test "a section has the color or the stripes that it gives" {
  sections = read_design("""
    piece back
      hem: color blå, 4 cm long
      body: 9 cm long, stripes cm 1 no.5 10000 cm 3
      yoke: 2 cm long
      band: 2 cm long, color #fff
    """).pieces[0].sections
  expect sections.map(section => section.stripes.map(stripe => "{stripe.color} {stripe.rows}"))
    == [["blå 1"], ["cm 1", "no.5 10000", "cm 3"], [], ["#fff 1"]]
}

test "mistakes in a color are named" {
  section = "piece a\n b: 4 cm long"
  expect design_verdict(
    "{section}, {each("color", "color light blue", "color cm wide", "color # fff")}"
  ) == `2: expected one word for the color, as in "color navy"`
  expect design_verdict(
    "{section}, {each("color 4ply", "stripes 4ply 2 a 2", "stripes a 2 4ply 2")}"
  ) == `2: expected a color, which can't begin with a digit, but found "4ply"`
  parts = ["color navy", "stripes navy 4 white 2"]
  expect design_verdict("{section}, {each(parts)}, {each(parts)}") == "2: the color is given twice"
  expect design_verdict("{section}\n c: bind off 1 cm, {each(parts)}")
    .starts_with(`3: can't read "bind off 1 cm"`)
}

test "a # that begins a word in the middle of a line is no comment" {
  expect design_verdict("piece a\n b: 4 cm long, color drops #7, to 20 cm wide")
    == `2: expected one word for the color, as in "color navy"`
  expect design_verdict("motif rib\n k2 p2 #rib").starts_with(`2: "#rib" isn't a stitch`)
}

test "mistakes in stripes are named" {
  stripes = "sizes S L\npiece a\n b: 4 cm long, stripes"
  expect design_verdict("{stripes} {each("", "navy 4")}", "S")
    .starts_with("3: stripes need two or more")
  expect design_verdict("{stripes} navy 4 white 2 red", "S")
    == "3: the stripe of red needs its number of rows"
  rows = each("0", "10001", "-1", "+4", "1.5", "10,000", "4/6", "red", "99999999999999999999")
  expect design_verdict("{stripes} navy 4 white {rows}", "S")
    == "3: expected a whole number of rows from 1 to 10000, but found \"{rows}\""
}

const two_pieces = """
  piece back
    hem: 4 cm long
    body: 20 cm long
    underarm: bind off 2 cm
  piece front
    body: 24 cm long

  """

test "a seam joins runs of sections that are equally long" {
  expect read_design("sew back hem..body to front body\n{two_pieces}").seams == [
    Seam {
      line: 1,
      one: SewnEdge { piece: 0, from: 0, to: 2 },
      other: SewnEdge { piece: 1, from: 0, to: 1 },
    },
  ]
  expect design_verdict("{two_pieces}sew back hem..underarm to front body")
    == "7: these edges have to be equally long, but back hem..underarm is 24 cm plus 2 rows and front body is 24 cm"
  expect design_verdict("{two_pieces}sew back body to front body")
    .ends_with("20 cm and front body is 24 cm")
}

test "mistakes in a seam are named" {
  expect design_verdict("{two_pieces}sew back to front").starts_with("7: expected something like")
  expect design_verdict("{two_pieces}sew side a to front body") == "7: there's no piece named side"
  expect design_verdict("{two_pieces}sew back hem to front hem")
    == `7: front has no section named "hem"`
  expect design_verdict("{two_pieces}sew back body..hem to front body")
    == "7: name the lower section first in body..hem"
}

test "a piece can start as a copy of another" {
  pieces = read_design("{two_pieces}piece long, like back\n top: 1 cm long").pieces
  expect pieces[2].sections.map(section => section.name) == ["hem", "body", "underarm", "top"]
  expect design_verdict("piece a, like a") == "1: there's no piece named a above this one"
}

test "a neck is copied with its piece, unless the copy has its own" {
  pieces = read_design("""
    piece a
      neck: 14 cm wide, 2 cm deep
      body: 9 cm long
    piece b, like a
    piece c, like a
      neck: 14 cm wide, 5 cm deep, 0 cm flat
    """).pieces
  expect pieces.map(piece => piece.neck?.line) == [2, 2, 6]
  expect pieces[2].neck == Neck { line: 6, width: 14, depth: 5, flat: 0 }
}

test "mistakes in a neck are named" {
  expect design_verdict("piece a\n neck: 4 cm wide") == "2: a neck needs a width and a depth"
  expect design_verdict("piece a\n neck: 4 cm wide, 2 cm deep, 5 cm flat")
    == "2: the flat part is wider than the neck"
  expect design_verdict("piece a" + "\n neck: 4 cm wide, 2 cm deep".repeat(2))
    == "3: the neck is given twice"
}
