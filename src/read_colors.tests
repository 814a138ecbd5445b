import ./read_design { read_design }
import ./testing/helpers { design_verdict }

test "a section has the color or the stripes that it gives" {
  sections = read_design("""
    piece back
      hem: color blå, 4 cm long
      body: 9 cm long, stripes cm 1 no.5 10000 cm 3
      yoke: 2 cm long
      band: 2 cm long, color #fff
    """).pieces[0].sections
  expect sections.map(section => section.stripes.map(stripe => "{stripe.color} {stripe.rows}"))
    == [["blå 1"], ["cm 1", "no.5 10000", "cm 3"], [], ["#fff 1"]]
}

test "mistakes in a color are named" {
  section = "piece a\n b: 4 cm long"
  expect design_verdict(
    "{section}, {each("color", "color light blue", "color cm wide", "color # fff")}"
  ) == `2: expected one word for the color, as in "color navy"`
  expect design_verdict(
    "{section}, {each("color 4ply", "stripes 4ply 2 a 2", "stripes a 2 4ply 2")}"
  ) == `2: expected a color, which can't begin with a digit, but found "4ply"`
  parts = ["color navy", "stripes navy 4 white 2"]
  expect design_verdict("{section}, {each(parts)}, {each(parts)}") == "2: the color is given twice"
  expect design_verdict("{section}\n c: bind off 1 cm, {each(parts)}")
    .starts_with(`3: can't read "bind off 1 cm"`)
}

test "a # that begins a word in the middle of a line is no comment" {
  expect design_verdict("piece a\n b: 4 cm long, color drops #7, to 20 cm wide")
    == `2: expected one word for the color, as in "color navy"`
  expect design_verdict("motif rib\n k2 p2 #rib").starts_with(`2: "#rib" isn't a stitch`)
}

test "mistakes in stripes are named" {
  stripes = "sizes S L\npiece a\n b: 4 cm long, stripes"
  expect design_verdict("{stripes} {each("", "navy 4")}", "S")
    .starts_with("3: stripes need two or more")
  expect design_verdict("{stripes} navy 4 white 2 red", "S")
    == "3: the stripe of red needs its number of rows"
  rows = each("0", "10001", "-1", "+4", "1.5", "10,000", "4/6", "red", "99999999999999999999")
  expect design_verdict("{stripes} navy 4 white {rows}", "S")
    == "3: expected a whole number of rows from 1 to 10000, but found \"{rows}\""
}
