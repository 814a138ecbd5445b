import ./design { Neck, Stretch, Work }
import ./read_design { read_design }
import ./testing/helpers { design_verdict }

const sized = "sizes 2y, 4y 6y\npiece a\n b: 4 cm long, 30/33,5/36 cm wide"

test "a measurement is the same for all sizes, or has a value for each" {
  section = read_design(sized, "4y").pieces[0].sections[0]
  expect section.width == 33.5 and section.work == :knit(Stretch { length: 4 })
  expect design_verdict("{sized}, to 1/2 cm wide", "2y")
    == "3: 1/2 has 2 measurements, but the design lists 3 sizes"
}

test "sizes may be listed with commas and no spaces" {
  design = read_design("sizes 104,110,116\npiece a\n b: 4 cm long, 30/33/36 cm wide", "110")
  expect design.pieces[0].sections[0].width == 33
}

test "each size gets its own measurement, however the list is spaced" {
  names = each("S M L", "2y 4y 6y", "2 4 6", "98/104 110/116 122/128").words().list()
  gaps = [" ", "\t", ",", ", ", " ,", " , "]
  list = "{names[0]}{each(gaps)}{names[1]}{each(gaps)}{names[2]}{each("", ",")}"
  widths: List<Cm> = [30, 33, 36]
  for at, name in names {
    design = read_design("sizes {list}\npiece a\n b: 4 cm long, 30/33/36 cm wide", name)
    expect design.pieces[0].sections[0].width == widths[at]
  }
}

// Every part that takes a measurement, with a ? in its place.
const measured_parts: List<Text> = [
  "b: ? cm long",
  "b: 4 cm long, ? cm wide",
  "b: 4 cm long, to ? cm wide",
  "b: bind off ? cm",
  "neck: ? cm wide, 4 cm deep",
  "neck: 4 cm wide, ? cm deep",
  "neck: 1000 cm wide, 4 cm deep, ? cm flat",
]

fn measured(sizes: Str, part: Str, amount: Str) -> Text {
  "{sizes}\npiece a\n first: 4 cm long\n {part.replace("?", amount)}"
}

fn measurements(source: Str, size: Str?) -> (List<(Cm?, Work)>, Neck?) {
  piece = read_design(source, size).pieces[0]
  (piece.sections.map(section => (section.width, section.work)), piece.neck)
}

type Whole = Int where 1 <= it <= 999

test "a comma is a decimal point, unless it could stand between two sizes" (
  whole: Whole,
  after: Whole,
) {
  part = each(measured_parts)
  (sizes, size) =
    each<(Str, Str?)>(("", none), ("sizes S", "S"), ("sizes S,L", "L"), ("sizes S M L", "S"))
  source = measured(sizes, part, "{whole},{after}")
  if sizes.contains("L") and after >= 10 {
    message = design_verdict(source, size)
    expect message.starts_with("4: ")
    expect message.contains(" {whole}/{after} ") and message.contains(" {whole}.{after} ")
  } else {
    expect measurements(source, size)
      == measurements(measured(sizes, part, "{whole}.{after}"), size)
  }
}

test "a comma is always a decimal point where there's a / too" (whole: Whole, after: Whole) {
  part = each(measured_parts)
  expect measurements(measured("sizes S L", part, "1,25/{whole},{after}"), "L")
    == measurements(measured("sizes L", part, "{whole}.{after}"), "L")
}

test "three sizes with commas between them aren't offered as a decimal" {
  expect design_verdict(measured("sizes S M L", "b: ? cm long", "8,9,10"), "S")
    == "4: 8,9,10 is unclear. Write 8/9/10 for one per size"
}

test "a size has to be chosen from the design's list" {
  expect design_verdict(sized) == "1: choose one of these with --size: 2y, 4y, 6y"
  expect design_verdict(sized, "8y") == "1: choose one of these with --size: 2y, 4y, 6y"
  expect design_verdict("piece a\n b: 4 cm long", "8y")
    == "1: the design lists no sizes, so leave out --size"
  expect design_verdict("{sized}\nsizes S", "S") == "4: the sizes are already listed"
  expect design_verdict("sizes S S", "S") == "1: a size is listed twice"
}
