import ./read_design { read_design }

// Each section is its number of rows and any other parts. The result has each row's color, which is
// a capital where it changes, or a dot if there's none.
fn colored(sections: [(Size, Str)]) -> Text {
  var source = "piece a\n"
  for at, section in sections { source.add(" s{at}: 1 cm long{section.1}\n") }
  row_colors(read_design(source).pieces[0].sections, sections.map(section => section.0))
    .map(color => {
      name = color.name else "."
      if color.is_change { name.upper_ascii() } else { name }
    })
    .join("")
}

test "stripes are worked over and over, and carry on through sections" {
  expect colored([(4, ", stripes n 3 w 2"), (2, ""), (6, "")]) == "nnnWwNnnWwNn"
  expect colored([(4, ", stripes n 1 w 10000"), (2, "")]) == "nWwwww"
}

test "stripes start afresh where they're given, even if they're the same" {
  expect colored([(4, ", stripes n 3 w 2"), (6, ", stripes n 3 w 2")]) == "nnnWNnnWwN"
}

test "only a different color is a change" {
  expect colored([(8, ", stripes r 2 g 1 r 2"), (2, ", color g"), (2, "")]) == "rrGRrrrGgggg"
  expect colored([(4, ", stripes n 1 n 2")]) == "nnnn"
}

test "rows below the first color have none" {
  expect colored([(2, ""), (2, ""), (2, ", color n")]) == "....Nn"
}
