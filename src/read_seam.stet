// Reads a seam, such as `sew back hem..body to front hem..body`.
import ./design { Piece, Seam, SewnEdge, bind_off_rows }
import ./gauge { Number, number_text }
import ./source { Line }

// `rest` is the words after "sew".
pub fn read_seam(line: Line, rest: [Text], pieces: [Piece]) -> Seam {
  [one_piece, one_part, "to", other_piece, other_part] =
    rest else fail line.problem(`expected something like "sew back hem..body to front hem..body"`)

  one = read_edge(line, one_piece, one_part, pieces)
  other = read_edge(line, other_piece, other_part, pieces)
  one_length = asked_length(one, pieces)
  other_length = asked_length(other, pieces)
  if one_length != other_length {
    fail line.problem(
      "these edges have to be equally long, but {one_piece} {one_part} is {one_length} and {other_piece} {other_part} is {other_length}"
    )
  }

  Seam { line: line.number, one, other }
}

fn read_edge(line: Line, name: Str, part: Str, pieces: [Piece]) -> SewnEdge {
  piece = pieces.find_where(each => each.name == name)
    else fail line.problem("there's no piece named {name}")
  (lowest, highest) = part.cut_text("..")
  from = find_section(line, pieces[piece], lowest)
  last = find_section(line, pieces[piece], highest else lowest)
  if last < from { fail line.problem("name the lower section first in {part}") }
  SewnEdge { piece, from, to: last + 1 }
}

fn find_section(line: Line, piece: Piece, name: Str) -> Size {
  piece.sections.find_where(section => section.name == name)
    else fail line.problem("{piece.name} has no section named \"{name}\"")
}

// Binding off takes two rows in any yarn, so it's counted apart from the centimeters.
fn asked_length(edge: SewnEdge, pieces: [Piece]) -> Text {
  var length: Number = 0, rows = 0
  for section in pieces[edge.piece].sections[edge.from..edge.to] {
    match section.work {
      :knit(stretch) => length += stretch.length
      :bind_off(_) => rows += bind_off_rows
    }
  }

  if rows == 0 { "{number_text(length)} cm" } else { "{number_text(length)} cm plus {rows} rows" }
}
