// Lays out the printed pattern: the finished measurements, the rows of each piece, and a key.
import unicode
import unicode/wrapping
import ./colors { RowColor, row_colors }
import ./compile { Knitted, rows_along }
import ./design { Design, Piece, SewnEdge }
import ./fabric { Row }
import ./folding { Passage, fold }
import ./gauge { Gauge, measure, number_text }
import ./lengths { lead_rows }
import ./panel { Panel }
import ./row { edge_stitches }
import ./stitch { Stitch }
import ./widths { Width }
import ./wording { Counting, share_text, sts, times }

const page_width = 80

pub type Style = compact | every_row

pub fn pattern_text(design: Design, gauge: Gauge, pieces: [Knitted], style: Style) -> Text {
  var parts = [opening(design, gauge), measurements(design, gauge, pieces)].list()
  for at, piece in design.pieces { parts.push(instructions(piece, pieces[at], style)) }
  if not design.seams.is_empty() { parts.push(making_up(design, pieces)) }
  parts.push(key(pieces))
  parts.join("\n")
}

fn heading(text: Str) -> Text { "{text}\n{"=".repeat(unicode.display_width(text))}\n" }

// Wraps `text` to the page. Its first line is indented by `first`, and the rest by `later`.
fn paragraph(text: Str, first: Size = 0, later: Size = 0) -> Text {
  var lines = ""
  for at, line in wrapping.at_spaces(
    text,
    F64(page_width - later),
    word => F64(word.char_count()),
  ) {
    lines.add("{" ".repeat(if at == 0 { first } else { later })}{line}\n")
  }

  lines
}

fn opening(design: Design, gauge: Gauge) -> Text {
  title = design.title else "Knitting pattern"
  heading(if design.size is some(size) { "{title}, size {size}" } else { title })
    + "Gauge: {number_text(gauge.stitches)} stitches and {number_text(gauge.rows)} rows per cm.\n"
    + paragraph(
      "Every piece is knitted flat, from the bottom up. The number in square brackets is the stitch count after that line."
    )
}

fn measurements(design: Design, gauge: Gauge, pieces: [Knitted]) -> Text {
  var table_rows: List<List<Text>> = [["", "", "length", "(asked)", "width", "(asked)"]]
  for at, piece in design.pieces { table_rows += measurements_of(piece, pieces[at], gauge) }
  heading("Finished measurements")
    + "In cm, without the stitch at each edge that goes into a seam.\n\n"
    + unicode.format_table(table_rows, [:left, :left, :right, :left, :right, :left])
}

fn measurements_of(piece: Piece, knitted: Knitted, gauge: Gauge) -> List<List<Text>> {
  var table_rows = List<List<Text>>()
  for at, section in piece.sections {
    width = knitted.widths[at]
    var made = "{measure(width.start, gauge.stitches)}", asked = number_text(width.asked_start)
    if width.asked_end != width.asked_start {
      made.add(" to {measure(width.end(), gauge.stitches)}")
      asked.add(" to {number_text(width.asked_end)}")
    }

    table_rows.push([
      if at == 0 { piece.name } else { "" },
      section.name,
      "{measure(knitted.row_counts[at], gauge.rows)}",
      if section.work is :knit(stretch) { "({number_text(stretch.length)})" } else { "" },
      made,
      "({asked})",
    ])
  }

  table_rows.push(["", "in all", "{measure(knitted.fabric.rows.size, gauge.rows)}"])
  if knitted.neck is some(neck) {
    table_rows.push([
      "",
      "neck",
      "{measure(neck.rows, gauge.rows)}",
      "({number_text(neck.asked.depth)})",
      "{measure(neck.top, gauge.stitches)}",
      "({number_text(neck.asked.width)})",
    ])
  }

  table_rows
}

fn instructions(piece: Piece, knitted: Knitted, style: Style) -> Text {
  var text =
    heading(if piece.copies == 1 { piece.name } else { "{piece.name} (make {piece.copies})" })
  colors = row_colors(piece.sections, knitted.row_counts)
  in_color = if colors[0].name is some(name) { " in {name}" } else { "" }
  text.add("Cast on {sts(knitted.fabric.cast_on)}{in_color}.\n")
  var done = 0
  for at, section in piece.sections {
    count = knitted.row_counts[at]
    with_panel = if section.panel is some(panel) { ", with panel {panel.name}" } else { "" }
    text.add("\n{section.name}: {count} rows in {section.motif.name}{with_panel}\n")
    if section.panel is some(panel) and knitted.widths[at].starts_panel() {
      text.add(paragraph(panel_note(panel, knitted.widths[at], done), first: 2, later: 2))
    }

    if knitted.neck is some(neck) and done <= neck.rows_below < done + count {
      text.add(
        paragraph("The neck opens in row {neck.rows_below + 1}. {two_balls}", first: 2, later: 2)
      )
    }

    rows = knitted.fabric.rows[done..done + count]
    for line in row_lines(rows, colors[done..done + count], done + 1, style) {
      text.add(paragraph(line, first: 2, later: 6))
    }

    done += count
  }

  how = if knitted.neck is none { "" } else { ", each shoulder with its own ball" }
  text + "\nBind off all {sts(knitted.fabric.live.size())}{how}.\n"
}

fn panel_note(panel: Panel, width: Width, rows_below: Int) -> Text {
  side = (width.start + edge_stitches - panel.width()) / 2
  "From row {rows_below + lead_rows(width) + 1}, the panel is the middle {sts(panel.width())}, with {side} on each side."
}

const two_balls = `From there, work each shoulder with its own ball. "End" and "last" then refer to the shoulder that you're on.`

fn row_lines(rows: [Row], colors: [RowColor], first_number: Int, style: Style) -> List<Text> {
  passages = match style {
    :compact => fold(rows.map(row => row_text(row, :open)), colors)
    :every_row => rows.map(row => Passage.written(row_text(row, :exact)))
  }

  var lines = List<Text>(), done = 0
  for passage in passages {
    if colors[done].is_change {
      lines.push("Change to {colors[done].name else panic("a piece never loses its color")}.")
    }

    number = first_number + done
    count = passage.row_count()
    done += count
    words = match passage {
      :written(text) => "Row {number} {text}"
      :again(again) => {
        earlier = row_range(first_number + again.from, again.size)
        "Rows {row_range(number, count)}: repeat rows {earlier} {times(again.times)}"
      }
    }

    lines.push("{words}. [{count_text(rows[done - 1])}]")
  }

  lines
}

fn row_range(first: Int, count: Size) -> Text { "{first}-{first + count - 1}" }

// The side is part of the text, so that a row is never folded with one on the other side.
fn row_text(row: Row, counting: Counting) -> Text {
  start = "({row.side.label}): "
  second = row.second else return start + share_text(row.share, counting)

  // Until the shoulders have parted, a knitter can't see where the first one ends.
  if row.opens_neck {
    return "{start}{share_text(row.share, :exact)}. Join a second ball: {share_text(second, counting)}"
  }

  "{start}{share_text(row.share, counting)}. Other ball: {share_text(second, counting)}"
}

fn count_text(row: Row) -> Text {
  if row.second is some(second) {
    "{row.share.made()}+{second.made()}"
  } else {
    "{row.share.made()}"
  }
}

fn making_up(design: Design, pieces: [Knitted]) -> Text {
  var text = heading("Making up")
  for seam in design.seams {
    one = edge_text(seam.one, design, pieces)
    other = edge_text(seam.other, design, pieces)
    edges = if one == other { "the two edges of {one} together" } else { "{one} to {other}" }
    text.add(paragraph("Sew {edges}, {rows_along(seam.one, pieces)} rows each.", later: 4))
  }

  text
}

fn edge_text(edge: SewnEdge, design: Design, pieces: [Knitted]) -> Text {
  below = pieces[edge.piece].row_counts[..edge.from].sum()
  "{design.pieces[edge.piece].name} rows {row_range(below + 1, rows_along(edge, pieces))}"
}

fn key(pieces: [Knitted]) -> Text {
  var used = Set<Stitch>()
  for piece in pieces {
    for row in piece.fabric.rows {
      used.extend(row.share.stitches)
      if row.second is some(second) { used.extend(second.stitches) }
    }
  }

  var text = heading("Key") + key_line("RS, WS", "right side, wrong side")
  for stitch in Stitch.all {
    if used.has(stitch) { text.add(key_line(stitch.name, stitch.meaning)) }
  }

  text
}

fn key_line(term: Str, meaning: Str) -> Text { paragraph("{term}: {meaning}", later: 4) }
