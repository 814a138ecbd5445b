// Plans the opening for a neck, which is centered and reaches the top of its piece.
import ./as_planned { first_row, nearest_depth }
import ./design { Neck, Piece, Section }
import ./gauge { Counts, Gauge, Number, ideal, measure }
import ./lengths { are_fit_lengths, lead_rows }
import ./row { Span }
import ./shaping { Slope }
import ./source { Problem }
import ./widths { Changes, Width, join_up }

// The opening starts after `rows_below` rows, and widens from `bottom` stitches to `top`.
pub data Neckline { asked: Neck, rows_below: Size, rows: Size, bottom: Size, top: Size }

// Whether the opening starts above all the rows that change the count.
pub spec fn Neckline.is_above_respacing(self, widths: [Width], row_counts: [Size]) -> Bool {
  every at, width in widths {
    if width.is_respaced { first_row(at, widths, row_counts) <= @rows_below }
  }
}

// A neck that's any shallower may not go over a head.
const max_rows_lost = 2

// The first pair of rows opens the flat bottom, and the sides slope in those that are left.
const bottom_rows = 2

pub fn plan_neck(
  asked: Neck,
  piece: Piece,
  widths: [Width],
  row_counts: [Size],
  gauge: Gauge,
) -> Neckline {
  proved require join_up(widths, piece.sections)
  proved require are_fit_lengths(row_counts, piece.sections, widths, gauge.rows)
  claim if succeeds { result.is_above_respacing(widths, row_counts) }
  claim if succeeds {
    result.rows_below + nearest_depth(asked, gauge.rows) - 2 <= row_counts.sum()
  }

  // A count can't be changed evenly across two shoulders, so the neck lies within the last motif.
  first =
    widths.find_last_where(width => width.starts_motif()) else panic("casting on starts a motif")
  room = row_counts[first..].sum() - lead_rows(widths[first])

  // Any earlier change of count lies wholly below the last motif.
  prove every at in 0..first {
    first_row(at, widths, row_counts) <= row_counts[..first].sum()
  }

  asked_room = piece.sections[first..].sum(section => if section.work is :knit(stretch) {
    Number(stretch.length)
  } else {
    0
  })

  wanted = Counts { least: 2, step: 2 }.nearest(ideal(asked.depth, gauge.rows))
  if wanted > room and asked.depth > asked_room {
    fail Problem {
      line: asked.line,
      message: "the neck of {piece.name} {cant_reach_below(first, piece.sections[first], widths[first].changes)}",
    }
  }

  // It was asked to fit, so any excess is from rounding or a seam.
  rows = min(wanted, room)
  if wanted - rows > max_rows_lost {
    depth = measure(room, gauge.rows).text().without_trailing_zeros()
    fail Problem {
      line: asked.line,
      message: "the neck of {piece.name} needs {wanted} rows at this gauge, but it {cant_reach_below(first, piece.sections[first], widths[first].changes)}. That leaves {room} rows, so {depth} cm deep would fit",
    }
  }

  centered = Counts { least: widths[first].start % 2, step: 2 }
  top = centered.nearest(ideal(asked.width, gauge.stitches))
  flat = if asked.flat is some(width) {
    ideal(width, gauge.stitches)
  } else {
    ideal(asked.width, gauge.stitches) / 2
  }

  bottom = if rows == bottom_rows { top } else { centered.nearest(flat) }
  Neckline { asked, rows_below: row_counts.sum() - rows, rows, bottom, top }
}

// Says what stops a neck at the bottom of the section at index `at`.
fn cant_reach_below(at: Size, section: Section, changes: Changes) -> Text {
  start = "can't reach below {section.name}, where its last"
  if at == 0 or not changes.begins_or_ends_panel() { return "{start} motif or width begins" }

  panel = if changes.panel == :ends { "panel ends" } else { "panel begins" }
  if changes.is_new_motif or changes.is_new_width {
    "{start} motif or width begins and its last {panel}"
  } else {
    "{start} {panel}"
  }
}

// The opening after `rows_done` rows of the piece, in the middle of `span`. It's none below the
// neck.
pub fn Neckline.opening(self, span: Span, rows_done: Size) -> Span? {
  if rows_done <= @rows_below { return none }
  from = span.from + (span.size() - @bottom) / 2
  sloped = rows_done - @rows_below - bottom_rows
  if sloped <= 0 { return Span { from, to: from + @bottom } }

  // The opening starts at the last edge of one shoulder, and ends at the first edge of the other.
  slope = Slope.gentlest((@bottom - @top) / 2, (@rows - bottom_rows) / 2)
  Span {
    from: from + slope.offset(:last, sloped),
    to: from + @bottom - slope.offset(:first, sloped),
  }
}
