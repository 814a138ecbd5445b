// Plans the opening for a neck, which is centered and reaches the top of its piece.
import ./as_planned { first_row, nearest_depth }
import ./design { Neck, Piece, Section }
import ./gauge { Counts, Gauge, Number, PerCm, ideal, measure }
import ./lengths { are_fit_lengths, lead_rows }
import ./row { Span }
import ./shaping { Slope }
import ./widths { Changes, Width, join_up }

// The opening starts after `rows_below` rows, and widens from `bottom` stitches to `top`.
pub data Neckline { asked: Neck, rows_below: Size, rows: Size, bottom: Size, top: Size }

// Whether the opening starts above all the rows that change the count.
pub spec fn Neckline.is_above_respacing(self, widths: [Width], row_counts: [Size]) -> Bool {
  every at, width in widths {
    if width.is_respaced { first_row(at, widths, row_counts) <= @rows_below }
  }
}

// The first pair of rows opens the flat bottom, and the sides slope in those that are left.
const bottom_rows = 2

pub fn plan_neck(
  asked: Neck,
  piece: Piece,
  widths: [Width],
  row_counts: [Size],
  gauge: Gauge,
) -> Neckline {
  proved require join_up(widths, piece.sections)
  proved require are_fit_lengths(row_counts, piece.sections, widths, gauge.rows)
  claim if succeeds { result.is_above_respacing(widths, row_counts) }
  claim if succeeds {
    result.rows_below + nearest_depth(asked, gauge.rows) - 2 <= row_counts.sum()
  }

  room = room_for_neck(piece.sections, widths, row_counts)
  rows = room.rows_for(asked, piece.name, gauge.rows)
  (bottom, top) = opening_widths(asked, rows, room.stitches, gauge.stitches)
  Neckline { asked, rows_below: row_counts.sum() - rows, rows, bottom, top }
}

// The top of a piece, which a neck may be cut into. A count can't be changed evenly across two
// shoulders, nor can charts start afresh there, so it lies within the last motif, panel and width.
data Room {
  rows: Int,
  asked_length: Number,  // in cm, before any rounding or seam
  stitches: Size,        // at its bottom
  limit: Text,           // why it reaches no lower, in the words of a refusal
}

fn room_for_neck(sections: [Section], widths: [Width], row_counts: [Size]) -> Room {
  proved require join_up(widths, sections), row_counts.size == widths.size
  proved require every rows in row_counts { rows >= 2 }
  claim every at, width in widths {
    if width.is_respaced {
      first_row(at, widths, row_counts) <= row_counts.sum() - result.rows
    }
  }

  first =
    widths.find_last_where(width => width.starts_motif()) else panic("casting on starts a motif")

  // Any earlier change of count lies wholly below the room.
  prove every at in 0..first {
    first_row(at, widths, row_counts) <= row_counts[..first].sum()
  }

  Room {
    rows: row_counts[first..].sum() - lead_rows(widths[first]),
    asked_length: sections[first..].sum(section => match section.work {
      :knit(stretch) => Number(stretch.length)
      :bind_off(_) => 0
    }),
    stitches: widths[first].start,
    limit: cant_reach_below(first, sections[first], widths[first].changes),
  }
}

// Says what stops a neck at the bottom of the section at index `at`.
fn cant_reach_below(at: Size, section: Section, changes: Changes) -> Text {
  start = "can't reach below {section.name}, where its last"
  if at == 0 or not changes.begins_or_ends_panel() { return "{start} motif or width begins" }

  panel = if changes.panel == :ends { "panel ends" } else { "panel begins" }
  if changes.is_new_motif or changes.is_new_width {
    "{start} motif or width begins and its last {panel}"
  } else {
    "{start} {panel}"
  }
}

// A neck that's any shallower may not go over a head.
const max_rows_lost = 2

// The neck's nearest number of rows, or all that there's room for if that's nearly as many.
fn Room.rows_for(self, neck: Neck, piece_name: Str, per_cm: PerCm) -> Size {
  wanted = Counts { least: 2, step: 2 }.nearest(ideal(neck.depth, per_cm))
  if wanted <= @rows { return wanted }
  if neck.depth > @asked_length { fail neck.problem("the neck of {piece_name} {@limit}") }

  // It was asked to fit, so the excess is from rounding or a seam.
  if wanted - @rows > max_rows_lost {
    depth = measure(@rows, per_cm).text().without_trailing_zeros()
    fail neck.problem(
      "the neck of {piece_name} needs {wanted} rows at this gauge, but it {@limit}. That leaves {@rows} rows, so {depth} cm deep would fit"
    )
  }

  @rows
}

// The stitches across the opening's bottom and its top. Both leave equal shoulders in a piece of
// `stitches`.
fn opening_widths(neck: Neck, rows: Size, stitches: Size, per_cm: PerCm) -> (Size, Size) {
  centered = Counts { least: stitches % 2, step: 2 }
  across = ideal(neck.width, per_cm)
  flat = if neck.flat is some(width) { ideal(width, per_cm) } else { across / 2 }
  top = centered.nearest(across)
  bottom = if rows == bottom_rows { top } else { centered.nearest(flat) }
  (bottom, top)
}

// The opening after `rows_done` rows of the piece, in the middle of `span`. It's none below the
// neck.
pub fn Neckline.opening(self, span: Span, rows_done: Size) -> Span? {
  if rows_done <= @rows_below { return none }
  from = span.from + (span.size() - @bottom) / 2
  sloped = rows_done - @rows_below - bottom_rows
  if sloped <= 0 { return Span { from, to: from + @bottom } }

  // The opening starts at the last edge of one shoulder, and ends at the first edge of the other.
  slope = Slope.gentlest((@bottom - @top) / 2, (@rows - bottom_rows) / 2)
  Span {
    from: from + slope.offset(:last, sloped),
    to: from + @bottom - slope.offset(:first, sloped),
  }
}
