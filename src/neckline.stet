// Plans the opening for a neck, which is centered and reaches the top of its piece.
import ./as_planned { first_row, nearest_depth }
import ./design { Neck, Piece }
import ./gauge { Counts, Gauge, Number, ideal }
import ./lengths { are_fit_lengths, lead_rows }
import ./row { Span }
import ./shaping { Slope }
import ./source { Problem }
import ./widths { Width, join_up }

// The opening starts after `rows_below` rows, and widens from `bottom` stitches to `top`.
pub data Neckline { asked: Neck, rows_below: Size, rows: Size, bottom: Size, top: Size }

// Whether the opening starts above all the rows that change the count.
pub spec fn Neckline.is_above_respacing(self, widths: [Width], row_counts: [Size]) -> Bool {
  every at, width in widths {
    if width.is_respaced { first_row(at, widths, row_counts) <= @rows_below }
  }
}

pub fn plan_neck(
  asked: Neck,
  piece: Piece,
  widths: [Width],
  row_counts: [Size],
  gauge: Gauge,
) -> Neckline {
  proved require join_up(widths, piece.sections)
  proved require are_fit_lengths(row_counts, piece.sections, widths, gauge.rows)
  claim if succeeds { result.is_above_respacing(widths, row_counts) }
  claim if succeeds {
    result.rows_below + nearest_depth(asked, gauge.rows) - 2 <= row_counts.sum()
  }

  // A count can't be changed evenly across two shoulders, so the neck lies within the last motif.
  first =
    widths.find_last_where(width => width.starts_motif) else panic("casting on starts a motif")
  room = row_counts[first..].sum() - lead_rows(widths[first])
  prove row_counts.sum() - room == first_row(first, widths, row_counts)
  prove every at, width in widths {
    if width.is_respaced { at <= first }
  }

  prove every at in 0..first {
    first_row(at, widths, row_counts) <= row_counts[..first].sum()
  } by {
    prove row_counts[at] >= lead_rows(widths[at])
    prove row_counts[..at + 1].sum() <= row_counts[..first].sum()
  }

  asked_room = piece.sections[first..].sum(section => if section.work is :knit(stretch) {
    Number(stretch.length)
  } else {
    0
  })

  wanted = Counts { least: 2, step: 2 }.nearest(ideal(asked.depth, gauge.rows))
  if wanted > room and asked.depth > asked_room {
    fail Problem {
      line: asked.line,
      message: "the neck of {piece.name} can't reach below {piece.sections[first].name}, where its last motif or width begins",
    }
  }

  rows = min(wanted, room)  // It was asked to fit, so any excess is only from rounding.
  centered = Counts { least: widths[first].start % 2, step: 2 }
  top = centered.nearest(ideal(asked.width, gauge.stitches))
  flat = if asked.flat is some(width) {
    ideal(width, gauge.stitches)
  } else {
    ideal(asked.width, gauge.stitches) / 2
  }

  // The first two rows bind off the bottom, and the sides slope in those that are left.
  bottom = if rows == 2 { top } else { centered.nearest(flat) }
  Neckline { asked, rows_below: row_counts.sum() - rows, rows, bottom, top }
}

// The opening after `rows_done` rows of the piece, in the middle of `span`. It's none below the
// neck.
pub fn Neckline.opening(self, span: Span, rows_done: Size) -> Span? {
  if rows_done <= @rows_below { return none }
  from = span.from + (span.size() - @bottom) / 2
  sloped = rows_done - @rows_below - 2
  if sloped <= 0 { return Span { from, to: from + @bottom } }

  // The opening starts at the last edge of one shoulder, and ends at the first edge of the other.
  slope = Slope.gentlest((@bottom - @top) / 2, @rows / 2 - 1)
  Span {
    from: from + slope.offset(:last, sloped),
    to: from + @bottom - slope.offset(:first, sloped),
  }
}
