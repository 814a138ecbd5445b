// What it means for the rows of a piece to be those that were planned. Only claims use this module.
// A Fabric's own claims say that each row's stitches are those of its layout.
import ./fabric { Row }
import ./motif { Motif }
import ./widths { Width }

// Whether an edge that has moved by `offset` after `done` rows is within half a stitch of the
// straight line to `outward` after `total` rows.
spec fn is_on_line(offset: Int, done: Int, outward: Int, total: Int) -> Bool {
  2 * (offset * total - outward * done).abs() <= total
}

// In the middle of a pair of rows, an edge may be a row ahead of the line or a row behind it.
pub spec fn keeps_to_slope(offset: Int, done: Int, outward: Int, total: Int) -> Bool {
  is_on_line(offset, done, outward, total)
    or (done % 2 == 1
      and (is_on_line(offset, done + 1, outward, total)
        or is_on_line(offset, done - 1, outward, total)))
}

// Whether the row at `at` starts on the very columns that the row below left, works the motif's
// next row, and leaves both edges on the slope. `rows_done` rows of the motif came before the
// first.
spec fn is_worked(
  rows: [Row],
  at: Int,
  motif: Motif,
  rows_done: Int,
  outward: Int,
  total: Int,
) -> Bool {
  if at < 0 or at >= rows.size { return false }
  start = rows[0].layout.before.span
  layout = rows[at].layout
  (at == 0 or layout.before == rows[at - 1].layout.after)
    and layout.chart == motif.rows[(rows_done + at).floor_mod(motif.rows.size)].written
    and keeps_to_slope(start.from - layout.after.span.from, at + 1, outward, total)
    and keeps_to_slope(layout.after.span.to - start.to, at + 1, outward, total)
}

pub spec fn are_worked(
  rows: [Row],
  motif: Motif,
  rows_done: Int,
  outward: Int,
  total: Int,
) -> Bool {
  every at in 0..rows.size { is_worked(rows, at, motif, rows_done, outward, total) }
}

// Where a section's motif is first worked, after any two rows that change the count.
pub spec fn first_row(section: Int, widths: [Width], row_counts: [Size]) -> Int {
  if section < 0 or section >= widths.size or section > row_counts.size { return 0 }
  row_counts[..section].sum() + if widths[section].is_respaced { 2 } else { 0 }
}

// The row on which a section's motif began, which may be in an earlier section.
pub spec fn motif_start_of(section: Int, widths: [Width], row_counts: [Size]) -> Int {
  if section < 0 or section >= widths.size { return 0 }
  if widths[section].starts_motif { return first_row(section, widths, row_counts) }
  motif_start_of(section - 1, widths, row_counts)
}

// Whether a section starts and ends on its planned counts, and works its motif in between. A new
// motif starts just inside the edge stitch, and any other carries on in the columns below it.
pub spec fn is_knitted(
  rows: [Row],
  section: Int,
  motif: Motif,
  widths: [Width],
  row_counts: [Size],
) -> Bool {
  opaque

  if section < 0 or section >= widths.size or section >= row_counts.size { return false }
  width = widths[section]
  first = first_row(section, widths, row_counts)
  end = row_counts[..section].sum() + row_counts[section]
  if first < 0 or first >= end or end > rows.size { return false }
  start = rows[first].layout.before
  is_in_place = if width.starts_motif {
    start.span.from == -1
  } else {
    first >= 1 and start == rows[first - 1].layout.after
  }

  is_in_place
    and start.span.size() == width.start + 2
    and rows[end - 1].layout.after.span.size() == width.start + 2 * width.outward + 2
    and are_worked(
      rows[first..end],
      motif,
      first - motif_start_of(section, widths, row_counts),
      width.outward,
      end - first,
    )
}
