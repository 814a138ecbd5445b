// What it means for the rows of a piece to be those that were planned. Only claims use this module.
// A Fabric's own claims say that each row's stitches are those of its layout.
import ./chart { written_rows }
import ./design { Neck, Section }
import ./fabric { Row }
import ./gauge { PerCm, millionths }
import ./motif { Motif }
import ./panel { columns_of }
import ./widths { Width }

// Whether an edge that has moved by `offset` after `done` rows is within half a stitch of the
// straight line to `outward` after `total` rows.
spec fn is_on_line(offset: Int, done: Int, outward: Int, total: Int) -> Bool {
  2 * (offset * total - outward * done).abs() <= total
}

// In the middle of a pair of rows, an edge may be a row ahead of the line or a row behind it.
pub spec fn keeps_to_slope(offset: Int, done: Int, outward: Int, total: Int) -> Bool {
  is_on_line(offset, done, outward, total)
    or (done % 2 == 1
      and (is_on_line(offset, done + 1, outward, total)
        or is_on_line(offset, done - 1, outward, total)))
}

// Whether the row at `at` starts on the very columns that the row below left, works each chart's
// next row, and leaves both edges on the slope. After a pair of rows they've moved alike, so what
// was in the middle still is. Before the first, `motif_done` rows of the section's motif were
// worked, and `panel_done` of its panel.
spec fn is_worked(
  rows: [Row],
  at: Int,
  section: Section,
  motif_done: Int,
  panel_done: Int,
  outward: Int,
  total: Int,
) -> Bool {
  if at < 0 or at >= rows.size { return false }
  start = rows[0].layout.before.span
  layout = rows[at].layout
  panel: [Motif] = if section.panel is some(named) { named.motifs } else { [] }
  (at == 0 or layout.before == rows[at - 1].layout.after)
    and layout.chart == written_rows(section.motif, motif_done + at, panel, panel_done + at)
    and keeps_to_slope(start.from - layout.after.span.from, at + 1, outward, total)
    and keeps_to_slope(layout.after.span.to - start.to, at + 1, outward, total)
    and (at % 2 == 0 or start.from - layout.after.span.from == layout.after.span.to - start.to)
}

pub spec fn are_worked(
  rows: [Row],
  section: Section,
  motif_done: Int,
  panel_done: Int,
  outward: Int,
  total: Int,
) -> Bool {
  every at in 0..rows.size {
    is_worked(rows, at, section, motif_done, panel_done, outward, total)
  }
}

// Where a section's motif is first worked, after any two rows that change the count.
pub spec fn first_row(section: Int, widths: [Width], row_counts: [Size]) -> Int {
  if section < 0 or section >= widths.size or section > row_counts.size { return 0 }
  row_counts[..section].sum() + if widths[section].is_respaced { 2 } else { 0 }
}

// The row on which a section's motif began, which may be in an earlier section.
pub spec fn motif_start_of(section: Int, widths: [Width], row_counts: [Size]) -> Int {
  if section < 0 or section >= widths.size { return 0 }
  if widths[section].starts_motif() { return first_row(section, widths, row_counts) }
  motif_start_of(section - 1, widths, row_counts)
}

// The row on which the last panel began, as of a section.
pub spec fn panel_start_of(section: Int, widths: [Width], row_counts: [Size]) -> Int {
  if section < 0 or section >= widths.size { return 0 }
  if widths[section].starts_panel() { return first_row(section, widths, row_counts) }
  panel_start_of(section - 1, widths, row_counts)
}

// Whether a section starts and ends on its planned counts, and works its charts in between. A panel
// starts with as many stitches on each side, and a motif with no panel just inside the edge stitch.
// Otherwise they carry on in the columns below.
pub spec fn is_knitted(
  rows: [Row],
  section: Int,
  asked: Section,
  widths: [Width],
  row_counts: [Size],
) -> Bool {
  opaque

  if section < 0 or section >= widths.size or section >= row_counts.size { return false }
  width = widths[section]
  first = first_row(section, widths, row_counts)
  end = row_counts[..section].sum() + row_counts[section]
  if first < 0 or first >= end or end > rows.size { return false }
  start = rows[first].layout.before
  is_in_place = if asked.panel is some(panel) and width.starts_panel() {
    -start.span.from == start.span.to - columns_of(panel.motifs)
  } else if asked.panel is none and width.starts_motif() {
    start.span.from == -1
  } else {
    first >= 1 and start == rows[first - 1].layout.after
  }

  is_in_place
    and start.span.size() == width.start + 2
    and rows[end - 1].layout.after.span.size() == width.start + 2 * width.outward + 2
    and are_worked(
      rows[first..end],
      asked,
      first - motif_start_of(section, widths, row_counts),
      first - panel_start_of(section, widths, row_counts),
      width.outward,
      end - first,
    )
}

// Whether the piece is worked as two shoulders from the row at index `from` to its top.
pub spec fn is_open_from(from: Int, rows: [Row]) -> Bool {
  every at, row in rows {
    if at >= from { row.layout.after.opening is not none }
  }
}

// The even number of rows that's nearest to the neck's depth, or the larger of two that are as
// near.
pub spec fn nearest_depth(neck: Neck, per_cm: PerCm) -> Int {
  (neck.depth.units * per_cm.units + millionths) / (2 * millionths) * 2
}

// Rounding and seams together take at most two rows from a neck.
pub spec fn is_deep_enough(rows: [Row], neck: Neck, per_cm: PerCm) -> Bool {
  from = rows.size - (nearest_depth(neck, per_cm) - 2)
  from >= 0 and is_open_from(from, rows)
}
