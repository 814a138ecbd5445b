// Chooses how many rows each section has. It's always an even number, so that every section starts
// on the right side.
import ./design { Section }
import ./gauge { Counts, PerCm, ideal }
import ./widths { Width }

// The plain rows that change the count before a section's motif starts.
pub fn lead_rows(width: Width) -> Size {
  if width.is_respaced { 2 } else { 0 }
}

pub fn rows_for(section: Section, width: Width, per_cm: PerCm) -> Size {
  :knit(stretch) = section.work else return 2
  height = if stretch.has_whole_repeats { section.motif.height() } else { 1 }
  step = if height % 2 == 0 { height } else { 2 * height }
  Counts { least: lead_rows(width) + step, step }.nearest(ideal(stretch.length, per_cm))
}
