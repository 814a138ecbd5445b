// Chooses how many rows each section has. It's always an even number, so that every section starts
// on the right side.
import ./design { Design, Section, SewnEdge }
import ./gauge { Counts, PerCm, ideal }
import ./seams { Join, Run, Wish, settle }
import ./widths { Width }

// The plain rows that change the count before a section's motif starts.
pub fn lead_rows(width: Width) -> Size {
  if width.is_respaced { 2 } else { 0 }
}

// `widths` and the result have a list for each piece, with an item for each of its sections.
pub fn plan_lengths(design: Design, widths: [List<Width>], per_cm: PerCm) -> List<List<Size>> {
  var wishes = List<Wish>(), starts = List<Size>()
  for index, piece in design.pieces {
    starts.push(wishes.size)
    for at, section in piece.sections { wishes.push(wish_for(section, widths[index][at], per_cm)) }
  }

  joins = design.seams.map(seam => Join {
    line: seam.line,
    one: run_along(seam.one, starts),
    other: run_along(seam.other, starts),
  })

  rows = settle(wishes, joins)
  List.filled_by(
    starts.size,
    index => copy rows[starts[index]..][..design.pieces[index].sections.size],
  )
}

fn run_along(edge: SewnEdge, starts: [Size]) -> Run {
  Run { from: starts[edge.piece] + edge.from, to: starts[edge.piece] + edge.to }
}

fn wish_for(section: Section, width: Width, per_cm: PerCm) -> Wish {
  :knit(stretch) = section.work
    else return Wish { counts: Counts { least: 2, step: 2 }, target: none }
  height = if stretch.has_whole_repeats { section.motif.height() } else { 1 }
  step = if height % 2 == 0 { height } else { 2 * height }
  Wish {
    counts: Counts { least: lead_rows(width) + step, step },
    target: ideal(stretch.length, per_cm),
  }
}
