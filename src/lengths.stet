// Chooses how many rows each section has. It's always an even number, so that every section starts
// on the right side.
import ./design { Design, Section, SewnEdge, bind_off_rows }
import ./gauge { Counts, PerCm, ideal, millionths }
import ./seams { settle }
import ./seams/join { Join, Run }
import ./seams/wish { Wish }
import ./widths { Width }

// A knit row changes the count, and a purl row gets back to the right side.
const respacing_rows = 2

// The plain rows that come before a section's motif starts.
pub fn lead_rows(width: Width) -> Size {
  if width.is_respaced { respacing_rows } else { 0 }
}

// The rows of a section's tallest chart, whether that's its own motif or one in its panel.
spec fn tallest_chart(section: Section) -> Int {
  claim result >= 1

  panel = section.panel else return section.motif.rows.size
  max(section.motif.rows.size, panel.motifs.map(motif => motif.rows.size).max() else 0)
}

// After any rows that change the count, a section has pairs of rows, and whole repeats if it asks.
spec fn is_fit_length(rows: Int, section: Section, width: Width) -> Bool {
  :knit(stretch) = section.work else return rows == 2
  in_motif = rows - if width.is_respaced { 2 } else { 0 }
  in_motif >= 2
    and in_motif % 2 == 0
    and (not stretch.has_whole_repeats or in_motif % tallest_chart(section) == 0)
}

// Whether no other fit length is nearer to `asked`, which is in millionths of a row. Of two that
// are as near, it's the longer.
spec fn is_nearest_length(rows: Int, asked: Int, section: Section, width: Width) -> Bool {
  is_fit_length(rows, section, width) and every other: Int {
    if is_fit_length(other, section, width) {
      (rows * millionths - asked).abs() < (other * millionths - asked).abs()
        or ((rows * millionths - asked).abs() == (other * millionths - asked).abs()
          and other <= rows)
    }
  }
}

// Whatever it's sewn to, a section is within a quarter of the length that was asked for, or within
// two rows of its nearest count.
spec fn is_near_length(rows: Int, section: Section, width: Width, per_cm: PerCm) -> Bool {
  :knit(stretch) = section.work else return true
  asked = stretch.length.units * per_cm.units
  4 * (rows * millionths - asked).abs() <= asked
    or any nearest in rows - 2..=rows + 2 { is_nearest_length(nearest, asked, section, width) }
}

pub spec fn are_fit_lengths(
  row_counts: [Size],
  sections: [Section],
  widths: [Width],
  per_cm: PerCm,
) -> Bool {
  row_counts.size == sections.size
    and widths.size >= sections.size
    and every at, section in sections {
      is_fit_length(row_counts[at], section, widths[at])
        and is_near_length(row_counts[at], section, widths[at], per_cm)
    }
}

pub spec fn rows_of(edge: SewnEdge, lengths: [List<Size>]) -> Int {
  row_counts = lengths.get(edge.piece) else return 0
  (row_counts.slice(edge.from, edge.to) else []).sum()
}

// `widths` and the result have a list for each piece, with an item for each of its sections.
pub fn plan_lengths(design: Design, widths: [List<Width>], per_cm: PerCm) -> List<List<Size>> {
  require design.seams.all(
    seam => seam.one.lies_in(design.pieces) and seam.other.lies_in(design.pieces)
  )
  require widths.size == design.pieces.size
  claim if succeeds {
    every seam in design.seams { rows_of(seam.one, result) == rows_of(seam.other, result) }
  }

  claim if succeeds {
    result.size == design.pieces.size and every at, piece in design.pieces {
      are_fit_lengths(result[at], piece.sections, widths[at], per_cm)
    }
  }

  var wishes = List<Wish>(), starts = List<Size>()
  for index, piece in design.pieces {
    invariant starts.size == index
    invariant every earlier in 0..index {
      are_wished(design.pieces[earlier].sections, widths[earlier], per_cm, wishes, starts[earlier])
    }

    starts.push(wishes.size)
    for at, section in piece.sections { wishes.push(wish_for(section, widths[index][at], per_cm)) }
  }

  joins = design.seams.map(seam => Join {
    line: seam.line,
    one: run_along(seam.one, starts),
    other: run_along(seam.other, starts),
  })

  rows = settle(wishes, joins)
  lengths = List.filled_by(
    starts.size,
    index => copy rows[starts[index]..][..design.pieces[index].sections.size],
  )

  prove every index, piece in design.pieces {
    every at, section in piece.sections {
      is_fit_length(lengths[index][at], section, widths[index][at])
        and is_near_length(lengths[index][at], section, widths[index][at], per_cm)
    }
  } by {
    a_met_wish_fits(
      wishes[starts[index] + at],
      lengths[index][at],
      section,
      widths[index][at],
      per_cm,
    )
  }

  lengths
}

fn run_along(edge: SewnEdge, starts: [Size]) -> Run {
  Run { from: starts[edge.piece] + edge.from, to: starts[edge.piece] + edge.to }
}

fn wish_for(section: Section, width: Width, per_cm: PerCm) -> Wish {
  claim is_wish_for(result, section, width, per_cm)

  :knit(stretch) = section.work
    else return Wish { counts: Counts { least: bind_off_rows, step: 2 }, target: none }
  height = if stretch.has_whole_repeats {
    max(section.motif.height(), section.panel?.height() else 1)
  } else {
    1
  }

  step = if height % 2 == 0 { height } else { 2 * height }
  Wish {
    counts: Counts { least: lead_rows(width) + step, step },
    target: ideal(stretch.length, per_cm),
    has_whole_repeats: stretch.has_whole_repeats,
  }
}

spec fn is_wish_for(wish: Wish, section: Section, width: Width, per_cm: PerCm) -> Bool {
  is_fit_length(wish.counts.least, section, width) and match section.work {
    :knit(stretch) => wish.target == ideal(stretch.length, per_cm)
      and every rows: Int { wish.counts.has(rows) == is_fit_length(rows, section, width) }
    :bind_off(_) => wish.target is none
  }
}

// Whether the wishes from index `start` on are those of these sections.
spec fn are_wished(
  sections: [Section],
  widths: [Width],
  per_cm: PerCm,
  wishes: [Wish],
  start: Int,
) -> Bool {
  start >= 0
    and start + sections.size <= wishes.size
    and sections.size <= widths.size
    and every at, section in sections {
      is_wish_for(wishes[start + at], section, widths[at], per_cm)
    }
}

proof fn a_met_wish_fits(wish: Wish, rows: Int, section: Section, width: Width, per_cm: PerCm) {
  require is_wish_for(wish, section, width, per_cm), wish.is_met_by(rows)
  claim is_fit_length(rows, section, width) and is_near_length(rows, section, width, per_cm)
}
