// Chooses the stitch counts of a piece. A width is what shows between the seams, so the two edge
// stitches come on top of it.
import ./design { Piece, Section }
import ./gauge { Cm, Counts, PerCm, ideal }
import ./motif { Motif }
import ./row { can_respace }

pub const edge_stitches = 2

// The stitches of a section, not counting the edge stitches.
pub data Width {
  start: Size,
  outward: Int,  // how far each edge moves over the section
  asked_start: Cm,
  asked_end: Cm,
  starts_motif: Bool,  // the motif begins afresh, at its first row and its first column
  is_respaced: Bool,   // two plain rows come first, to change the count to `start`
}

pub fn Width.end(self) -> Int { @start + 2 * @outward }

// The counts that suit a motif, which are whole repeats and its extra stitches.
pub fn suiting(motif: Motif) -> Counts {
  Counts { least: motif.width() + motif.plus, step: motif.width() }
}

pub fn plan_widths(piece: Piece, per_cm: PerCm) -> List<Width> {
  claim if succeeds { result.size == piece.sections.size }

  var widths = List<Width>()
  for at, section in piece.sections {
    start = if at == 0 {
      cast_on(section, per_cm)
    } else {
      carry_on(section, widths[at - 1], piece.sections[at - 1].motif, per_cm)
    }

    widths.push(with_shaping(section, start, per_cm))
  }

  widths
}

fn straight(count: Size, asked: Cm, starts_motif: Bool, is_respaced: Bool) -> Width {
  Width {
    start: count,
    outward: 0,
    asked_start: asked,
    asked_end: asked,
    starts_motif,
    is_respaced,
  }
}

fn cast_on(section: Section, per_cm: PerCm) -> Width {
  asked =
    section.width else fail section.problem(`a first section needs a width, such as "30 cm wide"`)
  count = suiting(section.motif).nearest(ideal(asked, per_cm))
  straight(count, asked, starts_motif: true, is_respaced: false)
}

// A section takes over the stitches below it, unless it has a new width or a motif that they don't
// suit.
fn carry_on(section: Section, below: Width, motif_below: Motif, per_cm: PerCm) -> Width {
  asked = section.width else below.asked_end
  is_new_motif = section.motif.name != motif_below.name
  counts = suiting(section.motif)
  live = below.end()
  keeps_count = asked == below.asked_end and (not is_new_motif or counts.has(live))
  count = if keeps_count { live } else { counts.nearest(ideal(asked, per_cm)) }
  if not can_respace(live + edge_stitches, count + edge_stitches) {
    fail section.problem(
      "one row can't go from {live + edge_stitches} to {count + edge_stitches} stitches. It can at most double or halve the width"
    )
  }

  straight(count, asked, starts_motif: is_new_motif or count != live, is_respaced: count != live)
}

// Both edges move alike, so the motif stays centered and a shaped width needn't be whole repeats.
fn with_shaping(section: Section, width: Width, per_cm: PerCm) -> Width {
  match section.work {
    :knit(stretch) => {
      asked_end = stretch.end_width else return width
      end = Counts { least: width.start % 2, step: 2 }.nearest(ideal(asked_end, per_cm))
      outward = (end - width.start) / 2

      // Rounding the start to suit the motif may have overshot the end. A piece that's meant to
      // narrow mustn't widen because of that.
      is_as_meant = outward.sign() == (asked_end - width.asked_start).units.sign()
      Width { ..width, asked_end, outward: if is_as_meant { outward } else { 0 } }
    }
    :bind_off(amount) => {
      count = Counts { least: 1, step: 1 }.nearest(ideal(amount, per_cm))
      if Cm.of(width.asked_start - amount * 2) is some(asked_end) and 2 * count <= width.start {
        return Width { ..width, asked_end, outward: -count }
      }

      fail section.problem("the piece is too narrow here to bind off that much at each edge")
    }
  }
}
