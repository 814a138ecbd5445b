// Turns a design and a gauge into every row of every piece.
import ./as_planned {
  are_worked, first_row, is_deep_enough, is_knitted, is_open_from, keeps_to_slope, motif_start_of,
  panel_start_of,
}
import ./design { Design, Piece, Section, SewnEdge }
import ./fabric { Fabric, Live }
import ./gauge { Gauge }
import ./lengths { are_fit_lengths, lead_rows, plan_lengths, rows_of }
import ./motif { stockinette }
import ./neckline { Neckline, plan_neck }
import ./panel { Charts }
import ./row { Span, edge_stitches }
import ./shaping { Slope }
import ./widths { Width, are_as_asked, join_up, leaves_equal_sides, plan_widths }

// `widths` and `row_counts` have an item for each of the piece's sections.
pub data Knitted { widths: List<Width>, row_counts: List<Size>, neck: Neckline?, fabric: Fabric }

spec fn Knitted.is_true_to(self, piece: Piece, gauge: Gauge) -> Bool {
  are_fit_lengths(@row_counts, piece.sections, @widths, gauge.rows)
    and join_up(@widths, piece.sections)
    and are_as_asked(@widths, piece.sections, gauge.stitches)
    and (piece.neck is not some(neck) or is_deep_enough(@fabric.rows, neck, gauge.rows))
    and every at, section in piece.sections {
      is_knitted(@fabric.rows, at, section, @widths, @row_counts)
    }
}

spec fn edge_rows(edge: SewnEdge, pieces: [Knitted]) -> Int {
  rows_of(edge, pieces.map(piece => piece.row_counts))
}

// The result has an item for each of the design's pieces.
pub fn compile(design: Design, gauge: Gauge) -> List<Knitted> {
  claim if succeeds {
    every seam in design.seams { edge_rows(seam.one, result) == edge_rows(seam.other, result) }
  }

  claim if succeeds {
    every piece in result { piece.fabric.rows.size == piece.row_counts.sum() }
  }

  // Every section has the counts that suit it, and its rows keep to its motif and its slope. Any
  // neck is deep enough.
  claim if succeeds {
    result.size == design.pieces.size
      and every at, piece in result { piece.is_true_to(design.pieces[at], gauge) }
  }

  widths = design.pieces.map(piece => plan_widths(piece, gauge.stitches))
  lengths = plan_lengths(design, widths, gauge.rows)
  var pieces = List<Knitted>()
  for at, piece in design.pieces {
    invariant every index, done in pieces {
      index < lengths.size and done.row_counts == lengths[index]
    }

    invariant pieces.size == at
      and every index, done in pieces { done.is_true_to(design.pieces[index], gauge) }

    neck = piece.neck.map(asked => plan_neck(asked, piece, widths[at], lengths[at], gauge))
    fabric = knit_piece(piece, widths[at], lengths[at], neck)
    pieces.push(Knitted { widths: widths[at], row_counts: lengths[at], neck, fabric })
  }

  prove pieces.map(piece => piece.row_counts) == lengths
  pieces
}

pub fn rows_along(edge: SewnEdge, pieces: [Knitted]) -> Int {
  claim result == edge_rows(edge, pieces)

  pieces[edge.piece].row_counts[edge.from..edge.to].sum()
}

fn knit_piece(piece: Piece, widths: [Width], row_counts: [Size], neck: Neckline?) -> Fabric {
  require widths.size == piece.sections.size, row_counts.size == piece.sections.size
  proved require join_up(widths, piece.sections)
  proved require every at, width in widths {
    if width.starts_panel() and piece.sections[at].panel is some(panel) {
      leaves_equal_sides(width.start, panel)
    }
  }

  proved require if neck is some(neckline) { neckline.is_above_respacing(widths, row_counts) }

  claim if succeeds { result.rows.size == row_counts.sum() }
  claim if succeeds and neck is some(neckline) { is_open_from(neckline.rows_below, result.rows) }
  claim if succeeds {
    every at, section in piece.sections { is_knitted(result.rows, at, section, widths, row_counts) }
  }

  var fabric = Fabric.new(Span.for_motif(widths[0].start + edge_stitches))
  var motif_start = 0, panel_start = 0
  for at, section in piece.sections {
    // Each section gets exactly its planned rows, which is what makes the seams even in the fabric.
    invariant fabric.rows.size == row_counts[..at].sum()

    // Once a neck has opened it stays open, since no change of count comes after it.
    invariant if neck is some(neckline) { is_open_from(neckline.rows_below, fabric.rows) }
    invariant every index in 0..at {
      is_knitted(fabric.rows, index, piece.sections[index], widths, row_counts)
    }

    invariant if at == 0 {
      fabric.live.span.size() == widths[0].start + 2
    } else {
      fabric.rows.size >= 1
        and fabric.live == fabric.rows[fabric.rows.size - 1].layout.after
        and fabric.live.span.size() == widths[at - 1].start + 2 * widths[at - 1].outward + 2
        and motif_start == motif_start_of(at - 1, widths, row_counts)
        and panel_start == panel_start_of(at - 1, widths, row_counts)
    }

    width = widths[at]
    if width.is_respaced {
      fabric.respace(Span.for_motif(width.start + edge_stitches))
      fabric.work(fabric.live, Charts { ground: stockinette() })
    }

    // A ground is placed by its panel, so a new one leaves the columns as they are.
    if section.panel is some(panel) {
      if width.starts_panel() {
        fabric.renumber(Span.for_panel(fabric.live.size(), panel.width()))
      }
    } else if width.starts_motif() {
      fabric.renumber(Span.for_motif(fabric.live.size()))
    }

    if width.starts_motif() { motif_start = fabric.rows.size }
    if width.starts_panel() { panel_start = fabric.rows.size }

    rows = row_counts[at] - lead_rows(width)
    prove motif_start == motif_start_of(at, widths, row_counts)
    prove panel_start == panel_start_of(at, widths, row_counts)
    knit_section(
      edit fabric,
      section,
      motif_start,
      panel_start,
      slope_of(section, width, rows),
      neck,
    )
  }

  fabric
}

fn slope_of(section: Section, width: Width, rows: Size) -> Slope {
  require rows % 2 == 0
  claim 2 * result.pairs == rows and result.outward == width.outward and result.is_fast_enough()

  match section.work {
    :knit(_) => Slope.gentlest(width.outward, rows / 2)
    :bind_off(_) => Slope { outward: width.outward, pairs: rows / 2, pace: :steps }
  }
}

// The section's motif began on row `motif_start`, and any panel on `panel_start`. Either may be in
// an earlier section.
fn knit_section(
  edit fabric: Fabric,
  section: Section,
  motif_start: Int,
  panel_start: Int,
  slope: Slope,
  neck: Neckline?,
) {
  claim if succeeds { fabric.rows.size == old fabric.rows.size + 2 * slope.pairs }
  claim if succeeds { (old fabric.rows).is_prefix_of(fabric.rows) }
  claim if succeeds {
    fabric.rows[old fabric.rows.size].layout.before == old fabric.live
      and fabric.live == fabric.rows[fabric.rows.size - 1].layout.after
      and fabric.live.span.size() == (old fabric.live).span.size() + 2 * slope.outward
  }

  claim if succeeds {
    are_worked(
      fabric.rows[old fabric.rows.size..],
      section,
      old fabric.rows.size - motif_start,
      old fabric.rows.size - panel_start,
      slope.outward,
      2 * slope.pairs,
    )
  }

  claim if succeeds
      and neck is some(neckline)
      and is_open_from(neckline.rows_below, old fabric.rows) {
    is_open_from(neckline.rows_below, fabric.rows)
  }

  start = fabric.live.span
  spec below = fabric.rows.size
  for done in 0..2 * slope.pairs {
    invariant fabric.rows.size == old fabric.rows.size + done
    invariant if done == 0 {
      fabric.live == old fabric.live
    } else {
      fabric.rows[below].layout.before == old fabric.live
        and fabric.live == fabric.rows[below + done - 1].layout.after
    }

    var next = Live {
      span: Span {
        from: start.from - slope.offset(:first, done + 1),
        to: start.to + slope.offset(:last, done + 1),
      },
    }

    if neck is some(neckline) {
      next.opening = neckline.opening(start, fabric.rows.size + 1)
      if not fabric.live.can_become(next) {
        fail neckline.asked.problem(
          "the neck is too wide at this gauge. It leaves a shoulder fewer than 2 stitches in row {fabric.rows.size + 1}"
        )
      }
    }

    prove keeps_to_slope(start.from - next.span.from, done + 1, slope.outward, 2 * slope.pairs)
    prove keeps_to_slope(next.span.to - start.to, done + 1, slope.outward, 2 * slope.pairs)
    charts = Charts {
      ground: section.motif,
      ground_done: fabric.rows.size - motif_start,
      panel: section.panel_motifs(),
      panel_done: fabric.rows.size - panel_start,
    }

    fabric.work(next, charts)
  }
}
