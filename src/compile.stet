// Turns a design and a gauge into every row of every piece.
import ./design { Design, Piece, Section }
import ./fabric { Fabric }
import ./gauge { Gauge }
import ./lengths { lead_rows, rows_for }
import ./motif { stockinette }
import ./row { Span }
import ./shaping { Slope }
import ./widths { Width, edge_stitches, plan_widths }

// `widths` and `row_counts` have an item for each of the piece's sections.
pub data Knitted { widths: List<Width>, row_counts: List<Size>, fabric: Fabric }

// The result has an item for each of the design's pieces.
pub fn compile(design: Design, gauge: Gauge) -> List<Knitted> {
  design.pieces.map(piece => {
    widths = plan_widths(piece, gauge.stitches)
    row_counts =
      List.filled_by(widths.size, at => rows_for(piece.sections[at], widths[at], gauge.rows))
    Knitted { fabric: knit_piece(piece, widths, row_counts), widths, row_counts }
  })
}

fn knit_piece(piece: Piece, widths: [Width], row_counts: [Size]) -> Fabric {
  require widths.size == piece.sections.size, row_counts.size == piece.sections.size
  claim result.rows.size == row_counts.sum()

  var fabric = Fabric.new(Span.for_motif(widths[0].start + edge_stitches)), motif_start = 0
  for at, section in piece.sections {
    invariant fabric.rows.size == row_counts[..at].sum()

    width = widths[at]
    if width.is_respaced {
      fabric.respace(Span.for_motif(width.start + edge_stitches))
      fabric.work(fabric.live, stockinette().row(0))
    }

    if width.starts_motif {
      fabric.start_motif()
      motif_start = fabric.rows.size
    }

    knit_section(
      edit fabric,
      section,
      width.outward,
      row_counts[at] - lead_rows(width),
      motif_start,
    )
  }

  fabric
}

// `motif_start` is the row on which the motif began, which may be in an earlier section.
fn knit_section(edit fabric: Fabric, section: Section, outward: Int, rows: Size, motif_start: Int) {
  require rows % 2 == 0
  claim fabric.rows.size == old fabric.rows.size + rows

  slope = match section.work {
    :knit(_) => Slope.gentlest(outward, rows / 2)
    :bind_off(_) => Slope { outward, pairs: rows / 2, pace: :steps }
  }

  start = fabric.live
  for done in 0..rows {
    invariant fabric.rows.size == old fabric.rows.size + done

    next = Span {
      from: start.from - slope.offset(:first, done + 1),
      to: start.to + slope.offset(:last, done + 1),
    }

    fabric.work(next, section.motif.row(fabric.rows.size - motif_start))
  }
}
