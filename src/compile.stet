// Turns a design and a gauge into every row of every piece.
import ./design { Design, Piece, Section, SewnEdge }
import ./fabric { Fabric }
import ./gauge { Gauge }
import ./lengths { lead_rows, plan_lengths }
import ./motif { stockinette }
import ./row { Span }
import ./shaping { Slope }
import ./widths { Width, edge_stitches, plan_widths }

// `widths` and `row_counts` have an item for each of the piece's sections.
pub data Knitted { widths: List<Width>, row_counts: List<Size>, fabric: Fabric }

// The result has an item for each of the design's pieces.
pub fn compile(design: Design, gauge: Gauge) -> List<Knitted> {
  claim if succeeds {
    every seam in design.seams {
      rows_along(seam.one, result) == rows_along(seam.other, result)
    }
  }

  claim if succeeds {
    every piece in result { piece.fabric.rows.size == piece.row_counts.sum() }
  }

  widths = design.pieces.map(piece => plan_widths(piece, gauge.stitches))
  lengths = plan_lengths(design, widths, gauge.rows)
  var pieces = List<Knitted>()
  for at, piece in design.pieces {
    fabric = knit_piece(piece, widths[at], lengths[at])
    pieces.push(Knitted { widths: widths[at], row_counts: lengths[at], fabric })
  }

  for seam in design.seams {
    if rows_along(seam.one, pieces) != rows_along(seam.other, pieces) {
      panic("the lengths were planned so that every seam is even")
    }
  }

  pieces
}

pub fn rows_along(edge: SewnEdge, pieces: [Knitted]) -> Int {
  pieces[edge.piece].row_counts[edge.from..edge.to].sum()
}

fn knit_piece(piece: Piece, widths: [Width], row_counts: [Size]) -> Fabric {
  require widths.size == piece.sections.size, row_counts.size == piece.sections.size
  claim result.rows.size == row_counts.sum()

  var fabric = Fabric.new(Span.for_motif(widths[0].start + edge_stitches)), motif_start = 0
  for at, section in piece.sections {
    invariant fabric.rows.size == row_counts[..at].sum()

    width = widths[at]
    if width.is_respaced {
      fabric.respace(Span.for_motif(width.start + edge_stitches))
      fabric.work(fabric.live, stockinette().row(0))
    }

    if width.starts_motif {
      fabric.start_motif()
      motif_start = fabric.rows.size
    }

    knit_section(
      edit fabric,
      section,
      width.outward,
      row_counts[at] - lead_rows(width),
      motif_start,
    )
  }

  fabric
}

// `motif_start` is the row on which the motif began, which may be in an earlier section.
fn knit_section(edit fabric: Fabric, section: Section, outward: Int, rows: Size, motif_start: Int) {
  require rows % 2 == 0
  claim fabric.rows.size == old fabric.rows.size + rows

  slope = match section.work {
    :knit(_) => Slope.gentlest(outward, rows / 2)
    :bind_off(_) => Slope { outward, pairs: rows / 2, pace: :steps }
  }

  start = fabric.live
  for done in 0..rows {
    invariant fabric.rows.size == old fabric.rows.size + done

    next = Span {
      from: start.from - slope.offset(:first, done + 1),
      to: start.to + slope.offset(:last, done + 1),
    }

    fabric.work(next, section.motif.row(fabric.rows.size - motif_start))
  }
}
