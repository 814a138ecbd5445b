// Turns a design and a gauge into every row of every piece.
import ./design { Design, Piece, Section, SewnEdge }
import ./fabric { Fabric, Live }
import ./gauge { Gauge }
import ./lengths { lead_rows, plan_lengths }
import ./motif { Motif, stockinette }
import ./neckline { Neckline, plan_neck }
import ./row { Span }
import ./shaping { Slope }
import ./source { Problem }
import ./widths { Width, edge_stitches, plan_widths }

// `widths` and `row_counts` have an item for each of the piece's sections.
pub data Knitted { widths: List<Width>, row_counts: List<Size>, neck: Neckline?, fabric: Fabric }

// The result has an item for each of the design's pieces.
pub fn compile(design: Design, gauge: Gauge) -> List<Knitted> {
  claim if succeeds {
    every seam in design.seams {
      rows_along(seam.one, result) == rows_along(seam.other, result)
    }
  }

  claim if succeeds {
    every piece in result { piece.fabric.rows.size == piece.row_counts.sum() }
  }

  widths = design.pieces.map(piece => plan_widths(piece, gauge.stitches))
  lengths = plan_lengths(design, widths, gauge.rows)
  var pieces = List<Knitted>()
  for at, piece in design.pieces {
    neck = piece.neck.map(asked => plan_neck(asked, piece, widths[at], lengths[at], gauge))
    fabric = knit_piece(piece, widths[at], lengths[at], neck)
    pieces.push(Knitted { widths: widths[at], row_counts: lengths[at], neck, fabric })
  }

  for seam in design.seams {
    if rows_along(seam.one, pieces) != rows_along(seam.other, pieces) {
      panic("the lengths were planned so that every seam is even")
    }
  }

  pieces
}

pub fn rows_along(edge: SewnEdge, pieces: [Knitted]) -> Int {
  pieces[edge.piece].row_counts[edge.from..edge.to].sum()
}

fn knit_piece(piece: Piece, widths: [Width], row_counts: [Size], neck: Neckline?) -> Fabric {
  require widths.size == piece.sections.size, row_counts.size == piece.sections.size
  claim if succeeds { result.rows.size == row_counts.sum() }

  var fabric = Fabric.new(Span.for_motif(widths[0].start + edge_stitches)), motif_start = 0
  for at, section in piece.sections {
    // Each section gets exactly its planned rows, which is what makes the seams even in the fabric.
    invariant fabric.rows.size == row_counts[..at].sum()

    width = widths[at]
    if width.is_respaced {
      fabric.respace(Span.for_motif(width.start + edge_stitches))
      fabric.work(fabric.live, stockinette().row(0))
    }

    if width.starts_motif {
      fabric.start_motif()
      motif_start = fabric.rows.size
    }

    rows = row_counts[at] - lead_rows(width)
    knit_section(edit fabric, section.motif, motif_start, slope_of(section, width, rows), neck)
  }

  fabric
}

fn slope_of(section: Section, width: Width, rows: Size) -> Slope {
  require rows % 2 == 0
  claim 2 * result.pairs == rows

  match section.work {
    :knit(_) => Slope.gentlest(width.outward, rows / 2)
    :bind_off(_) => Slope { outward: width.outward, pairs: rows / 2, pace: :steps }
  }
}

// `motif_start` is the row on which the motif began, which may be in an earlier section.
fn knit_section(
  edit fabric: Fabric,
  motif: Motif,
  motif_start: Int,
  slope: Slope,
  neck: Neckline?,
) {
  claim if succeeds { fabric.rows.size == old fabric.rows.size + 2 * slope.pairs }

  start = fabric.live.span
  for done in 0..2 * slope.pairs {
    invariant fabric.rows.size == old fabric.rows.size + done

    var next = Live {
      span: Span {
        from: start.from - slope.offset(:first, done + 1),
        to: start.to + slope.offset(:last, done + 1),
      },
    }

    if neck is some(neckline) {
      next.opening = neckline.opening(start, fabric.rows.size + 1)
      if not fabric.live.can_become(next) {
        fail Problem {
          line: neckline.asked.line,
          message: "the neck is too wide at this gauge. It leaves a shoulder fewer than 2 stitches in row {fabric.rows.size + 1}",
        }
      }
    }

    fabric.work(next, motif.row(fabric.rows.size - motif_start))
  }
}
