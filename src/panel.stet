// A panel is one or more motifs that stand side by side in the middle of a piece, in the order of a
// right-side row. The section's own motif is the ground on both sides of it. The panel's first
// column is number 0, so it stays in its place wherever the edges are.
import ./chart {
  Written, charted_after_panel, charted_before_panel, charted_in_panel, charted_within, columns_in,
  lifts_a_strand, loops_made, loops_used, written_rows,
}
import ./motif { Increases, Motif, MotifRow }
import ./stitch { Stitch, made_by, used_by }

// Its name is the names of its motifs, with spaces between them.
pub data Panel { name: Text, motifs: List<Motif> } where motifs.size >= 1

// Each motif stands in a panel as one repeat, and then its extra stitches.
pub fn Panel.width(self) -> Int {
  claim result == columns_of(@motifs)

  @motifs.sum(motif => motif.width() + motif.plus)
}

pub spec fn columns_of(motifs: [Motif]) -> Int {
  motifs.sum(motif => motif.rows[0].width() + motif.plus)
}

// The rows of its tallest chart.
pub fn Panel.height(self) -> Size {
  @motifs.map(motif => motif.height()).max() else panic("a panel has a motif")
}

// The charts that a row works, and how many rows of them are done. `panel` is empty if there's
// none.
pub data Charts {
  ground: read Motif,
  ground_done: Size = 0,
  panel: [Motif] = [],
  panel_done: Size = 0,
}

pub spec fn Charts.written(self) -> Written {
  written_rows(@ground, @ground_done, @panel, @panel_done)
}

// Stitches as seen from the right side. With no panel, they're all in `before`.
pub data Parts { before: List<Stitch>, panel: List<Stitch> = [], after: List<Stitch> = [] }

pub fn Parts.joined(self) -> List<Stitch> { @before + @panel + @after }

// The stitches for the columns from `from` up to `to`.
pub fn Charts.across(self, from: Int, to: Int, increases: Increases) -> Parts {
  require from <= to
  claim result.before == charted_before_panel(@written(), from, to, increases)
  claim result.panel == charted_in_panel(@written().panel, from, to, increases)
  claim result.after == charted_after_panel(@written(), from, to, increases)
  claim used_by(result.joined()) == to - from and made_by(result.joined()) == to - from
  claim not (increases.first and lifts_a_strand(result.joined().first()))
  claim not (increases.last and lifts_a_strand(result.joined().last()))

  ground = @ground.row(@ground_done)
  if @panel.is_empty() { return Parts { before: ground.across(from, to, increases) } }

  var in_panel = List<Stitch>(), start = 0
  for at, motif in @panel {
    invariant start == columns_in(@written().panel[..at]) and start >= 0
    invariant in_panel == charted_in_panel(@written().panel[..at], from, to, increases)
    invariant fills(in_panel, 0, start, from, to, increases)

    end = start + motif.width() + motif.plus
    in_panel += within(motif.row(@panel_done), start, start, end, from, to, increases)
    start = end
  }

  // The ground is counted outward, so its extra stitches come just before the panel.
  Parts {
    before: within(ground, -@ground.plus, from, 0, from, to, increases),
    panel: in_panel,
    after: within(ground, start, start, to, from, to, increases),
  }
}

// Whether the stitches use and make just the columns from `start` up to `end` that lie between the
// edges, and leave an edge's increase its strand.
spec fn fills(
  stitches: [Stitch],
  start: Int,
  end: Int,
  from: Int,
  to: Int,
  increases: Increases,
) -> Bool {
  columns = min(end, to) - max(start, from)
  if columns <= 0 { return stitches.size == 0 }
  loops_used(stitches) == columns
    and loops_made(stitches) == columns
    and not (increases.first and start <= from and lifts_a_strand(stitches.first()))
    and not (increases.last and to <= end and lifts_a_strand(stitches.last()))
}

// One chart's part of the columns from `from` up to `to`. It has those from `start` up to `end`,
// and a repeat of it begins at `origin`.
fn within(
  row: MotifRow,
  origin: Int,
  start: Int,
  end: Int,
  from: Int,
  to: Int,
  increases: Increases,
) -> List<Stitch> {
  claim result == charted_within(row.written, origin, start, end, from, to, increases)
  claim fills(result, start, end, from, to, increases)

  first = max(start, from)
  last = min(end, to)
  if first >= last { return [] }
  row.across(first - origin, last - origin, Increases {
    first: increases.first and first == from,
    last: increases.last and last == to,
  })
}
