// A panel is one or more motifs that stand side by side in the middle of a piece, in the order of a
// right-side row. The section's own motif is the ground on both sides of it.
import ./motif { Motif }

// Its name is the names of its motifs, with spaces between them.
pub data Panel { name: Text, motifs: List<Motif> } where motifs.size >= 1

// Each motif stands in a panel as one repeat, and then its extra stitches.
pub fn Panel.width(self) -> Int {
  claim result == columns_of(@motifs)

  @motifs.sum(motif => motif.width() + motif.plus)
}

pub spec fn columns_of(motifs: [Motif]) -> Int {
  motifs.sum(motif => motif.rows[0].width() + motif.plus)
}
