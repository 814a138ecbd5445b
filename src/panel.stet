// A panel is one or more motifs that stand side by side in the middle of a piece, in the order of a
// right-side row. The section's own motif is the ground on both sides of it.
import ./motif { Motif }

pub data Panel { motifs: List<Motif> } where motifs.size >= 1
