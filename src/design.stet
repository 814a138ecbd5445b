// A garment as its designer describes it, in centimeters. It doesn't depend on the yarn.
import ./gauge { Cm }
import ./motif { Motif }
import ./panel { Panel }
import ./source { Problem }

pub data Design {
  title: Text? = none,
  size: Text? = none,
  pieces: List<Piece> = [],
  seams: List<Seam> = [],
}

pub data Piece {
  line: Int,
  name: Text,
  copies: Size = 1,
  sections: List<Section> = [],
  neck: Neck? = none,
}

// An opening that's `width` across at the top of a piece, and `flat` across at its own bottom.
pub data Neck { line: Int, width: Cm, depth: Cm, flat: Cm? = none }

pub fn Neck.problem(self, message: Str) -> Problem { Problem { line: @line, message } }

// A band across a piece. Without a `width`, it starts as wide as the section below it ended.
pub data Section {
  line: Int,
  name: Text,
  motif: Motif,
  panel: Panel? = none,
  width: Cm? = none,
  work: Work,
  stripes: List<Stripe> = [],  // those that start here. With none, any from below carry on
}

pub fn Section.problem(self, message: Str) -> Problem { Problem { line: @line, message } }

pub fn Section.panel_motifs(self) -> [Motif] {
  if @panel is some(panel) { panel.motifs } else { [] }
}

pub type Work =
  | knit(Stretch)
  | bind_off(Cm)  // at each edge

// Stitches can only be bound off where a row starts, so it takes a row for each edge.
pub const bind_off_rows = 2

pub data Stretch { length: Cm, end_width: Cm? = none, has_whole_repeats: Bool = false }

pub const max_stripe_rows = 10_000

pub type StripeRows = Int where 1 <= it <= max_stripe_rows
pub data Stripe { color: Text, rows: StripeRows }

// Two edges that are sewn together row for row.
pub data Seam { line: Int, one: SewnEdge, other: SewnEdge }

// The side of a piece, along its sections from index `from` up to `to`.
pub data SewnEdge { piece: Size, from: Size, to: Size } where from < to

pub fn SewnEdge.lies_in(self, pieces: [Piece]) -> Bool {
  @piece < pieces.size and @to <= pieces[@piece].sections.size
}
