// Small helpers that the tests of several modules share.
import ../compile { Knitted, compile }
import ../gauge { Gauge, Number, PerCm }
import ../motif { Motif, MotifRow }
import ../read_design { read_design }
import ../source { Problem }
import ../stitch { Stitch }

// Motifs to put before a design.
pub const rope = "motif rope, plus 2\n p2 k4\n p2 k4\n p2 c4f\n p2 k4\n p2 k4\n p2 k4\n"
pub const rib = "motif rib, plus 2\n k2 p2\n"
pub const moss = "motif moss, plus 1\n k1 p1\n p1 k1\n"

// Returns "accepted", or the refusal's line and message, as in "2: a ( is never closed".
pub fn verdict<T>(attempt: fn() -> T fails Problem) -> Text {
  _ = attempt() catch problem { return "{problem.line}: {problem.message}" }
  "accepted"
}

pub fn design_verdict(source: Str, size: Str? = none) -> Text {
  verdict(() => read_design(source, size))
}

// Compiles at 1 stitch and 2 rows per cm.
pub fn pieces_of(source: Str) -> List<Knitted> {
  compile(read_design(source), Gauge { stitches: 1, rows: 2 })
}

// These are all the reasons that README.md and NOTES.md give for refusing a piece for its shape.
pub const shape_refusals: List<Text> = [
  "at most double or halve",
  "too narrow here",
  "the neck is too wide",
  "can't reach below",
]

// The gauge of a square swatch that's `cm` across. Tests draw its counts, which are whole numbers.
pub fn swatch_gauge(cm: Int, stitches: Int, rows: Int) -> Gauge {
  require 1000 % cm == 0  // so that the gauge is exact

  Gauge {
    stitches: PerCm(Number.units(stitches * 1000 / cm)),
    rows: PerCm(Number.units(rows * 1000 / cm)),
  }
}

expect swatch_gauge(cm: 20, stitches: 45, rows: 60) == Gauge { stitches: 2.25, rows: 3 }

pub fn row_of(stitches: [Stitch]) -> MotifRow { MotifRow.of(stitches) else panic("it's balanced") }

// A motif of one row.
pub fn motif_of(stitches: [Stitch], plus: Size = 0) -> Motif {
  Motif { name: "test", rows: [row_of(stitches)], plus }
}
