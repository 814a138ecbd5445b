// Decides on which rows an edge moves.

// How many of `total` things belong in the first `done` of `slots` places, if they're spread
// evenly.
pub fn spread(total: Size, slots: Size, done: Size) -> Size {
  require slots >= 1, done <= slots
  claim if done == 0 { result == 0 }
  claim if done == slots { result == total }

  // It's never more than half of one away from the straight line.
  claim (result * slots - total * done).abs() * 2 <= slots

  (2 * total * done + slots) / (2 * slots)
}

pub type Pace =
  | right_side_rows  // one stitch at a time, on right-side rows only
  | any_rows         // one stitch at a time, on either side
  | steps            // several at a time: bound off at a row's start, or cast on at its end

// Where an edge is on a right-side row. A wrong-side row meets the edges in the other order.
pub type Edge = first | last

// An edge that moves by `outward` stitches, or inward if that's negative, over `pairs` pairs of
// rows. Each pair is a right-side row and then a wrong-side row.
pub data Slope { outward: Int, pairs: Size, pace: Pace } where pairs >= 1

// The slope at the pace that's easiest to knit, of those that are fast enough.
pub fn Slope.gentlest(outward: Int, pairs: Size) -> Slope {
  require pairs >= 1

  distance = outward.abs()
  pace: Pace = if distance <= pairs {
    :right_side_rows
  } else if distance <= 2 * pairs {
    :any_rows
  } else {
    :steps
  }

  Slope { outward, pairs, pace }
}

// How far outward the edge has moved after `rows` rows.
pub fn Slope.offset(self, edge: Edge, rows: Size) -> Int {
  require rows <= 2 * @pairs
  claim if rows == 0 { result == 0 }
  claim if rows == 2 * @pairs { result == @outward }

  // After each pair of rows, the edge is within half a stitch of the straight line.
  claim if rows % 2 == 0 { (result * 2 * @pairs - @outward * rows).abs() <= @pairs }

  distance = @outward.abs()
  pairs_begun = (rows + 1) / 2
  moved = match @pace {
    :right_side_rows => spread(distance, @pairs, pairs_begun)
    :any_rows => spread(distance, 2 * @pairs, rows)
    :steps => {
      steps_on_right_side = (edge == :first) == (@outward < 0)
      spread(distance, @pairs, if steps_on_right_side { pairs_begun } else { rows / 2 })
    }
  }

  if @outward < 0 { -moved } else { moved }
}
