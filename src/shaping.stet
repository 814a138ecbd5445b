// Decides on which rows an edge moves.

// How many of `total` things belong in the first `done` of `slots` places, if they're spread
// evenly.
pub fn spread(total: Size, slots: Size, done: Size) -> Size {
  require slots >= 1, done <= slots
  claim if done == 0 { result == 0 }
  claim if done == slots { result == total }

  // It's never more than half of one away from the straight line.
  claim (result * slots - total * done).abs() * 2 <= slots

  (2 * total * done + slots) / (2 * slots)
}

pub type Pace =
  | right_side_rows  // one stitch at a time, on right-side rows only
  | any_rows         // one stitch at a time, on either side
  | steps            // several at a time: bound off at a row's start, or cast on at its end

// Where an edge is on a right-side row. A wrong-side row meets the edges in the other order.
pub type Edge = first | last

// An edge that moves by `outward` stitches, or inward if that's negative, over `pairs` pairs of
// rows. Each pair is a right-side row and then a wrong-side row.
pub data Slope { outward: Int, pairs: Size, pace: Pace } where pairs >= 1

// Whether the pace has a row for each stitch that it has to move singly.
pub spec fn Slope.is_fast_enough(self) -> Bool {
  match @pace {
    :right_side_rows => @outward.abs() <= @pairs
    :any_rows => @outward.abs() <= 2 * @pairs
    :steps => true
  }
}

// Whether `offset` is within half a stitch of where the straight line is after `rows` rows.
pub spec fn Slope.is_on_line(self, offset: Int, rows: Int) -> Bool {
  (offset * 2 * @pairs - @outward * rows).abs() <= @pairs
}

// The slope at the pace that's easiest to knit, of those that are fast enough.
pub fn Slope.gentlest(outward: Int, pairs: Size) -> Slope {
  require pairs >= 1
  claim result.outward == outward and result.pairs == pairs and result.is_fast_enough()
  claim (result.pace == :right_side_rows) == (-pairs <= outward <= pairs)
  claim (result.pace == :steps) == (outward.abs() > 2 * pairs)

  distance = outward.abs()
  pace: Pace = if distance <= pairs {
    :right_side_rows
  } else if distance <= 2 * pairs {
    :any_rows
  } else {
    :steps
  }

  Slope { outward, pairs, pace }
}

// How far outward the edge has moved after `rows` rows.
pub fn Slope.offset(self, edge: Edge, rows: Size) -> Int {
  require rows <= 2 * @pairs
  claim if rows == 0 { result == 0 }
  claim if rows == 2 * @pairs { result == @outward }

  // After each pair of rows, the edge is within half a stitch of the straight line.
  claim if rows % 2 == 0 { @is_on_line(result, rows) }

  // So it is after a right-side row, if any row may be shaped. At the other paces, it's already
  // where the pair will leave it, or still where the pair found it.
  claim if rows % 2 == 1 {
    match @pace {
      :any_rows => @is_on_line(result, rows)
      :right_side_rows => @is_on_line(result, rows + 1)
      :steps => @is_on_line(result, rows + 1) or @is_on_line(result, rows - 1)
    }
  }

  distance = @outward.abs()
  pairs_begun = (rows + 1) / 2
  moved = match @pace {
    :right_side_rows => spread(distance, @pairs, pairs_begun)
    :any_rows => spread(distance, 2 * @pairs, rows)
    :steps => {
      steps_on_right_side = (edge == :first) == (@outward < 0)
      spread(distance, @pairs, if steps_on_right_side { pairs_begun } else { rows / 2 })
    }
  }

  if @outward < 0 { -moved } else { moved }
}

// What a row may do to an edge. The first row is number 1.
spec fn Slope.allows(self, edge: Edge, row: Int, move: Int) -> Bool {
  is_right_side = row % 2 == 1
  starts_row = (edge == :first) == is_right_side
  turns_back = (move < 0 and @outward >= 0) or (move > 0 and @outward <= 0)
  not turns_back and match @pace {
    :right_side_rows => move.abs() <= if is_right_side { 1 } else { 0 }
    :any_rows => move.abs() <= 1
    :steps => if starts_row { move <= 0 } else { move >= 0 }
  }
}

pub proof fn each_move_is_allowed(slope: Slope, edge: Edge, row: Size) {
  require 1 <= row <= 2 * slope.pairs, slope.is_fast_enough()
  claim if slope.offset(edge, row - 1) returns before and slope.offset(edge, row) returns after {
    slope.allows(edge, row, after - before)
  }

  distance = slope.outward.abs()
  spread_rises_gently(distance, slope.pairs, (row + 1) / 2)
  spread_rises_gently(distance, 2 * slope.pairs, row)
}

proof fn spread_rises_gently(total: Int, slots: Int, done: Int) {
  require total >= 0, 1 <= done <= slots

  spec before = (2 * total * (done - 1) + slots) / (2 * slots)
  spec after = (2 * total * done + slots) / (2 * slots)
  claim before <= after
  claim if total <= slots { after <= before + 1 }
}

// The two edges are level after each pair of rows, and after every row unless they move in steps.
pub proof fn edges_move_alike(slope: Slope, rows: Size) {
  require rows <= 2 * slope.pairs, rows % 2 == 0 or slope.pace != :steps
  claim if slope.offset(:first, rows) returns first and slope.offset(:last, rows) returns last {
    first == last
  }
}
