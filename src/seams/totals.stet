// The totals that a sum can come to, when each of its terms is chosen from evenly spaced counts.

// `is_possible[at]` says whether the sum can be `least + at`.
pub type Totals { least: Int, is_possible: List<Bool> }

// The sum of no terms.
pub fn Totals.new() -> Totals { Totals { least: 0, is_possible: [true] } }

// Adds a term that may be `low`, `low + step` and so on up to `high`.
pub fn Totals.add(edit self, low: Int, high: Int, step: Int) {
  require low <= high, step >= 1

  @least += low
  @is_possible.grow_by(high - low, false)
  for first in 0..step {
    var furthest = -1  // the highest that this term lifts any of the old totals so far
    for at in first..@is_possible.size by step {
      if @is_possible[at] { furthest = at + high - low }
      @is_possible[at] = at <= furthest
    }
  }
}

fn Totals.has(self, total: Int) -> Bool { @is_possible.get(total - @least) == true }

// Whether there's a total that all of the sums can come to.
pub fn can_agree(sums: [Totals]) -> Bool {
  first = sums.first() else return true
  for total in first.least..first.least + first.is_possible.size {
    if sums.all(sum => sum.has(total)) { return true }
  }

  false
}

test "the totals have gaps where no terms add up to them" {
  var totals = Totals.new()
  totals.add(10, 30, 10)
  totals.add(4, 8, 4)
  for total in 0..50 {
    expect totals.has(total) == (total is 14 | 18 | 24 | 28 | 34 | 38)
  }
}
