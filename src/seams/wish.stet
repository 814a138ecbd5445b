// The row counts that a section would like, how far a seam may move it, and which gives way first.
import ../gauge { Counts, Ideal, millionths }

// The row counts that suit a section, and the length that it should be near. A section with no
// target has exactly the least count.
pub data Wish { counts: Counts, target: Ideal?, has_whole_repeats: Bool = false }

pub spec fn Wish.is_met_by(self, rows: Int) -> Bool {
  rows >= @counts.least and (rows - @counts.least) % @counts.step == 0 and @is_near(rows)
}

// Whether `rows` is within a quarter of the target, or within two rows of the nearest count.
pub spec fn Wish.is_near(self, rows: Int) -> Bool {
  target = @target else return rows == @counts.least
  4 * (rows * millionths - target).abs() <= target or any nearest: Int {
    (rows - nearest).abs() <= 2 and @counts.is_nearest(nearest, target)
  }
}

// The counts that are still possible for a section: `low`, `low + step` and so on up to `high`.
pub data Choice { low: Size, high: Size, step: Size } where low <= high, step >= 1

pub fn Choice.only(rows: Size, step: Size) -> Choice { Choice { low: rows, high: rows, step } }

// Those of its counts that are from `least` to `most`, or none if there aren't any.
pub fn Choice.between(self, least: Int, most: Int) -> Choice? {
  claim if result is some(choice) {
    choice.is_within(self) and least <= choice.low and choice.high <= most
  }

  low = @low + max(least - @low, 0).round_up(@step)
  high = @high - max(@high - most, 0).round_up(@step)
  if low <= high { Choice { low, high, step: @step } } else { none }
}

// Its counts, with those that are nearest to the wish first. A tie goes to the larger.
pub fn Choice.by_nearness(self, wish: Wish) -> List<Size> {
  claim every rows in result { Choice.only(rows, @step).is_within(self) }

  target = wish.target else 0
  counts = List.filled_by((@high - @low) / @step + 1, index => Size(@low + index * @step))
  counts.sorted_by(rows => ((rows * millionths - target).abs(), -rows))
}

pub fn Wish.nearest(self) -> Size { @counts.nearest(@target else 0) }

// However short a section is, a seam may move it this far from its nearest count.
const leeway_rows = 2

// The counts that a seam may give the section. They're within two rows of its nearest count or a
// quarter of its length, and never further than `reach` from its nearest count.
pub fn Wish.within(self, reach: Size) -> Choice {
  claim result.is_for(self)

  nearest = @nearest()
  step = @counts.step
  target = @target else return Choice.only(nearest, step)
  shortest = min(nearest - leeway_rows, (3 * target).ceil_div(4 * millionths))
  longest = max(nearest + leeway_rows, 5 * target / (4 * millionths))
  below = min(nearest - max(shortest, @counts.least), reach)
  above = min(longest - nearest, reach)
  Choice { low: nearest - below.round_down(step), high: nearest + above.round_down(step), step }
}

// The sections in the order that they get their counts, so the last is the first to give way. The
// sort is stable, so of two like sections it's the later that gives way.
pub fn in_turn(sections: [Size], wishes: [Wish]) -> List<Size> {
  var order = copy sections
  order.sort_with((one, other) => wishes[other].gives_way_before(wishes[one]))
  order
}

// This order is the owner's, and NOTES.md gives it.
fn Wish.gives_way_before(self, other: Wish) -> Bool {
  // A shorter repeat gives way before a taller one. A plain section has the least step, of two
  // rows.
  if @counts.step != other.counts.step { return @counts.step < other.counts.step }

  // Whole repeats of one or two rows have that step too, and the plain section still goes first.
  if @has_whole_repeats != other.has_whole_repeats { return other.has_whole_repeats }

  // Among like repeats, the longer section gives way.
  (@target else 0) > (other.target else 0)
}

pub spec fn Choice.is_decided(self) -> Bool { @low == @high }

pub spec fn Choice.is_within(self, wider: Choice) -> Bool {
  wider.low <= @low
    and @high <= wider.high
    and @step == wider.step
    and @low % @step == wider.low % @step
}

pub spec fn are_within(choices: [Choice], wider: [Choice]) -> Bool {
  choices.size == wider.size and every at, choice in choices { choice.is_within(wider[at]) }
}

pub spec fn Choice.is_for(self, wish: Wish) -> Bool {
  @step == wish.counts.step and wish.is_met_by(@low) and every rows in @low..=@high {
    if wish.counts.has(rows) { wish.is_near(rows) }
  }
}

pub spec fn are_for(choices: [Choice], wishes: [Wish]) -> Bool {
  choices.size == wishes.size and every at, choice in choices { choice.is_for(wishes[at]) }
}
