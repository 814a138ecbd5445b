import ./gauge { Counts, millionths }
import ./seams/join { Run }

// A section that should have `tenths` tenths of a row, in multiples of `step`.
fn wish(tenths: Size, step: Size = 2) -> Wish {
  Wish { counts: Counts { least: step, step }, target: tenths * millionths / 10 }
}

fn join(one: (Size, Size), other: (Size, Size)) -> Join {
  Join { line: 7, one: Run { from: one.0, to: one.1 }, other: Run { from: other.0, to: other.1 } }
}

test "without seams, each section gets its nearest count" {
  expect settle([wish(112), wish(512), wish(624)], []) == [12, 52, 62]
}

test "the longest section makes up for the rounding of the others" {
  expect settle([wish(112), wish(512), wish(624)], [join((0, 2), (2, 3))]) == [12, 52, 64]
}

test "a plain section follows whole repeats, and two motifs meet at a count that suits both" {
  expect settle([wish(440), wish(440, 16)], [join((0, 1), (1, 2))]) == [48, 48]
  expect settle([wish(400, 8), wish(400, 12)], [join((0, 1), (1, 2))]) == [48, 48]
}

test "whole repeats keep their count, even if a shorter plain section has to give way" {
  expect settle([wish(100), wish(420, 4), wish(520, 8)], [join((0, 2), (2, 3))]) == [12, 44, 56]
  expect settle([wish(60), wish(420, 4), wish(480, 8)], [join((0, 2), (2, 3))]) == [4, 44, 48]
}

test "a tie in a seam rounds up" {
  expect settle([wish(410), wish(410)], [join((0, 1), (1, 2))]) == [42, 42]
}

test "a sleeve matches both the front and the back" {
  wishes = [wish(112), wish(312), wish(424), wish(208), wish(216)]
  expect settle(wishes, [join((2, 3), (0, 2)), join((2, 3), (3, 5))]) == [12, 30, 42, 20, 22]
}

test "binding off stays at two rows" {
  bind_off = Wish { counts: Counts { least: 2, step: 2 }, target: none }
  wishes = [bind_off, wish(440), bind_off, wish(440, 16)]
  expect settle(wishes, [join((0, 2), (2, 4))]) == [2, 48, 2, 48]
}

test "repeats that only meet far from the length are refused" {
  expect settle([wish(400, 14), wish(400, 18)], [join((0, 1), (1, 2))]) fails Problem {
    line: 7,
    ..,
  }
}

test "a tall repeat only gives leeway to the sections that it's linked to" {
  wishes = [wish(4400, 14), wish(4400, 18), wish(3780, 126), wish(3780)]
  expect settle(wishes, [join((0, 1), (1, 2)), join((2, 3), (3, 4))]) fails Problem { .. }
  expect settle(wishes, [join((0, 1), (1, 2)), join((1, 2), (2, 3))]) == [378, 378, 378, 378]
}

test "a short section gives way by two rows, and a long one by a quarter of its length" {
  // Each has the rows that are asked for, and the fewest and the most that a seam may give.
  for (asked, fewest, most) in [(1, 2, 4), (5, 4, 8), (12, 10, 14), (16, 12, 20), (39, 30, 48)] {
    for rows in 2..60 by 2 {
      fixed = Wish { counts: Counts { least: rows, step: 2 }, target: none }

      // The tall repeat is only there to give leeway.
      wishes = [wish(10 * asked), fixed, wish(1000, 100)]
      joins = [join((0, 1), (1, 2)), join((1, 3), (1, 3))]
      if fewest <= rows <= most {
        expect settle(wishes, joins) == [rows, rows, 100]
      } else {
        expect settle(wishes, joins) fails Problem { .. }
      }
    }
  }
}

// Together the seams make the two motifs equal, which can't be seen until all the rest are chosen.
test "a tangle of seams is refused in good time" {
  tenths = each(400, 1660)
  plain = List.filled(10, wish(tenths))
  wishes = plain + [wish(tenths, 14)] + plain + [wish(tenths, 18)]
  expect settle(wishes, [join((0, 10), (11, 21)), join((0, 11), (11, 22))]) fails Problem { .. }
}

fn is_even(join: Join, rows: [Size]) -> Bool {
  rows[join.one.from..join.one.to].sum() == rows[join.other.from..join.other.to].sum()
}

test "a tangle that has an answer is solved, though it takes hundreds of dead ends" {
  wishes = [2, 4, 2, 8, 14, 2, 2, 14].map(step => wish(940, step))
  joins = [join((4, 7), (1, 4)), join((0, 6), (2, 8)), join((0, 6), (1, 7))]
  rows = settle(wishes, joins)
  expect joins.all(each => is_even(each, rows))
}

test "three pieces with five overlapping seams aren't too much to search" {
  tenths = [360, 48, 240, 288, 288, 360]
  steps = [2, 2, 8, 6, 6, 6, 6, 2, 2, 2, 2, 8, 2, 2, 2, 8, 2, 12]
  wishes = List.filled_by(18, at => wish(tenths[at % 6], steps[at]))
  joins = [
    join((10, 12), (16, 18)),
    join((0, 4), (12, 16)),
    join((15, 18), (3, 6)),
    join((6, 12), (12, 18)),
    join((0, 6), (6, 12)),
  ]

  expect settle(wishes, joins)
    == [40, 4, 24, 24, 30, 36, 36, 4, 24, 28, 26, 40, 40, 4, 24, 24, 30, 36]
}

test "the bands of an inner seam don't change the sections around them, however many they are" {
  count = each(1, 10, 40)
  bands = List.filled(count, wish(240))
  wishes = [wish(400, 4)].list() + bands + [wish(760, 4), wish(400, 4)] + bands + [wish(760, 6)]
  front = count + 2
  back_bands = (1, 1 + count)
  front_bands = (front + 1, front + 1 + count)
  inner = each(join(back_bands, front_bands), join(front_bands, back_bands))
  rows = settle(wishes, [join((0, front), (front, 2 * front)), inner])
  expect rows == ([40].list() + List.filled(count, 24) + [72]).repeat(2)
}

type TenthsOfRows = Int where 1 <= it <= 200
type Pairs = Int where 1 <= it <= 3
type Place = Int where 0 <= it <= 3

fn run_between(one: Place, other: Place) -> (Size, Size) { (min(one, other), max(one, other) + 1) }

// Whether a count is within two rows of the nearest, or within a quarter of the length.
fn is_allowed(section: Wish, rows: Int) -> Bool {
  length = section.target else panic("these sections have lengths")
  (rows - section.nearest()).abs() <= 2 or 3 * length <= 4 * rows * millionths <= 5 * length
}

test "it's refused only if trying every count finds nothing" (
  sections: [(TenthsOfRows, Pairs); 4],
  places: [[Place; 4]; 2],
) {
  wishes = sections.map(((tenths, pairs)) => wish(tenths, 2 * pairs))
  joins = places.map(at => join(run_between(at[0], at[1]), run_between(at[2], at[3])))
  rows = settle(wishes, joins) catch _ {
    // A section may move by its own repeat where that's allowed, so no such choice can work.
    for code in 0..81 {
      tried = List.filled_by(4, at => {
        step = wishes[at].counts.step
        moved = max(wishes[at].nearest() + (code / 3.pow(at) % 3 - 1) * step, step)
        Size(if is_allowed(wishes[at], moved) { moved } else { wishes[at].nearest() })
      })

      expect not joins.all(each => is_even(each, tried))
    }

    return
  }

  expect joins.all(each => is_even(each, rows))
  for at, count in rows {
    expect wishes[at].counts.has(count) and (count - wishes[at].nearest()).abs() <= 6
    expect is_allowed(wishes[at], count)
  }
}

type Height = Int where 2 <= it <= 12
type Rows = Int where 20 <= it <= 128
type Pick = Int where 0 <= it <= 2

// A square in one of the blanket's three motifs, which may start with a change of count.
data Square { motif: Pick, is_respaced: Bool }

// Every total that a strip could have, if no square moves further than `reach` or than is allowed.
fn totals_by_trying(strip: [Wish], reach: Int) -> Set<Int> {
  var totals = Set.of([0])
  for square in strip {
    var longer = Set<Int>()
    for rows in square.nearest() - reach..=square.nearest() + reach {
      if not square.counts.has(rows) or not is_allowed(square, rows) { continue }
      for total in totals { longer.add(total + rows) }
    }

    totals = longer
  }

  totals
}

test "strips that are sewn side by side are refused only if no length suits them all" (
  heights: [Height; 3],
  rows: Rows,
  squares: [Square; 30],  // five strips of six
  seam_order: [u8; 4],
) {
  wishes = squares.map(square => {
    step = 2 * heights[square.motif]
    least = step + if square.is_respaced { 2 } else { 0 }
    Wish { counts: Counts { least, step }, target: rows * millionths }
  })

  joins = [0, 1, 2, 3]
    .sorted_by(at => seam_order[at])
    .map(at => join((6 * at, 6 * at + 6), (6 * at + 6, 6 * at + 12)))
  reach = wishes.map(square => square.counts.least).max() else panic("there are 30")
  totals = wishes.chunks(6).map(strip => totals_by_trying(strip, reach))
  if totals[0].any(total => totals.all(each => each.has(total))) {
    settled = settle(wishes, joins)
    expect joins.all(each => is_even(each, settled))
    for at, count in settled {
      expect (count - wishes[at].nearest()).abs() <= reach and is_allowed(wishes[at], count)
    }
  } else {
    expect settle(wishes, joins) fails Problem { .. }
  }
}

type Tall = Int where 1 <= it <= 6
type Length = Int where 8 <= it <= 80

// Two pieces that are sewn together along all of their four sections, and twice more along some.
// The sections with a height are in whole repeats.
data Overlap { lengths: [Length; 4], heights: [Tall?; 8], inner: [[Place; 4]; 2] }

fn Overlap.repeat(self, section: Int) -> Size {
  height = @heights[section] else 2
  if height % 2 == 1 { 2 * height } else { height }
}

fn Overlap.wishes(self) -> List<Wish> {
  List.filled_by(8, section => Wish {
    ..wish(10 * @lengths[section % 4], @repeat(section)),
    has_whole_repeats: @heights[section] is not none,
  })
}

fn Overlap.joins(self) -> List<Join> {
  [join((0, 4), (4, 8))].list() + @inner.map(at => {
    (from, to) = run_between(at[2], at[3])
    join(run_between(at[0], at[1]), (from + 4, to + 4))
  })
}

// Whether NOTES.md has `one` give way before `other`.
fn Overlap.gives_way_first(self, one: Int, other: Int) -> Bool {
  if (@heights[one] is none) != (@heights[other] is none) { return @heights[one] is none }
  if @repeat(one) != @repeat(other) { return @repeat(one) < @repeat(other) }
  if @lengths[one % 4] != @lengths[other % 4] { return @lengths[one % 4] > @lengths[other % 4] }
  one > other
}

// Every way to give each of the sections a count that's allowed.
fn all_counts(sections: [Wish], reach: Int) -> List<List<Size>> {
  section = sections.last() else return [[]]
  options = List
    .filled_by(100, rows => Size(rows))
    .filter(rows => section.counts.has(rows) and is_allowed(section, rows))
    .filter(rows => (rows - section.nearest()).abs() <= reach)
  all_counts(sections[..sections.size - 1], reach)
    .flat_map(below => options.map(rows => below + [rows]))
}

// A slow model. Of all the counts that make the seams even, it picks those that are nearest for the
// section that gives way last, then for the one before it, and so on.
fn Overlap.by_trying(self) -> List<Size>? {
  wishes = @wishes()
  joins = @joins()
  reach = wishes.map(section => section.counts.step).max() else panic("there are eight")
  fronts = all_counts(wishes[4..], reach)
    .group_by(rows => joins.map(each => rows[each.other.from - 4..each.other.to - 4].sum()))
  answers = all_counts(wishes[..4], reach).flat_map(back => {
    matching = fronts.get(joins.map(each => back[each.one.from..each.one.to].sum())) else return []
    matching.map(front => back + front)
  })

  var order = List.filled_by(8, section => section)
  order.sort_with((one, other) => @gives_way_first(other, one))
  answers.min_by(rows => order.map(at => ((rows[at] - @lengths[at % 4]).abs(), -rows[at])))
}

fn Overlap.settled(self, patience: Size = max_dead_ends) -> List<Size>? {
  settle(@wishes(), @joins(), patience) catch _ { none }
}

test "sections give way in the order of the notes, however the seams overlap" (drawn: Overlap) {
  // Level seams that lie inside the long one, or cross each other there, meet the most dead ends.
  level: [Place; 4] = each([0, 1, 0, 1], [1, 1, 1, 1], [1, 3, 1, 3])
  for overlap in [drawn, Overlap { ..drawn, inner: [level, [1, 2, 1, 2]] }] {
    expected = overlap.by_trying()
    expect overlap.settled() == expected

    // A search that gives up refuses, and never lets the wrong section give way.
    for patience in 0..8 {
      hurried = overlap.settled(patience)
      expect hurried is none or hurried == expected
    }
  }
}

test "a search gives up even with an answer, if it can't tell that the right sections gave way" {
  overlap = Overlap {
    lengths: [8, 14, 8, 32],
    heights: [none, 4, none, 4, none, 4, none, 5],
    inner: [[0, 1, 0, 1], [1, 2, 1, 2]],
  }

  expect Set.of(List.filled_by(50, patience => overlap.settled(patience)))
    == Set.of([none, overlap.by_trying()])
}
