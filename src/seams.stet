// Evens out the rounding of row counts, so that edges that are sewn together have as many rows.
// Here the sections of all the pieces are numbered in one sequence.
part proofs/seams

import ./gauge { Counts, Ideal, millionths }
import ./source { Problem }
import ./totals { Totals, can_agree }

// The row counts that suit a section, and the length that it should be near. A section with no
// target has exactly the least count.
pub data Wish { counts: Counts, target: Ideal?, has_whole_repeats: Bool = false }

// The sections from `from` up to `to`.
pub data Run { from: Size, to: Size } where from < to

fn Run.has(self, section: Int) -> Bool { @from <= section < @to }

fn Run.sections(self) -> List<Size> { List.filled_by(@to - @from, at => Size(@from + at)) }

fn Run.lies_among(self, sections: [Size]) -> Bool {
  sections.count(section => @has(section)) == @to - @from
}

pub data Join { line: Int, one: Run, other: Run }

pub spec fn Join.is_even_in(self, rows: [Size]) -> Bool {
  @one.to <= rows.size
    and @other.to <= rows.size
    and rows[@one.from..@one.to].sum() == rows[@other.from..@other.to].sum()
}

pub spec fn Wish.is_met_by(self, rows: Int) -> Bool {
  rows >= @counts.least and (rows - @counts.least) % @counts.step == 0 and @is_near(rows)
}

// Whether `rows` is within a quarter of the target, or within two rows of the nearest count.
pub spec fn Wish.is_near(self, rows: Int) -> Bool {
  target = @target else return rows == @counts.least
  4 * (rows * millionths - target).abs() <= target or any nearest: Int {
    (rows - nearest).abs() <= 2 and @counts.is_nearest(nearest, target)
  }
}

// Returns a row count for each section. Those that repeat least often or are shortest get their
// nearest counts first, so it's a long, plain section that gives way. Joins that take more than
// `patience` dead ends to settle that way are refused.
pub fn settle(wishes: [Wish], joins: [Join], patience: Size = max_dead_ends) -> List<Size> {
  claim if succeeds {
    every join in joins { join.is_even_in(result) }
  }

  claim if succeeds {
    result.size == wishes.size and every at, wish in wishes { wish.is_met_by(result[at]) }
  }

  var choices = wishes.map(wish => Choice.only(wish.nearest(), wish.counts.step))
  linked = groups(wishes.size, joins)
  for at, group in linked {
    invariant are_for(choices, wishes)

    // Groups share no sections, so settling one leaves the earlier ones as they are.
    invariant every earlier in 0..at {
      every join in linked[earlier].joins { is_settled(join, choices) }
    }

    spec before = choices

    // Nothing strays from its length by more than the tallest repeat that it's sewn to.
    reach = group.sections.map(section => wishes[section].counts.least).max()
      else panic("a join has sections")
    for section in group.sections {
      invariant every each in 0..choices.size {
        group.sections.has(each) or choices[each] == before[each]
      }

      choices[section] = wishes[section].within(reach)
    }

    order = group.sections.sorted_by(section => wishes[section].turn())
    var search = Search {
      wishes,
      joins: group.joins,
      equal_runs: equal_runs(group.joins),
      remainders: group.joins.filter_map(join => remainder(join, group.joins)),
      order,
      dead_ends: List.filled(wishes.size, 0),
      patience,
    }

    spec opened = choices
    choices = search.best(choices)
      else fail Problem { line: group.joins[0].line, message: no_match }
    proof narrowing_keeps_wishes(opened, choices, wishes)
    prove every join in group.joins { is_settled(join, choices) } by {
      one_count_each_settles(join, choices)
    }

    prove every earlier in 0..at {
      every join in linked[earlier].joins { is_settled(join, choices) }
    } by {
      a_join_stays_settled(join, before, choices)
    }
  }

  prove every join in joins { is_settled(join, choices) }

  choices.map(choice => choice.low)
}

const no_match = `at this gauge, no equal row counts were found near the lengths of this seam and those that it meets. Try leaving out "whole repeats", or merging very short sections`

// The counts that are still possible for a section: `low`, `low + step` and so on up to `high`.
data Choice { low: Size, high: Size, step: Size } where low <= high, step >= 1

fn Choice.only(rows: Size, step: Size) -> Choice { Choice { low: rows, high: rows, step } }

// Those of its counts that are from `least` to `most`, or none if there aren't any.
fn Choice.between(self, least: Int, most: Int) -> Choice? {
  claim if result is some(choice) {
    choice.is_within(self) and least <= choice.low and choice.high <= most
  }

  low = @low + max(least - @low, 0).round_up(@step)
  high = @high - max(@high - most, 0).round_up(@step)
  if low <= high { Choice { low, high, step: @step } } else { none }
}

// Its counts, with those that are nearest to the wish first. A tie goes to the larger.
fn Choice.by_nearness(self, wish: Wish) -> List<Size> {
  claim every rows in result { Choice.only(rows, @step).is_within(self) }

  target = wish.target else 0
  counts = List.filled_by((@high - @low) / @step + 1, index => Size(@low + index * @step))
  counts.sorted_by(rows => ((rows * millionths - target).abs(), -rows))
}

// Sections get their counts in this order, so the last is the first to give way.
fn Wish.turn(self) -> (Int, Bool, Ideal) { (-@counts.step, not @has_whole_repeats, @target else 0) }

fn Wish.nearest(self) -> Size { @counts.nearest(@target else 0) }

// However short a section is, a seam may move it this far from its nearest count.
const leeway_rows = 2

// The counts that a seam may give the section. They're within two rows of its nearest count or a
// quarter of its length, and never further than `reach` from its nearest count.
fn Wish.within(self, reach: Size) -> Choice {
  claim result.is_for(self)

  nearest = @nearest()
  step = @counts.step
  target = @target else return Choice.only(nearest, step)
  shortest = min(nearest - leeway_rows, (3 * target).ceil_div(4 * millionths))
  longest = max(nearest + leeway_rows, 5 * target / (4 * millionths))
  below = min(nearest - max(shortest, @counts.least), reach)
  above = min(longest - nearest, reach)
  Choice { low: nearest - below.round_down(step), high: nearest + above.round_down(step), step }
}

// Joins that share sections, and so have to be settled together.
data Group { sections: List<Size>, joins: List<Join> }

fn groups(section_count: Size, joins: [Join]) -> List<Group> {
  claim every join in joins {
    any group in result { group.joins.has(join) }
  }

  claim every group in result {
    every join in group.joins {
      every section in 0..section_count {
        if join.has(section) { group.sections.has(section) }
      }
    }
  }

  claim every at, group in result {
    every earlier in 0..at {
      every section in group.sections { not result[earlier].sections.has(section) }
    }
  }

  var labels = List.filled_by(section_count, section => section)
  for at, join in joins {
    invariant every earlier in 0..at { has_one_label(joins[earlier], labels) }

    merged = labels[join.one.from..join.one.to] + labels[join.other.from..join.other.to]
    for edit label in labels {
      if merged.has(label) { label = merged[0] }
    }
  }

  joins.group_by(join => labels[join.one.from]).map((label, members) => Group {
    sections: List
      .filled_by(section_count, section => Size(section))
      .filter(section => labels[section] == label),
    joins: members,
  })
}

// Sorts the edges into lists that have to be equally long, such as all the strips of a blanket.
fn equal_runs(joins: [Join]) -> List<List<Run>> {
  var lists = List<List<Run>>()
  for join in joins {
    var merged: List<Run> = [join.one, join.other]
    for runs in lists {
      if not runs.has(join.one) and not runs.has(join.other) { continue }
      for run in runs { merged.push_unique(run) }
    }

    lists.retain(runs => not merged.has(runs[0]))
    lists.push(merged)
  }

  lists
}

// The sections that are left of a join's edges, without the joins that lie inside it. Those have to
// be even, so these do too.
data Remainder { one: List<Size>, other: List<Size> }

// It's none if no join lies inside `outer`.
fn remainder(outer: Join, joins: [Join]) -> Remainder? {
  whole = Remainder { one: outer.one.sections(), other: outer.other.sections() }
  var left = copy whole
  for inner in joins {
    for (one, other) in [(inner.one, inner.other), (inner.other, inner.one)] {
      if one != outer.one and one.lies_among(left.one) and other.lies_among(left.other) {
        left.one.retain(section => not one.has(section))
        left.other.retain(section => not other.has(section))
      }
    }
  }

  if left == whole { none } else { left }
}

fn Remainder.can_be_even(self, choices: [Choice]) -> Bool {
  can_agree([
    totals_of(@one.map(section => choices[section])),
    totals_of(@other.map(section => choices[section])),
  ])
}

// `dead_ends` counts, for each section, how often none of its counts would do.
type Search {
  wishes: [Wish],
  joins: [Join],
  equal_runs: List<List<Run>>,
  remainders: List<Remainder>,
  order: [Size],
  dead_ends: List<Int>,
  patience: Size,
  hopeless: Set<Position> = Set(),
}

// All that bears on whether a search can still succeed: the sections that are undecided, and for
// each join, how many more rows the decided ones give its first edge than its other.
data Position { undecided: List<Size>, leads: List<Int> }

// Dead ends only come up where two edges share some of their sections, but not all. Such seams can
// be tangled into a puzzle that would take years.
const max_dead_ends = 20_000

fn Search.has_given_up(self) -> Bool { @dead_ends.sum() > @patience }

// Gives each section in order the count that's nearest to its length, of those that leave an answer
// for the rest. If the search gives up, that isn't known, so it's none.
fn Search.best(edit self, take choices: List<Choice>) -> List<Choice>? {
  claim if result is some(found) { @is_answer(found, old choices) }
  claim @joins == old @joins and @order == old @order

  var found = try @from(copy choices)
  if @dead_ends.sum() == 0 { return found }  // Then they were taken in order.

  for section in copy @order {
    invariant @is_answer(found, old choices) and are_within(choices, old choices)

    step = choices[section].step
    for rows in choices[section].by_nearness(@wishes[section]) {
      choices[section] = Choice.only(rows, step)
      if rows == found[section].low { break }
      if @from(copy choices) is some(better) {
        found = better
        break
      }

      if @has_given_up() { return none }
    }
  }

  found
}

// Finds an answer, by fixing the sections one at a time, each as near to its length as the joins
// allow. They're taken in order, except that those that have caused dead ends go first, so that
// trouble is found early.
fn Search.from(edit self, take choices: List<Choice>) -> List<Choice>? {
  claim @joins == old @joins and @order == old @order
  claim if result is some(found) { @is_answer(found, old choices) }

  if not narrow(edit choices, @joins) { return none }

  // Narrowing only compares the fewest and the most rows, but repeats leave gaps in between.
  if not @equal_runs.all(runs => can_agree(runs.map(run => totals_of(choices[run.from..run.to])))) {
    return none
  }

  if not @remainders.all(left => left.can_be_even(choices)) { return none }

  undecided = @order.filter(section => choices[section].low < choices[section].high)
  section = undecided.min_by(each => -@dead_ends[each]) else return choices

  // Many choices of counts add up alike, and there's no need to try the rest again for each.
  position = Position {
    undecided,
    leads: @joins.map(join => decided_rows(choices, join.one) - decided_rows(choices, join.other)),
  }

  if @hopeless.has(position) { return none }

  step = choices[section].step
  for rows in choices[section].by_nearness(@wishes[section]) {
    if @has_given_up() { return none }
    choices[section] = Choice.only(rows, step)
    if @from(copy choices) is some(found) { return found }
  }

  @dead_ends[section] += 1
  @hopeless.add(position)
  none
}

// Drops the counts that no edge across a seam could match. Returns false if a section has none
// left.
fn narrow(edit choices: List<Choice>, joins: [Join]) -> Bool {
  claim if result {
    are_within(choices, old choices) and every join in joins { can_be_even(join, choices) }
  }

  loop {
    before = copy choices
    for at, join in joins {
      invariant are_within(choices, before)
      invariant if choices == before {
        every earlier in 0..at { can_be_even(joins[earlier], before) }
      }

      if not narrow_edge(edit choices, join.one, join.other) { return false }
      if not narrow_edge(edit choices, join.other, join.one) { return false }
    }

    if choices == before { return true }
  }
}

fn narrow_edge(edit choices: List<Choice>, edge: Run, across: Run) -> Bool {
  claim if result { are_within(choices, old choices) }
  claim if result and choices == old choices { can_reach(edge, across, choices) }

  (low, high) = extent(choices, edge)
  (least, most) = extent(choices, across)
  for edit choice in choices[edge.from..edge.to] {
    choice =
      choice.between(least - (high - choice.high), most - (low - choice.low)) else return false
  }

  true
}

// The fewest and the most rows that a run of sections could have.
fn extent(choices: [Choice], run: Run) -> (Int, Int) {
  part = choices[run.from..run.to]
  (part.sum(choice => choice.low), part.sum(choice => choice.high))
}

fn decided_rows(choices: [Choice], run: Run) -> Int {
  choices[run.from..run.to].sum(choice => if choice.low == choice.high { choice.low } else { 0 })
}

// Every number of rows that the sections could have in all. Those with one step make a single term.
fn totals_of(choices: [Choice]) -> Totals {
  var totals = Totals.new()
  for step, alike in choices.group_by(choice => choice.step) {
    totals.add(alike.sum(choice => choice.low), alike.sum(choice => choice.high), step)
  }

  totals
}
