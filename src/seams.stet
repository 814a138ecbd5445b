// Evens out the rounding of row counts, so that edges that are sewn together have as many rows.
// Here the sections of all the pieces are numbered in one sequence.
part proofs/seams

import ./seams/balance { Balance, balances }
import ./seams/join { Join, Run, groups }
import ./seams/wish { Choice, Wish, are_for, are_within }
import ./source { Problem }

// Returns a row count for each section. Those that repeat least often or are shortest get their
// nearest counts first, so it's a long, plain section that gives way. Joins that take more than
// `patience` dead ends to settle that way are refused.
pub fn settle(wishes: [Wish], joins: [Join], patience: Size = max_dead_ends) -> List<Size> {
  claim if succeeds {
    every join in joins { join.is_even_in(result) }
  }

  claim if succeeds {
    result.size == wishes.size and every at, wish in wishes { wish.is_met_by(result[at]) }
  }

  var choices = wishes.map(wish => Choice.only(wish.nearest(), wish.counts.step))
  linked = groups(wishes.size, joins)
  for at, group in linked {
    invariant are_for(choices, wishes)

    // Groups share no sections, so settling one leaves the earlier ones as they are.
    invariant every earlier in 0..at {
      every join in linked[earlier].joins { is_settled(join, choices) }
    }

    spec before = choices

    // Nothing strays from its length by more than the tallest repeat that it's sewn to.
    reach = group.sections.map(section => wishes[section].counts.least).max()
      else panic("a join has sections")
    for section in group.sections {
      invariant every each in 0..choices.size {
        group.sections.has(each) or choices[each] == before[each]
      }

      choices[section] = wishes[section].within(reach)
    }

    order = group.sections.sorted_by(section => wishes[section].turn())
    var search = Search {
      wishes,
      joins: group.joins,
      balances: balances(group.joins),
      order,
      dead_ends: List.filled(wishes.size, 0),
      patience,
    }

    spec opened = choices
    choices = search.best(choices)
      else fail Problem { line: group.joins[0].line, message: no_match }
    proof narrowing_keeps_wishes(opened, choices, wishes)
    prove every join in group.joins { is_settled(join, choices) } by {
      one_count_each_settles(join, choices)
    }

    prove every earlier in 0..at {
      every join in linked[earlier].joins { is_settled(join, choices) }
    } by {
      a_join_stays_settled(join, before, choices)
    }
  }

  prove every join in joins { is_settled(join, choices) }

  choices.map(choice => choice.low)
}

const no_match = `at this gauge, no equal row counts were found near the lengths of this seam and those that it meets. Try leaving out "whole repeats", or merging very short sections`

// `dead_ends` counts, for each section, how often none of its counts would do.
type Search {
  wishes: [Wish],
  joins: [Join],
  balances: List<Balance>,
  order: [Size],
  dead_ends: List<Int>,
  patience: Size,
  hopeless: Set<Position> = Set(),
}

// All that bears on whether a search can still succeed: the sections that are undecided, and for
// each join, how many more rows the decided ones give its first edge than its other.
data Position { undecided: List<Size>, leads: List<Int> }

// Dead ends only come up where two edges share some of their sections, but not all. Such seams can
// be tangled into a puzzle that would take years.
const max_dead_ends = 20_000

fn Search.has_given_up(self) -> Bool { @dead_ends.sum() > @patience }

// Gives each section in order the count that's nearest to its length, of those that leave an answer
// for the rest. If the search gives up, that isn't known, so it's none.
fn Search.best(edit self, take choices: List<Choice>) -> List<Choice>? {
  claim if result is some(found) { @is_answer(found, old choices) }
  claim @joins == old @joins and @order == old @order

  var found = try @from(copy choices)
  if @dead_ends.sum() == 0 { return found }  // Then they were taken in order.

  for section in copy @order {
    invariant @is_answer(found, old choices) and are_within(choices, old choices)

    step = choices[section].step
    for rows in choices[section].by_nearness(@wishes[section]) {
      choices[section] = Choice.only(rows, step)
      if rows == found[section].low { break }
      if @from(copy choices) is some(better) {
        found = better
        break
      }

      if @has_given_up() { return none }
    }
  }

  found
}

// Finds an answer, by fixing the sections one at a time, each as near to its length as the joins
// allow. They're taken in order, except that those that have caused dead ends go first, so that
// trouble is found early.
fn Search.from(edit self, take choices: List<Choice>) -> List<Choice>? {
  claim @joins == old @joins and @order == old @order
  claim if result is some(found) { @is_answer(found, old choices) }

  if not narrow(edit choices, @joins) { return none }

  // Narrowing only compares the fewest and the most rows, but repeats leave gaps in between.
  if not @balances.all(balance => balance.is_possible(choices)) { return none }

  undecided = @order.filter(section => choices[section].low < choices[section].high)
  section = undecided.min_by(each => -@dead_ends[each]) else return choices

  // Many choices of counts add up alike, and there's no need to try the rest again for each.
  position = Position {
    undecided,
    leads: @joins.map(join => decided_rows(choices, join.one) - decided_rows(choices, join.other)),
  }

  if @hopeless.has(position) { return none }

  step = choices[section].step
  for rows in choices[section].by_nearness(@wishes[section]) {
    if @has_given_up() { return none }
    choices[section] = Choice.only(rows, step)
    if @from(copy choices) is some(found) { return found }
  }

  @dead_ends[section] += 1
  @hopeless.add(position)
  none
}

// Drops the counts that no edge across a seam could match. Returns false if a section has none
// left.
fn narrow(edit choices: List<Choice>, joins: [Join]) -> Bool {
  claim if result {
    are_within(choices, old choices) and every join in joins { can_be_even(join, choices) }
  }

  loop {
    before = copy choices
    for at, join in joins {
      invariant are_within(choices, before)
      invariant if choices == before {
        every earlier in 0..at { can_be_even(joins[earlier], before) }
      }

      if not narrow_edge(edit choices, join.one, join.other) { return false }
      if not narrow_edge(edit choices, join.other, join.one) { return false }
    }

    if choices == before { return true }
  }
}

fn narrow_edge(edit choices: List<Choice>, edge: Run, across: Run) -> Bool {
  claim if result { are_within(choices, old choices) }
  claim if result and choices == old choices { can_reach(edge, across, choices) }

  (low, high) = extent(choices, edge)
  (least, most) = extent(choices, across)
  for edit choice in choices[edge.from..edge.to] {
    choice =
      choice.between(least - (high - choice.high), most - (low - choice.low)) else return false
  }

  true
}

// The fewest and the most rows that a run of sections could have.
fn extent(choices: [Choice], run: Run) -> (Int, Int) {
  part = choices[run.from..run.to]
  (part.sum(choice => choice.low), part.sum(choice => choice.high))
}

fn decided_rows(choices: [Choice], run: Run) -> Int {
  choices[run.from..run.to].sum(choice => if choice.low == choice.high { choice.low } else { 0 })
}
