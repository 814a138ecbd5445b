// Searches for counts that make a group of joins even.
import ./balance { Balance, balances }
import ./join { Join, Run }
import ./narrow { can_be_even, narrow }
import ./wish { Choice, Wish, are_within }

// Leaves one count in the choice of each section in `order`. It's none if no counts make the joins
// even, or if it takes more than `patience` dead ends to tell.
pub fn search(
  wishes: [Wish],
  joins: [Join],
  order: [Size],
  take choices: List<Choice>,
  patience: Size,
) -> List<Choice>? {
  claim if result is some(found) { is_answer(found, old choices, joins, order) }

  var state = Search {
    wishes,
    joins,
    balances: balances(joins),
    order,
    dead_ends: List.filled(wishes.size, 0),
    patience,
  }

  state.best(choices)
}

pub spec fn is_answer(found: [Choice], choices: [Choice], joins: [Join], order: [Size]) -> Bool {
  are_within(found, choices)
    and (every section in order { section < found.size and found[section].is_decided() })
    and every join in joins { can_be_even(join, found) }
}

// `dead_ends` counts, for each section, how often none of its counts would do.
type Search {
  wishes: [Wish],
  joins: [Join],
  balances: List<Balance>,
  order: [Size],
  dead_ends: List<Int>,
  patience: Size,
  hopeless: Set<Position> = Set(),
}

// All that bears on whether a search can still succeed: the sections that are undecided, and for
// each join, how many more rows the decided ones give its first edge than its other.
data Position { undecided: List<Size>, leads: List<Int> }

fn Search.has_given_up(self) -> Bool { @dead_ends.sum() > @patience }

// Gives each section in order the count that's nearest to its length, of those that leave an answer
// for the rest. If the search gives up, that isn't known, so it's none.
fn Search.best(edit self, take choices: List<Choice>) -> List<Choice>? {
  claim if result is some(found) { is_answer(found, old choices, @joins, @order) }
  claim @joins == old @joins and @order == old @order

  var found = try @from(copy choices)
  if @dead_ends.sum() == 0 { return found }  // Then they were taken in order.

  for section in copy @order {
    invariant is_answer(found, old choices, @joins, @order) and are_within(choices, old choices)

    step = choices[section].step
    for rows in choices[section].by_nearness(@wishes[section]) {
      choices[section] = Choice.only(rows, step)
      if rows == found[section].low { break }
      if @from(copy choices) is some(better) {
        found = better
        break
      }

      if @has_given_up() { return none }
    }
  }

  found
}

// Finds an answer, by fixing the sections one at a time, each as near to its length as the joins
// allow. They're taken in order, except that those that have caused dead ends go first, so that
// trouble is found early.
fn Search.from(edit self, take choices: List<Choice>) -> List<Choice>? {
  claim @joins == old @joins and @order == old @order
  claim if result is some(found) { is_answer(found, old choices, @joins, @order) }

  if not narrow(edit choices, @joins) { return none }

  // Narrowing only compares the fewest and the most rows, but repeats leave gaps in between.
  if not @balances.all(balance => balance.is_possible(choices)) { return none }

  undecided = @order.filter(section => choices[section].low < choices[section].high)
  section = undecided.min_by(each => -@dead_ends[each]) else return choices

  // Many choices of counts add up alike, and there's no need to try the rest again for each.
  position = Position {
    undecided,
    leads: @joins.map(join => decided_rows(choices, join.one) - decided_rows(choices, join.other)),
  }

  if @hopeless.has(position) { return none }

  step = choices[section].step
  for rows in choices[section].by_nearness(@wishes[section]) {
    if @has_given_up() { return none }
    choices[section] = Choice.only(rows, step)
    if @from(copy choices) is some(found) { return found }
  }

  @dead_ends[section] += 1
  @hopeless.add(position)
  none
}

fn decided_rows(choices: [Choice], run: Run) -> Int {
  choices[run.from..run.to].sum(choice => if choice.low == choice.high { choice.low } else { 0 })
}
