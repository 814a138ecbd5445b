// Searches for counts that make a group of joins even, by deciding one section at a time. Three
// tests drop a branch that has no answer:
// 1. Narrowing drops the counts that are too few or too many for the edge across a join. Only this
//    one is needed for an answer to be right. The others save dead ends.
// 2. The balances see the gaps that repeats leave between an edge's fewest rows and its most.
// 3. A position that was a dead end once isn't searched again.
import ./balance { Balance, balances }
import ./join { Join, Run }
import ./narrow { can_be_even, narrow }
import ./wish { Choice, Wish, are_within }

// Leaves one count in the choice of each section in `order`. It's none if no counts make the joins
// even, or if it takes more than `patience` dead ends to tell.
pub fn search(
  wishes: [Wish],
  joins: [Join],
  order: [Size],
  take choices: List<Choice>,
  patience: Size,
) -> List<Choice>? {
  claim if result is some(found) { is_answer(found, old choices, joins, order) }

  var state = Search {
    wishes,
    joins,
    balances: balances(joins),
    order,
    patience_left: patience,
    urgency: List.filled(wishes.size, 0),
  }

  state.answer_in_order(choices)
}

pub spec fn is_answer(found: [Choice], choices: [Choice], joins: [Join], order: [Size]) -> Bool {
  are_within(found, choices)
    and (every section in order { section < found.size and found[section].is_decided() })
    and every join in joins { can_be_even(join, found) }
}

type Search {
  wishes: [Wish],
  joins: [Join],
  balances: List<Balance>,
  order: [Size],
  patience_left: Int,           // how many more dead ends it may meet
  urgency: List<Int>,           // for each section. The most urgent is decided first
  keeps_to_order: Bool = true,  // no section has been made urgent, so all are decided in order
  hopeless: Set<Position> = Set(),
}

// All that bears on whether a search can still succeed: the sections that are undecided, and for
// each join, how many more rows the decided ones give its first edge than its other.
data Position { undecided: List<Size>, leads: List<Int> }

fn Search.has_given_up(self) -> Bool { @patience_left < 0 }

// None of the section's counts would do. It's decided sooner from now on, so that the same trouble
// is found before the sections that have no part in it are tried every way.
fn Search.note_dead_end(edit self, section: Size, take position: Position) {
  @patience_left -= 1
  @urgency[section] += 1
  @keeps_to_order = false
  @hopeless.add(position)
}

// Gives each section in order the count that's nearest to its length, of those that leave an answer
// for the rest. If the search gives up, that isn't known, so it's none.
fn Search.answer_in_order(edit self, take choices: List<Choice>) -> List<Choice>? {
  claim if result is some(found) { is_answer(found, old choices, @joins, @order) }
  claim @joins == old @joins and @order == old @order

  var found = try @any_answer(copy choices)
  if @keeps_to_order { return found }

  // An urgent section may have taken its nearest count at the cost of one that comes before it.
  for section in copy @order {
    invariant is_answer(found, old choices, @joins, @order) and are_within(choices, old choices)

    step = choices[section].step
    for rows in choices[section].by_nearness(@wishes[section]) {
      choices[section] = Choice.only(rows, step)
      if rows == found[section].low { break }
      if @any_answer(copy choices) is some(better) {
        found = better
        break
      }

      if @has_given_up() { return none }
    }
  }

  found
}

// Decides the most urgent section, or else the next in order, as near to its length as the joins
// allow, and then the rest likewise. The answer is even, but the wrong section may have given way.
fn Search.any_answer(edit self, take choices: List<Choice>) -> List<Choice>? {
  claim @joins == old @joins and @order == old @order
  claim if result is some(found) { is_answer(found, old choices, @joins, @order) }

  if not narrow(edit choices, @joins) { return none }
  if not @balances.all(balance => balance.is_possible(choices)) { return none }

  undecided = @order.filter(section => choices[section].low < choices[section].high)
  section = undecided.min_by(each => -@urgency[each]) else return choices

  // Many choices of counts add up alike, and there's no need to try the rest again for each.
  position = Position {
    undecided,
    leads: @joins.map(join => decided_rows(choices, join.one) - decided_rows(choices, join.other)),
  }

  if @hopeless.has(position) { return none }

  step = choices[section].step
  for rows in choices[section].by_nearness(@wishes[section]) {
    if @has_given_up() { return none }
    choices[section] = Choice.only(rows, step)
    if @any_answer(copy choices) is some(found) { return found }
  }

  @note_dead_end(section, position)
  none
}

fn decided_rows(choices: [Choice], run: Run) -> Int {
  choices[run.from..run.to].sum(choice => if choice.low == choice.high { choice.low } else { 0 })
}
