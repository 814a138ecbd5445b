// Evens out the rounding of row counts, so that edges that are sewn together have as many rows.
// Here the sections of all the pieces are numbered in one sequence.
//
// `settle` puts the modules in seams/ together:
// 1. join sorts the seams into groups that share no sections, and each group is settled by itself.
// 2. wish says which counts each of its sections may have, and in what order they give way.
// 3. search picks one count for each. It rules counts out with narrow and balance, and balance uses
//    totals to see which lengths an edge could have.
part proofs/seams

import ./seams/join { Join, groups }
import ./seams/narrow { can_be_even, fewest }
import ./seams/search { search }
import ./seams/wish { Choice, Wish, are_for, are_within, in_turn }
import ./source { Problem }

// Dead ends only come up where two edges share some of their sections, but not all. Such seams can
// be tangled into a puzzle that would take years.
const max_dead_ends = 20_000

// Returns a row count for each section, which is its nearest unless it has to give way. Plain
// sections give way first, and then whole repeats, from the shortest repeat to the tallest. Among
// like repeats it's the longest section, and of two like sections the later. Joins that take more
// than `patience` dead ends to settle that way are refused.
pub fn settle(wishes: [Wish], joins: [Join], patience: Size = max_dead_ends) -> List<Size> {
  claim if succeeds {
    every join in joins { join.is_even_in(result) }
  }

  claim if succeeds {
    result.size == wishes.size and every at, wish in wishes { wish.is_met_by(result[at]) }
  }

  var choices = wishes.map(wish => Choice.only(wish.nearest(), wish.counts.step))
  linked = groups(wishes.size, joins)
  for at, group in linked {
    invariant are_for(choices, wishes)

    // Groups share no sections, so settling one leaves the earlier ones as they are.
    invariant every earlier in 0..at {
      every join in linked[earlier].joins { is_settled(join, choices) }
    }

    spec before = choices

    // Nothing strays from its length by more than the tallest repeat that it's sewn to.
    reach = group.sections.map(section => wishes[section].counts.least).max()
      else panic("a join has sections")
    for section in group.sections {
      invariant every each in 0..choices.size {
        group.sections.has(each) or choices[each] == before[each]
      }

      choices[section] = wishes[section].within(reach)
    }

    order = in_turn(group.sections, wishes)
    spec opened = choices
    choices = search(wishes, group.joins, order, choices, patience)
      else fail Problem { line: group.joins[0].line, message: no_match }
    proof narrowing_keeps_wishes(opened, choices, wishes)
    prove every join in group.joins { is_settled(join, choices) } by {
      one_count_each_settles(join, choices)
    }

    prove every earlier in 0..at {
      every join in linked[earlier].joins { is_settled(join, choices) }
    } by {
      a_join_stays_settled(join, before, choices)
    }
  }

  prove every join in joins { is_settled(join, choices) }

  choices.map(choice => choice.low)
}

const no_match = `at this gauge, no equal row counts were found near the lengths of this seam and those that it meets. Try leaving out "whole repeats", or merging very short sections`
