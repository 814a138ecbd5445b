// Finds sections whose totals must agree, and says whether they still can.
import ./join { Join, Run }
import ./totals { Totals, can_agree }
import ./wish { Choice }

// Each side is a list of sections, and all the sides need the same number of rows in all.
pub type Balance { sides: List<List<Size>> }

// The balances that follow from the joins. Any counts that make the joins even meet them all.
pub fn balances(joins: [Join]) -> List<Balance> {
  between_edges(joins) + joins.filter_map(outer => around_inner_joins(outer, joins))
}

// Edges that are sewn to one another, however indirectly, such as all the strips of a blanket.
fn between_edges(joins: [Join]) -> List<Balance> {
  var lists = List<List<Run>>()
  for join in joins {
    var merged: List<Run> = [join.one, join.other]
    for runs in lists {
      if not runs.has(join.one) and not runs.has(join.other) { continue }
      for run in runs { merged.push_unique(run) }
    }

    lists.retain(runs => not merged.has(runs[0]))
    lists.push(merged)
  }

  lists.map(runs => Balance { sides: runs.map(run => run.sections()) })
}

// What's left of a join's edges without the joins that lie inside it. Those have to be even, so the
// rest has to be too. It's none if no join lies inside `outer`.
fn around_inner_joins(outer: Join, joins: [Join]) -> Balance? {
  var one_left = outer.one.sections(), other_left = outer.other.sections(), has_inner = false
  for inner in joins {
    for (one, other) in [(inner.one, inner.other), (inner.other, inner.one)] {
      if one != outer.one and one.lies_among(one_left) and other.lies_among(other_left) {
        one_left.retain(section => not one.has(section))
        other_left.retain(section => not other.has(section))
        has_inner = true
      }
    }
  }

  if has_inner { Balance { sides: [one_left, other_left] } } else { none }
}

// Whether there's a number of rows that every side could have.
pub fn Balance.is_possible(self, choices: [Choice]) -> Bool {
  can_agree(@sides.map(side => totals_of(side, choices)))
}

// Every number of rows that the sections could have in all. Those with one step make a single term.
fn totals_of(sections: [Size], choices: [Choice]) -> Totals {
  var totals = Totals.new()
  for step, alike in sections.group_by(section => choices[section].step) {
    low = alike.sum(section => choices[section].low)
    high = alike.sum(section => choices[section].high)
    totals.add(low, high, step)
  }

  totals
}
