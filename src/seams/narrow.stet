// Rules out counts by comparing the fewest and the most rows that the edges of each join could
// have.
import ./join { Join, Run }
import ./wish { Choice, are_within }

// Drops the counts that no edge across a seam could match. Returns false if a section has none
// left.
pub fn narrow(edit choices: List<Choice>, joins: [Join]) -> Bool {
  claim if result {
    are_within(choices, old choices) and every join in joins { can_be_even(join, choices) }
  }

  loop {
    before = copy choices
    for at, join in joins {
      invariant are_within(choices, before)
      invariant if choices == before {
        every earlier in 0..at { can_be_even(joins[earlier], before) }
      }

      if not narrow_edge(edit choices, join.one, join.other) { return false }
      if not narrow_edge(edit choices, join.other, join.one) { return false }
    }

    if choices == before { return true }
  }
}

fn narrow_edge(edit choices: List<Choice>, edge: Run, across: Run) -> Bool {
  claim if result { are_within(choices, old choices) }
  claim if result and choices == old choices { can_reach(edge, across, choices) }

  (low, high) = extent(choices, edge)
  (least, most) = extent(choices, across)
  for edit choice in choices[edge.from..edge.to] {
    choice =
      choice.between(least - (high - choice.high), most - (low - choice.low)) else return false
  }

  true
}

// The fewest and the most rows that a run of sections could have.
fn extent(choices: [Choice], run: Run) -> (Int, Int) {
  part = choices[run.from..run.to]
  (part.sum(choice => choice.low), part.sum(choice => choice.high))
}

pub spec fn fewest(run: Run, choices: [Choice]) -> Int {
  if run.to > choices.size { 0 } else { choices[run.from..run.to].sum(choice => choice.low) }
}

spec fn most(run: Run, choices: [Choice]) -> Int {
  if run.to > choices.size { 0 } else { choices[run.from..run.to].sum(choice => choice.high) }
}

spec fn can_reach(edge: Run, across: Run, choices: [Choice]) -> Bool {
  edge.to <= choices.size and fewest(across, choices) <= most(edge, choices)
}

pub spec fn can_be_even(join: Join, choices: [Choice]) -> Bool {
  can_reach(join.one, join.other, choices) and can_reach(join.other, join.one, choices)
}
