// Why the search in seams.stet ends with even seams. Choices only ever narrow. A pass that narrows
// nothing has seen that each edge can reach the one across from it, so once every section of a
// join has a single count, its edges are equal.
part of seams

spec fn fewest(run: Run, choices: [Choice]) -> Int {
  if run.to > choices.size { 0 } else { choices[run.from..run.to].sum(choice => choice.low) }
}

spec fn most(run: Run, choices: [Choice]) -> Int {
  if run.to > choices.size { 0 } else { choices[run.from..run.to].sum(choice => choice.high) }
}

spec fn can_reach(edge: Run, across: Run, choices: [Choice]) -> Bool {
  edge.to <= choices.size and fewest(across, choices) <= most(edge, choices)
}

spec fn can_be_even(join: Join, choices: [Choice]) -> Bool {
  can_reach(join.one, join.other, choices) and can_reach(join.other, join.one, choices)
}

spec fn Search.is_answer(self, found: [Choice], choices: [Choice]) -> Bool {
  are_within(found, choices)
    and (every section in @order { section < found.size and found[section].is_decided() })
    and every join in @joins { can_be_even(join, found) }
}

spec fn is_decided(join: Join, choices: [Choice]) -> Bool {
  every section in 0..choices.size {
    if join.has(section) { choices[section].is_decided() }
  }
}

spec fn is_settled(join: Join, choices: [Choice]) -> Bool {
  join.lies_in(choices.size)
    and is_decided(join, choices)
    and fewest(join.one, choices) == fewest(join.other, choices)
}

proof fn narrowing_keeps_wishes(wider: [Choice], choices: [Choice], wishes: [Wish]) {
  require are_for(wider, wishes), are_within(choices, wider)
  claim are_for(choices, wishes)
}

proof fn one_count_each_settles(join: Join, choices: [Choice]) {
  require can_be_even(join, choices), is_decided(join, choices)
  claim is_settled(join, choices)
}

proof fn a_join_stays_settled(join: Join, before: [Choice], choices: [Choice]) {
  require is_settled(join, before), choices.size == before.size
  require every section in 0..choices.size {
    if join.has(section) { choices[section] == before[section] }
  }

  claim is_settled(join, choices)

  prove choices[join.one.from..join.one.to] == before[join.one.from..join.one.to]
}
