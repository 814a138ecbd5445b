// Why `settle` ends with even seams. Choices only ever narrow. A pass that narrows nothing has seen
// that each edge can reach the one across from it, so once every section of a join has a single
// count, its edges are equal.
part of seams

spec fn is_decided(join: Join, choices: [Choice]) -> Bool {
  every section in 0..choices.size {
    if join.has(section) { choices[section].is_decided() }
  }
}

spec fn is_settled(join: Join, choices: [Choice]) -> Bool {
  join.lies_in(choices.size)
    and is_decided(join, choices)
    and fewest(join.one, choices) == fewest(join.other, choices)
}

proof fn narrowing_keeps_wishes(wider: [Choice], choices: [Choice], wishes: [Wish]) {
  require are_for(wider, wishes), are_within(choices, wider)
  claim are_for(choices, wishes)
}

proof fn one_count_each_settles(join: Join, choices: [Choice]) {
  require can_be_even(join, choices), is_decided(join, choices)
  claim is_settled(join, choices)
}

proof fn a_join_stays_settled(join: Join, before: [Choice], choices: [Choice]) {
  require is_settled(join, before), choices.size == before.size
  require every section in 0..choices.size {
    if join.has(section) { choices[section] == before[section] }
  }

  claim is_settled(join, choices)

  prove choices[join.one.from..join.one.to] == before[join.one.from..join.one.to]
}
