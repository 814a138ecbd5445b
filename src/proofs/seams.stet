// Why the search in seams.stet ends with even seams. Choices only ever narrow. A pass that narrows
// nothing has seen that each edge can reach the one across from it, so once every section of a
// join has a single count, its edges are equal.
part of seams

spec fn Join.has(self, section: Int) -> Bool {
  @one.from <= section < @one.to or @other.from <= section < @other.to
}

spec fn Join.lies_in(self, section_count: Int) -> Bool {
  @one.to <= section_count and @other.to <= section_count
}

spec fn has_one_label(join: Join, labels: [Int]) -> Bool {
  join.lies_in(labels.size) and every section in 0..labels.size {
    if join.has(section) { labels[section] == labels[join.one.from] }
  }
}

spec fn Choice.is_decided(self) -> Bool { @low == @high }

spec fn Choice.is_within(self, wider: Choice) -> Bool {
  wider.low <= @low
    and @high <= wider.high
    and @step == wider.step
    and @low % @step == wider.low % @step
}

spec fn are_within(choices: [Choice], wider: [Choice]) -> Bool {
  choices.size == wider.size and every at, choice in choices { choice.is_within(wider[at]) }
}

spec fn Choice.is_for(self, wish: Wish) -> Bool {
  @step == wish.counts.step and wish.is_met_by(@low) and every rows in @low..=@high {
    if wish.counts.has(rows) { wish.is_near(rows) }
  }
}

spec fn are_for(choices: [Choice], wishes: [Wish]) -> Bool {
  choices.size == wishes.size and every at, choice in choices { choice.is_for(wishes[at]) }
}

spec fn fewest(run: Run, choices: [Choice]) -> Int {
  if run.to > choices.size { 0 } else { choices[run.from..run.to].sum(choice => choice.low) }
}

spec fn most(run: Run, choices: [Choice]) -> Int {
  if run.to > choices.size { 0 } else { choices[run.from..run.to].sum(choice => choice.high) }
}

spec fn can_reach(edge: Run, across: Run, choices: [Choice]) -> Bool {
  edge.to <= choices.size and fewest(across, choices) <= most(edge, choices)
}

spec fn can_be_even(join: Join, choices: [Choice]) -> Bool {
  can_reach(join.one, join.other, choices) and can_reach(join.other, join.one, choices)
}

spec fn Search.is_answer(self, found: [Choice], choices: [Choice]) -> Bool {
  are_within(found, choices)
    and (every section in @order { section < found.size and found[section].is_decided() })
    and every join in @joins { can_be_even(join, found) }
}

spec fn is_decided(join: Join, choices: [Choice]) -> Bool {
  every section in 0..choices.size {
    if join.has(section) { choices[section].is_decided() }
  }
}

spec fn is_settled(join: Join, choices: [Choice]) -> Bool {
  join.lies_in(choices.size)
    and is_decided(join, choices)
    and fewest(join.one, choices) == fewest(join.other, choices)
}

proof fn narrowing_keeps_wishes(wider: [Choice], choices: [Choice], wishes: [Wish]) {
  require are_for(wider, wishes), are_within(choices, wider)
  claim are_for(choices, wishes)
}

proof fn one_count_each_settles(join: Join, choices: [Choice]) {
  require can_be_even(join, choices), is_decided(join, choices)
  claim is_settled(join, choices)
}

proof fn a_join_stays_settled(join: Join, before: [Choice], choices: [Choice]) {
  require is_settled(join, before), choices.size == before.size
  require every section in 0..choices.size {
    if join.has(section) { choices[section] == before[section] }
  }

  claim is_settled(join, choices)

  prove choices[join.one.from..join.one.to] == before[join.one.from..join.one.to]
}
