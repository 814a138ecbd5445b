// What folding.stet keeps true as it goes, from which the claims of `fold` follow.
part of folding

// Whether no row leads to a change of color that `changes_met` leaves out.
spec fn are_all_met(changes_met: [RowColor?], passages: [Passage], colors: [RowColor]) -> Bool {
  every row, met in changes_met {
    every name: Text? {
      if met is not some(change) or change.name == name {
        leads_only_to(name, row, passages, colors)
      }
    }
  }
}

// Whether the repeat stands for the very rows that come after the first `done`.
spec fn is_true_of(again: Again, rows: [Text], done: Int) -> Bool {
  end = done + again.size * again.times
  again.from + again.size <= done <= end <= rows.size
    and rows[done..end] == rows[again.from..again.from + again.size].repeat(again.times)
}
