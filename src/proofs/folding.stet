// What folding.stet keeps true as it goes, from which the claims of `fold` follow.
part of folding

// Whether no row leads to a change of color that `changes_met` leaves out.
spec fn are_all_met(changes_met: [ChangeMet], passages: [Passage], colors: [RowColor]) -> Bool {
  every row, met in changes_met {
    every name: Text? {
      if met is not :change_to(named) or named == name {
        leads_only_to(name, row, passages, colors)
      }
    }
  }
}

// Whether the repeat stands for the very rows that come after the first `done`.
spec fn is_true_of(again: Again, rows: [Text], done: Int) -> Bool {
  end = done + again.size * again.times
  again.from + again.size <= done <= end <= rows.size
    and rows[done..end] == rows[again.from..again.from + again.size].repeat(again.times)
}

// Whether the repeat's rows have no change between them, and lead to none but the next row's.
spec fn Folding.is_clear_of_other_colors(self, again: Again) -> Bool {
  own = @colors.get(@changes_met.size) else return false
  again.from + again.size <= @changes_met.size
    and (every row in again.from + 1..again.from + again.size { not @colors[row].is_change })
    and every row in again.from..again.from + again.size {
      @changes_met[row] is not :change_to(name) or name == own.name
    }
}
