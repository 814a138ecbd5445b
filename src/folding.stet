// Folds repeated rows back up. Two rows are the same if they have the same words, so rows of
// different widths fold together when their repeats are open.
part proofs/folding

import ./as_folded { keep_to_colors, leads_only_to, unfolded }
import ./colors { RowColor }
import ./repeats { copies_of }

// One line of a pattern.
pub type Passage = written(Text) | again(Again)

// Work the `size` rows from the one at index `from`, `times` times.
pub data Again { from: Size, size: Size, times: Size }

pub fn Passage.row_count(self) -> Size {
  match self {
    :written(_) => 1
    :again(again) => again.size * again.times
  }
}

// Looking back for fewer rows than this is more trouble than reading them again.
const fewest_folded = 4

// A change of color is told between two passages, so a repeat stops where its stripe ends.
pub fn fold(rows: [Text], colors: [RowColor]) -> List<Passage> {
  require colors.size == rows.size
  claim unfolded(result) == rows
  claim keep_to_colors(result, colors)

  var passages = List<Passage>(), breaks: List<Size> = [0], done = 0, stripe_end = 0
  var changes_met = List<RowColor?>()  // for each row, any change of color that it leads to
  while done < rows.size {
    invariant done <= stripe_end <= rows.size and unfolded(passages) == rows[..done]
    invariant every row in done + 1..stripe_end { not colors[row].is_change }
    invariant keep_to_colors(passages, colors)
    invariant changes_met.size == done and are_all_met(changes_met, passages, colors)

    if done == stripe_end { stripe_end = end_of_stripe(colors, done) }
    passage: Passage = if breaks.last() == done
        and longest_again(rows[..stripe_end], colors, changes_met, breaks, done) is some(again) {
      :again(again)
    } else {
      :written(rows[done])
    }

    change = change_met(passage, colors[done], changes_met)
    changes_met.grow_by(passage.row_count(), change)
    done += passage.row_count()

    // Knitters think in pairs of rows, so a repeat always starts on the right side.
    if done % 2 == 0 { breaks.push(done) }
    passages.push(passage)
  }

  passages
}

// The index of the first change of color after the row at `from`, or else the number of rows.
fn end_of_stripe(colors: [RowColor], from: Size) -> Size {
  claim from < result <= colors.size and every row in from + 1..result { not colors[row].is_change }

  later = colors[from + 1..]
  from + 1 + (later.find_where(color => color.is_change) else later.size)
}

// The change of color that stands just above a passage, or that any row it repeats leads to.
// They're all to the passage's own `color`.
fn change_met(passage: Passage, color: RowColor, changes_met: [RowColor?]) -> RowColor? {
  repeats_a_change = passage is :again(again)
    and changes_met[again.from..again.from + again.size].any(change => change is not none)
  if color.is_change or repeats_a_change { color } else { none }
}

// Whether a knitter who goes back to these rows with `color` in hand meets no word of another.
fn can_be_reworked(earlier: [RowColor], changes_met: [RowColor?], color: RowColor) -> Bool {
  end_of_stripe(earlier, 0) == earlier.size
    and changes_met.all(met => met is not some(change) or change.name == color.name)
}

// The repeat of earlier rows that covers the most rows after the first `done`. It starts and ends
// at `breaks`, between passages, so that a knitter never has to begin in the middle of a line.
fn longest_again(
  rows: [Text],
  colors: [RowColor],
  changes_met: [RowColor?],
  breaks: [Size],
  done: Size,
) -> Again? {
  require done <= rows.size
  claim if result is some(again) { is_true_of(again, rows, done) }
  claim if result is some(again) {
    can_be_reworked(
      colors[again.from..again.from + again.size],
      changes_met[again.from..again.from + again.size],
      colors[done],
    )
  }

  var best: Again? = none, most = fewest_folded - 1
  for at, from in breaks {
    for to in breaks[at + 1..] {
      unit = rows[..done][from..to]
      times = copies_of(unit, rows[done..])
      if times == 0 or not can_be_reworked(colors[from..to], changes_met[from..to], colors[done]) {
        break
      }

      covered = times * unit.size
      if covered > most or (covered == most and best is some(longer) and unit.size < longer.size) {
        best = Again { from, size: unit.size, times }
        most = covered
      }
    }
  }

  best
}
