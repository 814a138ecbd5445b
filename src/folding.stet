// Folds repeated rows back up. Two rows are the same if they have the same words, so rows of
// different widths fold together when their repeats are open.
part proofs/folding

import ./as_folded { keep_to_colors, leads_only_to, unfolded }
import ./colors { RowColor }
import ./repeats { copies_of }

// One line of a pattern.
pub type Passage = written(Text) | again(Again)

// Work the `size` rows from the one at index `from`, `times` times.
pub data Again { from: Size, size: Size, times: Size }

pub fn Passage.row_count(self) -> Size {
  match self {
    :written(_) => 1
    :again(again) => again.size * again.times
  }
}

// Looking back for fewer rows than this is more trouble than reading them again.
const fewest_folded = 4

// A change of color is told between two passages, so each stripe is folded in turn.
pub fn fold(rows: [Text], colors: [RowColor]) -> List<Passage> {
  require colors.size == rows.size
  claim unfolded(result) == rows
  claim keep_to_colors(result, colors)

  var folding = Folding { rows, colors }
  while folding.done() < rows.size {
    stripe_end = end_of_stripe(colors, folding.done())
    while folding.done() < stripe_end { folding.add_passage(stripe_end) }
  }

  folding.passages
}

// The index of the first change of color after the row at `from`, or else the number of rows.
fn end_of_stripe(colors: [RowColor], from: Size) -> Size {
  claim from < result <= colors.size and every row in from + 1..result { not colors[row].is_change }

  later = colors[from + 1..]
  from + 1 + (later.find_where(color => color.is_change) else later.size)
}

// Rows that are partly folded. Only `add_passage` changes it, which keeps its lists in step.
type Folding {
  rows: [Text],
  colors: [RowColor],
  passages: List<Passage> = [],
  breaks: List<Size> = [0],           // the right-side rows where passages start
  changes_met: List<ChangeMet> = [],  // for each row that's done
}
  claim @changes_met.size <= @rows.size and @colors.size == @rows.size
  claim unfolded(@passages) == @rows[..@changes_met.size]
  claim keep_to_colors(@passages, @colors)
  claim are_all_met(@changes_met, @passages, @colors)

// The "Change to" line that a knitter meets by going back to a row. It stands just above the row's
// passage, or above one that the passage sends them on to.
type ChangeMet = no_change | change_to(Text?)

// How many of the rows the passages stand for.
fn Folding.done(self) -> Size { @changes_met.size }

// Adds the longest repeat that stops by `stripe_end`, or else writes the next row out.
fn Folding.add_passage(edit self, stripe_end: Size) {
  proved require @done() < stripe_end <= @rows.size
  proved require every row in @done() + 1..stripe_end { not @colors[row].is_change }
  claim @rows == old @rows and @colors == old @colors

  // Knitters think in pairs of rows, so a repeat always starts on the right side.
  passage: Passage = if @done() % 2 == 0 and @longest_again(stripe_end) is some(again) {
    :again(again)
  } else {
    :written(@rows[@done()])
  }

  change = @change_met_by(passage)
  end = @done() + passage.row_count()
  @changes_met.grow_to(end, change)
  if end % 2 == 0 { @breaks.push(end) }
  @passages.push(passage)
}

// A repeat only leads to changes to its own color, so the next row's color names them all.
fn Folding.change_met_by(self, next: Passage) -> ChangeMet {
  color = @colors[@done()]
  repeats_a_change = next is :again(again)
    and @changes_met[again.from..again.from + again.size].any(met => met != :no_change)
  if color.is_change or repeats_a_change { :change_to(color.name) } else { :no_change }
}

// The repeat of earlier rows that covers the most of those still to do, up to `stripe_end`. It
// starts and ends at breaks, so that a knitter never has to begin in the middle of a line.
fn Folding.longest_again(self, stripe_end: Size) -> Again? {
  require @done() <= stripe_end <= @rows.size
  claim if result is some(again) {
    is_true_of(again, @rows[..stripe_end], @done()) and @is_clear_of_other_colors(again)
  }

  earlier = @rows[..@done()]
  ahead = @rows[@done()..stripe_end]
  var best: Again? = none, most = fewest_folded - 1
  for at, from in @breaks {
    for to in @breaks[at + 1..] {
      unit = earlier[from..to]
      times = copies_of(unit, ahead)
      if times == 0 or not @can_be_reworked(from, to) { break }

      covered = times * unit.size
      if covered > most or (covered == most and best is some(longer) and unit.size < longer.size) {
        best = Again { from, size: unit.size, times }
        most = covered
      }
    }
  }

  best
}

// Whether a knitter can go back to the rows from `from` up to `to` in the next row's color. A
// "Change to" line between them would seem to be part of the repeat, whatever color it names. One
// that's just above them, or that they lead to, does no harm if it names the color in hand.
fn Folding.can_be_reworked(self, from: Size, to: Size) -> Bool {
  in_hand = @colors[@done()].name
  has_change_between = @colors[from + 1..to].any(color => color.is_change)
  not has_change_between
    and @changes_met[from..to].all(met => met is not :change_to(name) or name == in_hand)
}
