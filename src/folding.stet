// Folds repeated rows back up. Two rows are the same if they have the same words, so rows of
// different widths fold together when their repeats are open.
import ./repeats { copies_of }

// One line of a pattern.
pub type Passage = written(Text) | again(Again)

// Work the `size` rows from the one at index `from`, `times` times.
pub data Again { from: Size, size: Size, times: Size }

pub fn Passage.row_count(self) -> Size {
  match self {
    :written(_) => 1
    :again(again) => again.size * again.times
  }
}

// The rows that a knitter works by following the passages.
spec fn unfolded(passages: [Passage]) -> [Text] {
  last = passages.last() else return []
  before = unfolded(passages[..passages.size - 1])
  match last {
    :written(row) => before + [row]
    :again(again) =>
      before + (before.slice(again.from, again.from + again.size) else []).repeat(again.times)
  }
}

// Looking back for fewer rows than this is more trouble than reading them again.
const fewest_folded = 4

pub fn fold(rows: [Text]) -> List<Passage> {
  claim unfolded(result) == rows

  var passages = List<Passage>(), breaks: List<Size> = [0], done = 0
  while done < rows.size {
    passage: Passage = if breaks.last() == done
        and longest_again(rows, breaks, done) is some(again) {
      :again(again)
    } else {
      :written(rows[done])
    }

    done += passage.row_count()

    // Knitters think in pairs of rows, so a repeat always starts on the right side.
    if done % 2 == 0 { breaks.push(done) }
    passages.push(passage)
  }

  passages
}

// The repeat of earlier rows that covers the most rows after the first `done`. It starts and ends
// at `breaks`, between passages, so that a knitter never has to begin in the middle of a line.
fn longest_again(rows: [Text], breaks: [Size], done: Size) -> Again? {
  require done <= rows.size
  claim if result is some(again) { is_true_of(again, rows, done) }

  var best: Again? = none, most = fewest_folded - 1
  for at, from in breaks {
    for to in breaks[at + 1..] {
      unit = rows[..done][from..to]
      times = copies_of(unit, rows[done..])
      if times == 0 { break }

      covered = times * unit.size
      if covered > most or (covered == most and best is some(longer) and unit.size < longer.size) {
        best = Again { from, size: unit.size, times }
        most = covered
      }
    }
  }

  best
}

spec fn is_true_of(again: Again, rows: [Text], done: Int) -> Bool {
  end = done + again.size * again.times
  again.from + again.size <= done <= end <= rows.size
    and rows[done..end] == rows[again.from..again.from + again.size].repeat(again.times)
}
