// What it means for folded rows to be knitted as they're written out. Only claims use this module.
import ./colors { RowColor }
import ./folding { Again, Passage }

// The rows that a knitter works by following the passages.
pub spec fn unfolded(passages: [Passage]) -> [Text] {
  last = passages.last() else return []
  before = unfolded(passages[..passages.size - 1])
  match last {
    :written(row) => before + [row]
    :again(again) =>
      before + (before.slice(again.from, again.from + again.size) else []).repeat(again.times)
  }
}

// Whether a knitter who goes back to `row` is told to change to no color but `name`, either just
// above it or above any row that it sends them on to, however many repeats lie between.
pub spec fn leads_only_to(name: Text?, row: Int, passages: [Passage], colors: [RowColor]) -> Bool {
  last = passages.last() else return true
  before = passages[..passages.size - 1]
  if row < unfolded(before).size { return leads_only_to(name, row, before, colors) }
  if colors.get(row) is some(color) and color.is_change and color.name != name { return false }
  :again(again) = last else return true
  every named in again.from..again.from + again.size { leads_only_to(name, named, before, colors) }
}

// Whether a repeat that comes after the passages `before` leaves no doubt about its color. It hides
// no change, the rows that it refers to have none between them, and they lead to no other color.
spec fn is_in_one_color(again: Again, before: [Passage], colors: [RowColor]) -> Bool {
  done = unfolded(before).size
  own = colors.get(done) else return false
  (every named in again.from..again.from + again.size {
    leads_only_to(own.name, named, before, colors)
  })
    and every row, color in colors {
      if done < row < done + again.size * again.times
          or again.from < row < again.from + again.size {
        not color.is_change
      }
    }
}

// Whether every repeat is in one color.
pub spec fn keep_to_colors(passages: [Passage], colors: [RowColor]) -> Bool {
  last = passages.last() else return true
  before = passages[..passages.size - 1]
  keep_to_colors(before, colors)
    and if last is :again(again) { is_in_one_color(again, before, colors) } else { true }
}
