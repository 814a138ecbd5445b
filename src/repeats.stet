// Finds what repeats in a list, whether of stitches or of rows.

// How many copies of `unit` come one after another at the front of `items`.
pub fn copies_of<T: Equal + Copy>(unit: [T], items: [T]) -> Size {
  require unit.size >= 1
  claim result * unit.size <= items.size and items[..result * unit.size] == unit.repeat(result)

  var copies = 0, end = 0
  while items[end..].starts_with(unit) {
    invariant end == copies * unit.size
      and end <= items.size
      and items[..end] == unit.repeat(copies)

    copies += 1
    end += unit.size
  }

  copies
}

// A list, written as `head`, then `unit` several times, and then `tail`.
pub data Split<T> { head: List<T>, unit: List<T>, times: Size, tail: List<T> }

// Splits `items` around the repeat that saves the most writing. It's none if nothing repeats.
pub fn split_at_repeat<T: Equal + Copy>(items: [T]) -> Split<T>? {
  claim if result is some(split) {
    split.head + split.unit.repeat(split.times) + split.tail == items
  }

  (start, size) = try best_unit(items)
  unit = items[start..start + size]
  times = copies_of(unit, items[start..])
  Split {
    head: copy items[..start],
    unit: copy unit,
    times,
    tail: copy items[start + times * size..],
  }
}

// Returns where the unit starts, and its size.
fn best_unit<T: Equal + Copy>(items: [T]) -> (Size, Size)? {
  var best: (Size, Size)? = none, best_saving = 0
  for size in 1..=items.size / 2 {
    if items.size - size <= best_saving { break }

    // From `start` to `at`, every item is the same as the one that's `size` before it.
    var start = 0
    for at in size..=items.size {
      if at < items.size and items[at] == items[at - size] { continue }
      saving = (at - start) / size * size - size
      if saving > best_saving {
        best = (start + tidy_shift(items[start..at], size), size)
        best_saving = saving
      }

      start = at - size + 1
    }
  }

  best
}

// How much later to start a unit so that it doesn't cut a run in two, as `k1, p2, k1` does.
fn tidy_shift<T: Equal + Copy>(repeating: [T], size: Size) -> Size {
  for shift in 0..min(size, repeating.size - 2 * size + 1) {
    if repeating[shift] != repeating[shift + size - 1] { return shift }
  }

  0
}

expect copies_of([1, 2], [1, 2, 1, 2, 1, 3, 1, 2]) == 2
expect split_at_repeat([1, 2, 3]) is none

expect split_at_repeat([9, 1, 2, 2, 1, 1, 2, 2, 1, 1, 2, 2, 1, 1, 9])
  == Split { head: [9, 1], unit: [2, 2, 1, 1], times: 3, tail: [9] }
