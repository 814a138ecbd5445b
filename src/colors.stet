// Works out the color of each row. It takes the counts as they are, so colors can't change them.
import ./design { Section, Stripe }

// A row below a piece's first color has no `name`. A piece's first row is never a change, since
// it's cast on in its color.
pub data RowColor { name: Text?, is_change: Bool }

// The result has an item for each row of the piece.
pub fn row_colors(sections: [Section], row_counts: [Size]) -> List<RowColor> {
  require row_counts.size == sections.size

  var names = List<Text?>(), stripes: [Stripe] = [], start = 0
  for at, section in sections {
    if not section.stripes.is_empty() {
      stripes = section.stripes
      start = names.size
    }

    for _ in 0..row_counts[at] { names.push(color_after(names.size - start, stripes)) }
  }

  List.filled_by(names.size, row => RowColor {
    name: names[row],
    is_change: row > 0 and names[row] != names[row - 1],
  })
}

// The color that comes after `done` rows of the stripes.
fn color_after(done: Size, stripes: [Stripe]) -> Text? {
  if stripes.is_empty() { return none }

  var left = done % stripes.sum(stripe => stripe.rows)
  for stripe in stripes {
    if left < stripe.rows { return stripe.color }
    left -= stripe.rows
  }

  panic("what's left is less than one round of the stripes")
}
