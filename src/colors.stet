// Works out the color of each row. It takes the counts as they are, so colors can't change them.
import ./design { Section, Stripe }

// A row below a piece's first color has no `name`. A piece's first row is never a change, since
// it's cast on in its color.
pub data RowColor { name: Text?, is_change: Bool }

// The color of each row, in one round of the stripes.
spec fn one_round(stripes: [Stripe]) -> [Text] {
  claim result.size == stripes.sum(stripe => stripe.rows) and result.size >= stripes.size

  last = stripes.last() else return []
  one_round(stripes[..stripes.size - 1]) + [last.color].repeat(last.rows)
}

spec fn striped(row: Int, stripes: [Stripe]) -> Text? {
  round = one_round(stripes)
  if round.is_empty() { none } else { round.get(row % round.size) }
}

// The last section up to this one that gives a color or stripes, or else the first.
spec fn last_given(section: Int, sections: [Section]) -> Int {
  claim 0 <= result <= max(section, 0)

  if section <= 0 or section >= sections.size { return 0 }
  if sections[section].stripes.is_empty() { last_given(section - 1, sections) } else { section }
}

// The color of a section's row, counted from 0. Every row counts since the stripes were given.
spec fn asked_color(section: Int, row: Int, sections: [Section], row_counts: [Size]) -> Text? {
  if section < 0 or section >= sections.size or section >= row_counts.size { return none }
  given = last_given(section, sections)
  striped(row_counts[..section].sum() - row_counts[..given].sum() + row, sections[given].stripes)
}

// The result has an item for each row of the piece.
pub fn row_colors(sections: [Section], row_counts: [Size]) -> List<RowColor> {
  require row_counts.size == sections.size
  claim result.size == row_counts.sum()
  claim every at, count in row_counts {
    every row in 0..count {
      result.get(row_counts[..at].sum() + row) is some(color)
        and color.name == asked_color(at, row, sections, row_counts)
    }
  }

  claim every row, color in result {
    color.is_change == (row > 0 and color.name != result[row - 1].name)
  }

  var names = List<Text?>(), stripes: [Stripe] = [], start = 0
  for at, section in sections {
    invariant start <= names.size and names.size == row_counts[..at].sum()
    invariant every below in 0..at {
      every row in 0..row_counts[below] {
        names.get(row_counts[..below].sum() + row) is some(name)
          and name == asked_color(below, row, sections, row_counts)
      }
    }

    invariant if at == 0 {
      stripes.is_empty()
    } else {
      stripes == sections[last_given(at - 1, sections)].stripes
        and start == row_counts[..last_given(at - 1, sections)].sum()
    }

    if not section.stripes.is_empty() {
      stripes = section.stripes
      start = names.size
    }

    done = names.size - start
    prove start == row_counts[..last_given(at, sections)].sum()
    names += List.filled_by(row_counts[at], row => color_after(done + row, stripes))
  }

  List.filled_by(names.size, row => RowColor {
    name: names[row],
    is_change: row > 0 and names[row] != names[row - 1],
  })
}

// The color that comes after `done` rows of the stripes.
fn color_after(done: Size, stripes: [Stripe]) -> Text? {
  claim result == striped(done, stripes)

  if stripes.is_empty() { return none }

  var left = done % stripes.sum(stripe => stripe.rows)
  for at, stripe in stripes {
    if left < stripe.rows {
      proof a_stripe_follows_those_before(stripes, at, left)
      return stripe.color
    }

    left -= stripe.rows
  }

  panic("what's left is less than one round of the stripes")
}

proof fn a_stripe_follows_those_before(stripes: [Stripe], at: Int, row: Int) {
  require 0 <= at < stripes.size, 0 <= row < stripes[at].rows
  claim one_round(stripes).get(stripes[..at].sum(stripe => stripe.rows) + row) == stripes[at].color

  if at < stripes.size - 1 {
    a_stripe_follows_those_before(stripes[..stripes.size - 1], at, row)
  }
}
