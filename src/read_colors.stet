// Reads the words after `color` or `stripes` in a section.
import ./design { Stripe, StripeRows, max_stripe_rows }
import ./source { Line }

// One color is a single stripe, worked over and over.
pub fn read_color(line: Line, words: [Text]) -> List<Stripe> {
  [word] = words else fail line.problem(`expected one word for the color, as in "color navy"`)
  [Stripe { color: color_named(line, word), rows: 1 }]
}

pub fn read_stripes(line: Line, words: [Text]) -> List<Stripe> {
  var stripes = List<Stripe>()
  for pair in words.chunks(2) {
    color = color_named(line, pair[0])
    count = pair.get(1) else fail line.problem("the stripe of {color} needs its number of rows")
    stripes.push(Stripe { color, rows: read_rows(line, count) })
  }

  if stripes.size < 2 {
    fail line.problem(
      `stripes need two or more colors, each with its rows, as in "stripes navy 4 white 2"`
    )
  }

  stripes
}

fn color_named(line: Line, word: Str) -> Text {
  if word[0].is_digit() {
    fail line.problem("expected a color, which can't begin with a digit, but found \"{word}\"")
  }

  word
}

fn read_rows(line: Line, word: Str) -> StripeRows {
  if word.parse_digits(10) is some(number) and StripeRows.of(number) is some(rows) { return rows }
  fail line.problem(
    "expected a whole number of rows from 1 to {max_stripe_rows}, but found \"{word}\""
  )
}
