// All that a comma can mean:
// - Between two digits it's a decimal comma, and anywhere else it ends a part of the line.
// - A list of sizes or of stitches has no decimals, so there every comma is like a space.
// - It never separates the measurements of two sizes. One that looks as if it might is refused.
import ./gauge { Number }
import ./source { Line, words }

// The words of each part between commas. A decimal comma stays in its word.
pub fn clauses(text: Str) -> List<List<Text>> {
  var parts = List<List<Text>>(), start = 0
  for at, byte in text.bytes {
    is_decimal = 0 < at < text.size - 1 and text[at - 1].is_digit() and text[at + 1].is_digit()
    if byte == ',' and not is_decimal {
      parts.push(words(text[start..at]))
      start = at + 1
    }
  }

  parts.push(words(text[start..]))
  parts
}

// The words of a list such as `104,110,116` or `k2, p2`.
pub fn listed_words(text: Str) -> List<Text> { words(text.replace(",", " ")) }

// Reads a number with a decimal point or a decimal comma.
pub fn read_number(text: Str) -> Number? { Number.read(with_decimal_point(text)) }

fn with_decimal_point(text: Str) -> Text { text.replace(",", ".") }

// Fails if the measurement `text` could have been meant as one for each size.
pub fn refuse_unclear_comma(line: Line, text: Str, size_count: Size) {
  if size_count < 2 or not could_list_sizes(text) { return }

  // Something like `31,33,35` can't be a decimal.
  decimal = with_decimal_point(text)
  or_else = if decimal.count(".") == 1 { ", or {decimal} for a decimal" } else { "" }
  fail line.problem("{text} is unclear. Write {text.replace(",", "/")} for one per size{or_else}")
}

// Whether it has no `/`, and a comma with two or more digits after it, as in `31,33`.
fn could_list_sizes(text: Str) -> Bool {
  not text.has('/')
    and text.split(',')
      .list()[1..]
      .any(after => after.size >= 2 and after[0].is_digit() and after[1].is_digit())
}

expect clauses("4,5 cm long,in rib, ") == [["4,5", "cm", "long"], ["in", "rib"], []]
expect read_number("2,25") == 2.25
expect read_number("2.2.5") is none
expect listed_words("104,110 , 116,") == ["104", "110", "116"]
