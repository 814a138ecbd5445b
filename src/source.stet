// The layout of a design file: headings at the margin, each with indented lines below it.
import unicode

// Something that the designer has to change, and the line that says it.
pub data Problem { line: Int, message: Text }

// A line's text, without its comment or the space around it.
pub data Line { number: Int, text: Text }

pub fn Line.problem(self, message: Str) -> Problem { Problem { line: @number, message } }

pub data Block { heading: Line, body: List<Line> = [] }

pub fn Block.keyword(self) -> Text { words(@heading.text).first() else panic("no line is blank") }

// Reads a heading that stands alone.
pub fn Block.words_after_keyword(self) -> List<Text> {
  if @body.first() is some(line) {
    fail line.problem("only the rows of a motif and the sections of a piece are indented")
  }

  rest = copy words(@heading.text)[1..]
  if rest.is_empty() {
    fail @heading.problem("expected more after \"{@keyword()}\"")
  }

  rest
}

pub fn words(text: Str) -> List<Text> { unicode.words(text).map(word => copy word) }

// A comment starts at a `#` that's first on its line, or that's a word by itself.
fn without_comment(line: Str) -> Str {
  if unicode.trim(line).starts_with("#") { return "" }

  var is_after_space = false
  for (at, char) in unicode.char_indices(line) {
    if char == '#' and is_after_space and is_word_end(line[at + 1..]) { return line[..at] }
    is_after_space = char.is_space()
  }

  line
}

fn is_word_end(rest: Str) -> Bool {
  next = rest.chars.first() else return true
  next.is_space()
}

pub fn blocks(source: Str) -> List<Block> {
  var found = List<Block>()
  for index, whole in source.trim_prefix("\u{feff}").lines() {
    uncommented = without_comment(whole)
    line = Line { number: index + 1, text: unicode.trim(uncommented) }
    if line.text.is_empty() { continue }

    // Names are printed in the pattern, so they mustn't be able to control the terminal.
    if line.text.chars.any(char => char != '\t' and char.is_unsafe_to_print()) {
      fail line.problem("this line has a control character in it")
    }

    if uncommented.starts_with(line.text) {
      found.push(Block { heading: line })
    } else {
      edit block =
        found.last() else fail line.problem("this line is indented, but has no heading above it")
      block.body.push(line)
    }
  }

  found
}

test "indented lines belong to the heading above, and comments are dropped" {
  expect blocks("\u{feff}motif rib # ribbing\r\n\n  # note\n\tk2 p2\r\ntitle Ärm") == [
    Block {
      heading: Line { number: 1, text: "motif rib" },
      body: [Line { number: 4, text: "k2 p2" }],
    },
    Block { heading: Line { number: 5, text: "title Ärm" } },
  ]
  expect blocks("  k2") fails Problem { line: 1, .. }
  expect blocks("\ntitle \u{1b}[2J") fails Problem { line: 2, .. }
}
