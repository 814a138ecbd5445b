// Reads a design's list of sizes, and each measurement as it is in the size to knit.
import ./commas { listed_words, read_number, refuse_unclear_comma }
import ./gauge { Cm, max_cm }
import ./source { Block, Line, Problem }

// The design's sizes, of which there may be none, and the index of the one to knit.
pub type Sizes { names: List<Text> = [], chosen: Size = 0 }

pub fn read_sizes(all_blocks: [Block], wanted: Str?) -> Sizes {
  lists = all_blocks.filter(block => block.keyword() == "sizes")
  if lists.get(1) is some(second) { fail second.heading.problem("the sizes are already listed") }
  block = lists.first() else {
    if wanted is none { return Sizes {} }
    fail Problem { line: 1, message: "the design lists no sizes, so leave out --size" }
  }

  names = block.words_after_keyword().flat_map(word => listed_words(word))
  if Set.of(names).size < names.size { fail block.heading.problem("a size is listed twice") }
  chosen = names.find_where(name => wanted is some(word) and word == name)
    else fail block.heading.problem("choose one of these with --size: {names.join(", ")}")
  Sizes { names, chosen }
}

// Reads one measurement for all sizes, or one for each, as in `30/33/36`.
pub fn Sizes.read_cm(self, line: Line, text: Str) -> Cm {
  refuse_unclear_comma(line, text, @names.size)

  values = text.split('/').map(value => read_one_cm(line, value))
  if values is [only] { return only }
  if values.size != @names.size {
    fail line.problem(
      "{text} has {values.size} measurements, but the design lists {@names.size.with_noun("size")}"
    )
  }

  values[@chosen]
}

fn read_one_cm(line: Line, text: Str) -> Cm {
  if read_number(text) is some(number) and Cm.of(number) is some(cm) { return cm }
  fail line.problem("expected 0 to {max_cm} cm, with at most 3 decimals, but found \"{text}\"")
}

pub fn Sizes.read_positive_cm(self, line: Line, text: Str) -> Cm {
  cm = @read_cm(line, text)
  if cm == 0 { fail line.problem("0 cm is too little to knit") }
  cm
}
