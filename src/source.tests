// Words that a designer may write, and the white space that may stand between them.
table Word | spelling: Str {
  plain    | "k2"
  inside   | "drops#7"
  leading  | "#7"
  trailing | "ö#"
  doubled  | "##"
  comma    | "#,"
}

table Gap  | spelling: Str {
  space    | " "
  spaces   | "   "
  tab      | "\t"
  no_break | "\u{a0}"
  wide     | "\u{3000}"
}

fn spelled(spaced: [(Gap, Word)]) -> Text {
  spaced.map(((gap, word)) => "{gap.spelling}{word.spelling}").join("")
}

test "a line keeps every word up to a # that stands alone" (
  kept: List<(Gap, Word)>,
  comment: (Gap, List<(Gap, Word)>)?,
) {
  line = "title{spelled(kept)}"
  ending = if comment is some((gap, dropped)) { "{gap.spelling}#{spelled(dropped)}" } else { "" }
  expect blocks("{line}{ending}{each("", "\n", "\r\n")}")
    == [Block { heading: Line { number: 1, text: line } }]
}

test "a line that begins with a # is all comment" (indent: Gap?, rest: List<(Gap, Word)>) {
  comment = "{indent?.spelling else ""}#{each("", "#", "note")}{spelled(rest)}"
  expect blocks(comment).is_empty()
}
