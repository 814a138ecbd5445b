// Each letter is a row. The result shows a repeat as its first row, its last row and how many
// times.
fn folded(letters: Str) -> Text {
  passages = fold(letters.char_list().map(letter => "{letter}"))
  passages
    .map(passage => match passage {
      :written(row) => row
      :again(again) => "{again.from + 1}-{again.from + again.size}x{again.times}"
    })
    .join(" ")
}

test "a block of rows is repeated as often as it fits, and then in part" {
  expect folded("ababababab") == "a b 1-2x4"
  expect folded("abcdefabcdefabcdefabcd") == "a b c d e f 1-6x2 1-4x1"
}

test "a repeat can take in an earlier repeat" {
  expect folded("abababcdabababcdabababcd") == "a b 1-2x2 c d 1-8x2"
}

test "a repeat starts on the right side" { expect folded("xbabababab") == "x b a b 3-4x3" }

test "a row or two are written out again" {
  expect folded("abcdab") == "a b c d a b"
  expect folded("") == ""
}
