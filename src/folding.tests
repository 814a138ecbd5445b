// Each letter is a row. The result shows a repeat as its first row, its last row and how many
// times. Any `yarns` have a letter for each row's color, which is a capital where it changes.
fn folded(letters: Str, yarns: Str = "") -> Text {
  colors = List.filled_by(letters.size, at => {
    yarn = yarns.slice(at, at + 1)
    RowColor {
      name: yarn.map(name => name.lower_ascii()),
      is_change: yarns.get(at) is some('A'..='Z'),
    }
  })

  passages = fold(letters.char_list().map(letter => "{letter}"), colors)
  passages
    .map(passage => match passage {
      :written(row) => row
      :again(again) => "{again.from + 1}-{again.from + again.size}x{again.times}"
    })
    .join(" ")
}

test "a block of rows is repeated as often as it fits, and then in part" {
  expect folded("ababababab") == "a b 1-2x4"
  expect folded("abcdefabcdefabcdefabcd") == "a b c d e f 1-6x2 1-4x1"
}

test "a repeat can take in an earlier repeat" {
  expect folded("abababcdabababcdabababcd") == "a b 1-2x2 c d 1-8x2"
}

test "a repeat starts on the right side" { expect folded("xbabababab") == "x b a b 3-4x3" }

test "a row or two are written out again" {
  expect folded("abcdab") == "a b c d a b"
  expect folded("") == ""
}

test "rows of one color fold as they do with none" {
  expect folded("ababababab", each("nnnnnnnnnn", "Nnnnnnnnnn")) == "a b 1-2x4"
}

test "a repeat stops at a change of color, and may work earlier rows in the new one" {
  expect folded("abababababab", "nnnnnnWwwwww") == "a b 1-2x2 1-2x3"
  expect folded("abababababab", "nnnnnWwwwwNn") == "a b a b a b 1-2x2 a b"
  expect folded("abababab", "nnWwNnWw") == "a b a b a b a b"
}

test "a repeat never sends the knitter back to a change to another color" {
  expect folded("abcdabcd", "nnWwNnnn") == "a b c d a b c d"
  expect folded("abcdabcdabcd", "NnnnWwwwNnnn") == "a b c d a b c d 1-4x1"
}

test "nor does it by way of other repeats, though it may to a change to its own" {
  letters = "ababab" + "cd" + "ababcd" + "ababcd"
  start = "a b 1-2x2 c d 3-8x1"
  expect folded(letters, "Nnnnnn" + "nn" + "nnnnnn" + "Wwwwww") == "{start} a b a b c d"
  expect folded(letters, "nnnnnn" + "nn" + "nnnnnn" + "Wwwwww") == "{start} 3-8x1"
}
