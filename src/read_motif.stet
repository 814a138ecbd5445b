// Reads a motif: a heading such as `motif lace, plus 1`, and below it one repeat of each row.
import ./commas { clauses, listed_words }
import ./gauge { max_cm, max_per_cm }
import ./motif { Motif, MotifRow }
import ./source { Block, Line }
import ./stitch { Stitch, from_behind, made_by, used_by }

// No piece can be wider than this.
const max_stitches = max_cm * max_per_cm

pub fn read_motif(block: Block) -> Motif {
  heading = block.heading
  (name, plus) = match clauses(heading.text) {
    [["motif", word]] => (word, 0)
    [["motif", word], ["plus", count]] => (word, read_count(heading, count, 0))
    else => fail heading.problem(`expected "motif NAME" or "motif NAME, plus STITCHES"`)
  }

  var rows = List<MotifRow>()
  for index, line in block.body {
    stitches = read_stitches(line)
    row = MotifRow.of(stitches) else fail line.problem(
      "this row uses {used_by(stitches)} stitches but makes {made_by(stitches)}, and a motif has to keep its count"
    )

    if rows.first() is some(first) and first.width() != row.width() {
      fail line.problem(
        "this row uses {row.width()} stitches, but the row before left {first.width()}"
      )
    }

    // A motif starts on the right side. With an odd number of rows, each comes up on both sides.
    meets_wrong_side = index % 2 == 1 or block.body.size % 2 == 1
    if meets_wrong_side
        and stitches.first_where(stitch => from_behind(stitch) is none) is some(stitch) {
      fail line.problem(
        "{stitch.name} is only worked on the right side, so put it on an odd row of a motif with an even number of rows"
      )
    }

    rows.push(row)
  }

  if rows.is_empty() {
    fail heading.problem("this motif needs rows, indented below it")
  }

  Motif { name, rows, plus }
}

fn read_count(line: Line, text: Str, least: Size) -> Size {
  if text.parse_digits(10) is some(count) and least <= count <= max_stitches { return Int(count) }
  fail line.problem("expected a count from {least} to {max_stitches}, but found \"{text}\"")
}

// Reads a row such as `k2 (yo k1) x3 k2tog x3`.
fn read_stitches(line: Line) -> List<Stitch> {
  var stitches = List<Stitch>(), open_groups = List<Size>()
  var last_item: Size? = none  // where the stitches start that an `x3` would repeat
  for word in listed_words(line.text.lower_ascii().replace("(", " ( ").replace(")", " ) ")) {
    if word == "(" {
      open_groups.push(stitches.size)
      last_item = none
    } else if word == ")" {
      last_item = open_groups.pop() else fail line.problem("this ) has no ( before it")
    } else if word.strip_prefix("x") is some(times) {
      start = last_item.take() else fail line.problem("\"{word}\" has nothing to repeat")
      item = stitches.split_off(start)
      add_times(edit stitches, item, read_count(line, times, 1), line)
    } else {
      (stitch, times) = read_stitch(line, word)
      last_item = stitches.size
      add_times(edit stitches, [stitch], times, line)
    }
  }

  if not open_groups.is_empty() { fail line.problem("a ( is never closed") }
  if stitches.is_empty() { fail line.problem("this row has no stitches") }
  stitches
}

// Reads a stitch's name, or a run of knits or purls such as `k3`.
fn read_stitch(line: Line, word: Str) -> (Stitch, Size) {
  if Stitch.from_name(word) is some(stitch) { return (stitch, 1) }

  for stitch in [Stitch.k, Stitch.p] {
    if word.strip_prefix(stitch.name) is some(count) and count.bytes.all(byte => byte.is_digit()) {
      return (stitch, read_count(line, count, 1))
    }
  }

  known = Stitch.all.map(stitch => stitch.name).join(", ")
  fail line.problem("\"{word}\" isn't a stitch. The stitches are {known}")
}

fn add_times(edit stitches: List<Stitch>, item: [Stitch], times: Size, line: Line) {
  if stitches.size + item.size * times > max_stitches {
    fail line.problem("this row has more than {max_stitches} stitches")
  }

  stitches += item.repeat(times)
}
