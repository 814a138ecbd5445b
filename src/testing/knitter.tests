// A knitter who has only the printed page. It shares no code with the program, and panics as soon
// as the words don't fit what's on its needle.

// What the knitter knows of each stitch. `takes` has a letter for each loop that it takes off the
// needle, which says whether that loop is knitted or purled. `back` is the stitch that it looks
// like from the other side, if it can be worked there.
pub table Known | takes: Str | makes: Int | back: Str {
  k             | "k"        | 1          | "p"
  p             | "p"        | 1          | "k"
  ktbl          | "k"        | 1          | "ptbl"
  ptbl          | "p"        | 1          | "ktbl"
  slb           | "k"        | 1          | "slf"
  slf           | "k"        | 1          | "slb"
  yo            | ""         | 1          | "yo"
  m1            | ""         | 1          | "m1p"
  m1p           | ""         | 1          | "m1"
  k2tog         | "kk"       | 1          | "p2tog"
  p2tog         | "pp"       | 1          | "k2tog"
  ssk           | "kk"       | 1          | "ssp"
  ssp           | "pp"       | 1          | "ssk"
  k3tog         | "kkk"      | 1          | "p3tog"
  p3tog         | "ppp"      | 1          | "k3tog"
  sk2p          | "kkk"      | 1          | ""
  s2kp          | "kkk"      | 1          | ""
  c2f           | "kk"       | 2          | ""
  c2b           | "kk"       | 2          | ""
  c4f           | "kkkk"     | 4          | ""
  c4b           | "kkkk"     | 4          | ""
  c6f           | "kkkkkk"   | 6          | ""
  c6b           | "kkkkkk"   | 6          | ""
  t3f           | "kkp"      | 3          | ""
  t3b           | "pkk"      | 3          | ""
}

pub fn known(stitch: Str) -> Known {
  Known.from_name(stitch) else panic("the knitter doesn't know that stitch")
}

// How many loops a stitch uses, and how many it makes.
pub fn loops(stitch: Str) -> (Int, Int) {
  match stitch {
    "left on needle" => (1, 1)
    "cast" => (0, 1)
    "bound" => (1, 0)
    else => (known(stitch).takes.size, known(stitch).makes)
  }
}

pub fn used(stitches: [Text]) -> Int { stitches.sum(stitch => loops(stitch).0) }

pub fn made(stitches: [Text]) -> Int { stitches.sum(stitch => loops(stitch).1) }

pub fn number(text: Str) -> Int { text.to_int() else panic("expected a number") }

fn how_often(text: Str) -> Int {
  match text {
    "" | "once" => 1
    "twice" => 2
    else => number(text.trim_suffix(" times"))
  }
}

fn repeated(stitch: Str, count: Int) -> List<Text> { List.filled(count, Text(stitch)) }

// Reads steps with exact counts, such as `k2, (yo, ssk) twice`.
pub fn exact(text: Str) -> List<Text> {
  if text.cut('(') is (before, some(rest)) and rest.cut_text(") ") is (group, some(after)) {
    (count, later) = after.cut(',')
    return exact(before) + exact(group).repeat(how_often(count)) + exact(later else "")
  }

  text.split(',').map(step => step.trim()).flat_map(step => one_step(step))
}

fn one_step(step: Str) -> List<Text> {
  if step.is_empty() { return [] }
  if step.strip_prefix("bind off ") is some(count) {
    return repeated("bound", number(count)) + repeated("left on needle", 1)
  }

  if step.strip_prefix("cast on ") is some(count) { return repeated("cast", number(count)) }
  if step[0] is 'k' | 'p' and step[1..].to_int() is some(count) {
    return repeated(step[..1], count)
  }

  (name, count) = step.cut(' ')
  repeated(name, how_often(count else ""))
}

// Works one ball's words. `available` is none if the knitter can't see where those stitches end,
// and `to_panel` is none if there's no panel ahead.
fn follow(words: Str, available: Int?, to_panel: Int? = none) -> List<Text> {
  text = words
    .replace(" (1 st on needle)", "")
    .replace("knit to", "*k1; rep from * to")
    .replace("purl to", "*p1; rep from * to")
  var stitches = List<Text>(), rest: Str = text
  while rest.cut('*') is (head, some(starred)) {
    (unit, some(ending)) = starred.cut_text("; rep from * to ") else panic("a repeat has no end")
    (until, tail) = ending.cut(',')
    (landmark, leave) = match until.words().list() {
      ["end"] => (available, 0)
      ["last", "st"] => (available, 1)
      ["last", count, "sts"] => (available, number(count))
      ["panel"] => (to_panel, 0)
      [count, "st" | "sts", "before", "panel"] => (to_panel, number(count))
      else => panic("a repeat doesn't say where it stops")
    }

    stop = (landmark else panic("an open repeat needs an end to count from")) - leave
    stitches += exact(head)
    var taken = used(stitches)
    repeat = exact(unit)
    while taken < stop {
      stitches += repeat
      taken += used(repeat)
    }

    if taken != stop { panic("a repeat overshot") }
    rest = tail else ""
  }

  stitches + exact(rest)
}

// A row as it was worked, with a list of stitches for each ball.
pub type Worked = List<List<Text>>

// `needle` has the loops of each ball, in the order that the next row meets them.
pub data Work {
  cast_on: Int,
  needle: List<Int>,
  rows: List<Worked> = [],
  words: List<Text> = [],
  notes: List<Note> = [],
  sides: (Int, Int)? = none,  // the loops before and after the panel, as the next row meets them
  template: List<Worked> = [],
  color: Text? = none,              // the one in hand
  colors: List<Text?> = [],         // of each row
  changes: Map<Int, Text> = Map(),  // by the number of the row that they stand above
  sent_to: Map<Int, Int> = Map(),   // for each row of a repeat, the earlier row that it names
}

// The stitches on the needle after `rows` rows.
pub fn count_after(piece: Work, rows: Int) -> Int {
  if rows == 0 { piece.cast_on } else { piece.rows[rows - 1].sum(ball => made(ball)) }
}

// From `row`, the panel is the middle `width` stitches, with `side` on each side.
pub data Note { row: Int, width: Int, side: Int }

// How many loops a row without a neck gains at its start and at its end. Unless both edges move by
// one, loops go at the start and come at the end.
fn edge_moves(stitches: [Text]) -> (Int, Int) {
  gain = made(stitches) - used(stitches)
  if gain.abs() == 2 and not stitches.has("bound") and not stitches.has("cast") {
    return (gain / 2, gain / 2)
  }

  (min(gain, 0), max(gain, 0))
}

fn Work.knit_row(edit self, words: Str) {
  (side, some(text)) = words.cut_text(": ") else panic("a row names its side")
  if side != if @rows.size % 2 == 0 { "(RS)" } else { "(WS)" } {
    panic("the row is on the other side")
  }

  if @notes.last() is some(note) and note.row == @rows.size + 1 {
    if @needle != [note.width + 2 * note.side] { panic("the panel isn't in the middle") }
    @sides = (note.side, note.side)
  }

  var row: Worked = []
  if text.cut_text(". Join a second ball: ") is (first, some(second)) {
    row.push(follow(first, none))
    @needle = [used(row[0]), @needle.sum() - used(row[0])]
    row.push(follow(second, @needle[1]))
  } else {
    for ball, part in text.split_text(". Other ball: ").list() {
      row.push(follow(part, @needle[ball], if ball == 0 { @sides?.0 } else { none }))
    }
  }

  if row.map(ball => used(ball)) != @needle { panic("a row didn't use what was on the needle") }
  @needle = row.map(ball => made(ball)).reversed()
  if @sides is some((before, after)) {
    (at_start, at_end) = edge_moves(if row.size == 1 { row[0] } else { @template[@rows.size][0] })
    @sides = (after + at_end, before + at_start)
  }

  @rows.push(row)
  @words.push(words)
  @colors.push(@color)
}

fn Work.change_to(edit self, color: Str) {
  if @rows.is_empty() or @changes.has(@rows.size + 1) {
    panic("no row was worked in the last color")
  }

  if @color is some(held) and held == color { panic("that color is already in hand") }
  @color = color
  @changes[@rows.size + 1] = color
}

// The colors of the "Change to" lines above a row, and above each row that it's sent back to.
fn Work.changes_met(self, row: Int) -> List<Text> {
  var met = List<Text>()
  if @changes.get(row) is some(color) { met.push(color) }
  if @sent_to.get(row) is some(earlier) { met += @changes_met(earlier) }
  met
}

fn row_range(text: Str) -> (Int, Int) {
  (first, last) = text.cut('-')
  (number(first), number(last else first))
}

// Follows a line such as `Rows 3-8: repeat rows 1-2 3 times. [12]`, and checks its numbers.
fn Work.follow_line(edit self, line: Str) {
  (body, some(count)) = line.cut_text(". [") else panic("a line ends with its count")
  (_, some(numbered)) = body.cut(' ') else panic("a line has row numbers")
  (label, some(words)) = numbered.cut(' ') else panic("a line says what to do")
  first_row = @rows.size + 1
  if words.strip_prefix("repeat rows ") is some(rest) and rest.cut(' ') is (range, some(times)) {
    (from, to) = row_range(range)
    for row in from..=to {
      if (row > from and @changes.has(row)) or @changes_met(row).any(color => @color != color) {
        panic("it's unclear whether to change color again")
      }
    }

    for _ in 0..how_often(times) {
      for row in from..=to {
        @knit_row(@words[row - 1])
        @sent_to[@rows.size] = row
      }
    }
  } else {
    @knit_row(words)
  }

  if row_range(label.trim_suffix(":")) != (first_row, @rows.size) { panic("rows are misnumbered") }
  if count.trim_suffix("]").split('+').map(part => number(part)) != @needle.reversed() {
    panic("the printed count isn't what's on the needle")
  }
}

// Knits every piece of a printed pattern. A shoulder's count doesn't show which of its edges has
// moved, so a piece with a panel and a neck is laid on the first piece, which needs the same
// outline.
pub fn knit(pattern: Str) -> List<Work> {
  var pieces = List<Work>()
  for line in pattern.replace("\n      ", " ").lines() {
    words = line.words().list()
    if words is ["Cast", "on", count, ..] {
      template = pieces.first()?.rows else []
      color: Text? = if words is [_, _, _, _, "in", name] { name.trim_suffix(".") } else { none }
      pieces.push(Work { cast_on: number(count), needle: [number(count)], template, color })
    } else if words is ["Change", "to", color] {
      pieces[pieces.size - 1].change_to(color.trim_suffix("."))
    } else if words
        is ["From", "row", row, _, "panel", _, _, "middle", width, _, "with", side, ..] {
      note = Note { row: number(row.trim_suffix(",")), width: number(width), side: number(side) }
      pieces[pieces.size - 1].notes.push(note)
    } else if words is ["Row" | "Rows", ..] {
      pieces[pieces.size - 1].follow_line(line.trim())
    } else if words is ["Bind", "off", "all", count, ..] {
      if number(count) != pieces[pieces.size - 1].needle.sum() { panic("the last count is wrong") }
    }
  }

  pieces
}

test "the knitter follows repeats, and counts what they leave" {
  piece = knit("""
    Cast on 6 sts.
      Row 1 (RS): k1, m1, *k1; rep from * to last st, k1. [7]
      Row 2 (WS): purl to end. [7]
      Rows 3-4: repeat rows 1-2 once. [8]
    """)[0]
  expect piece.rows[2] == [exact("k1, m1, k6")]
}

test "the knitter keeps track of the panel as the edges move" {
  piece = knit("""
    Cast on 8 sts.
      From row 1, the panel is the middle 2 sts, with 3 on each side.
      Row 1 (RS): knit to panel, p2, knit to end, cast on 2. [10]
      Row 2 (WS): purl to 1 st before panel, k1, k2, purl to end, cast on 2. [12]
    """)[0]
  expect piece.rows[1] == [exact("p4, k3, p3, cast on 2")]
}

test "the knitter works each row, repeated or not, in the color that's in hand" {
  piece = knit("""
    Cast on 6 sts in red.
      Row 1 (RS): knit to end. [6]
      Row 2 (WS): purl to end. [6]
      Change to grey.
      Rows 3-4: repeat rows 1-2 once. [6]
    """)[0]
  expect piece.colors == ["red", "red", "grey", "grey"]
}
