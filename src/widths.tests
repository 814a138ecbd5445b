import ./read_design { read_design }
import ./source { Problem }
import ./testing/helpers { verdict }

const motifs = """
  motif rib, plus 2
    k2 p2
  motif lace, plus 1
    k yo ssk k k2tog yo
    k6
  motif wide
    k12 p12
  """

// The widths of these sections, at 2 stitches per cm.
fn widths_of(sections: [Str]) -> List<Width> {
  plan_widths(read_design("piece a\n {sections.join("\n ")}\n{motifs}").pieces[0], 2)
}

fn counts_of(sections: [Str]) -> List<(Int, Int)> {
  widths_of(sections).map(width => (Int(width.start), width.end()))
}

test "each motif gets a count that suits it" {
  widths =
    widths_of(["a: 4 cm long, 30.5 cm wide, in rib", "b: 9 cm long, in lace", "c: 1 cm long"])
  expect widths.map(width => width.start) == [62, 61, 61]
  expect widths.map(width => width.is_respaced) == [false, true, false]
  expect widths.map(width => width.starts_motif()) == [true, true, false]
}

test "a count that suits the next motif is kept, unless the width changes" {
  hem = "a: 4 cm long, 30.5 cm wide, in rib"
  expect counts_of([hem, "b: 9 cm long, in stockinette"]) == [(62, 62), (62, 62)]
  expect counts_of([hem, "b: 9 cm long, in stockinette, 34 cm wide"]) == [(62, 62), (68, 68)]
}

test "shaping moves both edges alike" {
  expect counts_of(["a: 9 cm long, 30 cm wide, to 20.2 cm wide, in lace", "b: bind off 1.5 cm"])
    == [(61, 41), (41, 35)]
  expect counts_of(["a: 9 cm long, 30 cm wide, to 0 cm wide"]) == [(60, 0)]
}

test "rounding never turns narrowing into widening" {
  expect counts_of(["a: 9 cm long, 31.9 cm wide, to 31.5 cm wide, in lace"]) == [(61, 61)]
}

test "widths that can't be knitted are refused" {
  expect widths_of(["a: 4 cm long"]) fails Problem { line: 2, .. }
  expect widths_of(["a: bind off 1 cm"]) fails Problem { line: 2, .. }
  expect widths_of(["a: 4 cm long, 10 cm wide", "b: bind off 5.5 cm"]) fails Problem { line: 3, .. }
  expect widths_of([
    "a: 4 cm long, 10 cm wide",
    "b: 1 cm long, {each("4", "21")} cm wide",
  ]) fails Problem { line: 3, .. }
}

test "a row can exactly double or halve the count, and all but the edges can be bound off" {
  first = "a: 4 cm long, 10 cm wide"
  expect counts_of([first, "b: 1 cm long, 20 cm wide"]) == [(20, 20), (40, 40)]
  expect counts_of([first, "b: 1 cm long, 5 cm wide"]) == [(20, 20), (10, 10)]
  expect counts_of([first, "b: bind off 5 cm"]) == [(20, 20), (20, 0)]
}

test "a motif above an underarm is fitted to the width that's left" {
  expect counts_of(["a: 4 cm long, 30 cm wide", "b: bind off 3 cm", "c: 4 cm long, in lace"])
    == [(60, 60), (60, 48), (49, 49)]
}

// At this gauge the hem is rounded to 72 stitches, which is 36 cm.
const wide_hem = "a: 4 cm long, 30 cm wide, in wide"

test "a width that's given again is met, though the section below was rounded far from it" {
  expect counts_of([wide_hem, "b: 20 cm long, 30 cm wide, in stockinette"]) == [(72, 72), (60, 60)]
  expect counts_of([wide_hem, "b: 2 cm long, in stockinette", "c: 2 cm long, 30 cm wide"])
    == [(72, 72), (72, 72), (60, 60)]
}

test "stitches are kept if they're a stitch from the width, or half a repeat, and no further" {
  expect counts_of([
    "a: 2 cm long, 30 cm wide, in lace",
    "b: 2 cm long, 30 cm wide, in stockinette",
  ]) == [(61, 61), (61, 61)]
  for (asked, count) in [("30.5", 62), ("30.499", 61)] {
    hem = "a: 2 cm long, {asked} cm wide, in rib"
    expect counts_of([hem, "b: 2 cm long, {asked} cm wide, in stockinette"])[1].0 == count
  }

  expect counts_of([wide_hem, "b: 2 cm long, 30 cm wide"]) == [(72, 72), (72, 72)]
  for (bound_off, left, count) in [("2", "26", 64), ("2.001", "25.998", 48)] {
    sections = [wide_hem, "b: bind off {bound_off} cm", "c: 2 cm long, {left} cm wide"]
    expect counts_of(sections)[2].0 == count
  }
}

test "a width that's given again is fitted like any new one" {
  widths = widths_of([wide_hem, "b: bind off 2.001 cm", "c: 2 cm long, 25.998 cm wide"])
  expect widths[2].is_respaced and widths[2].starts_motif()

  // The width is 10 stitches, but one repeat is 24, which is more than a row can halve.
  narrow_hem = "a: 4 cm long, 5 cm wide, in wide"
  expect not widths_of([narrow_hem, "b: 2 cm long, 5 cm wide"])[1].starts_motif()
  expect widths_of([narrow_hem, "b: 2 cm long, 5 cm wide, in stockinette"]) fails Problem {
    line: 3,
    ..,
  }
}

// In a panel, rib has 6 stitches and lace has 7.
test "with a panel, a width is fitted to equal sides, whatever the ground's repeat" {
  for (cm, panel, count) in [
    ("30", "rib", 60),
    ("30.499", "rib", 60),
    ("30.5", "rib", 62),
    ("29.999", "lace", 59),
    ("30", "lace", 61),
    ("30", "lace rib lace", 60),
  ] {
    expect counts_of(["a: 2 cm long, {cm} cm wide, in wide, panel {panel}"]) == [(count, count)]
  }
}

fn widths_verdict(sections: [Str]) -> Text { verdict(() => widths_of(sections)) }

test "a panel may fill the width, but is refused where it's fitted to less" {
  expect counts_of(["a: 2 cm long, 2.5 cm wide, panel rib"]) == [(6, 6)]
  expect widths_verdict(["a: 2 cm long, 2.499 cm wide, panel rib"])
    == "2: the panel is too wide at this gauge. It has 6 stitches, and this section has room for 4"

  narrowed = "a: 2 cm long, 9 cm wide, to 2 cm wide, panel rib"
  expect widths_verdict([
    narrowed,
    "b: 2 cm long, {each("panel wide", "panel rib rib", "2.1 cm wide")}",
  ]).starts_with("3: the panel is too wide")
}

// The count at the bottom of a section that lies above 60 stitches, and which charts start there.
fn above(panel_below: Str, parts: Str) -> (Int, Bool, Bool) {
  width = widths_of(["a: 2 cm long, 30 cm wide, {panel_below}", "b: 2 cm long, {parts}"])[1]
  (width.start, width.starts_motif(), width.starts_panel())
}

test "the stitches suit a new panel if it leaves equal sides, and every chart starts" {
  below = each("no panel", "panel wide")
  expect above(below, "panel rib") == (60, true, true)
  expect above(below, "panel lace") == (61, true, true)
  expect counts_of([wide_hem, "b: 2 cm long, panel rib"])[1].0 == 72
}

test "a panel runs on over a new ground, and starts again after a change of count" {
  expect above("panel rib", "panel rib") == (60, false, false)
  expect above("panel rib", "in lace") == (60, true, false)
  expect above("panel rib", "30.4 cm wide, in lace") == (60, true, false)
  expect above("panel rib", "31 cm wide") == (62, true, true)

  narrowed = "a: 2 cm long, 9 cm wide, to 2 cm wide, panel rib"
  expect counts_of([narrowed, "b: 2 cm long, {each("", "2 cm wide, ")}in lace"])[1].0 == 4
}

test "where a panel ends, the ground counts as a new motif" {
  expect above("panel rib", "no panel") == (60, true, false)
  expect above("in rib, panel rib", "no panel") == (62, true, false)
  expect above("no panel", "no panel") == (60, false, false)
}

test "with a panel, a width that's given again keeps the stitches only within one stitch" {
  expect counts_of([wide_hem, "b: 2 cm long, 30 cm wide, panel rib"])[1].0 == 60

  // The stitches are 61, and then 59 after the underarm.
  body = "a: 2 cm long, 30 cm wide, in wide, panel lace"
  for (bound_off, left, count) in [("0.5", "29", 59), ("0.501", "28.998", 57)] {
    expect counts_of([body, "b: bind off {bound_off} cm", "c: 2 cm long, {left} cm wide"])[2].0
      == count
  }
}
