// Says in a knitter's words what to do in a row.
import ./repeats { Split, split_at_repeat }
import ./row { Share }
import ./stitch { Stitch, used_by }

pub type Counting =
  | open   // "rep from * to last 3 sts", which stays true as the piece widens or narrows
  | exact  // "(k2, p2) 8 times"

// What an open repeat counts back from.
type Landmark = end | panel

pub fn sts(count: Int) -> Text {
  if count == 1 { "1 st" } else { "{count} sts" }
}

pub fn times(count: Int) -> Text {
  match count {
    1 => "once"
    2 => "twice"
    else => "{count} times"
  }
}

pub fn share_text(share: Share, counting: Counting) -> Text {
  var steps = List<Text>()
  if share.bound_off > 0 { steps.push("bind off {share.bound_off} (1 st on needle)") }
  if counting == :exact {
    steps += exact_steps(share.stitches)
  } else if share.panel is some(panel) {
    // The three parts are worded apart, so that the words stay the same as the sides grow.
    steps += open_steps(share.stitches[..panel.from], :panel)
      + exact_steps(share.stitches[panel.from..panel.to])
      + open_steps(share.stitches[panel.to..], :end)
  } else {
    steps += open_steps(share.stitches, :end)
  }

  if share.cast_on > 0 { steps.push("cast on {share.cast_on}") }
  steps.join(", ")
}

// The steps for stitches that reach just to the landmark.
fn open_steps(stitches: [Stitch], landmark: Landmark) -> List<Text> {
  split = open_repeat(stitches) else return exact_steps(stitches)
  exact_steps(split.head) + [open_step(split, landmark)] + exact_steps(split.tail)
}

// The repeat that makes up most of a row, or of one side of a panel, if there is one.
fn open_repeat(stitches: [Stitch]) -> Split<Stitch>? {
  // A knitter who repeats the unit until only the tail's loops are left works exactly this row.
  claim if result is some(split) {
    for_repeats = used_by(stitches) - used_by(split.head) - used_by(split.tail)
    used_by(split.unit) >= 1
      and for_repeats % used_by(split.unit) == 0
      and split.head + split.unit.repeat(for_repeats / used_by(split.unit)) + split.tail == stitches
  }

  split = try split_at_repeat(stitches)
  proof loops_of_repeat(split.unit, split.times)
  prove used_by(stitches)
    == used_by(split.head) + used_by(split.unit.repeat(split.times)) + used_by(split.tail)
  is_most = split.unit.size * split.times >= split.head.size + split.tail.size
  if is_most and used_by(split.unit) >= 1 { split } else { none }
}

proof fn loops_of_repeat(unit: [Stitch], count: Int) {
  require count >= 0
  claim unit.repeat(count).sum(stitch => stitch.used) == count * unit.sum(stitch => stitch.used)

  if count > 0 { loops_of_repeat(unit, count - 1) }
}

fn open_step(split: Split<Stitch>, landmark: Landmark) -> Text {
  left = used_by(split.tail)
  until = match (landmark, left) {
    (:end, 0) => "to end"
    (:end, 1) => "to last st"
    (:end, _) => "to last {left} sts"
    (:panel, 0) => "to panel"
    (:panel, _) => "to {sts(left)} before panel"
  }

  if split.unit is [stitch] and stitch is :k | :p { return "{stitch.meaning} {until}" }
  "*{exact_steps(split.unit).join(", ")}; rep from * {until}"
}

fn exact_steps(stitches: [Stitch]) -> List<Text> {
  bracketed(stitches.chunks_by(stitch => stitch).map(run => run_text(run[0], run.size)))
}

fn run_text(stitch: Stitch, count: Size) -> Text {
  if stitch is :k | :p { return "{stitch.name}{count}" }
  if count == 1 { "{stitch.name}" } else { "{stitch.name} {times(count)}" }
}

// Puts steps that repeat in brackets, which are never nested.
fn bracketed(steps: [Text]) -> List<Text> {
  split = split_at_repeat(steps) else return copy steps
  bracketed(split.head) + ["({split.unit.join(", ")}) {times(split.times)}"] + bracketed(split.tail)
}
