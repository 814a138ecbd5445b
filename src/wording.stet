// Says in a knitter's words what to do in a row.
import ./row { Panel }
import ./stitch { Stitch }

pub fn sts(count: Int) -> Text {
  if count == 1 { "1 st" } else { "{count} sts" }
}

pub fn times(count: Int) -> Text {
  match count {
    1 => "once"
    2 => "twice"
    else => "{count} times"
  }
}

pub fn panel_text(panel: Panel) -> Text {
  var steps = List<Text>()
  if panel.bound_off > 0 { steps.push("bind off {panel.bound_off} (1 st on needle)") }
  steps += runs(panel.stitches)
  if panel.cast_on > 0 { steps.push("cast on {panel.cast_on}") }
  steps.join(", ")
}

fn runs(stitches: [Stitch]) -> List<Text> {
  stitches.chunks_by(stitch => stitch).map(run => {
    stitch = run[0]
    if stitch is :k | :p { return "{stitch.name}{run.size}" }
    if run.size == 1 { "{stitch.name}" } else { "{stitch.name} {times(run.size)}" }
  })
}

expect panel_text(Panel { bound_off: 2, stitches: [:k, :k, :yo, :yo, :k3tog, :p], cast_on: 3 })
  == "bind off 2 (1 st on needle), k2, yo twice, k3tog, p1, cast on 3"
