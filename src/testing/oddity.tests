// Generates a piece with an odd shape.
import ./charts { Chart, all_motifs }
import ./ranges { Few, Reach, Small }

type Per20Cm = Int where 10 <= it <= 40

data Band { length: Few, extra_width: Small?, end_width: Reach?, chart: Chart?, bind_off: Few? }

// A piece that no designer would draw. It may be a few stitches wide, come to a point, or flare out
// within two rows.
pub data Oddity {
  stitches: Per20Cm,
  rows: Per20Cm,
  width: Few,
  bands: [Band; 3],
  neck: (Few, Few)?,
}

pub fn Oddity.source(self) -> Text {
  var text = all_motifs() + "piece odd\n", width: Int = @width
  for at, band in @bands {
    text.add("  band{at}: {band.length} cm long")
    if at == 0 or band.extra_width is not none {
      width = max(width + (band.extra_width else 0), 1)
      text.add(", {width} cm wide")
    }

    if band.end_width is some(end) {
      width = end
      text.add(", to {end} cm wide")
    }

    if band.chart is some(chart) { text.add(", in {chart.name}") }
    text.add("\n")
    if band.bind_off is some(tenths) { text.add("  step{at}: bind off 0.{tenths} cm\n") }
  }

  if @neck is some((across, down)) { text.add("  neck: {across} cm wide, {down} cm deep\n") }
  text
}
