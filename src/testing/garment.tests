// Generates a sewn garment, with shaping, an underarm and a neck.
import ../compile { compile }
import ../pattern { Style, pattern_text }
import ../read_design { read_design }
import ../source { Problem }
import ./charts { Chart, rows_of }
import ./dye { Dye, dyed }
import ./helpers { swatch_gauge }
import ./knitter { used }
import ./ranges { Small, Taper, Wide }

type Per10Cm = Int where 10 <= it <= 40
type Long = Int where 2 <= it <= 12

// Widths are in cm, and the gauge is counted over 10 cm.
pub data Garment {
  stitches: Per10Cm,
  rows: Per10Cm,
  chart: Chart,
  width: Wide,
  body_taper: Taper,
  top_taper: Taper,
  body_length: Long,
  top_length: Long,
  has_whole_repeats: Bool,
  neck_depth: Long,
  neck_flat: Small,
}

// The back and the front differ only in the neck. The strip is sewn to the back.
fn Garment.source(self) -> Text {
  """
    motif rib, plus 2
      k2 p2
    motif chart, plus {@chart.plus}
      {@chart.rows.replace("/", "\n  ")}
    piece back
      hem: 2.5 cm long, {@width - 2} cm wide, in rib
      body: {@body_length} cm long, {@width} cm wide, to {@width + @body_taper} cm wide, in chart
      underarm: bind off 1 cm
      top: {@top_length} cm long, to {@width + @top_taper} cm wide
    piece front, like back
      neck: 6 cm wide, {min(@neck_depth, @top_length)} cm deep, {@neck_flat} cm flat
    piece strip
      all: {@body_length + 2}.5 cm long, 9 cm wide, in chart{if @has_whole_repeats { ", whole repeats" } else { "" }}
    sew back hem..body to strip all
    sew back hem..body to front hem..body
    sew back top to front top
    """
}

// A strip of under six rows is a single repeat of a four-row chart, and may not grow to two. The
// back can't be that short if its body starts with a change of count.
fn Garment.is_too_short_to_sew(self) -> Bool {
  @has_whole_repeats
    and @chart_rows().size == 4
    and (@body_length * 10 + 25) * @rows < 600
    and @stitches_for(@width - 2, repeat: 4, plus: 2) != @body_stitches()
}

// One that's too short to sew has to be refused, and is then printed without whole repeats.
pub fn Garment.printed(self, style: Style, dyes: [Dye] = []) -> Text {
  design = read_design(dyed(@source(), dyes))
  gauge = swatch_gauge(cm: 10, stitches: @stitches, rows: @rows)
  if @is_too_short_to_sew() {
    expect compile(design, gauge) fails Problem { line: 17, .. }
    return Garment { ..self, has_whole_repeats: false }.printed(style, dyes)
  }

  pattern_text(design, gauge, compile(design, gauge), style)
}

pub fn Garment.chart_rows(self) -> List<List<Text>> { rows_of(@chart) }

// The stitches between the edges where a motif starts, by trying every number of repeats.
fn Garment.stitches_for(self, cm: Int, repeat: Int, plus: Int) -> Int {
  counts = List.filled_by(200, repeats => (repeats + 1) * repeat + plus)
  counts.min_by(count => ((count * 10 - cm * @stitches).abs(), -count)) else panic("there are 200")
}

pub fn Garment.body_stitches(self) -> Int {
  @stitches_for(@width, used(@chart_rows()[0]), @chart.plus)
}
