// Generates pieces with panels, and models the counts and charts that their sections should have.
import ../compile { compile }
import ../pattern { Style, pattern_text }
import ../read_design { read_design }
import ./charts { Chart, Laid, all_motifs, rows_of, width_of }
import ./dye { Dye, dyed }
import ./helpers { shape_refusals, swatch_gauge }
import ./knitter { used }
import ./ranges { Few, Reach, Small, Taper, Wide }

type CoarsePer10Cm = Int where 10 <= it <= 20
type Short = Int where 0 <= it <= 6
type Change = end_panel | one(Chart) | three(Chart, Chart, Chart)

// A section, or with a length of 0 an underarm. An `extra_width` of 0 gives the same width again.
pub data Tier {
  length: Short,
  extra_width: Small?,
  end_width: Reach?,
  ground: Chart?,
  change: Change?,
}

// A back and a front that start with a panel, and may change it, its ground or their width.
pub data Aran {
  stitches: CoarsePer10Cm,
  width: Wide,
  ground: Chart,
  panel: (Chart, Chart),
  taper: Taper,
  tiers: [Tier; 3],
  neck: (Few, Few, Small),
}

// A section's line in the design, and what it asks for at its bottom.
pub data Asked {
  line: Text,
  ground: Chart,
  panel: List<Chart>,
  cm: Int,
  is_given: Bool,
  is_new: Bool,
}

fn names(panel: [Chart]) -> Text { panel.map(chart => chart.name).join(" ") }

pub fn Aran.sections(self) -> List<Asked> {
  var ground = @ground, panel: List<Chart> = [@panel.0, @panel.1], cm = @width + @taper
  first = "4 cm long, {@width} cm wide, to {cm} cm wide, in {ground.name}, panel {names(panel)}"
  var sections =
    [Asked { line: first, ground, panel, cm: @width, is_given: true, is_new: true }].list()
  for tier in @tiers {
    if tier.length == 0 {
      sections.push(Asked {
        line: "bind off 1 cm",
        ground,
        panel,
        cm,
        is_given: false,
        is_new: false,
      })

      cm -= 2
      continue
    }

    ground = tier.ground else ground
    panel = match tier.change {
      none => panel
      some(:end_panel) => []
      some(:one(chart)) => [chart]
      some(:three(first_chart, second, third)) => [first_chart, second, third]
    }

    var line = "{tier.length} cm long, in {ground.name}"
    if tier.change is not none {
      line.add(if panel.is_empty() { ", no panel" } else { ", panel {names(panel)}" })
    }

    bottom = cm + (tier.extra_width else 0)
    is_given = tier.extra_width is not none and bottom > 0
    if is_given { line.add(", {bottom} cm wide") }
    if tier.end_width is some(end) { line.add(", to {end} cm wide") }
    sections.push(Asked { line, ground, panel, cm: bottom, is_given, is_new: bottom != cm })
    cm = tier.end_width else bottom
  }

  sections
}

pub fn Asked.panel_width(self) -> Int { @panel.sum(chart => width_of(chart) + chart.plus) }

fn Asked.is_suited_by(self, count: Int) -> Bool {
  if not @panel.is_empty() {
    return count >= @panel_width() and (count - @panel_width()) % 2 == 0
  }

  count > @ground.plus and (count - @ground.plus) % width_of(@ground) == 0
}

// The stitches between the edges at the section's bottom, where `live` were left by the one below.
pub fn Asked.count(self, below: Asked, live: Int, per_10_cm: Int) -> Int {
  is_unchanged = @panel == below.panel and (not @panel.is_empty() or @ground == below.ground)
  allowed = if @panel.is_empty() { max(5 * width_of(@ground), 10) } else { 10 }
  is_near = not @is_given or (live * 10 - @cm * per_10_cm).abs() <= allowed
  if not @is_new and is_near and (is_unchanged or @is_suited_by(live)) { return live }
  counts = List.filled_by(200, count => count).filter(count => @is_suited_by(count))
  counts.min_by(count => ((count * 10 - @cm * per_10_cm).abs(), -count))
    else panic("some count suits")
}

pub fn Asked.laid(self, ground_done: Int, panel_done: Int) -> List<Laid> {
  ground = rows_of(@ground)[ground_done % rows_of(@ground).size]
  if @panel.is_empty() { return [Laid { chart: ground }] }

  var charts = [Laid { chart: ground, origin: -@ground.plus - width_of(@ground), to: 0 }].list()
  for chart in @panel {
    from = charts[charts.size - 1].to
    row = rows_of(chart)[panel_done % rows_of(chart).size]
    charts.push(Laid { chart: row, origin: from, from, to: from + used(row) + chart.plus })
  }

  charts + [Laid { chart: ground, origin: @panel_width(), from: @panel_width() }]
}

// Prints as many of the sections as are accepted, and the front too if its neck is.
pub fn Aran.printed(self, style: Style, dyes: [Dye] = []) -> Text? {
  gauge = swatch_gauge(cm: 10, stitches: @stitches, rows: 20)
  (across, down, flat) = @neck
  front =
    "piece front, like back\n neck: {across} cm wide, {down} cm deep, {min(flat, across)} cm flat"
  for count in reverse 1..5 {
    var back = all_motifs() + "piece back\n"
    for at, section in @sections()[..count] { back.add(" tier{at}: {section.line}\n") }
    for source in [back + front, back] {
      design = read_design(dyed(source, dyes))
      pieces = compile(design, gauge) catch problem {
        expect shape_refusals.any(reason => problem.message.contains(reason))
          or problem.message.contains("the panel is too wide")
        continue
      }

      return pattern_text(design, gauge, pieces, style)
    }
  }

  none
}
