// What it means for stitches to be lined up with a row of a chart. Only claims use this module. It
// reads the chart as the designer wrote it, and knows nothing of how motif.stet stores it.
import ./motif { Increases, Motif }
import ./stitch { Stitch, stand_in }

pub spec fn loops_used(stitches: [Stitch]) -> Int {
  claim result >= 0

  stitches.sum(stitch => stitch.used)
}

pub spec fn loops_made(stitches: [Stitch]) -> Int { stitches.sum(stitch => stitch.made) }

pub spec fn keeps_count(stitches: [Stitch]) -> Bool { loops_used(stitches) == loops_made(stitches) }

// How many stitches the chart's first group has. It's the fewest that keep the count.
spec fn first_group_size(chart: [Stitch]) -> Int {
  claim if chart.size >= 1 { 1 <= result <= chart.size }

  range_list(1, chart.size).first_where(size => keeps_count(chart[..size])) else chart.size
}

// A column lies in a group, `offset` columns from its start.
pub spec data Place { group: List<Stitch>, offset: Int }

pub spec fn places_in(group: [Stitch]) -> [Place] {
  range_list(0, loops_used(group)).map(offset => Place { group, offset })
}

// The place of each column of one repeat.
pub spec fn places(chart: [Stitch]) -> [Place] {
  decreases chart.size

  if chart.size == 0 { return [] }
  group = chart[..first_group_size(chart)]
  places_in(group) + places(chart[group.size..])
}

// The place of any column, with a repeat starting on every multiple of the chart's width.
pub spec fn place_of(chart: [Stitch], column: Int) -> Place {
  repeat = places(chart)
  if repeat.size == 0 { return Place { group: [], offset: 0 } }
  repeat[column.floor_mod(repeat.size)]
}

// A knit or a purl for each loop that the stitches use.
pub spec fn stand_ins(stitches: [Stitch]) -> [Stitch] {
  claim result.size == loops_used(stitches)

  last = stitches.last() else return []
  stand_ins(stitches[..stitches.size - 1])
    + range_list(0, last.used).map(loop_index => stand_in(last, loop_index))
}

pub spec fn lifts_a_strand(stitch: Stitch?) -> Bool { stitch == :m1 or stitch == :m1p }

// Whether the whole of the column's group lies in the columns from `from` up to `to`, with no
// lifted stitch right beside an edge's increase.
pub spec fn group_fits(
  chart: [Stitch],
  column: Int,
  from: Int,
  to: Int,
  increases: Increases,
) -> Bool {
  place = place_of(chart, column)
  start = column - place.offset
  end = start + loops_used(place.group)
  from <= start
    and end <= to
    and not (start == from and increases.first and lifts_a_strand(place.group.first()))
    and not (end == to and increases.last and lifts_a_strand(place.group.last()))
}

// A group that fits is worked from its first column. Any other is worked plain.
spec fn worked_at(
  chart: [Stitch],
  column: Int,
  from: Int,
  to: Int,
  increases: Increases,
) -> [Stitch] {
  place = place_of(chart, column)
  if group_fits(chart, column, from, to, increases) {
    if place.offset == 0 { place.group } else { [] }
  } else {
    [stand_ins(place.group).get(place.offset) else Stitch.k]
  }
}

// The stitches that the chart has for the columns from `from` up to `to`. What a column gets
// depends on the edges only if one of them cuts its group, or needs its strand.
pub spec fn charted(chart: [Stitch], from: Int, to: Int, increases: Increases) -> [Stitch] {
  charted_up_to(chart, to, from, to, increases)
}

pub spec fn charted_up_to(
  chart: [Stitch],
  end: Int,
  from: Int,
  to: Int,
  increases: Increases,
) -> [Stitch] {
  range_list(from, end).flat_map(column => worked_at(chart, column, from, to, increases))
}

// One row of a panel's chart, and how many columns of the panel it has.
pub spec data Strip { chart: List<Stitch>, columns: Int }

// The rows of the charts that a row of a piece works. `plus` is the ground's extra stitches.
pub spec data Written { ground: List<Stitch>, plus: Int, panel: List<Strip> }

// Each chart cycles through its own rows.
spec fn row_after(rows_done: Int, motif: Motif) -> [Stitch] {
  motif.rows[rows_done.floor_mod(motif.rows.size)].written
}

pub spec fn written_rows(
  ground: Motif,
  ground_done: Int,
  panel: [Motif],
  panel_done: Int,
) -> Written {
  Written {
    ground: row_after(ground_done, ground),
    plus: ground.plus,
    panel: panel.map(motif => Strip {
      chart: row_after(panel_done, motif),
      columns: motif.rows[0].width() + motif.plus,
    }),
  }
}

pub spec fn columns_in(panel: [Strip]) -> Int { panel.sum(strip => strip.columns) }

// What's worked of a chart that has the columns from `start` up to `end`, with a repeat beginning
// at `origin`. Its own ends cut a group as an edge does, but only a real edge has an increase.
pub spec fn charted_within(
  chart: [Stitch],
  origin: Int,
  start: Int,
  end: Int,
  from: Int,
  to: Int,
  increases: Increases,
) -> [Stitch] {
  if max(start, from) >= min(end, to) { return [] }
  charted(chart, max(start, from) - origin, min(end, to) - origin, Increases {
    first: increases.first and start <= from,
    last: increases.last and to <= end,
  })
}

// A panel's charts stand side by side from column 0, and each begins at its own first stitch.
pub spec fn charted_in_panel(panel: [Strip], from: Int, to: Int, increases: Increases) -> [Stitch] {
  last = panel.last() else return []
  earlier = panel[..panel.size - 1]
  start = columns_in(earlier)
  charted_in_panel(earlier, from, to, increases)
    + charted_within(last.chart, start, start, start + last.columns, from, to, increases)
}

// The ground ends with a whole repeat and its extra stitches just before the panel. With no panel,
// it has the whole row.
pub spec fn charted_before_panel(
  written: Written,
  from: Int,
  to: Int,
  increases: Increases,
) -> [Stitch] {
  if written.panel.size == 0 { return charted(written.ground, from, to, increases) }
  charted_within(written.ground, -written.plus, from, 0, from, to, increases)
}

// The ground starts at its first stitch just after the panel.
pub spec fn charted_after_panel(
  written: Written,
  from: Int,
  to: Int,
  increases: Increases,
) -> [Stitch] {
  if written.panel.size == 0 { return [] }
  end = columns_in(written.panel)
  charted_within(written.ground, end, end, to, from, to, increases)
}

pub proof fn a_group_comes_first(chart: [Stitch], size: Int) {
  require 1 <= size <= chart.size, keeps_count(chart[..size])
  require every fewer in 1..size { not keeps_count(chart[..fewer]) }
  claim places(chart) == places_in(chart[..size]) + places(chart[size..])

  prove if size < chart.size { range_list(1, chart.size)[size - 1] == size }
}

// A group's columns lie side by side within one repeat, and the next group starts where they end.
proof fn groups_tile_a_repeat(chart: [Stitch], at: Int, step: Int) {
  decreases chart.size
  require 0 <= at < places(chart).size, step >= 0

  spec repeat = places(chart)
  spec place = repeat[at]
  spec left = loops_used(place.group) - place.offset
  claim repeat[0].offset == 0
  claim place.offset >= 0 and left >= 1 and at + left <= repeat.size
  claim if step < left {
    repeat[at + step] == Place { group: place.group, offset: place.offset + step }
  }

  claim if at + left < repeat.size { repeat[at + left].offset == 0 }

  size = first_group_size(chart)
  width = loops_used(chart[..size])
  if at >= width {
    groups_tile_a_repeat(chart[size..], at - width, step)
  } else if places(chart[size..]).size > 0 {
    groups_tile_a_repeat(chart[size..], 0, 0)
  }
}

// The same holds of any column, as the repeats follow one another.
pub proof fn groups_tile_the_row(chart: [Stitch], column: Int, step: Int) {
  require places(chart).size >= 1, step >= 0

  spec place = place_of(chart, column)
  spec left = loops_used(place.group) - place.offset
  claim place.offset >= 0 and left >= 1
  claim if step < left {
    place_of(chart, column + step) == Place { group: place.group, offset: place.offset + step }
  }

  claim if step == left { place_of(chart, column + step).offset == 0 }

  groups_tile_a_repeat(chart, column.floor_mod(places(chart).size), step)
}

// Either all of a group's columns fit, or none does.
pub proof fn a_group_fits_as_one(
  chart: [Stitch],
  column: Int,
  from: Int,
  to: Int,
  increases: Increases,
) {
  require places(chart).size >= 1
  claim if place_of(chart, column + 1).offset != 0 {
    group_fits(chart, column + 1, from, to, increases)
      == group_fits(chart, column, from, to, increases)
  }

  groups_tile_the_row(chart, column, 1)
}

// The first column of a group that fits stands for the `count` columns from there.
pub proof fn a_group_is_worked_once(
  chart: [Stitch],
  column: Int,
  count: Int,
  from: Int,
  to: Int,
  increases: Increases,
) {
  decreases count
  require places(chart).size >= 1, place_of(chart, column).offset == 0
  require group_fits(chart, column, from, to, increases)
  require 1 <= count <= loops_used(place_of(chart, column).group)
  claim charted_up_to(chart, column + count, from, to, increases)
    == charted_up_to(chart, column, from, to, increases) + place_of(chart, column).group

  groups_tile_the_row(chart, column, count - 1)
  if count > 1 {
    a_group_is_worked_once(chart, column, count - 1, from, to, increases)
  }
}
