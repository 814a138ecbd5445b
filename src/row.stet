// Expands one row into its stitches. Every row begins and ends with an edge stitch in stockinette,
// which goes into the seam. Single increases and decreases are worked just inside it.
part proofs/row

import ./chart {
  Written, charted_after_panel, charted_before_panel, charted_in_panel, lifts_a_strand, loops_made,
  loops_used,
}
import ./motif { Increases }
import ./panel { Charts }
import ./shaping { Edge, spread }
import ./stitch { Stitch, from_behind, made_by, used_by }

// A row has one at each end.
pub const edge_stitches = 2

pub table Side | label: Str {
  right        | "RS"
  wrong        | "WS"
}

// The limits on a design keep every piece far narrower than this.
type Column = Int where -1_000_000 <= it <= 1_000_000

// Neighboring live stitches, which lie in the motif's columns from `from` up to `to`.
pub data Span { from: Column, to: Column }

pub fn Span.size(self) -> Int { @to - @from }

// The span of `count` stitches whose motif starts just inside the edge stitch.
pub fn Span.for_motif(count: Int) -> Span { Span { from: -1, to: count - 1 } }

// The span of `count` stitches that has a panel of `width` in its middle.
pub fn Span.for_panel(count: Int, width: Int) -> Span {
  side = (count - width) / 2
  Span { from: -side, to: count - side }
}

// Whether a row can get from `before` to `after`, which takes a stitch for each of the two edges.
pub fn has_room(before: Span, after: Span) -> Bool {
  min(before.to, after.to) - max(before.from, after.from) >= edge_stitches
}

// One ball of yarn's share of a row, in the order that it's worked. Binding off leaves one more
// stitch on the right needle, which is the edge stitch and isn't among `stitches`. `panel` says
// which of those are a panel's, if any are.
pub data Share {
  bound_off: Size = 0,
  stitches: List<Stitch>,
  cast_on: Size = 0,
  panel: Extent? = none,
}

// The stitches from index `from` up to `to`.
pub data Extent { from: Size, to: Size }

pub fn Share.used(self) -> Int {
  used_by(@stitches) + if @bound_off > 0 { @bound_off + 1 } else { 0 }
}

pub fn Share.made(self) -> Int {
  made_by(@stitches) + @cast_on + if @bound_off > 0 { 1 } else { 0 }
}

// What the stitches look like from the right side, in the order of the columns.
spec fn seen_from_right_side(stitches: [Stitch], side: Side) -> [Stitch] {
  if side == :right { return stitches }
  stitches.reversed().map(stitch => from_behind(stitch) else stitch)
}

// One edge of a share. Its `stitches` are as seen from the right side, with the outermost first.
spec data Margin { bound_off: Int, cast_on: Int, stitches: List<Stitch> }

// Binding off leaves one stitch on the needle.
spec fn Margin.used(self) -> Int {
  loops_used(@stitches) + if @bound_off > 0 { @bound_off + 1 } else { 0 }
}

spec fn Margin.made(self) -> Int {
  loops_made(@stitches) + @cast_on + if @bound_off > 0 { 1 } else { 0 }
}

// Whether it's just an edge stitch and its shaping, so that the motif gets all the other columns.
spec fn Margin.is_bare(self, decrease: Stitch, is_narrow: Bool) -> Bool {
  if @bound_off > 0 { return @stitches == [] and @cast_on == 0 }
  if @cast_on > 0 { return @stitches == [:k] }
  @stitches == [:k]
    or @stitches == [:k, :m1]
    or @stitches == [:k, decrease]
    or (@stitches == [decrease] and is_narrow)
}

spec fn Margin.has_increase(self) -> Bool { @stitches == [:k, :m1] }

// Whether the edge's increase lifts the same strand as `beside`, the motif's nearest stitch.
spec fn Margin.shares_strand(self, beside: Stitch?) -> Bool {
  @has_increase() and lifts_a_strand(beside)
}

// Whether the share's panel is just the `size` stitches that are seen after the first `skipped`.
spec fn Share.has_panel_at(self, skipped: Int, size: Int, side: Side) -> Bool {
  extent = @panel else return size == 0
  size >= 1
    and extent.to - extent.from == size
    and skipped == if side == :right { extent.from } else { @stitches.size - extent.to }
}

// Whether all but the first `lead` and the last `tail` of the stitches that are seen are the
// chart's. They have to be on the same columns of `before`, which they use, and of `after`, and to
// leave an edge's increase its strand.
spec fn Share.is_charted_between(
  self,
  lead: Int,
  tail: Int,
  before: Span,
  after: Span,
  side: Side,
  chart: Written,
) -> Bool {
  seen = seen_from_right_side(@stitches, side)
  if lead < 0 or tail < 0 or lead + tail > seen.size { return false }
  first = Margin {
    bound_off: if side == :right { @bound_off } else { 0 },
    cast_on: if side == :right { 0 } else { @cast_on },
    stitches: seen[..lead],
  }

  last = Margin {
    bound_off: if side == :right { 0 } else { @bound_off },
    cast_on: if side == :right { @cast_on } else { 0 },
    stitches: seen[seen.size - tail..].reversed(),
  }

  is_narrow = loops_used(@stitches) < 6
  from = before.from + first.used()
  to = before.to - last.used()
  middle = seen[lead..seen.size - tail]
  increases = Increases { first: first.has_increase(), last: last.has_increase() }
  ground = charted_before_panel(chart, from, to, increases)
  panel = charted_in_panel(chart.panel, from, to, increases)
  first.is_bare(:ssk, is_narrow)
    and last.is_bare(:k2tog, is_narrow)
    and from == after.from + first.made()
    and to == after.to - last.made()
    and middle == ground + panel + charted_after_panel(chart, from, to, increases)
    and @has_panel_at(lead + ground.size, panel.size, side)
    and not first.shares_strand(middle.first())
    and not last.shares_strand(middle.last())
}

// Whether the share works a row of the chart from edge to edge, with each stitch in its column.
pub spec fn Share.is_lined_up(self, before: Span, after: Span, side: Side, chart: Written) -> Bool {
  opaque

  (side == :right or every stitch in @stitches { from_behind(stitch) is not none })
    and any lead in 0..=2 {
      any tail in 0..=2 { @is_charted_between(lead, tail, before, after, side, chart) }
    }
}

// The stitches at an edge that moves by `outward`, as seen from the right side. Where there's no
// room for a decrease beside the edge stitch, the decrease takes its place.
table border(edge: Edge, outward: Int, is_roomy: Bool) -> List<Stitch> {
  _      | ..=-2 | _     => []
  :first | -1    | true  => [:k, :ssk]
  :first | -1    | false => [:ssk]
  :last  | -1    | true  => [:k2tog, :k]
  :last  | -1    | false => [:k2tog]
  :first | 1     | _     => [:k, :m1]
  :last  | 1     | _     => [:m1, :k]
  _      | _     | _     => [:k]
}

// How many of the old stitches an edge takes out of the motif.
fn border_width(outward: Int, is_roomy: Bool) -> Int {
  if outward == -1 and is_roomy { 3 } else { 1 + max(-outward, 0) }
}

// The stitches to work on the wrong side, so that `seen` shows on the right side.
fn turned_over(seen: [Stitch]) -> List<Stitch> {
  claim used_by(result) == used_by(seen) and made_by(result) == made_by(seen)
  claim every stitch in result { from_behind(stitch) is not none }
  claim seen_from_right_side(result, :wrong) == seen

  var worked = List<Stitch>()
  for at, stitch in reverse seen {
    invariant used_by(worked) == used_by(seen[at..]) and made_by(worked) == made_by(seen[at..])
    invariant worked.size == seen.size - at
    invariant every index, each in worked { from_behind(each) == seen[seen.size - 1 - index] }

    worked.push(from_behind(stitch) else panic("such a motif is refused when it's read"))
  }

  worked
}

// Works the stitches of `before` in the charts, and moves their edges to those of `after`.
pub fn Share.shaped(before: Span, after: Span, side: Side, charts: Charts) -> Share {
  require has_room(before, after)
  claim result.used() == before.size() and result.made() == after.size()
  claim result.is_lined_up(before, after, side, charts.written())

  first = before.from - after.from
  last = after.to - before.to
  (at_start, at_end) = if side == :right { (first, last) } else { (last, first) }
  if at_start > 1 or at_end < -1 {
    panic("a slope binds off at a row's start, and casts on at its end")
  }

  is_roomy = border_width(first, true) + border_width(last, true) <= before.size()
  parts = charts.across(
    before.from + border_width(first, is_roomy),
    before.to - border_width(last, is_roomy),
    Increases { first: first == 1, last: last == 1 },
  )

  lead = border(:first, first, is_roomy)
  tail = border(:last, last, is_roomy)
  seen = lead + parts.joined() + tail
  to_panel = if side == :right {
    lead.size + parts.before.size
  } else {
    tail.size + parts.after.size
  }

  prove used_by(seen) == before.size() - unworked(first) - unworked(last)
  prove made_by(seen) == used_by(seen) + single(first) + single(last)
  share = Share {
    bound_off: if at_start < -1 { -at_start } else { 0 },
    stitches: if side == :right { seen } else { turned_over(seen) },
    cast_on: if at_end > 1 { at_end } else { 0 },
    panel: if parts.panel.is_empty() {
      none
    } else {
      Extent { from: to_panel, to: to_panel + parts.panel.size }
    },
  }

  proof borders_line_up(share, before, after, side, charts.written(), is_roomy)
  share
}

// Whether one row can change the count, by at most doubling or halving what's between the edges.
pub fn can_respace(before: Int, after: Int) -> Bool {
  (inner_before, inner_after) = (before - edge_stitches, after - edge_stitches)
  inner_before <= 2 * inner_after and inner_after <= 2 * inner_before
}

fn knits(count: Size) -> List<Stitch> {
  claim used_by(result) == count and made_by(result) == count

  List.filled(count, Stitch.k)
}

// Whether each stitch is a knit, or a change that's in its place. Each change has an equal share of
// the knits between the edge stitches, and its place is within half a stitch of that share's
// middle.
spec fn is_spread_evenly(stitches: [Stitch], before: Int, after: Int) -> Bool {
  changes = (after - before).abs()
  knitted = min(before, after) - 2 - if after < before { changes } else { 0 }
  every at, stitch in stitches {
    earlier = stitches[..at].count(each => each != :k)
    stitch == :k
      or (stitch == (if after > before { Stitch.m1 } else { Stitch.k2tog })
        and ((at - 1 - earlier) * 2 * changes - knitted * (2 * earlier + 1)).abs() <= changes)
  }
}

// A knit row that goes from `before` stitches to `after`, by changes that are spread evenly across
// it.
pub fn Share.respaced(before: Size, after: Size) -> Share {
  require before != after, can_respace(before, after)
  claim result.used() == before and result.made() == after
  claim result.bound_off == 0 and result.cast_on == 0
  claim result.stitches.first() == :k and result.stitches.last() == :k
  claim is_spread_evenly(result.stitches, before, after)

  change: Stitch = if after > before { :m1 } else { :k2tog }
  changes = (after - before).abs()
  plain = before - edge_stitches - changes * change.used
  var stitches: List<Stitch> = [:k], knitted = 0
  for done in 0..changes {
    invariant 0 <= knitted <= plain
    invariant used_by(stitches) == 1 + knitted + done * change.used
    invariant stitches.size == 1 + knitted + done and stitches[0] == :k
    invariant stitches.count(each => each != :k) == done
    invariant is_spread_evenly(stitches, before, after)

    // Each change stands in the middle of its share of the row.
    due = spread(plain, 2 * changes, 2 * done + 1)
    stitches += knits(due - knitted)
    stitches.push(change)
    knitted = due
  }

  stitches += knits(plain - knitted + 1)
  Share { stitches }
}
