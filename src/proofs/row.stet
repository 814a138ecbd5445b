// Why the borders that row.stet puts around the motif leave it in its columns.
part of row

// The loops that go in binding off, at an edge that moves by `outward`.
spec fn unworked(outward: Int) -> Int {
  if outward < -1 { 1 - outward } else { 0 }
}

// The part of the move that's made by an increase or a decrease.
spec fn single(outward: Int) -> Int {
  if outward.abs() == 1 { outward } else { 0 }
}

spec fn margin_of(edge: Edge, outward: Int, is_roomy: Bool) -> Margin {
  stitches = border(edge, outward, is_roomy)
  Margin {
    bound_off: if outward < -1 { -outward } else { 0 },
    cast_on: if outward > 1 { outward } else { 0 },
    stitches: if edge == :first { stitches } else { stitches.reversed() },
  }
}

proof fn a_border_is_bare(edge: Edge, outward: Int, is_roomy: Bool, is_narrow: Bool) {
  require -2_000_000 <= outward <= 2_000_000, is_roomy or is_narrow or outward != -1

  spec margin = margin_of(edge, outward, is_roomy)
  claim margin.is_bare(if edge == :first { :ssk } else { :k2tog }, is_narrow)
  claim margin.used() == border_width(outward, is_roomy)
  claim margin.made() == border_width(outward, is_roomy) + outward
  claim margin.has_increase() == (outward == 1)
  claim border(edge, outward, is_roomy).size <= 2
}

proof fn borders_line_up(
  share: Share,
  before: Span,
  after: Span,
  side: Side,
  chart: Written,
  is_roomy: Bool,
) {
  spec first = before.from - after.from
  spec last = after.to - before.to
  spec at_start = if side == :right { first } else { last }
  spec at_end = if side == :right { last } else { first }
  spec lead = border(:first, first, is_roomy)
  spec tail = border(:last, last, is_roomy)
  spec from = before.from + border_width(first, is_roomy)
  spec to = before.to - border_width(last, is_roomy)
  spec increases = Increases { first: first == 1, last: last == 1 }
  spec ground = charted_before_panel(chart, from, to, increases)
  spec panel = charted_in_panel(chart.panel, from, to, increases)
  spec middle = ground + panel + charted_after_panel(chart, from, to, increases)

  require at_start <= 1, share.bound_off == if at_start < -1 { -at_start } else { 0 }
  require at_end >= -1, share.cast_on == if at_end > 1 { at_end } else { 0 }
  require is_roomy or (first != -1 and last != -1) or loops_used(share.stitches) < 6
  require side == :right or every stitch in share.stitches { from_behind(stitch) is not none }
  require seen_from_right_side(share.stitches, side) == lead + middle + tail
  require share.has_panel_at(lead.size + ground.size, panel.size, side)
  require first != 1 or not lifts_a_strand(middle.first())
  require last != 1 or not lifts_a_strand(middle.last())

  claim share.is_lined_up(before, after, side, chart)

  a_border_is_bare(:first, first, is_roomy, loops_used(share.stitches) < 6)
  a_border_is_bare(:last, last, is_roomy, loops_used(share.stitches) < 6)
  prove share.is_charted_between(lead.size, tail.size, before, after, side, chart)
}
