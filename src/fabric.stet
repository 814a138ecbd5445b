// The rows of one piece. They can only be added here, and only by working what's on the needle.
import ./chart { Written }
import ./panel { Charts }
import ./row { Share, Side, Span, can_respace, has_room }

// Once a neck has opened, a row goes on across the other shoulder with a second ball of yarn.
pub data Row {
  side: Side,
  share: Share,
  second: Share? = none,
  opens_neck: Bool = false,
  layout: ProofOnly<Layout>,
}

// The columns that a row starts and ends on, and the rows of the charts that it works. A row that
// changes the count evenly has no chart.
pub spec data Layout { before: Live, after: Live, chart: Written? }

// Whether the row's stitches are those of its layout. The shoulders are worked in the order that
// the needle meets them, and one chart runs on across the gap between them.
pub spec fn Row.is_lined_up(self) -> Bool {
  Layout { before, after, chart: some(chart) } = @layout else return true
  opening = after.opening
    else return @second is none
      and before.opening is none
      and @share.is_lined_up(before.span, after.span, @side, chart)

  second = @second else return false
  gap = before.opening else Span { from: opening.from, to: opening.from }
  (first, last) = if @side == :right { (@share, second) } else { (second, @share) }
  first.is_lined_up(
    Span { ..before.span, to: gap.from },
    Span { ..after.span, to: opening.from },
    @side,
    chart,
  )
    and last.is_lined_up(
      Span { ..before.span, from: gap.to },
      Span { ..after.span, from: opening.to },
      @side,
      chart,
    )
}

spec fn Row.used(self) -> Int {
  @share.used() + if @second is some(share) { share.used() } else { 0 }
}

spec fn Row.made(self) -> Int {
  @share.made() + if @second is some(share) { share.made() } else { 0 }
}

// The stitches on the needle, which are those of `span` that aren't in the neck's opening.
pub data Live { span: Span, opening: Span? = none }

pub fn Live.size(self) -> Int {
  @span.size() - if @opening is some(gap) { gap.size() } else { 0 }
}

// The two shoulders, in the order of a right-side row. If the neck hasn't opened yet, they part
// where `opening` starts.
fn Live.shoulders(self, opening: Span) -> (Span, Span) {
  gap = @opening else Span { from: opening.from, to: opening.from }
  (Span { from: @span.from, to: gap.from }, Span { from: gap.to, to: @span.to })
}

pub fn Live.can_become(self, next: Live) -> Bool {
  opening = next.opening else return @opening is none and has_room(@span, next.span)
  before = @shoulders(opening)
  after = next.shoulders(opening)
  has_room(before.0, after.0) and has_room(before.1, after.1)
}

pub type Fabric { pub readonly cast_on: Int, pub readonly rows: List<Row>, pub readonly live: Live }
  // Each row uses exactly the stitches that the row before left.
  claim every at, row in @rows { row.used() == left_after(at, @rows, @cast_on) }
  claim @live.size() == left_after(@rows.size, @rows, @cast_on)

  // The work is turned after each row, and each row is what its layout says.
  claim every at, row in @rows { (row.side == :right) == (at % 2 == 0) }
  claim every row in @rows { row.is_lined_up() }
  claim every row in @rows {
    row.used() == row.layout.before.size() and row.made() == row.layout.after.size()
  }

// The stitches on the needle after the first `count` of the rows.
spec fn left_after(count: Int, rows: [Row], cast_on: Int) -> Int {
  if rows.get(count - 1) is some(row) { row.made() } else { cast_on }
}

pub fn Fabric.new(span: Span) -> Fabric {
  Fabric { cast_on: span.size(), rows: [], live: Live { span } }
}

fn Fabric.next_side(self) -> Side {
  if @rows.size % 2 == 0 { :right } else { :wrong }
}

fn Fabric.add(edit self, take row: Row, next: Live) {
  proved require row.used() == @live.size(), row.made() == next.size()
  proved require row.side == @next_side(), row.is_lined_up()
  proved require row.layout.before == @live, row.layout.after == next

  @rows.push(row)
  @live = next
}

// Works a row of the charts that leaves the stitches of `next`.
pub fn Fabric.work(edit self, next: Live, charts: Charts) {
  require @live.can_become(next)
  claim @rows.size == old @rows.size + 1 and @live == next
  claim (old @rows).is_prefix_of(@rows)
  claim @rows[old @rows.size].layout
    == Layout { before: old @live, after: next, chart: charts.written() }

  @add(row_between(@live, next, @next_side(), charts), next)
}

fn row_between(live: Live, next: Live, side: Side, charts: Charts) -> Row {
  require live.can_become(next)
  claim result.used() == live.size() and result.made() == next.size()
  claim result.side == side and result.is_lined_up()
  claim result.layout == Layout { before: live, after: next, chart: charts.written() }

  layout: ProofOnly<Layout> =
    proof_only(Layout { before: live, after: next, chart: charts.written() })
  opening = next.opening
    else return Row { side, layout, share: Share.shaped(live.span, next.span, side, charts) }
  before = live.shoulders(opening)
  after = next.shoulders(opening)
  first = Share.shaped(before.0, after.0, side, charts)
  last = Share.shaped(before.1, after.1, side, charts)
  opens_neck = live.opening is none
  match side {
    :right => Row { side, share: first, second: last, opens_neck, layout }
    :wrong => Row { side, share: last, second: first, opens_neck, layout }
  }
}

// Works a right-side row that changes the count to that of `next`.
pub fn Fabric.respace(edit self, next: Span) {
  require @next_side() == :right, @live.opening is none
  require @live.size() != next.size(), can_respace(@live.size(), next.size())
  claim @rows.size == old @rows.size + 1 and @live == Live { span: next }
  claim (old @rows).is_prefix_of(@rows)

  after = Live { span: next }
  layout: ProofOnly<Layout> = proof_only(Layout { before: @live, after, chart: none })
  @add(Row { side: :right, share: Share.respaced(@live.size(), next.size()), layout }, after)
}

// Renumbers the columns as those of `span`, for charts that start afresh.
pub fn Fabric.renumber(edit self, span: Span) {
  require @live.opening is none, span.size() == @live.size()
  claim identical(@rows, old @rows)
  claim @live == Live { span }

  @live = Live { span }
}
