// The rows of one piece. They can only be added here, and only by working what's on the needle.
import ./motif { MotifRow }
import ./row { Panel, Side, Span, can_respace, has_room }

// Once a neck has opened, a row goes on across the other shoulder with a second ball of yarn.
pub data Row { side: Side, panel: Panel, second: Panel? = none, opens_neck: Bool = false }

spec fn Row.used(self) -> Int {
  @panel.used() + if @second is some(panel) { panel.used() } else { 0 }
}

spec fn Row.made(self) -> Int {
  @panel.made() + if @second is some(panel) { panel.made() } else { 0 }
}

// The stitches on the needle, which are those of `span` that aren't in the neck's opening.
pub data Live { span: Span, opening: Span? = none }

pub fn Live.size(self) -> Int {
  @span.size() - if @opening is some(gap) { gap.size() } else { 0 }
}

// The two shoulders, in the order of a right-side row. If the neck hasn't opened yet, they part
// where `opening` starts.
fn Live.shoulders(self, opening: Span) -> (Span, Span) {
  gap = @opening else Span { from: opening.from, to: opening.from }
  (Span { from: @span.from, to: gap.from }, Span { from: gap.to, to: @span.to })
}

pub fn Live.can_become(self, next: Live) -> Bool {
  opening = next.opening else return @opening is none and has_room(@span, next.span)
  before = @shoulders(opening)
  after = next.shoulders(opening)
  has_room(before.0, after.0) and has_room(before.1, after.1)
}

pub type Fabric { pub readonly cast_on: Int, pub readonly rows: List<Row>, pub readonly live: Live }
  // Each row uses exactly the stitches that the row before left.
  claim every at, row in @rows { row.used() == left_after(at, @rows, @cast_on) }
  claim @live.size() == left_after(@rows.size, @rows, @cast_on)

// The stitches on the needle after the first `count` of the rows.
spec fn left_after(count: Int, rows: [Row], cast_on: Int) -> Int {
  if rows.get(count - 1) is some(row) { row.made() } else { cast_on }
}

pub fn Fabric.new(span: Span) -> Fabric {
  Fabric { cast_on: span.size(), rows: [], live: Live { span } }
}

fn Fabric.next_side(self) -> Side {
  if @rows.size % 2 == 0 { :right } else { :wrong }
}

fn Fabric.add(edit self, take row: Row, next: Live) {
  proved require row.used() == @live.size(), row.made() == next.size()

  @rows.push(row)
  @live = next
}

// Works a row of the motif that leaves the stitches of `next`.
pub fn Fabric.work(edit self, next: Live, motif: MotifRow) {
  require @live.can_become(next)
  claim @rows.size == old @rows.size + 1

  @add(row_between(@live, next, @next_side(), motif), next)
}

fn row_between(live: Live, next: Live, side: Side, motif: MotifRow) -> Row {
  require live.can_become(next)
  claim result.used() == live.size() and result.made() == next.size()

  opening = next.opening
    else return Row { side, panel: Panel.shaped(live.span, next.span, side, motif) }
  before = live.shoulders(opening)
  after = next.shoulders(opening)
  first = Panel.shaped(before.0, after.0, side, motif)
  last = Panel.shaped(before.1, after.1, side, motif)
  opens_neck = live.opening is none
  match side {
    :right => Row { side, panel: first, second: last, opens_neck }
    :wrong => Row { side, panel: last, second: first, opens_neck }
  }
}

// Works a right-side row that changes the count to that of `next`.
pub fn Fabric.respace(edit self, next: Span) {
  require @next_side() == :right, @live.opening is none
  require @live.size() != next.size(), can_respace(@live.size(), next.size())
  claim @rows.size == old @rows.size + 1

  @add(Row { side: :right, panel: Panel.respaced(@live.size(), next.size()) }, Live { span: next })
}

// Renumbers the columns, so that a new motif starts just inside the edge stitch.
pub fn Fabric.start_motif(edit self) {
  require @live.opening is none
  claim @rows.size == old @rows.size

  @live = Live { span: Span.for_motif(@live.size()) }
}
