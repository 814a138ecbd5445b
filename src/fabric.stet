// The rows of one piece. They can only be added here, and only by working what's on the needle.
import ./motif { MotifRow }
import ./row { Panel, Side, Span, can_respace, has_room }

pub data Row { side: Side, panel: Panel }

pub fn Row.used(self) -> Int { @panel.used() }

pub fn Row.made(self) -> Int { @panel.made() }

pub type Fabric { pub readonly cast_on: Int, pub readonly rows: List<Row>, pub readonly live: Span }
  // Each row uses exactly the stitches that the row before left.
  claim if @rows.size > 0 { @rows[0].used() == @cast_on }
  claim every at in 1..@rows.size { @rows[at].used() == @rows[at - 1].made() }
  claim @live.size() == if @rows.size > 0 { @rows[@rows.size - 1].made() } else { @cast_on }

pub fn Fabric.new(span: Span) -> Fabric { Fabric { cast_on: span.size(), rows: [], live: span } }

fn Fabric.next_side(self) -> Side {
  if @rows.size % 2 == 0 { :right } else { :wrong }
}

// Works a row of the motif that leaves the stitches of `next`.
pub fn Fabric.work(edit self, next: Span, motif: MotifRow) {
  require has_room(@live, next)
  claim @rows.size == old @rows.size + 1

  side = @next_side()
  @rows.push(Row { side, panel: Panel.shaped(@live, next, side, motif) })
  @live = next
}

// Works a right-side row that changes the count to that of `next`.
pub fn Fabric.respace(edit self, next: Span) {
  require @next_side() == :right,
    @live.size() != next.size(),
    can_respace(@live.size(), next.size())
  claim @rows.size == old @rows.size + 1

  @rows.push(Row { side: :right, panel: Panel.respaced(@live.size(), next.size()) })
  @live = next
}

// Renumbers the columns, so that a new motif starts just inside the edge stitch.
pub fn Fabric.start_motif(edit self) {
  claim @rows.size == old @rows.size

  @live = Span.for_motif(@live.size())
}
