// A motif is a chart that repeats across a piece and up it. Columns are numbered in the order that
// a right-side row works them, and the motif's first column lies on every multiple of its width. So
// a column keeps its place in the motif wherever the edges are.
import ./chart { Place, charted, charted_up_to, keeps_count, loops_made, loops_used, places }
import ./stitch { Stitch, made_by, stand_in, used_by }

// What a row of the motif does at one column. `group` is the shortest run of stitches from here
// that makes as many loops as it uses, such as a cable, or a yarn over with its decrease. It covers
// `width` columns. A column inside a group has only its plain stitch.
type Cell { group: List<Stitch>, width: Size, plain: Stitch }
  claim @width >= 1 and used_by(@group) == @width and made_by(@group) == @width
  claim @plain.used == 1 and @plain.made == 1

spec fn Cell.is_at(self, place: Place) -> Bool {
  chart.stand_ins(place.group).get(place.offset) == @plain
    and @group == if place.offset == 0 { place.group } else { [@plain] }
}

spec fn are_at(cells: [Cell], wanted: [Place]) -> Bool {
  cells.size == wanted.size and every at, cell in cells { cell.is_at(wanted[at]) }
}

// `written` is one repeat, as the designer wrote it.
pub type MotifRow { cells: List<Cell>, pub readonly written: ProofOnly<List<Stitch>> }
  where cells.size >= 1
  claim are_at(@cells, places(@written))

// Returns none if the stitches would change the count, or if there are none.
pub fn MotifRow.of(stitches: [Stitch]) -> MotifRow? {
  claim (result is not none) == (stitches.size >= 1 and keeps_count(stitches))
  claim if result is some(row) {
    row.written == stitches and row.width() == loops_used(stitches)
  }

  var cells = List<Cell>(), start = 0, surplus = 0
  spec var done: List<Place> = []
  for at, stitch in stitches {
    invariant 0 <= start <= at and keeps_count(stitches[..start])
    invariant surplus == loops_made(stitches[start..at]) - loops_used(stitches[start..at])
    invariant places(stitches) == done + places(stitches[start..])
    invariant are_at(cells, done)
    invariant cells.size == loops_used(stitches[..start])

    surplus += stitch.made - stitch.used
    if surplus == 0 {
      proof chart.a_group_comes_first(stitches[start..], at + 1 - start)
      spec done += chart.places_in(stitches[start..at + 1])
      cells.append(cells_of_group(stitches[start..at + 1]))
      start = at + 1
    }
  }

  if surplus != 0 or cells.is_empty() { return none }
  MotifRow { cells, written: proof_only(stitches) }
}

fn cells_of_group(group: [Stitch]) -> List<Cell> {
  require used_by(group) == made_by(group), used_by(group) >= 1
  claim are_at(result, chart.places_in(group))

  var cells = List<Cell>()
  for at, stitch in group {
    invariant cells.map(cell => cell.plain) == chart.stand_ins(group[..at])
    invariant every cell in cells { cell.group == [cell.plain] }

    for loop_index in 0..stitch.used {
      invariant cells.map(cell => cell.plain)
        == chart.stand_ins(group[..at])
          + range_list(0, loop_index).map(each => stand_in(stitch, each))
      invariant every cell in cells { cell.group == [cell.plain] }

      plain = stand_in(stitch, loop_index)
      cells.push(Cell { group: [plain], width: 1, plain })
    }
  }

  width = used_by(group)
  if width >= 1 {
    cells[0] = Cell { group: copy group, width, plain: cells[0].plain }
  }

  cells
}

pub fn MotifRow.width(self) -> Size { @cells.size }

// Whether it's made from the strand between two stitches, which can only be lifted once.
fn is_lifted(stitch: Stitch?) -> Bool { stitch is some(:m1 | :m1p) }

// Whether each edge of a row has an increase right beside the motif.
pub data Increases { first: Bool = false, last: Bool = false }

// The stitches for the columns from `from` up to `to`, as seen from the right side. A group is
// worked whole or not at all, so a yarn over never loses its decrease to an edge. It's also worked
// plain if it would lift the same strand as an edge's increase.
pub fn MotifRow.across(
  self,
  from: Int,
  to: Int,
  increases: Increases = Increases {},
) -> List<Stitch> {
  require from <= to
  claim used_by(result) == to - from and made_by(result) == to - from
  claim result == charted(@written, from, to, increases)
  claim not (increases.first and chart.lifts_a_strand(result.first()))
  claim not (increases.last and chart.lifts_a_strand(result.last()))

  var stitches = List<Stitch>(), column = from
  while column < to {
    invariant used_by(stitches) == column - from and made_by(stitches) == column - from
    invariant from <= column <= to
    invariant stitches == charted_up_to(@written, column, from, to, increases)
    invariant not (increases.first and chart.lifts_a_strand(stitches.first()))
    invariant not (increases.last and column == to and chart.lifts_a_strand(stitches.last()))

    // The loop only stops inside a group that's worked plain.
    invariant chart.place_of(@written, column).offset == 0
      or not chart.group_fits(@written, column, from, to, increases)

    cell = @cells[column.floor_mod(@cells.size)]
    spec place = chart.place_of(@written, column)
    prove cell.is_at(place)
    proof chart.a_group_fits_as_one(@written, column, from, to, increases)
    proof chart.groups_tile_the_row(@written, column, cell.width)
    shares_strand = (increases.first and column == from and is_lifted(cell.group.first()))
      or (increases.last and cell.width == to - column and is_lifted(cell.group.last()))
    prove if place.offset == 0 {
      chart.group_fits(@written, column, from, to, increases)
        == (cell.width <= to - column and not shares_strand)
    }

    if cell.width <= to - column and not shares_strand {
      prove charted_up_to(@written, column + cell.width, from, to, increases)
          == stitches + cell.group by {
        if place.offset == 0 {
          chart.a_group_is_worked_once(@written, column, cell.width, from, to, increases)
        }
      }

      stitches.extend(cell.group)
      column += cell.width
    } else {
      stitches.push(cell.plain)
      column += 1
    }
  }

  stitches
}

// A motif fits a multiple of its width, and then `plus` more stitches that balance the two edges.
pub data Motif { name: Text, rows: List<MotifRow>, plus: Size = 0 } where rows.size >= 1

pub fn Motif.width(self) -> Size { @rows[0].width() }

pub fn Motif.height(self) -> Size { @rows.size }

// The motif's row after `rows_done` rows of it have been worked.
pub fn Motif.row(self, rows_done: Size) -> read MotifRow { @rows[rows_done % @rows.size] }

pub fn stockinette() -> Motif {
  claim result.rows.size == 1 and result.rows[0].written == [:k]

  Motif { name: "stockinette", rows: [MotifRow.of([:k]) else panic("a knit keeps the count")] }
}
