// A motif is a chart that repeats across a piece and up it. Columns are numbered in the order that
// a right-side row works them, and the motif's first column lies on every multiple of its width. So
// a column keeps its place in the motif wherever the edges are.
import ./stitch { Stitch, made_by, stand_in, used_by }

// What a row of the motif does at one column. `group` is the shortest run of stitches from here
// that makes as many loops as it uses, such as a cable, or a yarn over with its decrease. It covers
// `width` columns. A column inside a group has only its plain stitch.
type Cell { group: List<Stitch>, width: Size, plain: Stitch }
  claim @width >= 1 and used_by(@group) == @width and made_by(@group) == @width
  claim @plain.used == 1 and @plain.made == 1

pub type MotifRow { cells: List<Cell> } where cells.size >= 1

// Returns none if the stitches would change the count, or if there are none.
pub fn MotifRow.of(stitches: [Stitch]) -> MotifRow? {
  var cells = List<Cell>(), start = 0, surplus = 0
  for at, stitch in stitches {
    surplus += stitch.made - stitch.used
    if surplus == 0 {
      cells.append(cells_of_group(stitches[start..at + 1]))
      start = at + 1
    }
  }

  if surplus != 0 or cells.is_empty() { return none }
  MotifRow { cells }
}

fn cells_of_group(group: [Stitch]) -> List<Cell> {
  require used_by(group) == made_by(group), used_by(group) >= 1

  var cells = List<Cell>()
  for stitch in group {
    for loop_index in 0..stitch.used {
      plain = stand_in(stitch, loop_index)
      cells.push(Cell { group: [plain], width: 1, plain })
    }
  }

  width = used_by(group)
  if width >= 1 {
    cells[0] = Cell { group: copy group, width, plain: cells[0].plain }
  }

  cells
}

pub fn MotifRow.width(self) -> Size { @cells.size }

// The stitches for the columns from `from` up to `to`, as seen from the right side. A group is
// worked whole or not at all, so a yarn over never loses its decrease to an edge.
pub fn MotifRow.across(self, from: Int, to: Int) -> List<Stitch> {
  require from <= to
  claim used_by(result) == to - from and made_by(result) == to - from

  var stitches = List<Stitch>(), column = from
  while column < to {
    invariant used_by(stitches) == column - from and made_by(stitches) == column - from

    cell = @cells[column.floor_mod(@cells.size)]
    if cell.width <= to - column {
      stitches.extend(cell.group)
      column += cell.width
    } else {
      stitches.push(cell.plain)
      column += 1
    }
  }

  stitches
}

// A motif fits a multiple of its width, and then `plus` more stitches that balance the two edges.
pub data Motif { name: Text, rows: List<MotifRow>, plus: Size = 0 } where rows.size >= 1

pub fn Motif.width(self) -> Size { @rows[0].width() }

pub fn Motif.height(self) -> Size { @rows.size }

// The motif's row after `rows_done` rows of it have been worked.
pub fn Motif.row(self, rows_done: Size) -> read MotifRow { @rows[rows_done % @rows.size] }

pub fn stockinette() -> Motif {
  Motif { name: "stockinette", rows: [MotifRow { cells: cells_of_group([:k]) }] }
}
