// Draws a test chart, and finds its patches in a scan.

import ./mesh { Corner, Mesh, Square }
import ./scan { Patch, level }

// A grid of cells, numbered row by row from the top left. Each ink is at two opposite places, so
// that a coat which changes steadily across the sheet cancels out.
pub data Chart { columns: u32, rows: u32 }

// Why a chart can't be drawn, or its patches can't be found.
pub type ChartRefusal =
  | bad_grid     // It needs 1 to 32 columns, 1 to 32 rows, and 9 to 512 cells.
  | bad_side     // A cell's side has to be 1 to 1000 pixels.
  | bad_corners  // Their outline crosses itself, is dented, or has three of them on a line.
  | small_cell   // A cell is too small for a patch of one pixel.

// An 8-bit negative, row by row from the top, in which 0 is full ink and 255 is clear film.
pub data ChartPicture { width: u32, height: u32, pixels: List<u8> }

const full_ink: u8 = 255

fn Chart.is_allowed(self) -> Bool {
  @columns <= 32 and @rows <= 32 and 9 <= @columns * @rows <= 512
}

// Returns a cell's ink in levels of 255. Cells, columns and rows all count from 0.
fn Chart.ink_of(self, cell: Int) -> u8 {
  proved require @is_allowed(), 0 <= cell < @columns * @rows

  last = Int(@columns) * @rows - 1
  steps = last / 2
  steps_from_clear = steps - min(cell, last - cell)
  u8((2 * steps_from_clear * full_ink + steps) / (2 * steps))
}

// Here the frame counts too, so the first cell is in column 1 of row 1.
fn Chart.framed_ink_at(self, column: Int, row: Int) -> u8 {
  proved require @is_allowed()

  is_beside = column < 1 or column > @columns
  is_above_or_below = row < 1 or row > @rows
  if not is_beside and not is_above_or_below { return @ink_of((row - 1) * @columns + column - 1) }

  is_start_mark = column == 1 and row == 0
  if (is_beside and is_above_or_below) or is_start_mark { full_ink } else { 0 }
}

// Draws the chart in its frame, with cells that are `side` pixels square.
export fn Chart.draw(self, side: u32) -> ChartPicture fails ChartRefusal {
  if not @is_allowed() { fail :bad_grid }
  if not (1 <= side <= 1000) { fail :bad_side }

  (width, height) = ((@columns + 2) * side, (@rows + 2) * side)
  var pixels = List<u8>()
  pixels.reserve(Int(width) * height)
  for row in 0..Int(@rows) + 2 {
    line = List.filled_by(width, x => full_ink - @framed_ink_at(x / side, row))
    for _ in 0..side { pixels.extend(line) }
  }

  ChartPicture { width, height, pixels }
}

// Returns a patch for each cell, in the cells' order. The corners are those of the grid in the
// scan, inside its frame. They start at the first cell, go to the other end of its row, and on
// round.
export fn Chart.patches(self, corners: [Corner; 4]) -> List<Patch> fails ChartRefusal {
  if not @is_allowed() { fail :bad_grid }
  grid = Mesh { corners, columns: @columns, rows: @rows }
  if not grid.is_convex() { fail :bad_corners }

  var patches = List<Patch>()
  for cell in 0..grid.columns * grid.rows {
    Square { x, y, side } = grid.square_in(cell % @columns, cell / @columns) else fail :small_cell
    patches.push(Patch { x, y, width: side, height: side, ink: u16(@ink_of(cell)) * level })
  }

  patches
}
