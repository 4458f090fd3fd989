// Draws a test chart, and finds its patches in a scan.

import ./mesh { Corner, Mesh, Square, opposite_cells_agree }
import ./scan { Patch, level }

part proofs/chart

// A grid of cells, numbered row by row from the top left. Each ink is at two opposite places, so
// that a coat which changes steadily across the sheet cancels out.
pub data Chart { columns: u32, rows: u32 }

// Why a chart can't be drawn, or its patches can't be found.
pub type ChartRefusal =
  | bad_grid     // It needs 1 to 32 columns, 1 to 32 rows, and 9 to 512 cells.
  | bad_side     // A cell's side has to be 1 to 1000 pixels.
  | bad_corners  // Their outline crosses itself, is dented, or has three of them on a line.
  | small_cell   // A cell is too small for a patch of one pixel.

// An 8-bit negative, row by row from the top, in which 0 is full ink and 255 is clear film.
pub data ChartPicture { width: u32, height: u32, pixels: List<u8> }

// A chart is drawn in 8 bits, so its inks are in levels of 255, and a patch's are out of 65535.
const full_ink8: u8 = 255

fn Chart.is_allowed(self) -> Bool {
  claim result == @is_within_limits()

  @columns <= 32 and @rows <= 32 and 9 <= @columns * @rows <= 512
}

// Returns a cell's ink in levels of 255. Cells, columns and rows all count from 0.
fn Chart.ink_of(self, cell: Int) -> u8 {
  proved require @is_allowed(), 0 <= cell < @columns * @rows
  claim @is_ink_of(cell, result)

  last = Int(@columns) * @rows - 1
  steps = last / 2
  steps_from_clear = steps - min(cell, last - cell)
  u8((2 * steps_from_clear * full_ink8 + steps) / (2 * steps))
}

// Here the frame counts too, so the first cell is in column 1 of row 1.
fn Chart.framed_ink_at(self, column: Int, row: Int) -> u8 {
  proved require @is_allowed()
  claim if 0 <= column <= @columns + 1 and 0 <= row <= @rows + 1 {
    @shows(column, row, 255 - result)
  }

  is_beside = column < 1 or column > @columns
  is_above_or_below = row < 1 or row > @rows
  if not is_beside and not is_above_or_below { return @ink_of((row - 1) * @columns + column - 1) }

  is_start_mark = column == 1 and row == 0
  if (is_beside and is_above_or_below) or is_start_mark { full_ink8 } else { 0 }
}

// Draws the chart in its frame, with cells that are `side` pixels square.
export fn Chart.draw(self, side: u32) -> ChartPicture fails ChartRefusal {
  claim succeeds == (@is_within_limits() and 1 <= side <= 1000)
  claim if fails why {
    why == if @is_within_limits() { :bad_side } else { :bad_grid }
  }

  claim if succeeds { @is_drawn_in(result, side) }
  claim terminates

  if not @is_allowed() { fail :bad_grid }
  if not (1 <= side <= 1000) { fail :bad_side }

  (width, height) = ((@columns + 2) * side, (@rows + 2) * side)
  var pixels = List<u8>()
  pixels.reserve(Int(width) * height)
  for row in 0..Int(@rows) + 2 {
    invariant pixels.size == row * side * width
    invariant every y in 0..row * side, x in 0..Int(width) {
      pixels[y * width + x] == 255 - @framed_ink_at(x / side, y / side)
    }

    line = List.filled_by(width, x => full_ink8 - @framed_ink_at(x / side, row))
    for y in row * side..(row + 1) * side {
      invariant pixels.size == y * width
      invariant every above in 0..y, x in 0..Int(width) {
        pixels[above * width + x] == 255 - @framed_ink_at(x / side, above / side)
      }

      prove y / side == row
      pixels.extend(line)
    }
  }

  ChartPicture { width, height, pixels }
}

// Returns a patch for each cell, in the cells' order. The corners are those of the grid in the
// scan, inside its frame. They start at the first cell, go to the other end of its row, and on
// round.
export fn Chart.patches(self, corners: [Corner; 4]) -> List<Patch> fails ChartRefusal {
  claim succeeds == (@refusal_of(corners) is none)
  claim if fails why { @refusal_of(corners) == why }
  claim if succeeds { result.size == @columns * @rows }
  claim if succeeds {
    every cell, patch in result { @is_patch_of(cell, patch, corners) }
  }

  claim terminates

  if not @is_allowed() { fail :bad_grid }
  grid = Mesh { corners, columns: @columns, rows: @rows }
  if not grid.is_convex() { fail :bad_corners }

  var patches = List<Patch>()
  for cell in 0..grid.columns * grid.rows {
    Square { x, y, side } = grid.square_in(cell % @columns, cell / @columns) else fail :small_cell
    patches.push(Patch { x, y, width: side, height: side, ink: u16(@ink_of(cell)) * level })
  }

  patches
}

// The rest of this file is the chart as README.md and NOTES.md give it. The claims have their own
// copy, so that a slip in the code breaks a proof.

spec fn Chart.is_within_limits(self) -> Bool {
  1 <= @columns <= 32 and 1 <= @rows <= 32 and 9 <= @columns * @rows <= 512
}

// **Inks.** They fall in equal steps from each end, and each is the nearest level, halves up.
spec fn Chart.is_ink_of(self, cell: Int, ink: Int) -> Bool {
  cells = @columns * @rows
  steps = (cells + 1) / 2 - 1
  taken = if 2 * cell < cells { cell } else { cells - 1 - cell }
  (2 * ink - 1) * steps <= 2 * 255 * (steps - taken) < (2 * ink + 1) * steps
}

// The column and the row count the frame.
spec fn Chart.shows(self, column: Int, row: Int, pixel: Int) -> Bool {
  if 1 <= column <= @columns and 1 <= row <= @rows {
    return @is_ink_of((row - 1) * @columns + column - 1, 255 - pixel)
  }

  is_corner = (column == 0 or column == @columns + 1) and (row == 0 or row == @rows + 1)
  pixel == if is_corner or (column == 1 and row == 0) { 0 } else { 255 }
}

spec fn Chart.is_drawn_in(self, picture: ChartPicture, side: Int) -> Bool {
  side > 0
    and picture.width == (@columns + 2) * side
    and picture.height == (@rows + 2) * side
    and picture.pixels.size == picture.width * picture.height
    and every y in 0..Int(picture.height), x in 0..Int(picture.width) {
      picture.pixels.get(y * picture.width + x) is some(pixel) and @shows(x / side, y / side, pixel)
    }
}

// **Refusals.** Each names the first thing that's wrong.
spec fn Chart.refusal_of(self, corners: [Corner; 4]) -> ChartRefusal? {
  if not @is_within_limits() { return :bad_grid }
  grid = Mesh { corners, columns: @columns, rows: @rows }
  if not grid.turns_one_way() { return :bad_corners }
  has_room = every cell in 0..@columns * @rows {
    grid.has_room(cell % @columns, cell / @columns, 0)
  }

  if has_room { none } else { :small_cell }
}

// **Patches.** Each is its cell's square, and has the ink that's drawn there.
spec fn Chart.is_patch_of(self, cell: Int, patch: Patch, corners: [Corner; 4]) -> Bool {
  if not @is_within_limits() { return false }
  grid = Mesh { corners, columns: @columns, rows: @rows }
  (column, row) = (cell % @columns, cell / @columns)
  square = Square { x: patch.x, y: patch.y, side: patch.width }
  patch.height == patch.width
    and grid.is_largest_in_middle(square, column, row)
    and grid.is_in_cell(square, column, row)
    and patch.ink % 257 == 0
    and @shows(column + 1, row + 1, 255 - patch.ink / 257)
}

// **The opposite corner.** Starting there gives the same refusal, or the same patches in reverse.
pub proof fn opposite_corner_reverses(chart: Chart, a: Corner, b: Corner, c: Corner, d: Corner) {
  claim chart.refusal_of([c, d, a, b]) == chart.refusal_of([a, b, c, d])
  claim if chart.patches([a, b, c, d]) returns found {
    chart.patches([c, d, a, b]) == found.reversed()
  }

  refusals_agree(chart, [a, b, c, d], [c, d, a, b])
  if chart.patches([a, b, c, d]) returns found {
    if chart.patches([c, d, a, b]) returns other {
      prove every cell in 0..found.size { other[found.size - 1 - cell] == found[cell] } by {
        patches_agree(
          chart,
          [a, b, c, d],
          [c, d, a, b],
          cell,
          found[cell],
          other[found.size - 1 - cell],
        )
      }
    }
  }
}
