import random

test "the smallest chart has five inks, in a frame with a mark above its first cell" {
  pixels: List<u8> = [
    0, 0, 255, 255, 0,
    255, 0, 64, 127, 255,
    255, 191, 255, 191, 255,
    255, 127, 64, 0, 255,
    0, 255, 255, 255, 0,
  ]
  expect Chart { columns: 3, rows: 3 }.draw(1) == ChartPicture { width: 5, height: 5, pixels }
}

test "a cell is a square of the given side" {
  chart = Chart { columns: 6, rows: 7 }
  (picture, small) = (chart.draw(10), chart.draw(1))
  expect picture.width == 80 and picture.height == 90 and picture.pixels.size == 80 * 90
  expect [10, 20, 30, 40].map(x => 255 - picture.pixels[10 * 80 + x]) == [255, 242, 230, 217]
  for i, pixel in picture.pixels { expect pixel == small.pixels[i / 800 * 8 + i % 80 / 10] }
}

test "the largest chart has each level twice" {
  inks = List.filled_by(512, cell => Chart { columns: 32, rows: 16 }.ink_of(cell))
  expect inks.sorted() == List.filled_by(512, i => u8(i / 2))
}

test "in every chart, the inks fall from each end to clear film in the middle" {
  for columns in u32(1)..=32 {
    for rows in u32(1)..=32 {
      if not (9 <= columns * rows <= 512) { continue }
      inks = List.filled_by(columns * rows, cell => Chart { columns, rows }.ink_of(cell))
      expect inks == inks.reversed() and inks[0] == 255 and inks[inks.size / 2] == 0
      for cell in 1..(inks.size + 1) / 2 { expect inks[cell] < inks[cell - 1] }
    }
  }
}

test "columns and rows outside the limits are refused, before the side is" {
  huge = u32.max_value()
  (columns, rows) = each((u32(2), u32(4)), (33, 1), (1, 33), (27, 19), (0, 9), (huge, huge))
  expect Chart { columns, rows }.draw(each(0, 1)) fails :bad_grid
}

test "a side has 1 to 1000 pixels" {
  chart = Chart { columns: 1, rows: 9 }
  expect chart.draw(each(0, 1001, u32.max_value())) fails :bad_side
  expect chart.draw(1000).pixels.size == 3000 * 11_000
}

const three_by_three = Chart { columns: 3, rows: 3 }

fn corners_of(xy: [u32; 8]) -> [Corner; 4] {
  [
    Corner { x: xy[0], y: xy[1] },
    Corner { x: xy[2], y: xy[3] },
    Corner { x: xy[4], y: xy[5] },
    Corner { x: xy[6], y: xy[7] },
  ]
}

// Returns the x, y and side of a patch of the smallest chart. It's numbered from 1, as in the tool.
fn square_of(xy: [u32; 8], number: Size) -> (u32, u32, u32) {
  patch = three_by_three.patches(corners_of(xy))[number - 1]
  expect patch.height == patch.width
  (patch.x, patch.y, patch.width)
}

test square_of {
  [16, 16, 64, 16, 64, 64, 16, 64], 1     => (19, 19, 11)
  [16, 16, 64, 16, 64, 64, 16, 64], 2     => (35, 19, 11)
  [16, 16, 64, 16, 64, 64, 16, 64], 9     => (51, 51, 11)
  [64, 16, 16, 16, 16, 64, 64, 64], 1     => (51, 19, 11)  // It's mirrored.
  [64, 16, 16, 16, 16, 64, 64, 64], 3     => (19, 19, 11)
  [60, 0, 120, 60, 60, 120, 0, 60], 1     => (54, 14, 13)  // It lies on its point.
  [60, 0, 120, 60, 60, 120, 0, 60], 2     => (74, 34, 13)
  [60, 0, 120, 60, 60, 120, 0, 60], 4     => (34, 34, 13)
  [10, 20, 130, 10, 150, 140, 20, 110], 1 => (21, 24, 21)  // No two sides are parallel.
  [10, 20, 130, 10, 150, 140, 20, 110], 3 => (101, 20, 25)
  [10, 20, 130, 10, 150, 140, 20, 110], 5 => (66, 59, 23)
  [10, 20, 130, 10, 150, 140, 20, 110], 7 => (30, 89, 19)
  [0, 0, 9, 0, 9, 9, 0, 9], 1             => (1, 1, 1)
}

test "a patch's ink is out of 65535" {
  patches = three_by_three.patches(corners_of([16, 16, 64, 16, 64, 64, 16, 64]))
  expect patches.map(patch => patch.ink)
    == [65535, 49087, 32896, 16448, 0, 16448, 32896, 49087, 65535]
}

test "the corners may be as far apart as any patches" {
  most = u32.max_value()
  xy: [u32; 8] = [0, 0, most, 0, most, most, 0, most]
  expect square_of(xy, 1) == (178_956_971, 178_956_971, 1_073_741_823)
  expect Chart { columns: 32, rows: 16 }.patches(corners_of(xy)).size == 512
}

test "the grid is judged first, then the corners, and then the cells" {
  bad = each(
    corners_of([0, 0, 48, 0, 0, 48, 48, 48]),
    corners_of([0, 0, 48, 0, 10, 10, 0, 48]),
    corners_of([0, 0, 48, 0, 24, 24, 0, 48]),
    corners_of([0, 0, 6, 0, 0, 6, 6, 6]),
  )
  expect Chart { columns: 2, rows: 4 }.patches(bad) fails :bad_grid
  expect three_by_three.patches(bad) fails :bad_corners
  expect three_by_three.patches(corners_of([0, 0, 6, 0, 6, 6, 0, 6])) fails :small_cell
}

test "one cell that's too small is enough for a refusal" {
  // Only the last row is narrow.
  expect three_by_three.patches(corners_of([0, 0, 20, 0, 11, 90, 9, 90])) fails :small_cell
}

// A chart as it lay on the scanner. Each cell of the drawn picture is a parallelogram, with one
// side of `along` pixels and one of `down`, so the sheet may be turned, skewed or mirrored.
data Sheet { chart: Chart, along: (Int, Int), down: (Int, Int) }

fn Sheet.random(edit rng: random.Rng) -> Sheet {
  loop {
    sheet = Sheet {
      chart: Chart { columns: u32(1 + rng.below(10)), rows: u32(1 + rng.below(10)) },
      along: (rng.below(21) - 10, rng.below(21) - 10),
      down: (rng.below(21) - 10, rng.below(21) - 10),
    }

    if sheet.chart.is_allowed() and sheet.cell_area().abs() >= 50 { return sheet }
  }
}

fn Sheet.cell_area(self) -> Int { @along.0 * @down.1 - @along.1 * @down.0 }

// The grid's first corner is in the middle of a square scan.
fn Sheet.margin(self) -> Int { 10 * (Int(@chart.columns) + @chart.rows) }

fn Sheet.corners(self) -> [Corner; 4] {
  (columns, rows) = (Int(@chart.columns), Int(@chart.rows))
  [@corner_at(0, 0), @corner_at(columns, 0), @corner_at(columns, rows), @corner_at(0, rows)]
}

fn Sheet.corner_at(self, column: Int, row: Int) -> Corner {
  Corner {
    x: u32(@margin() + column * @along.0 + row * @down.0),
    y: u32(@margin() + column * @along.1 + row * @down.1),
  }
}

// Returns the column and row of the drawn picture that hold the center of a pixel of the scan.
fn Sheet.cell_under(self, x: Int, y: Int) -> (Int, Int) {
  (right, below) = (2 * (x - @margin()) + 1, 2 * (y - @margin()) + 1)
  column = (right * @down.1 - below * @down.0).floor_div(2 * @cell_area())
  row = (below * @along.0 - right * @along.1).floor_div(2 * @cell_area())
  (column + 1, row + 1)
}

test "however the sheet lay, each pixel of a patch is in its own cell, and has its ink" (
  seed: u32,
) {
  var rng = random.new(seed)
  sheet = Sheet.random(edit rng)
  picture = sheet.chart.draw(1)
  patches = sheet.chart.patches(sheet.corners())
  expect patches.size == sheet.chart.columns * sheet.chart.rows

  for cell, patch in patches {
    for y in patch.y..patch.y + patch.height {
      for x in patch.x..patch.x + patch.width {
        (column, row) = sheet.cell_under(x, y)
        expect column == cell % sheet.chart.columns + 1 and row == cell / sheet.chart.columns + 1
        expect patch.ink == 65535 - 257 * Int(picture.pixels[row * picture.width + column])
      }
    }
  }
}

fn Chart.patches_or_refusal(self, corners: [Corner; 4]) -> (List<Patch>, ChartRefusal?) {
  (@patches(corners) catch why { return ([], why) }, none)
}

test "starting from the opposite corner only reverses the patches" (seed: u32) {
  var rng = random.new(seed)
  sheet = Sheet.random(edit rng)

  // The sheet is stretched by any amount that fits, and its corners are a little off.
  zoom = 1 << rng.below(24)
  var corners = sheet.corners()
  for edit corner in corners {
    corner.x = u32(corner.x * zoom + rng.below(8 * zoom))
    corner.y = u32(corner.y * zoom + rng.below(8 * zoom))
  }

  [a, b, c, d] = corners
  (patches, refusal) = sheet.chart.patches_or_refusal([a, b, c, d])
  expect sheet.chart.patches_or_refusal([c, d, a, b]) == (patches.reversed(), refusal)
}
