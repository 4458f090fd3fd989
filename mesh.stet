// Divides a crooked grid into cells, and finds a square of pixels in the middle of each.

import arrays
import ./outline { Outline, Point }

// A place in the scan, from the top left. Pixel x spans from x to x + 1.
pub data Corner { x: u32, y: u32 }

// `x` and `y` are those of its top left pixel.
pub data Square { x: u32, y: u32, side: u32 }

pub type Count = Int where 1 <= it <= 32

// A grid as it lies in a scan. Its first row runs from the first corner to the second.
pub data Mesh { corners: [Corner; 4], columns: Count, rows: Count }

pub fn Mesh.is_convex(self) -> Bool {
  [a, b, c, d] = arrays.map(@corners, corner => Point { x: corner.x, y: corner.y })
  Outline { a, b, c, d }.is_convex()
}

// Points are counted in this many parts of a pixel, so that none of them has to be rounded.
fn Mesh.pixel(self) -> Int { 8 * @columns * 8 * @rows }

// Returns the point that's `across` eighths of a cell along the rows, and `down` along the columns.
fn Mesh.point(self, across: Int, down: Int) -> Point {
  proved require 0 <= across <= 8 * @columns, 0 <= down <= 8 * @rows

  [a, b, c, d] = @corners
  (width, height) = (8 * @columns, 8 * @rows)
  Point {
    x: blend(blend(a.x, b.x, across, width), blend(d.x, c.x, across, width), down, height),
    y: blend(blend(a.y, b.y, across, width), blend(d.y, c.y, across, width), down, height),
  }
}

// Returns the number that's `part / whole` of the way from one to another, times `whole`.
fn blend(from: Int, to: Int, part: Int, whole: Int) -> Int {
  proved require 0 <= from < 1 << 40, 0 <= to < 1 << 40, 0 <= part <= whole <= 256

  from * (whole - part) + to * part
}

// A cell's middle is the cell less an eighth at each side.
fn Mesh.middle_of(self, column: Int, row: Int) -> Outline {
  proved require 0 <= column < @columns, 0 <= row < @rows

  (left, right, top, bottom) = (8 * column + 1, 8 * column + 7, 8 * row + 1, 8 * row + 7)
  Outline {
    a: @point(left, top),
    b: @point(right, top),
    c: @point(right, bottom),
    d: @point(left, bottom),
  }
}

// Returns the largest square with an odd side that's centered on the pixel holding a cell's center,
// and lies in the cell's middle. It's none if even that pixel doesn't.
pub fn Mesh.square_in(self, column: Int, row: Int) -> Square? {
  proved require @is_convex(), 0 <= column < @columns, 0 <= row < @rows

  pixel = @pixel()
  half = pixel / 2
  center = @point(8 * column + 4, 8 * row + 4)
  (x, y) = (center.x / pixel, center.y / pixel)
  reach = @middle_of(column, row).reach_from(Point { x: x * pixel + half, y: y * pixel + half })
  if reach < half { return none }

  radius = (reach - half) / pixel
  Square { x: u32(x - radius), y: u32(y - radius), side: u32(2 * radius + 1) }
}
