// Divides a crooked grid into cells, and finds a square of pixels in the middle of each.

import ./outline { Outline, Point, bend, stays_inside, stays_on_one_side }

part proofs/mesh

// A place in the scan, from the top left. Pixel x spans from x to x + 1.
pub data Corner { x: u32, y: u32 }

// `x` and `y` are those of its top left pixel.
pub data Square { x: u32, y: u32, side: u32 }

pub type Count = Int where 1 <= it <= 32

// A grid as it lies in a scan. Its first row runs from the first corner to the second.
pub data Mesh { corners: [Corner; 4], columns: Count, rows: Count }

pub fn Mesh.is_convex(self) -> Bool {
  claim result == @turns_one_way()

  [a, b, c, d] = @corners
  Outline { a: a.point(), b: b.point(), c: c.point(), d: d.point() }.is_convex()
}

fn Corner.point(self) -> Point { Point { x: @x, y: @y } }

// Points are counted in this many parts of a pixel, so that none of them has to be rounded.
fn Mesh.pixel(self) -> Int { 8 * @columns * 8 * @rows }

// Returns the point that's `across` eighths of a cell along the rows, and `down` along the columns.
fn Mesh.point(self, across: Int, down: Int) -> Point {
  proved require 0 <= across <= 8 * @columns, 0 <= down <= 8 * @rows
  claim result.x == @x_at(across, down), result.y == @y_at(across, down)
  claim result.x <= u32.max_value() * @pixel(), result.y <= u32.max_value() * @pixel()

  [a, b, c, d] = @corners
  (width, height) = (8 * @columns, 8 * @rows)
  Point {
    x: blend(blend(a.x, b.x, across, width), blend(d.x, c.x, across, width), down, height),
    y: blend(blend(a.y, b.y, across, width), blend(d.y, c.y, across, width), down, height),
  }
}

// Returns the number that's `part / whole` of the way from one to another, times `whole`.
fn blend(from: Int, to: Int, part: Int, whole: Int) -> Int {
  proved require 0 <= from < 1 << 40, 0 <= to < 1 << 40, 0 <= part <= whole <= 256
  claim min(from, to) * whole <= result <= max(from, to) * whole

  from * (whole - part) + to * part
}

// A cell's middle is the cell less an eighth at each side.
fn Mesh.middle_of(self, column: Int, row: Int) -> Outline {
  proved require 0 <= column < @columns, 0 <= row < @rows

  (left, right, top, bottom) = (8 * column + 1, 8 * column + 7, 8 * row + 1, 8 * row + 7)
  Outline {
    a: @point(left, top),
    b: @point(right, top),
    c: @point(right, bottom),
    d: @point(left, bottom),
  }
}

// Returns the largest square with an odd side that's centered on the pixel holding a cell's center,
// and lies in the cell's middle. It's none if even that pixel doesn't.
pub fn Mesh.square_in(self, column: Int, row: Int) -> Square? {
  proved require @turns_one_way(), 0 <= column < @columns, 0 <= row < @rows
  claim (result is none) == not @has_room(column, row, 0)
  claim if result is some(square) { @is_largest_in_middle(square, column, row) }
  claim if result is some(square) { @is_in_cell(square, column, row) }

  proof parts_are_convex(self, column, row, 1)
  pixel = @pixel()
  half = pixel / 2
  center = @point(8 * column + 4, 8 * row + 4)
  (x, y) = (center.x / pixel, center.y / pixel)
  middle = @middle_of(column, row)
  pixel_center = Point { x: x * pixel + half, y: y * pixel + half }
  reach = middle.reach_from(pixel_center)
  proof room_follows_reach(self, column, row, middle, pixel_center, reach)
  if reach < half { return none }

  radius = (reach - half) / pixel
  proof square_is_in_cell(self, column, row, x - radius, y - radius, 2 * radius + 1)
  Square { x: u32(x - radius), y: u32(y - radius), side: u32(2 * radius + 1) }
}

// The rest of this file is the rule as README.md and NOTES.md give it. A pixel is `scale()` of its
// units wide.

// The outline turns the same way at each corner, so it isn't crossed or dented, and no three of its
// corners are on a line.
pub spec fn Mesh.turns_one_way(self) -> Bool { @always_turns(1) or @always_turns(-1) }

spec fn Mesh.always_turns(self, way: Int) -> Bool {
  [a, b, c, d] = @corners
  way * turn_at(d, a, b) > 0
    and way * turn_at(a, b, c) > 0
    and way * turn_at(b, c, d) > 0
    and way * turn_at(c, d, a) > 0
}

spec fn turn_at(from: Corner, at: Corner, to: Corner) -> Int {
  (at.x - from.x) * (to.y - at.y) - (at.y - from.y) * (to.x - at.x)
}

// A point is a weighted mean of the corners. `lines_join_the_marks` shows that it's the right one.
spec fn Mesh.weighted(self, a: Int, b: Int, c: Int, d: Int, across: Int, down: Int) -> Int {
  (right, below) = (8 * @columns - across, 8 * @rows - down)
  a * right * below + b * across * below + c * across * down + d * right * down
}

spec fn Mesh.x_at(self, across: Int, down: Int) -> Int {
  @weighted(@corners[0].x, @corners[1].x, @corners[2].x, @corners[3].x, across, down)
}

spec fn Mesh.y_at(self, across: Int, down: Int) -> Int {
  @weighted(@corners[0].y, @corners[1].y, @corners[2].y, @corners[3].y, across, down)
}

pub spec fn Mesh.has_cell(self, column: Int, row: Int) -> Bool {
  0 <= column < @columns and 0 <= row < @rows
}

// A cell, less some eighths at each side.
spec fn Mesh.inset(self, column: Int, row: Int, eighths: Int) -> Outline {
  require @has_cell(column, row), 0 <= eighths <= 1

  Outline {
    a: @point(8 * column + eighths, 8 * row + eighths),
    b: @point(8 * (column + 1) - eighths, 8 * row + eighths),
    c: @point(8 * (column + 1) - eighths, 8 * (row + 1) - eighths),
    d: @point(8 * column + eighths, 8 * (row + 1) - eighths),
  }
}

spec fn Mesh.scale(self) -> Int { 64 * @columns * @rows }

spec fn Mesh.holds_pixels(self, outline: Outline, x: Int, y: Int, side: Int) -> Bool {
  (left, right) = (x * @scale(), (x + side) * @scale())
  (top, bottom) = (y * @scale(), (y + side) * @scale())
  outline.holds(left, top)
    and outline.holds(right, top)
    and outline.holds(left, bottom)
    and outline.holds(right, bottom)
}

// Rounding down gives a center that's between pixels to the one to the right, or below.
spec fn Mesh.center_pixel(self, column: Int, row: Int) -> (Int, Int) {
  (@x_at(8 * column + 4, 8 * row + 4) / @scale(), @y_at(8 * column + 4, 8 * row + 4) / @scale())
}

// The cell's middle holds its center pixel, and `radius` more on each side.
pub spec fn Mesh.has_room(self, column: Int, row: Int, radius: Int) -> Bool {
  (x, y) = @center_pixel(column, row)
  @has_cell(column, row)
    and @holds_pixels(@inset(column, row, 1), x - radius, y - radius, 2 * radius + 1)
}

pub spec fn Mesh.is_largest_in_middle(self, square: Square, column: Int, row: Int) -> Bool {
  radius = square.side / 2
  (x, y) = @center_pixel(column, row)
  square.side % 2 == 1
    and square.x + radius == x
    and square.y + radius == y
    and @has_room(column, row, radius)
    and every larger: Int {
      if larger > radius { not @has_room(column, row, larger) }
    }
}

// **Its own cell.**
pub spec fn Mesh.is_in_cell(self, square: Square, column: Int, row: Int) -> Bool {
  @has_cell(column, row) and @holds_pixels(@inset(column, row, 0), square.x, square.y, square.side)
}

// **Straight lines.** Each point is on the line that joins the marks on two opposite sides of the
// grid, and on the line that joins those on the other two.
pub proof fn lines_join_the_marks(grid: Mesh, across: Int, down: Int) {
  require 0 <= across <= 8 * grid.columns, 0 <= down <= 8 * grid.rows

  spec point = grid.point(across, down)
  claim bend(grid.point(across, 0), grid.point(across, 8 * grid.rows), point.x, point.y) == 0
  claim bend(grid.point(0, down), grid.point(8 * grid.columns, down), point.x, point.y) == 0
}

// **The opposite corner.** Starting there gives each cell the square of the one opposite it.
pub proof fn opposite_cells_agree(grid: Mesh, turned: Mesh, column: Int, row: Int) {
  require turned.is_turned_from(grid), grid.has_cell(column, row)

  spec (far_column, far_row) = (grid.columns - 1 - column, grid.rows - 1 - row)
  claim turned.center_pixel(far_column, far_row) == grid.center_pixel(column, row)
  claim if grid.turns_one_way() {
    every radius: Int {
      turned.has_room(far_column, far_row, radius) == grid.has_room(column, row, radius)
    }
  }

  points_agree(grid, turned, 8 * column + 4, 8 * row + 4)
  points_agree(grid, turned, 8 * column + 1, 8 * row + 1)
  points_agree(grid, turned, 8 * column + 7, 8 * row + 1)
  points_agree(grid, turned, 8 * column + 7, 8 * row + 7)
  points_agree(grid, turned, 8 * column + 1, 8 * row + 7)
  middle = grid.inset(column, row, 1)
  other = turned.inset(far_column, far_row, 1)
  prove other == Outline { a: middle.c, b: middle.d, c: middle.a, d: middle.b }
}

pub spec fn Mesh.is_turned_from(self, grid: Mesh) -> Bool {
  [a, b, c, d] = grid.corners
  @corners == [c, d, a, b] and @columns == grid.columns and @rows == grid.rows
}
