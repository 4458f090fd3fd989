// Lemmas for the claims in mesh.stet.

part of mesh

spec fn Mesh.has_point(self, across: Int, down: Int) -> Bool {
  0 <= across <= 8 * @columns and 0 <= down <= 8 * @rows
}

// This is how the two lines through a point turn. It's a weighted mean of the turns at the corners.
spec fn Mesh.twist(self, across: Int, down: Int) -> Int {
  opaque
  [a, b, c, d] = @corners
  @weighted(turn_at(d, a, b), turn_at(a, b, c), turn_at(b, c, d), turn_at(c, d, a), across, down)
}

proof fn twist_follows_the_corners(grid: Mesh, across: Int, down: Int) {
  require grid.has_point(across, down)
  claim if grid.always_turns(1) { grid.twist(across, down) > 0 }
  claim if grid.always_turns(-1) { grid.twist(across, down) < 0 }
}

// These say how far a point moves with each eighth of a cell, along a row and along a column.
spec fn Mesh.row_step(self, down: Int) -> (Int, Int) {
  [a, b, c, d] = @corners
  (
    (b.x - a.x) * (8 * @rows - down) + (c.x - d.x) * down,
    (b.y - a.y) * (8 * @rows - down) + (c.y - d.y) * down,
  )
}

spec fn Mesh.column_step(self, across: Int) -> (Int, Int) {
  [a, b, c, d] = @corners
  (
    (d.x - a.x) * (8 * @columns - across) + (c.x - b.x) * across,
    (d.y - a.y) * (8 * @columns - across) + (c.y - b.y) * across,
  )
}

// The line runs for `length` steps of `u`. The point is `along` of those from its start, and then
// `off` steps of `v`.
proof fn bend_by_steps(
  from: Point,
  to: Point,
  x: Int,
  y: Int,
  u: (Int, Int),
  v: (Int, Int),
  length: Int,
  along: Int,
  off: Int,
  twist: Int,
) {
  require to.x == from.x + length * u.0, to.y == from.y + length * u.1
  require x == from.x + along * u.0 + off * v.0, y == from.y + along * u.1 + off * v.1
  require u.0 * v.1 - u.1 * v.0 == twist
  claim bend(from, to, x, y) == length * off * twist
}

// The line runs along a row, and the point is at `across` and `down`.
proof fn bend_from_row(grid: Mesh, at: Int, from: Int, to: Int, across: Int, down: Int) {
  require grid.has_point(from, at), grid.has_point(to, at)
  claim bend(
    grid.point(from, at),
    grid.point(to, at),
    grid.x_at(across, down),
    grid.y_at(across, down),
  ) == (to - from) * (down - at) * grid.twist(across, at)

  bend_by_steps(
    grid.point(from, at),
    grid.point(to, at),
    grid.x_at(across, down),
    grid.y_at(across, down),
    grid.row_step(at),
    grid.column_step(across),
    to - from,
    across - from,
    down - at,
    grid.twist(across, at),
  )
}

proof fn bend_from_column(grid: Mesh, at: Int, from: Int, to: Int, across: Int, down: Int) {
  require grid.has_point(at, from), grid.has_point(at, to)
  claim bend(
    grid.point(at, from),
    grid.point(at, to),
    grid.x_at(across, down),
    grid.y_at(across, down),
  ) == (to - from) * (at - across) * grid.twist(at, down)

  bend_by_steps(
    grid.point(at, from),
    grid.point(at, to),
    grid.x_at(across, down),
    grid.y_at(across, down),
    grid.column_step(at),
    grid.row_step(down),
    to - from,
    down - from,
    across - at,
    -grid.twist(at, down),
  )
}

// A point that's within a cell or its middle, counting in eighths, is inside each of its edges in
// the scan, or on it.
proof fn sides_of(grid: Mesh, column: Int, row: Int, eighths: Int, across: Int, down: Int) {
  require grid.turns_one_way(), grid.has_cell(column, row), 0 <= eighths <= 1
  require 8 * column + eighths <= across <= 8 * (column + 1) - eighths
  require 8 * row + eighths <= down <= 8 * (row + 1) - eighths

  spec (left, right) = (8 * column + eighths, 8 * (column + 1) - eighths)
  spec (top, bottom) = (8 * row + eighths, 8 * (row + 1) - eighths)
  spec part = grid.inset(column, row, eighths)
  spec (x, y) = (grid.x_at(across, down), grid.y_at(across, down))
  spec way = if grid.always_turns(1) { 1 } else { -1 }
  claim bend(part.a, part.b, x, y).sign() == if down == top { 0 } else { way }
  claim bend(part.b, part.c, x, y).sign() == if across == right { 0 } else { way }
  claim bend(part.c, part.d, x, y).sign() == if down == bottom { 0 } else { way }
  claim bend(part.d, part.a, x, y).sign() == if across == left { 0 } else { way }

  side_of_row(grid, top, left, right, across, down)
  side_of_column(grid, right, top, bottom, across, down)
  side_of_row(grid, bottom, right, left, across, down)
  side_of_column(grid, left, bottom, top, across, down)
}

proof fn side_of_row(grid: Mesh, at: Int, from: Int, to: Int, across: Int, down: Int) {
  require grid.turns_one_way(),
    grid.has_point(from, at),
    grid.has_point(to, at),
    grid.has_point(across, down)
  require (from < to and down >= at) or (from > to and down <= at)
  claim bend(
    grid.point(from, at),
    grid.point(to, at),
    grid.x_at(across, down),
    grid.y_at(across, down),
  ).sign() == if down == at { 0 } else if grid.always_turns(1) { 1 } else { -1 }

  bend_from_row(grid, at, from, to, across, down)
  twist_follows_the_corners(grid, across, at)
  product_keeps_sign(to - from, down - at, grid.twist(across, at))
}

proof fn side_of_column(grid: Mesh, at: Int, from: Int, to: Int, across: Int, down: Int) {
  require grid.turns_one_way(),
    grid.has_point(at, from),
    grid.has_point(at, to),
    grid.has_point(across, down)
  require (from < to and across <= at) or (from > to and across >= at)
  claim bend(
    grid.point(at, from),
    grid.point(at, to),
    grid.x_at(across, down),
    grid.y_at(across, down),
  ).sign() == if across == at { 0 } else if grid.always_turns(1) { 1 } else { -1 }

  bend_from_column(grid, at, from, to, across, down)
  twist_follows_the_corners(grid, at, down)
}

proof fn product_keeps_sign(a: Int, b: Int, c: Int) {
  require (a > 0 and b >= 0) or (a < 0 and b <= 0)
  claim (a * b * c).sign() == if b == 0 { 0 } else { c.sign() }
}

proof fn parts_are_convex(grid: Mesh, column: Int, row: Int, eighths: Int) {
  require grid.turns_one_way(), grid.has_cell(column, row), 0 <= eighths <= 1

  spec part = grid.inset(column, row, eighths)
  claim if grid.always_turns(1) { part.is_clockwise() } else { part.is_counterclockwise() }

  // Each corner is strictly inside the two edges that it isn't on.
  sides_of(grid, column, row, eighths, 8 * column + eighths, 8 * row + eighths)
  sides_of(grid, column, row, eighths, 8 * (column + 1) - eighths, 8 * row + eighths)
  sides_of(grid, column, row, eighths, 8 * (column + 1) - eighths, 8 * (row + 1) - eighths)
  sides_of(grid, column, row, eighths, 8 * column + eighths, 8 * (row + 1) - eighths)
}

// Here `x` and `y` are in whole pixels.
proof fn middle_is_in_range(grid: Mesh, column: Int, row: Int, x: Int, y: Int) {
  require grid.turns_one_way(), grid.has_cell(column, row)
  require grid.inset(column, row, 1).holds(x * grid.scale(), y * grid.scale())
  claim 0 <= x <= u32.max_value(), 0 <= y <= u32.max_value()

  (middle, scale) = (grid.inset(column, row, 1), grid.scale())
  parts_are_convex(grid, column, row, 1)
  stays_on_one_side(middle, x * scale, y * scale, 1, 0, 0)
  stays_on_one_side(middle, x * scale, y * scale, 0, 1, 0)
  stays_on_one_side(middle, x * scale, y * scale, -1, 0, u32.max_value() * scale)
  stays_on_one_side(middle, x * scale, y * scale, 0, -1, u32.max_value() * scale)
}

proof fn middle_is_in_cell(grid: Mesh, column: Int, row: Int, x: Int, y: Int) {
  require grid.turns_one_way(), grid.has_cell(column, row), grid.inset(column, row, 1).holds(x, y)
  claim grid.inset(column, row, 0).holds(x, y)

  // Both are convex, and the cell holds the middle's four corners.
  parts_are_convex(grid, column, row, 0)
  parts_are_convex(grid, column, row, 1)
  corner_is_in_cell(grid, column, row, 8 * column + 1, 8 * row + 1)
  corner_is_in_cell(grid, column, row, 8 * column + 7, 8 * row + 1)
  corner_is_in_cell(grid, column, row, 8 * column + 7, 8 * row + 7)
  corner_is_in_cell(grid, column, row, 8 * column + 1, 8 * row + 7)
  stays_inside(grid.inset(column, row, 1), grid.inset(column, row, 0), x, y)
}

proof fn corner_is_in_cell(grid: Mesh, column: Int, row: Int, across: Int, down: Int) {
  require grid.turns_one_way(), grid.has_cell(column, row)
  require 8 * column <= across <= 8 * (column + 1), 8 * row <= down <= 8 * (row + 1)
  claim grid.inset(column, row, 0).holds(grid.point(across, down).x, grid.point(across, down).y)

  parts_are_convex(grid, column, row, 0)
  sides_of(grid, column, row, 0, across, down)
}

proof fn room_follows_reach(
  grid: Mesh,
  column: Int,
  row: Int,
  middle: Outline,
  center: Point,
  most: Int,
) {
  require grid.has_cell(column, row), middle == grid.inset(column, row, 1)
  require center.x == grid.center_pixel(column, row).0 * grid.scale() + grid.scale() / 2
  require center.y == grid.center_pixel(column, row).1 * grid.scale() + grid.scale() / 2
  require every reach: i128 {
    if reach >= 0 { middle.holds_square(center, reach) == (reach <= most) }
  }

  claim every radius: Int {
    if radius >= 0 {
      grid.has_room(column, row, radius) == (radius * grid.scale() + grid.scale() / 2 <= most)
    }
  }
}

proof fn square_is_in_cell(grid: Mesh, column: Int, row: Int, x: Int, y: Int, side: Int) {
  require grid.turns_one_way(), grid.has_cell(column, row)
  require grid.holds_pixels(grid.inset(column, row, 1), x, y, side)
  claim grid.holds_pixels(grid.inset(column, row, 0), x, y, side)
  claim 0 <= x, x + side <= u32.max_value(), 0 <= y, y + side <= u32.max_value()

  middle_is_in_range(grid, column, row, x, y)
  middle_is_in_range(grid, column, row, x + side, y + side)

  // The square's four corners are in the middle, and so in the cell.
  middle_is_in_cell(grid, column, row, x * grid.scale(), y * grid.scale())
  middle_is_in_cell(grid, column, row, (x + side) * grid.scale(), y * grid.scale())
  middle_is_in_cell(grid, column, row, x * grid.scale(), (y + side) * grid.scale())
  middle_is_in_cell(grid, column, row, (x + side) * grid.scale(), (y + side) * grid.scale())
}

proof fn points_agree(grid: Mesh, turned: Mesh, across: Int, down: Int) {
  require turned.is_turned_from(grid)
  claim turned.x_at(8 * grid.columns - across, 8 * grid.rows - down) == grid.x_at(across, down)
  claim turned.y_at(8 * grid.columns - across, 8 * grid.rows - down) == grid.y_at(across, down)
}
