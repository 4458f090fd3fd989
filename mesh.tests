import random

// This is a slow model, from the words of README.md and NOTES.md. It draws whole lines between the
// marks on the grid's sides, and grows a square until it crosses one.

// The line holds the points where `x * per_x + y * per_y + offset` is 0.
data Line { per_x: i128, per_y: i128, offset: i128 }

fn Line.at(self, x: Int, y: Int) -> i128 { x * @per_x + y * @per_y + @offset }

// The mark's position is multiplied by `whole`.
fn mark_on(side: (Corner, Corner), part: Int, whole: Int) -> (i128, i128) {
  (from, to) = side
  (
    i128(from.x) * whole + (i128(to.x) - from.x) * part,
    i128(from.y) * whole + (i128(to.y) - from.y) * part,
  )
}

// Joins the marks that are `part / whole` of the way along two opposite sides.
fn joining(one: (Corner, Corner), other: (Corner, Corner), part: Int, whole: Int) -> Line {
  (x1, y1) = mark_on(one, part, whole)
  (x2, y2) = mark_on(other, part, whole)
  Line { per_x: (y1 - y2) * whole, per_y: (x2 - x1) * whole, offset: x1 * y2 - x2 * y1 }
}

fn Mesh.slow_square_in(self, column: Int, row: Int) -> Square? {
  [a, b, c, d] = @corners
  downs = [1, 4, 7].map(at => joining((a, b), (d, c), 8 * column + at, 8 * @columns))
  acrosses = [1, 4, 7].map(at => joining((a, d), (b, c), 8 * row + at, 8 * @rows))
  (left, down, right) = (downs[0], downs[1], downs[2])
  (top, across, bottom) = (acrosses[0], acrosses[1], acrosses[2])

  // The center is where two of the lines meet.
  divisor = down.per_x * across.per_y - across.per_x * down.per_y
  x = Int((down.per_y * across.offset - across.per_y * down.offset) / divisor)
  y = Int((across.per_x * down.offset - down.per_x * across.offset) / divisor)

  var square: Square? = none, radius = 0
  while [x - radius, x + radius + 1].all(
    at_x => [y - radius, y + radius + 1].all(
      at_y => left.at(at_x, at_y) * right.at(at_x, at_y) <= 0
        and top.at(at_x, at_y) * bottom.at(at_x, at_y) <= 0
    )
  ) {
    square = Square { x: u32(x - radius), y: u32(y - radius), side: u32(2 * radius + 1) }
    radius += 1
  }

  square
}

// Its corners are close enough together that many squares touch an edge, or don't fit.
fn random_mesh(seed: u32) -> Mesh {
  var rng = random.new(seed)
  (columns, rows, span) = (1 + rng.below(32), 1 + rng.below(6), 4 + rng.below(600))
  loop {
    var corners = [Corner { x: 0, y: 0 }; 4]
    for edit corner in corners {
      corner = Corner { x: u32(rng.below(span)), y: u32(rng.below(span)) }
    }

    grid = Mesh { corners, columns, rows }
    if grid.is_convex() { return grid }
  }
}

test "each square is the one that the slow model finds" (seed: u32) {
  grid = random_mesh(seed)
  for row in 0..grid.rows {
    for column in 0..grid.columns {
      expect grid.square_in(column, row) == grid.slow_square_in(column, row)
    }
  }
}
