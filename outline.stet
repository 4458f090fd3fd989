// Fits an upright square into a four-sided outline, with exact arithmetic.

part proofs/outline

// There's room for any position in a scan, counted in 65536ths of a pixel.
pub type Coordinate = Int where 0 <= it < 1 << 48

// x goes to the right, and y goes down.
pub data Point { x: Coordinate, y: Coordinate }

// The points go round the outline, in either direction.
pub data Outline { a: Point, b: Point, c: Point, d: Point }

// This is positive if a path through the points turns clockwise, and 0 if they're on a line.
fn turn(from: Point, to: Point, next: Point) -> i128 {
  claim result == bend(from, to, next.x, next.y)

  i128(to.x - from.x) * (next.y - from.y) - i128(to.y - from.y) * (next.x - from.x)
}

// An outline that always turns the same way doesn't cross itself, and has no dent.
pub fn Outline.is_convex(self) -> Bool {
  claim result == (@is_clockwise() or @is_counterclockwise())

  turns = [turn(@d, @a, @b), turn(@a, @b, @c), turn(@b, @c, @d), turn(@c, @d, @a)]
  turns.all(each => each > 0) or turns.all(each => each < 0)
}

// Returns how far an upright square can extend to each side of its center, and stay in the outline.
// It's negative if the center itself is outside.
pub fn Outline.reach_from(self, center: Point) -> i128 {
  proved require @is_clockwise() or @is_counterclockwise()
  claim every reach: i128 {
    if reach >= 0 { @holds_square(center, reach) == (reach <= result) }
  }

  (next, last) = if turn(@a, @b, @c) > 0 { (@b, @d) } else { (@d, @b) }
  min(
    min(reach_to_edge(@a, next, center), reach_to_edge(next, @c, center)),
    min(reach_to_edge(@c, last, center), reach_to_edge(last, @a, center)),
  )
}

// The edge is part of a clockwise outline. With each step that the square grows, the turn to its
// nearest corner falls by the edge's width plus its height.
fn reach_to_edge(from: Point, to: Point, center: Point) -> i128 {
  proved require from != to
  claim every reach: i128 {
    if reach >= 0 { clears(from, to, center, reach) == (reach <= result) }
  }

  turn(from, to, center).floor_div((to.x - from.x).abs() + (to.y - from.y).abs())
}

// The rest of this file defines the words that the claims use.

// This is positive to the right of the line from one point to the other, and negative to its left.
pub spec fn bend(from: Point, to: Point, x: Int, y: Int) -> Int {
  (to.x - from.x) * (y - from.y) - (to.y - from.y) * (x - from.x)
}

pub spec fn Outline.is_clockwise(self) -> Bool {
  bend(@a, @b, @c.x, @c.y) > 0
    and bend(@b, @c, @d.x, @d.y) > 0
    and bend(@c, @d, @a.x, @a.y) > 0
    and bend(@d, @a, @b.x, @b.y) > 0
}

pub spec fn Outline.is_counterclockwise(self) -> Bool {
  bend(@a, @b, @c.x, @c.y) < 0
    and bend(@b, @c, @d.x, @d.y) < 0
    and bend(@c, @d, @a.x, @a.y) < 0
    and bend(@d, @a, @b.x, @b.y) < 0
}

// The point is inside a convex outline, or on its edge.
pub spec fn Outline.holds(self, x: Int, y: Int) -> Bool {
  opaque

  if @is_clockwise() {
    bend(@a, @b, x, y) >= 0
      and bend(@b, @c, x, y) >= 0
      and bend(@c, @d, x, y) >= 0
      and bend(@d, @a, x, y) >= 0
  } else {
    bend(@a, @b, x, y) <= 0
      and bend(@b, @c, x, y) <= 0
      and bend(@c, @d, x, y) <= 0
      and bend(@d, @a, x, y) <= 0
  }
}

// A convex outline that holds a square's corners holds all of it.
pub spec fn Outline.holds_square(self, center: Point, reach: Int) -> Bool {
  @holds(center.x - reach, center.y - reach)
    and @holds(center.x + reach, center.y - reach)
    and @holds(center.x - reach, center.y + reach)
    and @holds(center.x + reach, center.y + reach)
}

// No corner of the square is to the left of the line.
spec fn clears(from: Point, to: Point, center: Point, reach: Int) -> Bool {
  bend(from, to, center.x - reach, center.y - reach) >= 0
    and bend(from, to, center.x + reach, center.y - reach) >= 0
    and bend(from, to, center.x - reach, center.y + reach) >= 0
    and bend(from, to, center.x + reach, center.y + reach) >= 0
}
