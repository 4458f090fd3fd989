// Fits an upright square into a four-sided outline, with exact arithmetic.

// There's room for any position in a scan, counted in 65536ths of a pixel.
pub type Coordinate = Int where 0 <= it < 1 << 48

// x goes to the right, and y goes down.
pub data Point { x: Coordinate, y: Coordinate }

// The points go round the outline, in either direction.
pub data Outline { a: Point, b: Point, c: Point, d: Point }

// This is positive if a path through the points turns clockwise, and 0 if they're on a line.
fn turn(from: Point, to: Point, next: Point) -> i128 {
  i128(to.x - from.x) * (next.y - from.y) - i128(to.y - from.y) * (next.x - from.x)
}

// An outline that always turns the same way doesn't cross itself, and has no dent.
pub fn Outline.is_convex(self) -> Bool {
  turns = [turn(@d, @a, @b), turn(@a, @b, @c), turn(@b, @c, @d), turn(@c, @d, @a)]
  turns.all(each => each > 0) or turns.all(each => each < 0)
}

// Returns how far an upright square can extend to each side of its center, and stay in the outline.
// It's negative if the center itself is outside.
pub fn Outline.reach_from(self, center: Point) -> i128 {
  proved require @is_convex()

  (next, last) = if turn(@a, @b, @c) > 0 { (@b, @d) } else { (@d, @b) }
  min(
    min(reach_to_edge(@a, next, center), reach_to_edge(next, @c, center)),
    min(reach_to_edge(@c, last, center), reach_to_edge(last, @a, center)),
  )
}

// The edge is part of a clockwise outline. With each step that the square grows, the turn to its
// nearest corner falls by the edge's width plus its height.
fn reach_to_edge(from: Point, to: Point, center: Point) -> i128 {
  proved require from != to

  turn(from, to, center).floor_div((to.x - from.x).abs() + (to.y - from.y).abs())
}
