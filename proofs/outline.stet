// Lemmas for the claims in outline.stet.

part of outline

// An outline lies on the same side of a line as its four points do. The line is where
// `p * x + q * y + r` is 0.
pub proof fn stays_on_one_side(outline: Outline, x: Int, y: Int, p: Int, q: Int, r: Int) {
  require outline.is_clockwise() or outline.is_counterclockwise(), outline.holds(x, y)
  require p * outline.a.x + q * outline.a.y + r >= 0, p * outline.b.x + q * outline.b.y + r >= 0
  require p * outline.c.x + q * outline.c.y + r >= 0, p * outline.d.x + q * outline.d.y + r >= 0
  claim p * x + q * y + r >= 0

  Outline { a, b, c, d } = outline
  if outline.is_clockwise() {
    if bend(c, a, x, y) >= 0 {
      triangle_stays(a, b, c, x, y, p, q, r)
    } else {
      triangle_stays(c, d, a, x, y, p, q, r)
    }
  } else {
    if bend(a, c, x, y) >= 0 {
      triangle_stays(c, b, a, x, y, p, q, r)
    } else {
      triangle_stays(a, d, c, x, y, p, q, r)
    }
  }
}

// A point in a triangle is a weighted mean of its corners.
proof fn triangle_stays(a: Point, b: Point, c: Point, x: Int, y: Int, p: Int, q: Int, r: Int) {
  require bend(a, b, c.x, c.y) > 0,
    bend(a, b, x, y) >= 0,
    bend(b, c, x, y) >= 0,
    bend(c, a, x, y) >= 0
  require p * a.x + q * a.y + r >= 0, p * b.x + q * b.y + r >= 0, p * c.x + q * c.y + r >= 0
  claim p * x + q * y + r >= 0

  mean_is_nonnegative(
    bend(a, b, c.x, c.y),
    p * x + q * y + r,
    bend(b, c, x, y),
    p * a.x + q * a.y + r,
    bend(c, a, x, y),
    p * b.x + q * b.y + r,
    bend(a, b, x, y),
    p * c.x + q * c.y + r,
  )
}

proof fn mean_is_nonnegative(
  total: Int,
  mean: Int,
  i: Int,
  a: Int,
  j: Int,
  b: Int,
  k: Int,
  c: Int,
) {
  require total > 0, i >= 0, j >= 0, k >= 0, a >= 0, b >= 0, c >= 0
  require total * mean == i * a + j * b + k * c
  claim mean >= 0
}

// An outline that holds another's four points holds all of it.
pub proof fn stays_inside(inner: Outline, outer: Outline, x: Int, y: Int) {
  require inner.is_clockwise() or inner.is_counterclockwise(), inner.holds(x, y)
  require outer.holds(inner.a.x, inner.a.y), outer.holds(inner.b.x, inner.b.y)
  require outer.holds(inner.c.x, inner.c.y), outer.holds(inner.d.x, inner.d.y)
  claim outer.holds(x, y)

  Outline { a, b, c, d } = outer

  // Each of the outer edges, taken clockwise, has the inner outline on its right.
  if outer.is_clockwise() {
    stays_right_of(inner, x, y, a, b)
    stays_right_of(inner, x, y, b, c)
    stays_right_of(inner, x, y, c, d)
    stays_right_of(inner, x, y, d, a)
  } else {
    stays_right_of(inner, x, y, b, a)
    stays_right_of(inner, x, y, c, b)
    stays_right_of(inner, x, y, d, c)
    stays_right_of(inner, x, y, a, d)
  }
}

proof fn stays_right_of(outline: Outline, x: Int, y: Int, from: Point, to: Point) {
  require outline.is_clockwise() or outline.is_counterclockwise(), outline.holds(x, y)
  require bend(from, to, outline.a.x, outline.a.y) >= 0,
    bend(from, to, outline.b.x, outline.b.y) >= 0
  require bend(from, to, outline.c.x, outline.c.y) >= 0,
    bend(from, to, outline.d.x, outline.d.y) >= 0
  claim bend(from, to, x, y) >= 0

  stays_on_one_side(outline, x, y, from.y - to.y, to.x - from.x, bend(from, to, 0, 0))
}
