fn outline_of(xy: [Coordinate; 8]) -> Outline {
  Outline {
    a: Point { x: xy[0], y: xy[1] },
    b: Point { x: xy[2], y: xy[3] },
    c: Point { x: xy[4], y: xy[5] },
    d: Point { x: xy[6], y: xy[7] },
  }
}

// Returns the same outline from each of its points, in each direction.
fn Outline.retraced(self) -> List<Outline> {
  points = [@a, @b, @c, @d]
  List.filled_by(8, i => {
    (start, step) = (i % 4, if i < 4 { 1 } else { 3 })
    Outline {
      a: points[start],
      b: points[(start + step) % 4],
      c: points[(start + 2 * step) % 4],
      d: points[(start + 3 * step) % 4],
    }
  })
}

test "an outline is convex unless it's crossed, dented or has three points on a line" {
  for outline in outline_of([10, 20, 130, 10, 150, 140, 20, 110]).retraced() {
    expect outline.is_convex()
  }

  bad = each(
    outline_of([0, 0, 48, 0, 0, 48, 48, 48]),
    outline_of([0, 0, 48, 0, 10, 10, 0, 48]),
    outline_of([0, 0, 48, 0, 24, 24, 0, 48]),
    outline_of([0, 0, 48, 0, 48, 0, 0, 48]),
    outline_of([7, 7, 7, 7, 7, 7, 7, 7]),
  )
  for outline in bad.retraced() { expect not outline.is_convex() }
}

test "a square may touch an edge, and can't start outside" {
  (x, y, reach) = each((60, 60, 30), (60, 61, 29), (60, 20, 10), (30, 30, 0), (30, 29, -1))
  for diamond in outline_of([60, 0, 120, 60, 60, 120, 0, 60]).retraced() {
    expect diamond.reach_from(Point { x, y }) == reach
  }
}

test "the largest coordinates don't overflow" {
  most = (1 << 48) - 1
  for outline in outline_of([0, 0, most, 0, most, most, 0, most]).retraced() {
    expect outline.is_convex()
    expect outline.reach_from(Point { x: most / 2, y: most / 2 }) == most / 2
  }
}
