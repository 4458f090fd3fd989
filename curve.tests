fn curve_through(points: [(u16, u16)]) -> Curve {
  // This is what `invert` needs. `stet test --coverage` calls this helper with points of its own.
  require points.size >= 2, points[0].1 < points[points.size - 1].1
  require Int(points[points.size - 1].0) - points[0].0 >= min_ink_range
  require every i in 1..points.size {
    points[i - 1].0 < points[i].0 and points[i - 1].1 <= points[i].1
  }

  Curve.invert(points.map(((ink, tone)) => Reading { ink, tone }))
}

test "an even response needs no correction" {
  curve = curve_through([(0, 9000), (21_845, 10_285), (65_535, 12_855)])
  for tone in 0..=white { expect curve.ink_for(u16(tone)) == tone }
}

test "the ink rises slowly where the paper responds quickly" {
  // A third of the way in tone takes only a tenth of the ink.
  curve = curve_through([(10_000, 5000), (14_000, 20_000), (50_000, 50_000)])
  expect curve.ink_for(0) == 10_000
  expect curve.ink_for(4369) == 10_800
  expect curve.ink_for(21_845) == 14_000
  expect curve.ink_for(43_690) == 32_000
  expect curve.ink_for(65_535) == 50_000
}

test "the ink skips a stretch where the paper doesn't respond" {
  curve = curve_through([(0, 0), (21_845, 10_000), (40_000, 10_000), (50_000, 30_000)])
  expect curve.ink_for(21_845) == 21_845 and curve.ink_for(21_846) == 40_000
}

test "white gets the last ink, even at the end of a level stretch" {
  curve = curve_through([(0, 0), (40_000, 10_000), (50_000, 10_000)])
  expect curve.ink_for(65_534) == 39_999 and curve.ink_for(65_535) == 50_000
}

test "a photograph's black gets the least usable ink, and its white the most" {
  curve = curve_through([(51 * 257, 5000), (102 * 257, 35_000), (204 * 257, 50_000)])

  var narrow: List<u8> = [0, 85, 170, 255, 85]
  curve.convert8(edit narrow)
  expect narrow == [204, 179, 153, 51, 179]

  var wide: List<u16> = [0, 21_845, 43_690, 65_535, 21_845]
  curve.convert16(edit wide)
  expect wide == [52_428, 45_875, 39_321, 13_107, 45_875]
}

test "an even response gives a plain negative" (photo: List<u8>) {
  var negative = copy photo
  curve_through([(0, 0), (65_535, 65_535)]).convert8(edit negative)
  expect negative == photo.map(tone => 255 - tone)
}
