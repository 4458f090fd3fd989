// Lemmas for the claims in calibration.stet.

part of calibration

// If the points are the strip's own readings, patches that are neighbors are neighboring points.
proof fn neighbors_are_points(calibration: Calibration, kept: [Reading], points: [Reading]) {
  require is_rising(points), calibration.curve.prints_evenly(points)
  require calibration.darkest == points[0], calibration.lightest == points[points.size - 1]
  require every point in points { kept.has(point) }
  require every reading in kept {
    if points[0].ink <= reading.ink <= points[points.size - 1].ink { points.has(reading) }
  }

  claim follows_the_patches(calibration, kept)

  Calibration { curve, darkest, lightest, .. } = calibration
  prove every tone in 0..65535, a in kept, b in kept {
    if a.ink <= curve.ink_for(u16(tone)) < b.ink and are_neighbors(a, b, kept) {
      prints_as(a, b, curve.ink_for(u16(tone)), even_tone(darkest.tone, lightest.tone, tone))
    }
  } by {
    i = points.find(a) else 0
    prove kept.has(points[i + 1])

    // The next point is a patch too, so it can't lie between a and b.
    prove points[i + 1] == b
  }
}

proof fn part_spans_no_more(strip: [Reading], kept: [Reading]) {
  require every reading in kept { strip.has(reading) }
  claim if spans_too_little(strip) { spans_too_little(kept) }
}
