// Lemmas for the claims in sunprint.stet.

part of sunprint

// If the points are the strip's own readings, patches that are neighbors are neighboring points.
proof fn neighbors_are_points(calibration: Calibration, readings: [Reading], points: [Reading]) {
  require is_rising(points), calibration.curve.prints_evenly(points)
  require calibration.darkest == points[0], calibration.lightest == points[points.size - 1]
  require every point in points { readings.has(point) }
  require every reading in readings {
    if points[0].ink <= reading.ink <= points[points.size - 1].ink { points.has(reading) }
  }

  claim follows_the_patches(calibration, readings)

  Calibration { curve, darkest, lightest, .. } = calibration
  prove every tone in 0..65535, a in readings, b in readings {
    if a.ink <= curve.ink_for(u16(tone)) < b.ink and are_neighbors(a, b, readings) {
      prints_as(a, b, curve.ink_for(u16(tone)), even_tone(darkest.tone, lightest.tone, tone))
    }
  } by {
    i = points.find(a) else 0
    prove readings.has(points[i + 1])

    // The next point is a patch too, so it can't lie between a and b.
    prove points[i + 1] == b
  }
}

spec fn reading_of(scan: Scan, patch: Patch) -> Reading {
  tone = if scan.has_all_its_rows() and scan.contains(patch) { scan.tone_of(patch) } else { 0 }
  Reading { ink: patch.ink, tone }
}

proof fn part_spans_no_more(strip: [Reading], kept: [Reading]) {
  require every reading in kept { strip.has(reading) }
  claim if spans_too_little(strip) { spans_too_little(kept) }
}
