// Judges a strip from its readings, and works out the correction for its paper.
//
// Here and in the claims, `readings` has all of the caller's patches, in the caller's order.
// `strip` has those that count under the ink limit, and `kept` has the ones of those that aren't
// spoiled.

import ./curve { Curve, even_tone, min_ink_range, prints_as }
import ./response {
  Reading, Response, clean_strip_is_traced, is_clean, is_cut_at, is_rising, limit_leaves_two_tones,
  points_up_to,
}
import ./spoilage {
  are_spoiled, is_spoiled, spoiled_are_the_rest, spoiled_readings, striking_leaves_the_rest,
  unspoiled,
}

part proofs/calibration

// A strip has to show this many distinguishable tones.
export const min_tones = 5

// A strip's spoiled patches are left out, because they clash with too many others. Of the rest,
// this says how many tones can be told apart, and which patches can't be told from one with a
// different ink. Both lists have indexes in the caller's array, in rising order. Patches that an
// ink limit ignores are in neither.
pub data Findings { tones: Size, flat_patches: List<Size>, spoiled_patches: List<Size> }

// Why a strip can't be used. A patch is named by its index in the caller's array.
pub type Refusal =
  | bad_scan_size    // The rows are longer than the stride, or don't all fit in the pixels.
  | bad_patch(Size)  // This patch is empty, or isn't wholly inside the scan.
  | too_few_tones(Findings)
  | narrow_ink_range  // The usable inks are nearly the same. They may not be on a scale of 65535.
  | too_many_spoiled(Findings)  // More than a quarter of those that count are spoiled.
  | low_ink_limit  // The strip is usable, but the limit leaves too little of its range.

// What a usable strip showed. `darkest` and `lightest` are the ends of its usable range, and
// `curve` converts any number of photographs.
pub data Calibration { curve: Curve, darkest: Reading, lightest: Reading, findings: Findings }

// Returns the correction for the patches that count under a limit, or why they can't be used.
pub fn Calibration.of(readings: [Reading], max_ink: u16) -> Calibration fails Refusal {
  claim succeeds == are_usable(readings, max_ink)
  claim if fails why { is_first_fault(why, readings, max_ink) }
  claim if succeeds { calibrates(result, readings, max_ink) }
  claim if spans_too_little(counted(readings, max_ink)) { fails }

  // The theorems need to know that a call returns.
  claim never panics
  claim terminates

  (response, findings) = fit_strip(readings, max_ink)
  usable = response.usable_points()
  darkest = usable[0]
  if usable[usable.size - 1].ink - darkest.ink < min_ink_range { fail :narrow_ink_range }
  if Int(max_ink) - darkest.ink < min_ink_range { fail :low_ink_limit }

  points = points_up_to(usable, max_ink)
  lightest = points[points.size - 1]
  spec kept = unspoiled(counted(readings, max_ink))
  prove darkest.tone < lightest.tone by { limit_leaves_two_tones(kept, usable, max_ink) }
  calibration = Calibration { curve: Curve.invert(points), darkest, lightest, findings }

  prove if is_clean(kept) and max_ink >= usable[usable.size - 1].ink {
    wastes_no_range(calibration, kept) and follows_the_patches(calibration, kept)
  } by {
    clean_strip_is_traced(response, kept, usable)
    neighbors_are_points(calibration, kept, points)
  }

  calibration
}

// Fits the patches that are kept, unless they have too few tones or too many are spoiled.
fn fit_strip(readings: [Reading], max_ink: u16) -> (Response, Findings) fails Refusal {
  claim succeeds
    == (has_enough_tones(counted(readings, max_ink))
      and has_few_spoiled(counted(readings, max_ink)))
  claim if fails why { is_first_fault(why, readings, max_ink) }
  claim if succeeds {
    identical(result.0, Response.fit(unspoiled(counted(readings, max_ink))))
  }

  claim if succeeds { reports(result.1, readings, max_ink) }
  claim if spans_too_little(counted(readings, max_ink)) { fails }

  (strip, is_counted) = strip_under(max_ink, readings)
  spoiled = spoiled_readings(strip)
  kept = without_spoiled(strip, spoiled)
  response = Response.fit(kept)
  findings = Findings.of(response, spoiled, readings, is_counted)
  prove reports(findings, readings, max_ink)
  proof spoiled_are_the_rest(strip)
  proof part_spans_no_more(strip, kept)
  if findings.tones < min_tones { fail :too_few_tones(findings) }
  if strip.size - kept.size > strip.size / 4 { fail :too_many_spoiled(findings) }
  (response, findings)
}

// Returns the patches that count, and says of each of the caller's whether it's one of them.
fn strip_under(max_ink: u16, readings: [Reading]) -> (List<Reading>, List<Bool>) {
  claim result.0 == counted(readings, max_ink)
  claim result.1 == readings.map(reading => counts(reading.ink, readings, max_ink))

  last_ink = readings.map(reading => reading.ink).filter(ink => ink >= max_ink).min() else max_ink
  prove every reading in readings {
    (reading.ink <= last_ink) == counts(reading.ink, readings, max_ink)
  }

  strip = readings.filter(reading => reading.ink <= last_ink)
  (strip, readings.map(reading => reading.ink <= last_ink))
}

fn without_spoiled(strip: [Reading], spoiled: Set<Reading>) -> List<Reading> {
  proved require are_spoiled(spoiled, strip)
  claim result == unspoiled(strip) by { striking_leaves_the_rest(strip) }

  strip.filter(reading => not spoiled.has(reading))
}

fn Findings.of(
  response: Response,
  spoiled: Set<Reading>,
  readings: [Reading],
  is_counted: [Bool],
) -> Findings {
  proved require is_counted.size == readings.size
  claim result.tones == response.distinct_tones().size
  claim lists_in_order(result.flat_patches, readings.size)
  claim lists_in_order(result.spoiled_patches, readings.size)
  claim every index, reading in readings {
    result.spoiled_patches.has(index) == (is_counted[index] and spoiled.has(reading))
      and result.flat_patches.has(index)
        == (is_counted[index] and not spoiled.has(reading) and response.is_flat(reading.ink))
  }

  var flat_patches = List<Size>(), spoiled_patches = List<Size>()
  for index, reading in readings {
    // Both lists are in order, and have only patches before this one.
    invariant lists_in_order(flat_patches, index), lists_in_order(spoiled_patches, index)

    if not is_counted[index] { continue }
    if spoiled.has(reading) {
      spoiled_patches.push(index)
    } else if response.is_flat(reading.ink) {
      flat_patches.push(index)
    }
  }

  Findings { tones: response.distinct_tones().size, flat_patches, spoiled_patches }
}

// The rest of this file is the rules as README.md gives them. The claims have their own copy, so
// that a slip in the code breaks a proof.

// **What counts.** A patch is ignored if some other has less ink, and already reaches the limit.
pub spec fn counts(ink: u16, readings: [Reading], max_ink: u16) -> Bool {
  every other in readings { not (max_ink <= other.ink < ink) }
}

pub spec fn counted(readings: [Reading], max_ink: u16) -> [Reading] {
  claim if readings.all(reading => reading.ink <= max_ink) { result == readings }

  readings.filter(reading => counts(reading.ink, readings, max_ink))
}

pub spec fn are_usable(readings: [Reading], max_ink: u16) -> Bool {
  strip = counted(readings, max_ink)
  has_enough_tones(strip)
    and has_few_spoiled(strip)
    and has_enough_ink(strip)
    and leaves_enough_ink(strip, max_ink)
}

// The refusal names the first of those four needs that the patches don't meet.
pub spec fn is_first_fault(why: Refusal, readings: [Reading], max_ink: u16) -> Bool {
  strip = counted(readings, max_ink)
  if not has_enough_tones(strip) {
    why is :too_few_tones(found) and reports(found, readings, max_ink)
  } else if not has_few_spoiled(strip) {
    why is :too_many_spoiled(found) and reports(found, readings, max_ink)
  } else if not has_enough_ink(strip) {
    why is :narrow_ink_range
  } else {
    why is :low_ink_limit and not leaves_enough_ink(strip, max_ink)
  }
}

spec fn has_enough_tones(strip: [Reading]) -> Bool {
  Response.fit(unspoiled(strip)).distinct_tones().size >= 5
}

pub spec fn has_few_spoiled(strip: [Reading]) -> Bool {
  4 * strip.count(reading => is_spoiled(reading, strip)) <= strip.size
}

spec fn has_enough_ink(strip: [Reading]) -> Bool {
  fitted = Response.fit(unspoiled(strip))
  if not fitted.has_middle_tone() { return false }
  points = fitted.usable_points()
  points[points.size - 1].ink - points[0].ink >= 4 * 257
}

spec fn leaves_enough_ink(strip: [Reading], max_ink: u16) -> Bool {
  fitted = Response.fit(unspoiled(strip))
  fitted.has_middle_tone() and max_ink - fitted.usable_points()[0].ink >= 4 * 257
}

pub spec fn spans_too_little(strip: [Reading]) -> Bool {
  any low: u16, high: u16 {
    high - low < 20 * 257 and strip.all(reading => low <= reading.tone <= high)
  }
}

// **Findings.** The tones are counted, and just the flat and the spoiled patches are listed.
pub spec fn reports(found: Findings, readings: [Reading], max_ink: u16) -> Bool {
  strip = counted(readings, max_ink)
  fitted = Response.fit(unspoiled(strip))
  found.tones == fitted.distinct_tones().size
    and lists_in_order(found.flat_patches, readings.size)
    and lists_in_order(found.spoiled_patches, readings.size)
    and every index, reading in readings {
      found.spoiled_patches.has(index) == (strip.has(reading) and is_spoiled(reading, strip))
        and found.flat_patches.has(index)
          == (strip.has(reading) and not is_spoiled(reading, strip) and fitted.is_flat(reading.ink))
    }
}

// Each index is in the caller's array, and comes once, in rising order.
pub spec fn lists_in_order(indexes: [Size], count: Int) -> Bool {
  (every index in indexes { index < count })
    and every i in 0..indexes.size, j in i + 1..indexes.size { indexes[i] < indexes[j] }
}

// **Striking.** The curve depends on nothing but the limit and the patches that are kept.
// **Usable range.** It starts and ends where those patches say, unless the limit ends it first.
// **Evenness.** Black and white get the inks at its ends, and each tone between them prints where
// it should, on the fitted response.
pub spec fn calibrates(calibration: Calibration, readings: [Reading], max_ink: u16) -> Bool {
  Calibration { curve, darkest, lightest, findings } = calibration
  if not are_usable(readings, max_ink) { return false }
  kept = unspoiled(counted(readings, max_ink))
  fitted = Response.fit(kept)
  usable = fitted.usable_points()
  points = points_up_to(usable, max_ink)

  reports(findings, readings, max_ink)
    and darkest == points[0]
    and lightest == points[points.size - 1]
    and darkest.tone < lightest.tone
    and fitted.starts_at(darkest)
    and curve.ink_for(0) == darkest.ink
    and curve.ink_for(65535) == lightest.ink
    and identical(curve, Curve.invert(points))
    and curve.prints_evenly(points)
    and if max_ink < usable[usable.size - 1].ink {
      is_cut_at(points, usable, max_ink)
    } else {
      points == usable
        and fitted.ends_at(lightest)
        and if is_clean(kept) {
          wastes_no_range(calibration, kept) and follows_the_patches(calibration, kept)
        }
    }
}

// These last two say what the artist sees on a clean strip, with no word of the fit. The range
// ends at two patches, and leaves out just those that look as dark or as light as any.
spec fn wastes_no_range(calibration: Calibration, kept: [Reading]) -> Bool {
  Calibration { darkest, lightest, .. } = calibration
  kept.has(darkest) and kept.has(lightest) and every reading in kept {
    (reading.ink <= darkest.ink) == (every other in kept { reading.tone - other.tone < 5 * 257 })
      and (reading.ink >= lightest.ink)
        == (every other in kept { other.tone - reading.tone < 5 * 257 })
  }
}

// A tone whose ink falls between two neighboring patches prints evenly, on a paper that's straight
// between them.
spec fn follows_the_patches(calibration: Calibration, kept: [Reading]) -> Bool {
  Calibration { curve, darkest, lightest, .. } = calibration
  every tone in 0..65535, a in kept, b in kept {
    if a.ink <= curve.ink_for(u16(tone)) < b.ink and are_neighbors(a, b, kept) {
      prints_as(a, b, curve.ink_for(u16(tone)), even_tone(darkest.tone, lightest.tone, tone))
    }
  }
}

spec fn are_neighbors(a: Reading, b: Reading, kept: [Reading]) -> Bool {
  every other in kept { not (a.ink < other.ink < b.ink) }
}
