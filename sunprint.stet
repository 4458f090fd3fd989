// Makes negatives for cyanotypes, from a scan of a printed test strip.

// A panic would end the artist's tool, so no input may cause one.
must not panic

import ./chart { Chart, opposite_corner_reverses }
import ./curve {
  Curve, even_tone, keeps_contrast, keeps_equals, keeps_order, min_ink_range, prints_as,
}
import ./mesh { Corner }
import ./response {
  Reading, Response, clean_strip_is_traced, fit_ignores_order, is_clean, is_cut_at, is_rising,
  points_up_to, range_ends_at_a_reading,
}
import ./scan { Patch, Scan }
import ./spoilage {
  are_spoiled, is_spoiled, order_is_ignored, spoiled_readings, striking_leaves_the_rest, unspoiled,
}

part theorems, proofs/sunprint, proofs/theorems

// A strip has to show this many distinguishable tones.
export const min_tones = 5

// As an ink limit, this is the same as none.
export const full_ink: u16 = 65535

// A strip's spoiled patches are left out, because they clash with too many others. Of the rest,
// this says how many tones can be told apart, and which patches can't be told from one with a
// different ink. Both lists have indexes in the caller's array, in rising order. Patches that an
// ink limit ignores are in neither.
pub data Findings { tones: Size, flat_patches: List<Size>, spoiled_patches: List<Size> }

// Why a strip can't be used. A patch is named by its index in the caller's array.
pub type Refusal =
  | bad_scan_size    // The rows are longer than the stride, or don't all fit in the pixels.
  | bad_patch(Size)  // This patch is empty, or isn't wholly inside the scan.
  | too_few_tones(Findings)
  | narrow_ink_range  // The usable inks are nearly the same. They may not be on a scale of 65535.
  | too_many_spoiled(Findings)  // More than a quarter of those that count are spoiled.
  | low_ink_limit  // The strip is usable, but the limit leaves too little of its range.

// What a usable strip showed. `darkest` and `lightest` are the ends of its usable range, and
// `curve` converts any number of photographs.
pub data Calibration { curve: Curve, darkest: Reading, lightest: Reading, findings: Findings }

// Returns each patch's ink, and the tone that it printed, even if it's spoiled.
export fn measure(scan: Scan, patches: [Patch]) -> List<Reading> fails Refusal {
  claim succeeds == is_readable(scan, patches)
  claim if fails why { explains(why, scan, patches, no_limit) }
  claim if succeeds { result == readings_of(scan, patches) }
  claim if succeeds {
    result.size == patches.size and every i, patch in patches {
      result[i].ink == patch.ink and result[i].tone == scan.tone_of(patch)
    }
  }

  if not scan.has_all_its_rows() { fail :bad_scan_size }
  if patches.find_where(patch => not scan.contains(patch)) is some(index) { fail :bad_patch(index) }
  readings_of(scan, patches)
}

// Reads a strip, and returns the correction for the paper that it was printed on. The patches may
// come in any order, and an ink may be repeated.
export fn calibrate(scan: Scan, patches: [Patch]) -> Calibration fails Refusal {
  claim succeeds == is_usable(scan, patches, no_limit)
  claim if fails why { explains(why, scan, patches, no_limit) }
  claim if succeeds { calibrates(result, readings_of(scan, patches), no_limit) }
  claim if is_washed_out(scan, patches, no_limit) { fails }
  claim terminates

  calibrate_up_to(scan, patches, full_ink)
}

// This is `calibrate` for film that takes at most `max_ink`, out of 65535. The strip counts only as
// far as its least ink that's at or above that limit. Patches with more are ignored, though they
// have to be inside the scan. If the usable range would pass the limit, it ends there.
export fn calibrate_up_to(scan: Scan, patches: [Patch], max_ink: u16) -> Calibration fails Refusal {
  claim succeeds == is_usable(scan, patches, max_ink)
  claim if fails why { explains(why, scan, patches, max_ink) }
  claim if succeeds { calibrates(result, readings_of(scan, patches), max_ink) }
  claim if is_washed_out(scan, patches, max_ink) { fails }
  claim terminates
  claim if succeeds {
    every tone: u16 { result.curve.ink_for(tone) <= max_ink }
  }

  calibration_from(measure(scan, patches), max_ink)
}

// Reads a strip, and rewrites an 8-bit gray photograph as its corrected negative. If the strip is
// refused, the photograph is untouched. It mustn't share memory with the scan.
export fn make_negative8(scan: Scan, patches: [Patch], edit photo: [u8]) -> Calibration
    fails Refusal {
  claim succeeds == is_usable(scan, patches, no_limit)
  claim if fails why { explains(why, scan, patches, no_limit) }
  claim if succeeds { calibrates(result, readings_of(scan, patches), no_limit) }
  claim if is_washed_out(scan, patches, no_limit) { fails }
  claim terminates
  claim if fails { photo == old photo }
  claim keeps_equals(old photo, photo)
  claim if succeeds { keeps_order(old photo, photo) }
  claim if succeeds { keeps_contrast(old photo, photo) }
  claim if succeeds { result.curve.gives8(old photo, photo) }

  calibration = calibrate(scan, patches)
  calibration.curve.convert8(edit photo)
  calibration
}

// Reads a strip, and rewrites a 16-bit gray photograph as its corrected negative. If the strip is
// refused, the photograph is untouched. It mustn't share memory with the scan.
export fn make_negative16(scan: Scan, patches: [Patch], edit photo: [u16]) -> Calibration
    fails Refusal {
  claim succeeds == is_usable(scan, patches, no_limit)
  claim if fails why { explains(why, scan, patches, no_limit) }
  claim if succeeds { calibrates(result, readings_of(scan, patches), no_limit) }
  claim if is_washed_out(scan, patches, no_limit) { fails }
  claim terminates
  claim if fails { photo == old photo }
  claim keeps_equals(old photo, photo)
  claim if succeeds { keeps_order(old photo, photo) }
  claim if succeeds { result.curve.gives16(old photo, photo) }

  calibration = calibrate(scan, patches)
  calibration.curve.convert16(edit photo)
  calibration
}

// This is `make_negative8` with an ink limit, as in `calibrate_up_to`. Each pixel gets the nearest
// ink that 8 bits hold, which may be half a level over the limit.
export fn make_negative8_up_to(
  scan: Scan,
  patches: [Patch],
  max_ink: u16,
  edit photo: [u8],
) -> Calibration fails Refusal {
  claim succeeds == is_usable(scan, patches, max_ink)
  claim if fails why { explains(why, scan, patches, max_ink) }
  claim if succeeds { calibrates(result, readings_of(scan, patches), max_ink) }
  claim if is_washed_out(scan, patches, max_ink) { fails }
  claim terminates
  claim if fails { photo == old photo }
  claim keeps_equals(old photo, photo)
  claim if succeeds { keeps_order(old photo, photo) }
  claim if succeeds { keeps_contrast(old photo, photo) }
  claim if succeeds { result.curve.gives8(old photo, photo) }
  claim if succeeds {
    every value in photo { (255 - value) * 257 <= max_ink + 128 }
  }

  calibration = calibrate_up_to(scan, patches, max_ink)
  calibration.curve.convert8(edit photo)
  calibration
}

// This is `make_negative16` with an ink limit, as in `calibrate_up_to`.
export fn make_negative16_up_to(
  scan: Scan,
  patches: [Patch],
  max_ink: u16,
  edit photo: [u16],
) -> Calibration fails Refusal {
  claim succeeds == is_usable(scan, patches, max_ink)
  claim if fails why { explains(why, scan, patches, max_ink) }
  claim if succeeds { calibrates(result, readings_of(scan, patches), max_ink) }
  claim if is_washed_out(scan, patches, max_ink) { fails }
  claim terminates
  claim if fails { photo == old photo }
  claim keeps_equals(old photo, photo)
  claim if succeeds { keeps_order(old photo, photo) }
  claim if succeeds { result.curve.gives16(old photo, photo) }
  claim if succeeds {
    every value in photo { 65535 - value <= max_ink }
  }

  calibration = calibrate_up_to(scan, patches, max_ink)
  calibration.curve.convert16(edit photo)
  calibration
}

fn readings_of(scan: Scan, patches: [Patch]) -> List<Reading> {
  proved require scan.has_all_its_rows(), every patch in patches { scan.contains(patch) }
  claim result == patches.map(patch => reading_of(scan, patch))

  patches.map(patch => Reading { ink: patch.ink, tone: scan.tone_of(patch) })
}

fn calibration_from(readings: [Reading], max_ink: u16) -> Calibration fails Refusal {
  claim succeeds == are_usable(readings, max_ink)
  claim if fails why { is_first_fault(why, readings, max_ink) }
  claim if succeeds { calibrates(result, readings, max_ink) }
  claim if spans_too_little(counted(readings, max_ink)) { fails }

  indexes = counted_indexes(readings, max_ink)
  strip = indexes.map(index => readings[index])
  spoiled = spoiled_readings(strip)
  kept = without_spoiled(strip, spoiled)
  response = Response.fit(kept)
  findings = Findings.of(response, spoiled, readings, indexes)
  prove reports(findings, readings, max_ink)
  prove indexes.count(index => spoiled.has(readings[index]))
    == strip.count(each => spoiled.has(each))
  prove findings.spoiled_patches.size == strip.count(reading => is_spoiled(reading, strip))
  proof part_spans_no_more(strip, kept)
  if findings.tones < min_tones { fail :too_few_tones(findings) }
  if findings.spoiled_patches.size > strip.size / 4 { fail :too_many_spoiled(findings) }

  usable = response.usable_points()
  darkest = usable[0]
  if usable[usable.size - 1].ink - darkest.ink < min_ink_range { fail :narrow_ink_range }
  if Int(max_ink) - darkest.ink < min_ink_range { fail :low_ink_limit }

  points = points_up_to(usable, max_ink)
  lightest = points[points.size - 1]
  calibration = Calibration { curve: Curve.invert(points), darkest, lightest, findings }

  prove if is_clean(kept) and max_ink >= usable[usable.size - 1].ink {
    wastes_no_range(calibration, kept) and follows_the_patches(calibration, kept)
  } by {
    clean_strip_is_traced(response, kept, usable)
    neighbors_are_points(calibration, kept, points)
  }

  calibration
}

// Returns the indexes of the patches that count.
fn counted_indexes(readings: [Reading], max_ink: u16) -> List<Size> {
  claim lists_in_order(result, readings.size)
  claim result.map(index => readings[index]) == counted(readings, max_ink)
  claim every index, reading in readings {
    result.has(index) == counts(reading.ink, readings, max_ink)
  }

  last_ink = readings.map(reading => reading.ink).filter(ink => ink >= max_ink).min() else max_ink
  prove every reading in readings {
    (reading.ink <= last_ink) == counts(reading.ink, readings, max_ink)
  }

  var indexes = List<Size>()
  for index, reading in readings {
    invariant lists_in_order(indexes, index)
    invariant indexes.map(i => readings[i])
      == readings[..index].filter(each => each.ink <= last_ink)

    if reading.ink <= last_ink { indexes.push(index) }
  }

  indexes
}

fn without_spoiled(strip: [Reading], spoiled: Set<Reading>) -> List<Reading> {
  proved require are_spoiled(spoiled, strip)
  claim result == unspoiled(strip) by { striking_leaves_the_rest(strip) }

  strip.filter(reading => not spoiled.has(reading))
}

// `indexes` has those of the readings that count.
fn Findings.of(
  response: Response,
  spoiled: Set<Reading>,
  readings: [Reading],
  indexes: [Size],
) -> Findings {
  proved require lists_in_order(indexes, readings.size)
  claim result.tones == response.distinct_tones().size
  claim lists_in_order(result.flat_patches, readings.size)
  claim lists_in_order(result.spoiled_patches, readings.size)
  claim result.spoiled_patches.size == indexes.count(index => spoiled.has(readings[index]))
  claim every index, reading in readings {
    result.spoiled_patches.has(index) == (indexes.has(index) and spoiled.has(reading))
      and result.flat_patches.has(index)
        == (indexes.has(index) and not spoiled.has(reading) and response.is_flat(reading.ink))
  }

  var flat_patches = List<Size>(), spoiled_patches = List<Size>()
  for at, index in indexes {
    invariant lists_in_order(flat_patches, indexes.get(at) else readings.size)
    invariant lists_in_order(spoiled_patches, indexes.get(at) else readings.size)

    if spoiled.has(readings[index]) {
      spoiled_patches.push(index)
    } else if response.is_flat(readings[index].ink) {
      flat_patches.push(index)
    }
  }

  Findings { tones: response.distinct_tones().size, flat_patches, spoiled_patches }
}

// The rest of this file defines the words that the claims above use. Its limits are written out as
// README.md gives them, so that a slip in one of the code's constants breaks a proof.

// Each word is about a strip under an ink limit. A call that takes none has this one.
const no_limit: u16 = 65535

spec fn is_readable(scan: Scan, patches: [Patch]) -> Bool {
  scan.has_all_its_rows() and patches.all(patch => scan.contains(patch))
}

spec fn is_usable(scan: Scan, patches: [Patch], max_ink: u16) -> Bool {
  is_readable(scan, patches) and are_usable(readings_of(scan, patches), max_ink)
}

// However the tones are counted, a strip that spans less than 20 levels of 255 is never used.
spec fn is_washed_out(scan: Scan, patches: [Patch], max_ink: u16) -> Bool {
  is_readable(scan, patches) and spans_too_little(counted(readings_of(scan, patches), max_ink))
}

// **Refusals.** Each names the first thing that's wrong.
spec fn explains(why: Refusal, scan: Scan, patches: [Patch], max_ink: u16) -> Bool {
  match why {
    :bad_scan_size => not scan.has_all_its_rows()
    :bad_patch(index) => index < patches.size
      and is_readable(scan, patches[..index])
      and not scan.contains(patches[index])
    else => is_readable(scan, patches) and is_first_fault(why, readings_of(scan, patches), max_ink)
  }
}

// **What counts.** A patch is ignored if some other has less ink, and already reaches the limit.
spec fn counts(ink: u16, readings: [Reading], max_ink: u16) -> Bool {
  every other in readings { not (max_ink <= other.ink < ink) }
}

spec fn counted(readings: [Reading], max_ink: u16) -> [Reading] {
  claim if readings.all(reading => reading.ink <= max_ink) { result == readings }

  readings.filter(reading => counts(reading.ink, readings, max_ink))
}

spec fn are_usable(readings: [Reading], max_ink: u16) -> Bool {
  strip = counted(readings, max_ink)
  has_enough_tones(strip)
    and has_few_spoiled(strip)
    and has_enough_ink(strip)
    and leaves_enough_ink(strip, max_ink)
}

// The refusal names the first of those four needs that the patches don't meet.
spec fn is_first_fault(why: Refusal, readings: [Reading], max_ink: u16) -> Bool {
  strip = counted(readings, max_ink)
  if not has_enough_tones(strip) {
    why is :too_few_tones(found) and reports(found, readings, max_ink)
  } else if not has_few_spoiled(strip) {
    why is :too_many_spoiled(found) and reports(found, readings, max_ink)
  } else if not has_enough_ink(strip) {
    why is :narrow_ink_range
  } else {
    why is :low_ink_limit and not leaves_enough_ink(strip, max_ink)
  }
}

spec fn has_enough_tones(strip: [Reading]) -> Bool {
  Response.fit(unspoiled(strip)).distinct_tones().size >= 5
}

spec fn has_few_spoiled(strip: [Reading]) -> Bool {
  4 * strip.count(reading => is_spoiled(reading, strip)) <= strip.size
}

spec fn has_enough_ink(strip: [Reading]) -> Bool {
  fitted = Response.fit(unspoiled(strip))
  if not fitted.has_middle_tone() { return false }
  points = fitted.usable_points()
  points[points.size - 1].ink - points[0].ink >= 4 * 257
}

spec fn leaves_enough_ink(strip: [Reading], max_ink: u16) -> Bool {
  fitted = Response.fit(unspoiled(strip))
  fitted.has_middle_tone() and max_ink - fitted.usable_points()[0].ink >= 4 * 257
}

spec fn spans_too_little(strip: [Reading]) -> Bool {
  any low: u16, high: u16 {
    high - low < 20 * 257 and strip.all(reading => low <= reading.tone <= high)
  }
}

// **Findings.** The tones are counted, and just the flat and the spoiled patches are listed.
spec fn reports(found: Findings, readings: [Reading], max_ink: u16) -> Bool {
  strip = counted(readings, max_ink)
  fitted = Response.fit(unspoiled(strip))
  found.tones == fitted.distinct_tones().size
    and lists_in_order(found.flat_patches, readings.size)
    and lists_in_order(found.spoiled_patches, readings.size)
    and every index, reading in readings {
      found.spoiled_patches.has(index) == (strip.has(reading) and is_spoiled(reading, strip))
        and found.flat_patches.has(index)
          == (strip.has(reading) and not is_spoiled(reading, strip) and fitted.is_flat(reading.ink))
    }
}

// Each index is in the caller's array, and comes once, in rising order.
spec fn lists_in_order(indexes: [Size], count: Int) -> Bool {
  (every index in indexes { index < count })
    and every i in 0..indexes.size, j in i + 1..indexes.size { indexes[i] < indexes[j] }
}

// **Striking.** The curve depends on nothing but the limit and the patches that are kept.
// **Usable range.** It starts and ends where those patches say, unless the limit ends it first.
// **Evenness.** Black and white get the inks at its ends, and each tone between them prints where
// it should, on the fitted response.
spec fn calibrates(calibration: Calibration, readings: [Reading], max_ink: u16) -> Bool {
  Calibration { curve, darkest, lightest, findings } = calibration
  if not are_usable(readings, max_ink) { return false }
  kept = unspoiled(counted(readings, max_ink))
  fitted = Response.fit(kept)
  usable = fitted.usable_points()
  points = points_up_to(usable, max_ink)

  reports(findings, readings, max_ink)
    and darkest == points[0]
    and lightest == points[points.size - 1]
    and fitted.starts_at(darkest)
    and curve.ink_for(0) == darkest.ink
    and curve.ink_for(65535) == lightest.ink
    and identical(curve, Curve.invert(points))
    and curve.prints_evenly(points)
    and if max_ink < usable[usable.size - 1].ink {
      is_cut_at(points, usable, max_ink)
    } else {
      points == usable
        and fitted.ends_at(lightest)
        and if is_clean(kept) {
          wastes_no_range(calibration, kept) and follows_the_patches(calibration, kept)
        }
    }
}

// These last two say what the artist sees on a clean strip, with no word of the fit. The range
// ends at two patches, and leaves out just those that look as dark or as light as any.
spec fn wastes_no_range(calibration: Calibration, kept: [Reading]) -> Bool {
  Calibration { darkest, lightest, .. } = calibration
  kept.has(darkest) and kept.has(lightest) and every reading in kept {
    (reading.ink <= darkest.ink) == (every other in kept { reading.tone - other.tone < 5 * 257 })
      and (reading.ink >= lightest.ink)
        == (every other in kept { other.tone - reading.tone < 5 * 257 })
  }
}

// A tone whose ink falls between two neighboring patches prints evenly, on a paper that's straight
// between them.
spec fn follows_the_patches(calibration: Calibration, kept: [Reading]) -> Bool {
  Calibration { curve, darkest, lightest, .. } = calibration
  every tone in 0..65535, a in kept, b in kept {
    if a.ink <= curve.ink_for(u16(tone)) < b.ink and are_neighbors(a, b, kept) {
      prints_as(a, b, curve.ink_for(u16(tone)), even_tone(darkest.tone, lightest.tone, tone))
    }
  }
}

spec fn are_neighbors(a: Reading, b: Reading, kept: [Reading]) -> Bool {
  every other in kept { not (a.ink < other.ink < b.ink) }
}
