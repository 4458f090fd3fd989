// Makes negatives for cyanotypes, from a scan of a printed test strip.

// A panic would end the artist's tool, so no input may cause one.
must not panic

import ./chart { Chart, opposite_corner_reverses }
import ./curve {
  Curve, even_tone, keeps_contrast, keeps_equals, keeps_order, min_ink_range, prints_as,
}
import ./mesh { Corner }
import ./response {
  Reading, Response, clean_strip_is_traced, fit_ignores_order, is_clean, is_cut_at, is_rising,
  points_up_to, range_ends_at_a_reading,
}
import ./scan { Patch, Scan }
import ./spoilage {
  are_spoiled, is_spoiled, order_is_ignored, spoiled_readings, striking_leaves_the_rest, unspoiled,
}

part theorems, proofs/sunprint, proofs/theorems

// A strip has to show this many distinguishable tones.
export const min_tones = 5

// As an ink limit, this is the same as none.
export const full_ink: u16 = 65535

// A strip's spoiled patches are left out, because they clash with too many others. Of the rest,
// this says how many tones can be told apart, and which patches can't be told from one with a
// different ink. Both lists have indexes in the caller's array, in rising order. Patches that an
// ink limit ignores are in neither.
pub data Findings { tones: Size, flat_patches: List<Size>, spoiled_patches: List<Size> }

// Why a strip can't be used. A patch is named by its index in the caller's array.
pub type Refusal =
  | bad_scan_size    // The rows are longer than the stride, or don't all fit in the pixels.
  | bad_patch(Size)  // This patch is empty, or isn't wholly inside the scan.
  | too_few_tones(Findings)
  | narrow_ink_range  // The usable inks are nearly the same. They may not be on a scale of 65535.
  | too_many_spoiled(Findings)  // More than a quarter of those that count are spoiled.
  | low_ink_limit  // The strip is usable, but the limit leaves too little of its range.

// What a usable strip showed. `darkest` and `lightest` are the ends of its usable range, and
// `curve` converts any number of photographs.
pub data Calibration { curve: Curve, darkest: Reading, lightest: Reading, findings: Findings }

// Returns each patch's ink, and the tone that it printed, even if it's spoiled.
export fn measure(scan: Scan, patches: [Patch]) -> List<Reading> fails Refusal {
  claim succeeds == is_readable(scan, patches)
  claim if fails why { explains(why, scan, patches) }
  claim if succeeds { result == readings_of(scan, patches) }
  claim if succeeds {
    result.size == patches.size and every i, patch in patches {
      result[i].ink == patch.ink and result[i].tone == scan.tone_of(patch)
    }
  }

  if not scan.has_all_its_rows() { fail :bad_scan_size }
  if patches.find_where(patch => not scan.contains(patch)) is some(index) { fail :bad_patch(index) }
  readings_of(scan, patches)
}

// Reads a strip, and returns the correction for the paper that it was printed on. The patches may
// come in any order, and an ink may be repeated.
export fn calibrate(scan: Scan, patches: [Patch]) -> Calibration fails Refusal {
  claim succeeds == is_usable(scan, patches)
  claim if fails why { explains(why, scan, patches) }
  claim if succeeds { calibrates(result, readings_of(scan, patches)) }
  claim if is_washed_out(scan, patches) { fails }
  claim terminates

  proof every_patch_counts(scan, patches, full_ink)
  calibrate_up_to(scan, patches, full_ink)
}

// This is `calibrate` for film that takes at most `max_ink`, out of 65535. The strip counts only as
// far as its least ink that's at or above that limit. Patches with more are ignored, though they
// have to be inside the scan. If the usable range would pass the limit, it ends there.
export fn calibrate_up_to(scan: Scan, patches: [Patch], max_ink: u16) -> Calibration fails Refusal {
  claim succeeds == is_usable_up_to(scan, patches, max_ink)
  claim if fails why { explains_up_to(why, scan, patches, max_ink) }
  claim if succeeds {
    calibrates_up_to(result, readings_of(scan, patches), max_ink)
  }

  claim if is_washed_out_up_to(scan, patches, max_ink) { fails }
  claim terminates
  claim if succeeds {
    every tone: u16 { result.curve.ink_for(tone) <= max_ink }
  }

  calibration_from(measure(scan, patches), max_ink)
}

// Reads a strip, and rewrites an 8-bit gray photograph as its corrected negative. If the strip is
// refused, the photograph is untouched. It mustn't share memory with the scan.
export fn make_negative8(scan: Scan, patches: [Patch], edit photo: [u8]) -> Calibration
    fails Refusal {
  claim succeeds == is_usable(scan, patches)
  claim if fails why { explains(why, scan, patches) }
  claim if succeeds { calibrates(result, readings_of(scan, patches)) }
  claim if is_washed_out(scan, patches) { fails }
  claim terminates
  claim if fails { photo == old photo }
  claim keeps_equals(old photo, photo)
  claim if succeeds { keeps_order(old photo, photo) }
  claim if succeeds { keeps_contrast(old photo, photo) }
  claim if succeeds { result.curve.gives8(old photo, photo) }

  calibration = calibrate(scan, patches)
  calibration.curve.convert8(edit photo)
  calibration
}

// Reads a strip, and rewrites a 16-bit gray photograph as its corrected negative. If the strip is
// refused, the photograph is untouched. It mustn't share memory with the scan.
export fn make_negative16(scan: Scan, patches: [Patch], edit photo: [u16]) -> Calibration
    fails Refusal {
  claim succeeds == is_usable(scan, patches)
  claim if fails why { explains(why, scan, patches) }
  claim if succeeds { calibrates(result, readings_of(scan, patches)) }
  claim if is_washed_out(scan, patches) { fails }
  claim terminates
  claim if fails { photo == old photo }
  claim keeps_equals(old photo, photo)
  claim if succeeds { keeps_order(old photo, photo) }
  claim if succeeds { result.curve.gives16(old photo, photo) }

  calibration = calibrate(scan, patches)
  calibration.curve.convert16(edit photo)
  calibration
}

// This is `make_negative8` with an ink limit, as in `calibrate_up_to`. Each pixel gets the nearest
// ink that 8 bits hold, which may be half a level over the limit.
export fn make_negative8_up_to(
  scan: Scan,
  patches: [Patch],
  max_ink: u16,
  edit photo: [u8],
) -> Calibration fails Refusal {
  claim succeeds == is_usable_up_to(scan, patches, max_ink)
  claim if fails why { explains_up_to(why, scan, patches, max_ink) }
  claim if succeeds {
    calibrates_up_to(result, readings_of(scan, patches), max_ink)
  }

  claim if is_washed_out_up_to(scan, patches, max_ink) { fails }
  claim terminates
  claim if fails { photo == old photo }
  claim keeps_equals(old photo, photo)
  claim if succeeds { keeps_order(old photo, photo) }
  claim if succeeds { keeps_contrast(old photo, photo) }
  claim if succeeds { result.curve.gives8(old photo, photo) }
  claim if succeeds {
    every value in photo { (255 - value) * 257 <= max_ink + 128 }
  }

  calibration = calibrate_up_to(scan, patches, max_ink)
  calibration.curve.convert8(edit photo)
  calibration
}

// This is `make_negative16` with an ink limit, as in `calibrate_up_to`.
export fn make_negative16_up_to(
  scan: Scan,
  patches: [Patch],
  max_ink: u16,
  edit photo: [u16],
) -> Calibration fails Refusal {
  claim succeeds == is_usable_up_to(scan, patches, max_ink)
  claim if fails why { explains_up_to(why, scan, patches, max_ink) }
  claim if succeeds {
    calibrates_up_to(result, readings_of(scan, patches), max_ink)
  }

  claim if is_washed_out_up_to(scan, patches, max_ink) { fails }
  claim terminates
  claim if fails { photo == old photo }
  claim keeps_equals(old photo, photo)
  claim if succeeds { keeps_order(old photo, photo) }
  claim if succeeds { result.curve.gives16(old photo, photo) }
  claim if succeeds {
    every value in photo { 65535 - value <= max_ink }
  }

  calibration = calibrate_up_to(scan, patches, max_ink)
  calibration.curve.convert16(edit photo)
  calibration
}

fn readings_of(scan: Scan, patches: [Patch]) -> List<Reading> {
  proved require scan.has_all_its_rows(), every patch in patches { scan.contains(patch) }
  claim result == patches.map(patch => reading_of(scan, patch))

  patches.map(patch => Reading { ink: patch.ink, tone: scan.tone_of(patch) })
}

fn calibration_from(readings: [Reading], max_ink: u16) -> Calibration fails Refusal {
  claim succeeds == are_usable_up_to(readings, max_ink)
  claim if fails why { explains_readings_up_to(why, readings, max_ink) }
  claim if succeeds { calibrates_up_to(result, readings, max_ink) }
  claim if spans_too_little(counted(readings, max_ink)) { fails }

  last_ink = last_counted_ink(readings, max_ink)
  strip = readings.filter(reading => reading.ink <= last_ink)
  prove strip == counted(readings, max_ink)
  spoiled = spoiled_readings(strip)
  kept = without_spoiled(strip, spoiled)
  response = Response.fit(kept)
  findings = Findings.of(response, readings, last_ink, spoiled)
  proof part_spans_no_more(strip, kept)
  if findings.tones < min_tones { fail :too_few_tones(findings) }
  if findings.spoiled_patches.size > strip.size / 4 { fail :too_many_spoiled(findings) }

  usable = response.usable_points()
  darkest = usable[0]
  if usable[usable.size - 1].ink - darkest.ink < min_ink_range { fail :narrow_ink_range }
  if Int(max_ink) - darkest.ink < min_ink_range { fail :low_ink_limit }

  points = points_up_to(usable, max_ink)
  lightest = points[points.size - 1]
  calibration = Calibration { curve: Curve.invert(points), darkest, lightest, findings }

  prove if is_clean(kept) and max_ink >= usable[usable.size - 1].ink {
    wastes_no_range(calibration, kept) and follows_the_patches(calibration, kept)
  } by {
    clean_strip_is_traced(response, kept, usable)
    neighbors_are_points(calibration, kept, points)
  }

  calibration
}

// Returns the least ink that reaches the limit, or full ink if none does.
fn last_counted_ink(readings: [Reading], max_ink: u16) -> u16 {
  claim every reading in readings {
    (reading.ink <= result) == counts(reading.ink, readings, max_ink)
  }

  readings.map(reading => reading.ink).filter(ink => ink >= max_ink).min() else full_ink
}

fn without_spoiled(readings: [Reading], spoiled: Set<Reading>) -> List<Reading> {
  proved require are_spoiled(spoiled, readings)
  claim result == unspoiled(readings) by { striking_leaves_the_rest(readings) }

  readings.filter(reading => not spoiled.has(reading))
}

fn Findings.of(
  response: Response,
  readings: [Reading],
  last_ink: u16,
  spoiled: Set<Reading>,
) -> Findings {
  spec strip = readings.filter(reading => reading.ink <= last_ink)
  proved require are_spoiled(spoiled, strip), identical(response, Response.fit(unspoiled(strip)))
  claim reports(result, strip, readings)
  claim result.spoiled_patches.size == strip.count(reading => is_spoiled(reading, strip))

  prove readings.count(each => each.ink <= last_ink and spoiled.has(each))
    == strip.count(each => spoiled.has(each))

  Findings {
    tones: response.distinct_tones().size,
    flat_patches: indexes_where(
      readings,
      each => each.ink <= last_ink and not spoiled.has(each) and response.is_flat(each.ink),
    ),
    spoiled_patches: indexes_where(readings, each => each.ink <= last_ink and spoiled.has(each)),
  }
}

fn indexes_where(readings: [Reading], is_listed: pure fn(Reading) -> Bool) -> List<Size> {
  claim lists_in_order(result, readings.size),
    result.size == readings.count(reading => is_listed(reading))
  claim every index in 0..readings.size { result.has(index) == is_listed(readings[index]) }

  var indexes = List<Size>()
  for index, reading in readings {
    invariant lists_in_order(indexes, index)

    if is_listed(reading) { indexes.push(index) }
  }

  indexes
}

// The rest of this file defines the words that the claims above use. Its limits are written out as
// README.md gives them, so that a slip in one of the code's constants breaks a proof.

spec fn is_readable(scan: Scan, patches: [Patch]) -> Bool {
  scan.has_all_its_rows() and patches.all(patch => scan.contains(patch))
}

spec fn is_usable(scan: Scan, patches: [Patch]) -> Bool {
  is_readable(scan, patches) and are_usable(readings_of(scan, patches))
}

spec fn is_usable_up_to(scan: Scan, patches: [Patch], max_ink: u16) -> Bool {
  is_readable(scan, patches) and are_usable_up_to(readings_of(scan, patches), max_ink)
}

// **What counts.** A patch is ignored if some other has less ink, and already reaches the limit.
spec fn counts(ink: u16, readings: [Reading], max_ink: u16) -> Bool {
  every other in readings { not (max_ink <= other.ink < ink) }
}

spec fn counted(readings: [Reading], max_ink: u16) -> [Reading] {
  readings.filter(reading => counts(reading.ink, readings, max_ink))
}

spec fn are_usable_up_to(readings: [Reading], max_ink: u16) -> Bool {
  strip = counted(readings, max_ink)
  are_usable(strip) and leaves_enough_ink(strip, max_ink)
}

spec fn are_usable(readings: [Reading]) -> Bool {
  has_enough_tones(readings) and has_few_spoiled(readings) and has_enough_ink(readings)
}

spec fn has_enough_tones(readings: [Reading]) -> Bool {
  Response.fit(unspoiled(readings)).distinct_tones().size >= 5
}

spec fn has_few_spoiled(readings: [Reading]) -> Bool {
  4 * readings.count(reading => is_spoiled(reading, readings)) <= readings.size
}

spec fn has_enough_ink(readings: [Reading]) -> Bool {
  fitted = Response.fit(unspoiled(readings))
  if not fitted.has_middle_tone() { return false }
  points = fitted.usable_points()
  points[points.size - 1].ink - points[0].ink >= 4 * 257
}

spec fn leaves_enough_ink(readings: [Reading], max_ink: u16) -> Bool {
  fitted = Response.fit(unspoiled(readings))
  fitted.has_middle_tone() and max_ink - fitted.usable_points()[0].ink >= 4 * 257
}

// However the tones are counted, a strip that spans less than 20 levels of 255 is never used.
spec fn is_washed_out(scan: Scan, patches: [Patch]) -> Bool {
  is_readable(scan, patches) and spans_too_little(readings_of(scan, patches))
}

spec fn is_washed_out_up_to(scan: Scan, patches: [Patch], max_ink: u16) -> Bool {
  is_readable(scan, patches) and spans_too_little(counted(readings_of(scan, patches), max_ink))
}

spec fn spans_too_little(readings: [Reading]) -> Bool {
  any low: u16, high: u16 {
    high - low < 20 * 257 and readings.all(reading => low <= reading.tone <= high)
  }
}

// **Refusals.** Each names the first thing that's wrong.
spec fn explains(why: Refusal, scan: Scan, patches: [Patch]) -> Bool {
  match why {
    :bad_scan_size => not scan.has_all_its_rows()
    :bad_patch(index) => index < patches.size
      and is_readable(scan, patches[..index])
      and not scan.contains(patches[index])
    else => is_readable(scan, patches)
      and explains_readings(why, readings_of(scan, patches), readings_of(scan, patches))
  }
}

spec fn explains_up_to(why: Refusal, scan: Scan, patches: [Patch], max_ink: u16) -> Bool {
  if not is_readable(scan, patches) { return explains(why, scan, patches) }
  explains_readings_up_to(why, readings_of(scan, patches), max_ink)
}

spec fn explains_readings_up_to(why: Refusal, readings: [Reading], max_ink: u16) -> Bool {
  strip = counted(readings, max_ink)
  if are_usable(strip) { why is :low_ink_limit } else { explains_readings(why, strip, readings) }
}

// Here and in `reports`, `listed` has all of the caller's patches, and `strip` has those that
// count.
spec fn explains_readings(why: Refusal, strip: [Reading], listed: [Reading]) -> Bool {
  match why {
    :too_few_tones(found) => found.tones < 5 and reports(found, strip, listed)
    :too_many_spoiled(found) =>
      has_enough_tones(strip) and not has_few_spoiled(strip) and reports(found, strip, listed)
    :narrow_ink_range =>
      has_enough_tones(strip) and has_few_spoiled(strip) and not has_enough_ink(strip)
    else => false
  }
}

// **Findings.** The tones are counted, and just the flat and the spoiled patches are listed.
spec fn reports(found: Findings, strip: [Reading], listed: [Reading]) -> Bool {
  fitted = Response.fit(unspoiled(strip))
  found.tones == fitted.distinct_tones().size
    and lists_in_order(found.flat_patches, listed.size)
    and lists_in_order(found.spoiled_patches, listed.size)
    and every index, reading in listed {
      found.spoiled_patches.has(index) == (strip.has(reading) and is_spoiled(reading, strip))
        and found.flat_patches.has(index)
          == (strip.has(reading) and not is_spoiled(reading, strip) and fitted.is_flat(reading.ink))
    }
}

// Each index is in the caller's array, and comes once, in rising order.
spec fn lists_in_order(indexes: [Size], count: Int) -> Bool {
  (every index in indexes { index < count })
    and every i in 0..indexes.size, j in i + 1..indexes.size { indexes[i] < indexes[j] }
}

spec fn calibrates(calibration: Calibration, readings: [Reading]) -> Bool {
  reports(calibration.findings, readings, readings) and uses_whole_range(calibration, readings)
}

// **Usable range.** It ends where the strip says, and black and white get the inks at its ends.
// **Evenness.** Each tone between them prints where it should, on the fitted response.
// **Striking.** The curve depends on nothing but the patches that aren't spoiled.
spec fn uses_whole_range(calibration: Calibration, readings: [Reading]) -> Bool {
  Calibration { curve, darkest, lightest, .. } = calibration
  kept = unspoiled(readings)
  fitted = Response.fit(kept)
  fitted.starts_at(darkest)
    and fitted.ends_at(lightest)
    and darkest.ink < lightest.ink
    and curve.ink_for(0) == darkest.ink
    and curve.ink_for(65535) == lightest.ink
    and fitted.has_middle_tone()
    and has_enough_ink(readings)
    and fitted.usable_points().first() == darkest
    and fitted.usable_points().last() == lightest
    and identical(curve, Curve.invert(fitted.usable_points()))
    and curve.prints_evenly(fitted.usable_points())
    and if is_clean(kept) {
      wastes_no_range(calibration, kept) and follows_the_patches(calibration, kept)
    }
}

// **Ink limit.** Everything comes from the patches that count. If their range passes the limit, it
// ends there, and the tones print evenly over what's left of it.
spec fn calibrates_up_to(calibration: Calibration, readings: [Reading], max_ink: u16) -> Bool {
  Calibration { curve, darkest, lightest, findings } = calibration
  strip = counted(readings, max_ink)
  fitted = Response.fit(unspoiled(strip))
  if not (reports(findings, strip, readings) and fitted.has_middle_tone()) { return false }
  usable = fitted.usable_points()
  if max_ink >= usable[usable.size - 1].ink { return uses_whole_range(calibration, strip) }
  if max_ink - usable[0].ink < 4 * 257 { return false }

  points = points_up_to(usable, max_ink)
  is_cut_at(points, usable, max_ink)
    and darkest == usable[0]
    and lightest == points[points.size - 1]
    and curve.ink_for(0) == darkest.ink
    and curve.ink_for(65535) == max_ink
    and identical(curve, Curve.invert(points))
    and curve.prints_evenly(points)
}

// These last two say what the artist sees on a clean strip, with no word of the fit. The range
// ends at two patches, and leaves out just those that look as dark or as light as any.
spec fn wastes_no_range(calibration: Calibration, readings: [Reading]) -> Bool {
  Calibration { darkest, lightest, .. } = calibration
  readings.has(darkest) and readings.has(lightest) and every reading in readings {
    (reading.ink <= darkest.ink)
        == (every other in readings { reading.tone - other.tone < 5 * 257 })
      and (reading.ink >= lightest.ink)
        == (every other in readings { other.tone - reading.tone < 5 * 257 })
  }
}

// A tone whose ink falls between two neighboring patches prints evenly, on a paper that's straight
// between them.
spec fn follows_the_patches(calibration: Calibration, readings: [Reading]) -> Bool {
  Calibration { curve, darkest, lightest, .. } = calibration
  every tone in 0..65535, a in readings, b in readings {
    if a.ink <= curve.ink_for(u16(tone)) < b.ink and are_neighbors(a, b, readings) {
      prints_as(a, b, curve.ink_for(u16(tone)), even_tone(darkest.tone, lightest.tone, tone))
    }
  }
}

spec fn are_neighbors(a: Reading, b: Reading, readings: [Reading]) -> Bool {
  every other in readings { not (a.ink < other.ink < b.ink) }
}
