// Makes negatives for cyanotypes, from a scan of a printed test strip. These are the calls that C
// makes to read a strip. Those for a curve are in curve.stet, and those for a chart in chart.stet.

// A panic would end the artist's tool, so no input may cause one.
must not panic

import ./calibration {
  Calibration, Findings, Refusal, are_usable, calibrates, counted, counts, has_few_spoiled,
  is_first_fault, lists_in_order, reports, spans_too_little,
}
import ./chart { Chart, opposite_corner_reverses }
import ./curve { keeps_contrast, keeps_equals, keeps_order }
import ./mesh { Corner }
import ./response { Reading, Response, fit_ignores_order, range_ends_at_a_reading }
import ./scan { Patch, Scan }
import ./spoilage { order_is_ignored, spoiled_are_the_rest, unspoiled }

part theorems, proofs/theorems

// As an ink limit, this is the same as none.
export const full_ink: u16 = 65535

// Returns each patch's ink, and the tone that it printed, even if it's spoiled.
export fn measure(scan: Scan, patches: [Patch]) -> List<Reading> fails Refusal {
  claim succeeds == is_readable(scan, patches)
  claim if fails why { explains(why, scan, patches, no_limit) }
  claim if succeeds { result == readings_of(scan, patches) }
  claim if succeeds {
    result.size == patches.size and every i, patch in patches {
      result[i].ink == patch.ink and result[i].tone == scan.tone_of(patch)
    }
  }

  if not scan.has_all_its_rows() { fail :bad_scan_size }
  if patches.find_where(patch => not scan.contains(patch)) is some(index) { fail :bad_patch(index) }
  readings_of(scan, patches)
}

// Reads a strip, and returns the correction for the paper that it was printed on. The patches may
// come in any order, and an ink may be repeated.
export fn calibrate(scan: Scan, patches: [Patch]) -> Calibration fails Refusal {
  claim succeeds == is_usable(scan, patches, no_limit)
  claim if fails why { explains(why, scan, patches, no_limit) }
  claim if succeeds { calibrates(result, readings_of(scan, patches), no_limit) }
  claim if is_washed_out(scan, patches, no_limit) { fails }
  claim terminates

  calibrate_up_to(scan, patches, full_ink)
}

// This is `calibrate` for film that takes at most `max_ink`, out of 65535. The strip counts only as
// far as its least ink that's at or above that limit. Patches with more are ignored, though they
// have to be inside the scan. If the usable range would pass the limit, it ends there.
export fn calibrate_up_to(scan: Scan, patches: [Patch], max_ink: u16) -> Calibration fails Refusal {
  claim succeeds == is_usable(scan, patches, max_ink)
  claim if fails why { explains(why, scan, patches, max_ink) }
  claim if succeeds { calibrates(result, readings_of(scan, patches), max_ink) }
  claim if is_washed_out(scan, patches, max_ink) { fails }
  claim terminates
  claim if succeeds {
    every tone: u16 { result.curve.ink_for(tone) <= max_ink }
  }

  Calibration.of(measure(scan, patches), max_ink)
}

// Reads a strip, and rewrites an 8-bit gray photograph as its corrected negative. If the strip is
// refused, the photograph is untouched. It mustn't share memory with the scan.
export fn make_negative8(scan: Scan, patches: [Patch], edit photo: [u8]) -> Calibration
    fails Refusal {
  claim succeeds == is_usable(scan, patches, no_limit)
  claim if fails why { explains(why, scan, patches, no_limit) }
  claim if succeeds { calibrates(result, readings_of(scan, patches), no_limit) }
  claim if is_washed_out(scan, patches, no_limit) { fails }
  claim terminates
  claim if fails { photo == old photo }
  claim keeps_equals(old photo, photo)
  claim if succeeds { keeps_order(old photo, photo) }
  claim if succeeds { keeps_contrast(old photo, photo) }
  claim if succeeds { result.curve.gives8(old photo, photo) }

  calibration = calibrate(scan, patches)
  calibration.curve.convert8(edit photo)
  calibration
}

// Reads a strip, and rewrites a 16-bit gray photograph as its corrected negative. If the strip is
// refused, the photograph is untouched. It mustn't share memory with the scan.
export fn make_negative16(scan: Scan, patches: [Patch], edit photo: [u16]) -> Calibration
    fails Refusal {
  claim succeeds == is_usable(scan, patches, no_limit)
  claim if fails why { explains(why, scan, patches, no_limit) }
  claim if succeeds { calibrates(result, readings_of(scan, patches), no_limit) }
  claim if is_washed_out(scan, patches, no_limit) { fails }
  claim terminates
  claim if fails { photo == old photo }
  claim keeps_equals(old photo, photo)
  claim if succeeds { keeps_order(old photo, photo) }
  claim if succeeds { result.curve.gives16(old photo, photo) }

  calibration = calibrate(scan, patches)
  calibration.curve.convert16(edit photo)
  calibration
}

// This is `make_negative8` with an ink limit, as in `calibrate_up_to`. Each pixel gets the nearest
// ink that 8 bits hold, which may be half a level over the limit.
export fn make_negative8_up_to(
  scan: Scan,
  patches: [Patch],
  max_ink: u16,
  edit photo: [u8],
) -> Calibration fails Refusal {
  claim succeeds == is_usable(scan, patches, max_ink)
  claim if fails why { explains(why, scan, patches, max_ink) }
  claim if succeeds { calibrates(result, readings_of(scan, patches), max_ink) }
  claim if is_washed_out(scan, patches, max_ink) { fails }
  claim terminates
  claim if fails { photo == old photo }
  claim keeps_equals(old photo, photo)
  claim if succeeds { keeps_order(old photo, photo) }
  claim if succeeds { keeps_contrast(old photo, photo) }
  claim if succeeds { result.curve.gives8(old photo, photo) }
  claim if succeeds {
    every value in photo { (255 - value) * 257 <= max_ink + 128 }
  }

  calibration = calibrate_up_to(scan, patches, max_ink)
  calibration.curve.convert8(edit photo)
  calibration
}

// This is `make_negative16` with an ink limit, as in `calibrate_up_to`.
export fn make_negative16_up_to(
  scan: Scan,
  patches: [Patch],
  max_ink: u16,
  edit photo: [u16],
) -> Calibration fails Refusal {
  claim succeeds == is_usable(scan, patches, max_ink)
  claim if fails why { explains(why, scan, patches, max_ink) }
  claim if succeeds { calibrates(result, readings_of(scan, patches), max_ink) }
  claim if is_washed_out(scan, patches, max_ink) { fails }
  claim terminates
  claim if fails { photo == old photo }
  claim keeps_equals(old photo, photo)
  claim if succeeds { keeps_order(old photo, photo) }
  claim if succeeds { result.curve.gives16(old photo, photo) }
  claim if succeeds {
    every value in photo { 65535 - value <= max_ink }
  }

  calibration = calibrate_up_to(scan, patches, max_ink)
  calibration.curve.convert16(edit photo)
  calibration
}

fn readings_of(scan: Scan, patches: [Patch]) -> List<Reading> {
  proved require scan.has_all_its_rows(), every patch in patches { scan.contains(patch) }
  claim result == patches.map(patch => reading_of(scan, patch))

  patches.map(patch => Reading { ink: patch.ink, tone: scan.tone_of(patch) })
}

// The rest of this file defines the claims' words for a scan. Those for its readings are in
// calibration.stet.

// Each word is about a strip under an ink limit, and a call that takes none has this one. It's the
// claims' own copy of `full_ink`, so that a slip in that breaks a proof.
const no_limit: u16 = 65535

spec fn is_readable(scan: Scan, patches: [Patch]) -> Bool {
  scan.has_all_its_rows() and patches.all(patch => scan.contains(patch))
}

spec fn reading_of(scan: Scan, patch: Patch) -> Reading {
  tone = if scan.has_all_its_rows() and scan.contains(patch) { scan.tone_of(patch) } else { 0 }
  Reading { ink: patch.ink, tone }
}

spec fn is_usable(scan: Scan, patches: [Patch], max_ink: u16) -> Bool {
  is_readable(scan, patches) and are_usable(readings_of(scan, patches), max_ink)
}

// However the tones are counted, a strip that spans less than 20 levels of 255 is never used.
spec fn is_washed_out(scan: Scan, patches: [Patch], max_ink: u16) -> Bool {
  is_readable(scan, patches) and spans_too_little(counted(readings_of(scan, patches), max_ink))
}

// **Refusals.** Each names the first thing that's wrong.
spec fn explains(why: Refusal, scan: Scan, patches: [Patch], max_ink: u16) -> Bool {
  match why {
    :bad_scan_size => not scan.has_all_its_rows()
    :bad_patch(index) => index < patches.size
      and is_readable(scan, patches[..index])
      and not scan.contains(patches[index])
    else => is_readable(scan, patches) and is_first_fault(why, readings_of(scan, patches), max_ink)
  }
}
