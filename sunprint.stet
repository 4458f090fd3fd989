// Makes negatives for cyanotypes, from a scan of a printed test strip.

// A panic would end the artist's tool, so no input may cause one.
must not panic

import ./curve { Curve, keeps_equals, keeps_order }
import ./response { Reading, Response }
import ./scan { Patch, Scan }

// A strip has to show this many distinguishable tones.
export const min_tones = 5

// How many tones of a strip can be told apart, and which patches can't be told from one with a
// different ink. Those are listed by their indexes in the caller's array, in rising order.
pub data Findings { tones: Size, flat_patches: List<Size> }

// Why a strip can't be used. A patch is named by its index in the caller's array.
pub type Refusal =
  | bad_scan_size    // The rows are longer than the stride, or don't all fit in the pixels.
  | bad_patch(Size)  // This patch is empty, or isn't wholly inside the scan.
  | too_few_tones(Findings)

// What a usable strip showed. `darkest` and `lightest` are the ends of its usable range, and
// `curve` converts any number of photographs.
pub data Calibration { curve: Curve, darkest: Reading, lightest: Reading, findings: Findings }

// Returns each patch's ink, and the tone that it printed.
export fn measure(scan: Scan, patches: [Patch]) -> List<Reading> fails Refusal {
  claim succeeds == (scan.has_all_its_rows() and patches.all(patch => scan.contains(patch)))
  claim if succeeds {
    result.size == patches.size and every i, patch in patches {
      result[i].ink == patch.ink and result[i].tone == scan.tone_of(patch)
    }
  }

  if not scan.has_all_its_rows() { fail :bad_scan_size }
  if patches.find_where(patch => not scan.contains(patch)) is some(index) { fail :bad_patch(index) }
  readings_of(scan, patches)
}

// Reads a strip, and returns the correction for the paper that it was printed on. The patches may
// come in any order, and an ink may be repeated.
export fn calibrate(scan: Scan, patches: [Patch]) -> Calibration fails Refusal {
  calibration_from(measure(scan, patches))
}

// Reads a strip, and rewrites an 8-bit gray photograph as its corrected negative. If the strip is
// refused, the photograph is untouched. It mustn't share memory with the scan.
export fn make_negative8(scan: Scan, patches: [Patch], edit photo: [u8]) -> Calibration
    fails Refusal {
  claim succeeds == is_usable(scan, patches)
  claim if fails { photo == old photo }
  claim keeps_equals(old photo, photo)
  claim if succeeds { keeps_order(old photo, photo) }
  claim if succeeds { result.curve.gives8(old photo, photo) }

  calibration = calibrate(scan, patches)
  calibration.curve.convert8(edit photo)
  calibration
}

// Reads a strip, and rewrites a 16-bit gray photograph as its corrected negative. If the strip is
// refused, the photograph is untouched. It mustn't share memory with the scan.
export fn make_negative16(scan: Scan, patches: [Patch], edit photo: [u16]) -> Calibration
    fails Refusal {
  claim succeeds == is_usable(scan, patches)
  claim if fails { photo == old photo }
  claim keeps_equals(old photo, photo)
  claim if succeeds { keeps_order(old photo, photo) }
  claim if succeeds { result.curve.gives16(old photo, photo) }

  calibration = calibrate(scan, patches)
  calibration.curve.convert16(edit photo)
  calibration
}

spec fn is_usable(scan: Scan, patches: [Patch]) -> Bool {
  scan.has_all_its_rows()
    and patches.all(patch => scan.contains(patch))
    and Response.fit(readings_of(scan, patches)).distinct_tones().size >= 5
}

fn readings_of(scan: Scan, patches: [Patch]) -> List<Reading> {
  proved require scan.has_all_its_rows(), every patch in patches { scan.contains(patch) }

  patches.map(patch => Reading { ink: patch.ink, tone: scan.tone_of(patch) })
}

fn calibration_from(readings: [Reading]) -> Calibration fails Refusal {
  spec fitted = Response.fit(readings)

  // **Too few tones.** Such a strip is refused, with its flat patches, and no other is.
  claim fails == (fitted.distinct_tones().size < 5)
  claim if fails {
    fails :too_few_tones(found) and every index in 0..readings.size {
      found.flat_patches.has(index) == fitted.is_flat(readings[index].ink)
    }
  }

  // However the tones are counted, a strip that spans less than 20 levels of 255 is never used.
  claim every low: u16, high: u16 {
    if high - low < 20 * 257 and readings.all(reading => low <= reading.tone <= high) { fails }
  }

  // **Usable range.** The negative is never blank.
  claim if succeeds {
    result.darkest.ink < result.lightest.ink
      and result.curve.ink_for(0) == result.darkest.ink
      and result.curve.ink_for(65535) == result.lightest.ink
  }

  response = Response.fit(readings)
  findings = Findings {
    tones: response.distinct_tones().size,
    flat_patches: flat_patches(response, readings),
  }

  if findings.tones < min_tones { fail :too_few_tones(findings) }

  points = response.usable_points()
  Calibration {
    curve: Curve.invert(points),
    darkest: points[0],
    lightest: points[points.size - 1],
    findings,
  }
}

fn flat_patches(response: Response, readings: [Reading]) -> List<Size> {
  claim every index in 0..readings.size {
    result.has(index) == response.is_flat(readings[index].ink)
  }

  var flat = List<Size>()
  for index, reading in readings {
    invariant every i in 0..readings.size {
      flat.has(i) == (i < index and response.is_flat(readings[i].ink))
    }

    if response.is_flat(reading.ink) { flat.push(index) }
  }

  flat
}
