// Inverts a tone response, and applies the result to a photograph.

import ./response { Reading, is_rising }
import ./scan { level }

const white = 65535

// A usable range has to span this much ink, so that an 8-bit negative has room for five tones.
export const min_ink_range = 4 * level

// The ink for each tone of a photograph.
pub type Curve { inks: List<u16> }
  claim @inks.size == white + 1
  claim every darker in 0..=white, lighter in darker..=white { @inks[darker] <= @inks[lighter] }

  // No curve makes a blank negative: its inks span at least five of the levels that 8 bits hold.
  claim @inks[white] - @inks[0] >= 4 * 257

// Where an even print puts a photograph's tone, between two printed tones. It's scaled by 65535.
pub spec fn even_tone(darkest: Int, lightest: Int, tone: Int) -> Int {
  darkest * (65535 - tone) + lightest * tone
}

// Take a paper that responds along the straight line from `a` to `b`. On it, this ink prints no
// lighter than the wanted tone, and the next ink up prints no darker.
pub spec fn prints_as(a: Reading, b: Reading, ink: Int, wanted: Int) -> Bool {
  printed = a.tone * (b.ink - ink) + b.tone * (ink - a.ink)  // It's scaled by b.ink - a.ink.
  printed * 65535 <= wanted * (b.ink - a.ink) <= (printed + b.tone - a.tone) * 65535
}

// The ink is within one step of printing the tone evenly, on the paper that the points describe.
spec fn is_even_ink(points: [Reading], tone: Int, ink: Int) -> Bool {
  if points.size == 0 { return false }
  (darkest, lightest) = (points[0], points[points.size - 1])
  darkest.ink <= ink <= lightest.ink
    and (ink == lightest.ink) == (tone == 65535)
    and every i in 1..points.size {
      if points[i - 1].ink <= ink < points[i].ink {
        prints_as(points[i - 1], points[i], ink, even_tone(darkest.tone, lightest.tone, tone))
      }
    }
}

// **Evenness.**
pub spec fn Curve.prints_evenly(self, points: [Reading]) -> Bool {
  every tone: u16 { is_even_ink(points, tone, @ink_for(tone)) }
}

// Returns the curve that spreads a photograph's tones evenly from the first point's tone to the
// last's.
pub fn Curve.invert(points: [Reading]) -> Curve {
  proved require is_rising(points), points[points.size - 1].ink - points[0].ink >= min_ink_range
  proved require points[0].tone < points[points.size - 1].tone

  // **Usable range.**
  claim result.ink_for(0) == points[0].ink and result.ink_for(white) == points[points.size - 1].ink
  claim result.prints_evenly(points)

  // This is why the table is in order.
  prove every darker: u16, lighter: u16 {
    if darker <= lighter {
      ink_to_print(points, darker) <= ink_to_print(points, lighter)
    }
  }

  Curve { inks: List.filled_by(white + 1, tone => ink_to_print(points, u16(tone))) }
}

// Returns the ink that prints a photograph's tone, along straight lines between the points.
fn ink_to_print(points: [Reading], tone: u16) -> u16 {
  proved require is_rising(points)
  claim is_even_ink(points, tone, result)

  // The points may end in a level stretch, and white still gets the last one's ink.
  (first, last) = (points[0], points[points.size - 1])
  if tone == white { return last.ink }

  // Printed tones are scaled by `white` here, so that a faint strip loses nothing to rounding.
  target = Int(first.tone) * white + (Int(last.tone) - first.tone) * tone

  at = points.partition_point(point => Int(point.tone) * white < target)
  if at == 0 { return first.ink }
  (below, above) = (points[at - 1], points[at])
  between(
    below.ink,
    above.ink,
    target - Int(below.tone) * white,
    (Int(above.tone) - below.tone) * white,
  )
}

// Returns the ink that's `part / whole` of the way from `low` to `high`, rounded down.
fn between(low: u16, high: u16, part: Int, whole: Int) -> u16 {
  proved require low <= high, 0 <= part <= whole, 0 < whole <= white * white
  claim low <= result <= high
  claim (result - low) * whole <= (high - low) * part < (result - low + 1) * whole

  low + u16(Int(high - low) * part / whole)
}

// Returns the ink for a tone, where 0 is black or clear film, and 65535 is white or full ink.
export fn Curve.ink_for(self, tone: u16) -> u16 { @inks[tone] }

// A negative is a picture like any other, so a lower value is darker and has more ink.
pub spec fn keeps_order<T: Exact + Ordered>(photo: [T], negative: [T]) -> Bool {
  negative.size == photo.size and every i in 0..photo.size, j in 0..photo.size {
    if photo[i] > photo[j] { negative[i] <= negative[j] }
  }
}

pub spec fn keeps_equals<T: Exact + Equal>(photo: [T], negative: [T]) -> Bool {
  negative.size == photo.size and every i in 0..photo.size, j in 0..photo.size {
    if photo[i] == photo[j] { negative[i] == negative[j] }
  }
}

// Even in 8 bits, black and white are far enough apart to have three values between them.
pub spec fn keeps_contrast(photo: [u8], negative: [u8]) -> Bool {
  negative.size == photo.size and every i in 0..photo.size, j in 0..photo.size {
    if photo[i] == 0 and photo[j] == 255 { negative[i] - negative[j] >= 4 }
  }
}

// Each pixel has the curve's ink for its tone.
pub spec fn Curve.gives16(self, photo: [u16], negative: [u16]) -> Bool {
  negative.size == photo.size and every i, tone in photo { negative[i] == 65535 - @ink_for(tone) }
}

// Each pixel has the nearest ink to the curve's that 8 bits can hold.
pub spec fn Curve.gives8(self, photo: [u8], negative: [u8]) -> Bool {
  negative.size == photo.size and every i, tone in photo {
    -128 <= (255 - Int(negative[i])) * 257 - @ink_for(u16(tone) * 257) <= 128
  }
}

// Rewrites a 16-bit gray photograph, or any part of one, as a negative, in which 0 is full ink and
// 65535 is clear film.
export fn Curve.convert16(self, edit photo: [u16]) {
  claim keeps_order(old photo, photo), keeps_equals(old photo, photo)
  claim @gives16(old photo, photo)

  for edit pixel in photo { pixel = white - @inks[pixel] }
}

// Rewrites an 8-bit gray photograph, or any part of one, as a negative, in which 0 is full ink and
// 255 is clear film.
export fn Curve.convert8(self, edit photo: [u8]) {
  claim keeps_order(old photo, photo), keeps_equals(old photo, photo)
  claim keeps_contrast(old photo, photo)
  claim @gives8(old photo, photo)

  values = List.filled_by(256, tone => u8(255 - (Int(@inks[tone * level]) + level / 2) / level))
  for edit pixel in photo { pixel = values[pixel] }
}
