// Measures the patches in a scan of a printed test strip.

// A scan's gray pixels, row by row from the top. 0 is black.
pub type Pixels = gray8([u8]) | gray16([u16])

// A scan of the printed strip. `stride` counts the pixels from the start of one row to the start of
// the next, so it equals `width` unless the rows are padded.
pub data Scan { width: u32, height: u32, stride: u32, pixels: Pixels }

// Where a patch is in the scan, from the top left, and how much ink it had in the test negative,
// from 0 for clear film to 65535 for full ink.
pub data Patch { x: u32, y: u32, width: u32, height: u32, ink: u16 }

// One level of an 8-bit picture, on the 16-bit scale that all tones and inks use.
pub const level = 257

fn Pixels.size(self) -> Size {
  match self {
    :gray8(pixels) => pixels.size
    :gray16(pixels) => pixels.size
  }
}

// The last row needs no padding, so a scan can be a window on a larger picture.
pub fn Scan.has_all_its_rows(self) -> Bool {
  // Rows don't overlap, and each one ends within the pixels.
  claim result
    == (@width <= @stride and every y in 0..Int(@height) { y * @stride + @width <= @pixel_count() })

  @width <= @stride and (i128(@height) - 1) * @stride + @width <= @pixels.size()
}

spec fn Scan.pixel_count(self) -> Int {
  match @pixels {
    :gray8(pixels) => pixels.size
    :gray16(pixels) => pixels.size
  }
}

pub fn Scan.contains(self, patch: Patch) -> Bool {
  // The patch has a pixel, and each of its columns and rows is one of the scan's.
  claim result
    == (patch.width * patch.height > 0
      and (every column in 0..Int(patch.width) { column + patch.x < @width })
      and every row in 0..Int(patch.height) { row + patch.y < @height })

  patch.width > 0
    and patch.height > 0
    and Int(patch.x) + patch.width <= @width
    and Int(patch.y) + patch.height <= @height
}

// **Streaks.** If most of a patch lies between two tones, so does its reading, whatever the rest
// is.
spec fn ignores_streaks(tones: [u16], reading: u16) -> Bool {
  every darkest: u16, lightest: u16 {
    if 2 * tones.count(tone => darkest <= tone <= lightest) > tones.size {
      darkest <= reading <= lightest
    }
  }
}

// Fewer than half of the tones are darker than the reading, and at most half are lighter.
spec fn is_middle(tones: [u16], reading: u16) -> Bool {
  2 * tones.count(tone => tone < reading) < tones.size
    and 2 * tones.count(tone => tone > reading) <= tones.size
}

// Returns a patch's tone, from 0 for black to 65535 for white.
pub fn Scan.tone_of(self, patch: Patch) -> u16 {
  proved require @has_all_its_rows(), @contains(patch)
  claim is_middle(@pixels_in(patch), result), ignores_streaks(@pixels_in(patch), result)

  median(@pixels_in(patch))
}

spec fn Scan.tone_at(self, x: Int, y: Int) -> Int {
  match @pixels {
    :gray8(pixels) => Int(pixels.get(y * @stride + x) else 0) * 257
    :gray16(pixels) => Int(pixels.get(y * @stride + x) else 0)
  }
}

fn Scan.pixels_in(self, patch: Patch) -> List<u16> {
  proved require @has_all_its_rows(), @contains(patch)
  claim result.size == Int(patch.width) * patch.height
  claim every row in 0..Int(patch.height), column in 0..Int(patch.width) {
    result[row * patch.width + column] == @tone_at(column + patch.x, row + patch.y)
  }

  var tones = List<u16>()
  for row in 0..Int(patch.height) {
    invariant tones.size == row * patch.width

    start = (row + patch.y) * @stride + patch.x
    match @pixels {
      :gray8(pixels) => tones.append(pixels[start..start + patch.width].map(x => u16(x) * level))
      :gray16(pixels) => tones.extend(pixels[start..start + patch.width])
    }
  }

  tones
}

// Returns the middle tone, or the darker of two. Brush streaks would drag a mean toward them, but
// they can't move the median out of the clean tones. It bisects the range of tones, since 16 vector
// passes take less time than a sort.
simd fn median(tones: [u16]) -> u16 {
  claim if tones.size > 0 { is_middle(tones, result) }
  claim ignores_streaks(tones, result)

  var low: u16 = 0, high: u16 = 65535
  while low < high {
    // The median stays between low and high.
    invariant tones.size == 0 or 2 * tones.count(tone => tone < low) < tones.size
    invariant 2 * tones.count(tone => tone > high) <= tones.size

    middle = low + (high - low) / 2
    if 2 * tones.count(tone => tone > middle) <= tones.size {
      high = middle
    } else {
      low = middle + 1
    }
  }

  low
}
