// Counts how many of a growing list of tones are below a limit, without visiting each of them.

const band = 256

// There's a count for each tone, and a total for each band of tones.
pub type Tally { by_tone: List<Int>, by_band: List<Int> }

pub fn Tally.new() -> Tally {
  Tally { by_tone: List.filled(65_536, 0), by_band: List.filled(65_536 / band, 0) }
}

pub fn Tally.add(edit self, tone: u16) {
  @by_tone[tone] += 1
  @by_band[tone / band] += 1
}

// The limit may be beyond either end of the scale.
pub fn Tally.count_below(self, limit: Int) -> Int {
  end = limit.clamp(0, 65_536)
  bands = end / band
  @by_band[..bands].sum() + @by_tone[bands * band..end].sum()
}
