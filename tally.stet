// Counts how many of a growing list of tones are below a limit, without visiting each of them.

part proofs/tally

const band = 256

// There's a count for each tone, and a total for each band of tones.
pub type Tally { by_tone: List<Int>, by_band: List<Int>, pub readonly tones: ProofOnly<List<u16>> }
  claim @by_tone.size == 65_536 and @by_band.size == 65_536 / band

  // It counts no more tones than a list can hold, so a sum of a few hundred counts can't overflow.
  claim @tones.size <= Size.max_items()

  claim every i, count in @by_tone { count == count_between(@tones, i, i + 1) }
  claim every i, count in @by_band { count == count_between(@tones, i * band, (i + 1) * band) }

spec fn count_between(tones: [u16], start: Int, end: Int) -> Int {
  tones.count(tone => start <= tone < end)
}

pub fn Tally.new() -> Tally {
  claim result.tones == []

  Tally {
    by_tone: List.filled(65_536, 0),
    by_band: List.filled(65_536 / band, 0),
    tones: proof_only([]),
  }
}

pub fn Tally.add(edit self, tone: u16) {
  proved require @tones.size < Size.max_items()
  claim @tones == old @tones + [tone]

  @by_tone[tone] += 1
  @by_band[tone / band] += 1
  @tones = proof_only(@tones + [tone])
}

// The limit may be beyond either end of the scale.
pub fn Tally.count_below(self, limit: Int) -> Int {
  claim result == @tones.count(tone => tone < limit)

  end = limit.clamp(0, 65_536)
  bands = end / band
  proof bands_add_up(self, bands)
  proof tones_add_up(self, bands * band, end)
  prove every count in @by_band[..bands] { 0 <= count <= Size.max_items() }
  prove every count in @by_tone[bands * band..end] { 0 <= count <= Size.max_items() }
  @by_band[..bands].sum() + @by_tone[bands * band..end].sum()
}
