// Lemmas for the claims in tally.stet.

part of tally

proof fn bands_add_up(tally: Tally, bands: Int) {
  require 0 <= bands <= tally.by_band.size
  claim tally.by_band[..bands].sum() == count_between(tally.tones, 0, bands * band)

  if bands > 0 { bands_add_up(tally, bands - 1) }
}

proof fn tones_add_up(tally: Tally, start: Int, end: Int) {
  require 0 <= start <= end <= tally.by_tone.size
  claim tally.by_tone[start..end].sum() == count_between(tally.tones, start, end)

  if end > start { tones_add_up(tally, start, end - 1) }
}
