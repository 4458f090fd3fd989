test "a tally counts the tones that are below a limit" (tones: List<u16>, anywhere: Int) {
  var tally = Tally.new()
  for tone in tones { tally.add(tone) }

  limits = tones.flat_map(tone => [Int(tone), Int(tone) + 1]) + [anywhere, -1, 256, 65_537]
  for limit in limits {
    expect tally.count_below(limit) == tones.count(tone => tone < limit)
  }
}
