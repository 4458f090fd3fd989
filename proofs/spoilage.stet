// Lemmas for the claims in spoilage.stet.

part of spoilage

spec fn are_counted(suspects: [Suspect]) -> Bool {
  every suspect in suspects {
    suspect.clashes == clashes_of(suspect.reading, strip_of(suspects))
  }
}

spec fn tones_of(readings: [Reading]) -> [u16] { readings.map(reading => reading.tone) }

proof fn clashes_ignore_order(a: [Reading], b: [Reading]) {
  require is_permutation(a, b)
  claim every reading: Reading { clashes_of(reading, a) == clashes_of(reading, b) }
}

proof fn some_patch_is_worst(strip: [Reading]) {
  require strip.size > 0
  claim any reading in strip { is_worst(reading, strip) }

  prove is_worst(strip[worst_among(strip, strip.size)], strip)
}

// Returns the index of the patch with the most clashes, among the first `count`.
spec fn worst_among(strip: [Reading], count: Int) -> Int {
  require 0 < count <= strip.size
  claim 0 <= result < count
  claim every i in 0..count {
    clashes_of(strip[i], strip) <= clashes_of(strip[result], strip)
  }

  if count == 1 { return 0 }
  best = worst_among(strip, count - 1)
  if clashes_of(strip[count - 1], strip) > clashes_of(strip[best], strip) {
    count - 1
  } else {
    best
  }
}

proof fn clashes_split(strip: [Reading], is_kept: fn(Reading) -> Bool, reading: Reading) {
  claim clashes_of(reading, strip)
    == clashes_of(reading, strip.filter(is_kept))
      + clashes_of(reading, strip.filter(other => not is_kept(other)))
}

spec fn is_in_sweep_order(strip: [Reading]) -> Bool {
  every i in 0..strip.size, j in i..strip.size {
    strip[i].ink < strip[j].ink or (strip[i].ink == strip[j].ink and strip[i].tone >= strip[j].tone)
  }
}

proof fn later_clashes_are_darker(strip: [Reading], at: Int) {
  require is_in_sweep_order(strip), 0 <= at < strip.size
  claim clashes_of(strip[at], strip)
    == clashes_of(strip[at], strip[..at])
      + tones_of(strip[at + 1..]).reversed().count(tone => tone < strip[at].tone - clash_gap + 1)

  reading = strip[at]
  prove clashes_of(reading, strip[at + 1..])
    == strip[at + 1..].count(other => other.tone < reading.tone - clash_gap + 1)
}

spec fn strip_of(suspects: [Suspect]) -> [Reading] { suspects.map(suspect => suspect.reading) }

proof fn filters_agree(suspects: [Suspect], f: fn(Suspect) -> Bool, g: fn(Reading) -> Bool) {
  require every suspect in suspects { f(suspect) == g(suspect.reading) }
  claim strip_of(suspects.filter(f)) == strip_of(suspects).filter(g)
}

// Setting aside the suspects with the highest count is one round of the rule.
proof fn round_follows_the_rule(suspects: [Suspect], most: Int, worst: [Reading], rest: [Suspect]) {
  require are_counted(suspects), most >= 2
  require (any suspect in suspects { suspect.clashes == most }),
    every suspect in suspects { suspect.clashes <= most }
  require worst == strip_of(suspects.filter(suspect => suspect.clashes == most))
  require rest == suspects.filter(suspect => suspect.clashes != most)
  claim unspoiled(strip_of(rest)) == unspoiled(strip_of(suspects))
  claim every reading: Reading {
    strip_of(suspects).has(reading) == (worst.has(reading) or strip_of(rest).has(reading))
  }

  claim every reading in worst { not strip_of(rest).has(reading) }
  claim every suspect in rest {
    suspect.clashes
      == clashes_of(suspect.reading, strip_of(rest)) + clashes_of(suspect.reading, worst)
  }

  // The counts are right, so the code and the rule pick the same patches.
  strip = strip_of(suspects)
  prove every suspect in suspects {
    (suspect.clashes == most) == is_worst(suspect.reading, strip)
  }

  filters_agree(suspects, suspect => suspect.clashes == most, reading => is_worst(reading, strip))
  filters_agree(
    suspects,
    suspect => suspect.clashes != most,
    reading => not is_worst(reading, strip),
  )
  prove every reading: Reading {
    clashes_of(reading, strip) == clashes_of(reading, strip_of(rest)) + clashes_of(reading, worst)
  } by {
    clashes_split(strip, other => is_worst(other, strip), reading)
  }
}

proof fn narrower_filter_wins(
  strip: [Reading],
  wide: fn(Reading) -> Bool,
  narrow: fn(Reading) -> Bool,
) {
  require every reading in strip {
    if narrow(reading) { wide(reading) }
  }

  claim strip.filter(wide).filter(narrow) == strip.filter(narrow)
}

pub proof fn spoiled_are_the_rest(strip: [Reading]) {
  claim strip.count(reading => is_spoiled(reading, strip)) == strip.size - unspoiled(strip).size

  striking_leaves_the_rest(strip)
}
