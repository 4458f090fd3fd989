fn spoiled_indexes(readings: [Reading]) -> List<Int> {
  spoiled = spoiled_readings(readings)
  List.filled_by(readings.size, i => Int(i)).filter(i => spoiled.has(readings[i]))
}

// Each of these 8-bit tones has more ink than the one before.
fn spoiled_steps(tones: [u8]) -> List<Int> {
  spoiled_indexes(List.filled_by(tones.size, i => Reading {
    ink: u16(i),
    tone: u16(tones[i]) * 257,
  }))
}

test spoiled_steps {
  []                           => []
  [240, 40]                    => []
  [240, 60, 80, 100, 120, 140, 160, 180, 200, 220, 240] => [0]
  [40, 60, 80, 240, 120, 140, 160, 180, 200, 40, 240] => [3, 9]
  [40, 60, 150, 100, 120, 140, 160, 180, 200, 220, 240] => [2]
  [40, 60, 149, 100, 120, 140, 160, 180, 200, 220, 240] => []
  [40, 60, 80, 170, 170, 130, 140, 180, 200, 220, 240] => [3, 4, 5, 6]
  [240, 200, 160, 120, 80, 40] => [0, 1, 2, 3, 4, 5]
}

test "repeats of an ink clash from exactly 30 levels apart, at either end of the scale" {
  (good, near, far) = each((u16(0), u16(7709), u16(7710)), (65_535, 57_826, 57_825))
  expect spoiled_indexes([good, near, good].map(tone => Reading { ink: 9, tone })) == []
  expect spoiled_indexes([good, far, good].map(tone => Reading { ink: 9, tone })) == [1]
}

// The owner's rule, word for word.
fn model_indexes(readings: [Reading]) -> List<Int> {
  var left = List.filled_by(readings.size, i => Int(i)), spoiled = List<Int>()
  loop {
    var counts = List.filled(readings.size, 0)
    for i in left {
      for j in left {
        if readings[i].tone >= Int(readings[j].tone) + 30 * 257
            and readings[i].ink <= readings[j].ink {
          counts[i] += 1
          counts[j] += 1
        }
      }
    }

    highest = counts.max() else 0
    if highest < 2 { return spoiled.sorted() }
    spoiled += left.filter(i => counts[i] == highest)
    left.retain(i => counts[i] < highest)
  }
}

// There are few inks and tones, so that counts tie, and many pairs only just clash or just don't.
data Sample { step: u8, coarse: u8, fine: u8 }
type Samples = List<Sample> where it.size <= 20

fn readings_of(samples: [Sample]) -> List<Reading> {
  samples.map(sample => Reading {
    ink: u16(sample.step % 16) * 4369,
    tone: u16(sample.coarse % 17) * 15 * 257 + sample.fine % 3,
  })
}

test "the spoiled patches are those that a comparison of every pair finds" (samples: Samples) {
  readings = readings_of(samples)
  expect spoiled_indexes(readings) == model_indexes(readings)
}

test "the rest are counted rightly after many patches are set aside at once" (samples: Samples) {
  // These two groups clash with each other, so one of them goes first.
  readings = readings_of(samples)
    + List.filled(most_to_subtract + 1, Reading { ink: 0, tone: 40_000 })
    + List.filled(most_to_subtract + 1, Reading { ink: 30_000, tone: 30_000 })
  expect spoiled_indexes(readings) == model_indexes(readings)
}
