// Finds the patches that disagree so much with the rest of a strip that they're left out.

import ./response { Reading }
import ./scan { level }

// Two patches clash if one reads this much lighter than the other, with the same ink or less.
const clash_gap = 30 * level

// A patch that's still in the strip, and how many of the others it clashes with.
data Suspect { reading: Reading, clashes: Int }

// Returns the readings of the spoiled patches. Patches with equal readings have the same clashes,
// so they're spoiled together.
pub fn spoiled_readings(readings: [Reading]) -> Set<Reading> {
  var spoiled = Set<Reading>(), suspects = count_clashes(readings)
  while suspects.map(suspect => suspect.clashes).max() is some(most) and most >= 2 {
    spoiled.extend(readings_in(suspects.filter(suspect => suspect.clashes == most)))
    suspects.retain(suspect => suspect.clashes != most)
    suspects = count_clashes(readings_in(suspects))
  }

  spoiled
}

fn readings_in(suspects: [Suspect]) -> List<Reading> { suspects.map(suspect => suspect.reading) }

fn count_clashes(readings: [Reading]) -> List<Suspect> {
  readings.map(reading => Suspect {
    reading,
    clashes: readings.count(other => clash(reading, other)),
  })
}

fn clash(a: Reading, b: Reading) -> Bool {
  (a.ink <= b.ink and Int(a.tone) - b.tone >= clash_gap)
    or (b.ink <= a.ink and Int(b.tone) - a.tone >= clash_gap)
}
