// Finds the patches that disagree so much with the rest of a strip that they're left out.

import ./response { Reading }
import ./scan { level }
import ./tally { Tally }

// Two patches clash if one reads this much lighter than the other, with the same ink or less.
const clash_gap = 30 * level

// If more patches than this are set aside at once, it's quicker to count the rest afresh.
const most_to_subtract = 200

// A patch that's still in the strip, and how many of the others it clashes with.
data Suspect { reading: Reading, clashes: Int }

// Returns the readings of the spoiled patches. Patches with equal readings have the same clashes,
// so they're spoiled together.
pub fn spoiled_readings(readings: [Reading]) -> Set<Reading> {
  var spoiled = Set<Reading>(), suspects = count_clashes(readings)
  while suspects.map(suspect => suspect.clashes).max() is some(most) and most >= 2 {
    worst = readings_in(suspects.filter(suspect => suspect.clashes == most))
    spoiled.extend(worst)
    suspects.retain(suspect => suspect.clashes != most)
    suspects = recount(suspects, worst)
  }

  spoiled
}

fn readings_in(suspects: [Suspect]) -> List<Reading> { suspects.map(suspect => suspect.reading) }

// Counts each patch's clashes. It doesn't compare every pair, since a strip may have millions.
fn count_clashes(readings: [Reading]) -> List<Suspect> {
  // In this order, two patches clash just if the earlier one is lighter by the gap.
  sorted = readings.sorted_by(reading => (reading.ink, 65535 - reading.tone))

  var suspects = List<Suspect>(), earlier = Tally.new(), later = Tally.new()
  for at, reading in sorted {
    lighter = at - earlier.count_below(Int(reading.tone) + clash_gap)
    suspects.push(Suspect { reading, clashes: lighter })
    earlier.add(reading.tone)
  }

  for at, reading in reverse sorted {
    suspects[at].clashes += later.count_below(Int(reading.tone) - clash_gap + 1)
    later.add(reading.tone)
  }

  suspects
}

// Returns the suspects with the counts that they have once some other patches are gone.
fn recount(suspects: [Suspect], gone: [Reading]) -> List<Suspect> {
  if gone.size > most_to_subtract { return count_clashes(readings_in(suspects)) }
  suspects.map(suspect => Suspect {
    ..suspect,
    clashes: suspect.clashes - gone.count(other => clash(suspect.reading, other)),
  })
}

fn clash(a: Reading, b: Reading) -> Bool {
  (a.ink <= b.ink and Int(a.tone) - b.tone >= clash_gap)
    or (b.ink <= a.ink and Int(b.tone) - a.tone >= clash_gap)
}
