// Finds the patches that disagree so much with the rest of a strip that they're left out.

import ./response { Reading, is_clean }
import ./scan { level }
import ./tally { Tally }

part proofs/spoilage

// Two patches clash if one reads this much lighter than the other, with the same ink or less.
const clash_gap = 30 * level

// If more patches than this are set aside at once, it's quicker to count the rest afresh.
const most_to_subtract = 200

// A patch that's still in the strip, and how many of the others it clashes with.
data Suspect { reading: Reading, clashes: Int }

// Returns the readings of the spoiled patches. Patches with equal readings have the same clashes,
// so they're spoiled together.
pub fn spoiled_readings(readings: [Reading]) -> Set<Reading> {
  claim are_spoiled(result, readings)

  var spoiled = Set<Reading>(), suspects = count_clashes(readings)
  proof order_is_ignored(strip_of(suspects), readings)

  while suspects.map(suspect => suspect.clashes).max() is some(most) and most >= 2 {
    invariant are_counted(suspects)
    invariant every reading in readings {
      spoiled.has(reading) != readings_in(suspects).has(reading)
    }

    invariant is_permutation(unspoiled(readings_in(suspects)), unspoiled(readings))
    decreases suspects.size

    worst = readings_in(suspects.filter(suspect => suspect.clashes == most))
    spoiled.extend(worst)
    spec before = suspects
    suspects.retain(suspect => suspect.clashes != most)
    proof round_follows_the_rule(before, most, worst, suspects)

    spec rest = strip_of(suspects)
    suspects = recount(suspects, worst)
    proof order_is_ignored(strip_of(suspects), rest)
  }

  prove is_settled(strip_of(suspects))
  prove is_permutation(strip_of(suspects), unspoiled(readings))
  spoiled
}

fn readings_in(suspects: [Suspect]) -> List<Reading> { suspects.map(suspect => suspect.reading) }

// Counts each patch's clashes. It doesn't compare every pair, since a strip may have millions.
fn count_clashes(readings: [Reading]) -> List<Suspect> {
  claim is_permutation(readings_in(result), readings), are_counted(result)

  // In this order, two patches clash just if the earlier one is lighter by the gap.
  sorted = readings.sorted_by(reading => (reading.ink, 65535 - reading.tone))

  var suspects = List<Suspect>(), earlier = Tally.new(), later = Tally.new()
  for at, reading in sorted {
    invariant earlier.tones == tones_of(sorted[..at]) and suspects.size == at
    invariant every i in 0..at {
      suspects[i].reading == sorted[i] and suspects[i].clashes == clashes_of(sorted[i], sorted[..i])
    }

    lighter = at - earlier.count_below(Int(reading.tone) + clash_gap)
    suspects.push(Suspect { reading, clashes: lighter })
    earlier.add(reading.tone)
  }

  for at, reading in reverse sorted {
    invariant later.tones == tones_of(sorted[at..]).reversed() and suspects.size == sorted.size
    invariant every i in at..sorted.size { suspects[i].clashes == clashes_of(sorted[i], sorted) }

    proof later_clashes_are_darker(sorted, at)
    suspects[at].clashes += later.count_below(Int(reading.tone) - clash_gap + 1)
    later.add(reading.tone)
  }

  prove strip_of(suspects) == sorted
  suspects
}

// Returns the suspects with the counts that they have once some other patches are gone.
fn recount(suspects: [Suspect], gone: [Reading]) -> List<Suspect> {
  proved require every suspect in suspects {
    suspect.clashes
      == clashes_of(suspect.reading, readings_in(suspects)) + clashes_of(suspect.reading, gone)
  }

  claim is_permutation(readings_in(result), readings_in(suspects)), are_counted(result)

  if gone.size > most_to_subtract { return count_clashes(readings_in(suspects)) }
  suspects.map(suspect => Suspect {
    ..suspect,
    clashes: suspect.clashes - gone.count(other => clash(suspect.reading, other)),
  })
}

fn clash(a: Reading, b: Reading) -> Bool {
  (a.ink <= b.ink and Int(a.tone) - b.tone >= clash_gap)
    or (b.ink <= a.ink and Int(b.tone) - a.tone >= clash_gap)
}

// The rest of this file is the rule as README.md gives it. The claims have their own copy, so that
// a slip in the code breaks a proof.

spec fn is_too_light(a: Reading, b: Reading) -> Bool {
  a.tone - b.tone >= 30 * 257 and a.ink <= b.ink
}

spec fn clashes_of(reading: Reading, strip: [Reading]) -> Int {
  strip.count(other => is_too_light(reading, other) or is_too_light(other, reading))
}

spec fn is_settled(strip: [Reading]) -> Bool {
  every reading in strip { clashes_of(reading, strip) <= 1 }
}

spec fn is_worst(reading: Reading, strip: [Reading]) -> Bool {
  every other in strip { clashes_of(other, strip) <= clashes_of(reading, strip) }
}

spec fn without_worst(strip: [Reading]) -> [Reading] {
  claim if strip.size > 0 { result.size < strip.size } by { some_patch_is_worst(strip) }

  strip.filter(reading => not is_worst(reading, strip))
}

// **Spoiled patches.** Those with the most clashes are set aside, until none has more than one.
pub spec fn unspoiled(strip: [Reading]) -> [Reading] {
  decreases strip.size
  claim result.size <= strip.size, every reading in result { strip.has(reading) }
  claim is_settled(result)

  if is_settled(strip) { strip } else { unspoiled(without_worst(strip)) }
}

pub spec fn is_spoiled(reading: Reading, strip: [Reading]) -> Bool {
  not unspoiled(strip).has(reading)
}

pub spec fn are_spoiled(found: Set<Reading>, strip: [Reading]) -> Bool {
  every reading in strip { found.has(reading) == is_spoiled(reading, strip) }
}

// **Striking.** What's left is the list without its spoiled patches, and has none of its own.
pub proof fn striking_leaves_the_rest(strip: [Reading]) {
  claim strip.filter(reading => not is_spoiled(reading, strip)) == unspoiled(strip)
  claim unspoiled(unspoiled(strip)) == unspoiled(strip)
  decreases strip.size

  if not is_settled(strip) {
    rest = without_worst(strip)
    striking_leaves_the_rest(rest)
    prove unspoiled(rest) == unspoiled(strip)
    narrower_filter_wins(
      strip,
      reading => not is_worst(reading, strip),
      reading => unspoiled(rest).has(reading),
    )
  }
}

// **Good patches.** One that clashes with fewer than two others is never lost, whatever the rest
// do.
pub proof fn good_patches_are_kept(strip: [Reading]) {
  claim every reading in strip {
    if clashes_of(reading, strip) < 2 { not is_spoiled(reading, strip) }
  }

  claim if is_clean(strip) { unspoiled(strip) == strip }
  decreases strip.size

  if not is_settled(strip) {
    rest = without_worst(strip)
    good_patches_are_kept(rest)
    prove every reading in strip { clashes_of(reading, rest) <= clashes_of(reading, strip) }

    prove every reading in strip {
      if clashes_of(reading, strip) < 2 { rest.has(reading) }
    }
  }
}

// **Order.** It never changes which patches are spoiled.
pub proof fn order_is_ignored(a: [Reading], b: [Reading]) {
  require is_permutation(a, b)
  claim is_permutation(unspoiled(a), unspoiled(b))
  decreases a.size

  clashes_ignore_order(a, b)
  if not is_settled(a) { order_is_ignored(without_worst(a), without_worst(b)) }
}
