// Fits a one-way tone response to the measured patches: more ink never prints darker.

part proofs/response

// An amount of ink, and the tone that it printed.
pub data Reading { ink: u16, tone: u16 }

// Patches with neighboring inks that share one fitted tone. Most pools hold a single patch.
type Pool {
  first_ink: u16,
  last_ink: u16,
  patches: Int,
  ink_sum: i128,
  tone_sum: i128,
  members: ProofOnly<List<Reading>>,
}
  claim @first_ink <= @last_ink and @patches >= 1
  claim @first_ink * @patches <= @ink_sum <= @last_ink * @patches
  claim 0 <= @tone_sum <= 65535 * @patches

  // The numbers are those of its members.
  claim @patches == @members.size and @tone_sum == tone_total(@members)
  claim @ink_sum == @members.sum(member => member.ink)
  claim @first_ink == @members[0].ink and @last_ink == @members[@patches - 1].ink
  claim every i in 0..@patches, j in i..@patches { @members[i].ink <= @members[j].ink }

  // **Pooling.** Patches are only pooled if they have to be.
  claim is_out_of_order(@members)

spec fn tone_total(readings: [Reading]) -> Int { readings.sum(reading => reading.tone) }

// Wherever the readings are cut in two, the first part's mean is no darker than the mean of them
// all, and it's lighter if the cut is between two inks. So no cut leaves two parts that are in
// order.
spec fn is_out_of_order(readings: [Reading]) -> Bool {
  every cut in 1..readings.size {
    excess = tone_total(readings[..cut]) * readings.size - tone_total(readings) * cut
    excess > 0 or (excess == 0 and readings[cut - 1].ink == readings[cut].ink)
  }
}

fn Pool.of(reading: Reading) -> Pool {
  Reading { ink, tone } = reading
  Pool {
    first_ink: ink,
    last_ink: ink,
    patches: 1,
    ink_sum: ink,
    tone_sum: tone,
    members: proof_only([reading]),
  }
}

fn Pool.tone(self) -> u16 {
  claim result == tone_total(@members) / @members.size

  u16(@tone_sum / @patches)
}

fn Pool.mean_ink(self) -> u16 {
  claim @first_ink <= result <= @last_ink
  claim result == @members.sum(member => member.ink) / @members.size

  u16(@ink_sum / @patches)
}

fn Pool.joined(self, next: Pool) -> Pool {
  proved require @last_ink <= next.first_ink, @patches + next.patches <= Int.max_value()
  proved require @tone() > next.tone() or @is_repeated_by(next)
  claim min(@tone(), next.tone()) <= result.tone() <= max(@tone(), next.tone())
  claim result.members == @members + next.members

  proof mean_is_between(@tone_sum, @patches, next.tone_sum, next.patches)
  proof means_are_out_of_order(self, next)
  proof join_is_out_of_order(@members, next.members)

  Pool {
    first_ink: @first_ink,
    last_ink: next.last_ink,
    patches: @patches + next.patches,
    ink_sum: @ink_sum + next.ink_sum,
    tone_sum: @tone_sum + next.tone_sum,
    members: proof_only(@members + next.members),
  }
}

// The next pool is one more patch of this one's last ink, and is no lighter than its last patch.
spec fn Pool.is_repeated_by(self, next: Pool) -> Bool {
  next.patches == 1
    and next.first_ink == @last_ink
    and next.members[0].tone <= @members[@patches - 1].tone
}

spec fn members_of(pools: [Pool]) -> [Reading] { pools.flat_map(pool => pool.members) }

spec fn is_one_way(pools: [Pool]) -> Bool {
  every i in 0..pools.size, j in i + 1..pools.size {
    pools[i].last_ink < pools[j].first_ink and pools[i].tone() <= pools[j].tone()
  }
}

spec fn covers(pools: [Pool], ink: u16) -> Bool {
  any pool in pools { pool.first_ink <= ink <= pool.last_ink }
}

spec fn lie_between(pools: [Pool], low: u16, high: u16) -> Bool {
  every pool in pools { low <= pool.tone() <= high }
}

pub type Response { pools: List<Pool> }
  // **One way.** More ink never has a darker fitted tone.
  claim is_one_way(@pools)

// No patch of a clean strip came out in the wrong order, and its repeats agree.
pub spec fn is_clean(readings: [Reading]) -> Bool {
  every a in readings, b in readings {
    if a.ink <= b.ink { a.tone <= b.tone }
  }
}

// Each pool is just one of the readings, and each reading is a pool.
pub spec fn Response.keeps(self, readings: [Reading]) -> Bool {
  (every pool in @pools {
    any reading in readings { pool.is_just(reading) }
  })
    and every reading in readings {
      any pool in @pools { pool.is_just(reading) }
    }
}

spec fn Pool.is_just(self, reading: Reading) -> Bool {
  @first_ink == reading.ink and @last_ink == reading.ink and @tone() == reading.tone
}

// Returns the one-way response that's closest to the readings, by least squares. This is the
// pool-adjacent-violators algorithm.
pub fn Response.fit(readings: [Reading]) -> Response {
  // Each patch counts once.
  claim is_permutation(members_of(result.pools), readings)

  // A clean strip is taken as it is.
  claim if is_clean(readings) { result.keeps(readings) } by {
    clean_strip_is_kept(result, readings)
  }

  // No patch is left out, and pooling never makes up a tone beyond those that were measured.
  claim every reading in readings { covers(result.pools, reading.ink) }
  claim every low: u16, high: u16 {
    if readings.all(reading => low <= reading.tone <= high) { lie_between(result.pools, low, high) }
  }

  // The readings matter only as they're sorted, which `fit_ignores_order` relies on.
  claim identical(result, Response.fit_sorted(in_order(readings)))

  Response.fit_sorted(in_order(readings))
}

// Repeats of an ink come lightest first. Otherwise one dark repeat could be pooled with the ink
// before it, though their mean is in order.
fn in_order(readings: [Reading]) -> List<Reading> {
  readings.sorted_by(reading => (reading.ink, 65535 - reading.tone))
}

fn Response.fit_sorted(sorted: [Reading]) -> Response {
  proved require every i in 0..sorted.size, j in i + 1..sorted.size {
    sorted[i].ink < sorted[j].ink
      or (sorted[i].ink == sorted[j].ink and sorted[i].tone >= sorted[j].tone)
  }

  claim members_of(result.pools) == sorted
  claim every reading in sorted { covers(result.pools, reading.ink) }
  claim every low: u16, high: u16 {
    if sorted.all(reading => low <= reading.tone <= high) { lie_between(result.pools, low, high) }
  }

  var pools = List<Pool>()
  for done, reading in sorted {
    invariant pools.sum(pool => pool.patches) == done
    invariant every i in 0..done { covers(pools, sorted[i].ink) }
    invariant members_of(pools) == sorted[..done]
    invariant if pools.last() is some(last) {
      done > 0 and last.members[last.patches - 1] == sorted[done - 1]
    }

    add_pool(edit pools, Pool.of(reading))
  }

  Response { pools }
}

// **Order.** It never changes the fit.
pub proof fn fit_ignores_order(a: [Reading], b: [Reading]) {
  require is_permutation(a, b)
  require a.size <= Size.max_items()  // No real list is longer, though one in a proof may be.
  claim identical(Response.fit(a), Response.fit(b))

  prove in_order(a) == in_order(b)
}

// Adds a pool at the end, and joins it to each one before it that's lighter or has the same ink.
fn add_pool(edit pools: List<Pool>, pool: Pool) {
  proved require is_one_way(pools), every earlier in pools { earlier.last_ink <= pool.first_ink }
  proved require pools.sum(each => each.patches) + pool.patches <= Int.max_value()
  proved require if pools.last() is some(before) {
    before.last_ink < pool.first_ink or before.is_repeated_by(pool)
  }

  claim members_of(pools) == members_of(old pools) + pool.members
  claim pools.last() is some(end) and end.members[end.patches - 1] == pool.members[pool.patches - 1]
  claim is_one_way(pools), every each in pools { each.last_ink <= pool.last_ink }
  claim pools.sum(each => each.patches) == (old pools).sum(each => each.patches) + pool.patches
  claim every ink: u16 {
    if covers(old pools + [pool], ink) { covers(pools, ink) }
  }

  claim every low: u16, high: u16 {
    if lie_between(old pools + [pool], low, high) { lie_between(pools, low, high) }
  }

  var last = pool
  while pools.last() is some(before)
      and (before.tone() > last.tone() or before.last_ink == last.first_ink) {
    invariant is_one_way(pools), every earlier in pools { earlier.last_ink <= last.first_ink }
    invariant pools.sum(each => each.patches) + last.patches
      == (old pools).sum(each => each.patches) + pool.patches
    invariant members_of(pools) + last.members == members_of(old pools) + pool.members
    invariant last.members[last.patches - 1] == pool.members[pool.patches - 1]
    invariant if pools.last() is some(earlier) {
      earlier.last_ink < last.first_ink or earlier.is_repeated_by(last)
    }

    last = before.joined(last)
    _ = pools.pop()
  }

  pools.push(last)
}

// Two tones can be told apart if they differ by this much, which is 5 levels of 255.
export const min_step = 1285

// Returns a longest run of fitted tones that can all be told apart, darkest first.
pub fn Response.distinct_tones(self) -> List<u16> {
  claim every i in 1..result.size { result[i] - result[i - 1] >= 5 * 257 }
  claim every tone in result {
    any pool in @pools { pool.tone() == tone }
  }

  // No run is longer, since these groups cover every tone and it could only have one from each.
  claim every pool in @pools {
    any tone in result { tone <= pool.tone() < tone + 5 * 257 }
  }

  claim if result.size >= 3 { @has_middle_tone() }

  // Many tones need a wide range.
  claim every low: u16, high: u16 {
    if lie_between(@pools, low, high) and result.size > 0 {
      (result.size - 1) * min_step <= high - low
    }
  }

  var tones = List<u16>()
  for done, pool in @pools {
    invariant if tones.last() is some(last) { (tones.size - 1) * min_step <= last - tones[0] }
    invariant every tone in tones {
      any i in 0..done { @pools[i].tone() == tone }
    }

    if tones.last() is some(last) and is_alike(last, pool.tone()) { continue }
    tones.push(pool.tone())
  }

  tones
}

fn is_alike(a: u16, b: u16) -> Bool { (Int(a) - b).abs() < min_step }

// The claims have their own copy of that rule, so that a slip in the code's breaks a proof.
pub spec fn look_alike(a: Int, b: Int) -> Bool { -5 * 257 < a - b < 5 * 257 }

// Returns whether an ink's fitted tone can't be told from that of some other ink on the strip.
pub fn Response.is_flat(self, ink: u16) -> Bool {
  claim every i, pool in @pools {
    if pool.first_ink <= ink <= pool.last_ink {
      result
        == (pool.first_ink < pool.last_ink
          or any j, other in @pools { j != i and look_alike(other.tone(), pool.tone()) })
    }
  }

  at = @pools.partition_point(pool => pool.last_ink < ink)
  pool = @pools.get(at) else return false
  pool.first_ink < pool.last_ink
    or (@pools.get(at - 1) is some(darker) and is_alike(darker.tone(), pool.tone()))
    or (@pools.get(at + 1) is some(lighter) and is_alike(lighter.tone(), pool.tone()))
}

// Each point has more ink than the one before and is no darker.
pub spec fn is_rising(points: [Reading]) -> Bool {
  points.size >= 2 and every i in 0..points.size, j in i + 1..points.size {
    points[i].ink < points[j].ink and points[i].tone <= points[j].tone
  }
}

// Whether a tone can be told from both ends of the response, which keeps those ends apart.
pub spec fn Response.has_middle_tone(self) -> Bool {
  any pool in @pools {
    @pools[0].tone() + min_step <= pool.tone() <= @pools[@pools.size - 1].tone() - min_step
  }
}

// **Usable range.** It starts at a patch, with its fitted tone. That patch and all those with less
// ink look like the darkest tone, and no others do.
pub spec fn Response.starts_at(self, point: Reading) -> Bool {
  (any pool in @pools { pool.last_ink == point.ink and pool.tone() == point.tone })
    and every pool in @pools {
      look_alike(pool.tone(), @pools[0].tone()) == (pool.first_ink <= point.ink)
    }
}

// It ends at a patch too. That and all those with more ink look like the lightest, and no others.
pub spec fn Response.ends_at(self, point: Reading) -> Bool {
  (any pool in @pools { pool.first_ink == point.ink and pool.tone() == point.tone })
    and every pool in @pools {
      look_alike(pool.tone(), @pools[@pools.size - 1].tone()) == (pool.last_ink >= point.ink)
    }
}

// The points are the ends of the usable range, and each pool between them at its mean ink.
pub spec fn Response.is_traced_by(self, points: [Reading]) -> Bool {
  if points.size < 2 { return false }
  (darkest, lightest) = (points[0], points[points.size - 1])
  @starts_at(darkest)
    and @ends_at(lightest)
    and (every pool in @pools {
      if darkest.ink < pool.first_ink and pool.last_ink < lightest.ink {
        any point in points { pool.stands_at(point) }
      }
    })
    and every i in 1..points.size - 1 {
      any pool in @pools { pool.stands_at(points[i]) }
    }
}

spec fn Pool.stands_at(self, point: Reading) -> Bool {
  point.ink == @mean_ink() and point.tone == @tone()
}

// Returns the response over its usable range, which runs from the most ink that still looks like
// the darkest tone to the least that already looks like the lightest.
pub fn Response.usable_points(self) -> List<Reading> {
  proved require @has_middle_tone()
  claim never panics
  claim terminates
  claim is_rising(result), @is_traced_by(result)
  claim result[result.size - 2].tone < result[result.size - 1].tone

  darkest = @pools[0].tone()
  lightest = @pools[@pools.size - 1].tone()
  start = @pools.partition_point(pool => is_alike(pool.tone(), darkest)) - 1
  end = @pools.partition_point(pool => not is_alike(pool.tone(), lightest))

  List.filled_by(end - start + 1, i => {
    pool = @pools[start + i]

    // A pool between the ends stands at its mean ink. As a level stretch, it would make the ink
    // jump at one tone, and one stray patch would draw a contour across a smooth sky.
    ink = if i == 0 {
      pool.last_ink
    } else if start + i == end {
      pool.first_ink
    } else {
      pool.mean_ink()
    }

    Reading { ink, tone: pool.tone() }
  })
}

// The point is on the straight line from `a` to `b`, with its tone rounded down.
spec fn is_on_line(point: Reading, a: Reading, b: Reading) -> Bool {
  exact = a.tone * (b.ink - point.ink) + b.tone * (point.ink - a.ink)  // It's scaled by the run.
  point.tone * (b.ink - a.ink) <= exact < (point.tone + 1) * (b.ink - a.ink)
}

// **Ink limit.** The points below it are kept, and are followed by one on their line at the limit.
pub spec fn is_cut_at(cut: [Reading], points: [Reading], max_ink: Int) -> Bool {
  last = cut.size - 1
  1 <= last < points.size
    and (every i in 0..last { cut[i] == points[i] })
    and cut[last].ink == max_ink
    and points[last - 1].ink < max_ink <= points[last].ink
    and is_on_line(cut[last], points[last - 1], points[last])
}

// Returns the points up to an ink limit. If they pass it, they end at the limit instead, on the
// straight line between the points on either side.
pub fn points_up_to(points: [Reading], max_ink: u16) -> List<Reading> {
  proved require is_rising(points), points[0].ink < max_ink
  claim is_rising(result)
  claim if max_ink >= points[points.size - 1].ink {
    result == points
  } else {
    is_cut_at(result, points, max_ink)
  }

  at = points.partition_point(point => point.ink < max_ink)
  if at == points.size { return copy points }
  (below, above) = (points[at - 1], points[at])
  rise = Int(above.tone - below.tone) * (max_ink - below.ink) / (above.ink - below.ink)
  points[..at] + [Reading { ink: max_ink, tone: below.tone + u16(rise) }]
}
