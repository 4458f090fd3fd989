// Lemmas for the claims in response.stet.
//
// A list in a proof may be of any length, but one that's given to real code has at most
// `Size.max_items()`. So a lemma that passes one on requires that, and every real list meets it.

part of response

// A pool that's joined to the next has a lighter mean, or a repeat of its ink that's no lighter.
proof fn means_are_out_of_order(pool: Pool, next: Pool) {
  require pool.tone() > next.tone() or pool.is_repeated_by(next)
  claim pool.tone_sum * next.patches > next.tone_sum * pool.patches
    or (pool.tone_sum * next.patches == next.tone_sum * pool.patches
      and pool.last_ink == next.first_ink)

  if pool.is_repeated_by(next) {
    prove pool.members[pool.patches - 1].tone * pool.patches <= pool.tone_sum
  } else {
    scaling_keeps_order(pool.tone() * pool.patches, pool.tone_sum, next.patches)
  }
}

// `a` and `b` are the totals of `m` and `n` tones.
proof fn mean_is_between(a: Int, m: Int, b: Int, n: Int) {
  require 0 <= a, 0 < m, 0 <= b, 0 < n
  claim min(a / m, b / n) <= (a + b) / (m + n) <= max(a / m, b / n)
}

proof fn join_is_out_of_order(a: [Reading], b: [Reading]) {
  require a.size > 0, b.size > 0, is_out_of_order(a), is_out_of_order(b)
  require tone_total(a) * b.size > tone_total(b) * a.size
    or (tone_total(a) * b.size == tone_total(b) * a.size and a[a.size - 1].ink == b[0].ink)
  claim is_out_of_order(a + b)

  both = a + b
  prove every cut in 1..both.size {
    excess = tone_total(both[..cut]) * both.size - tone_total(both) * cut
    excess > 0 or (excess == 0 and both[cut - 1].ink == both[cut].ink)
  } by {
    if cut > a.size {
      prove tone_total(both[..cut]) == tone_total(a) + tone_total(b[..cut - a.size])
      cut_in_second(
        tone_total(a),
        a.size,
        tone_total(b),
        b.size,
        tone_total(b[..cut - a.size]),
        cut - a.size,
      )
    }
  }
}

// `a` and `b` are the totals of `m` and `n` tones, and `part` is the total of the first `cut` of
// b's.
proof fn cut_in_second(a: Int, m: Int, b: Int, n: Int, part: Int, cut: Int) {
  require 0 < cut < n, 0 < m, a * n >= b * m, part * n >= b * cut
  claim (a + part) * (m + n) >= (a + b) * (m + cut)
  claim if part * n > b * cut { (a + part) * (m + n) > (a + b) * (m + cut) }

  scaling_keeps_order(b * m, a * n, n - cut)
}

proof fn clean_strip_is_kept(response: Response, readings: [Reading]) {
  require is_clean(readings), is_permutation(members_of(response.pools), readings)
  claim response.keeps(readings)

  pools_hold_the_members(response.pools)
  prove every pool in response.pools {
    every member in pool.members { pool.is_just(member) }
  } by {
    clean_pool_is_one_reading(pool)
  }
}

proof fn pools_hold_the_members(pools: [Pool]) {
  claim every pool in pools, member in pool.members { members_of(pools).has(member) }
  claim every member in members_of(pools) {
    any pool in pools { pool.members.has(member) }
  }
}

// No part of a clean pool can be lighter than what follows it, so all of its members are the same.
proof fn clean_pool_is_one_reading(pool: Pool) {
  require is_clean(pool.members)
  claim every member in pool.members { pool.is_just(member) }

  members = pool.members
  first = members[0]

  // The first member is the darkest, and yet a cut after it shows that it's no darker than the
  // mean.
  prove tone_total(members) <= first.tone * members.size
  prove every i in 0..members.size { members[i].tone == first.tone } by {
    sum_bounds(members.without(i), reading => reading.tone, first.tone, 65535)
  }

  prove tone_total(members) == first.tone * members.size
  prove every cut in 1..members.size { members[cut - 1].ink == members[cut].ink } by {
    sum_bounds(members[..cut], reading => reading.tone, first.tone, first.tone)
  }

  prove every i in 0..members.size { members[i].ink == first.ink }
}

// A clean strip's usable points are its own readings, from one end of the range to the other.
pub proof fn clean_strip_is_traced(response: Response, readings: [Reading], points: [Reading]) {
  require response.keeps(readings), response.is_traced_by(points)
  claim every point in points { readings.has(point) }
  claim every reading in readings {
    if points[0].ink <= reading.ink <= points[points.size - 1].ink { points.has(reading) }
  }

  claim every reading in readings {
    (reading.ink <= points[0].ink)
      == every other in readings { reading.tone - other.tone < 5 * 257 }
  }

  claim every reading in readings {
    (reading.ink >= points[points.size - 1].ink)
      == every other in readings { other.tone - reading.tone < 5 * 257 }
  }
}

pub proof fn range_ends_at_a_reading(readings: [Reading], point: Reading) {
  require readings.size <= Size.max_items(), Response.fit(readings).ends_at(point)
  claim any reading in readings { reading.ink == point.ink }

  pools_hold_the_members(Response.fit(readings).pools)
}

// A middle tone comes from a pool before the last. If only the strip's last ink can reach the
// limit, that pool is below it, so the limit never leaves a range of just one tone.
pub proof fn limit_leaves_two_tones(readings: [Reading], points: [Reading], max_ink: u16) {
  require readings.size <= Size.max_items()
  require Response.fit(readings).has_middle_tone(), Response.fit(readings).is_traced_by(points)
  require every a in readings, b in readings { not (max_ink <= a.ink < b.ink) }
  claim any point in points { point.ink < max_ink and points[0].tone < point.tone }

  pools = Response.fit(readings).pools
  pools_hold_the_members(pools)
  last = pools[pools.size - 1]
  prove readings.has(last.members[0])
  prove every i in 0..pools.size - 1 { pools[i].last_ink < max_ink } by {
    prove readings.has(pools[i].members[pools[i].patches - 1])
  }
}
