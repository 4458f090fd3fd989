// Lemmas for the claims in theorems.stet.
//
// A list in a proof may be of any length, but one that's given to real code has at most
// `Size.max_items()`. So a lemma that passes one on requires that, and every real list meets it.

part of sunprint

proof fn order_changes_no_fit(a: [Reading], b: [Reading]) {
  require is_permutation(a, b), a.size <= Size.max_items()
  claim identical(Response.fit(unspoiled(a)), Response.fit(unspoiled(b)))
  claim has_few_spoiled(a) == has_few_spoiled(b)

  order_is_ignored(a, b)
  fit_ignores_order(unspoiled(a), unspoiled(b))

  // Both lists keep as many patches, so both lose as many.
  spoiled_are_the_rest(a)
  spoiled_are_the_rest(b)
}

proof fn every_patch_counts(scan: Scan, patches: [Patch], max_ink: u16) {
  require every a in patches, b in patches { not (max_ink <= a.ink < b.ink) }
  claim if is_readable(scan, patches) {
    counted(readings_of(scan, patches), max_ink) == readings_of(scan, patches)
  }
}

// The two lists differ only in readings that are ignored.
spec fn count_alike(a: [Reading], b: [Reading], max_ink: u16) -> Bool {
  strip = counted(a, max_ink)
  a.size == b.size
    and counted(b, max_ink) == strip
    and every i in 0..a.size { a[i] == b[i] or not (strip.has(a[i]) or strip.has(b[i])) }
}

proof fn same_patches_count(a: [Reading], b: [Reading], max_ink: u16) {
  require a.size == b.size, every i in 0..a.size { a[i].ink == b[i].ink }
  require every i in 0..a.size {
    if counts(a[i].ink, a, max_ink) { a[i] == b[i] }
  }

  claim count_alike(a, b, max_ink)

  filters_are_equal(
    a,
    b,
    each => counts(each.ink, a, max_ink),
    each => counts(each.ink, b, max_ink),
  )
}

proof fn filters_are_equal(
  a: [Reading],
  b: [Reading],
  f: fn(Reading) -> Bool,
  g: fn(Reading) -> Bool,
) {
  require a.size == b.size
  require every i in 0..a.size { f(a[i]) == g(b[i]) and (a[i] == b[i] or not f(a[i])) }
  claim a.filter(f) == b.filter(g)
  decreases a.size

  if a.size > 0 { filters_are_equal(a[..a.size - 1], b[..b.size - 1], f, g) }
}

proof fn range_ends_at_a_patch(calibration: Calibration, readings: [Reading]) {
  require readings.size <= Size.max_items(), calibrates(calibration, readings, no_limit)
  claim any reading in readings { reading.ink == calibration.lightest.ink }

  range_ends_at_a_reading(unspoiled(readings), calibration.lightest)
}

proof fn calibrations_agree(
  first: Calibration,
  second: Calibration,
  a: [Reading],
  b: [Reading],
  max_ink: u16,
) {
  require a.size <= Size.max_items(), count_alike(a, b, max_ink)
  require calibrates(first, a, max_ink), calibrates(second, b, max_ink)
  claim identical(first, second)

  reports_agree(first.findings, second.findings, a, b, max_ink)
}

proof fn refusals_agree(first: Refusal, second: Refusal, a: [Reading], b: [Reading], max_ink: u16) {
  require a.size <= Size.max_items(), count_alike(a, b, max_ink)
  require is_first_fault(first, a, max_ink), is_first_fault(second, b, max_ink)
  claim identical(first, second)

  if first is :too_few_tones(found) and second is :too_few_tones(other) {
    reports_agree(found, other, a, b, max_ink)
  }

  if first is :too_many_spoiled(found) and second is :too_many_spoiled(other) {
    reports_agree(found, other, a, b, max_ink)
  }
}

proof fn reports_agree(
  first: Findings,
  second: Findings,
  a: [Reading],
  b: [Reading],
  max_ink: u16,
) {
  require a.size <= Size.max_items(), count_alike(a, b, max_ink)
  require reports(first, a, max_ink), reports(second, b, max_ink)
  claim first == second

  lists_are_equal(first.flat_patches, second.flat_patches, a.size)
  lists_are_equal(first.spoiled_patches, second.spoiled_patches, a.size)
}

proof fn lists_are_equal(a: [Size], b: [Size], count: Size) {
  require lists_in_order(a, count), lists_in_order(b, count)
  require every index in 0..count { a.has(index) == b.has(index) }
  claim a == b
  decreases a.size

  if a.size > 0 {
    last = a[a.size - 1]

    // Each list's last index is in the other, so neither is the greater.
    prove b.has(last) and a.has(b[b.size - 1])
    prove b[b.size - 1] == last
    lists_are_equal(a[..a.size - 1], b[..b.size - 1], last)
  } else if b.size > 0 {
    prove a.has(b[0])
  }
}
