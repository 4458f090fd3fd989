// Rules that compare one call of the library with another. Their lemmas are in
// proofs/theorems.stet.

part of sunprint

// **A high limit.** If no patch passes it, the strip gives just what it does with none. So it does
// if every patch counts, and the usable range doesn't pass the limit.
pub proof fn high_limit_changes_nothing(scan: Scan, patches: [Patch], max_ink: u16) {
  require every a in patches, b in patches { not (max_ink <= a.ink < b.ink) }
  claim if calibrate(scan, patches) returns whole {
    if whole.lightest.ink <= max_ink or patches.all(patch => patch.ink <= max_ink) {
      calibrate_up_to(scan, patches, max_ink) returns limited and identical(limited, whole)
    }
  }

  claim if calibrate(scan, patches) fails why {
    calibrate_up_to(scan, patches, max_ink) fails same and identical(same, why)
  }

  every_patch_counts(scan, patches, max_ink)
  if is_readable(scan, patches) {
    readings = readings_of(scan, patches)
    if calibrate(scan, patches) returns whole {
      range_ends_at_a_patch(whole, readings)
      prove if patches.all(patch => patch.ink <= max_ink) { whole.lightest.ink <= max_ink }
      if whole.lightest.ink <= max_ink {
        prove are_usable(readings, max_ink)
        if calibrate_up_to(scan, patches, max_ink) returns limited {
          calibrations_agree(whole, limited, readings, readings, max_ink)
        }
      }
    }

    if calibrate_up_to(scan, patches, max_ink) fails same {
      if calibrate(scan, patches) fails why {
        refusals_agree(why, same, readings, readings, max_ink)
      }
    }
  }
}

// **Smears.** If two scans differ only in the patches beyond the first ink that reaches the limit,
// they give the same curve, range and findings, or the same refusal.
pub proof fn smears_change_nothing(scan: Scan, smeared: Scan, patches: [Patch], max_ink: u16) {
  require is_readable(scan, patches), is_readable(smeared, patches)
  require every patch in patches {
    smeared.tone_of(patch) == scan.tone_of(patch)
      or any other in patches { max_ink <= other.ink < patch.ink }
  }

  claim if calibrate_up_to(scan, patches, max_ink) returns first {
    calibrate_up_to(smeared, patches, max_ink) returns second and identical(second, first)
  }

  claim if calibrate_up_to(scan, patches, max_ink) fails why {
    calibrate_up_to(smeared, patches, max_ink) fails same and identical(same, why)
  }

  (a, b) = (readings_of(scan, patches), readings_of(smeared, patches))
  same_patches_count(a, b, max_ink)
  if calibrate_up_to(scan, patches, max_ink) returns first {
    if calibrate_up_to(smeared, patches, max_ink) returns second {
      calibrations_agree(first, second, a, b, max_ink)
    }
  }

  if calibrate_up_to(scan, patches, max_ink) fails why {
    if calibrate_up_to(smeared, patches, max_ink) fails same {
      refusals_agree(why, same, a, b, max_ink)
    }
  }
}

// **Order.** It never changes whether a strip is accepted, or its curve, with any limit or none.
pub proof fn order_changes_no_curve(scan: Scan, patches: [Patch], shuffled: [Patch], max_ink: u16) {
  require is_permutation(patches, shuffled)
  claim is_usable(scan, shuffled, max_ink) == is_usable(scan, patches, max_ink)
  claim if calibrate(scan, patches) returns first {
    identical(calibrate(scan, shuffled).curve, first.curve)
  }

  claim if calibrate_up_to(scan, patches, max_ink) returns first {
    identical(calibrate_up_to(scan, shuffled, max_ink).curve, first.curve)
  }

  prove is_readable(scan, shuffled) == is_readable(scan, patches)

  if is_readable(scan, patches) {
    (a, b) = (readings_of(scan, patches), readings_of(scan, shuffled))
    order_changes_no_fit(a, b)
    order_changes_no_fit(counted(a, max_ink), counted(b, max_ink))
  }
}

// **The opposite corner.** If a chart gives a curve from one corner, it gives the same from the
// opposite one, whatever patches are listed before and after it.
pub proof fn opposite_corner_changes_no_curve(
  scan: Scan,
  chart: Chart,
  corners: [Corner; 4],
  before: [Patch],
  after: [Patch],
  max_ink: u16,
) {
  // The whole list has to be a real one, and a chart has at most 512 patches.
  require before.size + after.size + 512 <= Size.max_items()

  spec (a, b, c, d) = (corners[0], corners[1], corners[2], corners[3])
  claim if chart.patches([a, b, c, d]) returns found {
    if calibrate(scan, before + found + after) returns first {
      identical(calibrate(scan, before + chart.patches([c, d, a, b]) + after).curve, first.curve)
    }
  }

  claim if chart.patches([a, b, c, d]) returns found {
    if calibrate_up_to(scan, before + found + after, max_ink) returns first {
      identical(
        calibrate_up_to(scan, before + chart.patches([c, d, a, b]) + after, max_ink).curve,
        first.curve,
      )
    }
  }

  opposite_corner_reverses(chart, a, b, c, d)
  if chart.patches([a, b, c, d]) returns found {
    order_changes_no_curve(scan, before + found + after, before + found.reversed() + after, max_ink)
  }
}
