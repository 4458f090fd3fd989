const six_pixels: List<u8> = [10, 10, 200, 10, 10, 200]

fn small_scan() -> Scan {
  Scan { width: 3, height: 2, stride: 3, pixels: :gray8(six_pixels) }
}

const corner = Patch { x: 2, y: 1, width: 1, height: 1, ink: 0 }

test "each patch is measured" {
  left = Patch { x: 0, y: 0, width: 2, height: 2, ink: 0 }
  expect measure(small_scan(), [corner, left]).map(reading => reading.tone) == [200 * 257, 10 * 257]
}

test "a scan that lacks some of its pixels is refused" {
  huge = u32.max_value()
  (width, height, stride) = each((u32(3), u32(3), u32(3)), (3, 2, 4), (3, 2, 2), (huge, huge, huge))
  expect measure(Scan { ..small_scan(), width, height, stride }, [corner]) fails :bad_scan_size
}

test "a patch that's empty or outside the scan is named" {
  bad = each(
    Patch { ..corner, width: 0 },
    Patch { ..corner, height: 0 },
    Patch { ..corner, width: 2 },
    Patch { ..corner, height: 2 },
    Patch { ..corner, x: u32.max_value() },
    Patch { ..corner, y: u32.max_value() },
  )
  expect measure(small_scan(), [corner, bad, bad]) fails :bad_patch(1)
}

// A scan with one pixel for each patch.
fn scan_of(tones: [u8]) -> Scan {
  Scan { width: u32(tones.size), height: 1, stride: u32(tones.size), pixels: :gray8(tones) }
}

// Patches for `scan_of`, at inks 0, 1000, 2000 and so on.
fn row_of_patches(count: Size) -> List<Patch> {
  List.filled_by(count, i => Patch { x: u32(i), y: 0, width: 1, height: 1, ink: u16(i * 1000) })
}

fn calibrate_tones(tones: [u8]) -> Calibration {
  calibrate(scan_of(tones), row_of_patches(tones.size))
}

fn flat_if_refused(tones: [u8]) -> (Size, List<Size>)? {
  _ = calibrate_tones(tones) catch :too_few_tones(found) {
    return (found.tones, found.flat_patches)
  }

  none
}

test "a usable strip gives its range and its flat patches" {
  result = calibrate_tones([40, 41, 70, 120, 110, 180, 230, 230])
  expect result.darkest == Reading { ink: 1000, tone: 41 * 257 }
  expect result.lightest == Reading { ink: 6000, tone: 230 * 257 }
  expect result.findings == Findings { tones: 5, flat_patches: [0, 1, 3, 4, 6, 7] }
}

test flat_if_refused {
  [40, 45, 50, 55, 60]        => none
  [40, 45, 50, 55, 59]        => some((4, [3, 4]))
  [40, 40, 40, 130, 230, 230] => some((3, [0, 1, 2, 4, 5]))
  [230, 180, 130, 80, 40]     => some((1, [0, 1, 2, 3, 4]))  // The strip is upside down.
  [40, 130, 230]              => some((3, []))
  []                          => some((0, []))
}

test "flat patches are named by their places in the caller's array" {
  patches = row_of_patches(4).reversed()
  expect calibrate(scan_of([40, 40, 130, 230]), patches) fails :too_few_tones(Findings {
    tones: 3,
    flat_patches: [2, 3],
  })
}
