const six_pixels: List<u8> = [10, 10, 200, 10, 10, 200]

fn small_scan() -> Scan {
  Scan { width: 3, height: 2, stride: 3, pixels: :gray8(six_pixels) }
}

const corner = Patch { x: 2, y: 1, width: 1, height: 1, ink: 0 }

test "each patch is measured" {
  left = Patch { x: 0, y: 0, width: 2, height: 2, ink: 0 }
  expect measure(small_scan(), [corner, left]) == [200 * 257, 10 * 257]
}

test "a scan that lacks some of its pixels is refused" {
  huge = u32.max_value()
  (width, height, stride) = each((u32(3), u32(3), u32(3)), (3, 2, 4), (3, 2, 2), (huge, huge, huge))
  expect measure(Scan { ..small_scan(), width, height, stride }, [corner]) fails :bad_scan_size
}

test "a patch that's empty or outside the scan is named" {
  bad = each(
    Patch { ..corner, width: 0 },
    Patch { ..corner, height: 0 },
    Patch { ..corner, width: 2 },
    Patch { ..corner, height: 2 },
    Patch { ..corner, x: u32.max_value() },
    Patch { ..corner, y: u32.max_value() },
  )
  expect measure(small_scan(), [corner, bad, bad]) fails :bad_patch(1)
}
