test median {
  [7]               => 7
  [9, 1, 5]         => 5
  [4, 3, 2, 1]      => 2
  [0, 0, 65535]     => 0
  [0, 65535, 65535] => 65535
}

test "the median is the middle of the sorted tones" (first: u16, rest: List<u16>) {
  tones = [first] + rest
  expect median(tones) == tones.sorted()[rest.size / 2]
}

test "light and dark streaks are ignored" {
  pixels: List<u8> = [
    90, 255, 90, 0, 90,
    90, 255, 90, 0, 90,
    90, 90, 255, 90, 0,
  ]
  scan = Scan { width: 5, height: 3, stride: 5, pixels: :gray8(pixels) }
  expect scan.tone_of(Patch { x: 0, y: 0, width: 5, height: 3, ink: 0 }) == 90 * 257
}

test "a patch has just its own pixels, in a scan with padded rows" {
  // Each pixel's tens are its row, and its units are its column.
  narrow = List.filled_by(34, i => u8(i))
  wide = List.filled_by(34, i => u16(i) * 257)
  pixels = if each(true, false) { Pixels.gray8(narrow) } else { Pixels.gray16(wide) }
  scan = Scan { width: 4, height: 4, stride: 10, pixels }
  expect scan.has_all_its_rows()

  inside = scan.pixels_in(Patch { x: 1, y: 2, width: 3, height: 2, ink: 0 })
  expect inside == [21, 22, 23, 31, 32, 33].map(n => u16(n * 257))
}
