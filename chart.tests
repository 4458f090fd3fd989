test "the smallest chart has five inks, in a frame with a mark above its first cell" {
  pixels: List<u8> = [
    0, 0, 255, 255, 0,
    255, 0, 64, 127, 255,
    255, 191, 255, 191, 255,
    255, 127, 64, 0, 255,
    0, 255, 255, 255, 0,
  ]
  expect Chart { columns: 3, rows: 3 }.draw(1) == ChartPicture { width: 5, height: 5, pixels }
}

test "a cell is a square of the given side" {
  chart = Chart { columns: 6, rows: 7 }
  (picture, small) = (chart.draw(10), chart.draw(1))
  expect picture.width == 80 and picture.height == 90 and picture.pixels.size == 80 * 90
  expect [10, 20, 30, 40].map(x => 255 - picture.pixels[10 * 80 + x]) == [255, 242, 230, 217]
  for i, pixel in picture.pixels { expect pixel == small.pixels[i / 800 * 8 + i % 80 / 10] }
}

test "the largest chart has each level twice" {
  inks = List.filled_by(512, cell => Chart { columns: 32, rows: 16 }.ink_of(cell))
  expect inks.sorted() == List.filled_by(512, i => u8(i / 2))
}

test "in every chart, the inks fall from each end to clear film in the middle" {
  for columns in u32(1)..=32 {
    for rows in u32(1)..=32 {
      if not (9 <= columns * rows <= 512) { continue }
      inks = List.filled_by(columns * rows, cell => Chart { columns, rows }.ink_of(cell))
      expect inks == inks.reversed() and inks[0] == 255 and inks[inks.size / 2] == 0
      for cell in 1..(inks.size + 1) / 2 { expect inks[cell] < inks[cell - 1] }
    }
  }
}

test "columns and rows outside the limits are refused, before the side is" {
  huge = u32.max_value()
  (columns, rows) = each((u32(2), u32(4)), (33, 1), (1, 33), (27, 19), (0, 9), (huge, huge))
  expect Chart { columns, rows }.draw(each(0, 1)) fails :bad_grid
}

test "a side has 1 to 1000 pixels" {
  chart = Chart { columns: 1, rows: 9 }
  expect chart.draw(each(0, 1001, u32.max_value())) fails :bad_side
  expect chart.draw(1000).pixels.size == 3000 * 11_000
}
