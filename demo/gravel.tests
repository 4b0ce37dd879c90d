test "a BMP has its header and then its rows, from the bottom" {
  bytes = bmp(Grid<Color>.filled_by(1, 2, (_, y) => Color { red: u8(y), green: 7, blue: 9 }))
  expect bytes.starts_with("BM") and bytes.le32(2) == 62 and bytes.le32(10) == 54
  expect bytes.le32(18) == 1 and bytes.le32(22) == 2
  expect bytes[54..] == [9, 7, 1, 255, 9, 7, 0, 255]
}
