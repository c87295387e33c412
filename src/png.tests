import ./plain_png

// With 28 pixels a row, 771 rows fill one stored block exactly.
test "a picture's pieces make the same file as the plain version does" {
  (width, height) = each((1, 1), (28, 770), (28, 771), (28, 772), (2048, 23))
  pixels = List.filled_by(3 * width * height, at => u8(at * 7 % 256))
  var encoder = Encoder(width, height), file = List<u8>()
  for row in pixels.chunks(3 * width) {
    encoder.add_row(row)
    file.append(encoder.take_output())
  }

  expect file == plain_png.encode(width, height, pixels)
}
