fn first_samples(depth: Depth, take bytes: List<u8>) -> List<u16> {
  area = Region { x: 5, y: 9, width: 3, height: 1 }
  var sheet = [patch.blank_block; patch.block_count]
  Rows { area, depth, bytes }.decode(area, edit sheet)
  copy sheet[0][0][..3]
}

test "white is 65535 at either depth" {
  expect first_samples(:eight_bit, [0, 1, 255]) == [0, 257, 65535]
  expect first_samples(:sixteen_bit, [0, 1, 2, 0, 255, 255]) == [1, 512, 65535]
}
