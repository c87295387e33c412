const no_shift: u16 = 32768

fn covers(edge: Edge, samples: [u16]) -> List<u8> {
  samples.map(sample => edge.cover_at(sample, no_shift))
}

test "a hard edge counts its threshold as above" {
  expect covers(Edge(:above, 100), [0, 99, 100, 65535]) == [0, 0, 255, 255]
  expect covers(Edge(:below, 100), [0, 99, 100, 65535]) == [255, 255, 0, 0]
}

test "a fade is centered on its threshold" {
  expect covers(Edge(:above, 1000, 200), [900, 950, 1000, 1050, 1100]) == [0, 40, 128, 215, 255]
  expect covers(Edge(:below, 1000, 200), [900, 950, 1000, 1050, 1100]) == [255, 215, 127, 40, 0]
}

test "a narrow fade can begin and end between samples" {
  expect covers(Edge.narrow(:above, 640, 1408, 0), [2, 3, 4, 5, 6]) == [0, 18, 128, 236, 255]
  expect covers(Edge.narrow(:below, -128, 128, 0), [0, 1]) == [127, 0]
}

test "noise moves a sample by as much as the wobble" {
  edge = Edge(:above, 1000, wobble: 300)
  expect edge.cover_at(1299, 0) == 0 and edge.cover_at(1300, 0) == 255
  expect edge.cover_at(700, 65535) == 0 and edge.cover_at(701, 65535) == 255
}

test "a threshold far outside the samples' range covers all or nothing" {
  expect Edge(:above, Int.max_value(), 65535, 65535).cover_at(65535, 65535) == 0
  expect Edge(:above, Int.min_value(), 65535, 65535).cover_at(0, 0) == 255
  far = i128(Int.max_value())
  expect Edge.narrow(:above, far, far + 65535, 65535).cover_at(65535, 65535) == 0
  expect Edge.narrow(:above, -far, 65535 - far, 65535).cover_at(0, 0) == 255
}

test "the cover is within 2 of the real curve" (threshold: u16, fade: Width, along: u8) {
  edge = Edge(:above, threshold, fade)
  :whole(start, _) = edge.fade else panic("it's in whole samples")
  sample = u16.of(Int(start) + Int(fade) * along / 255) else return
  t = F64(Int(sample) - start) / F64(fade)
  expect (F64(edge.cover_at(sample, no_shift)) - 255.0 * t * t * (3.0 - 2.0 * t)).abs() <= 2.0
}

test "a block's extremes speak for all its cells" (edge: Edge, a: u16, b: u16, c: u16, d: u16) {
  cover = edge.cover_at(each(a, b), each(c, d))
  rise = if edge.side is :above { cover } else { 255 - cover }
  if edge.is_before(max(a, b), max(c, d)) { expect rise == 0 }
  if edge.is_past(min(a, b), min(c, d)) { expect rise == 255 }
}
