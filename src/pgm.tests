fn header_of(file: [u8]) -> Header { read_header(file, file.size) }

test "a header may have comments, and its samples may look like spaces" {
  expect header_of("P5 2 1 255\n\n ")
    == Header { width: 2, height: 1, depth: :eight_bit, start: 11 }
  expect header_of("P5\n# by hand\n1 # wide\r\n2\n65535\nabcd")
    == Header { width: 1, height: 2, depth: :sixteen_bit, start: 31 }
}

test "a picture that's damaged or of another kind is refused" {
  expect header_of("P2 1 1 255\n0") fails :not_pgm
  expect header_of(
    each("P5", "P5 0 1 255\n", "P5 1 1 255", "P5 1 -1 255\na", "P5 1 1 255xa")
  ) fails :bad_header
  expect header_of("P5 99999999999999999999 1 255\na") fails :bad_header
  expect header_of("P5 1 1 1023\nab") fails :bad_depth
  expect header_of(each("P5 2 1 255\na", "P5 2 1 255\nabc")) fails :wrong_size
  expect header_of("P5 4294967295 4294967295 65535\nab") fails :wrong_size
}
