// The plain version of the PNG encoder, which has the whole picture at once.
import crc

const signature: [u8; 8] = [0x89, 'P', 'N', 'G', '\r', '\n', 0x1a, '\n']

// `pixels` has a red, a green and a blue byte for each pixel, row by row.
pub fn encode(width: Size, height: Size, pixels: [u8]) -> List<u8> {
  require width > 0, height > 0, pixels.size == 3 * width * height

  var rows = List<u8>()
  for row in pixels.chunks(3 * width) {
    rows.push(0)  // The row has no filter.
    rows.extend(row)
  }

  var file = copy signature[..]
  rgb_of_8_bits: [u8; 5] = [8, 2, 0, 0, 0]
  add_chunk(edit file, "IHDR", concat([
    u32(width).be_bytes(),
    u32(height).be_bytes(),
    rgb_of_8_bits,
  ]))
  add_chunk(edit file, "IDAT", zlib_stored(rows))
  add_chunk(edit file, "IEND", [])
  file
}

fn add_chunk(edit file: List<u8>, kind: Str, contents: [u8]) {
  file.put_be32(u32(contents.size))
  file.extend(kind)
  file.extend(contents)
  file.put_be32(crc.crc32(crc.crc32(0, kind), contents))
}

fn zlib_stored(bytes: [u8]) -> List<u8> {
  var stream: List<u8> = [0x78, 0x01]
  for start in 0..bytes.size by 65535 {
    block = bytes[start..].first_items(65535)
    stream.push(if start + block.size == bytes.size { 1 } else { 0 })
    stream.put_le16(u16(block.size))
    stream.put_le16(~u16(block.size))
    stream.extend(block)
  }

  stream.put_be32(adler32(bytes))
  stream
}

fn adler32(bytes: [u8]) -> u32 {
  var low = 1, high = 0
  for piece in bytes.chunks(4096) {
    for byte in piece {
      low += byte
      high += low
    }

    (low, high) = (low % 65521, high % 65521)
  }

  u32(high * 65536 + low)
}

expect adler32("Wikipedia") == 0x11e6_0398

test "a long stream is split into blocks, and only the last is marked as final" {
  stream = zlib_stored(List.filled(65537, u8(7)))
  expect stream[2..7] == [0, 0xff, 0xff, 0, 0]
  expect stream[65542..65549] == [1, 2, 0, 0xfd, 0xff, 7, 7]
}
