// Writes an RGB picture as a PNG a row at a time, without compressing it.
import crc

const signature: [u8; 8] = [0x89, 'P', 'N', 'G', '\r', '\n', 0x1a, '\n']
const max_block_size = 65535

// The rows go in one IDAT chunk, as a zlib stream of stored blocks. `crc` is that chunk's so far,
// and `output` is what hasn't been taken yet.
pub type Encoder {
  row_size: Size,
  left_in_stream: Size,
  left_in_block: Size = 0,
  adler: Adler = Adler {},
  crc: u32 = 0,
  output: List<u8>,
}

pub fn Encoder.new(width: Size, height: Size) -> Encoder {
  require width > 0, height > 0

  size = (1 + 3 * width) * height
  var encoder = Encoder { row_size: 3 * width, left_in_stream: size, output: copy signature[..] }
  rgb_of_8_bits: [u8; 5] = [8, 2, 0, 0, 0]
  encoder.start_chunk("IHDR", 13)
  encoder.put(concat([u32(width).be_bytes(), u32(height).be_bytes(), rgb_of_8_bits]))
  encoder.end_chunk()
  encoder.start_chunk("IDAT", 2 + 5 * size.ceil_div(max_block_size) + size + 4)
  encoder.put([0x78, 0x01])
  encoder
}

// `pixels` has a red, a green and a blue byte for each pixel. The last row ends the file.
pub fn Encoder.add_row(edit self, pixels: [u8]) {
  require pixels.size == @row_size, pixels.size < @left_in_stream

  @store([0])  // The row has no filter.
  @store(pixels)
  if @left_in_stream > 0 { return }
  @put(@adler.value().be_bytes())
  @end_chunk()
  @start_chunk("IEND", 0)
  @end_chunk()
}

// Returns the next part of the file.
pub fn Encoder.take_output(edit self) -> List<u8> { @output.take() }

fn Encoder.start_chunk(edit self, kind: Str, size: Size) {
  @output.put_be32(u32(size))
  @crc = 0
  @put(kind)
}

fn Encoder.put(edit self, bytes: [u8]) {
  @output.extend(bytes)
  @crc = crc.crc32(@crc, bytes)
}

fn Encoder.end_chunk(edit self) { @output.put_be32(@crc) }

fn Encoder.store(edit self, bytes: [u8]) {
  @adler.add(bytes)
  var rest = bytes
  while not rest.is_empty() {
    if @left_in_block == 0 {
      size = u16(min(@left_in_stream, max_block_size))
      @put([if size == @left_in_stream { 1 } else { 0 }])
      @put(size.le_bytes())
      @put((~size).le_bytes())
      @left_in_block = size
    }

    piece = rest.first_items(@left_in_block)
    @put(piece)
    @left_in_block -= piece.size
    @left_in_stream -= piece.size
    rest = rest[piece.size..]
  }
}

// The checksum that ends a zlib stream.
type Adler { low: u16 = 1, high: u16 = 0 }

fn Adler.add(edit self, bytes: [u8]) {
  for piece in bytes.chunks(4096) {
    var low = Int(@low), high = Int(@high)
    for byte in piece {
      low += byte
      high += low
    }

    (@low, @high) = (u16(low % 65521), u16(high % 65521))
  }
}

fn Adler.value(self) -> u32 { u32(@high) * 65536 + @low }
