// Binary PGM, the grayscale picture format that grids and strokes come in.
must only panic explicitly

// The weights file keeps a world's width and height in 32 bits.
pub type Length = Int where 1 <= it <= u32.max_value()

pub table Depth | bytes: Size {
  eight_bit     | 1
  sixteen_bit   | 2
}

// The samples begin at `start`, and go row by row. Those of 16 bits are big-endian.
pub data Header { width: Length, height: Length, depth: Depth, start: Size }

pub table Problem | message: Str {
  not_pgm         | "it isn't a binary PGM picture, which starts with P5"
  bad_header      | "its header is damaged"
  bad_depth       | "its maximum value has to be 255 or 65535"
  wrong_size      | "it doesn't have as many samples as its header says"
}

const digits = ascii_set("0123456789")
const line_ends = ascii_set("\r\n")

// `opening` is the first part of a file of `file_size` bytes.
pub fn read_header(opening: [u8], file_size: Size) -> Header {
  // The file has exactly the samples that the header promises.
  claim if succeeds {
    result.start + result.width * result.height * result.depth.bytes == file_size
  }

  after_magic = opening.strip_prefix("P5") else fail Problem.not_pgm
  (width, after_width) = read_number(after_magic) else fail Problem.bad_header
  (height, after_height) = read_number(after_width) else fail Problem.bad_header
  (maximum, rest) = read_number(after_height) else fail Problem.bad_header
  if not (rest.first() is some(byte) and byte.is_space()) { fail Problem.bad_header }
  depth: Depth = match maximum {
    255 => :eight_bit
    65535 => :sixteen_bit
    else => fail Problem.bad_depth
  }

  start = opening.size - rest.size + 1
  if start + i128(width) * height * depth.bytes != file_size { fail Problem.wrong_size }
  Header { width, height, depth, start }
}

// Passes over spaces and comments, and returns the number that follows and the bytes after it.
fn read_number(bytes: [u8]) -> (Length, [u8])? {
  claim if result is some((_, after)) { after.size <= bytes.size }

  var rest = bytes.trim_start()
  while rest.strip_prefix("#") is some(comment) {
    rest = comment[comment.find_in_or_end(line_ends)..].trim_start()
  }

  end = rest.skip(0, digits)
  (try Length.of(try rest[..end].parse_digits(10)), rest[end..])
}
