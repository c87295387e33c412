// A rectangle of a picture, as it is in the file.
import ./patch { Patch, Sheet, lanes }
import ./pgm { Depth }
import ./region { Region, nowhere }

// `bytes` may have room to spare after the samples.
pub data Rows { area: Region, depth: Depth, bytes: List<u8> }

pub fn Rows.new() -> Rows { Rows { area: nowhere, depth: :eight_bit, bytes: [] } }

// The sample for one of the world's cells.
pub spec fn Rows.sample_at(self, x: Int, y: Int) -> Int {
  claim 0 <= result <= 65535

  cell = @area.cell_at(x, y)
  match @depth {
    :eight_bit => Int(@bytes.get(cell) else 0) * 65535 / 255
    :sixteen_bit => Int(@bytes.get(2 * cell) else 0) * 256 + (@bytes.get(2 * cell + 1) else 0)
  }
}

// Stretches 8-bit samples to 16 bits, so that white is 65535 at either depth. A row that is cut
// short is filled out with its first sample, which leaves its range as it was.
pub simd fn Rows.decode(self, each: Patch, edit sheet: Sheet) {
  claim every y in 0..each.height {
    every x in 0..each.width { patch.at(sheet, x, y) == @sample_at(each.x + x, each.y + y) }
  }

  match @depth {
    :eight_bit => patch.each_run(each, @area, (number, y, start, count) => {
      run = @bytes[start..start + count]
      var row = [u16(run[0]) * 257; lanes]
      for k in 0..count { row[k] = u16(run[k]) * 257 }
      sheet[number][y] = row
    })
    :sixteen_bit => patch.each_run(each, @area, (number, y, start, count) => {
      run = @bytes[2 * start..2 * (start + count)]
      var row = [run.load_be16(0); lanes]
      for k in 0..count { row[k] = run.load_be16(2 * k) }
      sheet[number][y] = row
    })
  }
}
