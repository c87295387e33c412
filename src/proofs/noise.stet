// The terms and lemmas that show that the SIMD noise gives noise_model.stet's values.
part of noise

spec fn Octave.wave(self) -> Wave {
  Wave { seed: @lattice.seed, spacing: @lattice.spacing, strength: @strength }
}

// Its lines are those that the patch touches.
spec fn Octave.is_traced(self, patch: Patch, width: Int) -> Bool {
  down = patch.y + @lattice.shift_y
  @step_y == down % @lattice.spacing
    and every line in 0..min((@step_y + patch.height - 1) / @lattice.spacing + 2, max_lines) {
      every x in 0..min(width, patch.width) {
        @lines[2 * line + x / lanes][x % lanes]
          == @wave().on_line(patch.x + x, down / @lattice.spacing + line)
      }
    }
}

// Going on from a place is like going on from its step past the last corner.
proof fn steps_add(place: Int, more: Int, spacing: Spacing) {
  require place >= 0, more >= 0
  claim (place + more) / spacing == place / spacing + (place % spacing + more) / spacing
  claim (place + more) / spacing >= place / spacing
  claim (place + more) % spacing == (place % spacing + more) % spacing
  claim eased(place + more, spacing) == eased(place % spacing + more, spacing)
}

spec fn is_hashed(values: Corners, count: Int, seed: u32, left: Int, line: Int) -> Bool {
  every column in 0..min(count, values.size) { values[column] == corner(seed, left + column, line) }
}

// What its lines give to a lane of one half of the patch's row `y`.
spec fn Octave.at(self, half: Int, y: Int, k: Int) -> Int {
  opaque

  line = 2 * ((@step_y + y) / @lattice.spacing) + half
  between(@lane(line, k), @lane(line + 2, k), eased(@step_y + y, @lattice.spacing))
}

spec fn Octave.lane(self, line: Int, k: Int) -> Int {
  if 0 <= line < @lines.size and 0 <= k < lanes { Int(@lines[line][k]) } else { 0 }
}

spec fn is_at_most(block: Block, highest: Int) -> Bool {
  every y in 0..block_height {
    every k in 0..lanes { block[y][k] <= highest }
  }
}

spec fn is_sum(block: Block, octaves: [Octave], half: Int, level: Int) -> Bool {
  every y in 0..block_height {
    every k in 0..lanes {
      block[y][k] == octaves.sum(octave => octave.at(half, level * block_height + y, k))
    }
  }
}

// The octave has been added to the first `rows` of the block.
spec fn is_added(
  was: Block,
  block: Block,
  rows: Int,
  octave: Octave,
  half: Int,
  level: Int,
) -> Bool {
  every y in 0..block_height {
    every k in 0..lanes {
      block[y][k]
        == was[y][k] + if y < rows { octave.at(half, level * block_height + y, k) } else { 0 }
    }
  }
}

proof fn lines_give_wave(octave: Octave, patch: Patch, x: Int, y: Int) {
  require octave.is_traced(patch, side), 0 <= x < patch.width, 0 <= y < patch.height
  claim octave.at(x / lanes, y, x % lanes) == octave.wave().at(patch.x + x, patch.y + y)

  steps_add(patch.y + octave.lattice.shift_y, y, octave.lattice.spacing)
  steps_add(octave.step_y + y, patch.height - 1 - y, octave.lattice.spacing)
  prove (octave.step_y + y) / octave.lattice.spacing <= y
}

proof fn lines_give_noise(noise: Noise, patch: Patch, x: Int, y: Int) {
  require 0 <= x < patch.width, 0 <= y < patch.height
  require every octave in noise.octaves { octave.is_traced(patch, side) }
  claim noise.octaves.sum(octave => octave.at(x / lanes, y, x % lanes))
    == noise_model.value_at(noise.pattern, patch.x + x, patch.y + y)

  prove every number, octave in noise.octaves {
    octave.at(x / lanes, y, x % lanes)
      == wave_of(noise.pattern, number).at(patch.x + x, patch.y + y)
  } by {
    lines_give_wave(octave, patch, x, y)
  }
}
