// What a noise is at one cell, in whole numbers. The SIMD code is proved to give these values.
import ./noise { Pattern, Spacing, hash }

pub spec fn value_at(pattern: Pattern, x: Int, y: Int) -> Int {
  range_list(0, pattern.octaves).sum(number => wave_of(pattern, number).at(x, y))
}

// One octave. Its lattice has a corner every `spacing` cells.
pub spec data Wave { seed: u32, spacing: Spacing, strength: Int }

pub spec fn wave_of(pattern: Pattern, number: Int) -> Wave {
  require 0 <= number < pattern.octaves

  Wave {
    seed: hash(pattern.seed, u32(number), 0),
    spacing: pattern.spacing >> number,
    strength: (65535 << (pattern.octaves - 1 - number)) / ((1 << pattern.octaves) - 1),
  }
}

pub spec fn Wave.at(self, x: Int, y: Int) -> Int {
  down = y + Int(@seed >> 16) % @spacing
  between(@on_line(x, down / @spacing), @on_line(x, down / @spacing + 1), eased(down, @spacing))
}

// Its value on one of the lattice's horizontal lines.
pub spec fn Wave.on_line(self, x: Int, line: Int) -> Int {
  across = x + Int(@seed & 0xffff) % @spacing
  between(
    corner(@seed, across / @spacing, line) * @strength / 65536,
    corner(@seed, across / @spacing + 1, line) * @strength / 65536,
    eased(across, @spacing),
  )
}

pub spec fn corner(seed: u32, column: Int, line: Int) -> Int {
  Int(hash(seed, u32.wrap(column), u32.wrap(line)) >> 16)
}

// How far a place is from the corner before it to the one after, along the curve 3t² - 2t³.
pub spec fn eased(place: Int, spacing: Spacing) -> Int {
  t = place % spacing * 65536 / spacing
  (t * t * (3 * 65536 - 2 * t)) >> 32
}

pub spec fn between(from: Int, to: Int, easing: Int) -> Int {
  from * (65535 - easing) / 65536 + to * easing / 65536
}
