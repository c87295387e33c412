// The plain version of the noise. It works out one cell from scratch, and shares no code with the
// SIMD version.
import ./noise { Pattern }

pub fn noise_at(pattern: Pattern, x: Int, y: Int) -> Int {
  var sum = 0
  for octave in 0..pattern.octaves {
    spacing = pattern.spacing / Int(2).pow(octave)
    strength = 65535 * Int(2).pow(pattern.octaves - 1 - octave) / (Int(2).pow(pattern.octaves) - 1)
    seed = hash(pattern.seed, octave, 0)
    across = x + seed % 65536 % spacing
    down = y + seed / 65536 % spacing
    lines = [0, 1].map(below => {
      corners = [0, 1].map(right => {
        hash(seed, across / spacing + right, down / spacing + below) / 65536 * strength / 65536
      })

      between(corners, across % spacing, spacing)
    })

    sum += between(lines, down % spacing, spacing)
  }

  sum
}

fn between(ends: [Int], step: Int, spacing: Int) -> Int {
  t = step * 65536 / spacing
  eased = (3 * 65536 * t * t - 2 * t * t * t) / (65536 * 65536)
  ends[0] * (65535 - eased) / 65536 + ends[1] * eased / 65536
}

fn hash(seed: Int, x: Int, y: Int) -> Int {
  first = times(x, 0x9e37_79b1) ^ ((seed + times(y, 0x85eb_ca77)) % (1 << 32))
  second = times(first ^ (first / 65536), 0x7feb_352d)
  times(second ^ (second / 32768), 0x846c_a68b)
}

fn times(a: Int, b: Int) -> Int { Int(i128(a) * b % (1 << 32)) }
