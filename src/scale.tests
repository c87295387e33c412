// Most of these go through the parser, so that they start from what an artist writes.
import random
import ./rule_file

const opening = """
  grid height -100 2400
  noise drifts size 48 octaves 3
  material snow #f0f4ff
  base snow

  """

fn edge_of(lines: Str) -> Edge { rule_file.parse(opening + lines).rules[0].conditions[0].edge }

test "a threshold is exact, even far outside the range" {
  scale = Scale { low: 0, high: 255 }
  expect scale.first_sample_from(10) == 2570 and scale.first_sample_from(10.000001) == 2571
  expect scale.first_sample_from(-0.000001) == 0 and scale.first_sample_from(-1) == -257
  tiny = "grid g 0 0.000001\nrule r paints snow\nwhere g above 9000000000000"
  expect edge_of(tiny).is_before(65535, 65535)
}

type Meters = Int where 0 <= it <= 2500

// This uses the artist's units throughout. Rounding to samples may move an edge by three of them.
test "a condition's cover follows the numbers that the artist wrote" (
  threshold: Meters,
  fade: Meters,
  wobble: Meters,
  noise: u16,
) {
  side = each("above", "below")
  line = "where height {side} {threshold} fade {fade} wobble {wobble} by drifts"
  edge = edge_of("rule r paints snow\n{line}")
  per_sample = 2500.0 / 65535.0
  for sample in 0..=65535 by 257 {
    moved = -100.0 + F64(sample) * per_sample + F64(wobble) * (F64(noise) / 32768.0 - 1.0)
    cover = F64(edge.cover_at(u16(sample), noise))
    rise = if side == "above" { cover } else { 255.0 - cover }
    expect real_rise(moved - 3.0 * per_sample, threshold, fade) - 2.0 <= rise
    expect rise <= real_rise(moved + 3.0 * per_sample, threshold, fade) + 2.0
  }
}

fn real_rise(height: F64, threshold: Meters, fade: Meters) -> F64 {
  if fade == 0 {
    return if height >= F64(threshold) { 255.0 } else { 0.0 }
  }

  t = ((height - F64(threshold)) / F64(fade) + 0.5).clamp(0.0, 1.0)
  255.0 * t * t * (3.0 - 2.0 * t)
}

// A condition as it's written, in millionths. A sample is 1/65,535 of the grid's range.
data Written { black: Int, range: Int, threshold: Int, fade: Int }

fn Written.edge(self, side: Side, more: Str = "") -> Edge {
  grid = "grid g {Number.units(@black)} {Number.units(@black + @range)}"
  line = "where g {side.name} {Number.units(@threshold)} fade {Number.units(@fade)} {more}"
  edge_of("{grid}\nrule r paints snow\n{line}")
}

// Its fade is of one sample or more. That's often just one, or close to 256, and it often lies
// across an end of the range.
fn any_fade(edit rng: random.Rng) -> Written {
  range = [65_535_000_000, 16_094_000_000, 51_000_000, 1 + rng.below(1 << 46)][rng.below(4)]
  samples = [1, 1, 2, 3, 255, 256, 1 + rng.below(300), 1 + rng.below(65534)][rng.below(8)]
  per_sample = range.ceil_div(65535)
  fade =
    (samples * range).ceil_div(65535) + [0, per_sample - 1, rng.below(per_sample)][rng.below(3)]
  middle = [0, range, rng.below(65536) * range / 65535][rng.below(3)]
  offset = [0, fade / 2, -(fade / 2), rng.below(2 * fade) - fade][rng.below(4)]
  black = [0, -rng.below(1 << 40)][rng.below(2)]
  Written { black, range, threshold: black + middle + offset, fade: min(fade, range) }
}

fn Written.sample_near(self, value: Int) -> Int { Int(i128(value - @black) * 65535 / @range) }

// The samples around each end of the fade, and up to 300 from within it.
fn Written.samples(self) -> List<Int> {
  (first, last) = (@sample_near(@threshold - @fade / 2), @sample_near(@threshold + @fade / 2))
  var samples = [0, 65535].list()
  for near in -3..=3 { samples.extend([first + near, last + near]) }
  for sample in first..last by (last - first) / 300 + 1 { samples.push(sample) }
  samples.filter(sample => 0 <= sample <= 65535)
}

test "a fade of a sample or more is within 4 of the real curve, and exact at its ends" (seed: u32) {
  var rng = random.new(seed)
  for _ in 0..20 {
    (written, side) = (any_fade(edit rng), Side.all[rng.below(2)])
    edge = written.edge(side)
    for sample in written.samples() {
      // The sample is `part` out of `whole` across the fade.
      whole = 2 * i128(written.fade) * 65535
      part = whole / 2
        + 2 * (i128(sample) * written.range - i128(written.threshold - written.black) * 65535)
      cover = edge.cover_at(u16(sample), 0)
      rise = if side is :above { cover } else { 255 - cover }
      if part <= 0 {
        expect rise == 0
      } else if part >= whole {
        expect rise == 255
      } else {
        t = F64(part) / F64(whole)
        expect (F64(rise) - 255.0 * t * t * (3.0 - 2.0 * t)).abs() <= 4.0
      }
    }
  }
}

test "a wobble moves a fade's curve by whole samples" (seed: u32, noise: u16, samples: u8) {
  var rng = random.new(seed)
  written = any_fade(edit rng)
  wobble = Int(samples) * written.range / 65535
  steady = written.edge(:above)
  wobbly = written.edge(:above, "wobble {Number.units(wobble)} by drifts")
  real = F64(wobble) * 65535.0 / F64(written.range) * (F64(noise) / 32768.0 - 1.0)
  expect [-1.0, 0.0, 1.0].any(error => {
    shift = (real.round() + error).to_int() else panic("it's small")
    written.samples().all(sample => {
      u16.of(sample - shift) is not some(moved)
        or wobbly.cover_at(moved, noise) == steady.cover_at(u16(sample), noise)
    })
  })
}

test "a fade of under one sample, or of 256 or more, is in whole samples" {
  written = Written { black: 0, range: 65_535_000_000, threshold: 1_000_100_000, fade: 0 }
  (fade, samples) = each((499_999, 0), (999_999, 1), (256_000_000, 256), (256_600_000, 257))
  expect Written { ..written, fade }.edge(:below) == Edge(:below, 1001, u16(samples))
}
