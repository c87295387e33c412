// Turns an artist's numbers, such as meters or degrees, into a field's samples.
import ./edge { Edge, Side }
import ./words { Number }

// What a field's darkest and brightest samples, 0 and 65,535, stand for.
pub data Scale { low: Number, high: Number } where low < high

fn Scale.span(self) -> i128 { i128(@high.units) - @low.units }

// Whether a fade or a wobble can be that wide.
pub fn Scale.fits(self, distance: Number) -> Bool { 0 <= distance.units <= @span() }

// A fade is narrow if it's at least one sample wide, but under 256. Its ends are rounded inwards,
// to subsamples. Any other is rounded to whole samples.
pub fn Scale.edge(self, side: Side, threshold: Number, fade: Number, wobble: u16) -> Edge {
  spec range = @high.units - @low.units
  spec is_narrow = range <= fade.units * 65535 < 256 * range

  proved require @fits(fade)

  // At a narrow fade's ends and beyond, give or take the wobble, the cover is all or nothing.
  claim if is_narrow {
    every sample: u16 {
      every noise: u16 {
        if 2 * @excess(sample - wobble, threshold) >= fade.units * 65535 {
          result.cover_at(sample, noise) == side.past
        }
      }
    }
  }

  claim if is_narrow {
    every sample: u16 {
      every noise: u16 {
        if 2 * @excess(sample + wobble, threshold) <= -fade.units * 65535 {
          result.cover_at(sample, noise) == side.before
        }
      }
    }
  }

  // And it's less than two subsamples narrower than it was written.
  claim if is_narrow {
    result.fade is :narrow(_, subsamples)
      and 0 <= 256 * fade.units * 65535 - subsamples * range < 2 * range
  }

  width = i128(fade.units) * 65535
  if not @span() <= width < 256 * @span() {
    return Edge(side, @first_sample_from(threshold), @samples_in(fade), wobble)
  }

  middle = (i128(threshold.units) - @low.units) * 65535
  low = divide_up(256 * middle - 128 * width, @span())
  high = -divide_up(-256 * middle - 128 * width, @span())
  Edge.narrow(side, low, high, wobble)
}

// How much more than `value` a sample stands for, times 65,535.
spec fn Scale.excess(self, sample: Int, value: Number) -> Int {
  @low.units * (65535 - sample) + @high.units * sample - value.units * 65535
}

// Returns the lowest sample that stands for `value` or more. It may be outside 0..=65535.
fn Scale.first_sample_from(self, value: Number) -> i128 {
  claim @excess(result - 1, value) < 0 <= @excess(result, value)

  divide_up((i128(value.units) - @low.units) * 65535, @span())
}

fn divide_up(amount: i128, divisor: i128) -> i128 {
  require divisor > 0
  claim (result - 1) * divisor < amount <= result * divisor

  amount / divisor + Int(amount % divisor > 0)
}

// Returns the nearest number of samples.
pub fn Scale.samples_in(self, distance: Number) -> u16 {
  spec range = @high.units - @low.units
  proved require @fits(distance)
  claim -range <= 2 * (result * range - distance.units * 65535) <= range

  u16((i128(distance.units) * 65535 + @span() / 2) / @span())
}
