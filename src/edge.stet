// A soft edge, such as "above 1800, fading over 200", in the units of a field's 16-bit samples.

// The columns are the cover before the fade, and past it.
pub table Side | before: u8 | past: u8 {
  above        | 0          | 255
  below        | 255        | 0
}

// A sample and its wobble add up to between -65535 and 131070, so a threshold that's further out
// than this, even by half of the widest fade, acts just as one at this distance does.
const max_threshold = 1 << 18

// Whole samples are too coarse for a narrow fade, so that's placed in subsamples, of which a sample
// has 256. Each case has where the fade starts and how wide it is, both in the case's own unit.
pub type Fade =
  | whole(start_sample: SampleStart, samples: Width)
  | narrow(start_subsample: SubsampleStart, subsamples: Width)

pub type SampleStart = i32 where -2 * max_threshold <= it <= max_threshold
pub type SubsampleStart = i32 where -512 * max_threshold <= it <= 256 * max_threshold
pub type Width = u16 where it > 0

// The edge rises from nothing to full cover across its fade, or the other way round if its side is
// `below`. Noise may move a sample up or down by as much as `wobble` samples.
pub data Edge { side: Side, fade: Fade, wobble: u16 }

// The fade is centered on the threshold. With no fade, the threshold itself counts as above.
pub fn Edge.new(side: Side, threshold: i128, fade: u16 = 0, wobble: u16 = 0) -> Edge {
  // Only a sample that's within half the fade of the threshold, give or take the wobble, is partly
  // covered. That's so however far out the threshold is.
  claim every sample: u16 {
    every noise: u16 {
      if 2 * (sample - wobble - threshold) >= fade { result.cover_at(sample, noise) == side.past }
    }
  }

  claim every sample: u16 {
    every noise: u16 {
      if 2 * (threshold - wobble - sample) > fade { result.cover_at(sample, noise) == side.before }
    }
  }

  width = max(fade, 1)
  start = i32(max(-max_threshold, min(threshold, max_threshold)) - Int(width).ceil_div(2))
  Edge { side, fade: :whole(start, width), wobble }
}

// Returns an edge whose fade runs from `low` to `high`, which are in subsamples.
pub fn Edge.narrow(side: Side, low: i128, high: i128, wobble: u16) -> Edge {
  require 0 < high - low <= 65535
  claim every sample: u16 {
    every noise: u16 {
      if 256 * (sample - wobble) >= high { result.cover_at(sample, noise) == side.past }
    }
  }

  claim every sample: u16 {
    every noise: u16 {
      if 256 * (sample + wobble) <= low { result.cover_at(sample, noise) == side.before }
    }
  }

  start = i32(max(-256 * max_threshold, min(low, 256 * max_threshold)))
  Edge { side, fade: :narrow(start, u16(high - low)), wobble }
}

// The curve is worked out at this many equal divisions of the fade. All that follows counts those,
// and so needn't know how large they are.
pub inline fn Fade.divisions(self) -> Width {
  match self {
    :whole(_, samples) => samples
    :narrow(_, subsamples) => subsamples
  }
}

// Whether a sample, moved by that noise, hasn't reached the fade. Then nor has any lower sample,
// with any lower noise.
pub inline fn Edge.is_before(self, sample: u16, noise: u16) -> Bool { @offset(sample, noise) <= 0 }

// Whether it's at the far end of the fade or beyond. Then so is any higher one, with higher noise.
pub inline fn Edge.is_past(self, sample: u16, noise: u16) -> Bool {
  @offset(sample, noise) >= i32(@fade.divisions())
}

// Skipping an edge by a block's lowest or highest sample and noise never changes a cell's cover.
pub proof fn skipping_is_exact(
  edge: Edge,
  sample: u16,
  noise: u16,
  far_sample: u16,
  far_noise: u16,
) {
  claim if sample <= far_sample and noise <= far_noise and edge.is_before(far_sample, far_noise) {
    edge.cover_at(sample, noise) == edge.side.before
  }

  claim if sample >= far_sample and noise >= far_noise and edge.is_past(far_sample, far_noise) {
    edge.cover_at(sample, noise) == edge.side.past
  }
}

// This defines an edge's cover, out of 255. A Ramp gives the same answers faster.
pub inline fn Edge.cover_at(self, sample: u16, noise: u16) -> u8 {
  claim if @is_before(sample, noise) { result == @side.before }
  claim if @is_past(sample, noise) { result == @side.past }

  @side.cover(@across(@distance(sample, noise)))
}

// How far a sample is across the fade.
pub type Across = u16 where it <= 256

pub inline fn Edge.across(self, distance: u16) -> Across {
  require distance <= @fade.divisions()

  u16((u32(distance) * @gain()) >> 23)
}

pub inline fn Side.cover(self, across: Across) -> u8 {
  if self is :above { smoothstep(across) } else { 255 - smoothstep(across) }
}

// Returns how many of the fade's divisions the moved sample has crossed.
pub inline fn Edge.distance(self, sample: u16, noise: u16) -> u16 {
  u16(@offset(sample, noise).clamp(0, i32(@fade.divisions())))
}

// How many divisions the moved sample is past the start of the fade.
inline fn Edge.offset(self, sample: u16, noise: u16) -> i32 {
  moved = @moved(sample, noise)
  match @fade {
    :whole(start, _) => moved - start
    :narrow(start, _) => 256 * moved - start
  }
}

pub inline fn Edge.moved(self, sample: u16, noise: u16) -> i32 { i32(sample) + @shift(noise) }

inline fn Edge.shift(self, noise: u16) -> i32 {
  claim -@wobble <= result <= @wobble

  ((i32(noise) - 32768) * i32(@wobble)) >> 15
}

// Multiplying by this takes the place of dividing by the number of divisions.
pub inline fn Edge.gain(self) -> u32 { (u32(1) << 31) / @fade.divisions() + 1 }

// Maps 0..=256 to 0..=255 along the curve 3t² - 2t³.
inline fn smoothstep(across: Across) -> u8 {
  t = u32(across)
  u8((t * t * (768 - 2 * t) * 255 + (1 << 23)) >> 24)
}
