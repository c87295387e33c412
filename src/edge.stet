// A soft edge, such as "above 1800, fading over 200", in the units of a field's 16-bit samples.
import ./canvas { scaled }

pub type Side = above | below

// A sample and its wobble add up to between -65535 and 131070, so a threshold that's further out
// than this, even by half of the widest fade, acts just as one at this distance does.
const reach = 1 << 18

type Start = i32 where -2 * reach <= it <= reach
type Width = u16 where it > 0

// The edge rises from nothing at `start` to full cover at `start + width`, or the other way round
// if its side is `below`. Noise may move a sample up or down by as much as `wobble`.
pub data Edge { side: Side, start: Start, width: Width, wobble: u16 }

// The fade is centered on the threshold. With no fade, the threshold itself counts as above.
pub fn Edge.new(side: Side, threshold: i128, fade: u16 = 0, wobble: u16 = 0) -> Edge {
  width = max(fade, 1)
  Edge {
    side,
    start: i32(max(-reach, min(threshold, reach)) - Int(width).ceil_div(2)),
    width,
    wobble,
  }
}

pub type Extent = nowhere | somewhere | everywhere

// Says where the edge gives cover in a tile whose samples are all from `low` to `high`. The answer
// is `somewhere` unless every cell is sure to get 0, or sure to get 255.
pub fn Edge.extent(self, low: u16, high: u16) -> Extent {
  is_all_below = Int(high) + @wobble <= @start
  is_all_above = Int(low) - @wobble >= Int(@start) + @width
  if not is_all_below and not is_all_above { return :somewhere }
  if is_all_above == (@side is :above) { :everywhere } else { :nowhere }
}

// Skipping an edge by its extent never changes a cell's cover.
pub proof fn extent_is_exact(edge: Edge, low: u16, high: u16, sample: u16, noise: u16) {
  require low <= sample <= high
  claim if edge.extent(low, high) is :nowhere { edge.cover_at(sample, noise) == 0 }
  claim if edge.extent(low, high) is :everywhere { edge.cover_at(sample, noise) == 255 }
}

// Multiplies each cell's cover by the edge's. `noise` has no effect if there's no wobble.
pub simd fn Edge.restrict(self, samples: [u16], noise: [u16], edit cover: [u8]) {
  require samples.size == cover.size, noise.size == cover.size

  for cell in 0..cover.size {
    cover[cell] = scaled(cover[cell], @cover_at(samples[cell], noise[cell]))
  }
}

inline fn Edge.cover_at(self, sample: u16, noise: u16) -> u8 {
  shift = ((i32(noise) - 32768) * i32(@wobble)) >> 15
  distance = u32((i32(sample) + shift - @start).clamp(0, i32(@width)))

  // How far the sample is across the fade, from 0 to 256.
  across = u16((distance * ((u32(1) << 31) / @width + 1)) >> 23)
  rise = smoothstep(across)
  if @side is :above { rise } else { 255 - rise }
}

// Maps 0..=256 to 0..=255 along the curve 3t² - 2t³.
inline fn smoothstep(across: u16) -> u8 {
  t = u32(across)
  u8((t * t * (768 - 2 * t) * 255 + (1 << 23)) >> 24)
}
