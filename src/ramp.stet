// An edge's arithmetic, rearranged to fit 16-bit lanes. It gives exactly the edge's own answers.
import ./edge { Edge }
import ./patch { Block, Weight, Weights, blank_block, block_height, lanes, part_of, scaled }

// `flip` turns a rise into a cover, by being 255 if the edge's side is `below`.
pub type Ramp {
  pub readonly edge: Edge,
  approach: Approach,
  gain_high: u16,
  gain_low: u16,
  flip: Weight,
} where Int(edge.width) * gain_high + part_of(edge.width, gain_low) <= 32768

// How to find a sample's distance into the fade. Subtraction stops at 0 and addition at 65535,
// which is the clamp that the distance needs anyway.
type Approach =
  | steady(start: u16)

  // The noise adds from 0 to `swing`. To leave room for that, `floor` comes off the sample first.
  | wobbly(floor: u16, swing: u16, start: u16)

  // The fade starts below 0, or it and the wobble span more than 16 bits, so it takes 32.
  | wide

pub fn Ramp.new(edge: Edge) -> Ramp {
  Ramp {
    edge,
    approach: approach_to(edge) else :wide,
    gain_high: u16(edge.gain() >> 16),
    gain_low: u16(edge.gain() & 0xffff),
    flip: if edge.side is :below { 255 } else { 0 },
  }
}

fn approach_to(edge: Edge) -> Approach? {
  if edge.wobble == 0 { return Approach.steady(try u16.of(edge.start)) }
  swing = try u16.of(2 * Int(edge.wobble))
  floor = try u16.of(max(Int(edge.start) - edge.wobble, 0))
  start = try u16.of(Int(edge.start) + edge.wobble - floor)
  if Int(start) + edge.width > 65535 { return none }
  Approach.wobbly(floor, swing, start)
}

// Multiplies each cell's cover by the edge's. `noise` has no effect if there's no wobble.
pub inline fn Ramp.restrict(self, samples: Block, noise: Block, edit cover: Weights) {
  match @approach {
    :steady(start) => @apply(edit cover, (y, k) => samples[y][k].saturating_sub(start))
    :wobbly(floor, swing, start) => @apply(edit cover, (y, k) => {
      moved = samples[y][k].saturating_sub(floor).saturating_add(part_of(noise[y][k], swing))
      moved.saturating_sub(start)
    })
    :wide => @apply(edit cover, (y, k) => @edge.distance(samples[y][k], noise[y][k]))
  }
}

inline fn Ramp.apply(self, edit cover: Weights, past_start: fn(Int, Int) -> u16) {
  for y in 0..block_height {
    for k in 0..lanes {
      cover[y][k] = scaled(cover[y][k], @cover_at(min(past_start(y, k), @edge.width)))
    }
  }
}

inline fn Ramp.cover_at(self, distance: u16) -> Weight {
  smoothstep((distance * @gain_high + part_of(distance, @gain_low)) >> 7) ^ @flip
}

// The curve is t²(384 - t) · 255 / 2²³, whose factors make two products of 16 bits.
inline fn smoothstep(t: u16) -> Weight { (part_of(t * (384 - t), t * 255) + 64) >> 7 }
