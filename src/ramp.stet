// An edge's arithmetic, rearranged to fit 16-bit lanes. It gives exactly the edge's own answers.
import ./edge { Across, Edge, Side }
import ./patch { Block, Weights, block_height, lanes, part_of }

pub type Ramp { pub readonly edge: Edge, approach: Approach, gain_high: u16, gain_low: u16 }
  where Int(edge.width) * gain_high + part_of(edge.width, gain_low) <= 32768
  claim @gain_high * 65536 + @gain_low == @edge.gain()
  claim @approach.suits(@edge)

// How to find a sample's distance into the fade. Subtraction stops at 0 and addition at 65535,
// which is the clamp that the distance needs anyway.
type Approach =
  | steady(start: u16)

  // The noise adds from 0 to `swing`. To leave room for that, `floor` comes off the sample first.
  | wobbly(floor: u16, swing: u16, start: u16)

  // The fade is narrow, or starts below 0, or with the wobble spans more than 16 bits, so it
  // takes 32.
  | wide

spec fn Approach.suits(self, edge: Edge) -> Bool {
  if edge.fraction is not none { return self is :wide }
  match self {
    :steady(start) => edge.wobble == 0 and start == edge.start
    :wobbly(floor, swing, start) => swing == 2 * edge.wobble
      and floor == max(edge.start - edge.wobble, 0)
      and start == edge.start + edge.wobble - floor
      and start + edge.width <= 65535
    :wide => true
  }
}

pub fn Ramp.new(edge: Edge) -> Ramp {
  claim result.edge == edge

  Ramp {
    edge,
    approach: approach_to(edge) else :wide,
    gain_high: u16(edge.gain() >> 16),
    gain_low: u16(edge.gain() & 0xffff),
  }
}

fn approach_to(edge: Edge) -> Approach? {
  if edge.fraction is not none { return none }
  if edge.wobble == 0 { return Approach.steady(try u16.of(edge.start)) }
  swing = try u16.of(2 * Int(edge.wobble))
  floor = try u16.of(max(Int(edge.start) - edge.wobble, 0))
  start = try u16.of(Int(edge.start) + edge.wobble - floor)
  if Int(start) + edge.width > 65535 { return none }
  Approach.wobbly(floor, swing, start)
}

// Returns the edge's cover of a block. `noise` has no effect if there's no wobble.
//
// Each stage is done for the whole block before the next, so that eight rows are in flight at once.
pub inline fn Ramp.cover(self, samples: Block, noise: Block) -> Weights {
  claim every y in 0..block_height {
    every k in 0..lanes { result[y][k] == @edge.cover_at(samples[y][k], noise[y][k]) }
  }

  cover_across(@edge.side, @across_block(samples, noise))
}

inline fn Ramp.across_block(self, samples: Block, noise: Block) -> [[Across; lanes]; block_height] {
  claim every y in 0..block_height {
    every k in 0..lanes {
      result[y][k] == @edge.across(@edge.distance(samples[y][k], noise[y][k]))
    }
  }

  var across = [[Across(0); lanes]; block_height]
  match @approach {
    :steady(start) =>
      patch.each_cell((y, k) => { across[y][k] = @across(samples[y][k].saturating_sub(start)) })
    :wobbly(floor, swing, start) => patch.each_cell((y, k) => {
      moved = samples[y][k].saturating_sub(floor).saturating_add(part_of(noise[y][k], swing))
      prove min(moved.saturating_sub(start), @edge.width)
        == @edge.distance(samples[y][k], noise[y][k])
      across[y][k] = @across(moved.saturating_sub(start))
    })
    :wide => patch.each_cell((y, k) => {
      across[y][k] = @across(@edge.distance(samples[y][k], noise[y][k]))
    })
  }

  across
}

inline fn cover_across(side: Side, across: [[Across; lanes]; block_height]) -> Weights {
  claim every y in 0..block_height {
    every k in 0..lanes { result[y][k] == side.cover(across[y][k]) }
  }

  var rise = [[Rise(0); lanes]; block_height], cover = patch.no_weights
  patch.each_cell((y, k) => { rise[y][k] = smoothstep(across[y][k]) })

  // Without this step, the search for a proof is long.
  prove every y in 0..block_height {
    every k in 0..lanes { is_rise_at(rise[y][k], across[y][k]) }
  }

  if side is :above {
    patch.each_cell((y, k) => { cover[y][k] = (rise[y][k] + 64) >> 7 })
  } else {
    patch.each_cell((y, k) => { cover[y][k] = (full_rise + 63 - rise[y][k]) >> 7 })
  }

  cover
}

const full_rise = 255 * 128
type Rise = u16 where it <= full_rise

inline fn Ramp.across(self, past_start: u16) -> Across {
  claim result == @edge.across(min(past_start, @edge.width))

  distance = min(past_start, @edge.width)
  (distance * @gain_high + part_of(distance, @gain_low)) >> 7
}

// The curve is t²(384 - t) · 255 / 2¹⁶, whose factors make two products of 16 bits.
inline fn smoothstep(t: Across) -> Rise {
  claim is_rise_at(result, t)

  part_of(t * (384 - t), t * 255)
}

// It rounds to the edge's own cover, for either side.
spec fn is_rise_at(rise: Rise, t: Across) -> Bool {
  (rise + 64) >> 7 == Side.above.cover(t) and (full_rise + 63 - rise) >> 7 == Side.below.cover(t)
}
