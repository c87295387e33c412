// An edge's arithmetic, rearranged to fit 16-bit lanes. It gives exactly the edge's own answers.
import ./edge { Edge }
import ./patch { Block, Weights, block_height, lanes, part_of }

pub type Ramp { pub readonly edge: Edge, approach: Approach, gain_high: u16, gain_low: u16 }
  where Int(edge.width) * gain_high + part_of(edge.width, gain_low) <= 32768

// How to find a sample's distance into the fade. Subtraction stops at 0 and addition at 65535,
// which is the clamp that the distance needs anyway.
type Approach =
  | steady(start: u16)

  // The noise adds from 0 to `swing`. To leave room for that, `floor` comes off the sample first.
  | wobbly(floor: u16, swing: u16, start: u16)

  // The fade starts below 0, or it and the wobble span more than 16 bits, so it takes 32.
  | wide

pub fn Ramp.new(edge: Edge) -> Ramp {
  Ramp {
    edge,
    approach: approach_to(edge) else :wide,
    gain_high: u16(edge.gain() >> 16),
    gain_low: u16(edge.gain() & 0xffff),
  }
}

fn approach_to(edge: Edge) -> Approach? {
  if edge.wobble == 0 { return Approach.steady(try u16.of(edge.start)) }
  swing = try u16.of(2 * Int(edge.wobble))
  floor = try u16.of(max(Int(edge.start) - edge.wobble, 0))
  start = try u16.of(Int(edge.start) + edge.wobble - floor)
  if Int(start) + edge.width > 65535 { return none }
  Approach.wobbly(floor, swing, start)
}

// Returns the edge's cover of a block. `noise` has no effect if there's no wobble.
//
// Each stage is done for the whole block before the next, so that eight rows are in flight at once.
pub inline fn Ramp.cover(self, samples: Block, noise: Block) -> Weights {
  var across = [[Across(0); lanes]; block_height]
  match @approach {
    :steady(start) =>
      patch.each_cell((y, k) => { across[y][k] = @across(samples[y][k].saturating_sub(start)) })
    :wobbly(floor, swing, start) => patch.each_cell((y, k) => {
      moved = samples[y][k].saturating_sub(floor).saturating_add(part_of(noise[y][k], swing))
      across[y][k] = @across(moved.saturating_sub(start))
    })
    :wide => patch.each_cell((y, k) => {
      across[y][k] = @across(@edge.distance(samples[y][k], noise[y][k]))
    })
  }

  var rise = [[Rise(0); lanes]; block_height], cover = patch.no_weights
  patch.each_cell((y, k) => { rise[y][k] = smoothstep(across[y][k]) })
  if @edge.side is :above {
    patch.each_cell((y, k) => { cover[y][k] = (rise[y][k] + 64) >> 7 })
  } else {
    patch.each_cell((y, k) => { cover[y][k] = (full_rise + 63 - rise[y][k]) >> 7 })
  }

  cover
}

type Across = u16 where it <= 256

const full_rise = 255 * 128
type Rise = u16 where it <= full_rise

inline fn Ramp.across(self, past_start: u16) -> Across {
  distance = min(past_start, @edge.width)
  (distance * @gain_high + part_of(distance, @gain_low)) >> 7
}

// The curve is t²(384 - t) · 255 / 2¹⁶, whose factors make two products of 16 bits.
inline fn smoothstep(t: Across) -> Rise { part_of(t * (384 - t), t * 255) }
