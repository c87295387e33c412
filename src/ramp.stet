// An edge's arithmetic, rearranged to fit 16-bit lanes. It gives exactly the edge's own answers.
import ./edge { Across, Edge, SampleStart, Side, SubsampleStart, Width }
import ./patch { Block, Weights, block_height, lanes, part_of }

pub type Ramp {
  pub readonly edge: Edge,
  approach: Approach,
  divisions: Width,
  gain_high: u16,
  gain_low: u16,
} where Int(divisions) * gain_high + part_of(divisions, gain_low) <= 32768
  claim @divisions == @edge.fade.divisions()
  claim @gain_high * 65536 + @gain_low == @edge.gain()
  claim @approach.suits(@edge)

// How to find a sample's distance into the fade. Subtraction stops at 0 and addition at 65535,
// which is the clamp that the distance needs anyway.
type Approach =
  | steady(start: u16)

  // The noise adds from 0 to `swing`. To leave room for that, `floor` comes off the sample first.
  | wobbly(floor: u16, swing: u16, start: u16)

  // The fade starts outside the samples' range, or with the wobble spans more than 16 bits, so it
  // takes 32.
  | oversized(start: SampleStart)

  // Subsamples take 32 bits too.
  | narrow(start: SubsampleStart)

spec fn Approach.suits(self, edge: Edge) -> Bool {
  match self {
    :steady(start) => edge.fade is :whole(first, _) and start == first and edge.wobble == 0
    :wobbly(floor, swing, start) => edge.fade is :whole(first, samples)
      and swing == 2 * edge.wobble
      and floor == max(first - edge.wobble, 0)
      and start == first + edge.wobble - floor
      and start + samples <= 65535
    :oversized(start) => edge.fade is :whole(first, _) and start == first
    :narrow(start) => edge.fade is :narrow(first, _) and start == first
  }
}

pub fn Ramp.new(edge: Edge) -> Ramp {
  claim result.edge == edge

  Ramp {
    edge,
    approach: match edge.fade {
      :whole(start, samples) =>
        approach_in_16_bits(start, samples, edge.wobble) else :oversized(start)
      :narrow(start, _) => :narrow(start)
    },
    divisions: edge.fade.divisions(),
    gain_high: u16(edge.gain() >> 16),
    gain_low: u16(edge.gain() & 0xffff),
  }
}

fn approach_in_16_bits(first: SampleStart, samples: Width, wobble: u16) -> Approach? {
  if wobble == 0 { return Approach.steady(try u16.of(first)) }
  swing = try u16.of(2 * Int(wobble))
  floor = try u16.of(max(Int(first) - wobble, 0))
  start = try u16.of(Int(first) + wobble - floor)
  if Int(start) + samples > 65535 { return none }
  Approach.wobbly(floor, swing, start)
}

// Returns the edge's cover of a block. `noise` has no effect if there's no wobble.
//
// Each stage is done for the whole block before the next, so that eight rows are in flight at once.
pub inline fn Ramp.cover(self, samples: Block, noise: Block) -> Weights {
  claim every y in 0..block_height {
    every k in 0..lanes { result[y][k] == @edge.cover_at(samples[y][k], noise[y][k]) }
  }

  cover_across(@edge.side, @across_block(samples, noise))
}

// These loops use the approach's own numbers, since one that matched on the fade wouldn't
// vectorize.
inline fn Ramp.across_block(self, samples: Block, noise: Block) -> [[Across; lanes]; block_height] {
  claim every y in 0..block_height {
    every k in 0..lanes {
      result[y][k] == @edge.across(@edge.distance(samples[y][k], noise[y][k]))
    }
  }

  var across = [[Across(0); lanes]; block_height]
  match @approach {
    :steady(start) =>
      patch.each_cell((y, k) => { across[y][k] = @across(samples[y][k].saturating_sub(start)) })
    :wobbly(floor, swing, start) => patch.each_cell((y, k) => {
      moved = samples[y][k].saturating_sub(floor).saturating_add(part_of(noise[y][k], swing))
      prove min(moved.saturating_sub(start), @divisions)
        == @edge.distance(samples[y][k], noise[y][k])
      across[y][k] = @across(moved.saturating_sub(start))
    })
    :oversized(start) => patch.each_cell((y, k) => {
      across[y][k] = @across_32(@edge.moved(samples[y][k], noise[y][k]) - start)
    })
    :narrow(start) => patch.each_cell((y, k) => {
      across[y][k] = @across_32(256 * @edge.moved(samples[y][k], noise[y][k]) - start)
    })
  }

  across
}

inline fn cover_across(side: Side, across: [[Across; lanes]; block_height]) -> Weights {
  claim every y in 0..block_height {
    every k in 0..lanes { result[y][k] == side.cover(across[y][k]) }
  }

  var rise = [[Rise(0); lanes]; block_height], cover = patch.no_weights
  patch.each_cell((y, k) => { rise[y][k] = smoothstep(across[y][k]) })

  // Without this step, the search for a proof is long.
  prove every y in 0..block_height {
    every k in 0..lanes { is_rise_at(rise[y][k], across[y][k]) }
  }

  if side is :above {
    patch.each_cell((y, k) => { cover[y][k] = (rise[y][k] + 64) >> 7 })
  } else {
    patch.each_cell((y, k) => { cover[y][k] = (full_rise + 63 - rise[y][k]) >> 7 })
  }

  cover
}

const full_rise = 255 * 128
type Rise = u16 where it <= full_rise

inline fn Ramp.across(self, past_start: u16) -> Across {
  claim result == @edge.across(min(past_start, @divisions))

  distance = min(past_start, @divisions)
  (distance * @gain_high + part_of(distance, @gain_low)) >> 7
}

inline fn Ramp.across_32(self, past_start: i32) -> Across {
  @across(u16(past_start.clamp(0, i32(@divisions))))
}

// The curve is t²(384 - t) · 255 / 2¹⁶, whose factors make two products of 16 bits.
inline fn smoothstep(t: Across) -> Rise {
  claim is_rise_at(result, t)

  part_of(t * (384 - t), t * 255)
}

// It rounds to the edge's own cover, for either side.
spec fn is_rise_at(rise: Rise, t: Across) -> Bool {
  (rise + 64) >> 7 == Side.above.cover(t) and (full_rise + 63 - rise) >> 7 == Side.below.cover(t)
}
