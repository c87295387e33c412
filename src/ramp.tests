import random
import ./patch { blank_block }

test "every point of the curve is the edge's own" {
  edge = Edge { side: each(:above, :below), fade: :whole(0, 256), wobble: 0 }
  var samples = blank_block
  patch.each_cell((y, k) => { samples[y][k] = u16(y * lanes + k + 1) })
  cover = Ramp(edge).cover(samples, samples)
  patch.each_cell((y, k) => { expect cover[y][k] == edge.cover_at(samples[y][k], 0) })
}

// Most cells land in the fade or just outside it, and the rest are at the ends of the ranges.
fn expect_same_cover(edge: Edge, seed: u32) {
  var rng = random.new(seed), samples = blank_block, noise = blank_block
  (start, span) = match edge.fade {
    :whole(first, width) => (Int(first), Int(width))
    :narrow(first, width) => (Int(first).floor_div(256), Int(width).ceil_div(256))
  }

  for y in 0..block_height {
    for k in 0..lanes {
      noise[y][k] = u16([0, 65535, rng.below(65536), rng.below(65536)][k % 4])
      shift = (Int(noise[y][k]) - 32768) * edge.wobble / 32768
      near = start - shift + rng.below(span + 5) - 2
      samples[y][k] = u16(if y < 2 { 65535 * y } else { near.clamp(0, 65535) })
    }
  }

  cover = Ramp(edge).cover(samples, noise)
  for y in 0..block_height {
    for k in 0..lanes {
      expect cover[y][k] == edge.cover_at(samples[y][k], noise[y][k])
    }
  }
}

test "a ramp gives the edge's cover" (edge: Edge, seed: u32) { expect_same_cover(edge, seed) }

test "a ramp gives the edge's cover on both sides of what fits in 16 bits" {
  for start in [-1, 0, 1, 30_000, 65_534, 65_535, 65_536, 90_000] {
    for width in [1, 256, 5535, 5536, 65_535] {
      for wobble in [0, 1, 30_000, 32_767, 32_768] {
        edge = Edge { side: :below, fade: :whole(i32(start), u16(width)), wobble: u16(wobble) }
        expect_same_cover(edge, 1)
        subsample = i32(256 * start + start.floor_mod(256))
        expect_same_cover(Edge { ..edge, fade: :narrow(subsample, u16(width)) }, 1)
      }
    }
  }
}
