// Tests numbers from the smallest float to the largest, and buffers of random bytes.

import random
import ./creases { Layout, TextureLayout, shade }
import ./shaded { Buffers, shaded }
import ./src/samples { Model }
import ./tangles { Degrees, any_values, book, sheaf, tangle }

// Scaling by a power of two rounds nothing.
test "a model's size changes nothing, even on a crowded edge" (seed: u64, degrees: Degrees) {
  model = each(tangle(seed), book(seed))
  exponent = each(-140, -60, 60, 120)
  var scaled = copy model
  for edit vertex in scaled.vertices {
    for edit number in vertex { number = number.ldexp(exponent) }
  }

  actual = shaded(scaled, F32(degrees))
  expected = shaded(model, F32(degrees))
  expect actual.indices == expected.indices
  for corner in 0..model.indices.size {
    expect actual.normal(corner) == expected.normal(corner)
    expect actual.tangent(corner) == expected.tangent(corner)
    expect actual.handedness(corner) == expected.handedness(corner)
  }
}

const extremes: List<F32> = [0, -0.0, 1, 1.0000001, -1, 1e-45, -1e-30, 1e-7, 1e20, 3.4e38, -3.4e38]

test "every corner gets a usable frame, whatever the numbers" (seed: u64, degrees: Degrees) {
  var model = tangle(seed), rng = random.new(~seed)
  for edit vertex in model.vertices {
    for edit number in vertex {
      if rng.below(2) == 0 { number = extremes[rng.below(extremes.size)] }
    }
  }

  expect_usable_frames(model, degrees, seed)
}

// A normal that came out as zero or NaN would be the one panic that the proofs allow.
test "every corner gets a usable frame, when tiny and huge numbers are mixed" (
  seed: u64,
  degrees: Degrees,
) {
  var model = each(tangle(seed), sheaf(seed, digits: 37)), rng = random.new(~seed)
  scales = List.filled_by(1 + rng.below(3), _ => 10.0.powi(rng.below(85) - 46))
  for edit vertex in model.vertices {
    for edit number in vertex {
      if rng.below(3) > 0 {
        number = F32((2 * rng.float() - 1) * scales[rng.below(scales.size)])
      }
    }
  }

  // At 180 degrees, the two sides of a sheet cancel out.
  expect_usable_frames(model, degrees, seed)
  expect_usable_frames(model.two_sided(), 180, seed)
}

fn expect_usable_frames(model: Model, degrees: Degrees, seed: u64) {
  values = any_values(model, seed)
  expect_usable(shaded(model, F32(degrees)))
  expect_usable(shaded(model, F32(degrees), groups: :numbers(values)))
  expect_usable(shaded(model, F32(degrees), groups: :masks(values)))
}

fn expect_usable(actual: Buffers) {
  for corner in 0..actual.indices.size {
    expect actual.normal(corner).length().is_near(1, 1e-6)
    expect actual.tangent(corner).length().is_near(1, 1e-6)
    expect actual.normal(corner).dot(actual.tangent(corner)).abs() < 1e-6
    expect actual.handedness(corner).abs() == 1
  }
}

// The layouts are close to valid, and often are, so that the random bytes get read as floats.
test "random buffers are shaded or refused, and never cause a panic" (seed: u64, degrees: Degrees) {
  var rng = random.new(seed)
  texture = TextureLayout { uv: u32(25 + rng.below(4)), tangent: u32(35 + rng.below(4)) }
  layout = Layout {
    stride: u32(53 + rng.below(8)),
    position: u32(rng.below(3)),
    normal: u32(13 + rng.below(3)),
    texture: if rng.below(4) == 0 { none } else { texture },
  }

  before = List.filled_by(rng.below(1500), _ => u8(rng.below(256)))
  indices_before = List.filled_by(3 * rng.below(8), _ => u32(rng.below(5)))

  var bytes = copy before, indices = copy indices_before
  count = shade(edit bytes, 4 + rng.below(4), layout, edit indices, F32(degrees)) catch _ {
    expect bytes == before and indices == indices_before
    return
  }

  expect indices.all(index => index < count)
}
