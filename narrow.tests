// Tests 16-bit indices, on models whose answers were worked out by hand, and then on random meshes,
// against 32-bit ones.

import random
import vectors { vec3 }
import ./creases { Layout, SmoothingGroups, shade_u16 }
import ./ridge { expect_joined, expect_split }
import ./shaded { Buffers, each_kind, is_close, shaded }
import ./src/samples { Model, any_layout, cube_corner, ridge_normal, roof, textured, untextured }
import ./tangles { Degrees, any_values, book, splintered, tangle }

test "the angle decides whether a roof is split" {
  expect_joined(30, :no_list, :bits16)
  expect_split(10, :no_list, :bits16)
}

test "smoothing groups have their say, and are still 32 bits wide" {
  expect_split(30, :numbers([1, 3]), :bits16)
  expect_joined(30, :masks([1, 3]), :bits16)
  expect_joined(30, :masks([65536, 65536]), :bits16)
}

test "a mirrored seam gets its own tangents, and shares its normal" {
  actual = Buffers.of(roof(), spare: 2).shaded(30, width: :bits16)
  expect actual.vertex_count == 6 and actual.indices == [0, 1, 2, 4, 5, 3]
  for corner in [0, 1, 3, 4] { expect is_close(actual.normal(corner), ridge_normal) }
  for corner in 0..6 {
    expect is_close(actual.tangent(corner), vec3(1, 0, 0))
    expect actual.handedness(corner) == if corner < 3 { 1 } else { -1 }
  }
}

test "the indices may be part of a longer list" {
  var bytes = cube_corner().bytes(spare: 5)
  var list: List<u16> = [777, 0, 2, 1, 0, 1, 3, 0, 3, 2, 888]
  expect shade_u16(edit bytes, 4, untextured, edit list[1..10], 30) == 9
  expect list == [777, 0, 2, 1, 4, 5, 3, 6, 7, 8, 888]
}

test "if the copies won't fit, the exact capacity is reported" {
  before = Buffers.of(roof(), spare: 1, layout: untextured)
  expect before.shaded(10, width: :bits16) fails :needs_capacity(6)
}

test "a broken model is refused, and a bad index's position counts indices" {
  var before = Buffers.of(roof(), spare: 2, layout: untextured)
  expect before.shaded(10, each_kind([1]), :bits16) fails :bad_group_count

  before.indices[5] = each(u32(4), 40000, 65535)
  expect before.shaded(10, width: :bits16) fails :bad_index(5)

  before.indices.truncate(5)
  expect before.shaded(10, width: :bits16) fails :partial_triangle
}

test "vertices with no indices are left as they are" {
  before = Buffers.of(Model { ..roof(), indices: [] }, spare: 0, layout: untextured)
  expect before.shaded(30, width: :bits16) == before
}

test "a floor in two groups is split along their border" {
  var floor = Model { vertices: [], indices: [] }, values = List<u32>()
  for y in 0..=200 {
    for x in 0..=200 {
      floor.vertices.push([F32(x), F32(y), 0, 0, 0])
      if x == 200 or y == 200 { continue }

      a = u32(201 * y + x)
      floor.indices.extend([a, a + 1, a + 202, a, a + 202, a + 201])
      values.grow_by(2, if x < 100 { 1 } else { 2 })
    }
  }

  before = Buffers.of(floor, spare: 201, layout: untextured)
  whole = before.shaded(30, width: :bits16)
  expect whole.vertex_count == 40401 and whole.indices == floor.indices

  halved = before.shaded(30, :numbers(values), :bits16)
  expect halved.vertex_count == 40602 and halved == before.shaded(30, :numbers(values))
  for corner in 0..floor.indices.size {
    expect whole.normal(corner) == vec3(0, 0, 1) and halved.normal(corner) == vec3(0, 0, 1)
  }
}

// The roof, and then vertices that aren't used, up to this many in all.
fn padded_roof(count: Size, spare: Size, layout: Layout = untextured) -> Buffers {
  var model = roof()
  model.vertices.grow_to(count, model.vertices[3])
  Buffers.of(model, spare, layout)
}

test "a copy may be vertex 65535" {
  expect padded_roof(65534, spare: 1).shaded(10, width: :bits16) fails :needs_capacity(65536)

  before = padded_roof(65534, spare: 2)
  actual = before.shaded(10, width: :bits16)
  expect actual.indices == [0, 1, 2, 65534, 65535, 3] and actual == before.shaded(10)
}

test "a copy after vertex 65535 is refused whatever the room, and whatever it's for" {
  count = each(65535, 65536, 70000)
  spare = each(0, 2)
  expect padded_roof(count, spare).shaded(10, width: :bits16) fails :too_large_for_u16
  expect padded_roof(count, spare).shaded(30, :numbers([1, 2]), :bits16) fails :too_large_for_u16
  expect padded_roof(count, spare, textured).shaded(30, width: :bits16) fails :too_large_for_u16
}

test "a mesh that needs no copy may use vertex 65535, and have any number after it" {
  var before = padded_roof(each(65536, 65537, 70000), spare: 0)
  before.indices[5] = 65535
  expect before.shaded(30, width: :bits16) == before.shaded(30)
}

test "a broken model's own reason comes before its copies are found to be too many" {
  var before = padded_roof(65536, spare: 2)
  expect before.shaded(10, :numbers([1]), :bits16) fails :bad_group_count

  before.bytes.chunk(2, untextured.stride).store_le32(untextured.position, F32.nan().bits())
  expect before.shaded(10, width: :bits16) fails :not_finite(2)
}

test "16-bit indices get the answer that 32-bit ones do" (seed: u64, degrees: Degrees) {
  model = each(tangle(seed), book(seed), splintered(seed, miss: 0.0002))
  values = any_values(model, seed)
  before = Buffers.of(model, spare: each(0, 5, model.indices.size), layout: any_layout(~seed))
  expect_same_answer(before, F32(degrees), each(:no_list, :numbers(values), :masks(values)))
}

test "both widths of index are refused for the same reason, however many things are wrong" (
  seed: u64,
) {
  var model = tangle(seed), values = any_values(model, seed), rng = random.new(~seed)
  if rng.below(4) == 0 { values.push(1) }
  if rng.below(4) == 0 { model.vertices[0][rng.below(5)] = F32.nan() }
  if rng.below(4) == 0 { model.scatter([0, 1, u32(rng.below(65536))], edit rng) }
  if rng.below(4) == 0 { model.indices.push(0) }

  var before = Buffers.of(model, spare: rng.below(20))
  if rng.below(4) == 0 { before.vertex_count += 20 }
  if rng.below(4) == 0 { before.layout.stride = u32(rng.below(48)) }
  expect_same_answer(before, if rng.below(4) == 0 { 181 } else { 30 }, each_kind(values))
}

fn expect_same_answer(before: Buffers, degrees: F32, groups: SmoothingGroups) {
  expected = before.shaded(degrees, groups) catch expected_problem {
    _ = before.shaded(degrees, groups, :bits16) catch problem {
      expect problem == expected_problem
      return
    }

    panic("only the 32-bit indices were refused")
  }

  expect before.shaded(degrees, groups, :bits16) == expected
}

test "16-bit indices are refused just if the answer has an index that they can't hold" {
  var model = book(u64(each(0..8)))
  copies = shaded(model, 30).vertex_count - model.vertices.size
  model.vertices.grow_to(each(65536, 65537) - copies, [0; 5])
  before = Buffers.of(model, spare: each(copies / 2, copies))
  if shaded(model, 30).indices.all(index => index <= 65535) {
    expect_same_answer(before, 30, :no_list)
  } else {
    expect before.shaded(30, width: :bits16) fails :too_large_for_u16
  }
}
