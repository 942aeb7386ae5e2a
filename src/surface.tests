import vectors { vec3 }

test "a crease angle is from 0 to 180 degrees" {
  expect CreaseAngle.of(each(F32(0), 180)) is not none
  expect CreaseAngle.of(each(F32(-0.001), 180.001, F32.nan(), F32.infinity())) is none
}

test "positions are one point only if they're exactly equal" {
  nearly_one = F32(1).nextafter(2)
  expect number_points([vec3(0, 1, 0), vec3(0, nearly_one, 0), vec3(-0.0, 1, 0)]) == [0, 1, 0]
}
