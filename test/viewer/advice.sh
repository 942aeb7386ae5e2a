# That the crease angles in README.md's calls light awkward models well.

# Expects each crease angle in README.md's calls to light model.obj as 30 degrees does.
expect_good_advice() {
  viewer model.obj 30 expected.pgm --groups >/dev/null
  angles=$(sed -n 's/.*{indices, 6}, \([0-9.]*\).*/\1/p' "$package/README.md")
  test "$(lines "$angles" | wc -l)" = "$(grep -c '= creases_shade' "$package/README.md")" || fail "each call's angle is found"
  for angle in $angles; do
    viewer model.obj "$angle" actual.pgm --groups >/dev/null && cmp -s expected.pgm actual.pgm || fail "$1 at $angle"
  done
}

shape "0 0 0,1 0 0,0 1 0,0 0 0,1 0 0,0 1 0" "1 3 2" "4 5 6" >model.obj
expect_good_advice "the back of a two-sided sheet"

# As floats, the sine of pi is a little below 0, so the upper pole is a tiny ring of needles that face inward.
for bands in 16 64; do
  awk -v bands=$bands 'BEGIN {
    step = atan2(0, -1) / bands
    for (j = 0; j <= bands; j++) {
      for (i = 0; i < 2 * bands; i++) {
        radius = j < bands ? sin(j * step) : -8.742278e-8
        printf "v %.9g %.9g %.9g\n", radius * cos(i * step), -cos(j * step), -radius * sin(i * step)
        a = 2 * bands * j + i + 1; b = 2 * bands * j + (i + 1) % (2 * bands) + 1
        if (j < bands) print "f", a, b, b + 2 * bands "\nf", a, b + 2 * bands, a + 2 * bands
      }
    }
  }' >model.obj
  expect_good_advice "the pole of a sphere with $bands bands"
done
