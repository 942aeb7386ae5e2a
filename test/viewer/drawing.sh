# What's in the picture, and that only a model's shape decides it.

# Prints a corner that's cut from a cube, whose coordinates run from $1 to $2.
corner() {
  printf 'v %s\n' "$1 $1 $2" "$2 $1 $2" "$1 $2 $2" "$1 $1 $1"
  printf 'f %s\n' "1 2 3" "1 3 4" "1 4 2" "2 4 3"
}

# Prints $1 times 2 to the power $2.
scaled() { awk "BEGIN { printf \"%.9g\", $1 * 2 ^ $2 }"; }

# Expects model.obj to give expected.pgm, or fails with the words $1.
expect_same_picture() {
  viewer model.obj 30 actual.pgm >/dev/null && cmp -s expected.pgm actual.pgm || fail "$1"
}

# Each of the head's 12 vertices is in three flat faces, and each on the bevel's 2 rims is in two.
expect_equal "$(outcome 30 <"$package/hosts/cpp/bolt.obj")" \
  "$(lines "66 vertices became 126" "exit 0" "1875337525 320015")" "the bolt"

expect_equal "$(square "f 1 2 3" | outcome 30)" "$(drawn 4 4)" "a triangle is drawn"
expect_equal "$(square "f 1 2 3 4" | outcome 30)" "$(drawn 4 4)" "a square is drawn"

corner 0 1 >model.obj
viewer model.obj 30 expected.pgm >/dev/null

# The background's gray level is 20, which is 024 in octal.
test "$(tr -d '\024' <expected.pgm | wc -c)" -gt 80000 || fail "the model fills a quarter of the picture"

corner 10000000 10000001 >model.obj
expect_same_picture "a small model that's far away"

{ corner 0 1 && echo "v 1e6 0 0"; } >model.obj
expect_same_picture "a vertex that no face uses"

# All of these coordinates are exact as floats.
for exponent in -149 -126 -60 0 60 104; do
  for span in "0 1" "4097 4098" "-16777215 -16777214" "-8388608 8388608"; do
    for unused in "" "v 3e38 -3e38 3e38"; do
      { corner "$(scaled "${span% *}" $exponent)" "$(scaled "${span#* }" $exponent)" && echo "$unused"; } >model.obj
      expect_same_picture "coordinates of $span, times 2^$exponent $unused"
    done
  done
done
